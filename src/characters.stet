// What each character means to a count and to a sentence.
import unicode
import ./reading { Class, class_of }

// Marks that come in pairs. Brackets pair only inside a paragraph, and so do the quotes that are
// often typed for something else.
pub table Pair           | spans_paragraphs: Bool | is_quote: Bool {
  double_quotes          | true                   | true
  single_quotes          | true                   | true
  straight_quotes        | true                   | true
  corner_quotes          | true                   | true
  white_corner_quotes    | true                   | true
  prime_quotes           | true                   | true
  guillemets             | true                   | true
  single_guillemets      | true                   | true
  double_ornaments       | true                   | true
  single_ornaments       | true                   | true
  low_double_quotes      | false                  | true
  low_single_quotes      | false                  | true
  straight_single_quotes | false                  | true
  units_or_quotes        | false                  | true
  parentheses            | false                  | false
  square_brackets        | false                  | false
  braces                 | false                  | false
  title_marks            | false                  | false
  other_brackets         | false                  | false
}

pub const pair_count = Pair.all.size

pub type Kind =
  | space
  | letter
  | full_stop
  | question_or_exclamation
  | ellipsis
  | midline_ellipsis  // This is ⋯, which is a symbol.
  | opener(Pair)
  | closer(Pair)
  | straight_quote(Pair)  // It looks the same at both ends of a quotation.
  | unit_or_quote(Pair)   // This is a straight quote after a number, as in 12".
  | pause                 // This is any other punctuation.

pub fn kind_of(character: Char) -> Kind {
  match character {
    '。' | '｡' | '︒' => :full_stop
    '！' | '？' | '﹗' | '﹖' | '︕' | '︖' => :question_or_exclamation
    '…' | '︙' => :ellipsis
    '⋯' => :midline_ellipsis
    '"' | '\u{ff02}' => :straight_quote(:straight_quotes)
    '\'' | '\u{ff07}' => :straight_quote(:straight_single_quotes)
    '„' | '⹂' => :opener(:low_double_quotes)
    '‚' => :opener(:low_single_quotes)
    '“' | '\u{201f}' => :opener(:double_quotes)
    '”' => :closer(:double_quotes)
    '‘' | '‛' => :opener(:single_quotes)
    '’' => :closer(:single_quotes)
    '「' | '｢' | '﹁' => :opener(:corner_quotes)
    '」' | '｣' | '﹂' => :closer(:corner_quotes)
    '『' | '﹃' => :opener(:white_corner_quotes)
    '』' | '﹄' => :closer(:white_corner_quotes)
    '\u{301d}' => :opener(:prime_quotes)
    '\u{301e}' | '\u{301f}' => :closer(:prime_quotes)
    '«' => :opener(:guillemets)
    '»' => :closer(:guillemets)
    '‹' => :opener(:single_guillemets)
    '›' => :closer(:single_guillemets)
    '\u{275d}' => :opener(:double_ornaments)
    '\u{275e}' => :closer(:double_ornaments)
    '\u{275b}' => :opener(:single_ornaments)
    '\u{275c}' => :closer(:single_ornaments)
    '（' | '(' | '︵' | '﹙' | '｟' | '⦅' => :opener(:parentheses)
    '）' | ')' | '︶' | '﹚' | '｠' | '⦆' => :closer(:parentheses)
    '【' | '〖' | '〔' | '〘' | '〚' | '［' | '[' => :opener(:square_brackets)
    '】' | '〗' | '〕' | '〙' | '〛' | '］' | ']' => :closer(:square_brackets)
    '︻' | '︗' | '︹' | '﹝' | '﹇' => :opener(:square_brackets)
    '︼' | '︘' | '︺' | '﹞' | '﹈' => :closer(:square_brackets)
    '\u{ff5b}' | '{' | '︷' | '\u{fe5b}' => :opener(:braces)
    '\u{ff5d}' | '}' | '︸' | '\u{fe5c}' => :closer(:braces)
    '《' | '〈' | '︽' | '︿' | '\u{2329}' => :opener(:title_marks)
    '》' | '〉' | '︾' | '﹀' | '\u{232a}' => :closer(:title_marks)
    _ if character.is_space() => :space
    else => match unicode.category(character) {
      :open_punctuation | :initial_punctuation => :opener(:other_brackets)
      :close_punctuation | :final_punctuation => :closer(:other_brackets)
      :connector_punctuation | :dash_punctuation | :other_punctuation => :pause
      else => :letter
    }
  }
}

// Returns how a character counts. The ornaments pair as quotes do, but are symbols.
pub inline fn Kind.class(self) -> Class {
  match self {
    :space => :nothing
    :letter | :midline_ellipsis => :letter
    :opener(pair) | :closer(pair) if pair is :double_ornaments | :single_ornaments => :letter
    else => :punctuation
  }
}

fn is_counted_right(character: Char) -> Bool { kind_of(character).class() == class_of(character) }

fn are_counted_right(end: Int) -> Bool {
  every code in 0..end { Char.of(u32(code)).map(is_counted_right) else true }
}

// The build looks up the plane that has all the marks.
const marks_are_punctuation = are_counted_right(0x1_0000)

// A character's kind counts it as Unicode would.
pub proof fn kind_is_counted_right(character: Char) {
  claim kind_of(character).class() == class_of(character)

  prove marks_are_punctuation
  prove are_counted_right(0x1_0000)
  prove Char.of(u32(Int(character))) == character
  prove is_counted_right(character) by { cases Int(character) < 0x1_0000 }
}
