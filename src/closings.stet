// A store's closing line. It's escaped and counted once, as the list of stores is read.
import unicode
import ./counts { Characters, Policy }
import ./forbidden
import ./plain_markup
import ./reading { class_count, class_of }

pub type Closing {
  pub readonly typed: Text,
  pub readonly escaped: List<u8>,
  characters: Characters,
}
  claim @escaped == plain_markup.escaped(@typed.bytes)
  claim are_counted(@characters, @typed.bytes, @typed.size)
  claim plain_markup.has_no_forbidden(@typed.bytes)

spec fn are_counted(characters: Characters, text: [u8], end: Int) -> Bool {
  characters.letters == class_count(text, 0, end, :letter)
    and characters.punctuation == class_count(text, 0, end, :punctuation)
}

pub Closing is Shown {
  fn text(self) -> Text { @typed }
}

pub Closing is FromText {
  misfit = "must be a string with something besides white space, and no control character, U+FFFE or U+FFFF"

  fn read(text: Str) -> Closing? { Closing.of(text) }
}

// Returns none if the line is blank, or has a control character or any other that XML forbids.
pub fn Closing.of(typed: Str) -> Closing? {
  var escaped = List<u8>(), characters = Characters {}, at: Size = 0
  while typed.bytes.decode_char(at) is some((character, size)) {
    invariant escaped == plain_markup.escaped(typed.bytes[..at])
    invariant are_counted(characters, typed.bytes, at)
    invariant every i in 0..at { not plain_markup.has_forbidden_at(typed.bytes, i) }

    proof {
      prove Int(character) == utf8_point(typed.bytes, at)
      prove reading.class_at(typed.bytes, at) == class_of(character)
      reading.counts_character(typed.bytes, at)
      escapes_character(typed.bytes, at)
      utf8_part(typed.bytes, at, typed.size)
      utf8_rest(typed.bytes[at..])
    }

    if unicode.category(character) is :control or forbidden.includes(character) { return none }
    escaped.extend(entity_for(typed[at]) else typed.bytes[at..at + size])
    characters.letters += Int(class_of(character) is :letter)
    characters.punctuation += Int(class_of(character) is :punctuation)
    at += size
  }

  if characters == Characters {} { return none }
  Closing { typed, escaped, characters }
}

table entity_for(byte: u8) -> [u8]? {
  '&'  => "&amp;".bytes
  '<'  => "&lt;".bytes
  '>'  => "&gt;".bytes  // XML forbids ]]> in text.
  else => none
}

pub fn Closing.count(self, policy: Policy) -> Int {
  claim result == reading.count_as_body(@typed.bytes, @typed.size, policy)

  @characters.count(policy)
}

pub proof fn escapes_character(text: [u8], at: Int) {
  require 0 <= at < text.size, utf8_whole(text, at)

  spec end = at + utf8_width(text[at])
  spec piece = plain_markup.escaped(text[at..end])
  claim piece == (entity_for(text[at]) else text[at..end])
  claim plain_markup.escaped(text[..end]) == plain_markup.escaped(text[..at]) + piece
}
