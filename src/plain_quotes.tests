// Writes books whose quotes come at random, and works out slowly which of them are left open. It
// shares no code with the program.
import random { Rng }
import ./drawing { pick }

const pairs: List<(Text, Text)> = [
  ("“", "”"),
  ("‘", "’"),
  ("「", "」"),
  ("&#x300e;", "』"),
  ("\u{301d}", "\u{301e}"),
  ("«", "»"),
  ("‹", "›"),
  ("\u{275d}", "\u{275e}"),
  ("\u{275b}", "\u{275c}"),
]

const straight: (Text, Text) = (`"`, `"`)

const texts: List<Text> = [
  "一。", "二三。", "四。", "说", "，", "<ruby>五<rt>wǔ</rt></ruby>", "（六",
]

// None of these is a paragraph's own text.
const asides: List<Text> = ["\u{3000}", "<img/>", "<!--“-->", "<noteref to='a'>「注</noteref>"]

// A paragraph or a heading, on a line of its own.
pub data Line { name: Text, pieces: List<Text> }

pub fn any_lines(edit rng: Rng) -> List<Line> {
  kinds = List.filled_by(2, _ => copy (pairs.get(rng.below(pairs.size + 2)) else straight))
  List.filled_by(1 + rng.below(8), _ => {
    pieces = List.filled_by(rng.below(6), i => {
      (opener, closer) = kinds[rng.below(3) / 2]
      copy match rng.below(if i == 0 { 5 } else { 9 }) {
        0 | 1 => if i == 0 or rng.below(2) == 0 { opener } else { closer }
        2 => pick(edit rng, asides)
        5 => closer
        else => pick(edit rng, texts)
      }
    })

    Line { name: if rng.below(6) == 0 { "h2" } else { "p" }, pieces }
  })
}

const first_line = "<book><note id='a'><p>“注。</p></note>\n"

pub fn written(lines: [Line]) -> Text {
  body = lines.map(line => "<{line.name}>{line.pieces.join("")}</{line.name}>\n")
  "{first_line}{body.join("")}</book>"
}

pub data Quote {
  opener: Text,
  at: Size,
  line: Size,
  column: Size,
  // A paragraph has ended inside it, and no later one has continued it.
  awaits_repeat: Bool = false,
  // It starts a heading, and only repeats an earlier opener unless that heading closes it.
  may_be_repeat: Bool = false,
}

pub fn left_open(lines: [Line]) -> List<Quote> {
  var open = List<Quote>(), found = List<Quote>(), line_at = first_line.size
  var start_line = 0, is_at_start = true, repeats = List<Text>()
  for i, line in lines {
    number = i + 2

    // Only <p> makes a paragraph, so one heading runs on into the next.
    if i == 0 or line.name == "p" or lines[i - 1].name == "p" {
      (start_line, is_at_start) = (number, true)
      repeats.clear()
    }

    var before = "<{line.name}>"
    for piece in line.pieces {
      opener = pairs.first_where(pair => pair.1 == piece)?.0 else piece
      latest = open.find_last_where(quote => quote.opener == opener)
      earlier_count = open.count(quote => quote.opener == opener and quote.line < start_line)
      is_repeat =
        piece == opener and is_at_start and repeats.count(one => one == opener) < earlier_count
      if is_repeat { repeats.push(opener) }
      if is_repeat and line.name == "p" {
        for edit quote in open {
          if quote.opener == opener { quote.awaits_repeat = false }
        }
      } else if latest is some(j)
          and (piece != opener
            or (piece == straight.0 and (line.name == "p" or open[j].line >= start_line))) {
        quote = open.remove(j)
        if quote.awaits_repeat { found.push(quote) }
        is_at_start = false
      } else if piece == straight.0 or pairs.any(pair => pair.0 == piece) {
        column = 1 + before.char_count()
        open.push(Quote {
          opener,
          at: line_at + before.size,
          line: number,
          column,
          may_be_repeat: is_repeat,
        })
      } else if not asides.has(piece) {
        is_at_start = false
      }

      before.add(piece)
    }

    line_at += "{before}</{line.name}>\n".size
    if line.name != "p" {
      next = lines.get(i + 1)?.name
      if next != "h2" { open.retain(quote => not quote.may_be_repeat) }

      // A heading's straight quote that has no partner there closes the speech, too late.
      if next == "p" and open.filter(quote => quote.opener == straight.0) is [speech, _] {
        found.push(speech)
        open.retain(quote => quote.opener != straight.0)
      }

      continue
    }

    for edit quote in open {
      if quote.awaits_repeat and not line.pieces.all(piece => asides.has(piece)) {
        found.push(quote)
      }

      quote.awaits_repeat = true
    }
  }

  found.append(open)
  found.sort_by(quote => quote.at)
  found.dedup_by(quote => quote.at)
  found
}
