// A slow reader of well-formed books, which goes one character at a time. It shares no code with
// the program, so that the two can be compared.
import unicode

pub data Reading {
  open: List<Text> = [],  // the elements that are open at the end
  shown: List<Character> = [],
  references: Set<Text> = Set(),
  notes: Set<Text> = Set(),
}

pub data Character { character: Char, in_note: Bool, in_guide: Bool }

pub fn read(source: Str) -> Reading {
  var reading = Reading {}, markup = ""
  for character in source.chars {
    if markup.is_empty() and character is not '<' | '&' {
      reading.show(character)
      continue
    }

    markup.push_char(character)
    if markup.starts_with("&") and character == ';' {
      reading.show(entity(markup))
      markup.clear()
    } else if character == '>' and markup.count("'") % 2 == 0 {
      reading.follow(markup)
      markup.clear()
    }
  }

  reading
}

fn entity(markup: Str) -> Char {
  if markup == "&amp;" { return '&' }
  Char(u32(markup[3..markup.size - 1].parse_digits(16) else panic("it's a number in hex")))
}

fn Reading.show(edit self, character: Char) {
  in_guide = @open.has("rt") or @open.has("rp") or @open.has("rtc")
  @shown.push(Character { character, in_note: @open.has("note"), in_guide })
}

fn Reading.follow(edit self, tag: Str) {
  if tag.starts_with("<!") { return }
  if tag.starts_with("</") {
    expect tag == "</{@open.pop() else ""}>"
    return
  }

  name = tag[1..tag.size - 1].trim_suffix("/").cut(' ').0
  if tag.split('\'').get(1) is some(id) {
    if name == "note" { @notes.add(id) }
    if name == "noteref" { @references.add(id) }
  }

  if not tag.ends_with("/>") { @open.push(name) }
}

pub fn Reading.body(self) -> Text {
  var body = ""
  for shown in @shown {
    if not shown.in_note { body.push_char(shown.character) }
  }

  body
}

pub fn Reading.count(self, punctuation: Bool, notes: Bool, guides: Bool) -> Int {
  @shown.count(shown => {
    not shown.character.is_space()
      and (punctuation or not unicode.category(shown.character).name.ends_with("punctuation"))
      and (notes or not shown.in_note)
      and (guides or not shown.in_guide)
  })
}
