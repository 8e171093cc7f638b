// A slow reader of well-formed books, which goes one character at a time. It shares no code with
// the program, so that the two can be compared.
import unicode

pub data Reading {
  open: List<Text> = [],  // the elements that are open at the end
  shown: List<Character> = [],
  start_tags: List<StartTag> = [],
  references: List<Reference> = [],
  notes: List<Text> = [],
  chapter_depth: Size? = none,  // This many elements are around the chapter that's open.
  chapter_ends: List<Size> = [],
  paragraph_breaks: Size = 0,
  at: Size = 0,
}

pub data Character {
  character: Char,
  end: Size,
  paragraph_breaks: Size,
  in_note: Bool,
  in_guide: Bool,
  is_prose: Bool,
}

pub data StartTag { at: Size, name: Text }

// `from` is the note that it's in, if any.
pub data Reference { from: Text?, to: Text }

pub fn read(source: Str) -> Reading {
  var reading = Reading {}, markup = ""
  for character in source.chars {
    reading.at += character.utf8_size()
    if markup.is_empty() and character is not '<' | '&' {
      reading.show(character)
      continue
    }

    markup.push_char(character)
    if markup.starts_with("&") and character == ';' {
      reading.show(entity(markup[1..markup.size - 1]))
      markup.clear()
    } else if character == '>' and is_whole(markup) {
      reading.follow(markup)
      markup.clear()
    }
  }

  expect markup.is_empty()
  reading
}

// This is the rule for Char in XML 1.0.
pub fn xml_allows(code: Int) -> Bool {
  code is 0x9 | 0xa | 0xd | 0x20..=0xd7ff | 0xe000..=0xfffd | 0x1_0000..=0x10_ffff
}

fn entity(name: Str) -> Char {
  match name {
    "amp" => '&'
    "lt" => '<'
    "gt" => '>'
    "quot" => '"'
    "apos" => '\''
    else => {
      code = if name[1] == 'x' { name[2..].parse_digits(16) } else { name[1..].parse_digits(10) }
      Char(u32(code else panic("any other entity is a number")))
    }
  }
}

// Says whether some markup ends at its last `>`.
fn is_whole(markup: Str) -> Bool {
  if markup.starts_with("<!--") { return markup[4..].ends_with("-->") }
  if markup.starts_with("<?") { return markup[2..].ends_with("?>") }
  split_at_quotes(markup).size % 2 == 1
}

// The parts at odd indexes are the attributes' values.
fn split_at_quotes(tag: Str) -> List<Text> {
  var parts: List<Text> = [""], quote: Char? = none
  for character in tag.chars {
    if quote == character or (quote is none and character is '"' | '\'') {
      quote = if quote is none { character } else { none }
      parts.push("")
    } else {
      parts[parts.size - 1].push_char(character)
    }
  }

  parts
}

fn attribute(tag: Str, name: Str) -> Text {
  for pair in split_at_quotes(tag).chunks(2) {
    if pair[0].replace("=", " ").words().last() == name { return pair[1] }
  }

  panic("notes and references have their attributes")
}

fn Reading.show(edit self, character: Char) {
  if @open.is_empty() { return }
  @shown.push(Character {
    character,
    end: @at,
    paragraph_breaks: @paragraph_breaks,
    in_note: @open.has("note"),
    in_guide: @is_in_guide(),
    is_prose: @is_in_prose(),
  })
}

fn Reading.is_in_guide(self) -> Bool { @open.any(name => name is "rt" | "rp" | "rtc") }

fn Reading.is_in_prose(self) -> Bool {
  not (@is_in_guide() or @open.any(name => name is "note" | "noteref"))
}

fn Reading.follow(edit self, tag: Str) {
  if tag[1] is '!' | '?' { return }
  name = tag[1..tag.size - 1].trim_chars("/").words().first() else panic("a tag has a name")
  if name == "p" and @is_in_prose() { @paragraph_breaks += 1 }
  if tag.starts_with("</") {
    expect @open.pop() == name
    return @end_element()
  }

  if name == "chapter"
      and not @open.is_empty()
      and not @open.has("note")
      and @chapter_depth is none {
    @chapter_depth = @open.size
  }

  @start_tags.push(StartTag { at: @at - tag.size, name })
  if name == "note" { @notes.push(attribute(tag, "id")) }
  if name == "noteref" {
    from = if @open.has("note") { @notes.last() } else { none }
    @references.push(Reference { from, to: attribute(tag, "to") })
  }

  if tag.ends_with("/>") { @end_element() } else { @open.push(name) }
}

fn Reading.end_element(edit self) {
  if @chapter_depth != @open.size { return }
  @chapter_ends.push(@at)
  @chapter_depth = none
}

// Returns the ids that someone can get to from the body. Notes that only refer to each other aren't
// among them.
pub fn Reading.reachable_notes(self) -> Set<Text> {
  var reached = Set<Text>()
  while @references.first_where(reference => {
    not reached.has(reference.to) and (reference.from.map(id => reached.has(id)) else true)
  }) is some(next) {
    reached.add(next.to)
  }

  reached
}

pub fn Reading.body(self) -> Text {
  var body = ""
  for shown in @shown {
    if not shown.in_note { body.push_char(shown.character) }
  }

  body
}

pub fn Reading.count(self, punctuation: Bool, notes: Bool, guides: Bool) -> Int {
  @shown.count(shown => {
    not shown.character.is_space()
      and (punctuation or not unicode.category(shown.character).name.ends_with("punctuation"))
      and (notes or not shown.in_note)
      and (guides or not shown.in_guide)
  })
}
