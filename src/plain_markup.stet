// Says plainly where a tag, a comment or an entity ends, what it opens or closes, and which
// characters XML allows. This is for the claims to speak of, and is never run.

// Says that these bytes are one tag, comment or entity.
pub spec fn is_markup(text: [u8], from: Int, to: Int) -> Bool {
  0 <= from < to <= text.size
    and text[from] is '<' | '&'
    and is_whole(text[from..to])
    and every end in from + 1..to { not is_whole(text[from..end]) }
}

// Says that these bytes hold no element's tag, though they may hold comments.
pub spec fn has_no_element(text: [u8], from: Int, to: Int) -> Bool {
  decreases to - from

  if to <= from { return to == from }
  (text.get(to - 1) is some(byte) and byte is not '<' | '&' and has_no_element(text, from, to - 1))
    or any at in from..to {
      is_markup(text, at, to)
        and text[at] == '<'
        and effect_of(text[at..to]) is :neither
        and has_no_element(text, from, at)
    }
}

pub spec fn is_whole(markup: [u8]) -> Bool {
  opaque

  if markup.first() == '&' { return markup.last() == ';' }
  if markup.last() != '>' { return false }
  if markup.starts_with("<!--") { return markup[4..].ends_with("-->") }
  if markup.starts_with("<?") { return markup[2..].ends_with("?>") }
  markup.starts_with("<!") or open_quote(markup) is none
}

// Returns the quote of the attribute's value that a tag has stopped in.
pub spec fn open_quote(tag: [u8]) -> u8? {
  byte = try tag.last()
  match open_quote(tag[..tag.size - 1]) {
    some(quote) => if byte == quote { none } else { quote }
    none => if byte is '"' | '\'' { byte } else { none }
  }
}

pub spec type Effect = opens(List<u8>) | closes(List<u8>) | opens_and_closes(List<u8>) | neither

pub spec fn effect_of(markup: [u8]) -> Effect {
  opaque

  if markup.size < 2 or markup[0] == '&' or markup[1] is '!' | '?' { return :neither }
  if markup[1] == '/' { return :closes(first_name(markup[2..])) }
  name = first_name(markup[1..])
  if markup.ends_with("/>") { :opens_and_closes(name) } else { :opens(name) }
}

pub spec fn first_name(text: [u8]) -> [u8] {
  text[..text.find_where(byte => byte is ' ' | '\t' | '\r' | '\n' | '/' | '>') else text.size]
}

// Writes plain text so that none of it is taken for markup.
pub spec fn escaped(text: [u8]) -> [u8] {
  text.flat_map(byte => match byte {
    '&' => "&amp;".bytes
    '<' => "&lt;".bytes
    '>' => "&gt;".bytes
    else => [byte]
  })
}

// This is the rule for Char in XML 1.0.
pub spec fn xml_allows(code: Int) -> Bool {
  code is 0x9 | 0xa | 0xd | 0x20..=0xd7ff | 0xe000..=0xfffd | 0x1_0000..=0x10_ffff
}

pub spec fn has_forbidden_at(text: [u8], at: Int) -> Bool {
  0 <= at < text.size and utf8_whole(text, at) and not xml_allows(utf8_point(text, at))
}

pub spec fn has_no_forbidden(text: [u8]) -> Bool {
  every at in 0..text.size { not has_forbidden_at(text, at) }
}
