// Reads one piece of markup: a tag, a comment or an entity.
must not panic

part proofs/tags

import ./forbidden
import ./problems { InvalidBook }
import ./plain_markup { effect_of, first_name, is_markup, open_quote, xml_allows }

pub const blank = ascii_set(" \t\r\n")

// In each case, `end` is the offset after the closing `>`.
pub type Tag =
  | start(StartTag)
  | end(name: [u8], end: Size)
  | remark(end: Size)  // This is a comment, a processing instruction or a DOCTYPE.

// What's asked of every tag's attributes is noted as they're read, to save reading them again.
pub data StartTag {
  name: [u8],
  attributes: [u8],
  has_epub_noteref_type: Bool,  // One of the words of its epub:type is noteref.
  has_xmlns: Bool,
  is_self_closing: Bool,
  end: Size,
}

pub spec fn Tag.end_offset(self) -> Int {
  match self {
    :start(tag) => tag.end
    :end(_, end) | :remark(end) => end
  }
}

// Says that the plain reader finds this same tag at `at`.
pub spec fn Tag.is_at(self, text: [u8], at: Int) -> Bool {
  if not (is_markup(text, at, @end_offset()) and text[at] == '<') { return false }
  effect = effect_of(text[at..@end_offset()])
  match self {
    :start(tag) => is_name(tag.name)
      and at + 1 + tag.name.size < tag.end
      and text[at + 1..at + 1 + tag.name.size] == tag.name
      and if tag.is_self_closing {
        effect == :opens_and_closes(tag.name)
      } else {
        effect == :opens(tag.name)
      }
    :end(name, _) => effect == :closes(name)
    :remark(_) => effect is :neither
  }
}

pub spec fn is_name(name: [u8]) -> Bool {
  name.size > 0 and every byte in name { is_name_byte(byte) }
}

// Reads the tag whose `<` is at `at`.
pub inline fn read_tag(text: [u8], at: Size) -> Tag {
  require at < text.size, text[at] == '<'
  claim if succeeds { result.is_at(text, at) }

  match text.get(at + 1) {
    some('/') => read_end_tag(text, at) else fail InvalidBook { problem: :malformed_tag, at }
    some('!' | '?') => :remark(remark_end(text, at))
    else => :start(read_start_tag(text, at) else fail InvalidBook { problem: :malformed_tag, at })
  }
}

inline fn read_start_tag(text: [u8], at: Size) -> StartTag? {
  require at < text.size
  proved require text[at] == '<'
  claim if result is some(tag) { Tag.start(tag).is_at(text, at) }

  after_name = try name_end(text, at + 1)
  proof passes_unquoted(text, at, at, after_name)
  var after_attributes = after_name, has_epub_noteref_type = false, has_xmlns = false
  while text.get(after_attributes) != '>'
      and read_attribute(text, after_attributes) is some(attribute) {
    invariant text[after_attributes - 1] != '/'
    invariant after_attributes == after_name or blank.has(text[after_name])

    if attribute.is_epub_noteref_type() { has_epub_noteref_type = true }
    if attribute.is_xmlns() { has_xmlns = true }
    after_attributes = attribute.end
  }

  slash = skip_blanks_to_bracket(text, after_attributes)
  is_self_closing = text.get(slash) == '/'
  bracket = slash + Int(is_self_closing)
  if text.get(bracket) != '>' { return none }

  proof ends_at_bracket(text, at, after_attributes, bracket)
  StartTag {
    name: text[at + 1..after_name],
    attributes: text[after_name..after_attributes],
    has_epub_noteref_type,
    has_xmlns,
    is_self_closing,
    end: bracket + 1,
  }
}

inline fn read_end_tag(text: [u8], at: Size) -> Tag? {
  require at + 2 <= text.size
  proved require text[at] == '<', text[at + 1] == '/'
  claim if result is some(tag) { tag.is_at(text, at) }

  after_name = try name_end(text, at + 2)
  bracket = skip_blanks_to_bracket(text, after_name)
  if text.get(bracket) != '>' { return none }

  proof ends_at_bracket(text, at, at, bracket)
  :end(text[at + 2..after_name], bracket + 1)
}

// Few tags have white space before their `>`, so this looks for that first.
inline fn skip_blanks_to_bracket(text: [u8], from: Size) -> Size {
  require from <= text.size

  if text.get(from) == '>' { from } else { text.skip(from, blank) }
}

// Returns where the name that starts at `from` ends, or none if no name starts there.
fn name_end(text: [u8], from: Size) -> Size? {
  require from <= text.size
  claim if result is some(end) { from < end <= text.size }
  claim if result is some(end) {
    every i in from..end { is_name_byte(text[i]) }
  }

  if text.get(from) is some('0'..='9' | '-' | '.') { return none }
  var at = from
  while at < text.size and is_name_byte(text[at]) { at += 1 }
  if at > from { at } else { none }
}

fn is_name_byte(byte: u8) -> Bool {
  byte is 'a'..='z' | 'A'..='Z' | '0'..='9' | '-' | '.' | '_' | ':' | 0x80..=0xff
}

data Attribute { name: [u8], value: [u8], end: Size }

inline fn Attribute.is_epub_noteref_type(self) -> Bool {
  @name == "epub:type".bytes and @value.words().has("noteref".bytes)
}

inline fn Attribute.is_xmlns(self) -> Bool { @name == "xmlns".bytes or @name.starts_with("xmlns:") }

// Reads white space and then name="value", or returns none if something else is at `from`.
fn read_attribute(text: [u8], from: Size) -> Attribute? {
  require from <= text.size
  claim if result is some(attribute) { from < attribute.end <= text.size }
  claim if result is some(attribute) {
    blank.has(text[from]) and text[attribute.end - 1] != '/' and every at in 0..from + 1 {
      if goes_on(text, at, from) { goes_on(text, at, attribute.end) }
    }
  }

  start = text.skip(from, blank)
  if start == from { return none }
  after_name = try name_end(text, start)
  equals = text.skip(after_name, blank)
  if text.get(equals) != '=' { return none }

  open = text.skip(equals + 1, blank)
  quote = try text.get(open)
  if quote is not '"' | '\'' { return none }
  close = open + 1 + (try text[open + 1..].find(quote))

  // XML forbids this, so that a missing quote can't swallow the text that follows.
  value = text[open + 1..close]
  if value.has('<') { return none }
  proof passes_attribute(text, from, open, close)
  Attribute { name: text[start..after_name], value, end: close + 1 }
}

// Returns an attribute's value as it's written, with any entities left in it.
pub fn StartTag.attribute(self, name: Str) -> [u8]? { (try @find_attribute(name)).0 }

// Also returns where the value ends, counting from the tag's `<`.
pub fn StartTag.find_attribute(self, name: Str) -> ([u8], Int)? {
  var at: Size = 0
  while read_attribute(@attributes, at) is some(attribute) {
    if attribute.name == name.bytes { return (attribute.value, @name.size + attribute.end) }
    at = attribute.end
  }

  none
}

// Passes on the name and the value of each attribute that declares a namespace.
pub inline fn StartTag.each_xmlns(self, visit: fn([u8], [u8])) {
  if not @has_xmlns { return }
  var at: Size = 0
  while read_attribute(@attributes, at) is some(attribute) {
    if attribute.is_xmlns() { visit(attribute.name, attribute.value) }
    at = attribute.end
  }
}

fn remark_end(text: [u8], at: Size) -> Size {
  require at < text.size
  claim if succeeds { is_markup(text, at, result) }

  if text[at..].starts_with("<!--") { return end_of_delimited(text, at, "<!--", "-->") }
  if text[at..].starts_with("<?") { return end_of_delimited(text, at, "<?", "?>") }
  if text[at..].starts_with("<!DOCTYPE") {
    end = end_of_delimited(text, at, "<!DOCTYPE", ">")
    if not text[at..end].has('[') { return end }
  }

  fail InvalidBook { problem: :unsupported_markup, at }
}

fn end_of_delimited(text: [u8], at: Size, opener: Str, closer: Str) -> Size {
  require at + opener.size <= text.size
  claim if succeeds {
    at + opener.size + closer.size <= result <= text.size
      and every end in at + opener.size..result + 1 {
        text[at + opener.size..end].ends_with(closer) == (end == result)
      }
  }

  inside = at + opener.size
  size = text[inside..].find_bytes(closer) else fail InvalidBook { problem: :malformed_tag, at }
  prove every end in inside..text.size + 1 {
    if text[inside..end].ends_with(closer) {
      appears_at(text[inside..], closer, end - inside - closer.size)
    }
  }

  inside + size + closer.size
}

pub const entity_bytes = ascii_set_where(c => c.is_letter() or c.is_digit() or c == '#')

// Reads the entity whose `&` is at `at`. Returns its character, and the offset after it.
pub fn read_entity(text: [u8], at: Size) -> (Char, Size) {
  require at < text.size
  proved require text[at] == '&'
  claim if succeeds { is_markup(text, at, result.1) and at + 1 < result.1 }
  claim if succeeds { entity_named(text[at + 1..result.1 - 1]) == result.0 }
  claim if succeeds { xml_allows(Int(result.0)) }

  semicolon = text.skip(at + 1, entity_bytes)
  if text.get(semicolon) == ';' and entity_named(text[at + 1..semicolon]) is some(character) {
    if forbidden.includes(character) { fail InvalidBook { problem: :forbidden_character, at } }
    return (character, semicolon + 1)
  }

  fail InvalidBook { problem: :unknown_entity, at }
}

pub fn entity_named(name: [u8]) -> Char? {
  if name.strip_prefix("#x") is some(digits) { return numbered(digits, 16) }
  if name.strip_prefix("#") is some(digits) { return numbered(digits, 10) }
  match try name.utf8() {
    "amp" => '&'
    "lt" => '<'
    "gt" => '>'
    "quot" => '"'
    "apos" => '\''
    else => none
  }
}

fn numbered(digits: [u8], radix: Int) -> Char? {
  require radix is 10 | 16

  Char.of(try u32.of(try digits.parse_digits(radix)))
}
