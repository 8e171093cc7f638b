// Tells what a mark means from the characters on either side of it.
import unicode
import ./characters { Kind, kind_of }
import ./tags

// Returns the kind of the character or entity that's written from `at` to `end`.
pub inline fn kind_in(text: [u8], at: Size, end: Size, character: Char) -> Kind {
  proved require at <= text.size
  claim never panics

  // Its neighbors never change how a character counts.
  claim result.class() == kind_of(character).class()

  // These single quotes also serve as the apostrophe in Xī’ān, and the straight one as in James'.
  kind = kind_of(character)
  if kind is :closer(:single_quotes) | :straight_quote(:straight_single_quotes)
      and ends_word(last_of(text[..at])) {
    if has_case(character_at(text, end)) { return :pause }
    if kind is :straight_quote(pair) { return :closer(pair) }
  }

  if kind is :straight_quote(pair) and is_number(last_of(text[..at])) {
    return :unit_or_quote(pair)
  }

  kind
}

fn is_number(neighbor: Char?) -> Bool {
  neighbor is some(digit) and unicode.category(digit) is :decimal_number | :other_number
}

// The letters of alphabets do, and Han characters don't.
fn has_case(neighbor: Char?) -> Bool {
  neighbor is some(letter) and unicode.category(letter) is :uppercase_letter | :lowercase_letter
}

// An accent or a tone mark may be written after its letter.
fn ends_word(neighbor: Char?) -> Bool {
  has_case(neighbor) or neighbor is some('\u{300}'..='\u{36f}')
}

// Like `last_of`, this reads an entity, but of a tag it finds only the bracket.
fn character_at(text: [u8], at: Size) -> Char? {
  if text.get(at) != '&' { return (try text.decode_char(at)).0 }
  (character, _) = tags.read_entity(text, at) catch _ { return none }  // The scan will report it.
  character
}

fn last_of(text: [u8]) -> Char? {
  if text.strip_suffix(";") is some(rest)
      and rest.find_last_where(byte => not tags.entity_bytes.has(byte)) is some(start)
      and rest[start] == '&' {
    return character_at(text, start)
  }

  character_at(text, try text.find_last_where(byte => byte is not 0x80..=0xbf))
}
