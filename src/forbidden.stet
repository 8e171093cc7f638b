// The characters that XML forbids. A parser rejects a whole sample that has one.
must not panic

import masks
import ./plain_markup { has_forbidden_at, xml_allows }

const lanes = 64

pub fn includes(character: Char) -> Bool {
  claim result == not xml_allows(Int(character))

  character is '\u{0}'..='\u{1f}' | '\u{fffe}' | '\u{ffff}' and character is not '\t' | '\n' | '\r'
}

// Says whether one starts with these bytes of UTF-8. It has no branches, so that it suits a vector
// loop.
pub inline fn starts(first: u8, second: u8, third: u8) -> Bool {
  is_control = (first < 0x20) & (first -% '\t' > 1) & (first != '\r')
  is_control | ((first == 0xef) & (second == 0xbf) & (third >= 0xbe))
}

// Returns the offset of the first one in some UTF-8.
pub simd fn find(text: [u8]) -> Size? {
  claim if result is some(at) { has_forbidden_at(text, at) }
  claim every i in 0..(result else text.size) { not has_forbidden_at(text, i) }

  var at: Size = 0
  while text.slice(at, at + lanes + 2) is some(view) {
    if masks.bitmask_x64(k => starts(view[k], view[k + 1], view[k + 2])) != 0 { break }
    at += lanes
  }

  for i in at..text.size {
    if text.decode_char(i) is some((character, _)) and includes(character) { return i }
  }

  none
}
