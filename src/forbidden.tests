import random { Rng }
import system { FakeDisk }
import ./any_book
import ./drawing { pick }
import ./judging { RoomyWindowSize, refused_at }
import ./plain_reader

with Fs, Disk, FileInfo, FileControl = FakeDisk.new()

// Returns a control character, or one whose bytes are like those of U+FFFE and U+FFFF.
fn any_odd_character(edit rng: Rng) -> Char {
  near = [0x7f, 0x85, 0xfdd0, 0xffbe, 0xfffd, 0xfffe, 0xffff, 0xeffe, 0xfffe, 0x1_fffe, 0x10_ffff]
  Char(u32(if rng.below(2) == 0 { rng.below(0x21) } else { pick(edit rng, near) }))
}

test "a character that XML forbids is refused at its place, wherever that is" (
  seed: u32,
  window_size: RoomyWindowSize,
) {
  var rng = random.new(seed)
  for content in [any_book.jumbled(edit rng), any_book.with_far_notes(edit rng, "")] {
    sound = "<?xml version='1.0'?>{content}<!--完-->\n"
    for _ in 0..4 {
      character = any_odd_character(edit rng)
      if plain_reader.xml_allows(Int(character)) { continue }
      places = [rng.below(30), rng.below(sound.size), sound.size - rng.below(12)]
      at = sound.first_bytes(pick(edit rng, places)).size
      expect refused_at("{sound[..at]}{character}{sound[at..]}", window_size) == at
    }
  }
}

test "a book's text may have just the characters that XML allows, however they're written" (
  seed: u32,
  window_size: RoomyWindowSize,
) {
  var rng = random.new(seed)
  sound = any_book.jumbled(edit rng)
  places = plain_reader.read(sound).shown.map(shown => shown.end)
  for _ in 0..6 {
    character = any_odd_character(edit rng)
    code = Int(character)
    written = pick(edit rng, ["{character}", "&#{code};", "&#x{code.hex(8)};"])
    at = pick(edit rng, places)
    expected: Size? = if plain_reader.xml_allows(code) { none } else { at }
    expect refused_at("{sound[..at]}{written}{sound[at..]}", window_size) == expected
  }
}

test "a forbidden character's number is no entity in an attribute or a comment" {
  expect refused_at("<b a='&#0;'><i a='&#11;'/><!--&#xffff;--><?a &#0;?>&amp;#0;</b>", 64) is none
}
