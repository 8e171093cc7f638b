// Why a block's masks count the characters that the plain reader does.
part of blocks

// The masks take all of these for letters.
fn is_common_letter(code: Int) -> Bool {
  code is 0xc0..0x340 | 0x3100..0xa000 | '0'..='9' | 'A'..='Z' | 'a'..='z'
}

fn has_class_of_its_mask(character: Char) -> Bool {
  match character {
    _ if is_common_letter(Int(character)) => class_of(character) is :letter
    ' ' | '\t'..='\r' | '\u{3000}' => class_of(character) is :nothing
    '、' | '，' | '：' | '；' => class_of(character) is :punctuation
    else => true
  }
}

fn masks_agree_below(end: Int) -> Bool {
  every code in 0..end { Char.of(u32(code)).map(has_class_of_its_mask) else true }
}

// The build looks each of them up in Unicode's tables.
const masks_agree_with_unicode = masks_agree_below(0x1_0000)

proof fn mask_is_right(text: [u8], at: Int) {
  require 0 <= at < text.size, utf8_whole(text, at), text[at] < 0xf0
  claim Char.of(u32(utf8_point(text, at))) is some(character)
    and has_class_of_its_mask(character)
    and class_at(text, at) == class_of(character)

  prove masks_agree_with_unicode
  prove masks_agree_below(0x1_0000)
}

// Says what the masks take a character for, if they take it for anything.
spec fn masked_class(first: u8, second: u8, third: u8) -> Class? {
  match (first, second, third) {
    (0xe4..=0xe9 | 0xc3..=0xcc | '0'..='9' | 'A'..='Z' | 'a'..='z', _, _)
      | (0xe3, 0x84..=0xbf, _) => :letter
    (' ' | '\t'..='\r' | 0x80..=0xbf, _, _) | (0xe3, 0x80, 0x80) => :nothing
    (0xe3, 0x80, 0x81) | (0xef, 0xbc, 0x8c | 0x9a | 0x9b) => :punctuation
    else => none
  }
}

spec fn padded_byte(text: [u8], at: Int) -> u8 { text.get(at) else ' ' }

proof fn masked_class_is_right(text: [u8], at: Int) {
  require 0 <= at
  claim if masked_class(padded_byte(text, at), padded_byte(text, at + 1), padded_byte(text, at + 2))
      is some(class) {
    class_at(text, at) == class
  }

  if at < text.size and utf8_whole(text, at) and text[at] < 0xf0 { mask_is_right(text, at) }
}

spec fn Block.lane_is(self, lane: Int, byte: u8, class: Class?) -> Bool {
  has_bit(@starts, lane) == (byte is not 0x80..=0xbf)
    and has_bit(@markup, lane) == (byte is '<' | '&')
    and (byte is not 'a'..='z' | '>' or has_bit(@letters, lane) == (byte != '>'))
    and if has_bit(@markup, lane) or has_bit(@endings, lane) or has_bit(@others, lane) {
      byte != ' '
        and has_bit(@starts, lane)
        and not has_bit(@letters, lane)
        and not has_bit(@pauses, lane)
    } else {
      class is not none
        and has_bit(@letters, lane) == (class is some(:letter))
        and has_bit(@pauses, lane) == (class is some(:punctuation))
    }
}

spec fn Block.has_masks_of(self, window: [u8]) -> Bool {
  window.size == window_size and every k in 0..64 {
    @lane_is(k, window[k], masked_class(window[k], window[k + 1], window[k + 2]))
  }
}

proof fn window_is_described(block: Block, window: [u8], text: [u8], at: Size) {
  require block.has_masks_of(window),
    every k in 0..window_size { window[k] == padded_byte(text, at + k) }
  claim block.describes(text, at)

  prove every i in at..at + 64 {
    block.lane_is(i - at, padded_byte(text, i), class_at(text, i))
  } by {
    masked_class_is_right(text, i)
  }
}

spec fn ones_below(mask: u64, lane: Int) -> Int {
  if lane <= 0 { 0 } else { ones_below(mask, lane - 1) + Int(has_bit(mask, lane - 1)) }
}

proof fn ones_are_counted(mask: u64) { claim mask.count_ones() == ones_below(mask, 64) }

// Says that the mask of the block at `base` has just this class's characters from `from` to `to`.
spec fn marks(mask: u64, text: [u8], base: Int, from: Int, to: Int, class: Class) -> Bool {
  base <= from <= to <= base + 64 and every k in 0..64 {
    has_bit(mask, k) == (from <= base + k < to and class_at(text, base + k) == class)
  }
}

proof fn mask_counts(mask: u64, text: [u8], base: Int, from: Int, to: Int, class: Class) {
  require marks(mask, text, base, from, to, class)
  claim mask.count_ones() == class_count(text, from, to, class)

  prove every lane in 0..65 {
    ones_below(mask, lane) == class_count(text, from, min(to, base + lane), class)
  }

  ones_are_counted(mask)
}

// The lanes from `from` to `to` are counted by their masks, if none needs a closer look.
pub proof fn Block.counts_run(self, text: [u8], base: Size, from: Int, to: Int, lanes: u64) {
  require @describes(text, base), base <= from <= to <= min(base + 64, text.size)
  require every k in 0..64 {
    base + k >= text.size or has_bit(lanes, k) == (from <= base + k < to)
  }

  require (@markup | @endings | @others) & lanes == 0
  claim is_run(text, from, to, (@letters & lanes).count_ones(), (@pauses & lanes).count_ones())

  prove every k in 0..64 {
    @lane_is(k, padded_byte(text, base + k), class_at(text, base + k))
  }

  mask_counts(@letters & lanes, text, base, from, to, :letter)
  mask_counts(@pauses & lanes, text, base, from, to, :punctuation)
}

pub proof fn Block.counts_letters(self, text: [u8], base: Size, from: Int, to: Int, lanes: u64) {
  require @describes(text, base), 0 <= from <= to <= 64, base + to <= text.size
  require every k in 0..64 { has_bit(lanes, k) == (from <= k < to) }
  require @starts & ~@letters & lanes == 0
  claim is_run(text, base + from, base + to, (@letters & lanes).count_ones(), 0)

  prove every k in 0..64 {
    @lane_is(k, padded_byte(text, base + k), class_at(text, base + k))
  }

  prove (@markup | @endings | @others | @pauses) & lanes == 0

  @counts_run(text, base, base + from, base + to, lanes)
}

// In <rt>, only the brackets aren't letters.
pub proof fn Block.has_breaks(self, text: [u8], base: Size, lane: Int) {
  require @describes(text, base), 0 <= lane < 60, appears_at(text, "<rt>", base + lane)
  claim has_bit(@letters, lane + 1) and has_bit(@letters, lane + 2)
  claim has_bit(@starts, lane + 3) and not has_bit(@letters, lane + 3)
}

pub proof fn Block.has_event(self, text: [u8], base: Size, lane: Int) {
  require @describes(text, base), has_bit(@markup | @endings | @others, lane)
  claim base + lane < text.size
}
