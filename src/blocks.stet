// Classifies 64 bytes of UTF-8 at once, with vector compares.
part proofs/blocks

import masks { Lane64 }
import ./reading { Class, class_at, class_count, class_of, is_run }

pub const block_size = 64

// A character that starts in a block's last lane is known by its first three bytes.
const window_size = block_size + 2

// Bit k of each mask is about the character that starts at the block's byte k.
pub data Block {
  starts: u64,  // The other masks divide these between them.
  markup: u64,  // These start a tag or an entity.
  letters: u64,
  spaces: u64,
  pauses: u64,
  endings: u64,
  others: u64,  // These are too rare for a mask of their own, and may be of any kind.
}

spec fn Block.masks_with(self, lane: Int) -> Int {
  Int(has_bit(@markup, lane))
    + Int(has_bit(@letters, lane))
    + Int(has_bit(@spaces, lane))
    + Int(has_bit(@pauses, lane))
    + Int(has_bit(@endings, lane))
    + Int(has_bit(@others, lane))
}

// Says that each lane which needs no closer look is in the mask that the plain reader would choose.
pub spec fn Block.describes(self, text: [u8], base: Int) -> Bool {
  opaque

  every at in base..base + block_size {
    @lane_is(at - base, padded_byte(text, at), class_at(text, at))
  }
}

// Returns the masks of the block that starts at `at`. Lanes past the end of the text are spaces.
pub inline fn classify(text: [u8], at: Size) -> Block {
  require at <= text.size
  claim result.describes(text, at)

  if text.size - at >= window_size {
    window = text[at..at + window_size]
    proof window_is_described(classify_window(window), window, text, at)
    return classify_window(window)
  }

  var padded = [u8(' '); window_size]
  padded[..text.size - at].copy_from(text[at..])
  classify_window(padded)
}

inline fn classify_window(window: [u8]) -> Block {
  require window.size == window_size

  // A character's first byte is in exactly one mask, and its other bytes are in none.
  claim every k in 0..64 {
    result.masks_with(k) == if window[k] is 0x80..=0xbf { 0 } else { 1 }
  }

  claim result.has_masks_of(window)

  starts = ~within(window, 0, 0x80, 0xbf)
  markup = equal(window, 0, '<') | equal(window, 0, '&')

  cjk_symbols = equal(window, 0, 0xe3) & equal(window, 1, 0x80)  // U+3000 to U+303F
  full_width = equal(window, 0, 0xef) & equal(window, 1, 0xbc)   // U+FF00 to U+FF3F

  letters = within(window, 0, 0xe4, 0xe9)  // U+4000 to U+9FFF, the common Han characters
    | within(window, 0, 'a', 'z')
    | within(window, 0, 'A', 'Z')
    | within(window, 0, '0', '9')
    | within(window, 0, 0xc3, 0xcc)  // U+00C0 to U+033F, with pinyin's vowels and the tone marks
    | (equal(window, 0, 0xe3) & within(window, 1, 0x84, 0xbf))  // U+3100 to U+3FFF, with zhuyin

  spaces = equal(window, 0, ' ')
    | within(window, 0, '\t', '\r')
    | (cjk_symbols & equal(window, 2, 0x80))  // the ideographic space

  pauses = (cjk_symbols & equal(window, 2, 0x81))  // 、
    | (full_width & (equal(window, 2, 0x8c) | within(window, 2, 0x9a, 0x9b)))  // ，：；

  endings = (cjk_symbols & equal(window, 2, 0x82))  // 。
    | (full_width & (equal(window, 2, 0x81) | equal(window, 2, 0x9f)))  // ！？

  others = starts & ~(markup | letters | spaces | pauses | endings)
  Block { starts, markup, letters, spaces, pauses, endings, others }
}

// Which byte of a character to test.
type Offset = Int where 0 <= it <= 2

inline fn equal(window: [u8], offset: Offset, byte: u8) -> u64 {
  require window.size == window_size

  masks.bitmask_x64(k => window[k + offset] == byte)
}

inline fn within(window: [u8], offset: Offset, low: u8, high: u8) -> u64 {
  require window.size == window_size, low <= high

  // A byte below `low` wraps around to a large one, so one compare tests both ends.
  masks.bitmask_x64(k => window[k + offset] -% low <= high - low)
}

// Returns a mask of this lane and the later ones.
pub inline fn lanes_from(lane: Lane64) -> u64 {
  claim every k in 0..64 { has_bit(result, k) == (k >= lane) }

  u64.max_value() <<% lane
}

// Returns a mask of the lanes before the first that's set, or of all lanes if none is.
pub inline fn lanes_before_first(mask: u64) -> u64 {
  claim every k in 0..64 { has_bit(result, k) == (k < masks.first_set_bit(mask)) }

  ~mask & (mask -% 1)
}
