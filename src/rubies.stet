// Reads the commonest kind of ruby in one step, such as <ruby>汉<rt>hàn</rt></ruby>.
import masks
import ./blocks { block_size }

pub const opening = "<ruby>"
pub const middle = "<rt>"
pub const closing = "</rt></ruby>"

pub data PlainRuby { size: Size, letters: Size, guide_letters: Size }

// Returns none unless a ruby starts at `at` that has one guide, only letters, and all its text in
// one block.
pub inline fn read_plain(text: [u8], at: Size) -> PlainRuby? {
  ruby = try text.slice(at, at + block_size + closing.size)
  if not ruby.starts_with(opening) { return none }

  block = blocks.classify(ruby, 0)
  breaks = block.starts & ~block.letters & blocks.lanes_from(opening.size)
  later_breaks = masks.clear_first_set_bit(breaks)
  middle_at = masks.first_set_bit(breaks)
  if middle_at + middle.size >= block_size or not ruby[middle_at..].starts_with(middle) {
    return none
  }

  // The second break is the middle tag's `>`.
  last_breaks = masks.clear_first_set_bit(later_breaks)
  closing_at = masks.first_set_bit(last_breaks)
  if not ruby[closing_at..].starts_with(closing) { return none }

  in_base = blocks.lanes_from(opening.size) & blocks.lanes_before_first(breaks)
  in_guide = ~blocks.lanes_before_first(later_breaks) & blocks.lanes_before_first(last_breaks)
  PlainRuby {
    size: closing_at + closing.size,
    letters: (block.letters & in_base).count_ones(),
    guide_letters: (block.letters & in_guide).count_ones(),
  }
}
