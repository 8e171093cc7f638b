// Reads the commonest kind of ruby in one step, such as <ruby>汉<rt>hàn</rt></ruby>.
part proofs/rubies

import masks
import ./blocks { block_size }
import ./counts { Policy }
import ./reading { count_to, is_run, place_at, stays_inside }

pub const opening = "<ruby>"
pub const middle = "<rt>"
pub const closing = "</rt></ruby>"

pub data PlainRuby { size: Size, letters: Size, guide_letters: Size }

// Says that the text has this ruby at `at`, with its <rt> at `middle_at`.
pub spec fn PlainRuby.is_at(self, text: [u8], at: Int, middle_at: Int) -> Bool {
  closing_at = at + @size - closing.size
  appears_at(text, opening, at)
    and is_run(text, at + opening.size, middle_at, @letters, 0)
    and appears_at(text, middle, middle_at)
    and is_run(text, middle_at + middle.size, closing_at, @guide_letters, 0)
    and appears_at(text, closing, closing_at)
}

// Returns none unless a ruby starts at `at` that has one guide, only letters, and all its text in
// one block.
pub inline fn read_plain(text: [u8], at: Size) -> PlainRuby? {
  claim if result is some(ruby) {
    any middle_at in at..at + block_size { ruby.is_at(text, at, middle_at) }
  }

  ruby = try text.slice(at, at + block_size + closing.size)
  if not ruby.starts_with(opening) { return none }

  block = blocks.classify(text, at)
  breaks = block.starts & ~block.letters & blocks.lanes_from(opening.size)
  later_breaks = masks.clear_first_set_bit(breaks)
  middle_at = masks.first_set_bit(breaks)
  if middle_at + middle.size >= block_size or not ruby[middle_at..].starts_with(middle) {
    return none
  }

  // The second break is the middle tag's `>`.
  last_breaks = masks.clear_first_set_bit(later_breaks)
  closing_at = masks.first_set_bit(last_breaks)
  if not ruby[closing_at..].starts_with(closing) { return none }

  in_base = blocks.lanes_from(opening.size) & blocks.lanes_before_first(breaks)
  in_guide = blocks.lanes_from(middle_at + middle.size) & blocks.lanes_before_first(last_breaks)
  proof {
    block.has_breaks(text, at, middle_at)
    prove masks.first_set_bit(later_breaks) == middle_at + 3
    prove opening.size <= middle_at and middle_at + middle.size <= closing_at
    block.counts_letters(text, at, opening.size, middle_at, in_base)
    block.counts_letters(text, at, middle_at + middle.size, closing_at, in_guide)
  }

  PlainRuby {
    size: closing_at + closing.size,
    letters: (block.letters & in_base).count_ones(),
    guide_letters: (block.letters & in_guide).count_ones(),
  }
}
