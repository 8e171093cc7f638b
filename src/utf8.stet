// Checks UTF-8 with no branches, so that a loop which does other vector work can do it in passing.
// This is Keiser and Lemire's method: each fault has a bit, and a pair of bytes has that fault if
// the bit is set in the tables for all three of its first nibbles.

const too_short: u8 = 1  // A lead byte isn't continued.
const too_long: u8 = 2   // An ASCII byte is continued.
const overlong_3: u8 = 4
const too_large: u8 = 8
const surrogate: u8 = 16
const overlong_2: u8 = 32
const bad_plane: u8 = 64           // F0, or F5 and up, is followed by 80 to 8F.
const two_continuations: u8 = 128  // This is right only in a character of three or four bytes.

table by_first_high(nibble: Int) -> u8 {
  0x0..=0x7 => too_long
  0x8..=0xb => two_continuations
  0xc       => too_short | overlong_2
  0xd       => too_short
  0xe       => too_short | overlong_3 | surrogate
  else      => too_short | too_large | bad_plane
}

fn by_first_low(nibble: Int) -> u8 {
  particular: u8 = match nibble {
    0x0 => overlong_2 | overlong_3 | bad_plane
    0x1 => overlong_2
    0x2 | 0x3 => 0
    0x4 => too_large
    0xd => too_large | bad_plane | surrogate
    else => too_large | bad_plane
  }

  particular | too_short | too_long | two_continuations
}

const any_continuation = too_long | overlong_2 | two_continuations

table by_second_high(nibble: Int) -> u8 {
  0x8       => any_continuation | overlong_3 | bad_plane
  0x9       => any_continuation | overlong_3 | too_large
  0xa..=0xb => any_continuation | surrogate | too_large
  else      => too_short
}

fn tabulate(faults_of: fn(Int) -> u8) -> [u8; 16] {
  var faults = [u8(0); 16]
  for nibble in 0..16 { faults[nibble] = faults_of(nibble) }
  faults
}

const first_high = tabulate(by_first_high)
const first_low = tabulate(by_first_low)
const second_high = tabulate(by_second_high)

// A text with three spaces on each side is UTF-8 just if this is 0 for every four bytes in a row.
pub inline fn faults(third_last: u8, second_last: u8, last: u8, byte: u8) -> u8 {
  pair = first_high[Int(last >> 4)] & first_low[Int(last & 15)] & second_high[Int(byte >> 4)]

  // The top bit is set if a lead byte further back calls for this one.
  called_for = second_last.saturating_sub(0xe0 - 0x80) | third_last.saturating_sub(0xf0 - 0x80)
  pair ^ (called_for & two_continuations)
}
