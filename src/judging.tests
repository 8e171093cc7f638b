// Has the checker and the scanner each judge a book. The checker needs a test with a fake disk.
import ./checker
import ./fake_files { book_file }
import ./scanner

// The checker only accepts a root whose start tag is in the first window.
pub type RoomyWindowSize = Int where 64 <= it <= 700

pub fn checker_accepts(source: [u8], window_size: Size) -> Bool {
  _ = checker.check(book_file(source, window_size)) catch _ { return false }
  true
}

pub fn scanner_accepts(source: [u8]) -> Bool {
  _ = scanner.scan(source) catch _ { return false }
  true
}

// Returns where the scanner refuses a book, and expects the checker to agree.
pub fn refused_at(source: [u8], window_size: Size) -> Size? {
  expect checker_accepts(source, window_size) == scanner_accepts(source)
  _ = scanner.scan(source) catch e { return e.at }
  none
}
