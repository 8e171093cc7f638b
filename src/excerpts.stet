// Scans only as much of a book as the samples need: its start, and the notes that that refers to.
// An excerpt gives each store the sample that the whole book would, if the checker accepts the
// book.
import ./book_files { BookFile }
import ./checker
import ./counts { Tally }
import ./far_notes
import ./note_ids { Run }
import ./problems { Doubt, InvalidBook }
import ./scanner { Scanner }
import ./stores { Store }

// Notes at a chapter's end are found by scanning on, for at most this many windows.
const search_windows = 4

// Puts the excerpt in `text`, and returns a scanner that has read it. `locate` finds a note that's
// further on.
pub fn read<E>(
  book: BookFile,
  stores: [Store],
  edit text: List<u8>,
  locate: fn([u8]) -> Run fails E,
) -> Scanner {
  text = book.read(0, book.window_size)
  var scanner = Scanner(text), searched = 0
  while scan_on(edit scanner, book, edit text) {
    last = scanner.firm_stop(tally => is_too_much(tally, stores)) else continue
    missing = scanner.missing_notes(last)
    searched += 1
    if not missing.is_empty() and searched <= search_windows { continue }

    scanner.forget_after(last)
    text.truncate(scanner.at)
    text.append(far_notes.fetch(book, missing, id => scanner.has_note(id), locate))
    scanner.read(text)
    break
  }

  scanner
}

fn is_too_much(tally: Tally, stores: [Store]) -> Bool {
  stores.all(store => tally.count(store.policy()) > store.limit)
}

// Scans another window, and returns false if that finished the book.
fn scan_on(edit scanner: Scanner, book: BookFile, edit text: List<u8>) -> Bool {
  // This doubles what's left over, which may be a long comment.
  at = text.size
  text.grow_by(min(max(book.window_size, at - scanner.at), book.size - at), 0)
  book.read_into(at, edit text[at..])
  if text.size == book.size {
    scanner.read(text)
    if not scanner.is_done() { fail Doubt {} }
    return false
  }

  end = scanner.at + (checker.last_tag(text[scanner.at..]) else 0)

  // This may be a comment that goes on in the next window. If it isn't, the checker will fail.
  scanner.read(text[..end]) catch InvalidBook { problem: :malformed_tag, .. } {}
  not scanner.is_done()
}
