// Scans only as much of a book as the samples need: its start, and the notes that that refers to.
// An excerpt gives each store the sample that the whole book would, if the checker accepts the
// book.
import ./book_files { BookFile }
import ./checker
import ./far_notes
import ./note_ids { Run }
import ./problems { Doubt, InvalidBook }
import ./scanner { Scanner }
import ./sentences { Sentences }
import ./stores { Store }
import ./terms { Measures, store_without_chapters, meets_no_terms }

// Notes at a chapter's end are found by scanning on, for at most this many windows.
const search_windows = 4

// Puts the excerpt in `text`, and returns a scanner that has read it. `locate` finds a note that's
// further on.
pub fn read<E>(
  book: BookFile,
  stores: [Store],
  edit text: List<u8>,
  locate: fn([u8]) -> Run fails E,
) -> Scanner {
  proved require every store in stores { store.percent is none }

  // It reads bytes that the checker hasn't yet seen.
  claim never panics

  // The scan only ends early once a stop that can't be withdrawn fits no store.
  claim if succeeds and not result.is_done() {
    any stop in result.sentences.stops {
      result.sentences.is_firm(stop.at) and meets_no_terms(stop, stores, result.measures())
    }
  }

  // If a store counts chapters, it goes on until it knows whether the book has any.
  claim if succeeds and not result.is_done() {
    store_without_chapters(stores, result.measures()) is none
  }

  claim if succeeds { result.has_read(text, result.at) }

  text = book.read(0, book.window_size)
  var scanner = Scanner(text), searched = 0
  while scan_on(edit scanner, book, edit text) {
    if store_without_chapters(stores, scanner.measures()) is not none { continue }
    last = scanner.firm_stop(stores) else continue
    missing = scanner.missing_notes(last)
    searched += 1
    if not missing.is_empty() and searched <= search_windows { continue }

    scanner.forget_after(last)
    spec scanned = text
    text.truncate(scanner.at)
    text.append(far_notes.fetch(book, missing, id => scanner.has_note(id), locate))
    proof scanner.may_go_on(scanned, text)
    scanner.read(text)
    break
  }

  scanner
}

// Had the scan gone on from there, it would have kept every stop that fits, and found no other.
pub proof fn reading_on_changes_no_sample(
  excerpt: Sentences,
  whole: Sentences,
  stores: [Store],
  last: Size,
  known: Measures,
  later: Measures,
) {
  require known.size is none, known.chapter_ends.is_prefix_of(later.chapter_ends)
  require whole.keeps_firm_stops_of(excerpt), last < excerpt.stops.size
  require excerpt.is_firm(excerpt.stops[last].at)
  require meets_no_terms(excerpt.stops[last], stores, known)

  claim excerpt.stops[..last].is_prefix_of(whole.stops)
  claim every i in last..whole.stops.size { meets_no_terms(whole.stops[i], stores, later) }
}

// It has to be beside a tag, so that later bytes can't continue a character that it has counted.
spec fn may_read_on(scanner: Scanner, text: [u8]) -> Bool {
  scanner.has_read(text, scanner.at)
    and (text.get(scanner.at) == '<' or text.get(scanner.at - 1) == '>')
}

// Scans another window, and returns false if that finished the book.
fn scan_on(edit scanner: Scanner, book: BookFile, edit text: List<u8>) -> Bool {
  proved require may_read_on(scanner, text)
  claim if succeeds { scanner.has_read(text, scanner.at) }
  claim if succeeds {
    if result { may_read_on(scanner, text) } else { scanner.is_done() }
  }

  // This doubles what's left over, which may be a long comment.
  at = text.size
  text.grow_by(min(max(book.window_size, at - scanner.at), book.size - at), 0)
  book.read_into(at, edit text[at..])
  proof scanner.may_go_on(old text, text)
  if text.size == book.size {
    scanner.read(text)
    if not scanner.is_done() { fail Doubt {} }
    return false
  }

  end = scanner.at + (checker.last_tag(text[scanner.at..]) else 0)
  proof scanner.may_go_on(text, text[..end])

  // This may be a comment that goes on in the next window. If it isn't, the checker will fail.
  scanner.read(text[..end]) catch InvalidBook { problem: :malformed_tag, .. } {}
  proof scanner.may_go_on(text[..end], text)
  not scanner.is_done()
}
