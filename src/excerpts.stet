// Scans only as much of a book as the samples need: its start, and the notes that that refers to.
// An excerpt gives each store the sample that the whole book would, if the checker accepts the
// book.
import ./book_files { BookFile }
import ./checker
import ./counts { Tally }
import ./far_notes
import ./note_ids { Run }
import ./problems { Doubt, InvalidBook }
import ./scanner { Scanner }
import ./sentences { Sentences }
import ./stores { Store }

// Notes at a chapter's end are found by scanning on, for at most this many windows.
const search_windows = 4

// Puts the excerpt in `text`, and returns a scanner that has read it. `locate` finds a note that's
// further on.
pub fn read<E>(
  book: BookFile,
  stores: [Store],
  edit text: List<u8>,
  locate: fn([u8]) -> Run fails E,
) -> Scanner {
  // It reads bytes that the checker hasn't yet seen.
  claim never panics

  // The scan only ends early once a stop that can't be withdrawn is over every store's limit.
  claim if succeeds and not result.is_done() {
    any stop in result.sentences.stops {
      result.sentences.is_firm(stop.at) and is_over_every_limit(stop.tally, stores)
    }
  }

  claim if succeeds { result.has_read(text, result.at) }

  text = book.read(0, book.window_size)
  var scanner = Scanner(text), searched = 0
  while scan_on(edit scanner, book, edit text) {
    last = scanner.firm_stop(tally => is_too_much(tally, stores)) else continue
    missing = scanner.missing_notes(last)
    searched += 1
    if not missing.is_empty() and searched <= search_windows { continue }

    scanner.forget_after(last)
    spec scanned = text
    text.truncate(scanner.at)
    text.append(far_notes.fetch(book, missing, id => scanner.has_note(id), locate))
    proof scanner.may_go_on(scanned, text)
    scanner.read(text)
    break
  }

  scanner
}

pub spec fn is_over_every_limit(tally: Tally, stores: [Store]) -> Bool {
  every store in stores { tally.count(store.policy()) > store.limit }
}

// Had the scan gone on from there, it would have kept every stop that fits, and found no other.
pub proof fn reading_on_changes_no_sample(
  excerpt: Sentences,
  whole: Sentences,
  stores: [Store],
  last: Size,
) {
  require whole.keeps_firm_stops_of(excerpt), last < excerpt.stops.size
  require excerpt.is_firm(excerpt.stops[last].at)
  require is_over_every_limit(excerpt.stops[last].tally, stores)

  claim excerpt.stops[..last].is_prefix_of(whole.stops)
  claim every i in last..whole.stops.size { is_over_every_limit(whole.stops[i].tally, stores) }
}

pub fn is_too_much(tally: Tally, stores: [Store]) -> Bool {
  stores.all(store => tally.count(store.policy()) > store.limit)
}

// It has to be beside a tag, so that later bytes can't continue a character that it has counted.
spec fn may_read_on(scanner: Scanner, text: [u8]) -> Bool {
  scanner.has_read(text, scanner.at)
    and (text.get(scanner.at) == '<' or text.get(scanner.at - 1) == '>')
}

// Scans another window, and returns false if that finished the book.
fn scan_on(edit scanner: Scanner, book: BookFile, edit text: List<u8>) -> Bool {
  proved require may_read_on(scanner, text)
  claim if succeeds { scanner.has_read(text, scanner.at) }
  claim if succeeds {
    if result { may_read_on(scanner, text) } else { scanner.is_done() }
  }

  // This doubles what's left over, which may be a long comment.
  at = text.size
  text.grow_by(min(max(book.window_size, at - scanner.at), book.size - at), 0)
  book.read_into(at, edit text[at..])
  proof scanner.may_go_on(old text, text)
  if text.size == book.size {
    scanner.read(text)
    if not scanner.is_done() { fail Doubt {} }
    return false
  }

  end = scanner.at + (checker.last_tag(text[scanner.at..]) else 0)
  proof scanner.may_go_on(text, text[..end])

  // This may be a comment that goes on in the next window. If it isn't, the checker will fail.
  scanner.read(text[..end]) catch InvalidBook { problem: :malformed_tag, .. } {}
  proof scanner.may_go_on(text[..end], text)
  not scanner.is_done()
}
