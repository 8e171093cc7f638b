// Says which bytes a sample is made of. This is for the claims to speak of, and is never run.
import ./closings { Closing }
import ./notes { Note }
import ./plain_markup { escaped }
import ./reading { place_at }
import ./scanner { Book }
import ./sentences { Stop }

// A sample is the start of the book with its tags closed. A note that it needs stays in place if
// that's before the stop, and otherwise goes at the end of the root element, after any closing
// line.
pub spec fn sample_at(book: Book, stop: Stop, closing: Closing?) -> [u8] {
  open = place_at(book.text, stop.at).open
  split = book.notes.find_where(note => note.start >= stop.at) else book.notes.size
  without_unneeded(book.text, stop.at, book.notes[..split], stop)
    + end_tags(open, 1)
    + closing_paragraph(closing)
    + needed_notes(book.text, book.notes[split..], stop)
    + "\n".bytes
    + end_tags(open[..min(open.size, 1)], 0)
    + "\n".bytes
}

// Returns the text before `end`, without those of the `earlier` notes that the stop doesn't need.
pub spec fn without_unneeded(text: [u8], end: Int, earlier: [Note], stop: Stop) -> [u8] {
  decreases earlier.size

  note = earlier.last() else return between(text, 0, end)
  rest = earlier[..earlier.size - 1]
  if note.is_needed_before(stop.at) { return without_unneeded(text, end, rest, stop) }
  without_unneeded(text, note.start, rest, stop) + between(text, note.end, end)
}

pub spec fn closing_paragraph(closing: Closing?) -> [u8] {
  line = closing else return []
  "\n".bytes + "<p>".bytes + escaped(line.typed.bytes) + "</p>".bytes
}

pub spec fn needed_notes(text: [u8], later: [Note], stop: Stop) -> [u8] {
  later.flat_map(note => if note.is_needed_before(stop.at) {
    "\n".bytes + between(text, note.start, note.end)
  } else {
    []
  })
}

// Closes the open elements from the inside out, until `depth` are left.
pub spec fn end_tags(open: [List<u8>], depth: Int) -> [u8] {
  decreases open.size - depth

  name = open.get(depth) else return []
  end_tags(open, depth + 1) + "</".bytes + name + ">".bytes
}

spec fn between(text: [u8], from: Int, to: Int) -> [u8] {
  if 0 <= from <= to <= text.size { text[from..to] } else { [] }
}
