// Chooses where a store's sample ends, and writes it.
part proofs/samples

import ./closings { Closing }
import ./counts { Policy }
import ./notes { Note }
import ./outline { ElementId }
import ./plain_samples { closing_paragraph, end_tags, needed_notes, sample_at, without_unneeded }
import ./reading { Place, count_of, count_to, end_of, place_at }
import ./scanner { Book }
import ./sentences { Stop }
import ./splicing
import ./stores { Store }
import ./terms { meets_terms }

// Returns the index of the latest stop that fits the store.
pub fn choose(book: Book, store: Store) -> Size? {
  proved require book.measures().can_judge(store)
  claim if result is some(index) {
    index < book.stops.size and meets_terms(book.stops[index], store, book.measures())
  }

  claim if result is some(index) {
    every i in index + 1..book.stops.size { not meets_terms(book.stops[i], store, book.measures()) }
  }

  claim if result is none {
    every stop in book.stops { not meets_terms(stop, store, book.measures()) }
  }

  fitting = book.stops.partition_point(stop => terms.fits(stop, store, book.measures()))

  // The first of these doesn't fit, and no count ever falls.
  prove every i in fitting..book.stops.size {
    not meets_terms(book.stops[i], store, book.measures())
  }

  Size.of(fitting - 1)
}

// Returns how many stops fit some store. They're the first ones.
pub fn reach(book: Book, all_stores: [Store]) -> Size {
  proved require book.measures().can_judge_all(all_stores)
  claim every i, stop in book.stops {
    terms.meets_no_terms(stop, all_stores, book.measures()) == (i >= result)
  }

  var reached: Size = 0
  for done, store in all_stores {
    invariant every i, stop in book.stops {
      terms.meets_no_terms(stop, all_stores[..done], book.measures()) == (i >= reached)
    }

    index = choose(book, store) else continue
    prove every i in 0..index + 1 { meets_terms(book.stops[i], store, book.measures()) }
    reached = max(reached, index + 1)
  }

  reached
}

// Returns the sample in pieces.
pub fn pieces(book: Book, stop: Stop, closing: Closing?) -> List<[u8]> {
  proved require book.stops.has(stop)
  claim never panics
  claim joined(result) == sample_at(book, stop, closing)

  // The plain reader finds every tag closed, and gets the counts of the stop and the closing line.
  claim if is_utf8(book.text) { end_of(joined(result)) == Place {} }
  claim if is_utf8(book.text) {
    every policy: Policy {
      count_of(joined(result), policy) == stop.tally.count(policy) + (closing?.count(policy) else 0)
    }
  }

  notes_before = book.notes.partition_point(note => note.start < stop.at)
  prove notes_before == (book.notes.find_where(note => note.start >= stop.at) else book.notes.size)
  proof splits_notes(book, stop, notes_before)
  var sample = start_of(book.text, book.notes[..notes_before], stop)
  root = close_all_but_root(edit sample, book, stop.innermost)
  if closing is some(line) { add_closing(edit sample, line) }
  add_notes(edit sample, book.text, book.notes[notes_before..], stop)
  add_newline(edit sample)
  add_end_tag(edit sample, book, root)
  add_newline(edit sample)
  sample
}

// Returns the text before the stop, without the notes that it doesn't need.
fn start_of(text: [u8], earlier: [Note], stop: Stop) -> List<[u8]> {
  proved require stop.at <= text.size,
    notes.are_in(earlier, text, stop.at),
    reading.is_seam(text, stop.at)
  claim joined(result) == without_unneeded(text, stop.at, earlier, stop)
  claim if is_utf8(text) { is_start(joined(result), text, stop.at, earlier, stop) }

  var sample = List<[u8]>(), from: Size = 0
  for done, note in earlier {
    invariant every end in from..text.size + 1 {
      without_unneeded(text, end, earlier[..done], stop) == joined(sample) + text[from..end]
    }

    invariant from <= stop.at and every i in done..earlier.size { from <= earlier[i].start }
    invariant from == 0 or text[from - 1] == '>'
    invariant if is_utf8(text) { is_start(joined(sample), text, from, earlier[..done], stop) }

    if note.is_needed_by(stop) { continue }
    proof unfold notes.is_note(text, note.start, note.end, note.passage)
    proof if is_utf8(text) { splicing.adds_text(joined(sample), text, from, note.start) }
    sample.push(text[from..note.start])
    from = note.end
  }

  proof if is_utf8(text) { splicing.adds_text(joined(sample), text, from, stop.at) }
  sample.push(text[from..stop.at])
  sample
}

// Returns the root.
fn close_all_but_root(edit sample: List<[u8]>, book: Book, innermost: ElementId) -> ElementId {
  from book
  proved require book.outline.place_in(innermost).allows_cut()
  spec path = book.outline.place_in(innermost).open
  claim joined(sample) == joined(old sample) + end_tags(path, 1)
  claim book.outline.place_in(result).open == path[..1]
  claim book.outline.place_in(result).allows_cut()
  claim leads(
    joined(old sample),
    book.outline.place_in(innermost),
    joined(sample),
    book.outline.place_in(result),
  )

  var open = innermost
  while book.outline.element(open).parent is some(parent) {
    spec left = book.outline.place_in(open).open

    invariant left.is_prefix_of(path)
      and joined(sample) == joined(old sample) + end_tags(path, left.size)

    add_end_tag(edit sample, book, open)
    open = parent
  }

  open
}

fn add_end_tag(edit sample: List<[u8]>, book: Book, id: ElementId) {
  from book
  spec inside = book.outline.place_in(id)
  proved require not inside.open.is_empty()
  claim joined(sample) == joined(old sample) + end_tags(inside.open, inside.open.size - 1)
  claim leads(joined(old sample), inside, joined(sample), Place {
    open: inside.open[..inside.open.size - 1],
  })

  name = book.outline.element(id).name(book.text)
  proof if end_of(joined(sample)) == inside { splicing.adds_end_tag(joined(sample), name) }
  sample.push("</".bytes)
  sample.push(name)
  sample.push(">".bytes)
}

fn add_newline(edit sample: List<[u8]>) {
  spec place = end_of(joined(old sample))
  claim if place.markup.is_empty() { leads(joined(old sample), place, joined(sample), place) }

  proof if place.markup.is_empty() { splicing.adds_newline(joined(sample)) }
  sample.push("\n".bytes)
}

fn add_closing(edit sample: List<[u8]>, closing: Closing) {
  from closing
  claim joined(sample) == joined(old sample) + closing_paragraph(closing)
  claim adds_closing(joined(old sample), joined(sample), closing)

  add_newline(edit sample)
  proof if end_of(joined(sample)).allows_cut() {
    splicing.adds_paragraph(joined(sample), closing.typed.bytes)
  }

  sample.push("<p>".bytes)
  sample.push(closing.escaped)
  sample.push("</p>".bytes)
}

fn add_notes(edit sample: List<[u8]>, text: [u8], later: [Note], stop: Stop) {
  from text

  proved require notes.are_in(later, text, text.size)
  claim joined(sample) == joined(old sample) + needed_notes(text, later, stop)
  claim adds_notes(joined(old sample), joined(sample), later, stop)

  for done, note in later {
    invariant joined(sample) == joined(old sample) + needed_notes(text, later[..done], stop)
    invariant adds_notes(joined(old sample), joined(sample), later[..done], stop)

    if not note.is_needed_by(stop) { continue }
    add_newline(edit sample)
    proof unfold notes.is_note(text, note.start, note.end, note.passage)
    proof if end_of(joined(sample)).allows_cut() {
      splicing.adds_note(joined(sample), text, note.start, note.end)
    }

    sample.push(text[note.start..note.end])
  }
}
