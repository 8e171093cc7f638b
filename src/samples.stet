// Chooses where a store's sample ends, and writes it.
import ./counts { Policy }
import ./scanner { Book }
import ./sentences { Stop, Stops }

// Returns the index of the latest stop whose count is within the limit.
pub fn choose(stops: Stops, policy: Policy, limit: Size) -> Size? {
  claim if result is some(index) {
    index < stops.size and stops[index].tally.count(policy) <= limit
  }

  claim if result is some(index) {
    every i in index + 1..stops.size { stops[i].tally.count(policy) > limit }
  }

  claim if result is none {
    every i in 0..stops.size { stops[i].tally.count(policy) > limit }
  }

  fitting = stops.partition_point(stop => stop.tally.count(policy) <= limit)

  // The first of these is over the limit, and no count ever falls.
  prove every i in fitting..stops.size { stops[i].tally.count(policy) > limit }
  Size.of(fitting - 1)
}

// Passes the sample to `add` in pieces. A note that it needs stays in place if that's before the
// stop, and otherwise goes at the end of the root element.
pub fn write<E>(book: Book, stop: Stop, add: fn([u8]) fails E) {
  notes_before = book.notes.partition_point(note => note.start < stop.at)

  var from: Size = 0
  for note in book.notes[..notes_before] {
    if note.is_needed_by(stop) { continue }
    add(book.text[from..note.start])
    from = note.end
  }

  add(book.text[from..stop.at])

  var element = book.outline.element(stop.innermost)
  while element.parent is some(parent) {
    add(end_tag(element.name(book.text)))
    element = book.outline.element(parent)
  }

  for note in book.notes[notes_before..] {
    if not note.is_needed_by(stop) { continue }
    add("\n")
    add(book.text[note.start..note.end])
  }

  add("\n")
  add(end_tag(element.name(book.text)))
  add("\n")
}

fn end_tag(name: [u8]) -> List<u8> { concat(["</", name, ">"]) }
