// Chooses where a store's sample ends, and writes it.
import ./counts { Policy }
import ./scanner { Book }
import ./sentences { Stop, Stops }

// Returns the index of the latest stop whose count is within the limit.
pub fn choose(stops: Stops, policy: Policy, limit: Size) -> Size? {
  claim if result is some(index) {
    index < stops.size and stops[index].tally.count(policy) <= limit
  }

  claim if result is some(index) {
    every i in index + 1..stops.size { stops[i].tally.count(policy) > limit }
  }

  claim if result is none {
    every i in 0..stops.size { stops[i].tally.count(policy) > limit }
  }

  fitting = stops.partition_point(stop => stop.tally.count(policy) <= limit)

  // The first of these is over the limit, and no count ever falls.
  prove every i in fitting..stops.size { stops[i].tally.count(policy) > limit }
  Size.of(fitting - 1)
}

// Returns the sample in pieces. A note that it needs stays in place if that's before the stop, and
// otherwise goes at the end of the root element.
pub fn pieces(book: Book, stop: Stop) -> List<[u8]> {
  notes_before = book.notes.partition_point(note => note.start < stop.at)

  var sample = List<[u8]>(), from: Size = 0
  for note in book.notes[..notes_before] {
    if note.is_needed_by(stop) { continue }
    sample.push(book.text[from..note.start])
    from = note.end
  }

  sample.push(book.text[from..stop.at])

  var element = book.outline.element(stop.innermost)
  while element.parent is some(parent) {
    sample.extend(["</".bytes, element.name(book.text), ">".bytes])
    element = book.outline.element(parent)
  }

  for note in book.notes[notes_before..] {
    if note.is_needed_by(stop) { sample.extend(["\n".bytes, book.text[note.start..note.end]]) }
  }

  sample.extend(["\n</".bytes, element.name(book.text), ">\n".bytes])
  sample
}
