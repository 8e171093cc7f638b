// Fetches notes from anywhere in a book that the checker has accepted.
import ./book_files { BookFile }
import ./note_ids { Run }
import ./outline
import ./problems { Doubt }
import ./tags

// `at` is its offset in the book.
data FarNote { id: List<u8>, at: Size, bytes: List<u8> = [], references: List<List<u8>> = [] }
  where bytes.is_empty() or bytes[0] == '<'

// Returns the elements of the wanted notes, and of those that they lead to, in the book's order. It
// leaves out those that the caller has.
pub fn fetch<E>(
  book: BookFile,
  take wanted: List<List<u8>>,
  is_had: fn([u8]) -> Bool,
  locate: fn([u8]) -> Run fails E,
) -> List<u8> {
  claim if succeeds { result.is_empty() or result[0] == '<' }

  var spare = Map<List<u8>, FarNote>(), fetched = List<FarNote>(), seen = Set<List<u8>>()
  while wanted.pop() is some(id) {
    if is_had(id) or not seen.add(id) { continue }
    if not spare.has(id) {
      for note in take read_run(book, locate(id)) { spare.put(copy note.id, note) }
    }

    note = spare.swap_remove(id) else fail Doubt {}
    wanted.extend(note.references)
    fetched.push(note)
  }

  fetched.sort_by_int(note => note.at)
  elements = fetched.map(note => note.bytes[..])
  proof join_starts_with_tag(elements)
  concat(elements)
}

proof fn join_starts_with_tag(parts: [[u8]]) {
  require every part in parts { part.is_empty() or part[0] == '<' }
  decreases parts.size
  claim joined_end_to_end(parts).is_empty() or joined_end_to_end(parts)[0] == '<'

  if not parts.is_empty() { join_starts_with_tag(parts[..parts.size - 1]) }
}

fn read_run(book: BookFile, run: Run) -> List<FarNote> {
  claim never panics

  var size = 256 * run.size()
  loop {
    notes = first_notes(book.read(run.at, size), run.at, run.size())
    if notes.size == run.size() { return notes }
    if run.at + size >= book.size { fail Doubt {} }
    size = min(2 * size, book.size)
  }
}

// Returns at most `count` notes from a text that starts with one, at `origin` in the book.
fn first_notes(text: [u8], origin: Size, count: Size) -> List<FarNote> {
  proved require origin + text.size <= Size.largest()  // Each note's offset has to be a Size.
  claim never panics

  var notes = List<FarNote>(), open: FarNote? = none, from: Size = 0
  while notes.size < count and text[from..].find('<') is some(skipped) {
    invariant if open is some(note) {
      origin <= note.at < origin + from and text[note.at - origin] == '<'
    }

    at = from + skipped
    markup = tags.read_tag(text, at) catch _ { break }  // The text has cut it short.
    var ends_note = false
    match markup {
      :start(tag) => {
        role = outline.role_of(tag.name)
        if role is :note and tag.attribute("id") is some(id) {
          open = FarNote { id, at: origin + at }
        }

        if role is :reference and edit open is some(note) and tag.attribute("to") is some(id) {
          note.references.push(id)
        }

        (from, ends_note) = (tag.end, role is :note and tag.is_self_closing)
      }
      :end(name, end) => (from, ends_note) = (end, outline.role_of(name) is :note)
      :remark(end) => from = end
    }

    if ends_note and open.take() is some(note) {
      notes.push(FarNote { ..note, bytes: text[note.at - origin..from] })
    }
  }

  notes
}
