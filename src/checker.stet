// Checks a whole book on all cores, with only a window of it in memory for each. It accepts no book
// that the scanner would refuse.
import cores
import ./blocks { block_size }
import ./book_files { BookFile }
import ./markup { Finder, padding }
import ./nesting { Nesting }
import ./note_ids { Ids, Index }
import ./problems { Doubt, InvalidBook }
import ./survey { Survey, Window }
import ./tags
import ./outline

// What's known about the book from `start` to `end`. `references` may lead outside that.
data Part {
  start: Size,
  end: Size,
  nesting: Nesting = Nesting(),
  notes: Ids = Ids(),
  references: Ids = Ids(),
}

// Returns an index of the book's notes.
pub fn check(book: BookFile) -> Index {
  (root_name, content_at) = read_root(book) catch InvalidBook(_) { fail Doubt {} }
  part_size = book.window_size * (book.size / book.window_size / 16).clamp(2, 32)
  whole = cores.fold(
    List.filled_by(book.size.ceil_div(part_size), i => i * part_size),
    :in_order,
    Part { start: content_at, end: content_at },
    near => {
      start = if near == 0 { content_at } else { guess_start(book, near) }
      (near + part_size, some(check_part(book, start, near + part_size)) catch _ { none })
    },
    (edit earlier, take checked) => {
      // The guess was wrong if the part before ended elsewhere, as when it fell inside a comment.
      if checked.1 is some(later) and later.start == earlier.end {
        earlier.join(later)
      } else {
        earlier.join(check_part(book, earlier.end, checked.0))
      }
    },
  )

  check_epilog(book, whole.nesting.root_end(root_name)) catch InvalidBook(_) { fail Doubt {} }
  index = Index(take whole.notes)
  if not index.unresolved(whole.references).is_empty() { fail Doubt {} }
  index
}

// Returns the root's name, and the end of its start tag.
fn read_root(book: BookFile) -> (List<u8>, Size) {
  text = book.read(0, book.window_size)
  :start(tag) = tags.read_tag(text, tags.find_root(text)) else fail Doubt {}
  is_misplaced = outline.role_of(tag.name) is not :paragraph | :other
  if is_misplaced or tag.is_self_closing or text[..tag.end].utf8() is none { fail Doubt {} }
  (tag.name.list(), tag.end)
}

fn check_epilog(book: BookFile, root_end: Size) {
  text = book.read(root_end, book.size)
  if text.utf8() is none or tags.skip_remarks(text, 0) < text.size { fail Doubt {} }
}

fn Part.join(edit self, later: Part) {
  @end = later.end
  @nesting.join(later.nesting)
  @notes.add_all(later.notes)
  @references.add_all(later.references)
}

// A window's end moves back by at most this much, to be between two pieces of markup.
const lookback = 256

// Returns where the text's last tag starts, or its last ruby if that's near the end.
pub fn last_tag(text: [u8]) -> Size? {
  near = max(text.size - lookback, 0)
  if text[near..].find_last_bytes("<ruby") is some(at) {
    near + at
  } else {
    try text.find_last('<')
  }
}

fn window_end(text: [u8]) -> Size {
  near = max(text.size - lookback, 0)
  near
    + (last_tag(text[near..])
      else text[near..].find_last('&')
      else text[near..].trim_partial_char().size)
}

// Returns where a window that's read as far as `near` is likely to end.
fn guess_start(book: BookFile, near: Size) -> Size {
  from = max(near - lookback, 0)
  from + window_end(book.read(from, near - from))
}

// Checks from `start` to about `until`, or further if that's inside some markup.
fn check_part(book: BookFile, start: Size, until: Size) -> Part {
  var survey = Survey {}, finder = Finder(), buffer = List<u8>(), at = start
  var read_to = start.round_up(book.window_size)
  loop {
    // Markup that's longer than a window is read again, with twice as much each time.
    read_to = min(read_to + max(read_to - at, 1).round_up(book.window_size), book.size)

    // Copying is quickest if each byte has the same place in a block as it has in the file.
    margin = padding + at % block_size
    buffer.grow_to(max(read_to - at, book.window_size + lookback) + 3 * padding, ' ')
    book.read_into(at, edit buffer[margin..margin + read_to - at])
    size = if read_to == book.size {
      read_to - at
    } else {
      window_end(buffer[margin..margin + read_to - at])
    }

    buffer[..margin].fill(' ')
    buffer[margin + size..margin + size + padding].fill(' ')

    end = at + size
    at = survey.read(
      Window { text: buffer[..margin + size + padding], origin: at - margin },
      edit finder,
    )
    if at == end and read_to >= min(until, book.size) { break }
    if read_to == book.size { fail Doubt {} }
  }

  index = Index(take survey.notes.ids)
  references = index.unresolved(survey.references.ids)
  Part { start, end: at, nesting: take survey.nesting, notes: index.ids, references }
}
