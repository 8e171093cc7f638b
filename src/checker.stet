// Checks a whole book on all cores, with only a window of it in memory for each. It accepts no book
// that the scanner would refuse.
import cores
import ./blocks { block_size }
import ./book_files { BookFile }
import ./forbidden
import ./markup { Finder, padding }
import ./namespaces { Namespaces }
import ./nesting { Nesting }
import ./note_ids { Ids, Index }
import ./outline
import ./outside_root
import ./problems { Doubt, InvalidBook }
import ./survey { Survey, Window }
import ./tags

// What's known about the book from `start` to `end`. `references` may lead outside that.
data Part {
  start: Size,
  end: Size,
  nesting: Nesting = Nesting(),
  notes: Ids = Ids(),
  references: Ids = Ids(),
}

// A part's check from a start that was guessed, so its failure doesn't yet mean that the book is
// bad.
data Attempt { until: Size, checked: Part? }

// Returns an index of the book's notes.
pub fn check(book: BookFile) -> Index {
  (root_name, namespaces, content_at) = read_root(book) catch InvalidBook(_) { fail Doubt {} }
  whole = check_content(book, namespaces, content_at)
  check_epilog(book, whole.nesting.root_end(root_name)) catch InvalidBook(_) { fail Doubt {} }
  index = Index(take whole.notes)
  if not index.unresolved(whole.references).is_empty() { fail Doubt {} }
  index
}

fn check_content(book: BookFile, namespaces: Namespaces, content_at: Size) -> Part {
  // A short book still has enough parts to share out, and a long one's cost little to start.
  part_size = book.window_size * (book.size / book.window_size / 16).clamp(2, 32)
  cores.fold(
    List.filled_by(book.size.ceil_div(part_size), i => i * part_size),
    :in_order,
    Part { start: content_at, end: content_at },
    near => {
      start = if near == 0 { content_at } else { guess_start(book, near) }
      until = near + part_size
      Attempt { until, checked: some(check_part(book, namespaces, start, until)) catch _ { none } }
    },
    (edit earlier, take attempt) => {
      // The guess was wrong if the part before ended elsewhere, as when it fell inside a comment.
      if attempt.checked is some(later) and later.start == earlier.end {
        earlier.join(later)
      } else {
        earlier.join(check_part(book, namespaces, earlier.end, attempt.until))
      }
    },
  )
}

// Returns the root's name, its namespaces, and the end of its start tag.
fn read_root(book: BookFile) -> (List<u8>, Namespaces, Size) {
  text = book.read(0, book.window_size)
  root_at = outside_root.read_prolog(text)
  if text.get(root_at) != '<' { fail Doubt {} }
  :start(tag) = tags.read_tag(text, root_at) else fail Doubt {}
  is_misplaced = outline.role_of(tag.name) is not :paragraph | :other
  if is_misplaced or tag.is_self_closing or text[..tag.end].utf8() is none { fail Doubt {} }
  if forbidden.find(text[..tag.end]) is not none { fail Doubt {} }
  if outline.is_epub_reference(tag) { fail Doubt {} }
  (tag.name.list(), Namespaces.of(tag), tag.end)
}

fn check_epilog(book: BookFile, root_end: Size) {
  text = book.read(root_end, book.size)
  if text.utf8() is none { fail Doubt {} }
  outside_root.check_epilog(text, 0)
}

fn Part.join(edit self, later: Part) {
  @end = later.end
  @nesting.join(later.nesting)
  @notes.add_all(later.notes)
  @references.add_all(later.references)
}

// A window's end moves back by at most this much, to be between two pieces of markup.
const lookback = 256

// Returns where the text's last tag starts, or its last ruby if that's near the end.
pub fn last_tag(text: [u8]) -> Size? {
  claim if result is some(at) { text.get(at) == '<' }

  near = max(text.size - lookback, 0)
  if text[near..].find_last_bytes("<ruby") is some(at) {
    near + at
  } else {
    try text.find_last('<')
  }
}

fn window_end(text: [u8]) -> Size {
  tail = text.last_items(lookback)
  kept = last_tag(tail) else tail.find_last('&') else tail.trim_partial_char().size
  text.size - tail.size + kept
}

// Returns where a window that's read as far as `near` is likely to end.
fn guess_start(book: BookFile, near: Size) -> Size {
  from = max(near - lookback, 0)
  from + window_end(book.read(from, near - from))
}

// Checks from `start` to about `until`, or further if that's inside some markup.
fn check_part(book: BookFile, namespaces: Namespaces, start: Size, until: Size) -> Part {
  var survey = Survey { namespaces }, finder = Finder(), buffer = List<u8>(), at = start
  var read_to = start.round_up(book.window_size)
  loop {
    // Markup that's longer than a window is read again, with twice as much each time.
    read_to = min(read_to + max(read_to - at, 1).round_up(book.window_size), book.size)
    (origin, size) = load_window(book, at, read_to, edit buffer)
    window = Window { text: buffer[..size], origin }
    at = survey.read(window, edit finder)
    if at == window.end() and read_to >= min(until, book.size) { break }
    if read_to == book.size { fail Doubt {} }
  }

  index = Index(take survey.notes.ids)
  references = index.unresolved(survey.references.ids)
  Part { start, end: at, nesting: take survey.nesting, notes: index.ids, references }
}

// Puts a Window's text at the start of the buffer, and returns its origin and size.
fn load_window(book: BookFile, from: Size, to: Size, edit buffer: List<u8>) -> (Int, Size) {
  // Copying is quickest if each byte has the same place in a block as it has in the file.
  margin = padding + from % block_size
  buffer.grow_to(max(to - from, book.window_size + lookback) + 3 * padding, ' ')
  edit bytes = buffer[margin..margin + to - from]
  book.read_into(from, edit bytes)
  end = margin + if to == book.size { bytes.size } else { window_end(bytes) }

  buffer[..margin].fill(' ')
  buffer[end..end + padding].fill(' ')
  (from - margin, end + padding)
}
