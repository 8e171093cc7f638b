// Checks a stretch of a book, a window at a time. It looks only at the markup, and counts nothing.
import masks
import ./blocks { block_size }
import ./markup { Finder, padding }
import ./namespaces { Namespaces }
import ./nesting { Nesting }
import ./outline { Role }
import ./problems { Doubt }
import ./rubies
import ./series { Series }
import ./tags { StartTag }

pub data Survey {
  namespaces: Namespaces = Namespaces(),
  nesting: Nesting = Nesting(),
  notes: Series = Series(),
  references: Series = Series(),
}

// Some of a book, with spaces around it as a Finder needs. text[i] is the book's byte origin + i.
pub data Window { text: [u8], origin: Int }

// Returns the offset in the book that it read to. That's the window's end, unless that may have cut
// some markup short.
pub fn Survey.read(edit self, window: Window, edit finder: Finder) -> Size {
  skips_rubies = has_many_rubies(window.text) and finder.find_outside_rubies(window.text)
  var from: Size = 0
  if skips_rubies {
    from = @read_markup(window, finder.found(), stops_at_remarks: true) else return window.end()
  }

  finder.find_all(window.text)
  offsets = finder.found()[finder.found().partition_point(at => at < from)..]
  unfinished = @read_markup(window, offsets, stops_at_remarks: false) else return window.end()
  window.origin + unfinished
}

pub fn Window.end(self) -> Size { @origin + @text.size - padding }

// Following rubies in masks doubles the cost of a block, which pays if one block in eight has a
// ruby. That's two tags that start with <r.
simd fn has_many_rubies(text: [u8]) -> Bool {
  sample = text.first_items(64 * block_size)
  var count = 0
  for at in 0..sample.size - block_size by block_size {
    count += masks
      .bitmask_x64(k => (sample[at + k] == '<') & (sample[at + k + 1] == 'r'))
      .count_ones()
  }

  4 * count >= sample.size / block_size
}

// Returns the offset of the first markup that it couldn't read, if any.
simd fn Survey.read_markup(
  edit self,
  window: Window,
  offsets: [Int],
  stops_at_remarks: Bool,
) -> Size? {
  text = window.text
  var next: Size = 0
  while next < offsets.size {
    read_count = @read_common(text, offsets[next..])
    next += read_count
    if read_count > 0 { continue }

    at = offsets[next]
    is_remark = text[at + 1] is '!' | '?'
    if is_remark and stops_at_remarks { return at }
    end = @read_any(window, at) catch problems.InvalidBook(e) {
      if (is_remark and e.problem is :malformed_tag) or not text[at + 1..].has('<') { return at }
      fail Doubt {}
    }

    while next < offsets.size and offsets[next] < end { next += 1 }
  }

  none
}

// Reads the first few tags if they make a common pattern, and returns how many. Each pattern leaves
// the same elements open.
inline fn Survey.read_common(edit self, text: [u8], offsets: [Int]) -> Size {
  [at, second, third, ..] = offsets else return 0
  if has(text, at, "</p>") {
    return if has(text, second, "<p>") and @nesting.is_in_plain_paragraph() { 2 } else { 0 }
  }

  if has(text, at, rubies.opening) {
    return if has(text, second, rubies.middle) and has(text, third, rubies.closing) { 4 } else { 0 }
  }

  if has(text, second, "</note>") and @notes.has_content and @notes.add_if_expected(text, at) {
    @nesting.admit(:note)
    return 2
  }

  has_label = @references.has_content
  if has_label and not has(text, second, "</noteref>") { return 0 }
  if @references.add_if_expected(text, at) { 1 + Int(has_label) } else { 0 }
}

inline fn has(text: [u8], at: Int, tag: Str) -> Bool { text[at..at + tag.size] == tag.bytes }

// Reads one tag or entity, and returns where it ends.
inline fn Survey.read_any(edit self, window: Window, at: Size) -> Size {
  if window.text[at] == '&' { return tags.read_entity(window.text, at).1 }
  match tags.read_tag(window.text, at) {
    :start(tag) => {
      if outline.is_epub_reference(tag) { fail Doubt {} }
      role = outline.role_of(tag.name)
      if tag.is_self_closing {
        @nesting.admit(role)
      } else {
        @nesting.open(tag.name, role, @namespaces.are_changed_by(tag))
      }

      if role is :note { add_id(edit @notes, window, at, tag, "id") }
      if role is :reference { add_id(edit @references, window, at, tag, "to") }
      tag.end
    }
    :end(name, end) => {
      @nesting.close(name, window.origin + end)
      end
    }
    :remark(end) => end
  }
}

fn add_id(edit to: Series, window: Window, at: Size, tag: StartTag, attribute: Str) {
  (id, id_end) = tag.find_attribute(attribute) else fail Doubt {}
  to.add(window.text[at..tag.end], id, id_end, window.origin + at)
}
