// What the plain reader makes of a sample, as each piece is added to it.
import ./closings
import ./counts { Policy }
import ./plain_markup { escaped }
import ./reading {
  Class, Place, class_at, count_as_body, count_of, count_to, end_of, is_seam, place_at,
}
import ./tags

// Says that the piece counts as much at the sample's end as it does in the book.
spec fn counts_the_same(sample: [u8], book: [u8], from: Int, to: Int) -> Bool {
  0 <= from <= to <= book.size and every policy: Policy {
    count_of(sample + book[from..to], policy) - count_of(sample, policy)
      == count_to(book, to, policy) - count_to(book, from, policy)
  }
}

pub proof fn adds_text(sample: [u8], book: [u8], from: Int, to: Int) {
  require 0 <= from <= to <= book.size, not is_continuation_byte(book, from), is_seam(book, to)
  require end_of(sample) == place_at(book, from)
  claim end_of(sample + book[from..to]) == place_at(book, to)
  claim counts_the_same(sample, book, from, to)

  longer = sample + book[from..to]
  reading.reads_alike(sample, longer, sample.size)
  prove every k in 0..to - from + 1 {
    place_at(longer, sample.size + k) == place_at(book, from + k)
  }

  counts_alike(book, from, longer, sample.size, to - from, to - from)
}

// A note reads the same wherever a sample may end, whatever elements are around it.
pub proof fn adds_note(sample: [u8], book: [u8], start: Int, end: Int) {
  require 0 <= start < end <= book.size, book[start] == '<', book[end - 1] == '>'
  require end_of(sample).allows_cut(), place_at(book, start).allows_cut()
  require reading.stays_inside(book, start, end), place_at(book, end) == place_at(book, start)
  claim end_of(sample + book[start..end]) == end_of(sample)
  claim counts_the_same(sample, book, start, end)

  longer = sample + book[start..end]
  reading.reads_alike(sample, longer, sample.size)
  prove every k in 0..end - start + 1 {
    is_moved(
      place_at(book, start + k),
      place_at(book, start),
      place_at(longer, sample.size + k),
      end_of(sample),
    )
  } by {
    mismatch_stays(book, start + k, end)
  }

  prove every k in 0..end - start {
    looks_alike(place_at(book, start + k), place_at(longer, sample.size + k))
  } by {
    moved_looks_alike(
      place_at(book, start + k),
      place_at(book, start),
      place_at(longer, sample.size + k),
      end_of(sample),
    )
  }

  counts_alike(book, start, longer, sample.size, end - start, end - start)
}

pub proof fn adds_end_tag(sample: [u8], name: [u8]) {
  spec longer = sample + "</".bytes + name + ">".bytes

  require end_of(sample).markup.is_empty(), tags.is_name(name)

  claim end_of(longer) == end_of(sample).follow(:closes(name))
  claim every policy: Policy { count_of(longer, policy) == count_of(sample, policy) }

  reading.reads_alike(sample, longer, sample.size)
  reading.reads_bare_tag(longer, sample.size, name, true)
}

pub proof fn adds_newline(sample: [u8]) {
  spec longer = sample + "\n".bytes

  require end_of(sample).markup.is_empty()

  claim end_of(longer) == end_of(sample)
  claim every policy: Policy { count_of(longer, policy) == count_of(sample, policy) }

  reading.reads_alike(sample, longer, sample.size)
}

pub proof fn adds_paragraph(sample: [u8], line: [u8]) {
  spec opened = sample + "<p>".bytes
  spec longer = opened + escaped(line) + "</p>".bytes

  require end_of(sample).allows_cut(), is_utf8(line)

  claim end_of(longer) == end_of(sample)
  claim every policy: Policy {
    count_of(longer, policy) == count_of(sample, policy) + count_as_body(line, line.size, policy)
  }

  reading.reads_alike(sample, opened, sample.size)
  reading.reads_bare_tag(opened, sample.size, "p".bytes, false)
  adds_escaped(opened, line, 0)
  adds_end_tag(opened + escaped(line), "p".bytes)
}

proof fn adds_escaped(sample: [u8], line: [u8], at: Int) {
  spec longer = sample + escaped(line[at..])

  require end_of(sample).allows_cut(), 0 <= at <= line.size, is_utf8(line[at..])

  decreases line.size - at

  claim end_of(longer) == end_of(sample)
  claim every policy: Policy {
    count_of(longer, policy) - count_of(sample, policy)
      == count_as_body(line, line.size, policy) - count_as_body(line, at, policy)
  }

  if at == line.size { return }
  utf8_rest(line[at..])
  end = at + utf8_width(line[at])
  adds_character(sample, line, at)
  reading.counts_character(line, at)
  adds_escaped(sample + escaped(line[at..end]), line, end)
}

// Says that at the sample's end, the piece reads as one character of this class.
spec fn shows(sample: [u8], piece: [u8], class: Class) -> Bool {
  end_of(sample + piece) == end_of(sample) and every policy: Policy {
    count_of(sample + piece, policy)
      == count_of(sample, policy) + Int(end_of(sample).counts(class, policy))
  }
}

proof fn adds_character(sample: [u8], line: [u8], at: Int) {
  require end_of(sample).markup.is_empty(), 0 <= at < line.size, utf8_whole(line, at)

  spec piece = escaped(line[at..at + utf8_width(line[at])])
  claim shows(sample, piece, class_at(line, at))

  closings.escapes_character(line, at)
  if line[at] is '&' | '<' | '>' {
    name = if line[at] == '&' { "amp" } else if line[at] == '<' { "lt" } else { "gt" }
    adds_entity(sample, name.bytes)
  } else {
    adds_plain_character(sample, line, at, utf8_width(line[at]))
  }
}

proof fn adds_entity(sample: [u8], name: [u8]) {
  spec entity = "&".bytes + name + ";".bytes

  require end_of(sample).markup.is_empty(), not name.has(';')

  claim shows(sample, entity, reading.class_of_entity(name))

  longer = sample + entity
  reading.reads_alike(sample, longer, sample.size)
  reading.reads_markup(longer, sample.size, longer.size)
}

proof fn adds_plain_character(sample: [u8], text: [u8], at: Int, size: Int) {
  require end_of(sample).markup.is_empty(), 0 <= at < text.size, text[at] is not '<' | '&'
  require utf8_whole(text, at), size == utf8_width(text[at])
  claim shows(sample, text[at..at + size], class_at(text, at))

  (longer, class) = (sample + text[at..at + size], class_at(text, at))
  reading.reads_alike(sample, longer, sample.size)
  prove every end in sample.size + 1..longer.size + 1 {
    reading.is_run(longer, sample.size, end, Int(class is :letter), Int(class is :punctuation))
  }

  reading.reads_run(
    longer,
    sample.size,
    longer.size,
    Int(class is :letter),
    Int(class is :punctuation),
  )
}

spec fn looks_alike(place: Place, other: Place) -> Bool {
  place.markup == other.markup
    and place.open.is_empty() == other.open.is_empty()
    and place.is_in_note() == other.is_in_note()
    and place.is_in_guide() == other.is_in_guide()
}

// The first `done` bytes of a piece count the same in two texts, if they're read in like places.
proof fn counts_alike(text: [u8], at: Int, other: [u8], other_at: Int, size: Int, done: Int) {
  require 0 <= done <= size, 0 <= at <= text.size - size, 0 <= other_at <= other.size - size
  require every k in 0..size { text[at + k] == other[other_at + k] }
  require every k in 0..size {
    looks_alike(place_at(text, at + k), place_at(other, other_at + k))
  }

  require is_seam(text, at + size), is_seam(other, other_at + size)
  decreases done
  claim every policy: Policy {
    count_to(text, at + done, policy) - count_to(text, at, policy)
      == count_to(other, other_at + done, policy) - count_to(other, other_at, policy)
  }

  if done == 0 { return }
  last = done - 1
  counts_alike(text, at, other, other_at, size, last)
  has_same_class(text, at + last, other, other_at + last, size - last)
}

proof fn has_same_class(text: [u8], at: Int, other: [u8], other_at: Int, size: Int) {
  require size > 0, 0 <= at <= text.size - size, 0 <= other_at <= other.size - size
  require every k in 0..size { text[at + k] == other[other_at + k] }
  require is_seam(text, at + size), is_seam(other, other_at + size)
  claim class_at(text, at) == class_at(other, other_at)

  prove size < 2 or text[at + 1] == other[other_at + 1]
  prove size < 3 or text[at + 2] == other[other_at + 2]
}

// Says that `moved` is to `new_start` as `place` is to `start`.
spec fn is_moved(place: Place, start: Place, moved: Place, new_start: Place) -> Bool {
  start.open.size <= place.open.size
    and place.open[..start.open.size] == start.open
    and moved == Place { ..place, open: new_start.open + place.open[start.open.size..] }
}

proof fn moved_looks_alike(place: Place, start: Place, moved: Place, new_start: Place) {
  require is_moved(place, start, moved, new_start), start.allows_cut(), new_start.allows_cut()
  claim looks_alike(place, moved)
}

proof fn mismatch_stays(text: [u8], at: Int, later: Int) {
  require 0 <= at <= later <= text.size
  decreases later
  claim if place_at(text, at).is_mismatched { place_at(text, later).is_mismatched }

  if at < later { mismatch_stays(text, at, later - 1) }
}
