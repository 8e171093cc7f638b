// What the plain reader makes of many bytes at once.
part of reading

pub spec fn class_count(text: [u8], from: Int, to: Int, class: Class) -> Int {
  decreases to - from
  claim 0 <= result <= max(to - from, 0)

  if to <= from {
    0
  } else {
    class_count(text, from, to - 1, class) + Int(class_at(text, to - 1) == class)
  }
}

// Counts plain text as far as `end`, as if it were in the body.
pub spec fn count_as_body(text: [u8], end: Int, policy: Policy) -> Int {
  class_count(text, 0, end, :letter)
    + if policy.punctuation { class_count(text, 0, end, :punctuation) } else { 0 }
}

// Says that these bytes hold no markup, and so many characters of each class.
pub spec fn is_run(text: [u8], from: Int, to: Int, letters: Int, punctuation: Int) -> Bool {
  0 <= from <= to <= text.size
    and class_count(text, from, to, :letter) == letters
    and class_count(text, from, to, :punctuation) == punctuation
    and every at in from..to { text[at] is not '<' | '&' }
}

pub spec fn Place.count(self, letters: Int, punctuation: Int, policy: Policy) -> Int {
  (if @counts(:letter, policy) { letters } else { 0 })
    + if @counts(:punctuation, policy) { punctuation } else { 0 }
}

// Says that from here to there, the reader finds these characters, and closes nothing that was
// open.
pub spec fn passes(text: [u8], from: Int, to: Int, letters: Int, punctuation: Int) -> Bool {
  place = place_at(text, from)
  0 <= from <= to <= text.size and stays_inside(text, from, to) and every policy: Policy {
    count_to(text, to, policy)
      == count_to(text, from, policy) + place.count(letters, punctuation, policy)
  }
}

// Says that the elements which are open at `from` still are before `to`.
pub spec fn stays_inside(text: [u8], from: Int, to: Int) -> Bool {
  every at in from..to {
    place_at(text, at).open.size >= place_at(text, from).open.size
  }
}

pub spec fn ends_no_chapter(text: [u8], from: Int, to: Int) -> Bool {
  chapter_ends_to(text, to) == chapter_ends_to(text, from)
}

// Says that just the first few of `ends` are at or before `at`, as many as the reader has passed.
pub spec fn agrees_on_chapters(ends: [Size], text: [u8], at: Int) -> Bool {
  passed = chapter_ends_to(text, at).size
  passed <= ends.size and every i, end in ends { (end <= at) == (i < passed) }
}

pub proof fn chapters_end_in_order(text: [u8], at: Int, to: Int) {
  require 0 <= at <= to <= text.size
  decreases to
  claim chapter_ends_to(text, at).size <= chapter_ends_to(text, to).size
  claim every i, end in chapter_ends_to(text, to) {
    (end <= at) == (i < chapter_ends_to(text, at).size)
  }

  if to > 0 { chapters_end_in_order(text, min(at, to - 1), to - 1) }
}

pub proof fn reads_run(text: [u8], from: Int, to: Int, letters: Int, punctuation: Int) {
  require is_run(text, from, to, letters, punctuation), place_at(text, from).markup.is_empty()
  decreases to - from
  claim place_at(text, to) == place_at(text, from) and ends_no_chapter(text, from, to)
  claim passes(text, from, to, letters, punctuation)

  if from < to {
    last = class_at(text, to - 1)
    reads_run(
      text,
      from,
      to - 1,
      letters - Int(last is :letter),
      punctuation - Int(last is :punctuation),
    )
  }
}

pub spec fn passes_character(text: [u8], from: Int, to: Int, character: Char) -> Bool {
  class = class_of(character)
  passes(text, from, to, Int(class is :letter), Int(class is :punctuation))
    and place_at(text, to) == place_at(text, from)
    and ends_no_chapter(text, from, to)
    and is_seam(text, to)
}

pub proof fn reads_character(text: [u8], at: Size) {
  require place_at(text, at).markup.is_empty(), text.get(at) is not some('<' | '&')
  claim if text.decode_char(at) is some((character, size)) {
    passes_character(text, at, at + size, character)
  }

  if text.decode_char(at) is some((character, size)) {
    class = class_of(character)
    prove Int(character) == utf8_point(text, at)
    prove every end in at + 1..at + size + 1 {
      is_run(text, at, end, Int(class is :letter), Int(class is :punctuation))
    }

    reads_run(text, at, at + size, Int(class is :letter), Int(class is :punctuation))
  }
}

pub proof fn counts_character(text: [u8], at: Int) {
  require 0 <= at < text.size, utf8_whole(text, at)
  claim every class: Class {
    if class is not :nothing {
      class_count(text, 0, at + utf8_width(text[at]), class)
        == class_count(text, 0, at, class) + Int(class_at(text, at) == class)
    }
  }
}

pub proof fn reads_markup(text: [u8], from: Int, to: Int) {
  require is_markup(text, from, to), place_at(text, from).markup.is_empty()
  claim place_at(text, to) == place_at(text, from).follow(effect_of(text[from..to]))
  claim if ends_chapter(effect_of(text[from..to]), place_at(text, to)) {
    chapter_ends_to(text, to) == chapter_ends_to(text, from) + [to]
  } else {
    ends_no_chapter(text, from, to)
  }

  claim if text[from] == '<' { passes(text, from, to, 0, 0) }
  claim if text[from] == '&' and from + 1 < to {
    class = class_of_entity(text[from + 1..to - 1])
    passes(text, from, to, Int(class is :letter), Int(class is :punctuation))
  }

  gathers_markup(text, from, to - 1, to)
}

proof fn gathers_markup(text: [u8], from: Int, at: Int, to: Int) {
  require is_markup(text, from, to), place_at(text, from).markup.is_empty(), from <= at < to
  decreases at
  claim place_at(text, at) == Place { ..place_at(text, from), markup: text[from..at] }
  claim passes(text, from, at, 0, 0) and ends_no_chapter(text, from, at)

  if from < at { gathers_markup(text, from, at - 1, to) }
}

// Says that the reader is outside the root at both ends, and finds nothing between them.
pub spec fn finds_nothing(text: [u8], from: Int, to: Int) -> Bool {
  place_at(text, to) == Place {}
    and ends_no_chapter(text, from, to)
    and every policy: Policy { count_to(text, to, policy) == count_to(text, from, policy) }
}

pub proof fn reads_outside_root(text: [u8], from: Int, to: Int) {
  require 0 <= from, has_no_element(text, from, to), place_at(text, from) == Place {}
  decreases to
  claim finds_nothing(text, from, to)

  if to <= from { return }
  prove every at in from..to {
    if has_no_element(text, from, at) { finds_nothing(text, from, at) }
  } by {
    reads_outside_root(text, from, at)
  }

  prove every at in from..to {
    if has_no_element(text, from, at)
        and is_markup(text, at, to)
        and text[at] == '<'
        and effect_of(text[at..to]) is :neither {
      finds_nothing(text, at, to)
    }
  } by {
    reads_markup(text, at, to)
  }
}

pub spec fn are_read_alike(text: [u8], other: [u8], end: Int) -> Bool {
  0 <= end <= min(text.size, other.size)
    and text[..end] == other[..end]
    and every at in 0..end + 1 {
      place_at(text, at) == place_at(other, at)
        and chapter_ends_to(text, at) == chapter_ends_to(other, at)
        and every policy: Policy { count_to(text, at, policy) == count_to(other, at, policy) }
    }
}

// What comes later makes no difference, unless it continues a character.
pub proof fn reads_alike(text: [u8], other: [u8], end: Int) {
  require 0 <= end <= min(text.size, other.size), text[..end] == other[..end]
  require is_seam(text, end), is_seam(other, end)
  claim are_read_alike(text, other, end)
  claim every at in 0..end + 1 {
    if is_seam(text, at) { is_seam(other, at) }
  }

  prove every at in 0..end {
    class_at(text, at) == class_at(other, at) and utf8_whole(text, at) == utf8_whole(other, at)
  }
}

// Says that these bytes are a tag with this name and nothing else.
pub spec fn is_bare_tag(text: [u8], at: Int, name: [u8], is_end: Bool) -> Bool {
  name_at = at + 1 + Int(is_end)
  tags.is_name(name)
    and appears_at(text, name, name_at)
    and text.get(at) == '<'
    and (not is_end or text.get(at + 1) == '/')
    and text.get(name_at + name.size) == '>'
}

pub proof fn reads_bare_tag(text: [u8], at: Int, name: [u8], is_end: Bool) {
  spec end = at + name.size + 2 + Int(is_end)

  require is_bare_tag(text, at, name, is_end), place_at(text, at).markup.is_empty()

  claim place_at(text, end)
    == place_at(text, at).follow(if is_end { :closes(name) } else { :opens(name) })
  claim passes(text, at, end, 0, 0)
  claim name == "chapter".bytes or ends_no_chapter(text, at, end)

  tags.bare_tag_is_markup(text, at, end, is_end)
  reads_markup(text, at, end)
}
