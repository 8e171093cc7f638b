// What the plain reader makes of many bytes at once.
part of reading

pub spec fn class_count(text: [u8], from: Int, to: Int, class: Class) -> Int {
  decreases to - from
  claim 0 <= result <= max(to - from, 0)

  if to <= from {
    0
  } else {
    class_count(text, from, to - 1, class) + Int(class_at(text, to - 1) == class)
  }
}

// Says that these bytes hold no markup, and so many characters of each class.
pub spec fn is_run(text: [u8], from: Int, to: Int, letters: Int, punctuation: Int) -> Bool {
  0 <= from <= to <= text.size
    and class_count(text, from, to, :letter) == letters
    and class_count(text, from, to, :punctuation) == punctuation
    and every at in from..to { text[at] is not '<' | '&' }
}

pub spec fn Place.count(self, letters: Int, punctuation: Int, policy: Policy) -> Int {
  (if @counts(:letter, policy) { letters } else { 0 })
    + if @counts(:punctuation, policy) { punctuation } else { 0 }
}

// Says that from here to there, the reader finds these characters, and closes nothing that was
// open.
pub spec fn passes(text: [u8], from: Int, to: Int, letters: Int, punctuation: Int) -> Bool {
  place = place_at(text, from)
  0 <= from <= to <= text.size and stays_inside(text, from, to) and every policy: Policy {
    count_to(text, to, policy)
      == count_to(text, from, policy) + place.count(letters, punctuation, policy)
  }
}

// Says that the elements which are open at `from` still are before `to`.
pub spec fn stays_inside(text: [u8], from: Int, to: Int) -> Bool {
  every at in from..to {
    place_at(text, at).open.size >= place_at(text, from).open.size
  }
}

pub proof fn reads_run(text: [u8], from: Int, to: Int, letters: Int, punctuation: Int) {
  require is_run(text, from, to, letters, punctuation), place_at(text, from).markup.is_empty()
  decreases to - from
  claim place_at(text, to) == place_at(text, from)
  claim passes(text, from, to, letters, punctuation)

  if from < to {
    last = class_at(text, to - 1)
    reads_run(
      text,
      from,
      to - 1,
      letters - Int(last is :letter),
      punctuation - Int(last is :punctuation),
    )
  }
}

pub proof fn reads_markup(text: [u8], from: Int, to: Int) {
  require is_markup(text, from, to), place_at(text, from).markup.is_empty()
  claim place_at(text, to) == place_at(text, from).follow(effect_of(text[from..to]))
  claim if text[from] == '<' { passes(text, from, to, 0, 0) }
  claim if text[from] == '&' and from + 1 < to {
    class = class_of_entity(text[from + 1..to - 1])
    passes(text, from, to, Int(class is :letter), Int(class is :punctuation))
  }

  gathers_markup(text, from, to - 1, to)
}

proof fn gathers_markup(text: [u8], from: Int, at: Int, to: Int) {
  require is_markup(text, from, to), place_at(text, from).markup.is_empty(), from <= at < to
  decreases at
  claim place_at(text, at) == Place { ..place_at(text, from), markup: text[from..at] }
  claim passes(text, from, at, 0, 0)

  if from < at { gathers_markup(text, from, at - 1, to) }
}
