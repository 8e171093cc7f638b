// Each kind of character has its own decimal digit, so a count shows which kinds went into it.
fn counted_kinds(punctuation: Bool, notes: Bool, guides: Bool) -> Int {
  body = Passage {
    text: Characters { letters: 1, punctuation: 10 },
    guides: Characters { letters: 100, punctuation: 1000 },
  }

  in_notes = Passage {
    text: Characters { letters: 1_0000, punctuation: 10_0000 },
    guides: Characters { letters: 100_0000, punctuation: 1000_0000 },
  }

  Tally { body, notes: in_notes }.count(Policy { punctuation, notes, guides })
}

test counted_kinds {
  false, false, false => 1
  true, false, false  => 11
  false, false, true  => 101
  true, false, true   => 1111
  false, true, false  => 1_0001
  true, true, false   => 11_0011
  false, true, true   => 101_0101
  true, true, true    => 1111_1111
}
