import ./counts { Characters, Passage }

fn limit_with(size: Size, percent: stores.Percent?, limit: Size?) -> Int? {
  store = Store { name: "a", limit, percent, punctuation: false, notes: false, guides: false }
  body = Passage { text: Characters { letters: size, punctuation: 1000 } }
  limit_for(store, Measures { size: Tally { body }, chapter_ends: [] })
}

test limit_with {
  30, 57, none  => 17
  30, 56, none  => 16
  100, 29, none => 29
  99, 1, none   => 0
  30, 100, none => 30
  30, 50, 14    => 14
  30, 50, 16    => 15
  30, none, 99  => 99
}
