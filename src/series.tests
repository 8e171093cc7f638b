fn tag_of(id: Str) -> Text { "<note id='{id}'>" }

// A tag that's taken for the next one is never read, so a repeated id could pass as a new one.
test "a series foresees the next number, and no other" {
  (first, width) = each((0, 1), (0, 3), (1950, 4))
  ids = List.filled_by(120, i => "n{(first + i).zero_pad(width)}")
  texts = ids.map(id => tag_of(id).pad_end(block_size))
  var series = Series(), foreseen = 0
  for next, id in ids {
    for other, text in texts {
      if other != next { expect not series.add_if_expected(text, 0) }
    }

    if series.add_if_expected(texts[next], 0) {
      foreseen += 1
    } else {
      series.add(tag_of(id), id, tag_of(id).size - "'>".size, next)
    }
  }

  expect foreseen == match width {
    1 => 117  // all but n0, n10 and n100
    3 => 119
    else => 118  // all but n1950 and n2000
  }
}
