import ./policies { letters_only, store_with }

fn sample(source: Str, limit: Size, policy: Policy = letters_only) -> Text? {
  book = scanner.scan(source)
  bytes = concat(pieces(book, book.stops[try choose(book, store_with(limit, policy))], none))
  bytes.into_text() else panic("a sample is valid UTF-8")
}

test "a sample may reach its limit exactly" {
  source = "<b>一二。三四。五</b>"
  expect sample(source, 1) is none
  expect sample(source, each(2, 3)) == "<b>一二。\n</b>\n"
  expect sample(source, each(4, Size.largest())) == "<b>一二。三四。\n</b>\n"
  expect sample("<b>没有句号</b>", 99) is none
}

test "open tags are closed from the inside out" {
  expect sample("<?xml version='1.0'?><b><章 n='1'><br/><p><em>一。二。</em></p></章></b>", 1)
    == "<?xml version='1.0'?><b><章 n='1'><br/><p><em>一。</em></p></章>\n</b>\n"
}

test "a sample has just the notes that it needs" {
  a = "<note id='a'>甲</note>"
  b = "<note id='b'>乙</note>"
  c = "<note id='c'>丙</note>"
  start = "一<noteref to='c'/>。<noteref to='a'/>"
  source = "<b>{a}{b}<p>{start}二<noteref to='b'/>。</p><back>{c}</back></b>"
  expect sample(source, 1) == "<b>{a}<p>{start}</p>\n{c}\n</b>\n"

  with_notes = Policy { ..letters_only, notes: true }
  expect sample(source, 2, with_notes) is none
  expect sample(source, each(3, 4), with_notes) == sample(source, 1)
  expect sample(source, 5, with_notes)
    == "<b>{a}{b}<p>{start}二<noteref to='b'/>。</p>\n{c}\n</b>\n"
}
