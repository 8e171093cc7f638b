import ./scanner

// Returns the letters in the notes that each stop needs.
fn note_letters(content: Str) -> List<Int> {
  source = "<book>{content}</book>"
  scanner.scan(source).stops.map(stop => Int(stop.tally.notes.text.letters))
}

test "a note counts from its first reference on, wherever the note is" {
  expect note_letters("<note id='a'>甲乙</note>一。二<noteref to='a'/>。三<noteref to='a'/>。")
    == [0, 2, 2]
  expect note_letters("一。<noteref to='a'/>二。<note id='b'>丙</note><note id='a'>甲乙</note>")
    == [2, 2]
}

test "a note brings the notes that it refers to, even in a circle" {
  circle = "<note id='a'>甲<noteref to='b'/></note><note id='b'>乙丙<noteref to='a'/></note>"
  expect note_letters("一。二<noteref to='a'/>。三<noteref to='b'/>。{circle}") == [0, 3, 3]
}

test "a note's text is kept out of the body's count" {
  book = scanner.scan(
    "<b>一<noteref to='a'>①</noteref><note id='a'><ruby>甲<rt>jiǎ</rt></ruby>。</note>二。</b>"
  )
  tally = book.stops[0].tally
  expect (tally.body.text.letters, tally.body.text.punctuation, tally.body.guides.letters)
    == (3, 1, 0)
  expect (tally.notes.text.letters, tally.notes.text.punctuation, tally.notes.guides.letters)
    == (1, 1, 3)
}

fn refusal(content: Str) -> Text {
  _ = note_letters(content) catch e { return e.problem.name }
  "accepted"
}

test refusal {
  "一。二<noteref to='a'/>"               => "unknown_note"
  "<note id='a'><noteref to='b'/></note>" => "unknown_note"
  "<note id='a'/><note id='a'/>"          => "repeated_note"
  "<note>甲</note>"                       => "missing_id"
  "<noteref id='a'/>"                     => "missing_target"
  "<note id='a'><note id='b'/></note>"    => "misplaced_note"
  "<ruby><note id='a'/></ruby>"           => "misplaced_note"
}
