fn padded(content: Str, shift: Size) -> Text {
  " ".repeat(padding + shift) + content + " ".repeat(padding)
}

test "all the markup is found, however dense it is" (pieces: List<u8>) {
  text =
    padded(pieces.map(n => ["<", "&", "书", "<".repeat(70), "a".repeat(50)][n % 5]).join(""), 0)
  var finder = Finder()
  finder.find_all(text)
  expect finder.found()
    == List.filled_by(text.size, i => Size(i)).filter(i => text.bytes[i] is '<' | '&')
}

test "a character that's cut short is found in any lane" {
  var text = padded("书", each(0..block_size)).into_bytes(), finder = Finder()
  text[text.size - padding - 1] = ' '
  expect finder.find_all(text) fails Doubt {}
  expect finder.find_outside_rubies(text) fails Doubt {}
}

// Returns how much markup is left, and expects the same wherever the blocks fall.
fn outside_rubies(content: Str) -> Int? {
  var finder = Finder()
  counts = List.filled_by(block_size, shift => {
    if finder.find_outside_rubies(padded(content, shift)) {
      some(Int(finder.found().size))
    } else {
      none
    }
  })

  expect counts.all(count => count == counts[0])
  counts[0]
}

test outside_rubies {
  "<p><ruby>汉<rt>hàn</rt>字<rt>zì</rt></ruby><ruby></ruby>&lt;</p>" => 3
  "<ruby>{"长".repeat(50)}<rt>{"a".repeat(150)}</rt></ruby>" => 0
  "ruby> /rt> <aruby> <art>"    => 2
  "<ruby>汉"                    => none
  "汉</ruby>"                   => none
  "</ruby><ruby>"               => none
  "<rt>hàn</rt>"                => none
  "<ruby><rt></ruby></rt>"      => none
  "<ruby><rt><rt></rt></ruby>"  => none
  "<ruby><rt></rt></rt></ruby>" => none
  "<ruby><ruby></ruby>"         => none
  "<i><ruby></i></ruby>"        => none
}
