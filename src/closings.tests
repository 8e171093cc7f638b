import ./plain_reader

fn written(typed: Str) -> Text? { (try Closing.of(typed)).escaped.utf8_lossy() }

test written {
  "试读结束，请购买全书。" => "试读结束，请购买全书。"
  " “完\u{3000}"           => " “完\u{3000}"
  `"it's"`                 => `"it's"`
  "</p>&amp;]]>"           => "&lt;/p&gt;&amp;amp;]]&gt;"
}

expect Closing.of(each("", " ", " \u{3000}", "\u{a0}\u{2028}")) is none

fn is_allowed(code: Int) -> Bool {
  plain_reader.xml_allows(code) and code is not 0..=0x1f | 0x7f..=0x9f
}

test "a closing line is refused for just the controls and the characters that XML forbids" {
  for code in 0..0x2_0000 {
    character = Char.of(u32(code)) else continue
    expect (Closing.of("完{character}") is not none) == is_allowed(code)
  }
}

test "a closing line reads back as it was typed, with the plain reader's count" (text: Text) {
  var typed = "……<¥𠮷&"
  for character in text.chars {
    if is_allowed(Int(character)) { typed.push_char(character) }
  }

  closing = Closing.of(typed) else panic("it's a sound line")
  plain = plain_reader.read("<p>{closing.escaped.utf8_lossy()}</p>")
  expect plain.body() == typed
  for punctuation in [false, true] {
    expect closing.count(Policy { punctuation, notes: false, guides: false })
      == plain.count(punctuation, false, false)
  }
}
