test kind_of {
  '书'       => :letter
  '𠮷'       => :letter
  '〇'       => :letter
  'ǎ'        => :letter
  '７'       => :letter
  '￥'       => :letter
  '\u{3000}' => :space
  '\n'       => :space
  '。'       => :full_stop
  '？'       => :question_or_exclamation
  '?'        => :pause
  '．'       => :pause
  '—'        => :pause
  '「'       => :opener(:corner_quotes)
  '》'       => :closer(:title_marks)
}

test "every mark but an ornament or ⋯ is punctuation to Unicode, and opens or closes as it does there" {
  for code in 0..0x1_0000 {
    character = Char.of(u32(code)) else continue
    label = unicode.category(character).label
    expect match kind_of(character) {
      :space | :letter => not label.starts_with("P")
      _ if code is 0x275b..=0x275e => label == "So"
      :midline_ellipsis => character == '⋯' and label == "Sm"
      :opener(_) => label is "Ps" | "Pi"
      :closer(_) => label is "Pe" | "Pf"
      :full_stop | :question_or_exclamation | :ellipsis | :straight_quote(_) => label == "Po"
      :unit_or_quote(_) => false
      :pause => label.starts_with("P")
    }
  }
}

test "a small, vertical, narrow or wide form of a mark means what its usual form does" {
  var misread = ""
  for code in 0xfe10..=0xffef {
    form = Char(u32(code))
    [usual] = unicode.nfkc("{form}").char_list() else continue

    // Of these forms, only ASCII's end nothing.
    expected = if usual is '!' | '?' { Kind.question_or_exclamation } else { kind_of(usual) }
    if kind_of(form) != expected { misread.push_char(form) }
  }

  expect misread == ""
}

test "marks that Unicode calls the same mean the same" {
  var misread = ""
  for code in 0..0x1_0000 {
    character = Char.of(u32(code)) else continue
    if unicode.category(character).label is not "Ps" | "Pe" | "Pi" | "Pf" | "Po" { continue }
    if unicode.nfc("{character}").chars.any(same => kind_of(same) != kind_of(character)) {
      misread.push_char(character)
    }
  }

  expect misread == ""
}

test "every bracket in Unicode pairs with a closer beside it" {
  quotes = unicode.property_ranges("Quotation_Mark") else panic("Unicode has that property")
  var unpaired = ""
  for code in 2..0x2_0000 {
    character = Char.of(u32(code)) else continue
    if unicode.category(character).label is not "Ps" | "Pi" { continue }
    if quotes.chunks(2).any(range => range[0] <= code <= range[1]) { continue }

    // The ornate parentheses are in the other order.
    closers = [code + 1, code + 2, code - 1].map(near => kind_of(Char(u32(near))))
    if not (kind_of(character) is :opener(pair) and closers.has(:closer(pair))) {
      unpaired.push_char(character)
    }
  }

  expect unpaired == ""
}

test "every bracket and quote of CJK text has its closer" {
  var unpaired = ""
  for code in 0x3000..=0xffef {
    character = Char.of(u32(code)) else continue
    if unicode.category(character).label != "Ps" or code is 0x3040..0xfe10 { continue }
    closer = kind_of(Char(u32(code + if character is '［' | '\u{ff5b}' { 2 } else { 1 })))
    if not (kind_of(character) is :opener(pair) and closer == :closer(pair)) {
      unpaired.push_char(character)
    }
  }

  expect unpaired == ""
}
