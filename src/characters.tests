test kind_of {
  '书'       => :letter
  '𠮷'       => :letter
  '〇'       => :letter
  'ǎ'        => :letter
  '７'       => :letter
  '￥'       => :letter
  '\u{3000}' => :space
  '\n'       => :space
  '。'       => :full_stop
  '？'       => :question_or_exclamation
  '?'        => :pause
  '．'       => :pause
  '—'        => :pause
  '「'       => :opener(:corner_quotes)
  '》'       => :closer(:title_marks)
}

test "every mark is punctuation to Unicode, and opens or closes as it does there" {
  for code in 0..0x1_0000 {
    character = Char.of(u32(code)) else continue
    label = unicode.category(character).label
    expect match kind_of(character) {
      :space | :letter => not label.starts_with("P")
      :opener(_) => label is "Ps" | "Pi"
      :closer(_) => label is "Pe" | "Pf"
      :full_stop | :question_or_exclamation | :ellipsis | :straight_quote => label == "Po"
      :pause => label.starts_with("P")
    }
  }
}
