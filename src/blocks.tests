import ./characters

fn is_set(mask: u64, lane: Lane64) -> Bool { (mask >> lane) & 1 == 1 }

fn agrees_with_kind(block: Block, lane: Lane64, character: Char) -> Bool {
  kind = characters.kind_of(character)
  is_set(block.markup, lane) == (character is '<' | '&')
    and is_set(block.endings, lane) == (character is '。' | '！' | '？')
    and (kind is :letter or not is_set(block.letters, lane))
    and (kind is :space or not is_set(block.spaces, lane))
    and (kind is :pause or not is_set(block.pauses, lane))
}

test "no character of Unicode is put in a mask of the wrong kind" {
  set_time_limit(120s)
  for code in 0..0x11_0000 {
    character = Char.of(u32(code)) else continue
    expect agrees_with_kind(classify("{character}", 0), 0, character)
  }
}

test "common characters have masks in every lane, even if they cross the block's end" {
  character: Char = each('书', 'a', 'ǎ', 'ㄅ', '，', '、', '。', '？', '\u{3000}', '\n', '<')
  after = each("", "more text")
  for lane in 0..block_size {
    block = classify("{" ".repeat(lane)}{character}{after}", 0)
    expect agrees_with_kind(block, lane, character)
    expect block.others == 0
  }
}

test lanes_before_first {
  0b1000 => 0b0111
  0b0101 => 0
  0      => u64.max_value()
}

expect lanes_from(62) == 0xc000_0000_0000_0000
