fn counts_of(ruby: Str) -> (Int, Int)? {
  plain = try read_plain(ruby + "书".repeat(30), 0)
  expect plain.size == ruby.size
  (plain.letters, plain.guide_letters)
}

test counts_of {
  "<ruby>汉<rt>hàn</rt></ruby>"              => (1, 3)
  "<ruby>汉字<rt>hànzì</rt></ruby>"          => (2, 5)
  "<ruby><rt></rt></ruby>"                   => (0, 0)
  "<ruby>好。<rt>hǎo</rt></ruby>"            => none
  "<ruby>西安<rt>xī'ān</rt></ruby>"          => none
  "<ruby>汉<rt>hàn</rt>字<rt>zì</rt></ruby>" => none
  "<ruby>汉<rp>(</rp></ruby>"                => none
}

test "a ruby of any length is counted right or left alone" {
  for letters in 0..25 {
    for guide in 0..70 {
      counts = counts_of("<ruby>{"汉".repeat(letters)}<rt>{"a".repeat(guide)}</rt></ruby>")
      expect counts == (letters, guide)
        or (counts is none and 10 + 3 * letters + guide >= block_size)
    }
  }
}
