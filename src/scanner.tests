import random
import ./any_book

// Returns the letters and punctuation of the text, and then of the guides, up to the last stop.
fn counts_of(content: Str) -> [Int; 4] {
  source = "<book>{content}</book>"
  body = (scan(source).stops.last() else panic("it has a sentence")).tally.body
  [body.text.letters, body.text.punctuation, body.guides.letters, body.guides.punctuation]
}

test counts_of {
  "春眠不觉晓，处处闻啼鸟。"                      => [10, 2, 0, 0]
  "\u{3000}\u{3000}A4 纸\r\n\u{a0}𠮷——好。"       => [5, 3, 0, 0]
  `<img alt="图，注。>"/><!-- 删。 -->书。`       => [1, 1, 0, 0]
  "&#x4e66;&amp;&#32;&lt;&#x3002;"                => [2, 2, 0, 0]
  "<ruby>汉<rp>(</rp><rt><i>hàn</i></rt><rp>)</rp>字<rt>ㄗ\u{02cb}</rt></ruby>。" => [2, 1, 5, 2]
  "<ruby>旧<rtc>old！<rt>jiù</rt></rtc></ruby>︒" => [1, 1, 6, 1]
  "&gt;&apos;&quot;&quot;&#20070;﹗"              => [2, 4, 0, 0]
}

test "the counts don't depend on where the blocks fall" {
  content = "一，𠮷<a title='{"长".repeat(50)}'>二</a>&amp;<ruby>三<rt>sān</rt></ruby>。"
  for shift in 0..2 * block_size {
    expect counts_of("x".repeat(shift) + content) == [shift + 4, 3, 3, 0]
  }
}

test "a book's size has all that's in its root, and each note once" {
  notes = "<note id='a'>甲。</note><note id='b'><ruby>乙<rt>yǐ</rt></ruby></note>"
  content = "<h1>题</h1>一。<noteref to='a'/><noteref to='a'>注</noteref>{notes}完"
  source = "\u{feff}<!-- 前 --><b>{content}</b> <!-- 后 -->"
  expect scan(source).size?.count(counts_all) == 10
  expect scan("<b/>").size == Tally {}
}

fn refusal(source: [u8]) -> Text {
  _ = scan(source) catch e { return "{e.problem.name} at {e.at}" }
  "accepted"
}

test refusal {
  "\u{feff}<?xml version='1.0'?>\n<!DOCTYPE b><b/> <!-- end -->\n" => "accepted"
  ""                      => "no_root at 0"
  " 书<b/>"               => "no_root at 1"
  "<b></b>书"             => "after_root at 7"
  "<b/><b/>"              => "after_root at 4"
  "</b>"                  => "wrong_end_tag at 0"
  "<b><i></b></i>"        => "wrong_end_tag at 6"
  "<b><i>书"              => "unclosed_element at 3"
  "<b>1 < 2</b>"          => "malformed_tag at 5"
  "<b>R&D</b>"            => "unknown_entity at 4"
  "<ruby></ruby>"         => "misplaced_root at 0"
  "<b>书<rt>shū</rt></b>" => "misplaced_guide at 6"
}

expect refusal(['<', 'b', '>', 0xe4, 0xb9, '<', '/', 'b', '>']) == "not_utf8 at 3"

test "a book may be given a tag at a time, even if that cuts a comment short" {
  source = "<b><p>一。<!-- <i>二。</i> -->「三<noteref to='a'/>。」</p><note id='a'>甲</note></b>"
  var scanner = Scanner(source), failures = 0
  for end, byte in source.bytes {
    if byte == '<' {
      scanner.read(source[..end]) catch _ { failures += 1 }
    }
  }

  scanner.read(source)
  expect failures == 2 and scanner.is_done()
  expect scanner.finish(source).stops == scan(source).stops
}

// Reads a book's content with no masks and no shortcuts.
fn plain_scan(text: [u8]) -> Book {
  var scanner = Scanner(text)
  while not scanner.is_done() {
    at = scanner.at
    scanner.at = if text[at] == '<' {
      scanner.read_tag(text, at)
    } else {
      scanner.read_character(text, at)
    }
  }

  scanner.finish(text)
}

test "the scan finds the stops that one character at a time does" (seed: u32) {
  var rng = random.new(seed)
  source = any_book.jumbled(edit rng)
  expect scan(source).stops == plain_scan(source).stops
}

test "a scan that's finished inside a note doesn't have that note" {
  source = "<b>一<noteref to='a'/>。<note id='a'>甲"
  var scanner = Scanner(source)
  scanner.read(source)
  expect scanner.finish(source) fails InvalidBook { problem: :unknown_note, at: 6 }
}
