// Cuts generated books at every stop, and has the plain reader check each sample.
import random { Rng }
import ./counts { Policy }
import ./plain_reader
import ./samples
import ./scanner { Book }
import ./sentences { Stop }

const words: List<Text> = [
  "春",
  "花开了",
  "𠮷",
  "㐀",
  "A4",
  "é",
  "&#x4e66;",
  "山 水",
  "一\u{3000}二",
  "天地玄黄宇宙洪荒日月盈昃辰宿列张寒来暑往秋收冬藏",
  "图<img alt='好。>'/>",
  "字<!-- 删。 -->",
  "<ruby>汉<rp>(</rp><rt>hàn。</rt><rp>)</rp></ruby>",
]

const pauses: List<Text> = ["，", "、", "；", "：", "——", "&amp;", "·", ""]

const endings: List<Text> = [
  "。", "！", "？", "？！", "。……", "&#x3002;", "<ruby>好。<rt>ㄏㄠ</rt></ruby>",
]

const marks: List<Text> = ["「", "」", "“", "”", "’", "\"", "（", "）", "……", "\n"]

fn pick(edit rng: Rng, choices: [Text]) -> Text { choices[rng.below(choices.size)] }

fn phrase(edit rng: Rng) -> Text {
  pick(edit rng, words) + pick(edit rng, pauses) + pick(edit rng, words)
}

// The notes are numbered 0 to 4, and nothing refers to the last.
fn maybe_reference(edit rng: Rng) -> Text {
  match rng.below(8) {
    0 => "<noteref to='{rng.below(4)}'/>"
    1 => "<noteref to='{rng.below(4)}'>[注]</noteref>"
    else => ""
  }
}

// Scatters the notes among the parts.
fn book_of(edit rng: Rng, take parts: List<Text>) -> Text {
  for id in 0..5 {
    note = "<note id='{id}'><p>「{phrase(edit rng)}。{maybe_reference(edit rng)}</p></note>"
    parts.insert(rng.below(parts.size + 1), note)
  }

  "<book>{parts.join("")}</book>"
}

// Writes whole sentences, with a | wherever a sample may end.
fn prose(edit rng: Rng, depth: Int) -> Text {
  match if depth == 0 { 0 } else { rng.below(6) } {
    0 => "{phrase(edit rng)}{maybe_reference(edit rng)}{pick(edit rng, endings)}{maybe_reference(edit rng)}|"
    1 => "<em>{prose(edit rng, depth - 1)}</em>"
    2 => {
      speech = prose(edit rng, depth - 1).replace("|", "") + "完。"
      pick(edit rng, ["「_」", "他说：“_”", "『_』", "（_）"]).replace("_", speech)
        + "{maybe_reference(edit rng)}|"
    }
    else => prose(edit rng, depth - 1) + prose(edit rng, depth - 1)
  }
}

// Writes well-formed markup that makes no sense as Chinese.
fn jumble(edit rng: Rng, depth: Int) -> Text {
  match if depth == 0 { rng.below(5) } else { 5 + rng.below(4) } {
    0 => pick(edit rng, words)
    1 => pick(edit rng, pauses)
    2 => pick(edit rng, endings)
    3 => pick(edit rng, marks)
    4 => maybe_reference(edit rng)
    5 => {
      wrapper = pick(edit rng, [
        "<p>_</p>",
        "<i>_</i>",
        "<ruby>_<rt>_</rt></ruby>",
        "<noteref to='0'>_</noteref>",
      ])
      wrapper.replace("_", jumble(edit rng, depth - 1))
    }
    else => jumble(edit rng, depth - 1) + jumble(edit rng, depth - 1)
  }
}

fn all_policies() -> List<Policy> {
  List.filled_by(8, i => Policy {
    punctuation: i % 2 == 1,
    notes: i / 2 % 2 == 1,
    guides: i / 4 == 1,
  })
}

// Checks the sample that ends at a stop, and returns its count under each policy.
fn checked_counts(book: Book, stop: Stop) -> List<Int> {
  bytes = concat(samples.pieces(book, stop))
  sample = plain_reader.read(bytes.utf8() else panic("a cut split a character"))
  expect sample.open.is_empty()
  expect sample.notes == sample.references

  start = plain_reader.read(book.text[..stop.at].utf8_lossy())
  expect not start.open.any(name => name is "ruby" | "note" | "noteref")
  expect sample.body().strip_prefix(start.body()) is some(added)
    and added == "\n".repeat(added.size)
  expect not ["」", "”", "’", "\""].any(closer => book.text[stop.at..].starts_with(closer))

  all_policies().map(policy => {
    count = sample.count(policy.punctuation, policy.notes, policy.guides)
    expect stop.tally.count(policy) == count
    count
  })
}

fn check_samples(book: Book) {
  counts_by_stop = book.stops.map(stop => checked_counts(book, stop))
  for i, policy in all_policies() {
    plain_counts = counts_by_stop.map(row => row[i])
    for count in plain_counts {
      for limit in max(count - 1, 0)..=count {
        expect samples.choose(book.stops, policy, limit)
          == plain_counts.find_last_where(other => other <= limit)
      }
    }
  }
}

test "the stops of ordinary prose are where its author put them" (seed: u32) {
  var rng = random.new(seed)
  paragraphs = List.filled_by(3, _ => "<p>\u{3000}{prose(edit rng, 3)}</p>\n")
  marked = book_of(edit rng, paragraphs)
  source = marked.replace("|", "")
  book = scanner.scan(source)

  var found = copy source
  for stop in reverse book.stops { found.insert(stop.at, "|") }
  expect found == marked
  check_samples(book)
}

test "the samples of a jumbled book are whole, and counted right" (seed: u32) {
  var rng = random.new(seed)
  parts = List.filled_by(6, _ => jumble(edit rng, 4))
  source = book_of(edit rng, parts)
  check_samples(scanner.scan(source))
}

test "a damaged book is refused or cut, without a panic" (seed: u32, byte: u8?) {
  var rng = random.new(seed)
  parts = List.filled_by(3, _ => jumble(edit rng, 3))
  var source = book_of(edit rng, parts).into_bytes()
  at = rng.below(source.size)
  if byte is some(new_byte) { source[at] = new_byte } else { source.truncate(at) }

  book = scanner.scan(source) catch e {
    expect e.describe(source).ends_with(e.problem.message)
    return
  }

  expect byte is not none
  for stop in book.stops {
    expect samples.pieces(book, stop).all(piece => piece.utf8() is not none)
  }
}
