// Draws stores with any terms, and works out slowly what those allow.
import random { Rng }
import ./closings { Closing }
import ./plain_reader { Reading }
import ./stores { Store }

const closing_lines: List<Text> = [
  "试读结束，请购买全书。",
  "……",
  " “¥12\u{3000}𠮷",
  `"</p><note>&lt;`,
]

pub fn any_store(edit rng: Rng, name: Str, may_have_percent: Bool) -> Store {
  loop {
    limit: Int? = if rng.below(2) == 0 { rng.below(200) } else { none }
    percent: Int? = if may_have_percent and rng.below(3) == 0 { 1 + rng.below(100) } else { none }
    chapters: Int? = if rng.below(2) == 0 { 1 + rng.below(5) } else { none }
    if limit is none and percent is none and chapters is none { continue }

    (punctuation, notes, guides) = (rng.below(2) == 0, rng.below(2) == 0, rng.below(2) == 0)
    closing = if closing_lines.get(rng.below(2 * closing_lines.size)) is some(line) {
      Closing.of(line)
    } else {
      none
    }

    return Store { name, limit, percent, chapters, closing, punctuation, notes, guides }
  }
}

// Adds the store's closing line, if it has one, to a sample of the book's `start`.
pub fn with_closing(sample: Str, start: Str, store: Store) -> Text {
  closing = store.closing else return sample
  line = closing.typed.replace("&", "&amp;").replace("<", "&lt;").replace(">", "&gt;")

  // The first character that a sample adds is the line break after its other end tags.
  body = plain_reader.read(sample).shown.filter(shown => not shown.in_note)
  at = body[plain_reader.read(start).body().char_count()].end
  "{sample[..at]}<p>{line}</p>\n{sample[at..]}"
}

pub fn count(reading: Reading, store: Store) -> Int {
  reading.count(store.punctuation, store.notes, store.guides)
}

pub fn limit(book: Reading, store: Store) -> Int? {
  var limits = List<Int>()
  if store.limit is some(most) { limits.push(most) }
  if store.percent is some(percent) { limits.push(count(book, store) * percent / 100) }
  limits.min()
}

pub fn is_within_chapters(book: Reading, store: Store, at: Size) -> Bool {
  store.chapters.map(allowed => book.chapter_ends.count(end => end <= at) < allowed) else true
}

// `sample` is the one that ends at `at`.
pub fn fits(book: Reading, store: Store, at: Size, sample: Reading) -> Bool {
  is_within_chapters(book, store, at)
    and (limit(book, store).map(most => count(sample, store) <= most) else true)
}
