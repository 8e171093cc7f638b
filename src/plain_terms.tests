// Draws stores with any terms, and works out slowly what those allow.
import random { Rng }
import ./plain_reader { Reading }
import ./stores { Store }

pub fn any_store(edit rng: Rng, name: Str, may_have_percent: Bool) -> Store {
  loop {
    limit: Int? = if rng.below(2) == 0 { rng.below(200) } else { none }
    percent: Int? = if may_have_percent and rng.below(3) == 0 { 1 + rng.below(100) } else { none }
    chapters: Int? = if rng.below(2) == 0 { 1 + rng.below(5) } else { none }
    if limit is none and percent is none and chapters is none { continue }

    (punctuation, notes, guides) = (rng.below(2) == 0, rng.below(2) == 0, rng.below(2) == 0)
    return Store { name, limit, percent, chapters, punctuation, notes, guides }
  }
}

pub fn count(reading: Reading, store: Store) -> Int {
  reading.count(store.punctuation, store.notes, store.guides)
}

pub fn limit(book: Reading, store: Store) -> Int? {
  var limits = List<Int>()
  if store.limit is some(most) { limits.push(most) }
  if store.percent is some(percent) { limits.push(count(book, store) * percent / 100) }
  limits.min()
}

pub fn is_within_chapters(book: Reading, store: Store, at: Size) -> Bool {
  store.chapters.map(allowed => book.chapter_ends.count(end => end <= at) < allowed) else true
}

// `sample` is the one that ends at `at`.
pub fn fits(book: Reading, store: Store, at: Size, sample: Reading) -> Bool {
  is_within_chapters(book, store, at)
    and (limit(book, store).map(most => count(sample, store) <= most) else true)
}
