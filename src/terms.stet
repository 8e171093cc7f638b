// Says whether a stop fits a store, which it does if it meets all of that store's terms.
import ./counts { Tally }
import ./sentences { Stop }
import ./stores { Store }

// What a store's terms are measured against. An excerpt doesn't know the book's size, and has only
// the chapters that it has passed.
pub data Measures { size: Tally? = none, chapter_ends: [Size] }

pub spec fn Measures.can_judge(self, store: Store) -> Bool {
  store.percent is none or @size is not none
}

pub spec fn Measures.can_judge_all(self, all_stores: [Store]) -> Bool {
  every store in all_stores { @can_judge(store) }
}

// Counts the whole book under the store's flags.
pub fn Measures.book_size(self, store: Store) -> Int {
  size = @size else panic("a book is scanned whole if a store has a percent")
  size.count(store.policy())
}

// Counts the store's sample if it ends at this stop, with its notes and its closing line.
pub fn count_at(stop: Stop, store: Store) -> Int {
  stop.tally.count(store.policy()) + store.closing_count()
}

pub spec fn meets_terms(stop: Stop, store: Store, measures: Measures) -> Bool {
  count = stop.tally.count(store.policy()) + (store.closing?.count(store.policy()) else 0)
  (if store.limit is some(limit) { count <= limit })
    and (if store.percent is some(percent) and measures.size is some(size) {
      100 * count <= percent * size.count(store.policy())
    })
    and if store.chapters is some(allowed) and allowed <= measures.chapter_ends.size {
      stop.at < measures.chapter_ends[allowed - 1]
    }
}

pub spec fn meets_no_terms(stop: Stop, all_stores: [Store], measures: Measures) -> Bool {
  every store in all_stores { not meets_terms(stop, store, measures) }
}

pub fn fits(stop: Stop, store: Store, measures: Measures) -> Bool {
  proved require measures.can_judge(store)
  claim result == meets_terms(stop, store, measures)

  if not is_within_chapters(stop, store, measures) { return false }
  limit = limit_for(store, measures) else return true
  count_at(stop, store) <= limit
}

pub fn is_within_chapters(stop: Stop, store: Store, measures: Measures) -> Bool {
  allowed = store.chapters else return true
  end = measures.chapter_ends.get(allowed - 1) else return true
  stop.at < end
}

pub fn fits_none(stop: Stop, all_stores: [Store], measures: Measures) -> Bool {
  proved require measures.can_judge_all(all_stores)
  claim result == meets_no_terms(stop, all_stores, measures)

  not all_stores.any(store => fits(stop, store, measures))
}

// Returns the smaller of the store's limit and its share of the book, or none if it has neither.
pub fn limit_for(store: Store, measures: Measures) -> Int? {
  proved require measures.can_judge(store)

  percent = store.percent else return store.limit
  share = measures.book_size(store) * percent / 100
  if store.limit is some(limit) { min(limit, share) } else { share }
}

// Returns the first store that counts chapters, if there's none to count.
pub fn store_without_chapters(all_stores: [Store], measures: Measures) -> read Store? {
  if not measures.chapter_ends.is_empty() { return none }
  all_stores.first_where(store => store.chapters is not none)
}
