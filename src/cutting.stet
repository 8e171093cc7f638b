// Chooses each store's cut, or says why it can't have one.
import ./counts { Policy }
import ./failures { Failure, failure }
import ./plain_samples
import ./reading
import ./samples
import ./scanner { Book }
import ./sentences { Stop }
import ./stores { Store }
import ./terms { Measures, meets_no_terms, meets_terms }

pub type Cut { book: read Book, pub readonly store: Store, stop: Stop }
  claim @book.stops.has(@stop)
  claim @book.measures().can_judge(@store) and meets_terms(@stop, @store, @book.measures())

pub fn Cut.count(self) -> Int { terms.count_at(@stop, @store) }

pub fn Cut.limit(self) -> Int? { terms.limit_for(@store, @book.measures()) }

pub fn Cut.book_size(self) -> Int {
  claim result == reading.count_of(@book.text, @store.policy())

  @book.measures().book_size(@store)
}

pub fn Cut.sample(self) -> List<[u8]> {
  spec policy = Policy {
    punctuation: @store.punctuation,
    notes: @store.notes,
    guides: @store.guides,
  }

  // Read a character at a time, a sample has the count that's reported, and is within its limit.
  claim if is_utf8(@book.text) {
    count = reading.count_of(samples.joined(result), policy)
    count == @count() and if @store.limit is some(limit) { count <= limit }
  }

  // Nor does it count more than its share of the book, when that's read in the same way.
  claim if is_utf8(@book.text) and @store.percent is some(percent) {
    100 * reading.count_of(samples.joined(result), policy)
      <= percent * reading.count_of(@book.text, policy)
  }

  // It's the book's start up to the stop, with this store's closing line and no other.
  claim samples.joined(result) == plain_samples.sample_at(@book, @stop, @store.closing)

  // The last chapter that's allowed hasn't ended by then.
  claim if @store.chapters is some(allowed) {
    reading.chapter_ends_to(@book.text, @stop.at).size < allowed
  }

  samples.pieces(@book, @stop, @store.closing)
}

spec fn has_no_room(stops: [Stop], store: Store, measures: Measures) -> Bool {
  every stop in stops { not meets_terms(stop, store, measures) }
}

pub spec fn is_latest_that_fits(book: Book, cut: Cut) -> Bool {
  meets_terms(cut.stop, cut.store, book.measures()) and any i in 0..book.stops.size {
    book.stops[i] == cut.stop and has_no_room(book.stops[i + 1..], cut.store, book.measures())
  }
}

// An excerpt has to reach past every store's terms, or a later stop might have fitted.
// It also has to have a chapter, if a store counts them.
pub spec fn is_long_enough(book: Book, all_stores: [Store]) -> Bool {
  book.measures().can_judge_all(all_stores)
    and (book.is_whole
      or (terms.store_without_chapters(all_stores, book.measures()) is none
        and any stop in book.stops { meets_no_terms(stop, all_stores, book.measures()) }))
}

// Chooses a cut for every store, or fails with a message for each store that can't have one.
pub fn plan(book: Book, all_stores: [Store]) -> List<Cut> {
  proved require is_long_enough(book, all_stores)
  claim if succeeds { result.size == all_stores.size }
  claim if succeeds {
    every i, cut in result {
      cut.store == all_stores[i] and is_latest_that_fits(book, cut)
    }
  }

  claim if fails {
    book.stops.is_empty()
      or any store in all_stores { has_no_room(book.stops, store, book.measures()) }
  }

  if book.stops.is_empty() and all_stores.all(store => store.has_only_limit()) {
    fail failure(:no_sample, "the book has no sentence to end on")
  }

  var cuts = List<Cut>(), messages = List<Text>()
  for done, store in all_stores {
    invariant if messages.is_empty() {
      cuts.size == done and every i, cut in cuts {
        cut.store == all_stores[i] and is_latest_that_fits(book, cut)
      }
    }

    if samples.choose(book, store) is some(index) {
      cuts.push(Cut { book, store, stop: book.stops[index] })
    } else {
      messages.push("{store.name}: {why_nothing_fits(book, store)}")
    }
  }

  if not messages.is_empty() { fail Failure { cause: :no_sample, messages } }
  cuts
}

fn why_nothing_fits(book: Book, store: Store) -> Text {
  proved require book.measures().can_judge(store)

  measures = book.measures()
  first = book.stops.first()
  if store.chapters is not none
      and not (first is some(stop) and terms.is_within_chapters(stop, store, measures)) {
    return "no sentence ends within its chapters"
  }

  limit = terms.limit_for(store, measures) else panic("only a limit can have ruled it out")
  stop = first else return "the limit is {limit}, but the book has no sentence to end on"
  reason = "the limit is {limit}, but the shortest sample counts {terms.count_at(stop, store)}"
  if store.closing is none { reason } else { "{reason} with its closing line" }
}

// Names the stores whose samples end at the book's last stop, in order.
pub fn giveaways(book: Book, cuts: [Cut]) -> List<Text> {
  proved require every cut in cuts {
    is_long_enough(book, [cut.store]) and is_latest_that_fits(book, cut)
  }

  // An excerpt's last stop is never taken for the book's.
  claim result == cuts
    .filter(cut => book.is_whole and book.stops.last() == cut.stop)
    .map(cut => cut.store.name)

  prove every cut in cuts { book.is_whole or book.stops.last() != cut.stop } by {
    excerpt_ends_past_cut(book, cut.store, cut.stop)
  }

  cuts.filter(cut => book.stops.last() == cut.stop).map(cut => cut.store.name)
}

// Some stop of an excerpt doesn't fit, and no count ever falls.
proof fn excerpt_ends_past_cut(book: Book, store: Store, stop: Stop) {
  require is_long_enough(book, [store]), meets_terms(stop, store, book.measures())
  claim book.is_whole or book.stops.last() != stop
}
