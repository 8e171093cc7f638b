// Judges the faults of a book that matter only to some lists of stores: having no chapters, and
// leaving a quotation open within their reach.
import ./cutting { is_long_enough }
import ./failures { failure, refusal }
import ./open_quotes { OpenQuote }
import ./problems { InvalidBook, Position }
import ./samples
import ./scanner { Book }
import ./stores { Store }
import ./terms { meets_no_terms }

pub fn check_chapters(book_name: Str, book: Book, all_stores: [Store]) {
  proved require is_long_enough(book, all_stores)
  claim fails
    == (book.chapter_ends.is_empty() and any store in all_stores { store.chapters is not none })

  // No book is refused because an excerpt ended too soon.
  claim if fails { book.is_whole }

  store = terms.store_without_chapters(all_stores, book.measures()) else return
  problem =
    "{store.name} counts chapters, but the book has none: chapters are marked with <chapter>"
  fail failure(:bad_input, "{book_name}: {problem}")
}

// Returns those that are left open, and open before the first stop that fits no store.
fn quotes_that_matter(book: Book, all_stores: [Store]) -> List<OpenQuote> {
  proved require is_long_enough(book, all_stores)
  claim every quote in book.left_open {
    if is_within_reach(book, all_stores, quote.at) { result.has(quote) }
  }

  claim every quote in result {
    book.left_open.has(quote) and is_within_reach(book, all_stores, quote.at)
  }

  claim every i in 1..result.size { result[i - 1].at <= result[i].at }

  too_far = book.stops.get(samples.reach(book, all_stores))?.at
  var quotes = book.left_open.filter(quote => not (too_far is some(at) and at <= quote.at))
  quotes.sort_by_int(quote => quote.at)
  quotes
}

spec fn is_within_reach(book: Book, all_stores: [Store], at: Int) -> Bool {
  every stop in book.stops {
    if meets_no_terms(stop, all_stores, book.measures()) { at < stop.at }
  }
}

// Returns a warning for each quotation that matters, or refuses the book if one is straight.
pub fn check_quotes(book_name: Str, book: Book, all_stores: [Store]) -> List<Text> {
  proved require is_long_enough(book, all_stores)

  quotes = quotes_that_matter(book, all_stores)
  if quotes.first_where(quote => quote.pair is :straight_quotes) is some(first) {
    fail refusal(book_name, book.text, InvalidBook { problem: :open_straight_quote, at: first.at })
  }

  var warnings = List<Text>(), position = Position {}
  for quote in quotes {
    position = position.advanced_to(book.text, quote.at)
    warnings.push(position.describe(book_name, "warning: this quotation is left open"))
  }

  warnings
}
