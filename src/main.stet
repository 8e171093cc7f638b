// cut-samples BOOK STORES OUT
import cli
import file_details
import io
import system
import tasks
import ./book_files { BookFile }
import ./checker
import ./counts { Policy }
import ./excerpts
import ./open_quotes { OpenQuote }
import ./plain_samples
import ./problems { Doubt, InvalidBook, Position }
import ./reading
import ./samples
import ./saving
import ./scanner { Book }
import ./sentences { Stop }
import ./stores { Store }
import ./terms { Measures, meets_no_terms, meets_terms }
import ./verdicts { Acceptance, Verdict }

// Cuts a free sample from a book for each store, and prints each sample's count.
data Options {
  book: cli.File,  // the book, as XML in UTF-8
  // a JSON list of {name, limit, percent, chapters, closing, punctuation, notes, guides}
  stores: cli.File,
  out: cli.File,  // the folder that gets a NAME.xml for each store
}

Options is cli.Cli { book as "BOOK", stores as "STORES", out as "OUT" }

table Cause   | exit_code: u8 {
  no_sample   | 1
  bad_input   | 2
  lost_output | 3
}

data Failure { cause: Cause, messages: List<Text> }

fn failure(cause: Cause, message: Str) -> Failure { Failure { cause, messages: [message] } }

type Cut { book: read Book, store: Store, stop: Stop }
  claim @book.stops.has(@stop)
  claim @book.measures().can_judge(@store) and meets_terms(@stop, @store, @book.measures())

fn Cut.count(self) -> Int { terms.count_at(@stop, @store) }

fn Cut.book_size(self) -> Int {
  claim result == reading.count_of(@book.text, @store.policy())

  @book.measures().book_size(@store)
}

fn Cut.sample(self) -> List<[u8]> {
  spec policy = Policy {
    punctuation: @store.punctuation,
    notes: @store.notes,
    guides: @store.guides,
  }

  // Read a character at a time, a sample has the count that's reported, and is within its limit.
  claim if is_utf8(@book.text) {
    count = reading.count_of(samples.joined(result), policy)
    count == @count() and if @store.limit is some(limit) { count <= limit }
  }

  // Nor does it count more than its share of the book, when that's read in the same way.
  claim if is_utf8(@book.text) and @store.percent is some(percent) {
    100 * reading.count_of(samples.joined(result), policy)
      <= percent * reading.count_of(@book.text, policy)
  }

  // It's the book's start up to the stop, with this store's closing line and no other.
  claim samples.joined(result) == plain_samples.sample_at(@book, @stop, @store.closing)

  // The last chapter that's allowed hasn't ended by then.
  claim if @store.chapters is some(allowed) {
    reading.chapter_ends_to(@book.text, @stop.at).size < allowed
  }

  samples.pieces(@book, @stop, @store.closing)
}

spec fn has_no_room(stops: [Stop], store: Store, measures: Measures) -> Bool {
  every stop in stops { not meets_terms(stop, store, measures) }
}

spec fn is_latest_that_fits(book: Book, cut: Cut) -> Bool {
  meets_terms(cut.stop, cut.store, book.measures()) and any i in 0..book.stops.size {
    book.stops[i] == cut.stop and has_no_room(book.stops[i + 1..], cut.store, book.measures())
  }
}

// An excerpt has to reach past every store's terms, or a later stop might have fitted.
// It also has to have a chapter, if a store counts them.
spec fn is_long_enough(book: Book, all_stores: [Store]) -> Bool {
  book.measures().can_judge_all(all_stores)
    and (book.is_whole
      or (terms.store_without_chapters(all_stores, book.measures()) is none
        and any stop in book.stops { meets_no_terms(stop, all_stores, book.measures()) }))
}

// Chooses a cut for every store, or fails with a message for each store that can't have one.
fn plan(book: Book, all_stores: [Store]) -> List<Cut> {
  proved require is_long_enough(book, all_stores)
  claim if succeeds { result.size == all_stores.size }
  claim if succeeds {
    every i, cut in result {
      cut.store == all_stores[i] and is_latest_that_fits(book, cut)
    }
  }

  claim if fails {
    book.stops.is_empty()
      or any store in all_stores { has_no_room(book.stops, store, book.measures()) }
  }

  if book.stops.is_empty() and all_stores.all(store => store.has_only_limit()) {
    fail failure(:no_sample, "the book has no sentence to end on")
  }

  var cuts = List<Cut>(), messages = List<Text>()
  for done, store in all_stores {
    invariant if messages.is_empty() {
      cuts.size == done and every i, cut in cuts {
        cut.store == all_stores[i] and is_latest_that_fits(book, cut)
      }
    }

    if samples.choose(book, store) is some(index) {
      cuts.push(Cut { book, store, stop: book.stops[index] })
    } else {
      messages.push("{store.name}: {why_nothing_fits(book, store)}")
    }
  }

  if not messages.is_empty() { fail Failure { cause: :no_sample, messages } }
  cuts
}

fn why_nothing_fits(book: Book, store: Store) -> Text {
  proved require book.measures().can_judge(store)

  measures = book.measures()
  first = book.stops.first()
  if store.chapters is not none
      and not (first is some(stop) and terms.is_within_chapters(stop, store, measures)) {
    return "no sentence ends within its chapters"
  }

  limit = terms.limit_for(store, measures) else panic("only a limit can have ruled it out")
  stop = first else return "the limit is {limit}, but the book has no sentence to end on"
  reason = "the limit is {limit}, but the shortest sample counts {terms.count_at(stop, store)}"
  if store.closing is none { reason } else { "{reason} with its closing line" }
}

fn check_chapters(options: Options, book: Book, all_stores: [Store]) {
  proved require is_long_enough(book, all_stores)
  claim fails
    == (book.chapter_ends.is_empty() and any store in all_stores { store.chapters is not none })

  // No book is refused because an excerpt ended too soon.
  claim if fails { book.is_whole }

  store = terms.store_without_chapters(all_stores, book.measures()) else return
  problem =
    "{store.name} counts chapters, but the book has none: chapters are marked with <chapter>"
  fail failure(:bad_input, "{options.book.text()}: {problem}")
}

// Returns those that are left open, and open before the first stop that fits no store.
fn quotes_that_matter(book: Book, all_stores: [Store]) -> List<OpenQuote> {
  proved require is_long_enough(book, all_stores)
  claim every quote in book.left_open {
    if is_within_reach(book, all_stores, quote.at) { result.has(quote) }
  }

  claim every quote in result {
    book.left_open.has(quote) and is_within_reach(book, all_stores, quote.at)
  }

  claim every i in 1..result.size { result[i - 1].at <= result[i].at }

  too_far = book.stops.get(samples.reach(book, all_stores))?.at
  var quotes = book.left_open.filter(quote => not (too_far is some(at) and at <= quote.at))
  quotes.sort_by_int(quote => quote.at)
  quotes
}

spec fn is_within_reach(book: Book, all_stores: [Store], at: Int) -> Bool {
  every stop in book.stops {
    if meets_no_terms(stop, all_stores, book.measures()) { at < stop.at }
  }
}

// Returns a warning for each quotation that matters, or refuses the book if one is straight.
fn check_quotes(options: Options, book: Book, all_stores: [Store]) -> List<Text> {
  proved require is_long_enough(book, all_stores)

  quotes = quotes_that_matter(book, all_stores)
  if quotes.first_where(quote => quote.pair is :straight_quotes) is some(first) {
    fail refusal(options, book.text, InvalidBook { problem: :open_straight_quote, at: first.at })
  }

  var warnings = List<Text>(), position = Position {}
  for quote in quotes {
    position = position.advanced_to(book.text, quote.at)
    warnings.push(position.describe(options.book.text(), "warning: this quotation is left open"))
  }

  warnings
}

// Names the stores whose samples end at the book's last stop, in order.
fn giveaways(book: Book, cuts: [Cut]) -> List<Text> {
  proved require every cut in cuts {
    is_long_enough(book, [cut.store]) and is_latest_that_fits(book, cut)
  }

  // An excerpt's last stop is never taken for the book's.
  claim result == cuts
    .filter(cut => book.is_whole and book.stops.last() == cut.stop)
    .map(cut => cut.store.name)

  prove every cut in cuts { book.is_whole or book.stops.last() != cut.stop } by {
    excerpt_ends_past_cut(book, cut.store, cut.stop)
  }

  cuts.filter(cut => book.stops.last() == cut.stop).map(cut => cut.store.name)
}

// Some stop of an excerpt doesn't fit, and no count ever falls.
proof fn excerpt_ends_past_cut(book: Book, store: Store, stop: Stop) {
  require is_long_enough(book, [store]), meets_terms(stop, store, book.measures())
  claim book.is_whole or book.stops.last() != stop
}

fn refusal(options: Options, text: [u8], invalid: InvalidBook) -> Failure {
  failure(:bad_input, invalid.describe(options.book.text(), text))
}

fn sample_path(options: Options, store: Store) -> Path {
  "{options.out.path()}/{store.file_name()}"
}

// Only `save` writes files, so its claim covers every sample.
claim never uses saving.save_all except [save]

claim never uses files except [
  files.read,
  file_details.make_folder,
  io.make_folders,
  io.Folder.open_to_edit,
  io.remove_folder_if_empty,
  saving.save_all,
]

fn save<E>(options: Options, cuts: [Cut], confirm_book: concurrent fn() fails E) {
  // Nothing is saved until each sample's path has been found to be neither input.
  claim before saving.save_all {
    every cut in cuts {
      path = sample_path(options, cut.store)
      io.is_same_file(path, options.book.path()) returned false
        and io.is_same_file(path, options.stores.path()) returned false
    }
  }

  // One new folder can be removed again if the book is bad. Those above it have to wait.
  file_details.make_folder(options.out.path(), 0o777, durable: false) catch e {
    if e.reason is not :exists { confirm_book() }
  }

  io.make_folders(options.out.path())
  for cut in cuts {
    path = sample_path(options, cut.store)
    if io.is_same_file(path, options.book.path()) or io.is_same_file(path, options.stores.path()) {
      fail failure(:bad_input, "{cut.store.name}: its sample would overwrite an input")
    }
  }

  folder = io.Folder.open_to_edit(options.out.path())
  names = cuts.map(cut => cut.store.file_name())
  saving.save_all(folder, names, i => cuts[i].sample(), confirm_book)
}

fn report(cuts: [Cut]) -> Text {
  shows_size = cuts.any(cut => cut.store.percent is not none)
  var lines = if shows_size { "store\tcount\tlimit\tbook\n" } else { "store\tcount\tlimit\n" }
  for cut in cuts {
    limit = terms.limit_for(cut.store, cut.book.measures()).map(n => "{n}") else "-"
    lines.add("{cut.store.name}\t{cut.count()}\t{limit}")
    if shows_size { lines.add("\t{cut.book_size()}") }
    lines.add("\n")
  }

  lines
}

fn read(file: cli.File) -> List<u8> {
  io.read(file.path()) catch e { fail failure(:bad_input, "{e}") }
}

// Returns the report. No sample takes its name until `confirm_book` has returned.
fn cut_and_save<E>(
  options: Options,
  book: Book,
  all_stores: [Store],
  confirm_book: concurrent fn() fails E,
) -> Text {
  proved require is_long_enough(book, all_stores)
  claim before save { check_chapters returned _ and check_quotes returned _ }
  claim before giveaways { save returned _ }

  check_chapters(options, book, all_stores)
  warnings = check_quotes(options, book, all_stores)
  {
    cuts = plan(book, all_stores)
    save(options, cuts, confirm_book) catch io.Error(e) { fail failure(:lost_output, "{e}") }
    tell(warnings)  // Any sooner, the book might yet be refused, or be scanned again.
    for name in giveaways(book, cuts) {
      tell(["{name}: warning: this sample reaches the book's last sentence"])
    }

    report(cuts)
  } catch Failure(e) {
    fail Failure { ..e, messages: warnings + e.messages }
  }
}

fn tell(messages: [Text]) {
  for message in messages { Log.line("cut-samples: {system.unquoted_line(message)}") }
}

// This serves for any book, and says what's wrong with a bad one.
fn cut_whole(options: Options, all_stores: [Store]) -> Text {
  text = read(options.book)
  book = scanner.scan(text) catch e { fail refusal(options, text, e) }
  cut_and_save(options, book, all_stores, () => {})
}

// This is far quicker for a long book. If it fails with a Doubt, it has left nothing behind.
fn cut_while_checking(options: Options, all_stores: [Store]) -> Text {
  // Only a whole scan finds the book's size.
  if stores.any_has_percent(all_stores) { fail Doubt {} }
  file = BookFile.open(options.book.path())
  had_folder = io.exists(options.out.path()) catch _ { fail Doubt {} }
  with Verdict = Acceptance() {
    tasks.all(
      () => Verdict.accept(checker.check(file)),
      () => cut_excerpt(options, file, all_stores),
    ).1 catch Doubt(doubt) {
      // If this fails, what's wrong with the book is still the thing to report.
      if not had_folder {
        _ = io.remove_folder_if_empty(options.out.path()) catch _ { false }
      }

      fail doubt
    }
  }
}

fn cut_excerpt(options: Options, file: BookFile, all_stores: [Store]) -> Text {
  proved require not stores.any_has_percent(all_stores)

  _ = tasks.sleep(0s)  // This lets the check start the other cores.
  var text = List<u8>()
  book = {
    excerpts.read(file, all_stores, edit text, verdicts.locate_note).finish(text)
  } catch InvalidBook(_) {
    fail Doubt {}
  }

  cut_and_save(options, book, all_stores, () => confirm(file)) catch Failure(e) {
    confirm(file)  // A bad book is reported ahead of any other failure.
    fail e
  }
}

fn confirm(file: BookFile) {
  verdicts.wait()
  file.check_unchanged()
}

fn run(options: Options) {
  all_stores = stores.parse(read(options.stores)) catch stores.InvalidStores(e) {
    fail failure(:bad_input, "{options.stores.text()}: {e.message}")
  }

  lines = cut_while_checking(options, all_stores) catch Doubt(_) { cut_whole(options, all_stores) }
  io.write_stdout(lines) catch e { fail failure(:lost_output, "{e}") }
}

fn main() -> u8 {
  options = cli.read<Options>("cut-samples") catch e { return cli.report(e) }
  run(options) catch e {
    tell(e.messages)
    return e.cause.exit_code
  }

  0
}
