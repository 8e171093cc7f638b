import random { Rng }
import system { FakeDisk }
import ./any_book { book_of, jumble, prose }
import ./counts { counts_all }
import ./drawing { pick }
import ./fake_files { book_file }
import ./open_quotes { OpenQuote }
import ./plain_quotes
import ./plain_terms
import ./policies { all_policies, store_with }
import ./samples
import ./scanner { Book }

with Fs, Disk, FileInfo, FileControl = FakeDisk.new()

type WindowSize = Int where 8 <= it <= 200

// Returns the count and the sample, or else the count of the shortest sample.
fn outcome(book: Book, store: Store) -> (Int?, Text?) {
  index =
    samples.choose(book, store) else return (book.stops.first()?.tally.count(store.policy()), none)

  stop = book.stops[index]
  (stop.tally.count(store.policy()), concat(samples.pieces(book, stop, store.closing)).utf8_lossy())
}

fn reaches_last_stop(book: Book, store: Store) -> Bool {
  samples.choose(book, store) is some(index) and index == book.stops.size - 1
}

// Returns the quotations that are left open before the first stop that fits no store.
fn open_within_reach(book: Book, stores: [Store]) -> List<OpenQuote> {
  reach = book.stops.first_where(stop => terms.fits_none(stop, stores, book.measures()))?.at
    else book.text.size
  book.left_open.filter(quote => quote.at < reach).sorted_by(quote => quote.at)
}

// Expects the excerpt to serve each store as the whole book does, and returns its size.
fn checked_size(source: Str, stores: [Store], window_size: Size) -> Size {
  file = book_file(source, window_size)
  index = checker.check(file)
  var text = List<u8>()
  scanned = read(file, stores, edit text, id => index.find(id) else panic("the book has it"))
  (excerpt, whole) = (scanned.finish(text), scanner.scan(source))
  for store in stores {
    expect outcome(excerpt, store) == outcome(whole, store)
    expect reaches_last_stop(excerpt, store) == reaches_last_stop(whole, store)
    if store.chapters is not none {
      expect excerpt.chapter_ends.is_empty() == whole.chapter_ends.is_empty()
    }
  }

  expect excerpt.chapter_ends == whole.chapter_ends.first_items(excerpt.chapter_ends.size)
  expect excerpt.stops == whole.stops.first_items(excerpt.stops.size)
  expect open_within_reach(excerpt, stores) == open_within_reach(whole, stores)
  text.size
}

fn any_stores(edit rng: Rng) -> List<Store> {
  List.filled_by(2 + rng.below(4), _ => store_with(rng.below(120), pick(edit rng, all_policies)))
}

test "an excerpt gives the sample that the whole book does" (seed: u32, window_size: WindowSize) {
  var rng = random.new(seed)
  paragraphs = List.filled_by(16, _ => {
    "<p>{if rng.below(4) == 0 { jumble(edit rng, 3) } else { prose(edit rng, 1) }}</p>"
  })

  source = book_of(edit rng, paragraphs)
  for policy in all_policies {
    _ = checked_size(source, [store_with(rng.below(120), policy)], window_size)
  }

  _ = checked_size(source, any_stores(edit rng), window_size)
}

// The checker only accepts a root whose start tag is in the first window, and this may be
// <chapter>.
type ChapterWindowSize = Int where 9 <= it <= 200

test "an excerpt gives the whole book's samples to stores that count chapters" (
  seed: u32,
  window_size: ChapterWindowSize,
) {
  var rng = random.new(seed)
  source = any_book.with_chapters(edit rng)
  for count in [1, 1, 2, 3] {
    some_stores =
      List.filled_by(count, _ => plain_terms.any_store(edit rng, "a", may_have_percent: false))
    _ = checked_size(source, some_stores, window_size)
  }
}

test "an excerpt has the open quotations that matter" (seed: u32, window_size: WindowSize) {
  var rng = random.new(seed)
  for _ in 0..4 {
    ending = plain_quotes.Line { name: "p", pieces: ["天地玄黄。"] }
    lines =
      plain_quotes.any_lines(edit rng) + List.filled(3, ending) + plain_quotes.any_lines(edit rng)
    _ = checked_size(plain_quotes.written(lines), [store_with(rng.below(12))], window_size)
  }
}

test "the store that reads furthest needn't have the highest limit" {
  source = "<b>{"<p><ruby>装<rt>zhuāng</rt></ruby>。</p>".repeat(100)}</b>"
  var stores: List<Store> = [store_with(100, counts_all), store_with(0)]
  stores.insert(each(0..3), store_with(40))
  expect checked_size(source, stores, 32) < source.size / 2
}

const filler = "<p>天地玄黄。</p>".repeat(100)

// A run of notes ends with the checker's part, so long runs need large windows.
type LargerWindowSize = Int where 32 <= it <= 600

test "far notes are fetched whatever their ids and their order" (
  seed: u32,
  window_size: LargerWindowSize,
) {
  var rng = random.new(seed)
  source = any_book.with_far_notes(edit rng, filler)
  _ = checked_size(source, any_stores(edit rng), window_size)
}

test "far notes are fetched from the ends and the middles of the longest runs" {
  wanted = [0, 9, 10, 99, 100, 555, 999, 1000, 1999, 2000, 2099]
  references = wanted.reversed().map(n => "<noteref to='n{n}'/>").join("")
  notes = List.filled_by(2100, n => "<note id='n{n}'>{n}</note>").join("")
  source = "<b><p>一{references}。</p>{filler.repeat(100)}{notes}</b>"
  expect checked_size(source, [store_with(9), store_with(50, counts_all)], 32 * 1024)
    < 100 * filler.size
}

test "notes at the end are fetched without the text before them" {
  notes = "<note id='1'/><i><note id='2'>乙<noteref to='1'/></note></i>{filler}<note id='3'>丙<noteref to='2'/></note>"
  expect checked_size("<b><p>一<noteref to='3'/>。</p>{filler}{notes}</b>", [store_with(9)], 32)
    < 400
}

test "the scan ends soon after the chapters that are allowed, and a far note adds none" {
  chapters = "<chapter><p>一<noteref to='1'/>。</p></chapter>".repeat(100)
  source = "<b>{chapters}<note id='1'><chapter>注。</chapter></note></b>"
  expect checked_size(source, [Store { ..store_with(0), limit: none, chapters: 3 }], 32) < 600
}

test "a far note is fetched even if the scan ends where another namespace is declared" {
  source = "<b><i xmlns='a'><p>一<noteref to='1'/>。</p>{filler}</i><note id='1'/></b>"
  expect checked_size(source, [store_with(9)], 32) < 400
}

test "a quote that closes long after the limit still rules out the stops in it" {
  expect checked_size("<b><p>一。「二。</p>{filler}<p>」</p>{filler}</b>", [store_with(9)], 32)
    < 2 * filler.size
  _ = checked_size("<b><p>一。「二。</p>{filler}</b>", [store_with(9)], 32)
  _ = checked_size("<b><p>一。</p><p>{"<i>二。</i>".repeat(100)}」</p></b>", [store_with(9)], 32)
}

// An excerpt is read before the checker has had its say.
fn try_unchecked(source: [u8], limit: Size, window_size: Size) -> Bool {
  var text = List<u8>()
  file = book_file(source, window_size)
  excerpt = read(file, [store_with(limit)], edit text, _ => fail Doubt {}) catch _ { return false }
  _ = excerpt.finish(text) catch _ { return false }
  true
}

test "a book that ends inside a note has no excerpt" {
  expect not try_unchecked("<b>一<noteref to='a'/>。<note id='a'>甲", 9, 8)
}

test "reading an excerpt of a damaged book causes no panic" (seed: u32, window_size: WindowSize) {
  var rng = random.new(seed)
  sound = any_book.jumbled(edit rng)
  for _ in 0..10 {
    source = any_book.damaged(edit rng, sound)
    _ = try_unchecked(source, rng.below(120), window_size)
    expect not try_unchecked(sound.bytes[..rng.below(sound.size)], sound.size, window_size)
  }
}
