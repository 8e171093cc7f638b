// Cuts generated books at every stop, and has the plain reader check each sample.
import random
import ./any_book { book_of, jumble, prose }
import ./marking { with_marks }
import ./plain_reader
import ./policies { all_policies, store_with }
import ./samples
import ./scanner { Book }
import ./sentences { Stop }

// Checks the sample that ends at a stop, and returns its count under each policy.
fn checked_counts(book: Book, stop: Stop, all_notes: [Text]) -> List<Int> {
  bytes = concat(samples.pieces(book, stop, none))
  sample = plain_reader.read(bytes.utf8() else panic("a cut split a character"))
  expect sample.open.is_empty()
  reachable = sample.reachable_notes()
  expect sample.notes.size == reachable.size
  expect sample.notes == all_notes.filter(id => reachable.has(id))

  start = plain_reader.read(book.text[..stop.at].utf8_lossy())
  expect not start.open.any(name => name is "ruby" | "note" | "noteref")
  expect sample.body().strip_prefix(start.body()) is some(added)
    and added == "\n".repeat(added.size)
  expect not "」』”’\"\u{ff02}﹂﹄｣\u{301e}»\u{275e}\u{275c}".chars.any(
    closer => book.text[stop.at..].starts_with("{closer}")
  )

  all_policies.map(policy => {
    count = sample.count(policy.punctuation, policy.notes, policy.guides)
    expect stop.tally.count(policy) == count
    count
  })
}

fn check_samples(book: Book) {
  whole = plain_reader.read(book.text.utf8_lossy())
  counts_by_stop = book.stops.map(stop => checked_counts(book, stop, whole.notes))
  for i, policy in all_policies {
    expect book.size?.count(policy) == whole.count(policy.punctuation, policy.notes, policy.guides)
    plain_counts = counts_by_stop.map(row => row[i])
    for count in plain_counts {
      for limit in max(count - 1, 0)..=count {
        expect samples.choose(book, store_with(limit, policy))
          == plain_counts.find_last_where(other => other <= limit)
      }
    }
  }
}

test "the stops of ordinary prose are where its author put them" (seed: u32) {
  var rng = random.new(seed)
  paragraphs = List.filled_by(3, _ => "<p>\u{3000}{prose(edit rng, 3)}</p>\n")
  marked = book_of(edit rng, paragraphs)
  source = marked.replace("|", "")
  book = scanner.scan(source)
  expect with_marks(source, "|", book.stops.map(stop => stop.at)) == marked
  check_samples(book)
}

test "the samples of a jumbled book are whole, and counted right" (seed: u32) {
  var rng = random.new(seed)
  source = any_book.jumbled(edit rng)
  check_samples(scanner.scan(source))
}

fn closes(character: Char) -> Bool { "」』”’'\"\u{ff02}﹂﹄）︶\u{275e}".contains("{character}") }

test "however jumbled the book, a stop follows an ending, and no closing mark follows it" (
  seed: u32,
) {
  var rng = random.new(seed)
  source = any_book.jumbled(edit rng)
  spoken = plain_reader.read(source).shown
    .filter(shown => shown.is_prose and not shown.character.is_space())
  for stop in scanner.scan(source).stops {
    next = spoken.count(shown => shown.end <= stop.at)
    expect spoken[..next].last_where(shown => not closes(shown.character)) is some(ending)
      and "。！？…｡︒︕︖﹗﹖︙".contains("{ending.character}")
    if spoken.get(next) is some(after)
        and after.paragraph_breaks == spoken[next - 1].paragraph_breaks {
      expect not closes(after.character)
    }
  }
}

test "a book has the same stops however its ellipses are written, and is counted right" (
  seed: u32,
) {
  var rng = random.new(seed)
  usual = any_book.jumbled(edit rng).replace("︙", "…").replace("、", "…")
  for form in ["︙", "⋯"] {
    source = usual.replace("…", form)  // They all take three bytes.
    book = scanner.scan(source)
    expect book.stops.map(stop => stop.at) == scanner.scan(usual).stops.map(stop => stop.at)
    check_samples(book)
  }
}

test "a damaged book is refused or cut, without a panic" (seed: u32, byte: u8?) {
  var rng = random.new(seed)
  parts = List.filled_by(3, _ => jumble(edit rng, 3))
  var source = book_of(edit rng, parts).into_bytes()
  at = rng.below(source.size)
  if byte is some(new_byte) { source[at] = new_byte } else { source.truncate(at) }

  book = scanner.scan(source) catch e {
    expect e.describe("book.xml", source).ends_with(e.problem.message)
    return
  }

  expect byte is not none
  for stop in book.stops {
    expect samples.pieces(book, stop, none).all(piece => piece.utf8() is not none)
  }
}
