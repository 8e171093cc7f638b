// Runs the command on generated books and stores, and works out what it should do with the plain
// reader. Only the stops, the text of their samples and the open quotations come from the program.
import json
import random
import server/scenarios { CommandResult, read_file, write_file }
import ../any_book
import ../command { chapterless, columns, giveaway, no_sentence, run_on, sized_columns }
import ../main { with_stores }
import ../open_quotes { OpenQuote }
import ../plain_reader { Reading }
import ../plain_terms
import ../samples
import ../scanner { Book }
import ../stores { Store }

// The sample that a store would get if it ended at the stop at `at`.
data Candidate { at: Size, text: Text, count: Int, fits: Bool }

// A store, with a candidate for each of the book's stops.
data Choice { store: Store, candidates: List<Candidate> }

fn choice_for(store: Store, source: Str, book: Book, plain: Reading) -> Choice {
  candidates = book.stops.map(stop => {
    bare = concat(samples.pieces(book, stop, none)).utf8_lossy()
    text = plain_terms.with_closing(bare, source[..stop.at], store)
    sample = plain_reader.read(text)
    fits = plain_terms.fits(plain, store, stop.at, sample)
    Candidate { at: stop.at, text, count: plain_terms.count(sample, store), fits }
  })

  Choice { store, candidates }
}

fn Choice.best(self) -> read Candidate? { @candidates.last_where(candidate => candidate.fits) }

fn Choice.reaches_last_stop(self) -> Bool { @candidates.last()?.fits == true }

// Returns those that open before the first stop that fits no store.
fn quotes_within_reach(book: Book, choices: [Choice]) -> List<OpenQuote> {
  for i, stop in book.stops {
    if not choices.any(choice => choice.candidates[i].fits) {
      return book.left_open.filter(quote => quote.at < stop.at)
    }
  }

  book.left_open
}

fn limit_text(plain: Reading, store: Store) -> Text {
  plain_terms.limit(plain, store).map(most => "{most}") else "-"
}

fn expected_report(plain: Reading, choices: [Choice]) -> Text {
  shows_size = choices.any(choice => choice.store.percent is not none)
  lines = choices.map(choice => {
    best = choice.best() else panic("a run has no report unless every store has a sample")
    size = if shows_size { "\t{plain_terms.count(plain, choice.store)}" } else { "" }
    "{choice.store.name}\t{best.count}\t{limit_text(plain, choice.store)}{size}\n"
  })

  (if shows_size { sized_columns } else { columns }) + lines.join("")
}

fn expected_giveaways(choices: [Choice]) -> Text {
  choices
    .filter(choice => choice.reaches_last_stop())
    .map(choice => giveaway(choice.store.name))
    .join("")
}

fn expected_reason(plain: Reading, choice: Choice) -> Text {
  Choice { store, candidates } = choice
  if store.chapters is not none
      and not candidates.any(one => plain_terms.is_within_chapters(plain, store, one.at)) {
    return "no sentence ends within its chapters"
  }

  least = candidates.map(candidate => candidate.count).min()
  line = if store.closing is none { "" } else { " with its closing line" }
  reason = least.map(n => "the shortest sample counts {n}{line}") else no_sentence
  "the limit is {limit_text(plain, store)}, but {reason}"
}

// Returns the messages about the stores that nothing fits, if there are any.
fn expected_failures(plain: Reading, choices: [Choice]) -> Text {
  has_only_limits =
    choices.all(choice => choice.store.percent is none and choice.store.chapters is none)
  if has_only_limits and choices[0].candidates.is_empty() { return "cut-samples: {no_sentence}\n" }

  choices
    .filter(choice => choice.best() is none)
    .map(choice => "cut-samples: {choice.store.name}: {expected_reason(plain, choice)}\n")
    .join("")
}

// Expects the messages to start with this many warnings of open quotations, and leaves those out.
fn after_quote_warnings(outcome: CommandResult, count: Size) -> CommandResult {
  messages = outcome.stderr.lines()
  expect messages[..count].all(line => line.ends_with("this quotation is left open"))
  CommandResult { ..outcome, stderr: messages[count..].map(line => "{line}\n").join("") }
}

fn check_run(source: Str, all_stores: [Store]) {
  write_file("stores.json", json.encode(all_stores))
  outcome = run_on(source)
  (book, plain) = (scanner.scan(source), plain_reader.read(source))
  if plain.chapter_ends.is_empty()
      and all_stores.first_where(store => store.chapters is not none) is some(first) {
    expect outcome == chapterless(first.name)
    return
  }

  choices = all_stores.map(store => choice_for(store, source, book, plain))
  quotes = quotes_within_reach(book, choices)
  if quotes.any(quote => quote.pair is :straight_quotes) {
    expect outcome.exit_code == 2 and outcome.stderr.contains("must be closed")
    return
  }

  rest = after_quote_warnings(outcome, quotes.size)
  failures = expected_failures(plain, choices)
  if not failures.is_empty() {
    expect rest == CommandResult { exit_code: 1, stderr: failures }
    return
  }

  expect rest == CommandResult {
    stdout: expected_report(plain, choices),
    stderr: expected_giveaways(choices),
  }

  for choice in choices {
    expect read_file("out/{choice.store.name}.xml") == choice.best()?.text
  }
}

test "any terms give the samples, report and messages that the plain reader does" (seed: u32)
    with scenarios {
  with_stores([], () => {
    var rng = random.new(seed)
    source = any_book.with_chapters(edit rng)
    for _ in 0..3 {
      check_run(source, List.filled_by(1 + rng.below(3), i => {
        plain_terms.any_store(edit rng, "s{i}", may_have_percent: true)
      }))
    }
  })
}
