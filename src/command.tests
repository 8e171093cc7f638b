// Helps the tests that run the whole command: it writes their inputs, and spells what they expect.
// Those tests start with `with_stores`, which is in main.tests because only that can see main.
import json
import server/scenarios { CommandResult, run_command, write_file }
import ./counts { Policy, counts_all }

// These make the book that a test has until it writes its own.
pub const first_sentence = "<book><p><ruby>春<rt>chūn</rt></ruby>来了。<noteref to='1'/>"
pub const first_note = "<note id='1'>立春。</note>"
pub const whole_book = "{first_sentence}「花开了。鸟叫了。」</p>{first_note}</book>"

// Each paragraph has a line of its own, from line 2.
pub fn book_with(paragraphs: [Str]) -> Text {
  "<book>\n{paragraphs.map(text => "<p>{text}</p>\n").join("")}</book>\n"
}

pub fn two_chapters(first: Str) -> Text {
  """
    <book>
    <chapter><p>{first}</p></chapter>
    <chapter><p>二。</p></chapter>
    <p>后记。</p>
    <p>完</p>
    </book>
    """
}

// Returns a store's entry in the list.
pub fn store(
  name: Str,
  limit: Int? = none,
  percent: Int? = none,
  chapters: Int? = none,
  closing: Str? = none,
  policy: Policy = counts_all,
) -> Text {
  var entry = json.object().put("name", name)
  if limit is some(number) { entry = entry.put("limit", number) }
  if percent is some(number) { entry = entry.put("percent", number) }
  if chapters is some(number) { entry = entry.put("chapters", number) }
  if closing is some(line) { entry = entry.put("closing", line) }
  Policy { punctuation, notes, guides } = policy
  entry.put("punctuation", punctuation).put("notes", notes).put("guides", guides).finish()
}

pub fn list_of(entries: [Text]) -> Text { "[{entries.join(",")}]" }

pub fn write_stores(entries: [Text]) { write_file("stores.json", list_of(entries)) }

pub fn run_on(book: Str) -> CommandResult {
  write_file("book.xml", book)
  run_command("book.xml stores.json out")
}

// The report starts with one of these lines.
pub const columns = "store\tcount\tlimit\n"
pub const sized_columns = "store\tcount\tlimit\tbook\n"

pub fn giveaway(name: Str) -> Text {
  "cut-samples: {name}: warning: this sample reaches the book's last sentence\n"
}

pub fn quote_warning(place: Str) -> Text {
  "cut-samples: book.xml:{place}: warning: this quotation is left open\n"
}

pub const no_sentence = "the book has no sentence to end on"

pub fn refused(exit_code: u8, message: Str) -> CommandResult {
  CommandResult { exit_code, stderr: "cut-samples: {message}\n" }
}

pub fn refused_quote(place: Str) -> CommandResult {
  refused(2, "book.xml:{place}: this quotation must be closed, or written with curly quotes")
}

pub fn chapterless(name: Str) -> CommandResult {
  advice = "chapters are marked with <chapter>"
  refused(2, "book.xml: {name} counts chapters, but the book has none: {advice}")
}
