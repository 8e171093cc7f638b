import random
import ./marking { with_marks }
import ./plain_quotes
import ./scanner

// Expects a ^ before the opener of just those quotations that are left open.
fn expect_left_open(marked: Str) {
  source = "<book>{marked.replace("^", "")}</book>"
  openers = scanner.scan(source).left_open.map(quote => quote.at)
  expect with_marks(source, "^", openers.sorted()) == "<book>{marked}</book>"
}

test "a quotation that's closed or continued isn't left open" {
  expect_left_open(`<p>“一‘二’”"三"Xī’ān，James’，12"。</p>`)
  expect_left_open("<p>说“‘一。</p>\n<p>\u{3000}“<i>‘二。’</i></p><p>“</p><p>“三。”</p>")
  expect_left_open(`<p>"一。</p><p>&quot;二。"</p>`)
}

test "a quotation that the next paragraph doesn't continue is left open, even if it's closed later" {
  expect_left_open("<p>^「一。</p><p>二。」</p>")
  expect_left_open("<p>^「一。</p><p>」</p>")
  expect_left_open("<p>^「一。</p><p>「二。</p><p>三。</p><p>「四。</p><p>五。</p><p>「六。」</p>")
  expect_left_open("<p>“^‘一。</p><p>“二。’”</p>")
  expect_left_open("<p>^“一。</p><p>（</p><p>“二。”</p>")
}

test "a quotation that the book ends inside is left open" {
  expect_left_open("^“一^“二“三”")
  expect_left_open("<p>^“一。</p><p>“二。</p><p> </p>")
}

test "only <p> makes a paragraph, and one with no text is passed over" {
  expect_left_open("<p>“一。</p><p/><p> <img/></p><h2>题</h2><p>“二。”</p>")
  expect_left_open("<div>“一。</div><div>二。<br/>三。”</div>")
  expect_left_open("<p>“一。</p><div>“二。”</div><p>“三。”</p>")
  expect_left_open("<p>^“一。</p><div>二。”</div><p>“三。”</p>")
  expect_left_open(`<p>^"一。</p><div>二。"</div><p>"三。"</p><p>"四。"</p>`)
  expect_left_open("<p>^“一。</p><p>二。<p>“三。”</p></p>")
  expect_left_open("<p><p>“一。</p>“二。”</p>")
}

test "brackets, quotes that pair inside a paragraph and quotes in notes are never left open" {
  expect_left_open("<p>（一„二‚三'四《五。</p><p>六。</p>")
  expect_left_open("<p>“一。</p><note id='a'><p>「注。</p></note><p>“二。”</p>")
}

test "the quotations that are left open are the ones that the plain model finds" (seed: u32) {
  var rng = random.new(seed)
  for _ in 0..20 {
    lines = plain_quotes.any_lines(edit rng)
    source = plain_quotes.written(lines)
    expect scanner.scan(source).left_open.map(quote => quote.at).sorted()
      == plain_quotes.left_open(lines).map(quote => quote.at)
  }
}
