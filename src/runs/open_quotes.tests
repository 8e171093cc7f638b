// What the command does about quotations that are left open.
import random
import server/scenarios { CommandResult, read_file, write_file }
import ../command {
  book_with, columns, giveaway, quote_warning, refused_quote, run_on, store, write_stores,
}
import ../counts { counts_all }
import ../main { with_stores }
import ../plain_quotes
import ../policies { letters_only }
import ../scanner

test "a quotation that's left open gets a warning, and the same cut" with scenarios {
  with_stores([store("a", 15)], () => {
    expect run_on(book_with(["序。", "他说：“走吧。", "天亮了。", "天黑了。", "“好。”"]))
      == CommandResult { stdout: "{columns}a\t2\t15\n", stderr: quote_warning("3:7") }
  })
}

test "a closing quote that's typed as an opener leaves two quotations open" with scenarios {
  with_stores([store("a", 6)], () => {
    expect run_on(book_with(["序。", "“好。“他说。"])) == CommandResult {
      stdout: "{columns}a\t2\t6\n",
      stderr: quote_warning("3:4") + quote_warning("3:7"),
    }
  })
}

test "a heading's closer that has no partner there closes the speech, which is reported"
    with scenarios {
  book = """
    <book>
    <p>起。</p>
    <p>“甲。</p>
    <h2>乙”</h2>
    <p>丙。</p>
    <p>完。</p>
    </book>
    """
  with_stores([store("a", 8), store("b", 10)], () => {
    expect run_on(book)
      == CommandResult { stdout: "{columns}a\t2\t8\nb\t9\t10\n", stderr: quote_warning("3:4") }
  })
}

test "a straight quotation that's left open is refused" with scenarios {
  with_stores([store("a", 20)], () => {
    write_file("out/a.xml", "old")
    expect run_on(book_with(["序。", `他说："走吧。`, "天亮了。", `她说："好。我来。"`]))
      == refused_quote("3:7")
    expect read_file("out/a.xml") == "old"
  })
}

test "just the quotations that are left open within the stores' reach are reported" (seed: u32)
    with scenarios {
  with_stores([], () => {
    var rng = random.new(seed)
    for _ in 0..8 {
      lines = plain_quotes.any_lines(edit rng)
      book = plain_quotes.written(lines)
      (strict, generous) = (rng.below(30), rng.below(10))
      write_stores([store("a", strict), store("b", generous, policy: letters_only)])
      write_file("out/a.xml", "old")
      outcome = run_on(book)

      stops = scanner.scan(book).stops
      fits = stops.map(stop => {
        [stop.tally.count(counts_all) <= strict, stop.tally.body.text.letters <= generous]
      })

      reach = fits.find([false, false]).map(i => stops[i].at) else book.size
      quotes = plain_quotes.left_open(lines).filter(quote => quote.at < reach)
      if quotes.first_where(quote => quote.opener == `"`) is some(first) {
        expect outcome == refused_quote("{first.line}:{first.column}")
        expect read_file("out/a.xml") == "old"
        continue
      }

      warnings = quotes.map(quote => quote_warning("{quote.line}:{quote.column}")).join("")
      rest = outcome.stderr.strip_prefix(warnings) else panic("those warnings come first")
      if fits.first() == [true, true] and fits.last() is some([a, b]) {
        expect outcome.exit_code == 0
        expect rest == giveaway("a").repeat(Int(a)) + giveaway("b").repeat(Int(b))
      } else {
        expect outcome.exit_code == 1 and not rest.contains("warning")
      }
    }
  })
}
