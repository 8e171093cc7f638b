// What the command does with a book so long that it cuts an excerpt while it checks the rest.
import server/scenarios { CommandResult, read_file, run_command, write_file }
import ../command {
  chapterless, columns, first_note, first_sentence, giveaway, quote_warning, refused, refused_quote,
  run_on, sized_columns, store, write_stores,
}
import ../main { with_stores }
import ../policies { letters_only }

// This is long enough that only its start is scanned.
fn long_book(ending: Str, paragraphs: Size = 150) -> Text {
  filler = "<p>{"书".repeat(1000)}。</p>".repeat(paragraphs)
  "{first_sentence}</p>{filler}\n{ending}</book>"
}

test "a long book is checked to its end, and its notes are found there" with scenarios {
  with_stores([store("a", 14)], () => {
    write_file("book.xml", long_book(first_note + first_note))
    expect run_command("book.xml stores.json out")
      == refused(2, "book.xml:2:24: an earlier note has the same id")
    expect read_file("out/a.xml") is none

    write_file("book.xml", long_book(first_note))
    expect run_command("book.xml stores.json out").exit_code == 0
    expect read_file("out/a.xml") == "{first_sentence}</p>\n{first_note}\n</book>\n"
  })
}

test "a note that's too far to scan to is fetched, and counts toward the limit" with scenarios {
  with_stores([store("a", 11), store("b", 2003, policy: letters_only)], () => {
    write_file("book.xml", long_book(first_note, paragraphs: 250))
    expect run_command("book.xml stores.json out")
      == CommandResult { stdout: "{columns}a\t11\t11\nb\t2003\t2003\n" }
    expect read_file("out/a.xml") == "{first_sentence}</p>\n{first_note}\n</book>\n"

    write_stores([store("c", 10)])
    expect run_command("book.xml stores.json out")
      == refused(1, "c: the limit is 10, but the shortest sample counts 11")
  })
}

test "a bad long book leaves the old samples, and is reported ahead of other failures"
    with scenarios {
  with_stores([store("a", 14), store("b", each(1, 14))], () => {
    write_file("book.xml", long_book("&").replace("<book>", "<book>{first_note}"))
    write_file("out/a.xml", "old")
    expect run_command("book.xml stores.json {each("out", "out/a.xml")}").stderr
      .contains("book.xml:2:1: ")
    expect read_file("out/a.xml") == "old" and read_file("out/b.xml") is none
  })
}

test "a long book's open quotations are reported once, and only if it's otherwise sound"
    with scenarios {
  with_stores([store("a", 14), store("b", each(1, 14))], () => {
    for opener in ["“", `"`] {
      write_file("out/a.xml", "old")
      start =
        "<book>{first_note}\n<p>{opener}</p><p>序{if opener == "“" { "”" } else { opener }}</p>"
      expect run_on(long_book(first_note).replace("<book>", start))
        == refused(2, "book.xml:3:1: an earlier note has the same id")

      outcome = run_on(long_book(`<p>"「</p>`).replace("<book>", start))
      if opener == "“" {
        expect outcome.stderr.starts_with(quote_warning("2:4"))
          and outcome.stderr.count("warning") == 1
      } else {
        expect outcome == refused_quote("2:4") and read_file("out/a.xml") == "old"
      }
    }
  })
}

test "a long book is given away only at its own last sentence, and not its excerpt's"
    with scenarios {
  with_stores(
    [
      store("c", 150_003, policy: letters_only),
      store("b", 150_002, policy: letters_only),
      store("a", 999_999),
    ],
    () => {
      expect run_on(long_book("{first_note}<p>完</p>")).stderr == giveaway("c") + giveaway("a")
      write_stores([store("a", each(3, 50_003, 149_003), policy: letters_only)])
      expect run_command("book.xml stores.json out").stderr == ""
    },
  )
}

test "a share of a long book is a share of all of it" with scenarios {
  with_stores([store("a", percent: 1, policy: letters_only), store("b", 11)], () => {
    expect run_on(long_book(first_note))
      == CommandResult { stdout: "{sized_columns}a\t1003\t1500\t150003\nb\t11\t11\t150161\n" }
  })
}

test "a long book's first chapter may come long after every limit" with scenarios {
  with_stores([store("weekly", 11, chapters: 1)], () => {
    expect run_on(long_book(first_note + first_note))
      == refused(2, "book.xml:2:24: an earlier note has the same id")
    expect run_on(long_book(first_note)) == chapterless("weekly")
    expect run_on(long_book("{first_note}<chapter/>", paragraphs: 350))
      == CommandResult { stdout: "{columns}weekly\t11\t11\n" }
  })
}
