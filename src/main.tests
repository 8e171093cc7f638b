// These tests run the real main on a simulated machine, and see what it saves. Those in runs/ do
// the same for each of its other jobs.
import server/scenarios { CommandResult, check_all_or_nothing, read_file, run_command, write_file }
import ./command {
  book_with, columns, first_note, first_sentence, giveaway, list_of, refused, run_on, store,
  whole_book,
}
import ./counts { Policy, counts_all }
import ./policies { letters_only }

// Runs a scene on a machine that has book.xml, and these stores in stores.json.
pub fn with_stores(entries: [Text], scene: fn()) {
  scenarios.run(
    main,
    autostart: false,
    files: [("book.xml", whole_book), ("stores.json", list_of(entries))],
    scene,
  )
}

test "each store gets a sample by its own rules" with scenarios {
  with_stores([store("strict", 14), store("宽松", 14, policy: letters_only)], () => {
    expect run_command("book.xml stores.json out") == CommandResult {
      stdout: "{columns}strict\t11\t14\n宽松\t9\t14\n",
      stderr: giveaway("宽松"),
    }

    expect read_file("out/strict.xml") == "{first_sentence}</p>\n{first_note}\n</book>\n"
    expect read_file("out/宽松.xml")
      == "{first_sentence}「花开了。鸟叫了。」</p>\n{first_note}\n</book>\n"
  })
}

test "notes that refer to each other come once each, in order, and an unused one doesn't"
    with scenarios {
  start = `<p>一。<noteref to="a"/>`
  needed = """
    <note id="a">甲<noteref to="b"/></note>
    <note id="b"><ruby>乙<rt>yǐ</rt></ruby>。<noteref to="a"/></note>
    """
  book = """
    <book>
    <note id="u">无人引。</note>
    {start}二。<noteref to="b"/>三。</p>
    {needed}
    </book>
    """
  entries = [
    store("all", 10),
    store("no-guides", 6, policy: Policy { ..counts_all, guides: false }),
    store("no-notes", 5, policy: Policy { ..counts_all, notes: false }),
    store("no-marks", 6, policy: Policy { ..counts_all, punctuation: false }),
  ]
  with_stores(entries, () => {
    lines = "all\t9\t10\nno-guides\t5\t6\nno-notes\t4\t5\nno-marks\t6\t6\n"
    expect run_on(book) == CommandResult { stdout: columns + lines }
    expect read_file("out/no-guides.xml") == "<book>\n\n{start}</p>\n{needed}\n</book>\n"
    for name in ["all", "no-notes", "no-marks"] {
      expect read_file("out/{name}.xml")
        == "<book>\n\n{start}二。<noteref to=\"b\"/></p>\n{needed}\n</book>\n"
    }
  })
}

test "an input is never overwritten" with scenarios {
  with_stores([store("a", 99), store("book", 14)], () => {
    expect run_command("book.xml stores.json .")
      == refused(2, "book: its sample would overwrite an input")
    expect read_file("book.xml") == whole_book
    expect read_file("a.xml") is none

    write_file("b.xml", "[{store("b", 99)}]")
    expect run_command("book.xml b.xml .") == refused(2, "b: its sample would overwrite an input")
  })
}

test "no sample is saved if a later one would overwrite the book" with scenarios {
  book = book_with(["一。二。"])
  with_stores([store("a", 2), store("book", 2)], () => {
    write_file("book.xml", book)
    expect run_command("book.xml stores.json .")
      == refused(2, "book: its sample would overwrite an input")
    expect read_file("a.xml") is none and read_file("book.xml") == book
  })
}

test "a sample that can't be saved is reported" with scenarios {
  with_stores([store("a", 99)], () => {
    write_file("out", "a file")
    outcome = run_command("book.xml stores.json out")
    expect outcome.exit_code == 3 and outcome.stdout == ""
    expect not outcome.stderr.contains("warning")
  })
}

test "if one sample can't be saved, the earlier ones are new and the later ones old"
    with scenarios {
  with_stores(["a", "b", "c"].map(name => store(name, 14)), () => {
    for path in ["out/a.xml", "out/b.xml/in-the-way", "out/c.xml"] { write_file(path, "old") }
    expect run_command("book.xml stores.json out").exit_code == 3
    expect read_file("out/a.xml") == "{first_sentence}</p>\n{first_note}\n</book>\n"
    expect read_file("out/c.xml") == "old"
  })
}

test "there may be more stores than are saved at once" with scenarios {
  with_stores(List.filled_by(70, i => store("s{i}", 14)), () => {
    expect run_command("book.xml stores.json out").exit_code == 0
    for i in 0..70 {
      expect read_file("out/s{i}.xml") == "{first_sentence}</p>\n{first_note}\n</book>\n"
    }
  })
}

test "whatever fails, no part of a sample is left as if it were whole" with scenarios {
  with_stores([store("a", 99)], () => check_all_or_nothing("book.xml stores.json ."))
}
