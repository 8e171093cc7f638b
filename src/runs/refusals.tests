// The books and the lists of stores that the command refuses.
import server/scenarios { CommandResult, read_file, run_command, write_file }
import ../command {
  book_with, chapterless, columns, refused, run_on, store, two_chapters, write_stores,
}
import ../main { with_stores }

fn forbidden_at(place: Str) -> CommandResult {
  refused(2, "book.xml:{place}: XML forbids this character, which may be invisible")
}

test "a bad input is named" with scenarios {
  with_stores([store("a", 99)], () => {
    expect run_command("x stores.json out") == refused(2, "\"x\": no such file or folder")
    write_file("book.xml", "<book>\n一。<noteref to='2'/></book>")
    expect run_command("book.xml stores.json out")
      == refused(2, "book.xml:2:3: this refers to a note that isn't in the book")
    write_file("stores.json", "[]")
    expect run_command("book.xml stores.json out") == refused(2, "stores.json: it lists no store")
    expect run_command("book.xml").exit_code == 2
  })
}

test "a book that declares another encoding is refused" with scenarios {
  with_stores([store("a", 6, closing: "试读结束"), store("b", 2)], () => {
    for book in [
      "<?xml version='1.0' encoding='us-ascii'?>\n<book><p>&#22909;&#12290;</p><p>&#26159;&#12290;</p></book>\n",
      "<?xml version=\"1.0\" encoding=\"GBK\"?>\n<book><p>好。</p><p>是。</p></book>\n",
    ] {
      expect run_on(book)
        == refused(2, "book.xml:1:1: this declaration names an encoding other than UTF-8")
      expect read_file("out/a.xml") is none
    }
  })
}

test "a book with a character that XML forbids is refused, even past the cut" with scenarios {
  with_stores([store("a", each(2, 4))], () => {
    expect run_on(book_with(["一。", "二。三\u{b}四。"])) == forbidden_at("3:7")
    expect run_on(book_with(["一&#9;二&#0;。", "三。"])) == forbidden_at("2:10")
    expect read_file("out/a.xml") is none
  })
}

test "a reference to no note is refused, even past the cut" with scenarios {
  book = book_with(["一。二。", `三。<noteref to="x"/>`])
  with_stores([store("a", 2)], () => {
    expect run_on(book) == refused(2, "book.xml:3:6: this refers to a note that isn't in the book")
    expect read_file("out/a.xml") is none and read_file("book.xml") == book
  })
}

test "a book with EPUB's links to notes is refused" with scenarios {
  with_stores([store("a", 8)], () => {
    book = """
      <html xmlns:epub="e"><body>
      <p>一。<a epub:type="noteref" href="#n">1</a>二。三四五六七八九十。</p>
      <aside epub:type="footnote" id="n">注。</aside>
      </body></html>
      """
    advice = `mark a reference as <noteref to="ID"/>, and its note as <note id="ID">`
    expect run_on(book) == refused(2, "book.xml:2:6: EPUB's note links aren't supported: {advice}")
  })
}

test "a note that would lose its namespace is refused" with scenarios {
  with_stores([store("a", 9)], () => {
    book = """
      <book>
      <p>一。<noteref to="n"/></p>
      <notes xmlns:m="m">
      <note id="n"><m:i>注</m:i></note>
      </notes>
      </book>
      """
    problem = "this note would lose a namespace that's declared around it"
    expect run_on(book)
      == refused(2, "book.xml:4:1: {problem}: declare it on the root or on the note instead")
  })
}

test "namespaces that no note would lose are fine, and so is an open quotation out of reach"
    with scenarios {
  with_stores([store("a", 4)], () => {
    book = """
      <book xmlns:m="m">
      <p>序。<noteref to="n"/></p>
      <p>一。二。</p>
      <p>他说："走吧。</p>
      <p>天亮了。<svg xmlns="s"/></p>
      <notes xmlns:m="m"><note id="n" xmlns:k="k"><m:i>注</m:i></note></notes>
      </book>
      """
    expect run_on(book) == CommandResult { stdout: "{columns}a\t3\t4\n" }
  })
}

test "a book with no chapter is refused, after any fault but an open straight quotation"
    with scenarios {
  with_stores([store("a", 2), store("weekly", 9, chapters: 1), store("z", chapters: 1)], () => {
    write_file("out/a.xml", "old")
    for content in [
      "\n<section><p>一。</p></section>\n<section><p>二。</p></section>\n",
      `<p>"一。</p><p>二。</p>`,
      "<p>“一。</p><note id='a'><chapter/></note>",
      "无题",
    ] {
      expect run_on("<book>{content}</book>") == chapterless("weekly")
    }

    expect run_on("<book>一。<noteref to='2'/></book>")
      == refused(2, "book.xml:1:9: this refers to a note that isn't in the book")
    expect read_file("out/a.xml") == "old"
  })
}

test "a store with no term makes a bad list" with scenarios {
  with_stores([store("a", percent: 50), store("b")], () => {
    expect run_command("book.xml stores.json out")
      == refused(2, `stores.json: "[1]": a store needs a limit, a percent or chapters`)
  })
}

test "two stores whose names differ only in case make a bad list" with scenarios {
  book = book_with(["一。二。"])
  with_stores([store("Kindle", 2), store("kindle", 3)], () => {
    expect run_on(book) == refused(2, "stores.json: kindle is listed twice")
    expect read_file("out/Kindle.xml") is none and read_file("book.xml") == book
  })
}

test "a bad closing line makes a bad list, and so does one without a term" with scenarios {
  with_stores([store("a", 100, closing: each(" \u{3000}", "试读结束\n请购买全书"))], () => {
    rule = "must be a string with something besides white space, and no control character, U+FFFE or U+FFFF"
    expect run_on(two_chapters("一。")) == refused(2, "stores.json: \"[0].closing\": {rule}")

    write_stores([store("a", closing: "试读结束")])
    expect run_on(two_chapters("一。"))
      == refused(2, `stores.json: "[0]": a store needs a limit, a percent or chapters`)
  })
}

test "a list is refused if a closing line has a character that XML forbids" with scenarios {
  with_stores([store("a", 4, closing: "完\u{ffff}")], () => {
    outcome = run_on(book_with(["一。二。"]))
    expect outcome.exit_code == 2 and outcome.stdout == ""
    expect outcome.stderr.starts_with(`cut-samples: stores.json: "[0].closing": must be`)
  })
}
