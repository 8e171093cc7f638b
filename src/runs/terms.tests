// How the command cuts by a store's limit, percent and chapters.
import server/scenarios { CommandResult, read_file, run_command, write_file }
import ../command {
  columns, giveaway, no_sentence, refused, refused_quote, run_on, sized_columns, store,
  two_chapters,
}
import ../main { with_stores }
import ../policies { letters_only }

const annotated_book = """
  <book>
  <h1>书名</h1>
  <p><ruby>春<rt>chūn</rt></ruby>来了。<noteref to="a"/>花开了。</p>
  <p>鸟叫了。天黑了。</p>
  <p>完</p>
  <note id="a">立春。</note>
  <note id="b">无人引。</note>
  </book>
  """

test "a stop has to meet all of a store's terms" with scenarios {
  entries = [
    store("a", 4, percent: 90),
    store("b", 100, percent: 50),
    store("c", 3, policy: letters_only),
    store("d", chapters: 2),
    store("e", percent: 100, chapters: 1),
  ]
  with_stores(entries, () => {
    lines = "a\t2\t4\t11\nb\t5\t5\t11\nc\t3\t3\t7\nd\t7\t-\t11\ne\t5\t11\t11\n"
    expect run_on(two_chapters("一。甲乙。")) == CommandResult { stdout: sized_columns + lines }
  })
}

test "if any store can't have a sample, each is named and nothing is written" with scenarios {
  with_stores(
    [store("a", 3, policy: letters_only), store("b", 2, policy: letters_only), store("c", 3)],
    () => {
      b = "b: the limit is 2, but the shortest sample counts 3"
      c = "c: the limit is 3, but the shortest sample counts 11"
      expect run_command("book.xml stores.json out") == refused(1, "{b}\ncut-samples: {c}")
      expect read_file("out/a.xml") is none

      write_file("book.xml", "<book>无题</book>")
      expect run_command("book.xml stores.json out") == refused(1, no_sentence)
    },
  )
}

test "a share is of the whole book under the store's flags, and is rounded down" with scenarios {
  entries = [
    store("a", percent: 57),
    store("b", percent: 56),
    store("c", percent: 54, policy: letters_only),
    store("d", percent: 53, policy: letters_only),
  ]
  with_stores(entries, () => {
    lines = "a\t17\t17\t30\nb\t13\t16\t30\nc\t8\t8\t15\nd\t5\t7\t15\n"
    expect run_on(annotated_book) == CommandResult { stdout: sized_columns + lines }
  })
}

test "a store whose share is too small is told the limit that applied" with scenarios {
  with_stores([store("a", percent: 50), store("small", 99, percent: 43)], () => {
    expect run_on(annotated_book)
      == refused(1, "small: the limit is 12, but the shortest sample counts 13")
    expect read_file("out/a.xml") is none

    reason = "but the book has no sentence to end on"
    expect run_on("<book>无题</book>")
      == refused(1, "a: the limit is 1, {reason}\ncut-samples: small: the limit is 0, {reason}")
  })
}

test "an empty chapter counts, but front matter and one in a note or a chapter don't"
    with scenarios {
  entries = [
    store("a", chapters: 1),
    store("b", chapters: 2),
    store("c", chapters: 3),
    store("d", 14, chapters: 3),
  ]
  first = `<chapter><p>一。<noteref to="n"/></p><chapter><p>二。</p></chapter><p>三。</p></chapter>`
  book = """
    <book>
    <p>序。</p>
    <note id="x"><chapter>引文。</chapter></note>
    <part>
    {first}
    <chapter/>
    <chapter><p>四。五。</p></chapter>
    </part>
    <chapter><p>六。七。</p><note id="n">注释。</note></chapter>
    </book>
    """
  with_stores(entries, () => {
    expect run_on(book)
      == CommandResult { stdout: "{columns}a\t11\t-\nb\t11\t-\nc\t15\t-\nd\t13\t14\n" }
    expect read_file("out/b.xml")
      == "<book>\n<p>序。</p>\n\n<part>\n{first}</part>\n<note id=\"n\">注释。</note>\n</book>\n"
  })
}

test "a speech that runs past the chapters is left out, and quotations beyond them don't matter"
    with scenarios {
  book = """
    <book>
    <chapter><p>天亮了。</p><p>“走吧。</p></chapter>
    <chapter><p>“路很长。”</p><p>好。</p></chapter>
    <chapter><p>一。</p><p>他说："走。</p><p>二。</p></chapter>
    </book>
    """
  with_stores([store("a", chapters: 1), store("b", chapters: 2)], () => {
    expect run_on(book) == CommandResult { stdout: "{columns}a\t4\t-\nb\t16\t-\n" }
    expect run_on(book.replace("<p>一。</p>", "")) == refused_quote("4:16")
  })
}

test "in a book with fewer chapters, that term holds nothing back" with scenarios {
  with_stores([store("a", chapters: 2), store("b", chapters: 3), store("c", 7)], () => {
    expect run_on(two_chapters("一。")) == CommandResult {
      stdout: "{columns}a\t4\t-\nb\t7\t-\nc\t7\t7\n",
      stderr: giveaway("b") + giveaway("c"),
    }
  })
}

test "a store is told if no sentence ends within its chapters, and otherwise its limit"
    with scenarios {
  with_stores([store("a", 1, chapters: 1), store("b", 1, chapters: 2)], () => {
    a = "a: no sentence ends within its chapters"
    expect run_on(two_chapters("题"))
      == refused(1, "{a}\ncut-samples: b: the limit is 1, but the shortest sample counts 3")
    expect run_on("<book><chapter>无题</chapter></book>")
      == refused(1, "{a}\ncut-samples: b: no sentence ends within its chapters")
  })
}
