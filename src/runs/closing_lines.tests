// How the command adds a store's closing line.
import server/scenarios { CommandResult, read_file }
import ../command {
  book_with, columns, giveaway, no_sentence, refused, run_on, sized_columns, store, two_chapters,
}
import ../main { with_stores }
import ../policies { letters_only }

const buy_it = "试读结束，请购买全书。"
const dawn = `<chapter><p>天亮了。<noteref to="1"/>`
const dawn_note = `<note id="1">指卯时。</note>`

const journey = """
  <book>
  {dawn}他背起行李沿着河边的小路一直走到了很远很远的山脚下。</p></chapter>
  {dawn_note}
  </book>
  """

test "a closing line goes before the moved notes, in its own store's sample" with scenarios {
  entries = [
    store("a", 25, closing: buy_it),
    store("b", 20, closing: buy_it, policy: letters_only),
    store("c", 25),
  ]
  with_stores(entries, () => {
    expect run_on(journey) == CommandResult { stdout: "{columns}a\t19\t25\nb\t12\t20\nc\t8\t25\n" }
    (start, end) = ("<book>\n{dawn}</p></chapter>\n", "{dawn_note}\n</book>\n")
    expect read_file("out/a.xml") == "{start}<p>{buy_it}</p>\n{end}"
    expect read_file("out/b.xml") == read_file("out/a.xml")
    expect read_file("out/c.xml") == start + end
  })
}

test "a closing line is no part of the book's size" with scenarios {
  with_stores([store("a", percent: 50, closing: "试读结束"), store("b", percent: 50)], () => {
    expect run_on(journey)
      == CommandResult { stdout: "{sized_columns}a\t12\t17\t34\nb\t8\t17\t34\n" }
  })
}

test "a closing line is plain text, whatever marks or markup it has" with scenarios {
  entries = [
    store("a", chapters: 1, closing: "全书 ¥12\u{3000}Buy now!"),
    store("b", chapters: 1, closing: "……", policy: letters_only),
    store("c", chapters: 2, closing: "“未完待续"),
    store("d", chapters: 1, closing: ` "<note>&lt; `),
  ]
  with_stores(entries, () => {
    expect run_on(two_chapters("一。"))
      == CommandResult { stdout: "{columns}a\t14\t-\nb\t1\t-\nc\t9\t-\nd\t13\t-\n" }
    expect read_file("out/d.xml")
      == "<book>\n<chapter><p>一。</p></chapter>\n<p> \"&lt;note&gt;&amp;lt; </p>\n</book>\n"
  })
}

test "a closing line counts as it reads, and not as it's escaped" with scenarios {
  entries = [
    store("a", 7, closing: "<完>"),
    store("b", 6, closing: "<完>"),
    store("c", percent: 100, closing: "<完>"),
  ]
  with_stores(entries, () => {
    expect run_on(book_with(["一。二。三。四。"]))
      == CommandResult { stdout: "{sized_columns}a\t7\t7\t8\nb\t5\t6\t8\nc\t7\t8\t8\n" }
    expect read_file("out/b.xml") == "<book>\n<p>一。</p>\n<p>&lt;完&gt;</p>\n</book>\n"
  })
}

test "a sample that reaches the last sentence gets its closing line and its warning"
    with scenarios {
  with_stores(
    [store("a", chapters: 2, closing: "试读结束。"), store("b", 100, closing: "试读结束。")],
    () => {
      expect run_on(two_chapters("一。"))
        == CommandResult { stdout: "{columns}a\t9\t-\nb\t12\t100\n", stderr: giveaway("b") }
    },
  )
}

test "a sample ends sooner just if its closing line would pass its limit or share" with scenarios {
  entries = [
    store("a", 45, closing: buy_it),
    store("b", 44, closing: buy_it),
    store("c", percent: 100, closing: "完"),
    store("d", percent: 100, closing: "……", policy: letters_only),
  ]
  with_stores(entries, () => {
    lines = "a\t45\t45\t34\nb\t19\t44\t34\nc\t9\t34\t34\nd\t28\t28\t28\n"
    expect run_on(journey)
      == CommandResult { stdout: sized_columns + lines, stderr: giveaway("a") + giveaway("d") }
  })
}

test "a store with no room for its closing line can't have a sample" with scenarios {
  with_stores([store("a", 18), store("b", 18, closing: buy_it)], () => {
    expect run_on(journey)
      == refused(1, "b: the limit is 18, but the shortest sample counts 19 with its closing line")
    expect read_file("out/a.xml") is none
    expect run_on("<book>无题</book>") == refused(1, no_sentence)
  })
}
