// Where the command ends a sample, among sentences and quotations.
import server/scenarios { CommandResult }
import ../command { book_with, columns, giveaway, run_on, store, write_stores }
import ../main { with_stores }
import ../policies { letters_only }

// Cuts a book for a store with each limit, and expects these counts and no message.
fn expect_counts(book: Str, limits_and_counts: [(Int, Int)]) {
  entries = limits_and_counts.map(((limit, _)) => store("s{limit}", limit))
  lines = limits_and_counts.map(((limit, count)) => "s{limit}\t{count}\t{limit}\n")
  write_stores(entries)
  expect run_on(book) == CommandResult { stdout: columns + lines.join("") }
}

test "no sample ends at a quoted cry, inside brackets or at an ASCII full stop" with scenarios {
  book = book_with(["起。「救命！」他喊道。（甲。乙。）No. 3好。", "完。"])
  with_stores([], () => expect_counts(book, [(10, 2), (16, 11), (22, 17), (24, 23)]))
}

test "a sample may end at ⋯⋯, which always counts" with scenarios {
  book = book_with(["起。", "他走了⋯⋯", "好。⋯⋯她⋯⋯來了。", "乙⋯⋯"])
  with_stores([store("e", 6, policy: letters_only)], () => {
    expect run_on(book) == CommandResult { stdout: "{columns}e\t6\t6\n" }
    expect_counts(book, [(7, 7), (10, 7), (16, 11), (19, 17)])
  })
}

test "a sentence keeps its closing ornament, which always counts" with scenarios {
  with_stores([store("a", 5), store("b", 6), store("c", 4, policy: letters_only)], () => {
    expect run_on(book_with(["序。", "\u{275d}好。\u{275e}他说。"]))
      == CommandResult { stdout: "{columns}a\t2\t5\nb\t6\t6\nc\t4\t4\n" }
  })
}

test "a measurement inside a straight quotation puts no cut there" with scenarios {
  with_stores([store("a", 12), store("b", 19), store("c", 23)], () => {
    expect run_on(book_with(["序。", `"这是12"的唱片。很好。"他说。`, `"好。"`]))
      == CommandResult { stdout: "{columns}a\t2\t12\nb\t2\t19\nc\t23\t23\n", stderr: giveaway("c") }
  })
}

test "a speech stays whole if a later paragraph starts with an inner quotation" with scenarios {
  book = """
    <?xml version='1.0' encoding='utf-8'?>
    <book>
    <p>起。</p>
    <p>他说：“甲。</p>
    <p>“《“友邦惊诧”论》很好。去读吧。</p>
    <p>“乙。”</p>
    <p>「甲。</p>
    <p>「『「仁」是愛人。』去讀吧。</p>
    <p>「乙。」</p>
    <p>“甲‘乙“丙。</p>
    <p>“‘“丁。”’”</p>
    <p>完。</p>
    </book>
    """
  with_stores([], () => expect_counts(book, [(22, 2), (29, 29), (49, 29), (64, 50), (65, 65)]))
}

test "a speech stays whole if it runs past a heading with a quoted word" with scenarios {
  book = """
    <book>
    <p>起。</p>
    <p>“甲。</p>
    <h2>“海鸥”去哪了？</h2>
    <p>“乙。”</p>
    <p>"甲。</p>
    <h2>论"海鸥"</h2>
    <p>"乙。"</p>
    <p>完。</p>
    </book>
    """
  with_stores([], () => expect_counts(book, [(13, 2), (17, 17), (28, 17), (29, 29)]))
}

test "a measurement in a heading doesn't close the straight speech around it" with scenarios {
  book = """
    <book>
    <p>起。</p>
    <p>"甲。</p>
    <h2>12"唱片</h2>
    <p>"乙。"</p>
    <p>完。</p>
    </book>
    """
  with_stores([], () => expect_counts(book, [(13, 2), (15, 14)]))
}
