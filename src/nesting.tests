import ./judging { scanner_accepts }
import ./tags

const names: List<Text> = ["p", "i", "ruby", "rt", "note", "noteref"]

// Each step opens an element or closes one, and now and then by the wrong name.
fn tags_of(steps: [u8]) -> List<Text> {
  var written = List<Text>(), open = List<Text>()
  for i, step in steps {
    if names.get(step % 9) is some(name) {
      written.push("<{name} id='{i}' to='a'{if step > 127 { " xmlns='a'" } else { "" }}>")
      open.push(name)
    } else if open.pop() is some(name) {
      written.push(if step > 200 { "</i>" } else { "</{name}>" })
    }
  }

  for name in reverse open { written.push("</{name}>") }
  written.push("</b>")
  written
}

fn nesting_of(written: [Text]) -> Nesting {
  var nesting = Nesting()
  for tag in written {
    match tags.read_tag(tag, 0) {
      :start(start) => nesting.open(start.name, outline.role_of(start.name), start.has_xmlns)
      :end(name, end) => nesting.close(name, end)
      :remark(_) => {}
    }
  }

  nesting
}

fn is_accepted(written: [Text], stretch_size: Size) -> Bool {
  var whole = Nesting()
  for stretch in written.chunks(stretch_size) {
    whole.join(nesting_of(stretch)) catch _ { return false }
  }

  _ = whole.root_end("b") catch _ { return false }
  true
}

fn expect_agreement(steps: [u8]) {
  written = tags_of(steps)
  expected = scanner_accepts("<b><note id='a'/>{written.join("")}")
  for size in 1..=written.size { expect is_accepted(written, size) == expected }
}

type Steps = List<u8> where it.size <= 32

test "joined stretches accept what the scanner does" (steps: Steps) { expect_agreement(steps) }

test "joined stretches accept what the scanner does, for every three steps" {
  expect_agreement([u8(each(0..7)), u8(each(0..7)), u8(each(0..7))])
}
