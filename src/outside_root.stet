// Reads what's outside the root element: the prolog before it, and the epilog after it. Both may
// hold only white space and remarks, such as comments.
must not panic

import ./encodings { declares_other_encoding }
import ./plain_markup { has_no_element }
import ./problems { InvalidBook }
import ./tags { blank }

const byte_order_mark = "\u{feff}"

// Returns where the prolog ends, which is where the root has to start. It fails only for the
// declared encoding, which is judged ahead of any other fault, and so the text needn't be UTF-8.
pub fn read_prolog(text: [u8]) -> Size {
  claim if succeeds { result <= text.size and has_no_element(text, 0, result) }

  start = if text.starts_with(byte_order_mark) { byte_order_mark.size } else { 0 }
  skip_remarks(text, start, (remark, at) => {
    if declares_other_encoding(remark) { fail InvalidBook { problem: :other_encoding, at } }
  })
}

// Checks the text from `from`, which is the end of the root's end tag.
pub fn check_epilog(text: [u8], from: Size) {
  require from <= text.size
  claim if succeeds { has_no_element(text, from, text.size) }

  at = skip_remarks(text, from, (_, _) => {})
  if at == text.size { return }
  if text[at] == '<' { _ = tags.read_tag(text, at) }  // Bad markup has a message of its own.
  fail InvalidBook { problem: :after_root, at }
}

// Passes on each remark with its offset. Returns the offset of the first thing that's neither white
// space nor a well-formed remark.
fn skip_remarks<E>(text: [u8], from: Size, visit: fn([u8], Size) fails E) -> Size {
  require from <= text.size
  claim if succeeds {
    result <= text.size and every start in 0..from + 1 {
      if has_no_element(text, start, from) { has_no_element(text, start, result) }
    }
  }

  var at = text.skip(from, blank)
  proof passes_text(text, from, at)
  while text.get(at) == '<' {
    invariant from <= at <= text.size and every start in 0..from + 1 {
      if has_no_element(text, start, from) { has_no_element(text, start, at) }
    }

    markup = tags.read_tag(text, at) catch _ { break }
    :remark(end) = markup else break
    visit(text[at..end], at)
    at = text.skip(end, blank)
    proof passes_text(text, end, at)
  }

  at
}

proof fn passes_text(text: [u8], from: Int, to: Int) {
  require 0 <= from <= to <= text.size, every i in from..to { text[i] is not '<' | '&' }
  decreases to
  claim every start in 0..from + 1 {
    if has_no_element(text, start, from) { has_no_element(text, start, to) }
  }

  if from < to { passes_text(text, from, to - 1) }
}
