// What can be wrong with a book, and where.

pub table Problem     | message: Str {
  not_utf8            | "this isn't UTF-8"
  other_encoding      | "this declaration names an encoding other than UTF-8"
  forbidden_character | "XML forbids this character, which may be invisible"
  malformed_tag       | "this tag is malformed or unfinished"
  unsupported_markup  | "CDATA sections and DTD declarations aren't supported"
  unknown_entity      | "expected &amp; &lt; &gt; &quot; &apos; or a character's number"
  no_root             | "expected the book's root element"
  after_root          | "nothing may follow the root element"
  wrong_end_tag       | "this end tag doesn't match the element that's open"
  unclosed_element    | "this element is never closed"
  misplaced_root      | "this element can't be the root"
  misplaced_guide     | "a pronunciation guide has to be inside <ruby>"
  misplaced_note      | "a note can't be inside <note>, <noteref> or <ruby>"
  missing_id          | "a note needs the attribute 'id'"
  missing_target      | "a note reference needs the attribute 'to'"
  repeated_note       | "an earlier note has the same id"
  unknown_note        | "this refers to a note that isn't in the book"
  epub_reference      | `EPUB's note links aren't supported: mark a reference as <noteref to="ID"/>, and its note as <note id="ID">`
  lost_namespace      | "this note would lose a namespace that's declared around it: declare it on the root or on the note instead"
  open_straight_quote | "this quotation must be closed, or written with curly quotes"
}

// `at` is an offset in bytes.
pub data InvalidBook { problem: Problem, at: Size }

pub fn InvalidBook.describe(self, book_name: Str, source: [u8]) -> Text {
  require @at <= source.size

  Position {}.advanced_to(source, @at).describe(book_name, @problem.message)
}

// Lines and columns start at 1, and a column counts characters.
pub data Position { at: Size = 0, line: Int = 1, column: Int = 1 }
  where line <= at + 1 and column <= at + 1

// Reads only the bytes in between, so that many places can be found in one pass.
pub fn Position.advanced_to(self, source: [u8], at: Size) -> Position {
  require @at <= at <= source.size

  passed = source[@at..at]
  (column, rest) = match passed.find_last('\n') {
    some(newline) => (1, passed[newline + 1..])
    none => (@column, passed)
  }

  Position {
    at,
    line: @line + passed.count(byte => byte == '\n'),
    column: column + rest.count(byte => byte is not 0x80..=0xbf),
  }
}

// Every message about a place in a book has this form.
pub fn Position.describe(self, book_name: Str, message: Str) -> Text {
  "{book_name}:{@line}:{@column}: {message}"
}

expect InvalidBook { problem: :not_utf8, at: 0 }.describe("b", "") == "b:1:1: this isn't UTF-8"

expect InvalidBook { problem: :not_utf8, at: 8 }.describe("b", "一\n二a三")
  == "b:2:3: this isn't UTF-8"

// The quick check fails with this. It leaves it to a scan of the whole book to say what's wrong.
pub data Doubt {}
