import random
import ./any_book
import ./marking { with_marks }
import ./plain_reader
import ./scanner

// Expects a | after just those tags that end a chapter.
fn expect_ends(marked: Str) {
  source = marked.replace("|", "")
  expect with_marks(source, "|", scanner.scan(source).chapter_ends) == marked
}

test "a chapter may be empty, and inside other elements" {
  expect_ends("<b><chapter n='1'>一。</chapter >|<part><chapter/>|<chapter></chapter>|</part></b>")
  expect_ends("<b><ruby><chapter/>|</ruby><noteref to='a'><chapter/>|</noteref><note id='a'/></b>")
}

test "a <chapter> inside a chapter or a note is no chapter" {
  expect_ends("<b><chapter><i><chapter>一。</chapter></i><chapter/></chapter>|<chapter/>|</b>")
  expect_ends(
    "<b><note id='a'><chapter/></note><chapter><note id='b'><chapter/></note></chapter>|</b>"
  )
}

test "a root that's <chapter> is no chapter, so those in it are chapters" {
  expect_ends(each("<chapter/>", "<chapter>一。</chapter>"))
  expect_ends("<chapter><chapter><chapter/></chapter>|<chapter/>|</chapter>")
}

test "nothing but a <chapter> element makes a chapter" {
  expect_ends("<b><chapters/><Chapter/><m:chapter/><!-- <chapter/> --><i class='chapter'/></b>")
}

test "the chapters end where the plain reader finds that they do" (seed: u32) {
  var rng = random.new(seed)
  source = any_book.with_chapters(edit rng)
  expect scanner.scan(source).chapter_ends == plain_reader.read(source).chapter_ends
}
