// The tests of encodings, forbidden characters, EPUB's links and namespaces try the checker too.
import random
import system { FakeDisk }
import ./any_book
import ./judging { checker_accepts, scanner_accepts }

with Fs, Disk, FileInfo, FileControl = FakeDisk.new()

// These are small, so that a short book has many windows and parts.
type WindowSize = Int where 8 <= it <= 700

test "a sound book is accepted" (seed: u32, window_size: WindowSize) {
  var rng = random.new(seed)
  expect checker_accepts(any_book.jumbled(edit rng), window_size)
}

test "a damaged book is accepted just if the scanner accepts it" (
  seed: u32,
  window_size: WindowSize,
) {
  var rng = random.new(seed)
  sound = any_book.jumbled(edit rng)
  for _ in 0..10 {
    source = any_book.damaged(edit rng, sound)
    expect checker_accepts(source, window_size) == scanner_accepts(source)
  }
}

test "a wrong digit or other damage among numbered notes is judged as the scanner judges it" (
  seed: u32,
  window_size: WindowSize,
) {
  var rng = random.new(seed)
  sound = any_book.with_far_notes(edit rng, "")
  digits = List.filled_by(sound.size, at => at).filter(at => sound[at].is_digit())
  for _ in 0..2 {
    var mistyped = copy sound.bytes
    if rng.choice(digits) is some(at) { mistyped[at] = u8('0' + rng.below(10)) }
    for source in [mistyped, any_book.damaged(edit rng, sound)] {
      expect checker_accepts(source, window_size) == scanner_accepts(source)
    }
  }
}

test "a comment may hold tags, and be longer than a part" {
  comment = "<!--{"<p><?&</ruby>".repeat(200)}-->"
  expect checker_accepts("<b>{comment}一{comment}</b>", each(8, 100, 512))
  expect not checker_accepts("<b>{comment}一<!--</b>", each(8, 100, 512))
}

test "the checker judges what's around the root as the scanner does" {
  source = each(
    "\u{feff}<?xml version='1.0'?>\n<!DOCTYPE b><b></b> <!-- </b> -->\n",
    "",
    "书<b></b>",
    "<b>",
    "<b></i>",
    "<b></b>书",
    "<b></b></b>",
    "<b></b><b></b>",
    "<p></p><p></p><!----><!---->",
    "<b></b><ruby></ruby>",
    "<ruby></ruby>",
  )
  expect checker_accepts(source, 64) == scanner_accepts(source)
  expect not checker_accepts(concat(["<!--", [u8(0xff)], "--><b></b>"]), 64)
}

test "the cores may finish their parts in any order" {
  paragraphs = "<p>一<noteref to='a'/>。</p>".repeat(4)
  simulate(only: [], () => {
    expect checker_accepts("<b><i>{paragraphs}</i><note id='a'/></b>", 16)
    expect not checker_accepts("<b></i>{paragraphs}<i><note id='a'/></b>", 16)
  })
}
