// A book with EPUB's links to notes is refused, by the scanner and the checker alike.
import random
import system { FakeDisk }
import ./any_book
import ./drawing { pick }
import ./judging { RoomyWindowSize, refused_at }

with Fs, Disk, FileInfo, FileControl = FakeDisk.new()

const note_links: List<Text> = [
  `epub:type="noteref"`,
  "class='a' epub:type = ' glossref\tnoteref\nb'",
  "epub:type='noterefs noteref'",
]

const lookalikes: List<Text> = [
  "epub:type='footnote' class='noteref'",
  "epub:type='noterefs a:noteref'",
  "type='noteref' xepub:type='noteref'",
  `title=" epub:type='noteref'"`,
]

test "any element but <noteref> that EPUB takes for a note's link is refused, and no other" (
  seed: u32,
  window_size: RoomyWindowSize,
) {
  var rng = random.new(seed)
  for sound in [any_book.jumbled(edit rng), any_book.with_far_notes(edit rng, "")] {
    for is_link in [true, false] {
      attribute = pick(edit rng, if is_link { note_links } else { lookalikes })
      var source = copy sound
      tag = any_book.add_attribute(edit rng, edit source, attribute)
      expected: Size? = if is_link and tag.name != "noteref" { tag.at } else { none }
      expect refused_at(source, window_size) == expected
    }
  }
}

test "a root that EPUB takes for a note's link is refused" {
  expect refused_at("<!----><b epub:type='noteref'></b>", 64) == 7
}
