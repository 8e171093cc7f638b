import random
import system { FakeDisk }
import ./any_book
import ./drawing { pick }
import ./fake_files { book_file }
import ./plain_reader
import ./scanner

with Fs, Disk, FileInfo, FileControl = FakeDisk.new()

// These are small, so that a short book has many windows and parts.
type WindowSize = Int where 8 <= it <= 700

fn is_accepted(source: [u8], window_size: Size) -> Bool {
  _ = check(book_file(source, window_size)) catch _ { return false }
  true
}

fn scanner_accepts(source: [u8]) -> Bool {
  _ = scanner.scan(source) catch _ { return false }
  true
}

test "a sound book is accepted" (seed: u32, window_size: WindowSize) {
  var rng = random.new(seed)
  expect is_accepted(any_book.jumbled(edit rng), window_size)
}

test "a damaged book is accepted just if the scanner accepts it" (
  seed: u32,
  window_size: WindowSize,
) {
  var rng = random.new(seed)
  sound = any_book.jumbled(edit rng)
  for _ in 0..10 {
    source = any_book.damaged(edit rng, sound)
    expect is_accepted(source, window_size) == scanner_accepts(source)
  }
}

test "a wrong digit or other damage among numbered notes is judged as the scanner judges it" (
  seed: u32,
  window_size: WindowSize,
) {
  var rng = random.new(seed)
  sound = any_book.with_far_notes(edit rng, "")
  digits = List.filled_by(sound.size, at => at).filter(at => sound[at].is_digit())
  for _ in 0..2 {
    var mistyped = copy sound.bytes
    if rng.choice(digits) is some(at) { mistyped[at] = u8('0' + rng.below(10)) }
    for source in [mistyped, any_book.damaged(edit rng, sound)] {
      expect is_accepted(source, window_size) == scanner_accepts(source)
    }
  }
}

// Returns where the scanner refuses a book, and expects the checker to agree.
fn refused_at(source: [u8], window_size: Size) -> Size? {
  expect is_accepted(source, window_size) == scanner_accepts(source)
  _ = scanner.scan(source) catch e { return e.at }
  none
}

// The checker only accepts a root whose start tag is in the first window.
type RoomyWindowSize = Int where 64 <= it <= 700

const note_links: List<Text> = [
  `epub:type="noteref"`,
  "class='a' epub:type = ' glossref\tnoteref\nb'",
  "epub:type='noterefs noteref'",
]

const lookalikes: List<Text> = [
  "epub:type='footnote' class='noteref'",
  "epub:type='noterefs a:noteref'",
  "type='noteref' xepub:type='noteref'",
  `title=" epub:type='noteref'"`,
]

test "any element but <noteref> that EPUB takes for a note's link is refused, and no other" (
  seed: u32,
  window_size: RoomyWindowSize,
) {
  var rng = random.new(seed)
  for sound in [any_book.jumbled(edit rng), any_book.with_far_notes(edit rng, "")] {
    for is_link in [true, false] {
      attribute = pick(edit rng, if is_link { note_links } else { lookalikes })
      var source = copy sound
      tag = any_book.add_attribute(edit rng, edit source, attribute)
      expected: Size? = if is_link and tag.name != "noteref" { tag.at } else { none }
      expect refused_at(source, window_size) == expected
    }
  }
}

test "so is such a root" {
  expect refused_at("<!----><b epub:type='noteref'></b>", 64) == 7
}

const encodings: List<Text> = [
  "UTF-8", "utf-8", "Utf-8", "utf8", "UTF-16", "UTF-8-sig", "x-UTF-8", " UTF-8", "", "us-ascii",
  "GBK", "gb18030", "Big5", "ISO-8859-1",
]

// Each of these only seems to declare an encoding.
const other_remarks: List<Text> = [
  "<?xml-stylesheet encoding='GBK'?>",
  "<!-- <?xml version='1.0' encoding='GBK'?> -->",
  "<?page encoding='GBK'?>",
]

// Writes an attribute in any of the ways that XML allows.
fn any_spelling(edit rng: random.Rng, name: Str, value: Str) -> Text {
  spaces: List<Text> = [" ", "\t", "\r\n  "]
  blanks = List.filled_by(3, i => pick(edit rng, if i == 0 { spaces } else { spaces + [""] }))
  quote = pick(edit rng, ["'", `"`])
  "{blanks[0]}{name}{blanks[1]}={blanks[2]}{quote}{value}{quote}"
}

test "a book is refused at its declaration just if that names an encoding but UTF-8" (seed: u32) {
  var rng = random.new(seed)
  for _ in 0..10 {
    remark = pick(edit rng, other_remarks)
    var source = "{pick(edit rng, ["", "\u{feff}"])}{pick(edit rng, ["", "", "\n", remark])}"
    var expected: Size? = none
    at = source.size
    source.add("<?xml{any_spelling(edit rng, "version", "1.0")}")
    if encodings.get(rng.below(encodings.size + 2)) is some(encoding) {
      source.add(any_spelling(edit rng, "encoding", encoding))
      if encoding is not "UTF-8" | "utf-8" | "Utf-8" { expected = at }
    }

    if rng.below(2) == 0 { source.add(any_spelling(edit rng, "standalone", "yes")) }
    source.add("{pick(edit rng, ["", " "])}?>{remark}<b encoding='GBK'>encoding='GBK'。</b>")
    expect refused_at(source, 300) == expected
  }
}

// Returns a control character, or one whose bytes are like those of U+FFFE and U+FFFF.
fn any_odd_character(edit rng: random.Rng) -> Char {
  near = [0x7f, 0x85, 0xfdd0, 0xffbe, 0xfffd, 0xfffe, 0xffff, 0xeffe, 0xfffe, 0x1_fffe, 0x10_ffff]
  Char(u32(if rng.below(2) == 0 { rng.below(0x21) } else { pick(edit rng, near) }))
}

test "a character that XML forbids is refused at its place, wherever that is" (
  seed: u32,
  window_size: RoomyWindowSize,
) {
  var rng = random.new(seed)
  for content in [any_book.jumbled(edit rng), any_book.with_far_notes(edit rng, "")] {
    sound = "<?xml version='1.0'?>{content}<!--完-->\n"
    for _ in 0..4 {
      character = any_odd_character(edit rng)
      if plain_reader.xml_allows(Int(character)) { continue }
      places = [rng.below(30), rng.below(sound.size), sound.size - rng.below(12)]
      at = sound.first_bytes(pick(edit rng, places)).size
      expect refused_at("{sound[..at]}{character}{sound[at..]}", window_size) == at
    }
  }
}

test "a book's text may have just the characters that XML allows, however they're written" (
  seed: u32,
  window_size: RoomyWindowSize,
) {
  var rng = random.new(seed)
  sound = any_book.jumbled(edit rng)
  places = plain_reader.read(sound).shown.map(shown => shown.end)
  for _ in 0..6 {
    character = any_odd_character(edit rng)
    code = Int(character)
    written = pick(edit rng, ["{character}", "&#{code};", "&#x{code.hex(8)};"])
    at = pick(edit rng, places)
    expected: Size? = if plain_reader.xml_allows(code) { none } else { at }
    expect refused_at("{sound[..at]}{written}{sound[at..]}", window_size) == expected
  }
}

test "a forbidden character's number is no entity in an attribute or a comment" {
  expect refused_at("<b a='&#0;'><i a='&#11;'/><!--&#xffff;--><?a &#0;?>&amp;#0;</b>", 64) is none
}

data Element { name: Text, declarations: List<Text> }

// Writes a start tag, which may declare namespaces or only seem to.
fn start_element(edit rng: random.Rng, edit source: Text, name: Str) -> Element {
  var declarations = List<Text>()
  source.add(if name == "note" { "<note id='{source.count("<note")}'" } else { "<{name}" })
  for attribute in ["xmlns", "xmlnsm", "xmlns:m", "m:xmlns"] {
    if rng.below(if name == "book" { 2 } else { 10 }) > 0 { continue }
    (value, quote) = (pick(edit rng, ["a", "a", "b", ""]), pick(edit rng, ["'", `"`]))
    source.add(" {attribute}={quote}{value}{quote}")
    if attribute is "xmlns" | "xmlns:m" { declarations.push("{attribute}={value}") }
  }

  source.add(">")
  Element { name, declarations }
}

test "a note is refused just if something around it declares what the root doesn't" (
  seed: u32,
  window_size: RoomyWindowSize,
) {
  var rng = random.new(seed)
  for _ in 0..4 {
    var source = "", open = List<Element>(), expected: Size? = none
    root = start_element(edit rng, edit source, "book")
    for _ in 0..rng.below(80) {
      match rng.below(7) {
        0 => {
          is_cut_off =
            open.any(outer => not outer.declarations.all(one => root.declarations.has(one)))
          if is_cut_off and expected is none { expected = source.size }
          _ = start_element(edit rng, edit source, "note")
          source.add(pick(edit rng, ["注</note>", "<i xmlns='c'>注</i></note>"]))
        }
        1 | 2 => {
          name = pick(edit rng, ["p", "p", "div"])
          open.push(start_element(edit rng, edit source, name))
        }
        3 => source.add(pick(edit rng, ["天地玄黄宇宙洪荒。", "<svg xmlns='c'/>"]))
        else => if open.pop() is some(element) { source.add("</{element.name}>") }
      }
    }

    for element in reverse open { source.add("</{element.name}>") }
    expect refused_at("{source}</book>", window_size) == expected
  }
}

test "a paragraph's namespace ends with it" {
  expect refused_at("<b><p xmlns='a'></p><p><note id='a'/></p></b>", 64) is none
}

test "a comment may hold tags, and be longer than a part" {
  comment = "<!--{"<p><?&</ruby>".repeat(200)}-->"
  expect is_accepted("<b>{comment}一{comment}</b>", each(8, 100, 512))
  expect not is_accepted("<b>{comment}一<!--</b>", each(8, 100, 512))
}

test "what's around the root is checked too" {
  source = each(
    "\u{feff}<?xml version='1.0'?>\n<!DOCTYPE b><b></b> <!-- </b> -->\n",
    "",
    "书<b></b>",
    "<b>",
    "<b></i>",
    "<b></b>书",
    "<b></b></b>",
    "<b></b><b></b>",
    "<p></p><p></p><!----><!---->",
    "<b></b><ruby></ruby>",
    "<ruby></ruby>",
  )
  expect is_accepted(source, 64) == scanner_accepts(source)
  expect not is_accepted(concat(["<!--", [u8(0xff)], "--><b></b>"]), 64)
}

test "the cores may finish their parts in any order" {
  paragraphs = "<p>一<noteref to='a'/>。</p>".repeat(4)
  simulate(only: [], () => {
    expect is_accepted("<b><i>{paragraphs}</i><note id='a'/></b>", 16)
    expect not is_accepted("<b></i>{paragraphs}<i><note id='a'/></b>", 16)
  })
}
