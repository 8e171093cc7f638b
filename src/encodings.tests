import random { Rng }
import system { FakeDisk }
import ./drawing { pick }
import ./judging { refused_at }

with Fs, Disk, FileInfo, FileControl = FakeDisk.new()

const encodings: List<Text> = [
  "UTF-8", "utf-8", "Utf-8", "utf8", "UTF-16", "UTF-8-sig", "x-UTF-8", " UTF-8", "", "us-ascii",
  "GBK", "gb18030", "Big5", "ISO-8859-1",
]

// Each of these only seems to declare an encoding.
const other_remarks: List<Text> = [
  "<?xml-stylesheet encoding='GBK'?>",
  "<!-- <?xml version='1.0' encoding='GBK'?> -->",
  "<?page encoding='GBK'?>",
]

// Writes an attribute in any of the ways that XML allows.
fn any_spelling(edit rng: Rng, name: Str, value: Str) -> Text {
  spaces: List<Text> = [" ", "\t", "\r\n  "]
  blanks = List.filled_by(3, i => pick(edit rng, if i == 0 { spaces } else { spaces + [""] }))
  quote = pick(edit rng, ["'", `"`])
  "{blanks[0]}{name}{blanks[1]}={blanks[2]}{quote}{value}{quote}"
}

test "a book is refused at its declaration just if that names an encoding but UTF-8" (seed: u32) {
  var rng = random.new(seed)
  for _ in 0..10 {
    remark = pick(edit rng, other_remarks)
    var source = "{pick(edit rng, ["", "\u{feff}"])}{pick(edit rng, ["", "", "\n", remark])}"
    var expected: Size? = none
    at = source.size
    source.add("<?xml{any_spelling(edit rng, "version", "1.0")}")
    if encodings.get(rng.below(encodings.size + 2)) is some(encoding) {
      source.add(any_spelling(edit rng, "encoding", encoding))
      if encoding is not "UTF-8" | "utf-8" | "Utf-8" { expected = at }
    }

    if rng.below(2) == 0 { source.add(any_spelling(edit rng, "standalone", "yes")) }
    source.add("{pick(edit rng, ["", " "])}?>{remark}<b encoding='GBK'>encoding='GBK'。</b>")
    expect refused_at(source, 300) == expected
  }
}
