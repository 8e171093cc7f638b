import random { Rng }
import system { FakeDisk }
import ./drawing { pick }
import ./judging { RoomyWindowSize, refused_at }

with Fs, Disk, FileInfo, FileControl = FakeDisk.new()

data Element { name: Text, declarations: List<Text> }

// Writes a start tag, which may declare namespaces or only seem to.
fn start_element(edit rng: Rng, edit source: Text, name: Str) -> Element {
  var declarations = List<Text>()
  source.add(if name == "note" { "<note id='{source.count("<note")}'" } else { "<{name}" })
  for attribute in ["xmlns", "xmlnsm", "xmlns:m", "m:xmlns"] {
    if rng.below(if name == "book" { 2 } else { 10 }) > 0 { continue }
    (value, quote) = (pick(edit rng, ["a", "a", "b", ""]), pick(edit rng, ["'", `"`]))
    source.add(" {attribute}={quote}{value}{quote}")
    if attribute is "xmlns" | "xmlns:m" { declarations.push("{attribute}={value}") }
  }

  source.add(">")
  Element { name, declarations }
}

test "a note is refused just if something around it declares what the root doesn't" (
  seed: u32,
  window_size: RoomyWindowSize,
) {
  var rng = random.new(seed)
  for _ in 0..4 {
    var source = "", open = List<Element>(), expected: Size? = none
    root = start_element(edit rng, edit source, "book")
    for _ in 0..rng.below(80) {
      match rng.below(7) {
        0 => {
          is_cut_off =
            open.any(outer => not outer.declarations.all(one => root.declarations.has(one)))
          if is_cut_off and expected is none { expected = source.size }
          _ = start_element(edit rng, edit source, "note")
          source.add(pick(edit rng, ["注</note>", "<i xmlns='c'>注</i></note>"]))
        }
        1 | 2 => {
          name = pick(edit rng, ["p", "p", "div"])
          open.push(start_element(edit rng, edit source, name))
        }
        3 => source.add(pick(edit rng, ["天地玄黄宇宙洪荒。", "<svg xmlns='c'/>"]))
        else => if open.pop() is some(element) { source.add("</{element.name}>") }
      }
    }

    for element in reverse open { source.add("</{element.name}>") }
    expect refused_at("{source}</book>", window_size) == expected
  }
}

test "a paragraph's namespace ends with it" {
  expect refused_at("<b><p xmlns='a'></p><p><note id='a'/></p></b>", 64) is none
}
