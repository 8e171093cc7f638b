// Writes random books, for the tests of several modules.
import random { Rng }
import ./drawing { pick }
import ./plain_reader

const words: List<Text> = [
  "春",
  "花开了",
  "𠮷",
  "㐀",
  "A4",
  "é",
  "&#x4e66;",
  "&#20070;&lt;&gt;",
  "a>b",
  "Xi’an",
  "山 水",
  "一\u{3000}二",
  "天地玄黄宇宙洪荒日月盈昃辰宿列张寒来暑往秋收冬藏",
  "图<img alt='好。>'/>",
  `图<img alt="it's。/>" src = '"&amp;'	/>`,
  "<章\n号='/'>节</章 >",
  "字<!-- 删。 -->",
  "字<!-->it's <note id='0'>删。&-->",
  "页<?page n='1>。?>",
  "<ruby>春<rt>chūn</rt></ruby><ruby>天空<rt>tiānkōng</rt></ruby>",
  "<ruby>汉<rp>(</rp><rt>hàn。</rt><rp>)</rp></ruby>",
  "<ruby><rb>旧</rb><rt>jiù</rt><rtc lang='en'>old！<rt>San</rt>, F</rtc></ruby>",
  "<ruby>注<rt><ruby>音<rt>yīn</rt></ruby></rt></ruby >",
]

const pauses: List<Text> = [
  "，", "、", "；", "：", "——", "&amp;", "·", "︐", "︑", "﹐", "﹒", "?", "",
]

const endings: List<Text> = [
  "。", "！", "？", "？！", "。……", "&#x3002;", "&#65281;", "<ruby>好。<rt>ㄏㄠ</rt></ruby>", "｡",
  "︒", "︒︙", "︕", "︖", "﹗", "﹖",
]

const marks: List<Text> = [
  "「",
  "」",
  "“",
  "”",
  "’",
  "\"",
  "（",
  "）",
  "……",
  "\n",
  "<ruby><rt>kōng</rt></ruby>",
  "‘",
  "&quot;",
  "&apos;",
  "\u{ff02}",
  "﹁",
  "﹂",
  "﹃",
  "﹄",
  "︵",
  "︶",
  "︙",
  "\u{275d}",
  "\u{275e}",
]

const enclosures: List<Text> = [
  "「_」",
  "他说：“_”",
  "『_』",
  "（_）",
  "﹁_﹂",
  "﹃_﹄",
  "｢_｣",
  "\u{301d}_\u{301e}",
  "«_»",
  "︵_︶",
  "︽_︾",
  "【_】",
  "\u{275d}_\u{275e}",
  "\u{275b}_\u{275c}",
]

fn phrase(edit rng: Rng) -> Text {
  pick(edit rng, words) + pick(edit rng, pauses) + pick(edit rng, words)
}

// The notes are numbered 0 to 4, and nothing refers to the last.
fn maybe_reference(edit rng: Rng) -> Text {
  match rng.below(8) {
    0 => "<noteref to='{rng.below(4)}'/>"
    1 => "<noteref to='{rng.below(4)}'>[注]</noteref>"
    2 => "<noteref title=\" to='4'\" to = \"{rng.below(4)}\" />"
    else => ""
  }
}

// Scatters the notes among the parts.
pub fn book_of(edit rng: Rng, take parts: List<Text>) -> Text {
  for id in 0..5 {
    attributes = pick(edit rng, ["id='{id}'", "xml:id='4' id=\"{id}\""])
    note = "<note {attributes}><p>「{phrase(edit rng)}。{maybe_reference(edit rng)}</p></note>"
    parts.insert(rng.below(parts.size + 1), note)
  }

  "<book>{parts.join("")}</book>"
}

// Writes whole sentences, with a | wherever a sample may end.
pub fn prose(edit rng: Rng, depth: Int) -> Text {
  match if depth == 0 { 0 } else { rng.below(6) } {
    0 => "{phrase(edit rng)}{maybe_reference(edit rng)}{pick(edit rng, endings)}{maybe_reference(edit rng)}|"
    1 => "<em>{prose(edit rng, depth - 1)}</em>"
    2 => {
      speech = prose(edit rng, depth - 1).replace("|", "") + "完。"
      pick(edit rng, enclosures).replace("_", speech) + "{maybe_reference(edit rng)}|"
    }
    else => prose(edit rng, depth - 1) + prose(edit rng, depth - 1)
  }
}

// Writes well-formed markup that makes no sense as Chinese.
pub fn jumble(edit rng: Rng, depth: Int) -> Text {
  match if depth == 0 { rng.below(5) } else { 5 + rng.below(4) } {
    0 => pick(edit rng, words)
    1 => pick(edit rng, pauses)
    2 => pick(edit rng, endings)
    3 => pick(edit rng, marks)
    4 => maybe_reference(edit rng)
    5 => {
      wrapper = pick(edit rng, [
        "<p>_</p>",
        "<i>_</i>",
        "<ruby>_<rt>_</rt></ruby>",
        "<noteref to='0'>_</noteref>",
      ])
      wrapper.replace("_", jumble(edit rng, depth - 1))
    }
    else => jumble(edit rng, depth - 1) + jumble(edit rng, depth - 1)
  }
}

pub fn jumbled(edit rng: Rng) -> Text {
  parts = List.filled_by(6, _ => jumble(edit rng, 4))
  book_of(edit rng, parts)
}

// A # stands for a number, and a % for one with leading zeros.
const id_shapes: List<Text> = [
  "#",
  "n#",
  "n%",
  "注#",
  "#b",
  "3.#",
  "a&amp;#",
  "{"long-".repeat(12)}#",
]

// Returns stretches of ids that count up. They often pass a number that needs another digit.
fn numbered_ids(edit rng: Rng) -> List<Text> {
  var ids = Set<Text>()
  for _ in 0..4 {
    shape = pick(edit rng, id_shapes)
    first = pick(edit rng, [0, 85, 985, 1985, 9985]) + rng.below(10)
    ids.add(shape.replace("#", "").replace("%", ""))
    for n in first..first + rng.below(30) {
      ids.add(shape.replace("#", "{n}").replace("%", n.zero_pad(4)))
    }
  }

  ids.keys()
}

// A # stands for the note's id, and a % for that of any note.
const note_shapes: List<Text> = [
  "<note id='#'>注#。</note>",
  `<note n='1' id="#"/>`,
  "<i><note id='#'>见<noteref to='%'/></note></i>",
  "<!--<note id='%'>假</note>--><note id='#'>真<!--</note><noteref to='none'/>--></note >",
  "<note id='#' n='9'><p>{"长".repeat(100)}<ruby>注<rt>zhù</rt></ruby></p></note>",
]

// The filler comes between the references and their notes.
pub fn with_far_notes(edit rng: Rng, filler: Str) -> Text {
  var ids = numbered_ids(edit rng), shape = pick(edit rng, note_shapes), source = "<book>"
  if rng.below(4) == 0 { rng.shuffle(edit ids) }
  for _ in 0..30 {
    source.add("<p>天地玄黄。<noteref to='{pick(edit rng, ids)}'/></p>")
  }

  source.add(filler)
  for id in ids {
    if rng.below(8) == 0 { shape = pick(edit rng, note_shapes) }
    source.add(shape.replace("#", id).replace("%", pick(edit rng, ids)))
  }

  source + "</book>"
}

// Puts an attribute in one of a book's start tags, and returns that tag.
pub fn add_attribute(edit rng: Rng, edit source: Text, attribute: Str) -> plain_reader.StartTag {
  tag = pick(edit rng, plain_reader.read(source).start_tags)
  source.insert(tag.at + 1 + tag.name.size, " {attribute}")
  tag
}

const stray_markup: List<Text> = [
  "<p>", "</p>", "</p><p>", "<ruby>", "</ruby>", "</ruby><ruby>", "<rt>", "</rt>", "<rt></rt>",
  "</note>", "<note id='2'/>", "<note id='5'/>", "<noteref to='5'/>", "<!--", "<!--<ruby>-->", "<?",
  "&", "&lt;",
]

// Changes a byte, removes some bytes or adds markup, after the root's start tag. That may do no
// harm.
pub fn damaged(edit rng: Rng, source: [u8]) -> List<u8> {
  at = "<book>".size + rng.below(source.size - "<book>".size)
  match rng.below(4) {
    0 => concat([source[..at], [u8(rng.below(256))], source[at + 1..]])
    1 => concat([source[..at], source[min(at + rng.below(30), source.size)..]])
    else => {
      tag_at = at + source[at..].find_or_end('<')
      concat([source[..tag_at], pick(edit rng, stray_markup), source[tag_at..]])
    }
  }
}

const divisions: List<Text> = [
  "_",
  "<chapter>_</chapter>",
  "<chapter n='1'>_</chapter\n>",
  "<chapter>_</chapter><chapter/>",
  "<part><chapter>_</chapter></part>",
  "<chapter><chapter>引。</chapter>_</chapter>",
  "<chapters><!--<chapter>-->_<!--</chapter>--></chapters>",
  "<chapter>_<p>「走。</p></chapter><chapter><p>「好。」</p></chapter>",
  "<chapter>_完。</chapter>」",
  "<ruby><chapter>章。</chapter></ruby>_",
]

// Writes a book with chapters of many shapes, and things that only look like them.
pub fn with_chapters(edit rng: Rng) -> Text {
  parts = List.filled_by(1 + rng.below(6), _ => {
    content = if rng.below(4) == 0 { jumble(edit rng, 3) } else { prose(edit rng, 1) }
    pick(edit rng, divisions).replace("_", "<p>{content.replace("|", "")}</p>")
  })

  source = book_of(edit rng, parts).replace("</note>", "<chapter/></note>")
  if rng.below(4) == 0 { source.replace("book>", "chapter>") } else { source }
}
