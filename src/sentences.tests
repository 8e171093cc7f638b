import random { Rng }
import unicode
import ./drawing { pick }
import ./marking { with_marks }
import ./scanner

// Removes each | from the content, and puts one at each stop.
fn with_stops(marked: Str) -> Text {
  source = "<book>{marked.replace("|", "")}</book>"
  stops = scanner.scan(source).stops.map(stop => stop.at)
  with_marks(source, "|", stops).trim_prefix("<book>").trim_suffix("</book>")
}

// Expects a stop at exactly the places that have a |.
fn expect_stops(marked: Str) { expect with_stops(marked) == marked }

test "a sentence ends at its last full-width ending" {
  expect_stops("一。|二！|三？！| 四，五；六")
  expect_stops("一&#x3002;|No. 3.14? 好！，他说。|")
}

test "tags and comments neither end a sentence nor break its ending" {
  expect_stops("<h1>题</h1><p title='一。'>二<!--。--><b>？</b><i>！|</i></p>")
}

test "an ellipsis stays with an ending, and by itself only ends a paragraph" {
  expect_stops("<p>我……不！……|他走了……|</p><p>好。|</p><p>……嗯</p>")
}

test "no stop parts a character from its guide" {
  expect_stops("一。|<ruby>二<rt>èr</rt></ruby>。|")
  expect_stops("<ruby>好。<rt>hǎo</rt></ruby>|再")
  expect_stops("<ruby>好。再<rt>hǎo。zài。</rt></ruby>见。|")
  expect_stops("一。|<ruby><img/><rt>èr</rt></ruby>三")
}

test "a sentence keeps its closing quotes" {
  expect_stops("他来了。|「好。走吧。」|他说：“她说：‘好。’”|完")
  expect_stops("<p>「<em>好。</em>\n<b>」|</b></p>")
  expect_stops("<p>「好。</p><p>」走。|</p>")
  expect_stops("<ruby>「好。」<rt>hǎo</rt></ruby>|「<ruby>好。<rt>hǎo</rt></ruby>」|")
}

test "no stop is inside a quotation, however it nests" {
  expect_stops("“一。‘二。“三。”四。’五。”|六。|")
  expect_stops("<p>「「一。」二。三。」|</p>")
  expect_stops("<p>‘去Xi’an。</p><p>好。’|</p><p>一。|去Xi’an。|</p>")
}

test "the apostrophe in pinyin with tone marks closes no quotation" {
  expect_stops("<p>一。|二。|西安读作Xī’ān。|</p>")
  expect_stops("<p>一。|</p><p>‘去Tiān’ānmén。</p><p>好。’|</p>")
}

// Writes each character as itself or as an entity.
fn spelled(edit rng: Rng, text: Str) -> Text {
  text.char_list()
    .map(character => match rng.below(4) {
      0 => "&#{Int(character)};"
      1 => "&#x{Int(character).hex(1)};"
      else => "{character}"
    })
    .join("")
}

// Returns a Latin, Greek or Cyrillic letter, with any accents as part of it or after it.
fn any_letter(edit rng: Rng) -> Text {
  loop {
    letter = Char(u32(rng.below(0x500)))
    if unicode.category(letter).label is "Lu" | "Ll" {
      return if rng.below(2) == 0 { "{letter}" } else { unicode.nfd("{letter}") }
    }
  }
}

test "an apostrophe in a word moves no stop, however the word is spelled" (seed: u32) {
  var rng = random.new(seed)
  letters = "{any_letter(edit rng)}’{any_letter(edit rng)}"
  word = spelled(edit rng, letters)
  expect_stops("<p>一。|二{word}。|三。|</p>")
  expect_stops("<p>一。|‘二{word}。</p><p>三。’|</p>")
}

test "a closing quote is no apostrophe, even with a letter on one side" (seed: u32) {
  var rng = random.new(seed)
  letter = any_letter(edit rng)
  for end in [
    "{letter}’四",
    "三’{letter}",
    "三’四",
    "三\u{e0100}’{letter}",
    "{letter}’\u{fe01}",
    "{letter}，’{letter}",
  ] {
    expect_stops("<p>一。|‘二。{spelled(edit rng, end)}。|</p>")
  }
}

test "a quoted cry or question only ends a paragraph" {
  expect_stops("<p>「救命！」他喊道。|《为什么？》是书名。|「真的？」|</p><p>是</p>")
}

test "a quotation may run over several paragraphs" {
  expect_stops("<p>一。|“二。</p><p>\u{3000}“三。</p><p>“四。”|</p><p>五。|</p>")
  expect_stops("<p>“‘一。</p><p>“‘二。’”|三。|</p>")
  expect_stops("<p>「一。</p><p>二。</p><p>三。」|</p>")
}

test "a missing quote costs no more than its paragraph" {
  expect_stops("<p>「一。|</p><p>二。|他说「三。四。」|</p>")
  expect_stops("<p>一。|</p><p>二。三。」|四。|</p>")
}

test "a sentence keeps a closing quote that's typed as an opener" {
  expect_stops("<p>序。|</p><p>“好。“他说。|</p>")
}

test "brackets pair only inside a paragraph" {
  expect_stops("一。|（二。三。）|1）四。|2）五。|")
  expect_stops("<p>:(一。|</p><p>1)二。|</p>")
}

test "rarer quotes and brackets keep their sentences" {
  expect_stops("一︒|︻二︒三︒︼|﹙四﹗五。﹚|〘六。七。〙|\u{ff5b}八。九。\u{ff5d}|")
  expect_stops("一。|他说：‹二。三。›|四")
}

test "Western angle brackets, and those of mathematics, keep their sentences" {
  expect_stops("一。|\u{2329}二。三。\u{232a}|四。|")
  expect_stops("<p>一。|⟨二。三。⟩|</p><p>⟦四。五。⟧|</p>")
}

test "straight quotes take turns to open and close" {
  expect_stops(`他说："一。二。"|三。"四。&quot;|`)
  expect_stops(`<p>"一。</p><p>"二。"|</p><p>"三。"|</p>`)
  expect_stops(`<p>""一。|他说："二。三。"|</p>`)
}

test "a mark for inches or seconds opens no quotation" {
  expect_stops(`<p>12"唱片。|</p><p>二。|</p><p>他说："三。四。"|五。|</p>`)
  expect_stops(`<p>12"唱片。|</p><p>“二。”|</p><p>北纬39°54'20"。|</p>`)
}

test "straight single quotes keep their sentences" {
  expect_stops("<p>一。|他说：'二。三。'|四。|</p>")
  expect_stops("<p>James'的。|他说：'二。三。'|</p><p>'90年代。|</p><p>四。|在'90年代。|</p>")
}

test "a German quotation keeps its sentences, and its closing mark opens nothing" {
  expect_stops("<p>一。|„二。三。“|四。|</p>")
  expect_stops("<p>说„Dasein“一词。|</p><p>二。|</p><p>“三。”|</p>")
  expect_stops("<p>“一。„二。“三。”|四‚五。|</p><p>六。|‘七。八。’|</p>")
}

// A _ stands for what's quoted.
const quotations: List<Text> = [
  "“_”",
  "‘_’",
  "„_“",
  "‚_‘",
  "„_”",
  "‚_’",
  "\u{201f}_”",
  "‛_’",
  "⹂_\u{201f}",
  "«_»",
  "‹_›",
  "\"_\"",
  "'_'",
  "「_」",
  "『_』",
  "﹁_﹂",
  "﹃_﹄",
  "｢_｣",
  "\u{301d}_\u{301e}",
  "\u{301d}_\u{301f}",
  "\u{ff02}_\u{ff02}",
  "\u{ff07}_\u{ff07}",
  "\u{275d}_\u{275e}",
  "\u{275b}_\u{275c}",
]

test "the quotations that these tests draw use every quotation mark in Unicode" {
  ranges = unicode.property_ranges("Quotation_Mark") else panic("Unicode has that property")
  for range in ranges.chunks(2) {
    for code in range[0]..=range[1] { expect quotations.join("").contains("{Char(u32(code))}") }
  }
}

test "any quotation is kept whole, and costs no stop outside it" (seed: u32) {
  var rng = random.new(seed), marked = ""
  for _ in 0..6 {
    quotation = pick(edit rng, quotations)
    speech = pick(edit rng, ["二。三。", "二。It's Xī'ān。三。", "Sein"])
    marked.add("一。|说{spelled(edit rng, quotation.replace("_", speech))}")
    marked.add(if speech.ends_with("。") { "|" } else { "四。|" })
    marked.add(pick(edit rng, ["", "</p><p>", "</p><p>“五。”|", "</p><p>‘五。’|"]))
  }

  expect_stops("<p>{marked}</p>")
}

test "no stop is just before an opening quote while a quotation of its kind is open" {
  (opener, closer) = each(quotations).cut('_')
  if closer == opener { return }  // A second straight quote closes the first.
  for ending in ["。", "？！", "。…… ", "。<noteref to='a'/>", "<ruby>了。<rt>le</rt></ruby>"] {
    for speech in ["{opener}好{ending}{opener}", "{opener}好{ending}<i>{opener}</i>"] {
      expect_stops("<p>一。|说{speech}他说。|</p><note id='a'/>")
    }
  }
}

test "a stop may be just before a bracket, or a quote of a kind that isn't open" {
  expect_stops("<p>（一。|（二。|“三。|‘四。|</p>")
  expect_stops("<p>“一。”|“二。”|„三。|</p><p>四。|„五。“|</p>")
}

// Each of these is of a kind of its own, and may span paragraphs.
const long_quotations: List<Text> = [
  "“_”",
  "‘_’",
  "「_」",
  "『_』",
  "\u{301d}_\u{301e}",
  "«_»",
  "‹_›",
  "\u{275d}_\u{275e}",
  "\u{275b}_\u{275c}",
]

test "a quotation runs over paragraphs to its own closer, and no other kind's" {
  quotation = each(long_quotations)
  for other in long_quotations {
    if other == quotation { continue }
    closer = other.cut('_').1 else panic("each has a _")
    expect_stops("<p>一。|</p><p>{quotation.replace("_", "二。{closer}三。</p><p>四。")}|五。|</p>")
  }
}

test "a quotation from an earlier paragraph rules out the stop before its opener, but not at a break" {
  opener = each(long_quotations).cut('_').0
  expect_stops("<p>{opener}一。|</p><p>{opener}二。{opener}他说。|</p>")
}

// Writes some text that's quoted up to three deep, and perhaps in brackets too.
fn any_quoted(edit rng: Rng, kinds: [Text]) -> Text {
  var quoted: Text = pick(edit rng, ["仁", "仁。义？"])
  for _ in 0..1 + rng.below(3) {
    quoted = pick(edit rng, kinds).replace("_", quoted)
    quoted = pick(edit rng, ["_", "_", "《_论》", "论_", "_好。"]).replace("_", quoted)
  }

  quoted
}

const straight = `"_"`

// Writes what may come between two paragraphs of a speech. Its verse repeats the speech's openers.
fn any_interlude(edit rng: Rng, kinds: [Text], openers: Str) -> Text {
  var interlude: Text = pick(edit rng, ["", "", "", "<l>{openers}诗。</l>".replace(`"`, "")])
  for _ in 0..rng.below(3) {
    quoted = any_quoted(edit rng, kinds + [straight])
    heading = pick(edit rng, ["<h2>_</h2>", "<h2>_去哪了？</h2>", "<h2>论_</h2><p/>", "_"])
    interlude.add(heading.replace("_", spelled(edit rng, quoted)))
  }

  interlude
}

// Writes a speech that has no mark missing. Each later paragraph repeats every opener.
fn any_speech(edit rng: Rng, kinds: [Text]) -> Text {
  outermost = pick(edit rng, kinds + [straight])
  var speech = "", openers = List<Text>(), closers = List<Text>()
  for step in 0..1 + rng.below(12) {
    match if step == 0 { 0 } else { rng.below(5) } {
      0 => {
        kind = if step == 0 { outermost } else { pick(edit rng, kinds) }
        (opener, some(closer)) = kind.cut('_') else panic("each has a _")
        speech.add(opener)
        openers.push(opener)
        closers.push(closer)
      }
      1 => if closers.size > 1 and closers.pop() is some(closer) {
        speech.add("甲。{closer}")
        _ = openers.pop()
      }
      2 => speech.add(any_quoted(edit rng, kinds))
      else => {
        repeated = openers.join("")
        speech.add(
          "乙。</p>{any_interlude(edit rng, kinds, repeated)}<p>{spelled(edit rng, repeated)}"
        )
      }
    }
  }

  "{speech}丙。{closers.reversed().join("")}"
}

// Expects the stops to be just those around the speeches, and no quotation to be left open.
fn expect_whole(speeches: [Text]) {
  marked = "<p>起。|</p>{speeches.map(speech => "<p>{speech}|</p>").join("")}<p>完。|</p>"
  expect_stops(marked)
  expect scanner.scan("<book>{marked}</book>").left_open == []
}

test "a speech of many paragraphs is kept whole, whatever it quotes and wherever" (seed: u32) {
  var rng = random.new(seed)
  kinds = List.filled_by(2, _ => pick(edit rng, long_quotations))
  expect_whole(List.filled_by(4, _ => any_speech(edit rng, kinds)))
}

test "one repeat continues every quotation of its kind" {
  expect_whole(["“一‘二“三。</p><p>“‘四。</p><p>“‘“五。”六。’七。”"])
}

test "a repeated opener or a measurement between paragraphs has no effect on a speech" {
  between = each(`<l>"诗。</l>`, `<h2>12"唱片</h2>`, `<h2>12"的"海鸥"</h2>`, `<h2>"1984"</h2>`)
  expect_whole([`"甲。</p>` + between + `<p>"乙。"`])
}

test "a heading's quotation is kept whole inside a speech that's never closed" {
  expect_stops("<p>“甲。|</p><h2>“海。鸥。”|去哪了？|</h2><p>乙。|</p>")
}

const measurements: List<Text> = [`12"`, `3½"`, "５\u{ff02}", "6'", `5'10"`, `39°54'20.5"N`]

test "a measurement puts no stop in a quotation, and costs none outside its paragraph" (seed: u32) {
  var rng = random.new(seed), paragraphs = List<Text>()
  for _ in 0..6 {
    var marked = ""
    for _ in 0..rng.below(5) {
      quotation = pick(edit rng, [`"_"`, "'_'", "“_”"])
      marked.add(match rng.below(6) {
        0 => "长{spelled(edit rng, pick(edit rng, measurements))}的。|"
        1 => "在2020{quotation.replace("_", "一。二。")}|"
        2 => "说{quotation.replace("_", "一。共20")}个。|"
        else => "说{quotation.replace("_", "一。二。")}|"
      })
    }

    paragraphs.push("<p>{marked}三。|</p>")
  }

  for i, found in with_stops(paragraphs.join("\n")).lines() {
    marked = paragraphs[i]
    if not (marked.contains("长") or marked.contains("2020")) { expect found == marked }
    expect found.ends_with("三。|</p>") and offsets(marked).has_all(offsets(found))
  }
}

// Returns some sentences with this many straight double quotes, in any of their forms.
fn with_straight_quotes(edit rng: Rng, count: Size, starts_inside: Bool) -> Text {
  var text = ""
  for i in 0..count {
    is_closer = starts_inside == (i % 2 == 0)
    text.add(if is_closer { pick(edit rng, ["好。", "长12", "好"]) } else { "说" })
    text.add(spelled(edit rng, pick(edit rng, [`"`, "\u{ff02}"])))
    text.add(pick(edit rng, ["二。", "二。三……", "二“三。”", "<i>二。</i>三"]))
  }

  text
}

test "a paragraph that ends inside a straight quotation has no stop after its first such quote" (
  seed: u32,
) {
  var rng = random.new(seed)
  first = with_straight_quotes(edit rng, 1 + 2 * rng.below(3), starts_inside: false)
  second = with_straight_quotes(edit rng, 2 + 2 * rng.below(2), starts_inside: true)
  expect_stops(`<p>"零。"|</p><p>一。|说'一。'|` + first + "</p><p>四。|</p>")
  expect_stops("<p>一。|{first}</p><p>四。{second}</p>")
  expect_stops(`<p>一。|` + first + `</p><p>"四。"|五。|说"六。"|</p>`)
}

// Returns where each | is, in the text without them.
fn offsets(marked: Str) -> Set<Int> {
  var found = Set<Int>(), at = 0
  for piece in marked.split('|') {
    at += piece.size
    found.add(at)
  }

  found
}

test "a sentence keeps the note references that follow it" {
  note = "<note id='a'><p>「注。再注。</p></note>"
  expect_stops("一。<noteref to='a'/> <sup><noteref to='a'>[注。]</noteref>|</sup>二。|{note}")
  expect_stops("「一。<noteref to='a'/>{note}」<noteref to='a'/>|二")
  expect_stops("<p>一。|</p><p><noteref to='a'/>二。|</p>{note}")
}
