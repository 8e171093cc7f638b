import ./note_ids { Index }

// Says what a survey makes of the content of a <b>, when it's all in one window.
fn verdict(content: Str) -> Text {
  margin = " ".repeat(padding)
  source = "{content}</b>"
  text = margin + source + margin
  var survey = Survey {}, finder = Finder()
  {
    end = survey.read(Window { text, origin: -padding }, edit finder)
    if end < source.size { return "unfinished at {end}" }
    if survey.nesting.root_end("b") < source.size { return "doubt" }
    if Index(survey.notes.ids).unresolved(survey.references.ids).is_empty() {
      "sound"
    } else {
      "unresolved"
    }
  } catch _ {
    "doubt"
  }
}

test verdict {
  "<p>一</p>\n<p>二&amp;<img alt='&'/></p>" => "sound"
  "<i>一</p><p>二</i>"                      => "doubt"
  "<ruby>汉<rt>hàn</rt></ruby>"             => "sound"
  "R&D"                                     => "doubt"
  "<note>甲</note>"                         => "doubt"
  "一<!-- <p>"                              => "unfinished at 3"
  "<![CDATA[书]]>"                          => "doubt"
}

test "a ruby's tags in a comment neither open nor close one" {
  dense = "<ruby>汉<rt>hàn</rt></ruby>".repeat(9)
  expect verdict("{dense}<!-- <ruby> --></ruby>") == "doubt"
  expect verdict("{dense}<ruby><!-- </ruby> -->") == "doubt"
  expect verdict("{dense}<!-- <ruby> -->{dense}<!-- </ruby> -->") == "sound"
}

fn numbered(pattern: Str, first: Int, last: Int) -> Text {
  List.filled_by(last - first + 1, i => pattern.replace("#", "{first + i}")).join("")
}

test "numbered notes are followed past each new digit" {
  reference =
    each("<noteref to='n#'/>", "<noteref to='n#' n='1'>注</noteref>", "<noteref a='&' to='n#'/>")
  note = each("<note id='n#'>甲</note>", "<note id='n#'/>", "<note id='n#'><p>甲</p></note>")
  notes = numbered(note, 1, 1002)
  expect verdict(numbered(reference, 1, 1002) + notes) == "sound"
  expect verdict(numbered(reference, 1, 1003) + notes) == "unresolved"
  expect verdict(notes + numbered(note, 57, 57)) == "doubt"
  expect verdict("{notes}<ruby>{numbered(note, 1003, 1003)}</ruby>") == "doubt"
}

expect verdict("<note id='1'/><note id='2'/></note><p></p>") == "doubt"
