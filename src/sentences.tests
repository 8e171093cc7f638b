import ./scanner

// Removes each | from the content, and expects a stop at exactly the places where one was.
fn expect_stops(marked: Str) {
  var source = "<book>{marked.replace("|", "")}</book>"
  stops = scanner.scan(source).stops.map(stop => stop.at)
  for at in reverse stops { source.insert(at, "|") }
  expect source == "<book>{marked}</book>"
}

test "a sentence ends at its last full-width ending" {
  expect_stops("一。|二！|三？！| 四，五；六")
  expect_stops("一&#x3002;|No. 3.14? 好！，他说。|")
}

test "tags and comments neither end a sentence nor break its ending" {
  expect_stops("<h1>题</h1><p title='一。'>二<!--。--><b>？</b><i>！|</i></p>")
}

test "an ellipsis stays with an ending, and by itself only ends a paragraph" {
  expect_stops("<p>我……不！……|他走了……|</p><p>好。|</p><p>……嗯</p>")
}

test "no stop parts a character from its guide" {
  expect_stops("一。|<ruby>二<rt>èr</rt></ruby>。|")
  expect_stops("<ruby>好。<rt>hǎo</rt></ruby>|再")
  expect_stops("<ruby>好。再<rt>hǎo。zài。</rt></ruby>见。|")
  expect_stops("一。|<ruby><img/><rt>èr</rt></ruby>三")
}
