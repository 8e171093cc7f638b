// Says what the first tag is, and what follows it.
fn first_tag(source: Str) -> Text {
  tag = read_tag(source, 0) catch e { return e.problem.name }
  match tag {
    :start(start) => {
      kind = if start.is_self_closing { "empty" } else { "start" }
      "{kind} {start.name.utf8_lossy()}, {source[start.end..]}"
    }
    :end(name, end) => "end {name.utf8_lossy()}, {source[end..]}"
    :remark(end) => "remark, {source[end..]}"
  }
}

test first_tag {
  "<p>书"                             => "start p, 书"
  "<章 号='1'\n>书"                   => "start 章, 书"
  `<img alt="好。>" src = 'a"/' />书` => "empty img, 书"
  "</h1 >书"                          => "end h1, 书"
  "<!--> <p>。-->书"                  => "remark, 书"
  "<?xml version='1.0'?>书"           => "remark, 书"
  "<!DOCTYPE book>书"                 => "remark, 书"
  "<!DOCTYPE book [<!ENTITY a 'b'>]>" => "unsupported_markup"
  "<![CDATA[书]]>"                    => "unsupported_markup"
}

test "a malformed tag is refused" {
  source = each(
    "<",
    "<>",
    "< p>",
    "<3>",
    "<p",
    "<p/",
    "<p a>",
    "<p a=1>",
    "<p a='1>",
    "<p a='1'b='2'>",
    "<p a='<'>",
    "</",
    "</>",
    "</p a='1'>",
    "<!-- a",
    "<?a>",
  )
  expect first_tag(source) == "malformed_tag"
}

test "an attribute is found by its whole name" {
  :start(tag) =
    read_tag(`<note xml:id="a" title="id='b'" id='注1'>`, 0) else panic("it's a start tag")
  expect tag.attribute("id") == "注1".bytes
  expect tag.attribute("to") is none
}

test read_entity {
  "a&amp;b", 1   => ('&', 6)
  "&quot;", 0    => ('"', 6)
  "&#x3002;", 0  => ('。', 8)
  "&#134071;", 0 => ('𠮷', 9)
}

test "an entity that names no character is refused" {
  source =
    each("&", "& ", "&amp", "&nbsp;", "&#;", "&#xd800;", "&#x110000;", "&#99999999999999999999;")
  expect read_entity(source, 0) fails InvalidBook { problem: :unknown_entity, at: 0 }
}
