import ./plain_reader

fn entry(name: Str, limit: Int = 9) -> Text {
  "\{\"name\":\"{name}\",\"limit\":{limit},\"punctuation\":true,\"notes\":false,\"guides\":false}"
}

fn refusal(source: Str) -> Text {
  _ = parse(source) catch e { return e.message }
  "accepted"
}

test "stores are read in order" {
  stores = parse("[{entry("豆瓣", 300)},{entry("kindle-cn_2")}]")
  expect stores.map(store => store.name) == ["豆瓣", "kindle-cn_2"]
  expect stores[0].limit == 300 and stores[1].limit == 9
  expect stores[0].policy() == Policy { punctuation: true, notes: false, guides: false }
}

test "a name can't choose another file" {
  name = each("", "..", "a/b", "a b", "a\\n")
  expect refusal("[{entry(name)}]").contains("must be made of letters")
}

test "a mistake in a policy is refused" {
  expect refusal("[]") == "it lists no store"
  expect refusal("[{entry("a")},{entry("A")}]") == "A is listed twice"
  expect refusal("[{entry("a", -1)}]").contains("limit")
  expect refusal("[{entry("a").replace("notes", "footnotes")}]").contains("isn't allowed")
  expect refusal("[{entry("a").replace(`"notes":false,`, "")}]").contains("notes")
}

fn list_with(terms: Str) -> Text { "[{entry("a").replace(`"limit":9,`, terms)}]" }

test "a store needs a term, and any one will do" {
  expect refusal(list_with("")).contains("a store needs a limit")
  expect refusal(list_with(each(`"limit":0,`, `"percent":1,`, `"percent":100,`, `"chapters":1,`)))
    == "accepted"
}

test "a term that's negative or no whole number is refused, even beside a sound one" {
  value = each("null", "-1", "1.5", `"10"`, "true", "[]")
  expect refusal(list_with("\"percent\":9,\"limit\":{value},")).contains("limit")
  expect refusal(list_with("\"limit\":9,\"percent\":{value},")).contains("percent")
  expect refusal(list_with("\"limit\":9,\"chapters\":{value},")).contains("chapters")
}

expect refusal(list_with(`"percent":0,`)).contains("percent")
expect refusal(list_with(`"percent":101,`)).contains("percent")
expect refusal(list_with(`"chapters":0,`)).contains("chapters")

test "a closing line that isn't a line of text is refused by name" {
  value =
    each("null", "1", "true", `["完"]`, `{"typed":"完"}`, `""`, `"完\t"`, `"完\u0085"`, `"\ud800"`)
  expect refusal(list_with("\"limit\":9,\"closing\":{value},")).contains("closing")
}

test "a closing line with a character that XML forbids is refused by name, escaped or not" {
  for code in 0..0x1_0000 {
    character = Char.of(u32(code)) else continue
    if plain_reader.xml_allows(code) { continue }
    for written in ["\\u{code.hex(4)}", "{character}", "{character}完{character}"] {
      expect refusal(list_with("\"limit\":9,\"closing\":\"完{written}\",")).contains("closing")
    }
  }
}

// With a raw tab in a string, the file isn't JSON at all.
expect refusal(list_with("\"limit\":9,\"closing\":\"完\t\","))
  == "must be JSON, but has a syntax error at byte 37"
