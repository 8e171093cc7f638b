fn entry(name: Str, limit: Int = 9) -> Text {
  "\{\"name\":\"{name}\",\"limit\":{limit},\"punctuation\":true,\"notes\":false,\"guides\":false}"
}

fn refusal(source: Str) -> Text {
  _ = parse(source) catch e { return e.message }
  "accepted"
}

test "stores are read in order" {
  stores = parse("[{entry("豆瓣", 300)},{entry("kindle-cn_2")}]")
  expect stores.map(store => "{store.name} {store.limit}") == ["豆瓣 300", "kindle-cn_2 9"]
  expect stores[0].policy() == Policy { punctuation: true, notes: false, guides: false }
}

test "a name can't choose another file" {
  name = each("", "..", "a/b", "a b", "a\\n")
  expect refusal("[{entry(name)}]").contains("must be made of letters")
}

test "a mistake in a policy is refused" {
  expect refusal("[]") == "it lists no store"
  expect refusal("[{entry("a")},{entry("A")}]") == "A is listed twice"
  expect refusal("[{entry("a", -1)}]").contains("limit")
  expect refusal("[{entry("a").replace("notes", "footnotes")}]").contains("isn't allowed")
  expect refusal("[{entry("a").replace(`"notes":false,`, "")}]").contains("notes")
}
