fn ids_of(names: [Text]) -> Ids {
  var ids = Ids()
  for at, name in names { ids.add(name, at) }
  ids
}

test "notes that are numbered in order take few runs, and no sorting" {
  ids = ids_of(List.filled_by(12_000, i => "n{i}"))
  expect ids.runs.size == 14 and ids.is_rising()
  expect Index(ids).find("n2345") is some(run) and (run.at, run.size()) == (2000, 1000)
}

test "notes that came out of order stay in separate runs" {
  var ids = Ids()
  ids.add_all(Index(ids_of(["2", "1"])).ids)
  expect Index(ids).find("2") is some(run) and (run.at, run.size()) == (0, 1)
}

test room_after {
  "n"     => 0
  "n7"    => 2
  "n07"   => 92
  "n1999" => 0
  "2000"  => 999
}

// These are few, so that they often meet, and they lie around the places where runs have to end.
fn name_of(n: u8) -> Text {
  digits = [
    "", "0", "1", "8", "9", "00", "01", "09", "10", "99", "000", "100", "999", "1000", "1001",
    "0999",
  ]
  "{["n", "n1", "", "注"][n / 16 % 4]}{digits[n % 16]}"
}

// Each pair gives a first name, and how many follow it.
fn names_of(stretches: [(u8, u8)]) -> List<Text> {
  stretches.flat_map(
    ((first, count)) => List.filled_by(count % 4 + 1, i => name_of(first +% u8(i)))
  )
}

test "an index agrees with a set" (notes: List<(u8, u8)>, references: List<(u8, u8)>) {
  names = names_of(notes)
  different = Set.of(names)
  if different.size < names.size { expect Index(ids_of(names)) fails Doubt {} }

  index = Index(ids_of(different.keys()))
  for at, name in different.keys() {
    expect index.find(name) is some(run) and run.at <= at < run.at + run.size()
  }

  expect index.unresolved(ids_of(names)).is_empty()
  for stretch in references {
    targets = names_of([stretch])
    expect index.unresolved(ids_of(targets)).is_empty() == targets.all(name => different.has(name))
  }
}
