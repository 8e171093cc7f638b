// Writes the table that the command prints, with a line for each store.
import ./cutting { Cut }

pub fn table_of(cuts: [Cut]) -> Text {
  shows_size = cuts.any(cut => cut.store.percent is not none)
  var lines = if shows_size { "store\tcount\tlimit\tbook\n" } else { "store\tcount\tlimit\n" }
  for cut in cuts {
    limit = cut.limit().map(n => "{n}") else "-"
    lines.add("{cut.store.name}\t{cut.count()}\t{limit}")
    if shows_size { lines.add("\t{cut.book_size()}") }
    lines.add("\n")
  }

  lines
}
