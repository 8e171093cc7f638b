// Shows offsets as marks in a text, so that a test can write the places that it expects.

// Puts the mark at each offset. The offsets are in order.
pub fn with_marks(source: Str, mark: Str, offsets: [Size]) -> Text {
  var marked: Text = copy source
  for at in reverse offsets { marked.insert(at, mark) }
  marked
}
