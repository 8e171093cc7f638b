// Finds where the chapters end. A chapter is a <chapter> element that isn't the root, and isn't
// inside another chapter or a note. Its methods are given the tags of all elements but the root.

pub type Chapters {
  pub readonly ends: List<Size> = [],  // These are the offsets after their end tags.
  pub readonly depth: Size = 0,        // This many <chapter> elements are open.
}

pub spec fn depth_in(open: [List<u8>]) -> Int {
  if open.is_empty() { 0 } else { open[1..].count(name => name == "chapter".bytes) }
}

pub fn Chapters.new() -> Chapters { Chapters {} }

pub inline fn Chapters.open(edit self, name: [u8]) {
  if name == "chapter".bytes { @depth += 1 }
}

pub inline fn Chapters.close(edit self, name: [u8], end: Size, is_in_note: Bool) {
  if name != "chapter".bytes { return }
  @depth -= 1
  if @depth == 0 and not is_in_note { @ends.push(end) }
}
