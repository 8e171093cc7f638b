// Collects the ids of the notes, or of the references. The next such tag is nearly always the same
// as the last but for a number that's one higher, and then one vector compare reads it.
import masks
import ./blocks { block_size }
import ./note_ids { Ids }

pub type Series {
  pub ids: Ids = Ids(),
  expected: [u8; block_size] = [0; block_size],
  tag_size: Size = 0,
  pub readonly has_content: Bool = false,  // The expected tag doesn't close itself.
  last_digit: Size = 0,
  room: Size = 0,  // This many more tags can be foreseen.
}

pub fn Series.new() -> Series { Series {} }

// Adds the id that ends at `id_end` in a start tag. `at` is the tag's offset in the book.
pub fn Series.add(edit self, tag: [u8], id: [u8], id_end: Size, at: Size) {
  @ids.add(id, at)

  // A tag that's foreseen is taken to hold no other markup.
  @room = if tag.size <= block_size and not tag.has('&') { note_ids.room_after(id) } else { 0 }
  if @room == 0 { return }

  @expected[..tag.size].copy_from(tag)
  @tag_size = tag.size
  @has_content = not tag.ends_with("/>")
  @last_digit = id_end - 1
  @count_up()
}

// Adds the id of the tag at `at`, if it's the tag that was expected.
pub inline fn Series.add_if_expected(edit self, text: [u8], at: Size) -> Bool {
  block = text[at..at + block_size]
  differences = masks.bitmask_x64(k => block[k] != @expected[k])
  if @room == 0 or masks.first_set_bit(differences) < @tag_size { return false }

  @ids.add_next()
  @room -= 1
  if @room > 0 { @count_up() }
  true
}

inline fn Series.count_up(edit self) {
  var digit = @last_digit
  while @expected[digit] == '9' {
    @expected[digit] = '0'
    digit -= 1
  }

  @expected[digit] += 1
}
