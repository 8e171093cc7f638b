// Finds where the tags and entities in a text start, 64 bytes at a time. It also checks that the
// text is UTF-8, and has no character that XML forbids.
import masks
import ./blocks { block_size }
import ./forbidden
import ./problems { Doubt }
import ./utf8

// A text has to start and end with this many spaces.
pub const padding = 2 * block_size

// A block is read with enough after it to see a </ruby> that starts in its last lane.
const view_size = block_size + 6

// Holds lists that are used again for each text.
pub type Finder { blocks: List<MarkedBlock> = [], offsets: List<Int> = [], count: Size = 0 }

data MarkedBlock { at: Size = 0, markup: u64 = 0 }

pub fn Finder.new() -> Finder { Finder {} }

// Returns the offsets that the last search found, in order.
pub fn Finder.found(self) -> [Int] { @offsets[..@count] }

// Finds every `<` and `&`.
pub simd fn Finder.find_all(edit self, text: [u8]) {
  @find(text, view => masks.bitmask_x64(k => (view[k] == '<') | (view[k] == '&')))
}

// Finds all but those of <ruby>, <rt> and their end tags. Returns false, and the result is no use,
// unless those make whole rubies that hold no markup but their guides. It doesn't know comments, so
// it may be wrong from the first one that holds a tag.
pub simd fn Finder.find_outside_rubies(edit self, text: [u8]) -> Bool {
  var rubies = Elements {}, guides = Elements {}, irregular: u64 = 0
  @find(text, view => {
    brackets = masks.bitmask_x64(k => view[k] == '<')
    end_tags = masks.bitmask_x64(k => (view[k] == '<') & (view[k + 1] == '/'))
    (ruby_starts, ruby_ends) = rubies.follow(brackets, end_tags, masks.bitmask_x64(k => {
      (view[k + 2] == 'r')
        & (view[k + 3] == 'u')
        & (view[k + 4] == 'b')
        & (view[k + 5] == 'y')
        & (view[k + 6] == '>')
    }))

    (guide_starts, guide_ends) = guides.follow(brackets, end_tags, masks.bitmask_x64(k => {
      (view[k + 2] == 'r') & (view[k + 3] == 't') & (view[k + 4] == '>')
    }))

    // Of all the markup, just these tags may be marked as inside. One that's out of turn breaks
    // that.
    markup = brackets | masks.bitmask_x64(k => view[k] == '&')
    in_rubies = ruby_starts | guide_starts | guide_ends
    irregular |= markup & ((rubies.inside ^ in_rubies) | (guides.inside ^ guide_starts))
    markup ^ in_rubies ^ ruby_ends
  })

  irregular == 0 and rubies.borrow == 0
}

// Follows the elements of one name from block to block. The last two fields are each one bit.
type Elements { inside: u64 = 0, borrow: u64 = 0, carried_name: u64 = 0 }

// Returns the next block's start tags and end tags. A bit of `names` says that the name and a `>`
// come two bytes later.
inline fn Elements.follow(edit self, brackets: u64, end_tags: u64, names: u64) -> (u64, u64) {
  starts = brackets & ((names <<% 1) +% @carried_name)
  ends = end_tags & names
  @carried_name = names >> 63

  // The borrow sets every bit from a start tag up to the next end tag.
  @inside = ends -% starts -% @borrow
  @borrow = @inside >> 63
  (starts, ends)
}

inline fn Finder.find(edit self, text: [u8], wanted_in: fn([u8]) -> u64) {
  @blocks.grow_to(text.size / block_size, MarkedBlock {})
  edit marked = @blocks[..]
  var faults = [u8(0); block_size], count: Size = 0, at: Size = 0
  last_at = text.size - view_size
  while at <= last_at {
    view = text[at..at + view_size]
    for k in 0..block_size {
      faults[k] |= utf8.faults(view[k], view[k + 1], view[k + 2], view[k + 3])
      faults[k] |= u8(forbidden.starts(view[k], view[k + 1], view[k + 2]))
    }

    // A branch here would be hard to predict, so a block with no markup is written over instead.
    markup = wanted_in(view)
    marked[count] = MarkedBlock { at, markup }
    count += Int(markup != 0)
    at += block_size
  }

  if masks.bitmask_x64(k => faults[k] != 0) != 0 { fail Doubt {} }
  @count = list_offsets(@blocks[..count], edit @offsets)
}

// Returns how many there are. To save branches, it writes them in fours, and so may write more.
inline fn list_offsets(marked: [MarkedBlock], edit offsets: List<Int>) -> Size {
  var count: Size = 0
  for block in marked {
    if offsets.size < count + block_size { offsets.grow_to(2 * count + block_size, 0) }
    var markup = block.markup, next = count
    count += markup.count_ones()
    while markup != 0 {
      edit four = offsets[next..next + 4]
      for k in 0..4 {
        four[k] = block.at + masks.first_set_bit(markup)
        markup = masks.clear_first_set_bit(markup)
      }

      next += 4
    }
  }

  count
}
