// Finds where the tags and entities in a text start, and checks its UTF-8, 64 bytes at a time.
import masks
import ./blocks { block_size }
import ./problems { Doubt }
import ./utf8

// A text has to start and end with this many spaces.
pub const padding = 2 * block_size

// A block is read with enough after it to see a </ruby> that starts in its last lane.
const view_size = block_size + 6

// Holds lists that are used again for each text.
pub type Finder { blocks: List<MarkedBlock> = [], offsets: List<Size> = [], count: Size = 0 }

data MarkedBlock { at: Size = 0, markup: u64 = 0 }

pub fn Finder.new() -> Finder { Finder {} }

// Returns the offsets that the last search found, in order.
pub fn Finder.found(self) -> [Size] { @offsets[..@count] }

// Finds every `<` and `&`.
pub simd fn Finder.find_all(edit self, text: [u8]) { @find(text, view => markup_in(view)) }

// Finds all but those of <ruby>, <rt> and their end tags. Returns false, and the result is no use,
// unless those make whole rubies that hold no markup but their guides. It doesn't know comments, so
// it may be wrong from the first one that holds a tag.
pub simd fn Finder.find_outside_rubies(edit self, text: [u8]) -> Bool {
  var rubies = Elements {}, guides = Elements {}, irregular: u64 = 0
  @find(text, view => {
    brackets = has(view, 0, '<')
    end_tags = brackets & has(view, 1, '/')
    r = has(view, 2, 'r')
    ruby = r & has(view, 3, 'u') & has(view, 4, 'b') & has(view, 5, 'y') & has(view, 6, '>')
    rt = r & has(view, 3, 't') & has(view, 4, '>')
    known = rubies.follow(brackets, end_tags, ruby, edit irregular)
      | guides.follow(brackets, end_tags, rt, edit irregular)

    others = (brackets ^ known) | has(view, 0, '&')
    irregular |= (guides.inside & ~rubies.inside) | (others & rubies.inside)
    others
  })

  irregular == 0 and rubies.inside >> 63 == 0
}

// Follows the elements of one name from block to block. Both masks are the latest block's.
type Elements { names: u64 = 0, inside: u64 = 0 }

// Returns the next block's tags that have this name, and marks any that's out of turn as irregular.
// A bit of `names` says that the name starts two bytes later.
inline fn Elements.follow(
  edit self,
  brackets: u64,
  end_tags: u64,
  names: u64,
  edit irregular: u64,
) -> u64 {
  starts = brackets & ((names <<% 1) | (@names >> 63))
  ends = end_tags & names
  @names = names

  // The borrow sets every bit from a start tag up to the next end tag.
  @inside = ends -% starts -% (@inside >> 63)
  irregular |= (@inside ^ starts) & (starts | ends)
  starts | ends
}

inline fn Finder.find(edit self, text: [u8], wanted_in: fn([u8]) -> u64) {
  @blocks.grow_to(text.size / block_size, MarkedBlock {})
  edit marked = @blocks[..]
  var faults = [u8(0); block_size], count: Size = 0
  for at in 0..=text.size - view_size by block_size {
    view = text[at..at + view_size]
    for k in 0..block_size {
      faults[k] |= utf8.faults(view[k], view[k + 1], view[k + 2], view[k + 3])
    }

    // A branch here would be hard to predict, so a block with no markup is written over instead.
    markup = wanted_in(view)
    marked[count] = MarkedBlock { at, markup }
    count += Int(markup != 0)
  }

  if masks.bitmask_x64(k => faults[k] != 0) != 0 { fail Doubt {} }
  @count = list_offsets(@blocks[..count], edit @offsets)
}

// Returns how many there are. To save branches, it writes them in fours, and so may write more.
inline fn list_offsets(marked: [MarkedBlock], edit offsets: List<Size>) -> Size {
  var count: Size = 0
  for block in marked {
    if offsets.size < count + block_size { offsets.grow_to(2 * count + block_size, 0) }
    var markup = block.markup, next = count
    count += markup.count_ones()
    while markup != 0 {
      edit four = offsets[next..next + 4]
      for k in 0..4 {
        four[k] = block.at + masks.first_set_bit(markup)
        markup = masks.clear_first_set_bit(markup)
      }

      next += 4
    }
  }

  count
}

inline fn markup_in(view: [u8]) -> u64 { has(view, 0, '<') | has(view, 0, '&') }

inline fn has(view: [u8], offset: Size, byte: u8) -> u64 {
  require offset + block_size <= view.size

  masks.bitmask_x64(k => view[k + offset] == byte)
}
