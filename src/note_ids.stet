// Holds the ids of a book's notes, or of its references, exactly and in little space. Notes are
// mostly numbered in order, so ids such as n11, n12 and n13 are kept as one run.
import ./problems { Doubt }

// An id is a stem and up to three digits. Its serial numbers those digits: 0 if there are none,
// then 0 to 9, then 00 to 99, and then 000 to 999.
type Serial = u16

// The first serial that has each count of digits.
const first_serials: [Serial; 5] = [0, 1, 11, 111, 1111]

data Id { stem: [u8], serial: Serial }

fn digit_count(id: [u8]) -> Size {
  var count: Size = 0
  while count < min(id.size, 3) and id[id.size - 1 - count].is_digit() { count += 1 }
  count
}

fn split(id: [u8]) -> Id {
  digits = id.last_items(digit_count(id))
  var number = 0
  for digit in digits { number = 10 * number + digit - '0' }
  Id { stem: id[..id.size - digits.size], serial: u16(first_serials[digits.size] + number) }
}

// Returns how many ids may follow this one in its run without needing another digit.
pub fn room_after(id: [u8]) -> Size { first_serials[digit_count(id) + 1] - 1 - split(id).serial }

// Shorter stems come first, so that notes which are numbered in order need no sorting.
inline fn Id.is_before(self, other: Id) -> Bool {
  if @stem.size != other.stem.size { return @stem.size < other.stem.size }
  for i, byte in @stem {
    if byte != other.stem[i] { return byte < other.stem[i] }
  }

  @serial < other.serial
}

// The ids that have one stem and the serials from `first` to `last`. They came one after another,
// starting with the tag at `at`.
pub type Run { pub readonly at: Size, stem: u32, first: Serial, last: Serial }
  claim @first <= @last

pub fn Run.size(self) -> Size { Int(@last) - @first + 1 }

// Stem i is the bytes from stem_starts[i] to stem_starts[i + 1].
pub type Ids { runs: List<Run> = [], stem_bytes: List<u8> = [], stem_starts: List<Size> = [0] }
  claim @stem_starts.last() == @stem_bytes.size
  claim every i in 1..@stem_starts.size {
    @stem_starts[i - 1] <= @stem_starts[i] <= @stem_bytes.size
  }
  claim every run in @runs { run.stem + 1 < @stem_starts.size }

pub fn Ids.new() -> Ids { Ids {} }

pub fn Ids.is_empty(self) -> Bool { @runs.is_empty() }

inline fn Ids.stem(self, run: Run) -> [u8] {
  @stem_bytes[@stem_starts[run.stem]..@stem_starts[Int(run.stem) + 1]]
}

inline fn Ids.first(self, run: Run) -> Id { Id { stem: @stem(run), serial: run.first } }

inline fn Ids.last(self, run: Run) -> Id { Id { stem: @stem(run), serial: run.last } }

pub fn Ids.add(edit self, id: [u8], at: Size) {
  next = split(id)
  if @runs.last() is some(run) and run.last + 1 == next.serial and @stem(run) == next.stem {
    @add_next()
  } else {
    @add_run(next, next.serial, at)
  }
}

// Adds the id that's numbered one higher than the last, which has to have room after it.
pub inline fn Ids.add_next(edit self) { @runs[@runs.size - 1].last += 1 }

// It joins no runs, since those that have been sorted needn't be neighbors in the book.
pub fn Ids.add_all(edit self, later: Ids) {
  for run in later.runs { @add_run(later.first(run), run.last, run.at) }
}

fn Ids.add_run(edit self, first: Id, last: Serial, at: Size) {
  proved require first.serial <= last

  if not (@runs.last() is some(latest) and @stem(latest) == first.stem) {
    @stem_bytes.extend(first.stem)
    @stem_starts.push(@stem_bytes.size)
  }

  @runs.push(Run { at, stem: u32(@stem_starts.size - 2), first: first.serial, last })
}

// The ids of some notes, sorted, and each there only once.
pub type Index { pub readonly ids: Ids }

// Fails if an id is repeated.
pub fn Index.new(take ids: Ids) -> Index {
  if not ids.is_rising() {
    var runs = replace(edit ids.runs, [])
    runs.sort_with((a, b) => ids.first(a).is_before(ids.first(b)))
    ids.runs = runs
    if not ids.is_rising() { fail Doubt {} }
  }

  Index { ids }
}

fn Ids.is_rising(self) -> Bool {
  for i in 1..@runs.size {
    if not @last(@runs[i - 1]).is_before(@first(@runs[i])) { return false }
  }

  true
}

// Returns the run that has this id.
pub fn Index.find(self, id: [u8]) -> Run? { @ids.runs[try @position(split(id), 0)] }

// Tries the run at `guess` before it searches.
fn Index.position(self, id: Id, guess: Size) -> Size? {
  if @has_at(guess, id) { return guess }
  position = @ids.runs.partition_point(run => @ids.last(run).is_before(id))
  if @has_at(position, id) { position } else { none }
}

inline fn Index.has_at(self, position: Size, id: Id) -> Bool {
  @ids.runs.get(position) is some(run)
    and run.first <= id.serial <= run.last
    and @ids.stem(run) == id.stem
}

// Returns the references that may lead to none of these notes. It's empty just if they all do.
pub fn Index.unresolved(self, references: Ids) -> Ids {
  var left = Ids(), guess: Size = 0
  for run in references.runs {
    var next = references.first(run)
    while next.serial <= run.last and @position(next, guess) is some(position) {
      next.serial = @ids.runs[position].last + 1
      guess = position + 1
    }

    if next.serial <= run.last { left.add_run(next, run.last, run.at) }
  }

  left
}
