// Collects the notes and the references to them, and works out which notes each sample needs.
part proofs/notes

import ./counts { Passage, Policy, Tally, counts_all }
import ./problems { InvalidBook }
import ./reading { count_to, place_at }
import ./sentences { Stop }

// The element is the book's bytes from `start` to `end`.
pub type Note {
  pub readonly start: Size,
  pub readonly end: Size,
  pub readonly passage: Passage,
  references: List<Reference>,
  needed_at: Size? = none,  // This is the body's first reference that leads here.
}

pub fn Note.is_needed_by(self, stop: Stop) -> Bool { @needed_at is some(at) and at < stop.at }

pub spec fn Note.is_needed_before(self, end: Int) -> Bool { @needed_at is some(at) and at < end }

// This is what the notes that are needed before `end` count between them.
pub spec fn needed_count(notes: [Note], end: Int, policy: Policy) -> Int {
  notes.sum(note => if note.is_needed_before(end) { note.passage.count(policy) } else { 0 })
}

pub spec fn Note.count(self, policy: Policy) -> Int {
  if policy.notes { @passage.count(policy) } else { 0 }
}

pub spec fn total_count(notes: [Note], policy: Policy) -> Int {
  notes.sum(note => note.count(policy))
}

pub spec fn count_before(notes: [Note], at: Int, policy: Policy) -> Int {
  notes.sum(note => if note.start < at { note.count(policy) } else { 0 })
}

// Says that from `start` to `at`, the plain reader finds just this passage of a note.
pub spec fn is_start_of_note(text: [u8], start: Int, at: Int, passage: Passage) -> Bool {
  0 <= start < at <= text.size
    and text[start] == '<'
    and place_at(text, start).allows_cut()
    and reading.stays_inside(text, start, at)
    and every policy: Policy {
      count_to(text, at, policy)
        == count_to(text, start, policy) + if policy.notes { passage.count(policy) } else { 0 }
    }
}

pub spec fn is_note(text: [u8], start: Int, end: Int, passage: Passage) -> Bool {
  opaque

  is_start_of_note(text, start, end, passage)
    and text[end - 1] == '>'
    and place_at(text, end) == place_at(text, start)
}

// Says that the text has these notes, in order, before `end`.
pub spec fn are_in(notes: [Note], text: [u8], end: Int) -> Bool {
  every j, note in notes {
    note.start < note.end <= end
      and is_note(text, note.start, note.end, note.passage)
      and every i in 0..j { notes[i].end <= note.start }
  }
}

type Reference { id: List<u8>, at: Size }

pub type Notes {
  pub readonly notes: List<Note> = [],
  index_by_id: Map<List<u8>, Size> = Map(),
  body_references: List<Reference> = [],
  open_note_references: List<Reference> = [],
}
  claim every j, later in @body_references {
    every i in 0..j { @body_references[i].at <= later.at }
  }

spec fn Notes.leads_into(self, reference: Reference, kept: [Bool]) -> Bool {
  @index_by_id.get(reference.id) is some(index) and kept.get(index) == true
}

// Says that no reference dangles in a sample that ends at `end`, and has the notes that are `kept`.
spec fn Notes.is_enough(self, kept: [Bool], end: Int) -> Bool {
  (every reference in @body_references {
    if reference.at < end { @leads_into(reference, kept) }
  }) and @is_closed(kept)
}

spec fn Notes.is_closed(self, kept: [Bool]) -> Bool {
  every i, note in @notes {
    if kept.get(i) == true {
      every inner in note.references { @leads_into(inner, kept) }
    }
  }
}

pub spec fn Notes.has_no_reference_after(self, at: Int) -> Bool {
  every reference in @body_references { reference.at <= at }
}

// Says that the only change is to mark some notes that weren't needed.
pub spec fn only_marks(before: [Note], after: [Note]) -> Bool {
  after.size == before.size and every i, note in after {
    note == Note { ..before[i], needed_at: before[i].needed_at else note.needed_at }
  }
}

pub spec fn differ_only_in_notes(before: [Stop], after: [Stop]) -> Bool {
  after.size == before.size and every i, stop in after {
    stop == Stop { ..before[i], tally: Tally { ..before[i].tally, notes: stop.tally.notes } }
  }
}

pub spec fn notes_never_fall(stops: [Stop]) -> Bool {
  every i in 1..stops.size { stops[i - 1].tally.notes.is_within(stops[i].tally.notes) }
}

pub spec fn Notes.is_unmarked(self) -> Bool {
  every note in @notes { note.needed_at is none }
}

pub fn Notes.new() -> Notes { Notes {} }

pub fn Notes.add_reference(edit self, id: [u8], at: Size, is_in_note: Bool) {
  proved require @has_no_reference_after(at)

  edit references = if is_in_note { @open_note_references } else { @body_references }
  references.push(Reference { id, at })
}

pub fn Notes.open(edit self, id: [u8], at: Size) {
  if @index_by_id.has(id) { fail InvalidBook { problem: :repeated_note, at } }
  @index_by_id[id] = @notes.size
}

pub fn Notes.close(edit self, start: Size, end: Size, passage: Passage) {
  @notes.push(Note { start, end, passage, references: replace(edit @open_note_references, []) })
}

pub fn Notes.has(self, id: [u8]) -> Bool { @index_by_id.has(id) }

// Adds up all the notes, whether or not anything refers to them.
pub fn Notes.total(self) -> Passage {
  proved require fit_in_a_text(@notes)
  claim never panics
  claim every policy: Policy {
    total_count(@notes, policy) == if policy.notes { result.count(policy) } else { 0 }
  }

  var total = Passage {}
  for done, note in @notes {
    invariant every policy: Policy {
      total_count(@notes[..done], policy) == if policy.notes { total.count(policy) } else { 0 }
    }

    total.add(note.passage)
  }

  total
}

// Returns the ids that haven't come yet, of those that a note or the body before `end` refers to.
pub fn Notes.missing(self, end: Size) -> List<List<u8>> {
  var ids = List<List<u8>>()
  for reference in @body_references {
    if reference.at < end and not @has(reference.id) { ids.push(reference.id) }
  }

  for note in @notes {
    for reference in note.references {
      if not @has(reference.id) { ids.push(reference.id) }
    }
  }

  ids
}

pub fn Notes.forget_references_from(edit self, at: Size) {
  // A sample that ends by then still needs the same notes.
  claim every end in 0..at + 1 {
    every kept: List<Bool> { @is_enough(kept, end) == (old self).is_enough(kept, end) }
  }

  @body_references.retain(reference => reference.at < at)
}

// Gives each stop the counts of the notes that it needs. Returns all the notes, in the book's
// order.
pub fn Notes.resolve(take self, edit stops: [Stop]) -> List<Note> {
  proved require @is_unmarked(), fit_in_a_text(@notes)
  proved require every j, later in stops {
    every i in 0..j { stops[i].at <= later.at }
  }

  claim never panics

  // Wherever a sample ends, its notes leave no reference dangling, and none could be left out.
  claim if succeeds {
    every end: Size {
      @is_enough(result.map(note => note.is_needed_before(end)), end)
    }
  }

  claim if succeeds {
    every end: Size {
      every kept: List<Bool> {
        if @is_enough(kept, end) {
          every i, note in result {
            if note.is_needed_before(end) { kept.get(i) == true }
          }
        }
      }
    }
  }

  // Each of those notes counts once.
  claim if succeeds {
    every stop in stops {
      every policy: Policy {
        stop.tally.notes.count(policy) == needed_count(result, stop.at, policy)
      }
    }
  }

  claim if succeeds { only_marks(@notes, result) and notes_never_fall(stops) }
  claim differ_only_in_notes(old stops, stops)

  for note in @notes {
    for reference in note.references { _ = @target(reference) }
  }

  references = replace(edit @body_references, [])
  added = @mark_all(references)
  proof added_counts_fit(old @notes, @notes, references, added)
  add_up(references, added, edit stops)
  take @notes
}

fn add_up(references: [Reference], added: [Passage], edit stops: [Stop]) {
  proved require added.size == references.size
  proved require sum_of(added, counts_all) <= longest_text
  proved require every j, later in references {
    every i in 0..j { references[i].at <= later.at }
  }

  proved require every j, later in stops {
    every i in 0..j { stops[i].at <= later.at }
  }

  claim never panics
  claim every stop in stops {
    every policy: Policy {
      stop.tally.notes.count(policy) == added_count(references, added, stop.at, policy)
    }
  }

  claim differ_only_in_notes(old stops, stops) and notes_never_fall(stops)

  var total = Passage {}, next: Size = 0
  for done, edit stop in stops {
    invariant notes_never_fall(stops[..done])
    invariant done == 0 or stops[done - 1].tally.notes.is_within(total)
    invariant next <= added.size and is_sum(total, added[..next])

    while next < references.size and references[next].at < stop.at {
      invariant next <= added.size and is_sum(total, added[..next])

      total.add(added[next])
      next += 1
    }

    proof first_ones_are_added(references, added, next, stop.at)
    stop.tally.notes = total
  }
}

// Returns the counts that each reference adds.
fn Notes.mark_all(edit self, references: [Reference]) -> List<Passage> {
  proved require @is_unmarked(), fit_in_a_text(@notes)
  proved require every j, later in references {
    every i in 0..j { references[i].at <= later.at }
  }

  claim never panics
  claim if succeeds {
    result.size == references.size and only_marks(old @notes, @notes)
  }

  // A mark may be at any offset, but a note's targets are needed as soon as it is.
  claim if succeeds {
    @has_whole_marks(Size.largest())
      and every reference in references { @is_marked(reference, reference.at) }
  }

  claim if succeeds { @has_only_marks_from(old self, references) }
  claim if succeeds { accounts_for(references, result, @notes) }

  var added = List<Passage>()
  for reference in references { added.push(@mark_needed(reference)) }

  added
}

// Marks each note that a reference leads to, directly or through other notes. Returns the counts of
// those that no earlier reference needed.
fn Notes.mark_needed(edit self, reference: Reference) -> Passage {
  proved require @has_whole_marks(reference.at), fit_in_a_text(@notes)
  claim never panics
  claim if succeeds { only_marks(old @notes, @notes) }
  claim if succeeds {
    @has_whole_marks(reference.at) and @is_marked(reference, reference.at)
  }

  claim if succeeds { (old self).needs_new_marks(@notes, [], reference) }
  claim if succeeds { adds_count(old @notes, @notes, reference.at, result) }

  var added = Passage {}, waiting: List<Size> = [@target(reference)]
  while waiting.pop() is some(index) {
    invariant only_marks(old @notes, @notes)
    invariant every next in waiting { next < @notes.size }
    invariant @is_marked(reference, reference.at) or @awaits(reference, waiting)
    invariant every note in @notes {
      if note.needed_at is some(at) {
        at <= reference.at and every inner in note.references {
          @is_marked(inner, at) or (at == reference.at and @awaits(inner, waiting))
        }
      }
    }

    invariant (old self).needs_new_marks(@notes, waiting, reference)
    invariant adds_count(old @notes, @notes, reference.at, added)

    if @notes[index].needed_at is not none { continue }
    @notes[index].needed_at = reference.at
    proof needed_counts_fit(old @notes, @notes)
    prove added.count(counts_all) + @notes[index].passage.count(counts_all) <= longest_text
    added.add(@notes[index].passage)
    @push_targets(@notes[index].references, edit waiting)
  }

  added
}

fn Notes.push_targets(self, references: [Reference], edit waiting: List<Size>) {
  claim if succeeds { @adds_targets(references, old waiting, waiting) }

  for reference in references { waiting.push(@target(reference)) }
}

fn Notes.target(self, reference: Reference) -> Size {
  // A note that the text ends in has an id, but isn't yet in the list.
  if @index_by_id.get(reference.id) is some(index) and index < @notes.size { return index }
  fail InvalidBook { problem: :unknown_note, at: reference.at }
}
