// Collects the notes and the references to them, and works out which notes each sample needs.
import ./counts { Passage, Tally }
import ./problems { InvalidBook }
import ./sentences { Stop }

// The element is the book's bytes from `start` to `end`.
pub type Note {
  pub readonly start: Size,
  pub readonly end: Size,
  passage: Passage,
  references: List<Reference>,
  needed_at: Size? = none,  // This is the body's first reference that leads here.
}

pub fn Note.is_needed_by(self, stop: Stop) -> Bool { @needed_at is some(at) and at < stop.at }

type Reference { id: List<u8>, at: Size }

pub type Notes {
  notes: List<Note> = [],
  index_by_id: Map<List<u8>, Size> = Map(),
  body_references: List<Reference> = [],
  open_note_references: List<Reference> = [],
}

pub fn Notes.new() -> Notes { Notes {} }

pub fn Notes.add_reference(edit self, id: [u8], at: Size, is_in_note: Bool) {
  edit references = if is_in_note { @open_note_references } else { @body_references }
  references.push(Reference { id, at })
}

pub fn Notes.open(edit self, id: [u8], at: Size) {
  if @index_by_id.has(id) { fail InvalidBook { problem: :repeated_note, at } }
  @index_by_id[id] = @notes.size
}

pub fn Notes.close(edit self, start: Size, end: Size, passage: Passage) {
  @notes.push(Note { start, end, passage, references: replace(edit @open_note_references, []) })
}

pub fn Notes.has(self, id: [u8]) -> Bool { @index_by_id.has(id) }

// Returns the ids that haven't come yet, of those that a note or the body before `end` refers to.
pub fn Notes.missing(self, end: Size) -> List<List<u8>> {
  var ids = List<List<u8>>()
  for reference in @body_references {
    if reference.at < end and not @has(reference.id) { ids.push(reference.id) }
  }

  for note in @notes {
    for reference in note.references {
      if not @has(reference.id) { ids.push(reference.id) }
    }
  }

  ids
}

pub fn Notes.forget_references_from(edit self, at: Size) {
  @body_references.retain(reference => reference.at < at)
}

// Gives each stop the counts of the notes that it needs. Returns all the notes, in the book's
// order.
pub fn Notes.resolve(take self, edit stops: [Stop]) -> List<Note> {
  claim every i, stop in stops {
    stop
      == Stop { ..(old stops)[i], tally: Tally { ..(old stops)[i].tally, notes: stop.tally.notes } }
  }

  for note in @notes {
    for reference in note.references { _ = @target(reference) }
  }

  references = replace(edit @body_references, [])
  added = references.map(reference => @mark_needed(reference))
  var total = Passage {}, next = 0
  for edit stop in stops {
    while next < references.size and references[next].at < stop.at {
      total.add(added[next])
      next += 1
    }

    stop.tally.notes = total
  }

  take @notes
}

// Marks each note that a reference leads to, directly or through other notes. Returns the counts of
// those that no earlier reference needed.
fn Notes.mark_needed(edit self, reference: Reference) -> Passage {
  var added = Passage {}, waiting: List<Size> = [@target(reference)]
  while waiting.pop() is some(index) {
    if @notes[index].needed_at is not none { continue }
    @notes[index].needed_at = reference.at
    added.add(@notes[index].passage)
    for inner in @notes[index].references { waiting.push(@target(inner)) }
  }

  added
}

fn Notes.target(self, reference: Reference) -> Size {
  @index_by_id.get(reference.id) else fail InvalidBook { problem: :unknown_note, at: reference.at }
}
