// What holds while the notes are being marked and added up.
part of notes

// Says that the reference's note is needed from `by` on, if not sooner.
spec fn Notes.is_marked(self, reference: Reference, by: Int) -> Bool {
  @index_by_id.get(reference.id) is some(index)
    and index < @notes.size
    and @notes[index].is_needed_before(by + 1)
}

spec fn Notes.awaits(self, reference: Reference, waiting: [Size]) -> Bool {
  @index_by_id.get(reference.id) is some(index) and waiting.has(index)
}

spec fn Notes.adds_targets(self, references: [Reference], before: [Size], after: [Size]) -> Bool {
  before.all(index => after.has(index))
    and references.all(reference => @awaits(reference, after))
    and after.all(
      index => before.has(index)
        or references.any(reference => @index_by_id.get(reference.id) == index)
    )
}

// Says that no mark is later than `by`, and that a note's targets are needed as soon as it is.
spec fn Notes.has_whole_marks(self, by: Int) -> Bool {
  every note in @notes {
    if note.needed_at is some(at) {
      at <= by and every inner in note.references { @is_marked(inner, at) }
    }
  }
}

// Says that these references can't do without any of the notes that are marked.
spec fn Notes.has_only_marks_from(self, unmarked: Notes, references: [Reference]) -> Bool {
  every end: Size {
    every kept: List<Bool> {
      if unmarked.is_closed(kept)
          and (every reference in references {
            if reference.at < end { unmarked.leads_into(reference, kept) }
          }) {
        every i, note in @notes {
          if note.is_needed_before(end) { kept.get(i) == true }
        }
      }
    }
  }
}

// Says that this reference can't do without the notes that are newly marked, or waiting.
spec fn Notes.needs_new_marks(self, marked: [Note], waiting: [Size], reference: Reference) -> Bool {
  marked.size == @notes.size
    and (every i, note in marked {
      note.needed_at == @notes[i].needed_at or note.needed_at == reference.at
    })
    and every kept: List<Bool> {
      if @is_closed(kept) and @leads_into(reference, kept) {
        (every index in waiting { kept.get(index) == true }) and every i, note in marked {
          note.needed_at == @notes[i].needed_at or kept.get(i) == true
        }
      }
    }
}

spec fn adds_count(before: [Note], after: [Note], at: Int, added: Passage) -> Bool {
  every end: Int {
    every policy: Policy {
      needed_count(after, end, policy)
        == needed_count(before, end, policy) + if at < end { added.count(policy) } else { 0 }
    }
  }
}

// This is what the references before `end` have added between them.
spec fn added_count(references: [Reference], added: [Passage], end: Int, policy: Policy) -> Int {
  require added.size <= references.size

  passage = added.last() else return 0
  last = added.size - 1
  added_count(references, added[..last], end, policy)
    + if references[last].at < end { passage.count(policy) } else { 0 }
}

spec fn sum_of(passages: [Passage], policy: Policy) -> Int {
  passages.sum(passage => passage.count(policy))
}

spec fn is_sum(total: Passage, passages: [Passage]) -> Bool {
  every policy: Policy { total.count(policy) == sum_of(passages, policy) }
}

proof fn first_ones_are_added(references: [Reference], added: [Passage], count: Int, end: Int) {
  require 0 <= count <= added.size <= references.size
  require every k in 0..added.size { (references[k].at < end) == (k < count) }
  decreases added.size
  claim every policy: Policy {
    added_count(references, added, end, policy) == sum_of(added[..count], policy)
  }

  last = added.size - 1
  if last >= 0 {
    first_ones_are_added(references, added[..last], min(count, last), end)
  }
}

spec fn accounts_for(references: [Reference], added: [Passage], notes: [Note]) -> Bool {
  added.size <= references.size and every end: Int {
    every policy: Policy {
      needed_count(notes, end, policy) == added_count(references, added, end, policy)
    }
  }
}

// No list is longer than this, so no sum of a text's counts can overflow.
const longest_text = 1 << 48

// A reference's offset is a Size, so every note that's needed at all is needed before this.
const past_all_references = Size.largest() + 1

spec fn fit_in_a_text(notes: [Note]) -> Bool { total_count(notes, counts_all) <= longest_text }

proof fn needed_counts_fit(before: [Note], after: [Note]) {
  require only_marks(before, after), fit_in_a_text(before)
  claim fit_in_a_text(after)
  claim needed_count(before, past_all_references, counts_all) >= 0
  claim needed_count(after, past_all_references, counts_all) <= longest_text
}

proof fn added_counts_fit(
  before: [Note],
  after: [Note],
  references: [Reference],
  added: [Passage],
) {
  require only_marks(before, after), fit_in_a_text(before), accounts_for(references, added, after)
  claim sum_of(added, counts_all) <= longest_text

  needed_counts_fit(before, after)
}
