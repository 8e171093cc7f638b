// What holds of a sample while it's being put together.
part of samples

pub spec fn joined(sample: [[u8]]) -> [u8] { joined_end_to_end(sample) }

spec fn kept_count(some_notes: [Note], stop: Stop, policy: Policy) -> Int {
  some_notes.sum(note => if note.is_needed_before(stop.at) { note.count(policy) } else { 0 })
}

// Says that the sample reads as the text does up to `at`, but for the unneeded notes of `earlier`.
spec fn is_start(sample: [u8], text: [u8], at: Int, earlier: [Note], stop: Stop) -> Bool {
  end_of(sample) == place_at(text, at) and every policy: Policy {
    count_of(sample, policy)
      == count_to(text, at, policy)
        - notes.total_count(earlier, policy)
        + kept_count(earlier, stop, policy)
  }
}

// Says that what was added leads from one place to the other, and counts nothing.
spec fn leads(before: [u8], from: Place, after: [u8], to: Place) -> Bool {
  if end_of(before) == from {
    end_of(after) == to
      and every policy: Policy { count_of(after, policy) == count_of(before, policy) }
  }
}

spec fn adds_closing(before: [u8], after: [u8], closing: Closing) -> Bool {
  if end_of(before).allows_cut() {
    end_of(after) == end_of(before) and every policy: Policy {
      count_of(after, policy) == count_of(before, policy) + closing.count(policy)
    }
  }
}

spec fn adds_notes(before: [u8], after: [u8], later: [Note], stop: Stop) -> Bool {
  if end_of(before).allows_cut() {
    end_of(after) == end_of(before) and every policy: Policy {
      count_of(after, policy) == count_of(before, policy) + kept_count(later, stop, policy)
    }
  }
}

proof fn splits_notes(book: Book, stop: Stop, count: Int) {
  require book.stops.has(stop), 0 <= count <= book.notes.size
  require every i, note in book.notes { (note.start < stop.at) == (i < count) }

  spec earlier = book.notes[..count]
  spec later = book.notes[count..]
  claim stop.at <= book.text.size and reading.is_seam(book.text, stop.at)
  claim notes.are_in(earlier, book.text, stop.at) and notes.are_in(later, book.text, book.text.size)
  claim every policy: Policy {
    stop.tally.count(policy)
      == count_to(book.text, stop.at, policy)
        - notes.total_count(earlier, policy)
        + kept_count(earlier, stop, policy)
        + kept_count(later, stop, policy)
  }

  prove scanner.is_counted(book.text, stop.at, stop.tally.body, book.notes)
  prove every policy: Policy {
    notes.count_before(book.notes, stop.at, policy) == notes.total_count(earlier, policy)
  } by {
    prove notes.count_before(earlier, stop.at, policy) == notes.total_count(earlier, policy)
  }

  prove every policy: Policy {
    kept_count(book.notes, stop, policy)
      == if policy.notes { notes.needed_count(book.notes, stop.at, policy) } else { 0 }
  }
}
