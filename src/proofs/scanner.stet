// What holds of a scanner from one step to the next.
part of scanner

spec fn Scanner.body(self) -> Passage {
  if @outline.context.in_note { @body_before_note } else { @passage }
}

// Says that all it has recorded comes from the text before `at`.
spec fn Scanner.is_behind(self, at: Int) -> Bool {
  @notes.is_unmarked()
    and @notes.has_no_reference_after(at)
    and @sentences.has_no_mark_after(at)
    and every stop: Stop {
      if @sentences.holds(stop) { stop.is_behind(at, Tally { body: @body() }) }
    }
}

// Says that it has recorded what the plain reader finds before `at`.
spec fn Scanner.has_counted(self, text: [u8], at: Int) -> Bool {
  body_end = if @outline.context.in_note { @outline.note.at } else { at }
  0 <= body_end <= at <= text.size
    and @outline.is_of(text, at)
    and @chapters.depth == chapters.depth_in(@outline.place().open) <= at
    and notes.are_in(@notes.notes, text, body_end)
    and counts_body(text, body_end, @body(), @notes.notes)
    and (every stop: Stop {
      if @sentences.holds(stop) {
        stop.at <= body_end and is_stop_in(stop, text, @outline, @notes.notes)
      }
    })
    and if @outline.context.in_note {
      place_at(text, body_end) == Place { open: @outline.note.around }
        and notes.is_start_of_note(text, body_end, at, @passage)
    }
}

spec fn counts_body(text: [u8], at: Int, body: Passage, all_notes: [Note]) -> Bool {
  every policy: Policy {
    count_to(text, at, policy) == body.count(policy) + notes.total_count(all_notes, policy)
  }
}

// A place that the scanner has reached is fit to be a stop.
proof fn Scanner.may_stop(self, text: [u8], at: Size) {
  require @has_counted(text, at), place_at(text, at) == @outline.place(), is_seam(text, at)
  claim if @stop_at(at) is some(stop) { is_stop_in(stop, text, @outline, @notes.notes) }

  prove every policy: Policy {
    notes.count_before(@notes.notes, at, policy) == notes.total_count(@notes.notes, policy)
  }
}

// A scanner keeps up with the plain reader by adding what that counts to its passage.
proof fn Scanner.has_passed(self, earlier: Scanner, text: [u8], from: Int, to: Int) {
  require identical(self, Scanner { ..earlier, at: @at, passage: @passage })
  require earlier.has_counted(text, from), place_at(text, from) == @outline.place()
  require from <= to <= text.size, reading.stays_inside(text, from, to)
  require every policy: Policy {
    added = @passage.count(policy) - earlier.passage.count(policy)
    count_to(text, to, policy) - count_to(text, from, policy)
      == if policy.notes or not @outline.context.in_note { added } else { 0 }
  }

  claim @has_counted(text, to)
}

// What it has read is the same in any text that starts with those bytes.
pub proof fn Scanner.may_go_on(self, text: [u8], other: [u8]) {
  require @has_read(text, @at), @at <= other.size, text[..@at] == other[..@at]
  require is_seam(text, @at), is_seam(other, @at)
  claim @has_read(other, @at)

  reading.reads_alike(text, other, @at)
  prove every note in @notes.notes { notes.is_note(other, note.start, note.end, note.passage) } by {
    note_is_also_in(text, other, @at, note.start, note.end, note.passage)
  }

  prove every stop: Stop {
    if @sentences.holds(stop) { is_counted(other, stop.at, stop.tally.body, @notes.notes) }
  }

  note_is_also_in(text, other, @at, @outline.note.at, @at, @passage)
}

proof fn note_is_also_in(
  text: [u8],
  other: [u8],
  size: Int,
  start: Int,
  end: Int,
  passage: Passage,
) {
  require reading.are_read_alike(text, other, size), end <= size
  claim if notes.is_start_of_note(text, start, end, passage) {
    notes.is_start_of_note(other, start, end, passage)
  }

  claim if notes.is_note(text, start, end, passage) { notes.is_note(other, start, end, passage) }
}

proof fn marks_change_no_count(text: [u8], stop: Stop, before: [Note], after: [Note]) {
  require notes.only_marks(before, after), is_counted(text, stop.at, stop.tally.body, before)
  claim is_counted(text, stop.at, stop.tally.body, after)
}
