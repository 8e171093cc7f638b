// Finds the places where a sample may end, from the characters of the book's prose in order.
import ./characters { Kind }
import ./counts { Tally }
import ./outline { ElementId }

// A place where a sample may end, with all that's needed to count and to write that sample.
pub data Stop { at: Size, innermost: ElementId, tally: Tally }

// How the sentence that's being read has ended.
type Ending =
  | unfinished
  | full_stop
  | question_or_exclamation
  | doubtful  // The sentence may go on, so this only counts at the end of a paragraph.

// A sentence's stop isn't known at its ending, since more marks may belong to it. It's kept as a
// candidate until the next sentence begins.
pub type Sentences { stops: List<Stop> = [], ending: Ending = :unfinished, candidate: Stop? = none }

pub fn Sentences.new() -> Sentences { Sentences {} }

// `after` is the place just after the character, or none if no sample may end there.
pub fn Sentences.add(edit self, kind: Kind, after: Stop?) {
  match kind {
    :space => return
    :letter => @add_letter()
    :pause | :opener(_) | :closer(_) | :straight_quote => @add_pause()
    :full_stop => @ending = :full_stop
    :question_or_exclamation => @ending = :question_or_exclamation
    :ellipsis => if @ending is :unfinished { @ending = :doubtful }
  }

  @extend_to(after)
}

pub inline fn Sentences.add_letter(edit self) {
  if @ending is :full_stop | :question_or_exclamation { @accept_candidate() }
  @ending = :unfinished
}

// A comma or the like shows that the sentence goes on, even after an ending.
pub inline fn Sentences.add_pause(edit self) { @ending = :unfinished }

// If a sentence has just ended, all that's before `place` belongs to it.
pub inline fn Sentences.extend_to(edit self, place: Stop?) {
  if @ending is not :unfinished { @candidate = place }
}

// A sentence that ended inside a ruby element stops after it, so that it keeps its guide.
pub inline fn Sentences.end_ruby(edit self, after: Stop?) {
  if @candidate is none { @extend_to(after) }
}

pub fn Sentences.break_paragraph(edit self) {
  if @ending is not :unfinished { @accept_candidate() }
  @ending = :unfinished
}

pub fn Sentences.finish(take self) -> List<Stop> {
  @break_paragraph()
  take @stops
}

fn Sentences.accept_candidate(edit self) {
  if @candidate is some(stop) { @stops.push(stop) }
}
