// Finds the places where a sample may end, from the characters of the book's prose in order.
import ./characters { Kind, Pair }
import ./counts { Tally }
import ./outline { ElementId }

// A place where a sample may end, with all that's needed to count and to write that sample.
pub data Stop { at: Size, innermost: ElementId, tally: Tally }

// No count falls from one stop to the next, so a binary search can find the last that fits.
pub type Stops = List<Stop> where every i in 1..it.size { it[i - 1].tally.is_within(it[i].tally) }

// How the sentence that's being read has ended.
type Ending =
  | unfinished
  | full_stop
  | question_or_exclamation
  | doubtful  // The sentence may go on, so this only counts at the end of a paragraph.

// A sentence's stop isn't known at its ending, since more marks may belong to it. It's kept as a
// candidate until the next sentence begins.
pub type Sentences {
  stops: List<Stop> = [],
  ending: Ending = :unfinished,
  candidate: Stop? = none,
  // For each Pair, these are the offsets of the marks that are still open.
  openers: List<List<Size>>,
  paragraph_at: Size = 0,
  has_only_openers: Bool = true,  // This is about the paragraph so far.
}

pub fn Sentences.new() -> Sentences { Sentences { openers: Pair.all.map(_ => List<Size>()) } }

// `after` is the place just after the character, or none if no sample may end there.
pub fn Sentences.add(edit self, kind: Kind, at: Size, after: Stop?) {
  match kind {
    :space => return
    :letter => @add_letter()
    :pause => @add_pause()
    :full_stop => @advance(:full_stop)
    :question_or_exclamation => @advance(:question_or_exclamation)
    :ellipsis => @advance(if @ending is :unfinished { :doubtful } else { @ending })
    :opener(pair) => @open(pair, at)
    :closer(pair) => @close(pair)
    :straight_quote => @add_straight_quote(at)
  }

  @extend_to(after)
}

pub inline fn Sentences.add_letter(edit self) {
  @begin_text()
  @advance(:unfinished)
}

// A comma or the like shows that the sentence goes on, even after an ending.
pub inline fn Sentences.add_pause(edit self) { @advance(:unfinished) }

// If a sentence has just ended, all that's before `place` belongs to it.
pub inline fn Sentences.extend_to(edit self, place: Stop?) {
  if @ending is not :unfinished { @candidate = place }
}

// A sentence that ended inside a ruby element stops after it, so that it keeps its guide.
pub inline fn Sentences.end_ruby(edit self, after: Stop?) {
  if @candidate is none { @extend_to(after) }
}

pub fn Sentences.break_paragraph(edit self, at: Size) {
  if @ending is not :unfinished { @accept_candidate() }
  @ending = :unfinished
  @paragraph_at = at
  @has_only_openers = true
}

// Returns the stops that no closing mark can withdraw any more. They're those before this
// paragraph, and before every quote that's still open.
pub fn Sentences.firm_stops(self) -> [Stop] {
  var end = @paragraph_at
  for pair in Pair.all {
    if pair.is_quote and @openers[Int(pair)].first() is some(opener) { end = min(end, opener) }
  }

  @stops[..@stops.partition_point(stop => stop.at <= end)]
}

pub fn Sentences.forget_after(edit self, at: Size) {
  @withdraw_stops_after(at)
  @ending = :unfinished
}

pub fn Sentences.finish(take self, end: Size) -> List<Stop> {
  @break_paragraph(end)
  take @stops
}

// Takes in any character but an opener or a space.
inline fn Sentences.advance(edit self, ending: Ending) {
  @ending = ending
  @has_only_openers = false
}

// A letter or an opener begins a new sentence, if the last one has ended beyond doubt.
inline fn Sentences.begin_text(edit self) {
  if @ending is :full_stop | :question_or_exclamation { @accept_candidate() }
  @ending = :unfinished
}

fn Sentences.accept_candidate(edit self) {
  if @candidate is some(stop) { @stops.push(stop) }
}

fn Sentences.open(edit self, pair: Pair, at: Size) {
  @begin_text()
  if not @continues_quotation(pair) { @openers[Int(pair)].push(at) }
}

// A quotation of several paragraphs repeats its opener in each, and is closed only once.
fn Sentences.continues_quotation(self, pair: Pair) -> Bool {
  opener = @openers[Int(pair)].last() else return false
  pair.is_quote and @has_only_openers and opener < @paragraph_at
}

// The stops inside a pair are withdrawn here, and not refused as they come, so that an opener which
// is never closed doesn't rule out the rest of the book.
fn Sentences.close(edit self, pair: Pair) {
  opener = @openers[Int(pair)].pop()
  if pair.is_quote {
    @withdraw_stops_after(opener else @paragraph_at)
  } else if opener is some(at) and at >= @paragraph_at {
    @withdraw_stops_after(at)
  }

  // A quoted cry or question is often part of a longer sentence, as in 「救命！」他喊道。
  @advance(if @ending is :question_or_exclamation { :doubtful } else { @ending })
}

fn Sentences.add_straight_quote(edit self, at: Size) {
  if @openers[Int(Pair.straight_quotes)].is_empty() or @continues_quotation(:straight_quotes) {
    // One missing mark makes every later closer look like an opener, so don't stop just before one.
    @ending = :unfinished
    @open(:straight_quotes, at)
  } else {
    @close(:straight_quotes)
  }
}

fn Sentences.withdraw_stops_after(edit self, at: Size) {
  while @stops.last() is some(stop) and stop.at > at { _ = @stops.pop() }
}
