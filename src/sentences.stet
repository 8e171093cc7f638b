// Finds the places where a sample may end, from the characters of the book's prose in order.
// src/marks.stet says which of its quotes and brackets pair up.
import ./characters { Kind, Pair }
import ./counts { Tally }
import ./marks { Marks, Turn }
import ./outline { ElementId }

// A place where a sample may end, with all that's needed to count and to write that sample.
pub data Stop { at: Size, innermost: ElementId, tally: Tally }

pub spec fn Stop.is_behind(self, at: Int, tally: Tally) -> Bool {
  @at <= at and @tally.is_within(tally)
}

// No count falls from one stop to the next, so a binary search can find the last that fits.
pub type Stops = List<Stop> where every i in 1..it.size { it[i - 1].tally.is_within(it[i].tally) }

// How the sentence that's being read has ended.
type Ending =
  | unfinished
  | full_stop
  | question_or_exclamation
  | doubtful  // The sentence may go on, so this only counts at the end of a paragraph.

// A sentence's stop isn't known at its ending, since more marks may belong to it. It's kept as a
// candidate until the next sentence begins.
pub type Sentences {
  pub readonly stops: List<Stop> = [],
  ending: Ending = :unfinished,
  candidate: Stop? = none,
  pub readonly marks: Marks = Marks(),
}
  claim every j, later in @stops {
    every i in 0..j { @stops[i].is_behind(later.at, later.tally) }
  }
  claim if @candidate is some(next) {
    every stop in @stops { stop.is_behind(next.at, next.tally) }
  }
  // Whatever text comes next, a firm stop is never withdrawn.
  claim every pub method except [forget_after] { @keeps_firm_stops_of(old self) }

pub spec fn Sentences.is_firm(self, at: Int) -> Bool { @marks.is_firm(at) }

pub spec fn Sentences.keeps_firm_stops_of(self, earlier: Sentences) -> Bool {
  every i, stop in earlier.stops {
    if earlier.is_firm(stop.at) { i < @stops.size and @stops[i] == stop and @is_firm(stop.at) }
  }
}

// Says whether this is a stop, or may yet become one.
pub spec fn Sentences.holds(self, stop: Stop) -> Bool { @stops.has(stop) or @candidate == stop }

pub spec fn Sentences.has_no_mark_after(self, at: Int) -> Bool { @marks.has_none_after(at) }

spec fn Sentences.may_reach(self, place: Stop?) -> Bool {
  if place is some(next) {
    every stop: Stop {
      if @holds(stop) { stop.is_behind(next.at, next.tally) }
    }
  }
}

// Says that it has made up no stop and no mark, since it was given this place and offset.
pub spec fn Sentences.follows(self, earlier: Sentences, place: Stop?, mark: Int) -> Bool {
  (every stop: Stop {
    if @holds(stop) { earlier.holds(stop) or place == stop }
  })
    and every at: Size {
      if at >= mark and earlier.has_no_mark_after(at) { @has_no_mark_after(at) }
    }
}

pub fn Sentences.new() -> Sentences { Sentences {} }

// `after` is the place just after the character, or none if no sample may end there.
pub inline fn Sentences.add(edit self, kind: Kind, at: Size, after: Stop?) {
  proved require @has_no_mark_after(at), @may_reach(after)
  claim @follows(old self, after, at)

  // A closing quote leaves no stop inside its quotation, and a sentence that has ended takes it in.
  claim if kind is :closer(pair) and pair.spans_paragraphs {
    start = (old @marks).start_of(pair)
    @stops.all(stop => stop.at <= start) and (@ending is :unfinished or @candidate == after)
  }

  // So does a bracket, or any other mark whose opener is in this paragraph.
  claim if kind is :closer(pair) and (old @marks).opener_in_stretch(pair) is some(start) {
    @stops.all(stop => stop.at <= start) and (@ending is :unfinished or @candidate == after)
  }

  // No sentence stops just before an opening quote while one of its kind is open.
  claim if kind is :opener(pair) and pair.is_quote and (old @marks).is_open(pair) {
    @stops == old @stops and @ending is :unfinished
  }

  match kind {
    :space => return
    :letter => @add_letter()
    :pause => @add_pause()
    :full_stop => @advance(:full_stop)
    :question_or_exclamation => @advance(:question_or_exclamation)
    :ellipsis | :midline_ellipsis =>
      @advance(if @ending is :unfinished { :doubtful } else { @ending })
    :opener(pair) => @open(pair, at)
    :closer(pair) => @close(@marks.close(pair))
    :straight_quote(pair) => @take_turn(@marks.add_straight_quote(pair, at, opens: pair))
    :unit_or_quote(pair) => @take_turn(@marks.add_straight_quote(pair, at, opens: :units_or_quotes))
  }

  @extend_to(after)
}

pub inline fn Sentences.add_letter(edit self) {
  claim @follows(old self, none, 0)

  @begin_text()
  @advance(:unfinished)
}

// A comma or the like shows that the sentence goes on, even after an ending.
pub inline fn Sentences.add_pause(edit self) { @advance(:unfinished) }

// If a sentence has just ended, all that's before `place` belongs to it.
pub inline fn Sentences.extend_to(edit self, place: Stop?) {
  proved require @may_reach(place)
  claim @follows(old self, place, 0)

  if @ending is not :unfinished { @candidate = place }
}

// A sentence that ended inside a ruby element stops after it, so that it keeps its guide.
pub inline fn Sentences.end_ruby(edit self, after: Stop?) {
  proved require @may_reach(after)
  claim @follows(old self, after, 0)

  if @candidate is none { @extend_to(after) }
}

pub fn Sentences.start_paragraph(edit self, at: Size) {
  proved require @has_no_mark_after(at)
  claim @follows(old self, none, at)

  @break_paragraph(at)
  @marks.start_paragraph(at)
}

pub fn Sentences.end_paragraph(edit self, start: Size, at: Size) {
  proved require @has_no_mark_after(at)
  claim @follows(old self, none, at)

  @break_paragraph(at)
  @marks.end_paragraph(start, at)
}

fn Sentences.break_paragraph(edit self, at: Size) {
  proved require @has_no_mark_after(at)
  claim @follows(old self, none, at) and @keeps_firm_stops_of(old self)
  claim if (old @marks).is_open(:straight_quotes)
      and (old @marks).first_straight_quote() is some(first) {
    @stops.all(stop => stop.at <= first)
  }

  if @ending is not :unfinished { @accept_candidate() }
  if @marks.end_stretch(at) is some(quoted_from) { @withdraw_stops_after(quoted_from) }
  @ending = :unfinished
}

// Returns the stops that no closing mark can withdraw any more. They're those before this
// paragraph, and before every quote that's still open.
pub fn Sentences.firm_stops(self) -> [Stop] {
  claim result.is_prefix_of(@stops)
  claim every stop in result { @is_firm(stop.at) }

  end = @marks.firm_end()
  @stops[..@stops.partition_point(stop => stop.at <= end)]
}

pub fn Sentences.forget_after(edit self, at: Size) {
  claim @follows(old self, none, 0)
  claim every i, stop in old @stops {
    if stop.at <= at { @stops.get(i) == stop }
  }

  claim @is_firm(at) == (old self).is_firm(at)

  @withdraw_stops_after(at)
  @ending = :unfinished
}

pub fn Sentences.finish(take self, end: Size) -> List<Stop> {
  proved require @has_no_mark_after(end)
  claim every stop in result { @holds(stop) }
  claim every j, later in result {
    every i in 0..j { result[i].is_behind(later.at, later.tally) }
  }

  claim every i, stop in @stops {
    if @is_firm(stop.at) { result.get(i) == stop }
  }

  @break_paragraph(end)
  take @stops
}

// Takes in any character but an opener or a space.
inline fn Sentences.advance(edit self, ending: Ending) {
  @ending = ending
  @marks.add_text()
}

// A letter or an opener begins a new sentence, if the last one has ended beyond doubt.
inline fn Sentences.begin_text(edit self) {
  if @ending is :full_stop | :question_or_exclamation { @accept_candidate() }
  @ending = :unfinished
}

fn Sentences.accept_candidate(edit self) {
  if @candidate is some(stop) { @stops.push(stop) }
}

fn Sentences.open(edit self, pair: Pair, at: Size) {
  proved require @has_no_mark_after(at)
  claim @follows(old self, none, at)

  // This may be a closing quote that was typed the wrong way round, so don't stop just before it.
  if pair.is_quote and @marks.is_open(pair) { @ending = :unfinished }
  @begin_text()
  @marks.open(pair, at)
}

// Takes in a closing mark that encloses the text from `start`. The stops there are withdrawn now,
// and not refused as they come, so that an opener which is never closed doesn't rule out the rest
// of the book.
fn Sentences.close(edit self, start: Size?) {
  claim @follows(old self, none, 0)
  claim if start is some(at) { @stops.all(stop => stop.at <= at) }

  if start is some(at) { @withdraw_stops_after(at) }

  // A quoted cry or question is often part of a longer sentence, as in 「救命！」他喊道。
  if @ending is :question_or_exclamation { @ending = :doubtful }
}

fn Sentences.take_turn(edit self, turn: Turn) {
  claim @follows(old self, none, 0)

  match turn {
    :closed(start) => @close(start)
    // One missing mark makes every later closer look like an opener, so don't stop just before one.
    :opened => @ending = :unfinished
  }
}

fn Sentences.withdraw_stops_after(edit self, at: Size) {
  claim @stops.is_prefix_of(old @stops)
  claim every i, stop in old @stops {
    if stop.at <= at { i < @stops.size }
  }

  while @stops.last() is some(stop) and stop.at > at { _ = @stops.pop() }
}
