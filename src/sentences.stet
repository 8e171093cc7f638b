// Finds the places where a sample may end, from the characters of the book's prose in order.
import ./characters { Kind, Pair, pair_count }
import ./counts { Tally }
import ./open_quotes { Continuity, OpenQuote }
import ./outline { ElementId }

// A place where a sample may end, with all that's needed to count and to write that sample.
pub data Stop { at: Size, innermost: ElementId, tally: Tally }

pub spec fn Stop.is_behind(self, at: Int, tally: Tally) -> Bool {
  @at <= at and @tally.is_within(tally)
}

// No count falls from one stop to the next, so a binary search can find the last that fits.
pub type Stops = List<Stop> where every i in 1..it.size { it[i - 1].tally.is_within(it[i].tally) }

// How the sentence that's being read has ended.
type Ending =
  | unfinished
  | full_stop
  | question_or_exclamation
  | doubtful  // The sentence may go on, so this only counts at the end of a paragraph.

// A sentence's stop isn't known at its ending, since more marks may belong to it. It's kept as a
// candidate until the next sentence begins.
pub type Sentences {
  pub readonly stops: List<Stop> = [],
  ending: Ending = :unfinished,
  candidate: Stop? = none,
  // For each Pair, these are the offsets of the marks that are still open.
  openers: List<List<Size>>,
  continuity: Continuity = Continuity(),
  paragraph_at: Size = 0,
  // These three are about the paragraph so far, or the text since the last one.
  has_only_openers: Bool = true,
  repeats: [Size; pair_count] = [0; pair_count],  // This many openers of each Pair were repeated.
  first_straight_quote: Size? = none,
}
  claim if @first_straight_quote is some(at) { at >= @paragraph_at }
  claim @openers.size == Pair.all.size
  claim every marks in @openers {
    every at in marks { marks[0] <= at }
  }
  claim every j, later in @stops {
    every i in 0..j { @stops[i].is_behind(later.at, later.tally) }
  }
  claim if @candidate is some(next) {
    every stop in @stops { stop.is_behind(next.at, next.tally) }
  }
  // Whatever text comes next, a firm stop is never withdrawn.
  claim every pub method except [forget_after] { @keeps_firm_stops_of(old self) }

// A closing mark reaches back no further than its paragraph, or a quote that's open.
pub spec fn Sentences.is_firm(self, at: Int) -> Bool {
  at <= @paragraph_at and every pair: Pair {
    if pair.spans_paragraphs {
      every opener in @openers[Int(pair)] { at <= opener }
    }
  }
}

pub spec fn Sentences.keeps_firm_stops_of(self, earlier: Sentences) -> Bool {
  every i, stop in earlier.stops {
    if earlier.is_firm(stop.at) { i < @stops.size and @stops[i] == stop and @is_firm(stop.at) }
  }
}

// Says whether this is a stop, or may yet become one.
pub spec fn Sentences.holds(self, stop: Stop) -> Bool { @stops.has(stop) or @candidate == stop }

pub spec fn Sentences.has_no_mark_after(self, at: Int) -> Bool {
  @paragraph_at <= at and every marks in @openers {
    every opener in marks { opener <= at }
  }
}

spec fn Sentences.may_reach(self, place: Stop?) -> Bool {
  if place is some(next) {
    every stop: Stop {
      if @holds(stop) { stop.is_behind(next.at, next.tally) }
    }
  }
}

// Says that it has made up no stop and no mark, since it was given this place and offset.
pub spec fn Sentences.follows(self, earlier: Sentences, place: Stop?, mark: Int) -> Bool {
  (every stop: Stop {
    if @holds(stop) { earlier.holds(stop) or place == stop }
  })
    and every at: Size {
      if at >= mark and earlier.has_no_mark_after(at) { @has_no_mark_after(at) }
    }
}

pub fn Sentences.new() -> Sentences { Sentences { openers: Pair.all.map(_ => List<Size>()) } }

// Returns what a mark means after the text so far. A low quote is closed by a high one that faces
// either way, as in „Sein“ and „byt”.
pub fn Sentences.meaning_of(self, kind: Kind) -> Kind {
  low: Pair = match kind {
    :opener(:double_quotes) | :closer(:double_quotes) => :low_double_quotes
    :opener(:single_quotes) | :closer(:single_quotes) => :low_single_quotes
    else => return kind
  }

  if @is_open(low) { :closer(low) } else { kind }
}

fn Sentences.is_open(self, pair: Pair) -> Bool {
  @openers[Int(pair)].last() is some(opener) and (pair.spans_paragraphs or opener >= @paragraph_at)
}

// `after` is the place just after the character, or none if no sample may end there.
pub fn Sentences.add(edit self, kind: Kind, at: Size, after: Stop?) {
  proved require @has_no_mark_after(at), @may_reach(after)
  claim @follows(old self, after, at)

  // A closing quote leaves no stop inside its quotation, and a sentence that has ended takes it in.
  claim if kind is :closer(pair) and pair.spans_paragraphs {
    start = (old self).start_of(pair)
    @stops.all(stop => stop.at <= start) and (@ending is :unfinished or @candidate == after)
  }

  // So does a bracket, or any other mark whose opener is in this paragraph.
  claim if kind is :closer(pair)
      and (old @openers)[Int(pair)].last() is some(start)
      and start >= old @paragraph_at {
    @stops.all(stop => stop.at <= start) and (@ending is :unfinished or @candidate == after)
  }

  // No sentence stops just before an opening quote while one of its kind is open.
  claim if kind is :opener(pair) and pair.is_quote and (old self).is_open(pair) {
    @stops == old @stops and @ending is :unfinished
  }

  match kind {
    :space => return
    :letter => @add_letter()
    :pause => @add_pause()
    :full_stop => @advance(:full_stop)
    :question_or_exclamation => @advance(:question_or_exclamation)
    :ellipsis | :midline_ellipsis =>
      @advance(if @ending is :unfinished { :doubtful } else { @ending })
    :opener(pair) => @open(pair, at)
    :closer(pair) => @close(pair)
    :straight_quote(pair) => @add_straight_quote(pair, at, opens: pair)
    :unit_or_quote(pair) => @add_straight_quote(pair, at, opens: :units_or_quotes)
  }

  @extend_to(after)
}

pub inline fn Sentences.add_letter(edit self) {
  claim @follows(old self, none, 0)

  @begin_text()
  @advance(:unfinished)
}

// A comma or the like shows that the sentence goes on, even after an ending.
pub inline fn Sentences.add_pause(edit self) { @advance(:unfinished) }

// If a sentence has just ended, all that's before `place` belongs to it.
pub inline fn Sentences.extend_to(edit self, place: Stop?) {
  proved require @may_reach(place)
  claim @follows(old self, place, 0)

  if @ending is not :unfinished { @candidate = place }
}

// A sentence that ended inside a ruby element stops after it, so that it keeps its guide.
pub inline fn Sentences.end_ruby(edit self, after: Stop?) {
  proved require @may_reach(after)
  claim @follows(old self, after, 0)

  if @candidate is none { @extend_to(after) }
}

pub fn Sentences.start_paragraph(edit self, at: Size) {
  proved require @has_no_mark_after(at)
  claim @follows(old self, none, at)

  @break_paragraph(at)
  @continuity.start_paragraph(at)
}

pub fn Sentences.end_paragraph(edit self, start: Size, at: Size) {
  proved require @has_no_mark_after(at)
  claim @follows(old self, none, at)

  @break_paragraph(at)
  @continuity.end_paragraph(start, at)
}

fn Sentences.break_paragraph(edit self, at: Size) {
  proved require @has_no_mark_after(at)
  claim @follows(old self, none, at) and @keeps_firm_stops_of(old self)
  claim if (old self).is_open(:straight_quotes) and old @first_straight_quote is some(first) {
    @stops.all(stop => stop.at <= first)
  }

  if @ending is not :unfinished { @accept_candidate() }

  // One of the paragraph's straight quotes may have no partner, and any of them could be that one.
  if @first_straight_quote.take() is some(first) and @is_open(:straight_quotes) {
    @withdraw_stops_after(first)
  }

  // A heading's straight quote that found no partner there must have closed the speech around it.
  if @openers[Int(Pair.straight_quotes)].size > 1 {
    @close(:straight_quotes)  // This ends the quotation that it was taken to open.
    @close(:straight_quotes)
  }

  @ending = :unfinished
  @paragraph_at = at
  @has_only_openers = true
  @repeats = [0; pair_count]
}

// Returns the stops that no closing mark can withdraw any more. They're those before this
// paragraph, and before every quote that's still open.
pub fn Sentences.firm_stops(self) -> [Stop] {
  claim result.is_prefix_of(@stops)
  claim every stop in result { @is_firm(stop.at) }

  var end = @paragraph_at
  for pair in Pair.all {
    if pair.spans_paragraphs and @openers[Int(pair)].first() is some(opener) {
      end = min(end, opener)
    }
  }

  @stops[..@stops.partition_point(stop => stop.at <= end)]
}

pub fn Sentences.forget_after(edit self, at: Size) {
  claim @follows(old self, none, 0)
  claim every i, stop in old @stops {
    if stop.at <= at { @stops.get(i) == stop }
  }

  claim @is_firm(at) == (old self).is_firm(at)

  @withdraw_stops_after(at)
  @ending = :unfinished
}

// Returns the quotations that are left open if the book ends here, in no particular order.
pub fn Sentences.left_open(self) -> List<OpenQuote> {
  var quotes = copy @continuity.closed_too_late
  for pair in Pair.all {
    if not pair.spans_paragraphs { continue }
    for at in @openers[Int(pair)] { quotes.push(OpenQuote { at, pair }) }
  }

  quotes
}

pub fn Sentences.finish(take self, end: Size) -> List<Stop> {
  proved require @has_no_mark_after(end)
  claim every stop in result { @holds(stop) }
  claim every j, later in result {
    every i in 0..j { result[i].is_behind(later.at, later.tally) }
  }

  claim every i, stop in @stops {
    if @is_firm(stop.at) { result.get(i) == stop }
  }

  @break_paragraph(end)
  take @stops
}

// Takes in any character but an opener or a space.
inline fn Sentences.advance(edit self, ending: Ending) {
  @ending = ending
  @has_only_openers = false
  @continuity.add_text()
}

// A letter or an opener begins a new sentence, if the last one has ended beyond doubt.
inline fn Sentences.begin_text(edit self) {
  if @ending is :full_stop | :question_or_exclamation { @accept_candidate() }
  @ending = :unfinished
}

fn Sentences.accept_candidate(edit self) {
  if @candidate is some(stop) { @stops.push(stop) }
}

fn Sentences.open(edit self, pair: Pair, at: Size) {
  proved require @has_no_mark_after(at)
  claim @follows(old self, none, at)

  // This may be a closing quote that was typed the wrong way round, so don't stop just before it.
  if pair.is_quote and @is_open(pair) { @ending = :unfinished }
  @begin_text()
  @continuity.add_text()
  if @continues_quotation(pair) {
    @repeats[Int(pair)] += 1
    @continuity.repeat(pair)
  } else {
    @openers[Int(pair)].push(at)
  }
}

// A quotation of several paragraphs repeats its opener in each, and is closed only once. Once each
// that's open has had its repeat, a further opener starts an inner quotation.
fn Sentences.continues_quotation(self, pair: Pair) -> Bool {
  opener = @openers[Int(pair)].last() else return false
  pair.spans_paragraphs
    and @has_only_openers
    and opener < @paragraph_at
    and @repeats[Int(pair)] < @openers[Int(pair)].size
}

// Says whether the latest opener that's still open is in this paragraph or heading.
fn Sentences.has_own_opener(self, pair: Pair) -> Bool {
  @openers[Int(pair)].last() is some(opener) and opener >= @paragraph_at
}

// An opener that starts a heading is taken for a repeat, unless a closer there pairs with it.
fn Sentences.would_close_repeat(self, pair: Pair) -> Bool {
  @repeats[Int(pair)] > 0 and not @continuity.is_in_paragraph() and not @has_own_opener(pair)
}

// Returns where the quotation that a closer would end has its start.
spec fn Sentences.start_of(self, pair: Pair) -> Int {
  if @would_close_repeat(pair) {
    @paragraph_at
  } else {
    @openers[Int(pair)].last() else @paragraph_at
  }
}

// The stops inside a pair are withdrawn here, and not refused as they come, so that an opener which
// is never closed doesn't rule out the rest of the book.
fn Sentences.close(edit self, pair: Pair) {
  claim @follows(old self, none, 0)
  claim if pair.spans_paragraphs or (old self).is_open(pair) {
    @stops.all(stop => stop.at <= (old self).start_of(pair))
  }

  if @would_close_repeat(pair) {
    @repeats[Int(pair)] -= 1
    @withdraw_stops_after(@paragraph_at)
  } else if pair.spans_paragraphs {
    opener = @openers[Int(pair)].pop()
    @withdraw_stops_after(opener else @paragraph_at)
    if opener is some(at) { @continuity.close(OpenQuote { at, pair }) }
  } else if @openers[Int(pair)].pop() is some(at) and at >= @paragraph_at {
    @withdraw_stops_after(at)
  }

  // A quoted cry or question is often part of a longer sentence, as in 「救命！」他喊道。
  @advance(if @ending is :question_or_exclamation { :doubtful } else { @ending })
}

fn Sentences.add_straight_quote(edit self, pair: Pair, at: Size, opens: Pair) {
  proved require @has_no_mark_after(at)
  claim @follows(old self, none, at)

  if pair is :straight_quotes and @first_straight_quote is none { @first_straight_quote = at }

  // Between paragraphs, straight quotes pair with each other, and not with a speech's.
  closes = if @continuity.is_in_paragraph() {
    @is_open(pair) and not @continues_quotation(pair)
  } else {
    @has_own_opener(pair) or @would_close_repeat(pair)
  }

  if closes {
    @close(pair)
  } else if @is_open(:units_or_quotes) {
    // The marks in the rest of this paragraph could pair either way, so each both closes and opens.
    @close(:units_or_quotes)
    @openers[Int(Pair.units_or_quotes)].push(at)
  } else {
    // One missing mark makes every later closer look like an opener, so don't stop just before one.
    @ending = :unfinished
    @open(opens, at)
  }
}

fn Sentences.withdraw_stops_after(edit self, at: Size) {
  claim @stops.is_prefix_of(old @stops)
  claim every i, stop in old @stops {
    if stop.at <= at { i < @stops.size }
  }

  while @stops.last() is some(stop) and stop.at > at { _ = @stops.pop() }
}
