// Pairs the quotes and brackets of the book's prose.
//
// Each <p> and </p> starts a new *stretch* of the prose. A stretch that's in no paragraph, such as
// a heading, is an *interlude*. A speech may run past an interlude, so the marks there pair with
// each other first, and only one that has no partner there acts on the speech.
import ./characters { Kind, Pair, pair_count }
import ./open_quotes { Continuity, OpenQuote }

pub type Marks {
  // For each Pair, these are the offsets of the marks that are still open.
  openers: List<List<Size>>,
  stretch: Stretch = Stretch {},
  continuity: Continuity = Continuity(),
}
  claim if @stretch.first_straight_quote is some(at) { at >= @stretch.at }
  claim @openers.size == Pair.all.size
  claim every marks in @openers {
    every at in marks { marks[0] <= at }
  }

// What's known of the stretch that's being read. Its counts are for each Pair.
type Stretch {
  at: Size = 0,
  has_only_openers: Bool = true,
  // A quotation of several paragraphs repeats its opener at the start of each.
  repeats: [Size; pair_count] = [0; pair_count],
  // An opener like that in an interlude starts a quotation of its own if a closer there pairs with
  // it, and otherwise changes nothing.
  possible_repeats: [Size; pair_count] = [0; pair_count],
  first_straight_quote: Size? = none,
}

// This runs twice for each paragraph, and assigning a whole Stretch would be slower.
inline fn Stretch.restart(edit self, at: Size) {
  claim self == Stretch { at }

  @at = at
  @has_only_openers = true
  @repeats = [0; pair_count]
  @possible_repeats = [0; pair_count]
  @first_straight_quote = none
}

// The opener that a closing mark pairs with. The first of these that applies is the one.
type Partner =
  | in_stretch(at: Size)
  | possible_repeat
  | before_stretch(at: Size)  // Only a Pair that spans paragraphs looks this far back.
  | missing

// What a straight quote did. `start` is what `Marks.close` returns.
pub type Turn = opened | closed(start: Size?)

// Says that no closing mark can reach back past this offset any more. One reaches no further than
// its stretch, or a quote that's open.
pub spec fn Marks.is_firm(self, at: Int) -> Bool {
  at <= @stretch.at and every pair: Pair {
    if pair.spans_paragraphs {
      every opener in @openers[Int(pair)] { at <= opener }
    }
  }
}

pub spec fn Marks.has_none_after(self, at: Int) -> Bool {
  @stretch.at <= at and every marks in @openers {
    every opener in marks { opener <= at }
  }
}

// Returns where the quotation that a closer would end has its start.
pub spec fn Marks.start_of(self, pair: Pair) -> Int {
  if @partner(pair) is :possible_repeat {
    @stretch.at
  } else {
    @openers[Int(pair)].last() else @stretch.at
  }
}

// Returns the latest opener that's still open, if it's in this stretch.
pub spec fn Marks.opener_in_stretch(self, pair: Pair) -> Size? {
  if @openers[Int(pair)].last() is some(at) and at >= @stretch.at { at } else { none }
}

pub spec fn Marks.first_straight_quote(self) -> Size? { @stretch.first_straight_quote }

pub fn Marks.new() -> Marks { Marks { openers: Pair.all.map(_ => List<Size>()) } }

pub fn Marks.is_open(self, pair: Pair) -> Bool {
  @openers[Int(pair)].last() is some(opener) and (pair.spans_paragraphs or opener >= @stretch.at)
}

// Returns what a mark means after the text so far. A low quote is closed by a high one that faces
// either way, as in „Sein“ and „byt”.
pub fn Marks.meaning_of(self, kind: Kind) -> Kind {
  low: Pair = match kind {
    :opener(:double_quotes) | :closer(:double_quotes) => :low_double_quotes
    :opener(:single_quotes) | :closer(:single_quotes) => :low_single_quotes
    else => return kind
  }

  if @is_open(low) { :closer(low) } else { kind }
}

// Takes in any character but an opener or a space.
pub inline fn Marks.add_text(edit self) {
  @stretch.has_only_openers = false
  @continuity.add_text()
}

pub fn Marks.open(edit self, pair: Pair, at: Size) {
  proved require @has_none_after(at)

  @continuity.add_text()
  if not @would_repeat(pair) {
    @openers[Int(pair)].push(at)
  } else if @is_in_interlude() {
    @stretch.possible_repeats[Int(pair)] += 1
  } else {
    @stretch.repeats[Int(pair)] += 1
    @continuity.repeat(pair)
  }
}

// Returns where the text that the closer encloses has its start, or none if it encloses nothing. A
// quote that was never opened is taken to start with its stretch.
pub fn Marks.close(edit self, pair: Pair) -> Size? {
  claim if pair.spans_paragraphs or (old self).is_open(pair) { result == (old self).start_of(pair) }

  @add_text()
  match @partner(pair) {
    :in_stretch(at) | :before_stretch(at) => {
      _ = @openers[Int(pair)].pop()
      @continuity.close(OpenQuote { at, pair })
      at
    }
    :possible_repeat => {
      @stretch.possible_repeats[Int(pair)] -= 1
      @stretch.at
    }
    :missing => if pair.spans_paragraphs { @stretch.at } else { none }
  }
}

// Straight quotes open and close in turn. `opens` is the Pair that this one starts if it closes
// nothing, which is `units_or_quotes` after a number.
pub fn Marks.add_straight_quote(edit self, pair: Pair, at: Size, opens: Pair) -> Turn {
  proved require @has_none_after(at)

  if pair is :straight_quotes and @stretch.first_straight_quote is none {
    @stretch.first_straight_quote = at
  }

  if @would_straight_quote_close(pair) { return :closed(@close(pair)) }
  if not @is_open(:units_or_quotes) {
    @open(opens, at)
    return :opened
  }

  // The marks in the rest of this stretch could pair either way, so each both closes and opens.
  start = @close(:units_or_quotes)
  @open(:units_or_quotes, at)
  :closed(start)
}

// The caller ends the stretch first, both here and at a paragraph's end.
pub fn Marks.start_paragraph(edit self, at: Size) { @continuity.start_paragraph(at) }

// `start` is the offset of its start tag.
pub fn Marks.end_paragraph(edit self, start: Size, at: Size) {
  @continuity.end_paragraph(start, at)
}

// Starts the next stretch at `at`. If the last one ended inside a straight quotation, this returns
// the earliest place where that may have started.
pub inline fn Marks.end_stretch(edit self, at: Size) -> Size? {
  proved require @has_none_after(at)

  // One of the stretch's straight quotes may have no partner, and any of them could be that one.
  var quoted_from = if @is_open(:straight_quotes) { @stretch.first_straight_quote } else { none }

  // Only an interlude opens a second straight quotation. Its mark has found no partner there, so it
  // must have closed the speech.
  edit straight = @openers[Int(Pair.straight_quotes)]
  if straight is [speech, _, ..] {
    @continuity.close(OpenQuote { at: speech, pair: :straight_quotes })
    quoted_from = min(speech, quoted_from else speech)
    straight.clear()
  }

  @stretch.restart(at)
  quoted_from
}

// Returns the last offset that no closing mark can reach back past.
pub fn Marks.firm_end(self) -> Size {
  claim @is_firm(result)

  var end = @stretch.at
  for pair in Pair.all {
    if pair.spans_paragraphs and @openers[Int(pair)].first() is some(opener) {
      end = min(end, opener)
    }
  }

  end
}

// Returns the quotations that are left open if the book ends here, in no particular order.
pub fn Marks.left_open(self) -> List<OpenQuote> {
  var quotes = copy @continuity.closed_too_late
  for pair in Pair.all {
    if not pair.spans_paragraphs { continue }
    for at in @openers[Int(pair)] { quotes.push(OpenQuote { at, pair }) }
  }

  quotes
}

fn Marks.is_in_interlude(self) -> Bool { not @continuity.is_in_paragraph() }

fn Marks.partner(self, pair: Pair) -> Partner {
  match @openers[Int(pair)].last() {
    some(at) if at >= @stretch.at => :in_stretch(at)
    _ if @stretch.possible_repeats[Int(pair)] > 0 => :possible_repeat
    some(at) if pair.spans_paragraphs => :before_stretch(at)
    else => :missing
  }
}

// Says whether an opener here would repeat one from an earlier stretch. Once each that's open has
// had its repeat, a further opener starts an inner quotation.
fn Marks.would_repeat(self, pair: Pair) -> Bool {
  if not @stretch.has_only_openers { return false }
  latest = @openers[Int(pair)].last() else return false
  so_far = @stretch.repeats[Int(pair)] + @stretch.possible_repeats[Int(pair)]
  pair.spans_paragraphs and latest < @stretch.at and so_far < @openers[Int(pair)].size
}

fn Marks.would_straight_quote_close(self, pair: Pair) -> Bool {
  match @partner(pair) {
    :in_stretch(_) | :possible_repeat => true
    // In an interlude it opens for now, and `end_stretch` judges it if it finds no partner there.
    :before_stretch(_) => not @is_in_interlude() and not @would_repeat(pair)
    :missing => false
  }
}
