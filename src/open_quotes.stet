// Finds the quotations that are left open. One is if a paragraph or the book ends inside it, and
// the next paragraph that has any text doesn't repeat its opener.
import ./characters { Pair, pair_count }

// `at` is the offset of its opener.
pub data OpenQuote { at: Size, pair: Pair }

// A *break* for a Pair is a paragraph's end after which its opener wasn't repeated. A quotation is
// judged only when it closes, so a paragraph costs the same however many are open.
pub type Continuity {
  outermost_paragraph_at: Size? = none,  // This is none between paragraphs.
  has_text: Bool = false,
  // For each Pair, this is its latest break unless a repeat is still to come.
  breaks: [Size; pair_count] = [0; pair_count],
  // These are the breaks as the last paragraph that had text left them. No repeat can mend one.
  settled_breaks: [Size; pair_count] = [0; pair_count],
  pub readonly closed_too_late: List<OpenQuote> = [],
}

pub fn Continuity.new() -> Continuity { Continuity {} }

pub fn Continuity.is_in_paragraph(self) -> Bool { @outermost_paragraph_at is not none }

pub inline fn Continuity.add_text(edit self) { @has_text = true }

pub fn Continuity.start_paragraph(edit self, at: Size) {
  @settle()
  if @outermost_paragraph_at is none { @outermost_paragraph_at = at }
}

pub fn Continuity.end_paragraph(edit self, start: Size, at: Size) {
  @settle()
  @breaks = [at; pair_count]
  if @outermost_paragraph_at == start { @outermost_paragraph_at = none }
}

// A heading or other text between paragraphs neither breaks a quotation nor continues it.
fn Continuity.settle(edit self) {
  if @has_text and @is_in_paragraph() { @settled_breaks = @breaks }
  @has_text = false
}

// The paragraph that's being read has repeated this opener.
pub fn Continuity.repeat(edit self, pair: Pair) { @breaks[Int(pair)] = @settled_breaks[Int(pair)] }

pub fn Continuity.close(edit self, quote: OpenQuote) {
  if quote.at < @breaks[Int(quote.pair)] { @closed_too_late.push(quote) }
}
