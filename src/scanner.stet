// The one scan of a book. Runs of letters and commas are counted from their masks, and only markup,
// sentence endings and rare characters are visited one at a time.
part proofs/scanner

import masks
import ./blocks { block_size }
import ./chapters { Chapters }
import ./characters
import ./counts { Passage, Policy, Tally, counts_all }
import ./forbidden
import ./namespaces { Scope }
import ./neighbors
import ./notes { Note, Notes }
import ./open_quotes { OpenQuote }
import ./outline { Outline }
import ./outside_root
import ./plain_markup
import ./problems { InvalidBook }
import ./reading { Place, count_to, is_seam, passes, place_at }
import ./rubies
import ./sentences { Sentences, Stop, Stops }
import ./stores { Store }
import ./tags { StartTag }
import ./terms { Measures }

pub type Book {
  pub readonly text: [u8],
  pub readonly outline: Outline,
  pub readonly stops: Stops,
  pub readonly notes: List<Note>,
  pub readonly left_open: List<OpenQuote>,
  pub readonly chapter_ends: List<Size>,
  pub readonly size: Tally? = none,        // An excerpt doesn't know this.
  pub readonly is_whole: ProofOnly<Bool>,  // The scan reached the root's end tag.
}
  claim if @size is some(size) {
    every policy: Policy { size.count(policy) == reading.count_of(@text, policy) }
  }
  claim every stop in @stops { reading.agrees_on_chapters(@chapter_ends, @text, stop.at) }
  claim @outline.is_of(@text, @text.size)
  claim notes.are_in(@notes, @text, @text.size)
  claim every j, later in @stops {
    every i in 0..j { @stops[i].at <= later.at }
  }
  // No stop is inside a character, a tag, a ruby, a note or a reference.
  claim every stop in @stops { is_stop_in(stop, @text, @outline, @notes) }
  claim every stop in @stops {
    every policy: Policy {
      stop.tally.notes.count(policy) == notes.needed_count(@notes, stop.at, policy)
    }
  }

pub fn Book.measures(self) -> Measures { Measures { size: @size, chapter_ends: @chapter_ends } }

// Says that the plain reader, when it gets to the stop, agrees with all that's recorded there.
pub spec fn is_stop_in(stop: Stop, text: [u8], elements: Outline, all_notes: [Note]) -> Bool {
  place_at(text, stop.at) == elements.place_in(stop.innermost)
    and elements.place_in(stop.innermost).allows_cut()
    and is_counted(text, stop.at, stop.tally.body, all_notes)
}

pub spec fn is_counted(text: [u8], at: Int, body: Passage, all_notes: [Note]) -> Bool {
  opaque

  is_seam(text, at)
    and (every note in all_notes { note.end <= at or note.start >= at })
    and every policy: Policy {
      count_to(text, at, policy) == body.count(policy) + notes.count_before(all_notes, at, policy)
    }
}

pub fn scan(text: [u8]) -> Book {
  claim never panics
  claim if succeeds { result.is_whole and result.text == text and is_utf8(text) }
  claim if succeeds { result.size is not none }
  claim if succeeds { plain_markup.has_no_forbidden(text) }
  claim if succeeds {
    result.chapter_ends == reading.chapter_ends_to(text, text.size)
  }

  root_at = outside_root.read_prolog(text)
  if text.utf8() is none {
    fail InvalidBook { problem: :not_utf8, at: valid_size(text) }
  }

  if forbidden.find(text) is some(at) { fail InvalidBook { problem: :forbidden_character, at } }

  var scanner = Scanner.from_root(text, root_at)
  scanner.read(text)
  if scanner.outline.innermost is some(open) {
    fail InvalidBook { problem: :unclosed_element, at: scanner.outline.element(open).at }
  }

  outside_root.check_epilog(text, scanner.at)
  proof reading.reads_outside_root(text, scanner.at, text.size)
  size = Tally { body: scanner.passage, notes: scanner.notes.total() }
  Book { ..scanner.finish(text), size }
}

// Returns how many bytes at the start of the text are valid UTF-8.
fn valid_size(text: [u8]) -> Size {
  var at: Size = 0
  while text.decode_char(at) is some((_, size)) { at += size }
  at
}

// Its methods are given the book from its start, and may be given more of it each time.
pub type Scanner {
  pub readonly at: Size = 0,
  outline: Outline = Outline(),
  pub readonly sentences: Sentences = Sentences(),
  notes: Notes = Notes(),
  chapters: Chapters = Chapters(),
  passage: Passage = Passage {},  // This counts the open note, or else the body.
  body_before_note: Passage = Passage {},
  namespaces: Scope = Scope(),
}
  // However the book goes on, a firm stop is never withdrawn.
  claim every method except [forget_after] { @sentences.keeps_firm_stops_of(old @sentences) }
  claim every method { (old @chapters).ends.is_prefix_of(@chapters.ends) }

// Says that it's where the plain reader is at `at`, and has counted what that has.
pub spec fn Scanner.has_read(self, text: [u8], at: Int) -> Bool {
  opaque

  claim if result {
    0 <= at <= text.size and @passage.count(counts_all) <= count_to(text, at, counts_all)
  }

  @is_behind(at)
    and @has_counted(text, at)
    and place_at(text, at) == @outline.place()
    and @chapters.ends == reading.chapter_ends_to(text, at)
}

// Reads as far as the end of the root element's start tag.
pub fn Scanner.new(text: [u8]) -> Scanner {
  claim never panics
  claim if succeeds {
    result.has_read(text, result.at) and text.get(result.at - 1) == '>'
  }

  Scanner.from_root(text, outside_root.read_prolog(text))
}

// Does the same for a caller that has already read the prolog, which ends at `root_at`.
fn Scanner.from_root(text: [u8], root_at: Size) -> Scanner {
  proved require plain_markup.has_no_element(text, 0, root_at)
  claim never panics
  claim if succeeds {
    result.has_read(text, result.at) and text.get(result.at - 1) == '>'
  }

  if text.get(root_at) != '<' { fail InvalidBook { problem: :no_root, at: root_at } }
  var scanner = Scanner {}
  proof reading.reads_outside_root(text, 0, root_at)
  scanner.at = scanner.read_tag(text, root_at)
  scanner
}

pub fn Scanner.measures(self) -> Measures { Measures { chapter_ends: @chapters.ends } }

pub fn Scanner.is_done(self) -> Bool { @outline.innermost is none }

// Returns the first stop that fits no store even without its notes, once no later text can withdraw
// it. It also waits for the scan to be at a place where a note could come.
pub fn Scanner.firm_stop(self, all_stores: [Store]) -> Stop? {
  proved require @measures().can_judge_all(all_stores)
  claim if result is some(stop) {
    @sentences.stops.has(stop)
      and @sentences.is_firm(stop.at)
      and terms.meets_no_terms(stop, all_stores, @measures())
  }

  if not @outline.context.allows_cut() { return none }
  stops = @sentences.firm_stops()
  stops.get(stops.partition_point(stop => not terms.fits_none(stop, all_stores, @measures())))
}

pub fn Scanner.has_note(self, id: [u8]) -> Bool { @notes.has(id) }

pub fn Scanner.missing_notes(self, last: Stop) -> List<List<u8>> { @notes.missing(last.at) }

// Drops the later stops and references. Only notes may be read after this.
pub fn Scanner.forget_after(edit self, last: Stop) {
  proved require @sentences.stops.has(last), @sentences.is_firm(last.at)
  claim every text: List<u8> {
    if (old self).has_read(text, @at) { @has_read(text, @at) }
  }

  claim @sentences.stops.has(last) and @sentences.is_firm(last.at)

  @sentences.forget_after(last.at)
  @notes.forget_references_from(last.at)
  @namespaces.return_to_root()  // In the book, those notes aren't in the elements that are open.
}

pub fn Scanner.finish(take self, text: [u8]) -> Book {
  proved require @has_read(text, @at)
  claim never panics
  claim if succeeds { result.is_whole == @is_done() }
  claim if succeeds {
    every i, stop in @sentences.stops {
      if @sentences.is_firm(stop.at) {
        i < result.stops.size and stop.tally.is_within(result.stops[i].tally)
      }
    }
  }

  is_whole: ProofOnly<Bool> = proof_only(@is_done())
  left_open = @sentences.marks.left_open()
  chapter_ends = copy @chapters.ends
  spec scanned = self
  var stops = (take @sentences).finish(@at)
  spec unresolved = stops
  all_notes = (take @notes).resolve(edit stops)
  prove every i, stop in stops { is_stop_in(stop, text, scanned.outline, all_notes) } by {
    prove is_stop_in(unresolved[i], text, scanned.outline, scanned.notes.notes)
    marks_change_no_count(text, stop, scanned.notes.notes, all_notes)
  }

  prove every stop in stops { reading.agrees_on_chapters(chapter_ends, text, stop.at) } by {
    reading.chapters_end_in_order(text, stop.at, scanned.at)
  }

  Book { text, outline: take @outline, stops, notes: all_notes, left_open, chapter_ends, is_whole }
}

// Reads until the root element closes or the text ends. If the book goes on, it has to be with a
// `<`. That may cut a comment short, which is then malformed, but is read again by the next call.
pub simd fn Scanner.read(edit self, text: [u8]) {
  proved require @has_read(text, @at)
  claim never panics
  claim if succeeds or fails InvalidBook { problem: :malformed_tag, .. } { @has_read(text, @at) }

  claim if fails InvalidBook { problem: :malformed_tag, .. } { text.get(@at) == '<' }
  claim if succeeds and @is_done() { @at == old @at or text.get(@at - 1) == '>' }
  claim if succeeds { @is_done() or @at == text.size }

  while @at < text.size and not @is_done() { @read_block(text) }
}

// Reads everything that starts in the next block. The last of it may end far past the block.
inline fn Scanner.read_block(edit self, text: [u8]) {
  proved require @has_read(text, @at)
  claim never panics
  claim if succeeds or fails InvalidBook { problem: :malformed_tag, .. } { @has_read(text, @at) }

  claim if fails InvalidBook { problem: :malformed_tag, .. } { text.get(@at) == '<' }
  claim if succeeds and @is_done() { @at == old @at or text.get(@at - 1) == '>' }

  base = @at
  block = blocks.classify(text, base)
  events = block.markup | block.endings | block.others
  while @at < base + block_size and not @is_done() {
    invariant base <= @at and @has_read(text, @at)

    unread = blocks.lanes_from(@at - base)
    next = events & unread
    run = unread & blocks.lanes_before_first(next)
    end = min(base + masks.first_set_bit(next), text.size)
    proof block.counts_run(text, base, @at, end, run)
    @add_run(text, block.letters & run, block.pauses & run, end)
    if next == 0 { return }

    proof block.has_event(text, base, masks.first_set_bit(next))
    if text[@at] != '<' {
      @at = @read_character(text, @at)
    } else if not @read_plain_rubies(text) {
      @at = @read_tag(text, @at)
    }
  }
}

// Returns false if none starts here. Such a ruby leaves the outline as it was, and to a sentence
// it's just a letter.
inline fn Scanner.read_plain_rubies(edit self, text: [u8]) -> Bool {
  proved require @has_read(text, @at), not @is_done()
  claim never panics
  claim @at >= old @at and (result or @at == old @at)
  claim @has_read(text, @at)

  var at = @at, letters: Size = 0, guide_letters: Size = 0
  while rubies.read_plain(text, at) is some(ruby) {
    invariant rubies.are_passed(text, @at, at, letters, guide_letters)
    invariant letters + guide_letters <= at

    prove every middle_at in at..at + block_size {
      if ruby.is_at(text, at, middle_at) {
        rubies.are_passed(text, at, at + ruby.size, ruby.letters, ruby.guide_letters)
      }
    } by {
      ruby.is_passed(text, at, middle_at)
    }

    at += ruby.size
    letters += ruby.letters
    guide_letters += ruby.guide_letters
  }

  if at == @at { return false }
  @at = at
  @count(letters, 0)
  @passage.guides.letters += guide_letters
  proof @has_passed(old self, text, old @at, at)
  if letters > 0 and @outline.context.is_prose() { @sentences.add_letter() }
  true
}

// Takes in the characters up to `end`, of which these are the masks.
inline fn Scanner.add_run(edit self, _text: [u8], letters: u64, pauses: u64, end: Size) {
  proved require @has_read(_text, @at), not @is_done()
  proved require reading.is_run(_text, @at, end, letters.count_ones(), pauses.count_ones())
  claim never panics
  claim @at == end and @has_read(_text, end)

  proof reading.reads_run(_text, @at, end, letters.count_ones(), pauses.count_ones())
  @count(letters.count_ones(), pauses.count_ones())
  proof @has_passed(old self, _text, @at, end)
  @at = end

  // Only the first character of a run can change how the sentence before it ended.
  if (letters | pauses) == 0 or not @outline.context.is_prose() { return }
  if masks.first_set_bit(letters) < masks.first_set_bit(pauses) {
    @sentences.add_letter()
  } else {
    @sentences.add_pause()
  }
}

inline fn Scanner.count(edit self, letters: Size, punctuation: Size) {
  edit counted = if @outline.context.in_guide { @passage.guides } else { @passage.text }
  counted.letters += letters
  counted.punctuation += punctuation
}

// Like `read_tag`, this returns where it ended.
fn Scanner.read_character(edit self, text: [u8], at: Size) -> Size {
  proved require @has_read(text, at), not @is_done(), at < text.size, text[at] != '<'
  claim never panics
  claim if succeeds { at < result and @has_read(text, result) }
  claim never fails InvalidBook { problem: :malformed_tag, .. }

  (character, end) = decode(text, at)
  kind = neighbors.kind_in(text, at, end, character)
  @count(Int(kind.class() is :letter), Int(kind.class() is :punctuation))
  proof {
    characters.kind_is_counted_right(character)
    @has_passed(old self, text, at, end)
    @may_stop(text, end)
  }

  if @outline.context.is_prose() {
    @sentences.add(@sentences.marks.meaning_of(kind), at, @stop_at(end))
  }

  end
}

// Describes the place that the scan has reached, or returns none if no sample may end there.
inline fn Scanner.stop_at(self, at: Size) -> Stop? {
  if not @outline.context.allows_cut() { return none }
  Stop { at, innermost: try @outline.innermost, tally: Tally { body: @passage } }
}

// Returns the character or the entity that starts at `at`, and the offset after it.
fn decode(text: [u8], at: Size) -> (Char, Size) {
  proved require place_at(text, at).markup.is_empty(), text.get(at) != '<'
  claim if succeeds {
    at < result.1 and reading.passes_character(text, at, result.1, result.0)
  }

  if text[at] == '&' {
    (character, end) = tags.read_entity(text, at)
    proof reading.reads_markup(text, at, end)
    return (character, end)
  }

  (character, size) = text.decode_char(at) else fail InvalidBook { problem: :not_utf8, at }
  proof reading.reads_character(text, at)
  (character, at + size)
}

fn Scanner.read_tag(edit self, text: [u8], at: Size) -> Size {
  proved require @has_read(text, at), text.get(at) == '<'
  claim never panics
  claim if succeeds {
    at < result and @has_read(text, result) and text[result - 1] == '>'
  }

  claim if fails InvalidBook { problem: :malformed_tag, .. } { identical(self, old self) }

  markup = tags.read_tag(text, at)
  proof reading.reads_markup(text, at, markup.end_offset())
  proof @has_passed(self, text, at, markup.end_offset())
  match markup {
    :start(tag) => {
      @open(text, tag, at)
      if tag.is_self_closing { @close(text, tag.name, at, tag.end) }
      tag.end
    }
    :end(name, end) => {
      @close(text, name, at, end)
      end
    }
    :remark(end) => end
  }
}

fn Scanner.open(edit self, _text: [u8], tag: StartTag, at: Size) {
  proved require @has_read(_text, at), @has_counted(_text, tag.end)
  proved require tags.Tag.start(tag).is_at(_text, at), passes(_text, at, tag.end, 0, 0)
  claim if succeeds { @is_behind(at) and @has_counted(_text, tag.end) }
  claim @chapters.ends == old @chapters.ends
  claim if succeeds {
    @outline.place().open == (old @outline).place().open + [tag.name]
  }

  claim never fails InvalidBook { problem: :malformed_tag, .. }

  if outline.is_epub_reference(tag) { fail InvalidBook { problem: :epub_reference, at } }
  is_root = @outline.innermost is none
  if not is_root { @chapters.open(tag.name) }
  @namespaces.open(tag, at, is_root)

  match @outline.open(tag.name, at) {
    :paragraph => if @outline.context.is_prose() { @sentences.start_paragraph(at) }
    :note => {
      @notes.open(tag.attribute("id") else fail InvalidBook { problem: :missing_id, at }, at)
      @namespaces.check_note(at)
      @body_before_note = replace(edit @passage, Passage {})
    }
    :reference => {
      id = tag.attribute("to") else fail InvalidBook { problem: :missing_target, at }
      @notes.add_reference(id, at, @outline.context.in_note)
    }
    :ruby | :guide | :other => {}
  }
}

fn Scanner.close(edit self, text: [u8], name: [u8], at: Size, end: Size) {
  proved require at < end, @is_behind(at), @has_counted(text, end), text[end - 1] == '>'
  proved require place_at(text, end) == @outline.place().follow(:closes(name))
  proved require reading.chapter_ends_to(text, end)
    == if reading.ends_chapter(:closes(name), place_at(text, end)) {
      @chapters.ends + [end]
    } else {
      @chapters.ends
    }

  claim if succeeds { @has_read(text, end) }
  claim never fails InvalidBook { problem: :malformed_tag, .. }

  element = @outline.close(text, name, at)
  if not @is_done() { @chapters.close(name, end, @outline.context.in_note) }
  prove place_at(text, end) == @outline.place()
  prove @chapters.ends == reading.chapter_ends_to(text, end)
  prove @chapters.depth == chapters.depth_in(@outline.place().open)
  proof if element.role is not :note { @may_stop(text, end) }
  @namespaces.close(element.at)
  is_prose = @outline.context.is_prose()
  match element.role {
    :paragraph => if is_prose { @sentences.end_paragraph(element.at, at) }
    :ruby => if is_prose { @sentences.end_ruby(@stop_at(end)) }
    :reference => if is_prose { @sentences.extend_to(@stop_at(end)) }
    :note => @notes.close(element.at, end, replace(edit @passage, @body_before_note))
    :guide | :other => {}
  }
}
