// The one scan of a book. Runs of letters and commas are counted from their masks, and only markup,
// sentence endings and rare characters are visited one at a time.
import masks
import ./blocks { block_size }
import ./characters { Kind, is_apostrophe }
import ./counts { Passage, Tally }
import ./notes { Note, Notes }
import ./outline { Outline }
import ./problems { InvalidBook }
import ./sentences { Sentences, Stop, Stops }
import ./tags { StartTag }

pub data Book { text: [u8], outline: Outline, stops: Stops, notes: List<Note> }

pub fn scan(text: [u8]) -> Book {
  if text.utf8() is none {
    fail InvalidBook { problem: :not_utf8, at: valid_size(text) }
  }

  root_at =
    skip_remarks(text, if text.starts_with(byte_order_mark) { byte_order_mark.size } else { 0 })
  if text.get(root_at) != '<' { fail InvalidBook { problem: :no_root, at: root_at } }

  var scanner = Scanner { text }
  root_end = scanner.read_content(scanner.read_tag(root_at))
  end = skip_remarks(text, root_end)
  if end < text.size { fail InvalidBook { problem: :after_root, at: end } }

  var stops = (take scanner.sentences).finish(root_end)
  all_notes = (take scanner.notes).resolve(edit stops)
  Book { text, outline: take scanner.outline, stops, notes: all_notes }
}

const byte_order_mark = "\u{feff}"

// Returns how many bytes at the start of the text are valid UTF-8.
fn valid_size(text: [u8]) -> Size {
  var at: Size = 0
  while text.decode_char(at) is some((_, size)) { at += size }
  at
}

// Passes over what may come before and after the root element.
fn skip_remarks(text: [u8], from: Size) -> Size {
  var at = text.skip(from, tags.blank)
  while text.get(at) == '<' and tags.read_tag(text, at) is :remark(end) {
    at = text.skip(end, tags.blank)
  }

  at
}

type Scanner {
  text: [u8],
  outline: Outline = Outline(),
  sentences: Sentences = Sentences(),
  notes: Notes = Notes(),
  passage: Passage = Passage {},  // This counts the open note, or else the body.
  body_before_note: Passage = Passage {},
}

// Reads until the root element closes. Like the other `read_` methods, it returns where it ended.
simd fn Scanner.read_content(edit self, from: Size) -> Size {
  var at = from
  while @outline.innermost is some(open) {
    if at >= @text.size {
      fail InvalidBook { problem: :unclosed_element, at: @outline.element(open).at }
    }

    at = @read_block(at)
  }

  at
}

// Reads everything that starts in the block at `base`. The last of it may end far past the block.
inline fn Scanner.read_block(edit self, base: Size) -> Size {
  block = blocks.classify(@text, base)
  events = block.markup | block.endings | block.others
  var unread = blocks.lanes_from(0)
  loop {
    next = events & unread
    run = unread & blocks.lanes_before_first(next)
    @add_run(block.letters & run, block.pauses & run)
    if next == 0 { return base + block_size }

    at = base + masks.first_set_bit(next)
    end = if @text[at] == '<' { @read_tag(at) } else { @read_character(at) }
    if end >= base + block_size or @outline.innermost is none { return end }
    unread = blocks.lanes_from(end - base)
  }
}

inline fn Scanner.add_run(edit self, letters: u64, pauses: u64) {
  @count(letters.count_ones(), pauses.count_ones())

  // Only the first character of a run can change how the sentence before it ended.
  if (letters | pauses) == 0 or not @outline.context.is_prose() { return }
  if masks.first_set_bit(letters) < masks.first_set_bit(pauses) {
    @sentences.add_letter()
  } else {
    @sentences.add_pause()
  }
}

inline fn Scanner.count(edit self, letters: Size, punctuation: Size) {
  edit counted = if @outline.context.in_guide { @passage.guides } else { @passage.text }
  counted.letters += letters
  counted.punctuation += punctuation
}

fn Scanner.read_character(edit self, at: Size) -> Size {
  (character, end) = decode(@text, at)
  kind: Kind = if is_apostrophe(@text[at - 1], character, @text.get(end)) {
    :pause
  } else {
    characters.kind_of(character)
  }

  @count(Int(kind is :letter), Int(kind is not :letter | :space))
  if @outline.context.is_prose() { @sentences.add(kind, at, @stop_at(end)) }
  end
}

// Describes the place that the scan has reached, or returns none if no sample may end there.
inline fn Scanner.stop_at(self, at: Size) -> Stop? {
  if not @outline.context.allows_cut() { return none }
  Stop { at, innermost: try @outline.innermost, tally: Tally { body: @passage } }
}

// Returns the character or the entity that starts at `at`, and the offset after it.
fn decode(text: [u8], at: Size) -> (Char, Size) {
  if text[at] == '&' { return tags.read_entity(text, at) }
  (character, size) = text.decode_char(at) else panic("the book is valid UTF-8")
  (character, at + size)
}

fn Scanner.read_tag(edit self, at: Size) -> Size {
  text = @text
  match tags.read_tag(text, at) {
    :start(tag) => {
      @open(tag, at)
      if tag.is_self_closing { @close(tag.name, at, tag.end) }
      tag.end
    }
    :end(name, end) => {
      @close(name, at, end)
      end
    }
    :remark(end) => end
  }
}

fn Scanner.open(edit self, tag: StartTag, at: Size) {
  match @outline.open(tag.name, at) {
    :paragraph => if @outline.context.is_prose() { @sentences.break_paragraph(at) }
    :note => {
      @notes.open(tag.attribute("id") else fail InvalidBook { problem: :missing_id, at }, at)
      @body_before_note = replace(edit @passage, Passage {})
    }
    :reference => {
      id = tag.attribute("to") else fail InvalidBook { problem: :missing_target, at }
      @notes.add_reference(id, at, @outline.context.in_note)
    }
    :ruby | :guide | :other => {}
  }
}

fn Scanner.close(edit self, name: [u8], at: Size, end: Size) {
  element = @outline.close(@text, name, at)
  is_prose = @outline.context.is_prose()
  match element.role {
    :paragraph => if is_prose { @sentences.break_paragraph(at) }
    :ruby => if is_prose { @sentences.end_ruby(@stop_at(end)) }
    :reference => if is_prose { @sentences.extend_to(@stop_at(end)) }
    :note => @notes.close(element.at, end, replace(edit @passage, @body_before_note))
    :guide | :other => {}
  }
}
