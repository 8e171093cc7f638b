// The plain reader that the claims speak of. It goes through a book or a sample a byte at a time,
// with no masks and no stops, and is never run.
part proofs/reading

import unicode
import ./counts { Policy }
import ./plain_markup { Effect, effect_of, has_no_element, is_markup, is_whole }
import ./tags

// What the reader knows between two bytes.
pub spec data Place {
  open: List<List<u8>> = [],    // the names of the open elements, from the root in
  markup: List<u8> = [],        // as much of a tag or an entity as has come
  is_mismatched: Bool = false,  // Some end tag didn't match.
}

pub spec fn place_at(text: [u8], at: Int) -> Place {
  if 0 < at <= text.size { place_at(text, at - 1).after(text[at - 1]) } else { Place {} }
}

// Counts the characters before `at` that a store would.
pub spec fn count_to(text: [u8], at: Int, policy: Policy) -> Int {
  claim 0 <= result <= max(at, 0)

  if not 0 < at <= text.size { return 0 }
  place = place_at(text, at - 1)
  count_to(text, at - 1, policy) + Int(place.counts(place.shown(text, at - 1), policy))
}

pub spec fn end_of(text: [u8]) -> Place { place_at(text, text.size) }

pub spec fn count_of(text: [u8], policy: Policy) -> Int { count_to(text, text.size, policy) }

// Returns the offset after each tag that ends a chapter, as far as `at`.
pub spec fn chapter_ends_to(text: [u8], at: Int) -> [Int] {
  if not 0 < at <= text.size { return [] }
  earlier = chapter_ends_to(text, at - 1)
  markup = place_at(text, at - 1).markup + [text[at - 1]]
  if markup.size > 1 and is_whole(markup) and ends_chapter(effect_of(markup), place_at(text, at)) {
    earlier + [at]
  } else {
    earlier
  }
}

// A chapter isn't the root, and isn't inside a note or a <chapter> other than the root.
pub spec fn ends_chapter(effect: Effect, around: Place) -> Bool {
  (effect == :closes("chapter".bytes) or effect == :opens_and_closes("chapter".bytes))
    and not around.open.is_empty()
    and not around.open[1..].has("chapter".bytes)
    and not around.is_in_note()
}

pub spec fn Place.counts(self, class: Class, policy: Policy) -> Bool {
  not @open.is_empty()
    and (class is :letter or (class is :punctuation and policy.punctuation))
    and (policy.notes or not @is_in_note())
    and (policy.guides or not @is_in_guide())
}

pub spec fn Place.is_in_note(self) -> Bool { @open.has("note".bytes) }

pub spec fn Place.is_in_guide(self) -> Bool {
  @open.has("rt".bytes) or @open.has("rtc".bytes) or @open.has("rp".bytes)
}

// Says that it's inside the root, and in no markup, ruby, guide, note or reference.
pub spec fn Place.allows_cut(self) -> Bool {
  @markup.is_empty()
    and not @open.is_empty()
    and not @is_mismatched
    and not (@open.has("ruby".bytes)
      or @is_in_guide()
      or @is_in_note()
      or @open.has("noteref".bytes))
}

// Says that no character starts before `at` and ends after it.
pub spec fn is_seam(text: [u8], at: Int) -> Bool {
  every i in max(at - 3, 0)..min(at, text.size) {
    if utf8_whole(text, i) { i + utf8_width(text[i]) <= at }
  }
}

pub type Class = nothing | letter | punctuation

pub fn class_of(character: Char) -> Class {
  if character.is_space() { return :nothing }
  if unicode.category(character).label.starts_with("P") { :punctuation } else { :letter }
}

// A character shows at its first byte. A broken one shows as U+FFFD, which isn't punctuation.
pub spec fn class_at(text: [u8], at: Int) -> Class {
  opaque

  if not 0 <= at < text.size or is_continuation_byte(text, at) { return :nothing }
  if not utf8_whole(text, at) { return :letter }
  class_of(Char.of(u32(utf8_point(text, at))) else '\u{fffd}')
}

// An entity shows at its semicolon.
spec fn Place.shown(self, text: [u8], at: Int) -> Class {
  if @markup.is_empty() and text.get(at) is not some('<' | '&') { return class_at(text, at) }
  if @markup.first() == '&' and text.get(at) == ';' {
    class_of_entity(@markup[1..])
  } else {
    :nothing
  }
}

pub spec fn class_of_entity(name: [u8]) -> Class {
  if name.size <= 1 << 48 and tags.entity_named(name) is some(character) {
    class_of(character)
  } else {
    :nothing
  }
}

pub spec fn Place.after(self, byte: u8) -> Place {
  if @markup.is_empty() and byte is not '<' | '&' { return self }
  markup = @markup + [byte]
  if is_whole(markup) {
    Place { ..self, markup: [] }.follow(effect_of(markup))
  } else {
    Place { ..self, markup }
  }
}

pub spec fn Place.follow(self, effect: Effect) -> Place {
  match effect {
    :opens(name) => Place { ..self, open: @open + [name] }
    :closes(name) if @open.last() == name => Place { ..self, open: @open[..@open.size - 1] }
    :closes(_) => Place { ..self, is_mismatched: true }
    :opens_and_closes(_) | :neither => self
  }
}
