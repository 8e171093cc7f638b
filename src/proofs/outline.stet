// How an outline's elements fit together.
part of outline

spec fn Element.inside(self) -> Context { @around.entering(@role) }

// Says that `context` is the one inside `parent`, which is among the first `count` elements. It's
// the last of them if no sample can end in it.
spec fn has_context(elements: [Element], parent: ElementId?, context: Context, count: Int) -> Bool {
  count <= elements.size
    and (context.in_note or every id in 0..count { not elements[id].inside().in_note })
    and (context.in_ruby or not context.in_guide)
    and match parent {
      some(id) => id < count
        and context == elements[id].inside()
        and (context.allows_cut() or id == count - 1)
      none => context == Context {}
    }
}

spec fn context_at(place: Place) -> Context {
  Context {
    in_ruby: place.open.has("ruby".bytes),
    in_guide: place.is_in_guide(),
    in_note: place.is_in_note(),
    in_reference: place.open.has("noteref".bytes),
  }
}

spec fn has_path(element: Element, path: [List<u8>], around: [List<u8>], note: LatestNote) -> Bool {
  name = path.last() else return false
  path == around + [name]
    and tags.is_name(name)
    and element.inside() == context_at(Place { open: path })
    and (element.role is not :note or (note.at == element.at and note.around == around))
    and (not element.inside().in_note or path.size > note.around.size)
}

proof fn role_goes_by_name(place: Place, name: [u8]) {
  claim context_at(Place { open: place.open + [name] }) == context_at(place).entering(role_of(name))
}

pub proof fn Outline.is_also_of(self, text: [u8], other: [u8], end: Int) {
  require @is_of(text, end), 0 <= end <= min(text.size, other.size), text[..end] == other[..end]
  claim @is_of(other, end)
}

pub proof fn Outline.has_name(self, text: [u8], id: ElementId) {
  require @is_of(text, text.size), not @place_in(id).open.is_empty()
  claim @element(id).at + 1 + @element(id).name_size <= text.size
  claim @place_in(id).open.last() == @element(id).name(text)
  claim tags.is_name(@element(id).name(text))
}
