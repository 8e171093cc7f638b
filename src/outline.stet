// Follows which elements are open, and remembers that for each place where a sample may end.
part proofs/outline

import ./problems { InvalidBook, Problem }
import ./reading { Place }
import ./tags

pub type Role = paragraph | ruby | guide | note | reference | other

pub fn role_of(name: [u8]) -> Role {
  match name {
    ['p'] => :paragraph
    ['r', 't' | 'p'] | ['r', 't', 'c'] => :guide
    _ if name == "ruby".bytes => :ruby
    _ if name == "note".bytes => :note
    _ if name == "noteref".bytes => :reference
    else => :other
  }
}

// A sample wouldn't have the note that such a link leads to.
pub inline fn is_epub_reference(tag: tags.StartTag) -> Bool {
  tag.has_epub_noteref_type and role_of(tag.name) is not :reference
}

// What kinds of element a piece of text is inside.
pub data Context {
  in_ruby: Bool = false,
  in_guide: Bool = false,
  in_note: Bool = false,
  in_reference: Bool = false,
}

// Prose is the text that the book's sentences are made of.
pub fn Context.is_prose(self) -> Bool { not (@in_guide or @in_note or @in_reference) }

pub fn Context.allows_cut(self) -> Bool { not (@in_ruby or @in_note or @in_reference) }

pub fn Context.entering(self, role: Role) -> Context {
  Context {
    in_ruby: @in_ruby or role is :ruby,
    in_guide: @in_guide or role is :guide,
    in_note: @in_note or role is :note,
    in_reference: @in_reference or role is :reference,
  }
}

fn misplacement(role: Role, around: Context, is_root: Bool) -> Problem? {
  match role {
    :paragraph | :other => none
    _ if is_root => :misplaced_root
    :guide if not around.in_ruby => :misplaced_guide
    :note if not around.allows_cut() => :misplaced_note
    else => none
  }
}

pub type ElementId = Size

// `at` is the offset of its start tag.
pub data Element { at: Size, name_size: Size, role: Role, around: Context, parent: ElementId? }

pub fn Element.name(self, text: [u8]) -> [u8] { text[@at + 1..@at + 1 + @name_size] }

// Each element links to its parent, so one id stands for a whole stack of open tags.
pub type Outline {
  elements: List<Element> = [],
  pub readonly innermost: ElementId? = none,
  pub readonly context: Context = Context {},
  // For each element, these are the names of those that it's in, and then its own.
  paths: ProofOnly<List<List<List<u8>>>> = proof_only([]),
  pub readonly note: ProofOnly<LatestNote> = proof_only(LatestNote {}),
}
  claim @paths.size == @elements.size
  claim has_context(@elements, @innermost, @context, @elements.size)
  claim every id, element in @elements {
    has_context(@elements, element.parent, element.around, id)
      and misplacement(element.role, element.around, element.parent is none) is none
  }
  claim every id, element in @elements {
    has_path(element, @paths[id], path_of(@paths, element.parent), @note)
  }

// Where the last note started, and the names of the elements around it.
pub spec data LatestNote { at: Int = 0, around: List<List<u8>> = [] }

spec fn path_of(paths: [List<List<u8>>], element: ElementId?) -> [List<u8>] {
  if element is some(id) and id < paths.size { paths[id] } else { [] }
}

// Returns where the plain reader is when it's directly in this element.
pub spec fn Outline.place_in(self, element: ElementId?) -> Place {
  Place { open: path_of(@paths, element) }
}

pub spec fn Outline.place(self) -> Place {
  claim @context == context_at(result)
  claim if @context.in_note { result.open.size > @note.around.size }

  @place_in(@innermost)
}

// Says that the elements' names are in the text, before `end`.
pub spec fn Outline.is_of(self, text: [u8], end: Int) -> Bool {
  every id, element in @elements {
    name_end = element.at + 1 + element.name_size
    name_end <= end <= text.size and @paths[id].last() == text[element.at + 1..name_end]
  }
}

// Says that it still knows each element that a sample may end in.
pub spec fn Outline.keeps(self, earlier: Outline) -> Bool {
  every id: ElementId {
    if earlier.place_in(id).allows_cut() { @place_in(id) == earlier.place_in(id) }
  }
}

pub fn Outline.new() -> Outline { Outline {} }

pub fn Outline.element(self, id: ElementId) -> Element {
  spec path = @place_in(id).open
  proved require not path.is_empty()
  claim never panics
  claim @place_in(result.parent).open == path[..path.size - 1]
  claim (result.parent is none) == (path.size == 1)

  @elements[id]
}

pub fn Outline.open(edit self, name: [u8], at: Size) -> Role {
  proved require tags.is_name(name)
  claim if succeeds {
    @place().open == (old self).place().open + [name] and @keeps(old self)
  }

  claim if succeeds {
    @note
      == if result is :note {
        LatestNote { at, around: (old self).place().open }
      } else {
        old @note
      }
  }

  claim if succeeds {
    result == role_of(name) and @context == (old @context).entering(result)
  }

  claim if succeeds and result is :note { (old @context).allows_cut() }

  role = role_of(name)
  if misplacement(role, @context, @innermost is none) is some(problem) {
    fail InvalidBook { problem, at }
  }

  spec around = @place()
  proof role_goes_by_name(around, name)
  @note = proof_only(if role is :note { LatestNote { at, around: around.open } } else { @note })
  @paths = proof_only(@paths + [around.open + [name]])
  @elements.push(Element { at, name_size: name.size, role, around: @context, parent: @innermost })
  @innermost = @elements.size - 1
  @context = @context.entering(role)
  role
}

// Closes the innermost element, and returns it.
pub fn Outline.close(edit self, text: [u8], name: [u8], at: Size) -> Element {
  proved require @is_of(text, text.size)
  claim if succeeds {
    (old self).place().open == @place().open + [name] and @keeps(old self)
  }

  claim if succeeds and result.role is :note {
    @note == LatestNote { at: result.at, around: @place().open }
  }

  claim if succeeds { old @context == @context.entering(result.role) }
  claim if succeeds and result.role is :note { @context.allows_cut() }

  element = @elements[@innermost else fail InvalidBook { problem: :wrong_end_tag, at }]
  if element.name(text) != name { fail InvalidBook { problem: :wrong_end_tag, at } }

  // No sample ends in such an element, so it's forgotten. It's the last, as its children were too.
  if not @context.allows_cut() { _ = @elements.pop() }
  @paths = proof_only(@paths[..@elements.size])
  @innermost = element.parent
  @context = element.around
  element
}
