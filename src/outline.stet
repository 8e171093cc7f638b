// Follows which elements are open, and remembers that for each place where a sample may end.
import ./problems { InvalidBook, Problem }

pub type Role = paragraph | ruby | guide | note | reference | other

pub fn role_of(name: [u8]) -> Role {
  match name {
    ['p'] => :paragraph
    ['r', 't' | 'p'] | ['r', 't', 'c'] => :guide
    _ if name == "ruby".bytes => :ruby
    _ if name == "note".bytes => :note
    _ if name == "noteref".bytes => :reference
    else => :other
  }
}

// What kinds of element a piece of text is inside.
pub data Context {
  in_ruby: Bool = false,
  in_guide: Bool = false,
  in_note: Bool = false,
  in_reference: Bool = false,
}

// Prose is the text that the book's sentences are made of.
pub fn Context.is_prose(self) -> Bool { not (@in_guide or @in_note or @in_reference) }

pub fn Context.allows_cut(self) -> Bool { not (@in_ruby or @in_note or @in_reference) }

pub fn Context.entering(self, role: Role) -> Context {
  Context {
    in_ruby: @in_ruby or role is :ruby,
    in_guide: @in_guide or role is :guide,
    in_note: @in_note or role is :note,
    in_reference: @in_reference or role is :reference,
  }
}

fn misplacement(role: Role, around: Context, is_root: Bool) -> Problem? {
  match role {
    :paragraph | :other => none
    _ if is_root => :misplaced_root
    :guide if not around.in_ruby => :misplaced_guide
    :note if not around.allows_cut() => :misplaced_note
    else => none
  }
}

pub type ElementId = Size

// `at` is the offset of its start tag.
pub data Element { at: Size, name_size: Size, role: Role, around: Context, parent: ElementId? }

pub fn Element.name(self, text: [u8]) -> [u8] { text[@at + 1..@at + 1 + @name_size] }

// Each element links to its parent, so one id stands for a whole stack of open tags.
pub type Outline {
  elements: List<Element> = [],
  pub readonly innermost: ElementId? = none,
  pub readonly context: Context = Context {},
}
  claim has_context(@elements, @innermost, @context, @elements.size)
  claim every id, element in @elements {
    has_context(@elements, element.parent, element.around, id)
      and misplacement(element.role, element.around, element.parent is none) is none
  }

// Says that `context` is the one inside `parent`, which is among the first `count` elements. It's
// the last of them if no sample can end in it.
spec fn has_context(elements: [Element], parent: ElementId?, context: Context, count: Int) -> Bool {
  id = parent else return context == Context {}
  id < count <= elements.size
    and context == elements[id].around.entering(elements[id].role)
    and (context.allows_cut() or id == count - 1)
    and (context.in_ruby or not context.in_guide)
}

pub fn Outline.new() -> Outline { Outline {} }

pub fn Outline.element(self, id: ElementId) -> Element { @elements[id] }

pub fn Outline.open(edit self, name: [u8], at: Size) -> Role {
  claim if succeeds {
    result == role_of(name) and @context == (old @context).entering(result)
  }

  claim if succeeds and result is :note { (old @context).allows_cut() }

  role = role_of(name)
  if misplacement(role, @context, @innermost is none) is some(problem) {
    fail InvalidBook { problem, at }
  }

  @elements.push(Element { at, name_size: name.size, role, around: @context, parent: @innermost })
  @innermost = @elements.size - 1
  @context = @context.entering(role)
  role
}

// Closes the innermost element, and returns it.
pub fn Outline.close(edit self, text: [u8], name: [u8], at: Size) -> Element {
  claim if succeeds { old @context == @context.entering(result.role) }
  claim if succeeds and result.role is :note { @context.allows_cut() }

  element = @elements[@innermost else fail InvalidBook { problem: :wrong_end_tag, at }]
  if element.name(text) != name { fail InvalidBook { problem: :wrong_end_tag, at } }

  // No sample ends in such an element, so it's forgotten. It's the last, as its children were too.
  if not @context.allows_cut() { _ = @elements.pop() }
  @innermost = element.parent
  @context = element.around
  element
}
