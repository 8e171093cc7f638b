// Checks the nesting of a stretch of a book, without knowing what's open where it starts. What it
// had to assume about that is checked when it's joined to the stretch before it.
import ./outline { Context, Role }
import ./problems { Doubt }

// What some tags need of the elements that were opened before the stretch.
data Needs { ruby: Bool = false, room_for_note: Bool = false }

// The end tag of an element that was opened before the stretch, with the needs of the tags that
// came since the last such one.
data OuterEnd { name: List<u8>, end: Size, needs: Needs }

// Its name starts at `name_at` in the Nesting's `names`.
data Open { name_at: Size, role: Role, changes_namespaces: Bool, around: Context }

pub type Nesting {
  outer_ends: List<OuterEnd> = [],
  needs: Needs = Needs {},
  opened: List<Open> = [],
  names: List<u8> = [],
  // These only know the elements in `opened`.
  context: Context = Context {},
  namespace_changes: Size = 0,
}

pub fn Nesting.new() -> Nesting { Nesting {} }

pub inline fn Nesting.is_in_plain_paragraph(self) -> Bool {
  @opened.last() is some(open) and open.role is :paragraph and not open.changes_namespaces
}

// Checks that an element may start here.
pub inline fn Nesting.admit(edit self, role: Role) {
  @meet(Needs { ruby: role is :guide, room_for_note: role is :note })
}

inline fn Nesting.meet(edit self, needs: Needs) {
  if needs.ruby and not @context.in_ruby { @needs.ruby = true }
  if needs.room_for_note {
    if not @context.allows_cut() or @namespace_changes > 0 { fail Doubt {} }
    @needs.room_for_note = true
  }
}

pub inline fn Nesting.open(edit self, name: [u8], role: Role, changes_namespaces: Bool) {
  @admit(role)
  @opened.push(Open { name_at: @names.size, role, changes_namespaces, around: @context })
  @names.extend(name)
  @context = @context.entering(role)
  @namespace_changes += Int(changes_namespaces)
}

// `end` is the offset after the end tag.
pub inline fn Nesting.close(edit self, name: [u8], end: Size) {
  open = @opened.pop() else {
    @outer_ends.push(OuterEnd { name, end, needs: replace(edit @needs, Needs {}) })
    return
  }

  if @names[open.name_at..] != name { fail Doubt {} }
  @names.truncate(open.name_at)
  @context = open.around
  @namespace_changes -= Int(open.changes_namespaces)
}

pub fn Nesting.join(edit self, later: Nesting) {
  for outer in later.outer_ends {
    @meet(outer.needs)
    @close(outer.name, outer.end)
  }

  @meet(later.needs)
  for i, open in later.opened {
    name_end = later.opened.get(i + 1)?.name_at else later.names.size
    @open(later.names[open.name_at..name_end], open.role, open.changes_namespaces)
  }
}

// For the stretch from the root's start tag to the end of the book, returns where the root ends.
pub fn Nesting.root_end(self, name: [u8]) -> Size {
  root = @outer_ends.first() else fail Doubt {}
  if root.name != name or root.needs.ruby { fail Doubt {} }
  root.end
}
