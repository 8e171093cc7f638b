// A note that's moved to the end of a sample keeps only its own namespaces and the root's. So a
// book is refused if an element around a note declares any other.
import ./problems { InvalidBook }
import ./tags { StartTag }

// These are the ones that a book's root declares.
pub type Namespaces { by_attribute: Map<List<u8>, List<u8>> = Map() }

pub fn Namespaces.new() -> Namespaces { Namespaces {} }

pub fn Namespaces.of(root: StartTag) -> Namespaces {
  var namespaces = Namespaces()
  root.each_xmlns((name, value) => { namespaces.by_attribute[name] = value })
  namespaces
}

// Says whether a tag has a declaration that the root doesn't have with the same value.
pub inline fn Namespaces.are_changed_by(self, tag: StartTag) -> Bool {
  var are_changed = false
  tag.each_xmlns((name, value) => {
    if not (@by_attribute.get(name) is some(declared) and declared == value) { are_changed = true }
  })

  are_changed
}

// Follows the open elements through a scan, to tell whether a note would lose a namespace.
pub type Scope {
  root: Namespaces = Namespaces(),
  changed_at: Size? = none,  // This is the outermost open element that changes the root's.
}

pub fn Scope.new() -> Scope { Scope {} }

// `at` is the offset of the start tag, here and in the other methods.
pub inline fn Scope.open(edit self, tag: StartTag, at: Size, is_root: Bool) {
  if is_root { @root = Namespaces.of(tag) }
  if @changed_at is none and @root.are_changed_by(tag) { @changed_at = at }
}

pub inline fn Scope.close(edit self, at: Size) {
  if @changed_at == at { @changed_at = none }
}

// Goes on as if only the root were open.
pub fn Scope.return_to_root(edit self) { @changed_at = none }

// Judges the note that has just been opened. Its own declarations move with it.
pub inline fn Scope.check_note(self, at: Size) {
  if @changed_at is some(changed) and changed != at {
    fail InvalidBook { problem: :lost_namespace, at }
  }
}
