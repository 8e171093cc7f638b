// The namespaces that a book's root declares. A note that's moved to the end of a sample leaves any
// others behind.
import ./tags { StartTag }

pub type Namespaces { by_attribute: Map<List<u8>, List<u8>> = Map() }

pub fn Namespaces.new() -> Namespaces { Namespaces {} }

pub fn Namespaces.of(root: StartTag) -> Namespaces {
  var namespaces = Namespaces()
  root.each_xmlns((name, value) => { namespaces.by_attribute[name] = value })
  namespaces
}

// Says whether a tag has a declaration that the root doesn't have with the same value.
pub inline fn Namespaces.are_changed_by(self, tag: StartTag) -> Bool {
  var are_changed = false
  tag.each_xmlns((name, value) => {
    if not (@by_attribute.get(name) is some(declared) and declared == value) { are_changed = true }
  })

  are_changed
}
