// A store's closing line. It's escaped and counted once, as the list of stores is read.
import unicode
import ./counts { Characters, Policy }
import ./reading { class_of }

pub type Closing {
  pub readonly typed: Text,
  pub readonly escaped: List<u8>,
  characters: Characters,
}

pub Closing is Shown {
  fn text(self) -> Text { @typed }
}

pub Closing is FromText {
  misfit = "must be a string with something besides white space, and no control character"

  fn read(text: Str) -> Closing? { Closing.of(text) }
}

// Returns none if the line is blank, or has a control character.
pub fn Closing.of(typed: Str) -> Closing? {
  var escaped = List<u8>(), characters = Characters {}, at: Size = 0
  while typed.bytes.decode_char(at) is some((character, size)) {
    if unicode.category(character) is :control { return none }
    escaped.extend(entity_for(character) else typed.bytes[at..at + size])
    characters.letters += Int(class_of(character) is :letter)
    characters.punctuation += Int(class_of(character) is :punctuation)
    at += size
  }

  if characters == Characters {} { return none }
  Closing { typed, escaped, characters }
}

table entity_for(character: Char) -> [u8]? {
  '&'  => "&amp;".bytes
  '<'  => "&lt;".bytes
  '>'  => "&gt;".bytes  // XML forbids ]]> in text.
  else => none
}

pub fn Closing.count(self, policy: Policy) -> Int { @characters.count(policy) }
