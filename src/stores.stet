// Reads the list of stores.
import json { Json }
import unicode
import ./closings { Closing }
import ./counts { Policy }
import ./forbidden

// A name becomes a file's name, and a column of the report.
type Name = Text where is_name(it), "must be made of letters, digits, - and _"

fn is_name(name: Str) -> Bool {
  not name.is_empty()
    and name.chars.all(c => unicode.is_letter(c) or unicode.is_digit(c) or c is '-' | '_')
}

pub type Percent = Int where 1 <= it <= 100
pub type ChapterCount = Int where it >= 1

// No flag has a default, since a wrong guess would put a sample over its limit.
pub data Store {
  name: Name,
  limit: Size? = none,
  percent: Percent? = none,
  chapters: ChapterCount? = none,
  closing: Closing? = none,
  punctuation: Bool,
  notes: Bool,
  guides: Bool,
}
  where limit is not none or percent is not none or chapters is not none,
    "a store needs a limit, a percent or chapters"

Store is Json { null_is_none = false }

pub fn Store.policy(self) -> Policy {
  Policy { punctuation: @punctuation, notes: @notes, guides: @guides }
}

pub fn Store.closing_count(self) -> Int { @closing?.count(@policy()) else 0 }

pub fn Store.has_only_limit(self) -> Bool { @percent is none and @chapters is none }

pub fn Store.file_name(self) -> Text { "{@name}.xml" }

pub fn any_has_percent(stores: [Store]) -> Bool { stores.any(store => store.percent is not none) }

pub data InvalidStores { message: Text }

pub fn parse(source: [u8]) -> List<Store> {
  stores = json.decode_strict<List<Store>>(source) catch e {
    fail InvalidStores { message: fault_in_closing(source) else "{e}" }
  }

  if stores.is_empty() { fail InvalidStores { message: "it lists no store" } }

  // On some disks, two names that differ only in case would share one file.
  var seen = Set<Text>()
  for store in stores {
    key = unicode.name_key(store.name)
    if seen.has(key) {
      fail InvalidStores { message: "{store.name} is listed twice" }
    }

    seen.add(key)
  }

  stores
}

// Returns a message that names `closing`, if that's where a list that failed to decode is at fault.
// The decoder's own message doesn't name it in two cases:
// - A control character that's pasted raw into a string is a syntax error, which has no path. So
//   the list is decoded again without that error, just to find which field had the character.
// - An error about half of a surrogate pair has a path, but its text leaves that out.
fn fault_in_closing(source: [u8]) -> Text? {
  _ = json.decode_strict<List<Store>>(with_controls_disguised(source)) catch e {
    if e.path.ends_with(".closing") { return "\"{e.path}\": {e.reason}" }
  }

  none
}

// Turns each control character that XML forbids into U+007F. JSON allows that one raw in a string,
// but a closing line is still refused for it. Tabs and line breaks stay, as they lay out the list.
fn with_controls_disguised(source: [u8]) -> List<u8> {
  source.map(byte => if forbidden.includes(Char(byte)) { u8(0x7f) } else { byte })
}
