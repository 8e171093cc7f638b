// Why a tag ends where the plain reader ends it.
part of tags

// Says that the tag at `at` hasn't ended by `to`, and isn't inside quotes there.
spec fn goes_on(text: [u8], at: Int, to: Int) -> Bool {
  opaque

  0 <= at <= to <= text.size and open_quote(text[at..to]) is none and every end in at + 1..to + 1 {
    text[end - 1] != '>' or open_quote(text[at..end]) is not none
  }
}

spec fn is_unquoted(text: [u8], from: Int, to: Int) -> Bool {
  0 <= from <= to <= text.size and every i in from..to { text[i] is not '"' | '\'' | '>' }
}

proof fn passes_unquoted(text: [u8], at: Int, from: Int, to: Int) {
  require at == from or goes_on(text, at, from), is_unquoted(text, from, to)
  claim goes_on(text, at, to)
}

proof fn passes_attribute(text: [u8], from: Int, open: Int, close: Int) {
  require is_unquoted(text, from, open), open < close < text.size, text[open] is '"' | '\''
  require text[close] == text[open], every i in open + 1..close { text[i] != text[open] }
  claim every at in 0..from + 1 {
    if goes_on(text, at, from) { goes_on(text, at, close + 1) }
  } by {
    passes_unquoted(text, at, from, open)
    prove every end in open + 1..close + 1 { open_quote(text[at..end]) == text[open] }
  }
}

proof fn ends_at_bracket(text: [u8], at: Int, from: Int, bracket: Int) {
  require at == from or goes_on(text, at, from), is_unquoted(text, from, bracket)
  require 0 <= at < bracket < text.size,
    text[at] == '<',
    text[at + 1] is not '!' | '?',
    text[bracket] == '>'
  claim is_markup(text, at, bracket + 1)

  passes_unquoted(text, at, from, bracket)
}

pub proof fn bare_tag_is_markup(text: [u8], at: Int, end: Int, is_end: Bool) {
  spec name_at = at + 1 + Int(is_end)

  require 0 <= at, name_at < end <= text.size, is_name(text[name_at..end - 1])
  require text[at] == '<', not is_end or text[at + 1] == '/', text[end - 1] == '>'

  claim is_markup(text, at, end)
  claim if is_end {
    effect_of(text[at..end]) == :closes(text[name_at..end - 1])
  } else {
    effect_of(text[at..end]) == :opens(text[name_at..end - 1])
  }

  ends_at_bracket(text, at, at, end - 1)
}
