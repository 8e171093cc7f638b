// What the plain reader makes of a plain ruby's four tags and two runs.
part of rubies

// Says that the plain reader finds just so many letters here, and ends up where it began.
pub spec fn are_passed(text: [u8], from: Int, to: Int, letters: Int, guide_letters: Int) -> Bool {
  place = place_at(text, from)
  0 <= from <= to <= text.size
    and place_at(text, to) == place
    and stays_inside(text, from, to)
    and reading.ends_no_chapter(text, from, to)
    and every policy: Policy {
      count_to(text, to, policy)
        == count_to(text, from, policy)
          + place.count(letters + if policy.guides { guide_letters } else { 0 }, 0, policy)
    }
}

pub proof fn PlainRuby.is_passed(self, text: [u8], at: Int, middle_at: Int) {
  require @is_at(text, at, middle_at)
  require place_at(text, at).markup.is_empty(), not place_at(text, at).open.is_empty()
  claim are_passed(text, at, at + @size, @letters, @guide_letters)

  place = place_at(text, at)
  in_ruby = place.follow(:opens("ruby".bytes))
  closing_at = at + @size - closing.size
  reading.reads_bare_tag(text, at, "ruby", false)
  reading.reads_run(text, at + opening.size, middle_at, @letters, 0)
  prove place_at(text, middle_at) == in_ruby
  reading.reads_bare_tag(text, middle_at, "rt", false)
  reading.reads_run(text, middle_at + middle.size, closing_at, @guide_letters, 0)
  reading.reads_bare_tag(text, closing_at, "rt", true)
  prove place_at(text, closing_at + "</rt>".size) == in_ruby
  reading.reads_bare_tag(text, closing_at + "</rt>".size, "ruby", true)
}
