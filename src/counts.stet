// Counts of characters, kept apart by everything that the stores disagree about. Each store's own
// count is a sum of some of them, so one scan of a book serves every store.

// A letter is any character that is neither punctuation nor white space.
pub data Characters { letters: Size = 0, punctuation: Size = 0 }

// A stretch of the body or of the notes, and the pronunciation guides in it.
pub data Passage { text: Characters = Characters {}, guides: Characters = Characters {} }

pub data Tally { body: Passage = Passage {}, notes: Passage = Passage {} }

// What a store counts besides the letters of the body.
pub data Policy { punctuation: Bool, notes: Bool, guides: Bool }

pub const counts_all = Policy { punctuation: true, notes: true, guides: true }

fn Characters.add(edit self, more: Characters) {
  @letters += more.letters
  @punctuation += more.punctuation
}

pub fn Passage.add(edit self, more: Passage) {
  @text.add(more.text)
  @guides.add(more.guides)
}

fn Characters.is_within(self, other: Characters) -> Bool {
  @letters <= other.letters and @punctuation <= other.punctuation
}

pub fn Passage.is_within(self, other: Passage) -> Bool {
  @text.is_within(other.text) and @guides.is_within(other.guides)
}

pub fn Tally.is_within(self, other: Tally) -> Bool {
  @body.is_within(other.body) and @notes.is_within(other.notes)
}

pub fn Characters.count(self, policy: Policy) -> Int {
  @letters + if policy.punctuation { @punctuation } else { 0 }
}

pub fn Passage.count(self, policy: Policy) -> Int {
  @text.count(policy) + if policy.guides { @guides.count(policy) } else { 0 }
}

pub fn Tally.count(self, policy: Policy) -> Int {
  // No policy overlooks a letter of the body, or counts a character twice.
  claim @body.text.letters <= result <= everything_in(@body) + everything_in(@notes)
  claim if policy.punctuation and policy.notes and policy.guides {
    result == everything_in(@body) + everything_in(@notes)
  }

  @body.count(policy) + if policy.notes { @notes.count(policy) } else { 0 }
}

pub spec fn everything_in(passage: Passage) -> Int {
  passage.text.letters
    + passage.text.punctuation
    + passage.guides.letters
    + passage.guides.punctuation
}
