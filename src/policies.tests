// Every way in which a store may count, for the tests of several modules.
import ./counts { Policy }
import ./stores { Store }

pub const all_policies: List<Policy> = List.filled_by(8, i => Policy {
  punctuation: i % 2 == 1,
  notes: i / 2 % 2 == 1,
  guides: i / 4 == 1,
})

pub const letters_only = Policy { punctuation: false, notes: false, guides: false }

pub fn store_with(limit: Size, policy: Policy = letters_only) -> Store {
  Policy { punctuation, notes, guides } = policy
  Store { name: "a", limit, punctuation, notes, guides }
}
