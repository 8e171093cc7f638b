// Tells a task that has started on the samples when the checker has accepted the book. If the
// checker fails instead, that task is canceled.
import tasks
import ./note_ids { Index, Run }
import ./problems { Doubt }

const accepted = tasks.Notify.new()

pub shared port Verdict = Acceptance { accept, is_accepted, find }

pub type Acceptance { index: Index? = none }

pub fn Acceptance.new() -> Acceptance { Acceptance {} }

pub fn Acceptance.accept(edit self, take index: Index) {
  @index = index
  accepted.wake_all()
}

pub fn Acceptance.is_accepted(self) -> Bool { @index is not none }

pub fn Acceptance.find(self, id: [u8]) -> Run? { (try @index).find(id) }

pub fn wait() {
  if not accepted.wait_until(forever, () => Verdict.is_accepted()) { fail Doubt {} }
}

pub fn locate_note(id: [u8]) -> Run {
  wait()
  Verdict.find(id) else fail Doubt {}
}
