// Runs that are worked out before a change begins. A proof about the change doesn't see where they
// came from, so their types carry what it needs to know.
import ./change { Change }
import ./run { Run, Stamp }
import ./setup { Name, Setup }

pub type PreparedRun { run: Run }
  claim @run.is_new() and @run.is_sound()

pub fn PreparedRun.new(take name: Name, take setup: Setup, take created: Stamp) -> PreparedRun {
  PreparedRun { run: Run(name, setup, created) }
}

pub fn PreparedRun.result(self) -> Run {
  claim result.is_new() and result.is_sound()

  @run
}

pub type PreparedEntry { before: Run, change: Change, after: Run }
  claim @after.follows(@before, @change)

// Fails if the run refuses the change.
pub fn PreparedEntry.new(take before: Run, take change: Change) -> PreparedEntry {
  var after = copy before
  after.record(change)
  PreparedEntry { before, change, after }
}

// Returns the run after the entry, or none if it has changed since the entry was prepared.
pub fn PreparedEntry.result_for(self, current: Run, change: Change) -> Run? {
  claim if result is some(run) { run.follows(current, change) }

  if current == @before and change == @change { @after } else { none }
}
