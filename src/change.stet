// What an entry can say, and the change to a run that it stands for. An action at the bench needs
// only the bench as it is now, but a correction needs the run's history.
import json { Json }
import ./bench { Action, Discard, Draws, Reading, Rejection, Spill, Transfer }
import ./history_rules { bench_action }
import ./setup { Name, PositiveVolume }

// The amounts that should have been typed in the transfer that made `solution`.
pub data Correction { solution: Size, draws: Draws, filled_ml: PositiveVolume, reason: Name }

// As it's sent and saved, which is why the bench's actions aren't nested in one case.
pub type EntryAction =
  | transfer(Transfer)
  | spill(Spill)
  | discard(Discard)
  | reading(Reading)
  | reject(Rejection)
  | correct(Correction)

pub EntryAction is Json { tag = :member("action") }

pub type EntryKind = act(Action) | correct(Correction)

pub fn EntryAction.kind(self) -> EntryKind {
  claim match result {
    :act(action) => bench_action(self) == action
    :correct(correction) => self == :correct(correction)
  }

  match self {
    :transfer(transfer) => :act(:transfer(transfer))
    :spill(spill) => :act(:spill(spill))
    :discard(discard) => :act(:discard(discard))
    :reading(reading) => :act(:reading(reading))
    :reject(rejection) => :act(:reject(rejection))
    :correct(correction) => :correct(correction)
  }
}

// `earlier` is all of the run's entries so far.
pub type Change = act(Action) | correct(correction: Correction, earlier: List<EntryAction>)

// The run's entries are only read if they're needed.
pub fn Change.new(entered: EntryAction, read_earlier: fn() -> List<EntryAction>) -> Change {
  match entered.kind() {
    :act(action) => :act(action)
    :correct(correction) => :correct(correction, read_earlier())
  }
}
