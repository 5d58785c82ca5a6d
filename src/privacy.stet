// Proves that a run is hidden from outsiders. Nothing calls this code.
import error
import server/http { SignedIn }
import server/private_rows { Private }
import ./run { Run }
import ./runs { FoundRecord }
import ./state { Entry, State }

type Outcome = found(Run, FoundRecord) | refused(error.Error)

fn outcome_of(state: State, caller: SignedIn<Text>, lab: Str, id: Str) -> Outcome {
  run = runs.find(state, caller, lab, id) catch refusal { return :refused(refusal) }
  record = runs.find_record(state, caller, lab, id) catch refusal { return :refused(refusal) }
  :found(run, record)
}

// Adding, changing or signing a laboratory's run makes no difference to an outsider, whichever
// guide or record they ask for. `fails nothing` makes sure that refusals are compared too.
pub fn run_is_hidden_from_outsiders(
  edit state: State,
  caller: SignedIn<Text>,
  asked: (Text, Text),
  lab: Str,
  id: Str,
  secret: Run,
  entry: (Int, Entry)?,
  signed_record: Text?,
) -> ProofOnly<Bool> fails nothing {
  claim result

  if state.staff.has((lab, caller.id)) { return proof_only(true) }
  before = outcome_of(state, caller, asked.0, asked.1)
  state.runs.put((lab, id), Private(lab, secret))
  if entry is some((number, it)) { state.entries.put((lab, id, number), Private(lab, it)) }
  if signed_record is some(text) { state.signed_records.put((lab, id), Private(lab, text)) }
  after = outcome_of(state, caller, asked.0, asked.1)
  proof_only(identical(before, after))
}
