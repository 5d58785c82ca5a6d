// The routes for a laboratory's runs. Planning can take a second or more, and every writer waits
// for a change, so it's done before the change begins.
import error
import json { Json }
import server/http { Created, Reply, Request, Response, SignedIn }
import server/private_rows { Private }
import server/saved_state { Tx }
import server/slots
import server/verbs { Verbs }
import ./access { Viewer }
import ./accounts
import ./bench { Refusal }
import ./change { Change, EntryAction }
import ./guide { Guide }
import ./history { Contradiction }
import ./history_rules { stands_for }
import ./old_record
import ./paging
import ./prepared { PreparedEntry, PreparedRun }
import ./record { Record }
import ./refusals
import ./run { Run, RunRefusal, Stamp }
import ./setup { Name, Setup }
import ./state { database, Entry, State, history_in }

pub fn add_routes(edit router: http.Router<Text>) {
  // Only a few requests at once may run past their limit, so a busy server would fail the others.
  router.with(http.Options { cpu: 10s }, planning => {
    planning.write("POST /labs/:lab/runs", create)
    planning.write("POST /labs/:lab/runs/:id/entries", add_entry)
  })

  router.read("GET /labs/:lab/runs", list)
  router.read("GET /labs/:lab/runs/:id", show_guide)
  router.read("GET /labs/:lab/runs/:id/entries", list_entries)
  router.read("GET /labs/:lab/runs/:id/record", show_record)
  router.write("POST /labs/:lab/runs/:id/sign-off", sign_off)
}

data NewRun is Json { name: Name, setup: Setup }

fn create(caller: SignedIn<Text>, request: Request, lab: Str, new: NewRun) -> Response {
  database.read(request, state => access.viewer_for(state, caller, lab).require_manager())
  created = Stamp { by: accounts.name_of(database.members(), caller.id), at: Clock.now() }
  prepared = prepare_run(request, new.name, new.setup, created)
  database.write(request, caller, (state, tx) => {
    access.writer_for(state, tx, lab).require_manager()
    id = tx.new_id()
    run = prepared.result()
    state.runs.insert((lab, id), Private(lab, run))
    Created(Guide(id, run)).respond()
  })
}

pub fn prepare_run(request: Request, name: Name, setup: Setup, created: Stamp) -> PreparedRun {
  request.compute(() => {
    PreparedRun(name, setup, created) catch refusal { fail refusals.from_run(refusal) }
  })
}

data Summary { id: Text, name: Text, created: Stamp, signed: Stamp? }
data RunsView is Json { runs: List<Summary>, next: Text? }

// The newest come first.
fn list(caller: SignedIn<Text>, request: Request, lab: Str, wanted: paging.Wanted) -> RunsView {
  database.read(request, state => {
    viewer = access.viewer_for(state, caller, lab)
    walk = state.runs.all().under(lab).reversed()
    page = walk.page(wanted.from, wanted.limit, ((_, id), stored) => {
      run = viewer.open(stored)
      Summary { id, name: run.name, created: run.created, signed: run.signed }
    })

    RunsView { runs: page.items, next: page.next }
  })
}

fn show_guide(caller: SignedIn<Text>, request: Request, lab: Str, id: Str) -> Guide {
  Guide(id, load(caller, request, lab, id))
}

// Responds with the guide as it is afterward.
fn add_entry(
  caller: SignedIn<Text>,
  request: Request,
  lab: Str,
  id: Str,
  action: EntryAction,
) -> Response {
  // A run takes one entry at a time, so that none overtakes another that's being planned. Only its
  // staff can wait for a turn.
  database.read(request, state => { _ = access.viewer_for(state, caller, lab) })
  response = slots.run_when_free("run {lab} {id}", () => 1, 20s, () => {
    (seen, change) = database.read(request, state => {
      viewer = access.viewer_for(state, caller, lab)
      run = viewer.open(state.runs.get((lab, id)))
      asked = change_for(state, viewer, lab, id, run, action)
      (run, asked)
    })

    outcome = prepare_entry(request, seen, change)
    database.write(request, caller, (state, tx) => {
      writer = access.writer_for(state, tx, lab)
      current = writer.open(state.runs.get((lab, id)))
      run = outcome.result_for(current, change_for(state, writer, lab, id, current, action))
      state.add_entry(lab, id, current.entry_count, Entry { action, recorded: stamp(tx) })
      state.runs.put((lab, id), Private(lab, run))
      Created(Guide(id, run)).respond()
    })
  })

  response else fail refusals.busy()
}

// Returns the change that this action asks of the run.
fn change_for(
  state: State,
  viewer: Viewer,
  lab: Str,
  id: Str,
  run: Run,
  action: EntryAction,
) -> Change {
  claim stands_for(action, history_in(state.entries, lab, id, run.entry_count), result)

  Change(action, () => entries_of(state, viewer, lab, id, run).map(entry => entry.action))
}

// A refusal is left to the change, which first looks for a stored response to a retried request.
pub type Outcome = accepted(PreparedEntry) | refused(error.Error)

pub fn prepare_entry(request: Request, seen: Run, change: Change) -> Outcome {
  request.compute(() => {
    prepared = PreparedEntry(seen, change) catch failure {
      return Outcome.refused(match failure {
        Refusal(refusal) => refusals.from_bench(refusal)
        Contradiction(found) => refusals.from_history(found)
        RunRefusal(refusal) => refusals.from_run(refusal)
      })
    }

    Outcome.accepted(prepared)
  })
}

// A sign-off doesn't wait for a turn, so it may have come since the entry was prepared.
fn Outcome.result_for(self, current: Run, change: Change) -> Run {
  claim if succeeds { result.follows(current, change) }

  if current.signed is not none { fail refusals.from_run(:signed_off) }
  match self {
    :accepted(prepared) => prepared.result_for(current, change) else fail refusals.busy()
    :refused(refusal) => fail refusal
  }
}

data EntryView { number: Int, recorded: Stamp, entry: EntryAction }
data EntriesView is Json { entries: List<EntryView>, next: Text? }

fn list_entries(
  caller: SignedIn<Text>,
  request: Request,
  lab: Str,
  id: Str,
  wanted: paging.Wanted,
) -> EntriesView {
  database.read(request, state => {
    viewer = access.viewer_for(state, caller, lab)
    _ = viewer.open(state.runs.get((lab, id)))
    walk = state.entries.all().under((lab, id))
    page = walk.page(wanted.from, wanted.limit, ((_, _, number), stored) => {
      entry = viewer.open(stored)
      EntryView { number, recorded: entry.recorded, entry: entry.action }
    })

    EntriesView { entries: page.items, next: page.next }
  })
}

fn show_record(caller: SignedIn<Text>, request: Request, lab: Str, id: Str) -> Response {
  match database.read(request, state => find_record(state, caller, lab, id)) {
    :draft(run, entries) => http.json_of(200, Record(run, entries))
    :signed(text) => http.json(200, text)
    :signed_before_storing(run) => http.json(200, old_record.text(run))
  }
}

// Responds with the final record. Its text is stored, so that no later release can change it.
fn sign_off(caller: SignedIn<Text>, request: Request, lab: Str, id: Str) -> Response {
  database.write(request, caller, (state, tx) => {
    viewer = access.writer_for(state, tx, lab)
    viewer.require_manager()
    var run = viewer.open(state.runs.get((lab, id)))
    run.sign_off(stamp(tx)) catch refusal { fail refusals.from_run(refusal) }
    text = json.encode(Record(run, entries_of(state, viewer, lab, id, run)))
    state.runs.put((lab, id), Private(lab, run))
    state.signed_records.insert((lab, id), Private(lab, text))
    http.json(200, text)
  })
}

fn load(caller: SignedIn<Text>, request: Request, lab: Str, id: Str) -> Run {
  database.read(request, state => find(state, caller, lab, id))
}

// A guide is made from this alone, so privacy.stet's proof covers it.
pub fn find(state: State, caller: SignedIn<Text>, lab: Str, id: Str) -> Run {
  access.viewer_for(state, caller, lab).open(state.runs.get((lab, id)))
}

pub type FoundRecord = draft(Run, List<Entry>) | signed(Text) | signed_before_storing(Run)

// The same for a record.
pub fn find_record(state: State, caller: SignedIn<Text>, lab: Str, id: Str) -> FoundRecord {
  // Once a record has been stored, that's what is shown.
  claim if succeeds and state.signed_records.row((lab, id)) is some(row) {
    result is :signed(text) and row == Private(lab, text)
  }

  viewer = access.viewer_for(state, caller, lab)
  if state.signed_records.get((lab, id)) is some(stored) { return :signed(viewer.open(stored)) }
  run = viewer.open(state.runs.get((lab, id)))
  if run.signed is not none { return :signed_before_storing(run) }
  :draft(run, entries_of(state, viewer, lab, id, run))
}

fn entries_of(state: State, viewer: Viewer, lab: Str, id: Str, run: Run) -> List<Entry> {
  claim result.size == run.entry_count
  claim every at, entry in result {
    state.entries.row((lab, id, at + 1)) is some(row) and row == Private(row.owner, entry)
  }

  List.filled_by(run.entry_count, at => {
    viewer.open(state.entries.get((lab, id, at + 1))) catch _ { panic("no entry is ever removed") }
  })
}

fn stamp(tx: Tx) -> Stamp {
  Stamp { by: accounts.name_of(tx.members, tx.user_id), at: tx.now }
}
