// The routes for a laboratory's runs.
import json { Json }
import server/http { Created, Reply, Request, Response, SignedIn }
import server/private_rows { Private }
import server/saved_state { Tx }
import server/verbs { Verbs }
import ./access
import ./guide { Guide }
import ./paging
import ./refusals
import ./run { Run, Stamp }
import ./setup { Name, Setup }
import ./state { database }

pub fn add_routes(edit router: http.Router<Text>) {
  router.write("POST /labs/:lab/runs", create)
  router.read("GET /labs/:lab/runs", list)
  router.read("GET /labs/:lab/runs/:id", show_guide)
}

data NewRun is Json { name: Name, setup: Setup }

fn create(caller: SignedIn<Text>, request: Request, lab: Str, new: NewRun) -> Response {
  database.write(request, caller, (state, tx) => {
    access.writer_for(state, tx, lab).require_manager()
    run = Run(new.name, new.setup, stamp(tx)) catch refusal { fail refusals.from_run(refusal) }
    id = tx.new_id()
    state.runs.insert((lab, id), Private(lab, run))
    Created(Guide(id, run)).respond()
  })
}

data Summary { id: Text, name: Text, created: Stamp }
data RunsView is Json { runs: List<Summary>, next: Text? }

// The newest come first.
fn list(caller: SignedIn<Text>, request: Request, lab: Str, wanted: paging.Wanted) -> RunsView {
  database.read(request, state => {
    viewer = access.viewer_for(state, caller, lab)
    walk = state.runs.all().under(lab).reversed()
    page = walk.page(wanted.from, wanted.limit, ((_, id), stored) => {
      run = viewer.open(stored)
      Summary { id, name: run.name, created: run.created }
    })

    RunsView { runs: page.items, next: page.next }
  })
}

fn show_guide(caller: SignedIn<Text>, request: Request, lab: Str, id: Str) -> Guide {
  database.read(request, state => {
    Guide(id, access.viewer_for(state, caller, lab).open(state.runs.get((lab, id))))
  })
}

fn stamp(tx: Tx) -> Stamp {
  by = tx.members.get(tx.user_id)?.name else panic("accounts are never deleted")
  Stamp { by, at: tx.now }
}
