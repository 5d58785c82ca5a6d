// Gives the built server the longest chain of transfers, and fills the run up with corrections. It
// takes the same settings as run.stet.
import exec
import json { Json }
import /src/bench { Draw }
import /src/change { Correction, EntryAction }
import /src/setup { Name, Setup, Target }
import ./run { Created, largest_setup, record_chain, sign_up, start }

data Shown { entry: Int }
data Solution { exact_strength: Text, corrections: List<Shown> }
data Record is Json { solutions: List<Solution> }

fn main() {
  server = start()
  api = sign_up()
  lab = api.post_json<Created>("/labs", `{"name":"Water"}`).id
  setup = Setup { ..largest_setup(), targets: [Target { strength: 1000, volume_ml: 50 }] }
  run = record_chain(api, lab, setup, 200, readings: 1)

  draws = List.filled(10, Draw { pipette: setup.pipettes[15].name, volume_ml: 10 })
  reason: Name = "a".repeat(200)
  for done in 0..1799 {
    fix = Correction { solution: done % 200 + 1, draws, filled_ml: 100, reason }
    entry = json.encode(EntryAction.correct(fix))
    _ = api.post_json<Created>("/labs/{lab}/runs/{run}/entries", entry)
  }

  // With those amounts, nothing was ever diluted.
  made = api.post_json<Record>("/labs/{lab}/runs/{run}/sign-off", "\{}").solutions
  if made.any(it => it.exact_strength != "1000") { panic("a strength is wrong") }
  if made.sum(it => it.corrections.size) != 1799 { panic("a correction is missing") }
  _ = exec.stop(server, :term, 10s)
}
