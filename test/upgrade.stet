// Starts the built server on data from the last release that didn't store its signed records. It
// takes the same settings as run.stet.
import exec
import io
import json { Json }
import web
import ./run { Created, Guide, enter_by, start }

// That release wrote the data, and returned these records from it. Never make them again with a
// later one.
const old_data = embed "old_release/data/"
const signed_record: Str = embed "old_release/signed.json"
const eventful_record: Str = embed "old_release/eventful.json"

data Labs is Json { labs: List<Created> }
data Runs is Json { runs: List<Created> }
data Reading { entry: Int, verdict: Text }
data Amounts { filled_ml: F64 }
data Correction { entry: Int, was: Amounts }

data Solution {
  exact_strength: Text,
  uncertainty_percent: F64,
  readings: List<Reading>,
  corrections: List<Correction>,
}

data Record is Json { solutions: List<Solution> }

fn record_text(api: web.Client, lab: Str, run: Str) -> Text {
  api.get_json<json.RawJson>("/labs/{lab}/runs/{run}/record").text()
}

// Corrects a solution that the standard wasn't made from, and returns the record.
fn check_correction(api: web.Client, lab: Str, run: Str) -> Record {
  entry = `{"action":"correct","solution":4,"draws":[{"pipette":"bulb 10","volume_ml":10}],"filled_ml":101,"reason":"mistyped"}`
  _ = api.post_json<Created>("/labs/{lab}/runs/{run}/entries", entry)
  record = json.decode<Record>(record_text(api, lab, run))
  if record.solutions[5].exact_strength != "250/101"
      or record.solutions[4].corrections.map(it => "{it.entry} {it.was.filled_ml}") != ["9 100"] {
    panic("a run that was saved earlier wasn't corrected")
  }

  record
}

fn main() {
  io.make_folders("data")
  for (name, bytes) in old_data { io.save("data/{name}", bytes) }
  server = start()
  api = enter_by("/login")
  lab = api.get_json<Labs>("/labs").labs[0].id
  runs = api.get_json<Runs>("/labs/{lab}/runs").runs
  [eventful, unsigned, signed] = runs else panic("a run is lost")

  if record_text(api, lab, signed.id) != signed_record.trim()
      or record_text(api, lab, eventful.id) != eventful_record.trim() {
    panic("a signed record has changed")
  }

  // The same entries as in the signed run.
  draft = json.decode<Record>(record_text(api, lab, unsigned.id))
  standard = draft.solutions[3]
  if standard.uncertainty_percent.to_fixed(4) != "0.7483" { panic("an uncertainty is wrong") }
  if standard.readings.map(it => "{it.entry} {it.verdict}")
      != ["6 failed", "7 failed", "8 passed"] {
    panic("the earlier readings aren't shown")
  }

  target = api.get_json<Guide>("/labs/{lab}/runs/{unsigned.id}").targets[0]
  if target.progress != "confirmed"
      or target.expected?.uncertainty_percent != standard.uncertainty_percent {
    panic("a run that was saved earlier has the wrong forecast")
  }

  corrected = check_correction(api, lab, unsigned.id)
  if api.post_json<Record>("/labs/{lab}/runs/{unsigned.id}/sign-off", "\{}") != corrected {
    panic("what was signed isn't what was shown")
  }

  _ = exec.stop(server, :term, 10s)
}
