// Starts the built server on data from the last release that didn't store its signed records. It
// takes the same settings as run.stet.
import exec
import io
import json { Json }
import web
import ./run { Created, enter_by, start }

// That release wrote the data, and returned these records from it. Never make them again with a
// later one.
const old_data = embed "old_release/data/"
const signed_record: Str = embed "old_release/signed.json"
const eventful_record: Str = embed "old_release/eventful.json"

data Labs is Json { labs: List<Created> }
data Runs is Json { runs: List<Created> }

fn record_text(api: web.Client, lab: Str, run: Str) -> Text {
  api.get_json<json.RawJson>("/labs/{lab}/runs/{run}/record").text()
}

fn main() {
  io.make_folders("data")
  for (name, bytes) in old_data { io.save("data/{name}", bytes) }
  server = start()
  api = enter_by("/login")
  lab = api.get_json<Labs>("/labs").labs[0].id
  runs = api.get_json<Runs>("/labs/{lab}/runs").runs
  [eventful, _unsigned, signed] = runs else panic("a run is lost")

  if record_text(api, lab, signed.id) != signed_record.trim()
      or record_text(api, lab, eventful.id) != eventful_record.trim() {
    panic("a signed record has changed")
  }

  _ = exec.stop(server, :term, 10s)
}
