// Checks that planning a crowded run doesn't hold up other writes. It compares times, so it needs a
// quiet machine. It takes the same settings as test/run.stet.
import exec
import json
import tasks
import web
import /src/bench { Action, Reading }
import /test/run { Created, largest_setup, record_chain, sign_up, start }

fn time_taken<E>(work: fn() fails E) -> Duration {
  began = Clock.monotonic()
  work()
  Clock.monotonic() - began
}

// A failed reading has the run planned again.
fn fail_reading(api: web.Client, lab: Str, run: Str, solution: Size) {
  entry = json.encode(Action.reading(Reading { solution, strength: 0 }))
  _ = api.post_json<Created>("/labs/{lab}/runs/{run}/entries", entry)
}

fn main() {
  server = start()
  api = sign_up()
  lab = api.post_json<Created>("/labs", `{"name":"Water"}`).id
  run = record_chain(api, lab, largest_setup(), 20)
  one_entry = time_taken(() => fail_reading(api, lab, run, 20))

  // Twelve people record a reading at once, while another founds some laboratories.
  waits = tasks.map_index(13, at => {
    if at < 12 {
      fail_reading(api, lab, run, 19 - at)
      return Duration.from_ms(0)
    }

    var longest = 0s
    for _ in 0..15 {
      _ = tasks.sleep(one_entry / 2)
      longest =
        max(longest, time_taken(() => { _ = api.post_json<Created>("/labs", `{"name":"Soil"}`) }))
    }

    longest
  })

  Console.print("An entry took {one_entry}, and another write took up to {waits[12]}.")
  _ = exec.stop(server, :term, 10s)
  if waits[12] > one_entry / 2 { panic("a write waited for another run's planning") }
}
