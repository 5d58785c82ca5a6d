// What a client is told when a run refuses something. It's 422 if the request could never be right,
// and 409 if it doesn't fit the bench as it is now.
import error { Error, Sentence }
import ./run { RunRefusal }

pub fn from_run(refusal: RunRefusal) -> Error {
  code: Sentence = "{refusal}"
  match refusal {
    :overlapping_targets =>
      error.new(422, "Two targets are so close that one solution would meet both.", code)
    :run_is_full => error.conflict("This run has no room for that. Start another.", code)
  }
}
