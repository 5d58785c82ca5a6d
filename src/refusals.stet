// What a client is told when a run refuses something. It's 422 if the request could never be right,
// and 409 if it doesn't fit the bench as it is now.
import error { Error, Sentence }
import ./bench { Refusal }
import ./history { Contradiction }
import ./run { RunRefusal }

pub fn from_run(refusal: RunRefusal) -> Error {
  code: Sentence = "{refusal}"
  match refusal {
    :overlapping_targets =>
      error.new(422, "Two targets are so close that one solution would meet both.", code)
    :limit_below_stock =>
      error.new(422, "A target's limit is below the stock's own uncertainty.", code)
    :run_is_full => error.conflict("This run has no room for that. Start another.", code)
    :not_confirmed => error.conflict("Every target needs a standard with a passing reading.", code)
    :signed_off => error.conflict("This run has been signed off.", code)
  }
}

pub fn from_bench(refusal: Refusal) -> Error {
  code: Sentence = "{refusal}"
  match refusal {
    :unknown_pipette => error.new(422, "The run has no pipette of that name.", code)
    :outside_pipette_range => error.new(422, "That volume is outside its pipette's range.", code)
    :unknown_flask => error.new(422, "The run has no flask of that size.", code)
    :flask_too_small => error.new(422, "The draws come to more than the flask holds.", code)
    :impossible_fill =>
      error.new(422, "The fill has to be between the volume drawn and a tenth over the mark.", code)
    :not_a_transfer => error.new(422, "The stock wasn't made by a transfer.", code)
    :unknown_solution => error.conflict("No solution has that number yet.", code)
    :rejected_solution => error.conflict("That solution has been rejected.", code)
    :wrong_number =>
      error.conflict("That isn't the next solution's number. Look at the guide again.", code)
    :no_free_flask => error.conflict("Every flask of that size is in use.", code)
    :not_enough_left => error.conflict("That's more than is left of the solution.", code)
  }
}

// A correction only changes volumes, so a later entry can only lack liquid or a flask.
pub fn from_history(found: Contradiction) -> Error {
  error.conflict(
    "Those amounts don't agree with entry {found.entry}. You can reject the solution instead.",
    code: "{found.refusal}",
  )
}

pub fn busy() -> Error {
  error.new(429, "This run is busy with other entries. Send yours again.", code: "busy")
}
