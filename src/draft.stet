// A plan in the making, and a rough picture of the bench that it would leave. Strengths are floats
// here, to keep the search fast. Nothing that a user sees is calculated from them.
import ./aliquot { Aliquot }
import ./assessment { Assessment }
import ./bench { Action, Bench, Discard, Transfer }
import ./setup { Milliliters, Setup, Target }
import ./uncertainty { Errors }

// Flasks are given by their position in the setup.
pub data Dilution { aliquot: Aliquot, flask: Size }

pub data Vessel {
  strength: F64,
  spare_ml: Milliliters,  // what may still be drawn from it
  flask: Size?,           // the flask that pouring it away would free, unless it's a standard
}

pub fn Vessel.solute_in(self, volume_ml: Milliliters) -> F64 { @strength * F64(volume_ml) }

// Filling a flask to its mark, whatever was put in it.
pub type Fill { flask: Size, size_ml: Milliliters, volume: F64, pub readonly variance: F64 }

pub fn Fill.new(setup: Setup, flask: Size) -> Fill {
  (size_ml, tolerance_ml) = (setup.flasks[flask].size_ml, setup.flasks[flask].tolerance_ml)
  variance = uncertainty.relative_variance(F64(tolerance_ml), F64(size_ml))
  Fill { flask, size_ml, volume: F64(size_ml), variance }
}

pub fn Fill.vessel_with(self, solute: F64) -> Vessel {
  Vessel { strength: solute / @volume, spare_ml: @size_ml, flask: @flask }
}

pub type Draft {
  pub readonly steps: List<Action> = [],
  pub readonly vessels: List<Vessel>,       // by solution
  pub readonly rough_variances: List<F64>,  // the same, for targets without a limit
  pub readonly errors: List<Errors>,        // the same, for targets with one
  pub readonly clean_flasks: List<Int>,
  pub readonly usable_flasks: List<Int>,  // those that are clean, or that could be rinsed
}

pub fn Draft.new(bench: Bench, assessed: Assessment) -> Draft {
  flasks = bench.setup.flasks
  counts = flasks.map(flask => Int(flask.count))
  var draft = Draft {
    vessels: [],
    rough_variances: uncertainty.rough_variances(bench),
    errors: uncertainty.errors(bench),
    clean_flasks: counts,
    usable_flasks: counts,
  }

  for number, solution in bench.solutions {
    flask = flasks.find_where(it => solution.flask_in_use() == it.size_ml)
    if flask is some(at) { draft.clean_flasks[at] -= 1 }
    is_trusted = not solution.is_rejected and not assessed.diagnosis.in_doubt[number]
    draft.vessels.push(Vessel {
      strength: assessed.strengths[number].to_float(),
      spare_ml: if is_trusted { solution.left_ml } else { 0 },
      flask,
    })
  }

  for at, standard in assessed.standards {
    if standard is some(number) { draft.reserve(number, bench.setup.targets[at]) }
  }

  draft
}

// Keeps a solution as a standard. Later steps draw only what the target doesn't need.
pub fn Draft.reserve(edit self, number: Size, target: Target) {
  @vessels[number].spare_ml -= target.volume_ml
  if @vessels[number].flask.take() is some(flask) { @usable_flasks[flask] -= 1 }
}

// Returns true if there's a flask of this size to dilute `source` into, other than its own.
pub fn Draft.has_flask_for(self, source: Vessel, flask: Size) -> Bool {
  @usable_flasks[flask] > if source.flask == flask { 1 } else { 0 }
}

// Adds a transfer, after rinsing a flask for it if none is clean. Returns the new solution's
// number.
pub fn Draft.dilute(edit self, setup: Setup, source: Size, dilution: Dilution) -> Size {
  if @clean_flasks[dilution.flask] == 0 { @rinse_one(dilution.flask, source) }
  @clean_flasks[dilution.flask] -= 1

  solution = @vessels.size
  fill = Fill(setup, dilution.flask)
  @vessels.push(fill.vessel_with(@vessels[source].solute_in(dilution.aliquot.volume_ml)))
  @vessels[source].spare_ml -= dilution.aliquot.volume_ml
  if @vessels[source].spare_ml == 0 { @empty(source) }

  flask_ml = setup.flasks[dilution.flask].size_ml
  draws = dilution.aliquot.draws(setup.pipettes)
  transfer = Transfer { solution, source, draws, flask_ml, filled_ml: flask_ml }
  pipetting = dilution.aliquot.variance(setup.pipettes)
  @rough_variances.push(@rough_variances[source] + pipetting + fill.variance)
  @errors.push(@errors[source].after(setup, transfer))
  @steps.push(:transfer(transfer))
  solution
}

// Pours away the solution that has the least solute to offer.
fn Draft.rinse_one(edit self, flask: Size, source: Size) {
  var candidates = List<(Size, F64)>()
  for number, vessel in @vessels {
    if vessel.flask == flask and number != source {
      candidates.push((number, vessel.solute_in(vessel.spare_ml)))
    }
  }

  (solution, _) = candidates.min_by(it => it.1) else panic("a route only asks for usable flasks")
  @empty(solution)
  @steps.push(:discard(Discard { solution }))
}

fn Draft.empty(edit self, number: Size) {
  @vessels[number].spare_ml = 0
  if @vessels[number].flask.take() is some(flask) { @clean_flasks[flask] += 1 }
}
