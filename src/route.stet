// Searches for ways to make one target, either directly or through intermediate solutions.
//
// There are far too many chains of dilutions to try. So the strengths between the stock's and the
// target's are cut into bands, and only the cheapest way into each band is followed further. A
// dilution always leads to a weaker band, so one pass over them is enough.
//
// If the target has a limit, the search uses the record's formula, and drops whatever is over it.
// The cheapest way into a band may leave too little to spare, so it follows the most certain too.
import ./aliquot { Aliquot, Need }
import ./bench { stock }
import ./draft { Dilution, Draft, Fill, Vessel }
import ./setup { Milliliters, Setup, Target }
import ./uncertainty

// Costs are counted in transfers. A standard costs as much as one more if its uncertainty, or its
// distance from the target, takes up the whole tolerance.
const transfer_cost = 1.0
const extra_draw_cost = 0.3
const rinse_cost = 0.5
const whole_source_cost = 0.5
const oversize_cost = 0.25  // for a flask that's ten times the volume that's wanted

// A tolerance that's finer than glassware can be is weighed as if it were this one.
const finest_percent = 0.25

const max_dilutions = 8

// The most certain intermediate may have used the very pipette that the next transfer needs.
const finest_per_slot = 3

// Allows for the rounding of floats, so that an exact hit isn't missed.
const rounding = 1e-13

// With no dilutions, the source itself becomes the standard.
pub data Route { source: Size, dilutions: List<Dilution> = [], cost: F64 = 0 }

fn Route.extended(self, dilution: Dilution, cost: F64) -> Route {
  Route { source: @source, dilutions: @dilutions + [dilution], cost }
}

// `flask_costs` is what it would cost the other targets if this one kept a flask of each size. A
// search that takes care tries several times as many aliquots.
pub data Goal {
  target: Target,
  flask_costs: List<F64>,
  route_count: Size,
  takes_care: Bool = false,
}

// How a search works out variances. The rough formula takes each transfer to be independent. The
// full one is the record's, in which a pipette repeats its error, so it needs the shares so far.
type Formula = rough | full(shares: List<F64>)

// What an aliquot adds by using a pipette again.
fn Formula.repeat_variance(self, setup: Setup, measured: Aliquot) -> F64 {
  match self {
    :rough => 0
    :full(shares) => measured.repeat_variance(setup.pipettes, shares)
  }
}

fn Formula.after(self, setup: Setup, measured: Aliquot) -> Formula {
  match self {
    :rough => :rough
    :full(shares) => :full(measured.added_to(setup.pipettes, shares))
  }
}

// A solution that a route leads to, and its variance by that formula.
data Stop { route: Route, vessel: Vessel, formula: Formula, variance: F64 }

// An aliquot from a stop, and the route's cost so far. It's worked out once for all of the flasks.
data Drawn {
  aliquot: Aliquot,
  solute: F64,
  independent_variance: F64,  // the source's and the aliquot's own
  repeat_variance: F64,
  cost: F64,
}

fn Stop.draw(self, setup: Setup, measured: Aliquot) -> Drawn {
  Drawn {
    aliquot: measured,
    solute: @vessel.solute_in(measured.volume_ml),
    independent_variance: @variance + measured.variance(setup.pipettes),
    repeat_variance: @formula.repeat_variance(setup, measured),
    cost: @cost_after(measured.volume_ml, measured.draw_count),
  }
}

fn Stop.cost_after(self, volume_ml: Milliliters, draw_count: Int) -> F64 {
  @route.cost
    + transfer_cost
    + extra_draw_cost * F64(draw_count - 1)
    + whole_source_cost * F64(volume_ml) / F64(@vessel.spare_ml)
}

// The order of this sum can decide a tie between routes.
fn Drawn.variance_after(self, fill: Fill) -> F64 {
  @independent_variance + fill.variance + @repeat_variance
}

type Search {
  setup: read Setup,
  draft: read Draft,
  goal: read Goal,
  handy: List<Aliquot>,
  fills: List<Fill>,         // by flask
  filling_costs: List<F64>,  // the same
  span: F64,                 // the logarithm of the whole dilution, from the stock to the target
  max_variance: F64,
  slots: List<Stop?>,        // two for each band
  finest: List<List<Stop>>,  // by slot, most certain first
  found: List<Route> = [],   // cheapest first
}

// Returns the cheapest routes that it finds, in order.
pub fn search(setup: Setup, draft: Draft, goal: Goal) -> List<Route> {
  handy = if goal.takes_care {
    aliquot.handy_with_care(setup.pipettes)
  } else {
    aliquot.handy(setup.pipettes)
  }

  slots = List<Stop?>.filled(2 * band_count(setup), none)
  filling_costs = List.filled_by(setup.flasks.size, at => {
    oversize = max(F64(setup.flasks[at].size_ml) / F64(goal.target.volume_ml), 1)
    oversize_cost * oversize.log10() + if draft.clean_flasks[at] == 0 { rinse_cost } else { 0 }
  })

  max_variance = goal.target.max_uncertainty_percent.map(
    limit => uncertainty.variance_of(limit) * (1 + rounding)
  ) else F64.infinity()
  finest = List<List<Stop>>.filled(slots.size, [])
  fills = List.filled_by(setup.flasks.size, at => Fill(setup, at))
  span = (draft.vessels[stock].strength / F64(goal.target.strength)).ln()
  var it = Search {
    setup,
    draft,
    goal,
    handy,
    fills,
    filling_costs,
    span,
    max_variance,
    slots,
    finest,
  }

  for source in 0..draft.vessels.size {
    start = it.start_at(source)
    if start.vessel.spare_ml == 0 or start.variance > max_variance { continue }
    it.adopt(start)
    it.finish_from(start)
    it.go_on_from(start)
  }

  for slot in 0..it.slots.size {
    stop = it.slots[slot].take() else continue
    it.finish_from(stop)
    it.go_on_from(stop)
    for other in replace(edit it.finest[slot], []) {
      if other.route == stop.route { continue }
      it.finish_from(other)
      it.go_on_from(other)
    }
  }

  it.found
}

// More glassware makes each band slower to search, but also reaches a target from more of them.
fn band_count(setup: Setup) -> Size {
  pipettes = setup.pipettes.size
  min(100_000 / (setup.flasks.size * pipettes * (pipettes + 4)), 400)
}

fn Search.start_at(self, source: Size) -> Stop {
  (route, vessel) = (Route { source }, @draft.vessels[source])
  if not @goal.target.has_limit() {
    return Stop { route, vessel, formula: :rough, variance: @draft.rough_variances[source] }
  }

  errors = @draft.errors[source]
  Stop { route, vessel, formula: :full(errors.shares), variance: errors.variance() }
}

// Returns what's made by filling this flask with what was drawn from `stop`.
fn Search.next_stop(self, stop: Stop, drawn: Drawn, flask: Size) -> Stop {
  cost = drawn.cost + @filling_costs[flask]
  Stop {
    route: stop.route.extended(Dilution { aliquot: drawn.aliquot, flask }, cost),
    vessel: @fills[flask].vessel_with(drawn.solute),
    formula: stop.formula.after(@setup, drawn.aliquot),
    variance: drawn.variance_after(@fills[flask]),
  }
}

// Offers a solution as it is, if it already meets the target.
fn Search.adopt(edit self, stop: Stop) {
  is_near = @deviation_percent(stop.vessel) <= F64(@setup.target_tolerance_percent) + 100 * rounding
  if is_near and stop.vessel.spare_ml >= @goal.target.volume_ml {
    @keep(Route { ..stop.route, cost: @standard_cost(stop.vessel, stop.variance) })
  }
}

// Offers each way to reach the target with one more transfer.
fn Search.finish_from(edit self, stop: Stop) {
  if not @would_keep(@outlook(stop.route.cost, stop.variance)) { return }

  setup = @setup
  for at, flask in setup.flasks {
    if flask.size_ml < @goal.target.volume_ml or not @draft.has_flask_for(stop.vessel, at) {
      continue
    }

    need = @need(stop.vessel, flask.size_ml) else continue
    if not @would_keep(@least_cost(stop, need, at)) { continue }

    var best: (Dilution, F64)? = none
    @each_meeting(need, measured => {
      drawn = stop.draw(setup, measured)
      variance = drawn.variance_after(@fills[at])
      if variance > @max_variance { return }
      vessel = @fills[at].vessel_with(drawn.solute)
      cost = drawn.cost + @filling_costs[at] + @standard_cost(vessel, variance)
      if cost < (best?.1 else F64.infinity()) {
        best = (Dilution { aliquot: measured, flask: at }, cost)
      }
    })

    if best is some((dilution, cost)) { @keep(stop.route.extended(dilution, cost)) }
  }
}

// No aliquot that meets the need makes a standard for less, since none is more certain than its
// source.
fn Search.least_cost(self, stop: Stop, need: Need, flask: Size) -> F64 {
  largest = @setup.pipettes.max_by(it => it.max_ml) else panic("a setup has a pipette")
  stop.cost_after(need.low_ml, need.low_ml.units.ceil_div(largest.max_ml.units))
    + @filling_costs[flask]
    + (@error_cost(uncertainty.expanded_percent(stop.variance)) + @goal.flask_costs[flask])
}

fn Search.each_meeting(self, need: Need, offer: fn(Aliquot)) {
  if @goal.takes_care {
    aliquot.each_meeting_with_care(@setup.pipettes, need, offer)
  } else {
    aliquot.each_meeting(@setup.pipettes, need, offer)
  }
}

// Returns how much of `source` would make the target in this flask, if that much can be drawn.
fn Search.need(self, source: Vessel, flask_ml: Milliliters) -> Need? {
  solute = F64(flask_ml) * F64(@goal.target.strength)
  slack = F64(@setup.target_tolerance_percent) / 100 + rounding
  most_ml = min(source.spare_ml, flask_ml)
  if F64(most_ml) * source.strength < solute * (1 - slack) { return none }

  ideal = solute / source.strength
  Need {
    ideal_ml: milliliters(ideal, :half_even),
    low_ml: milliliters(ideal * (1 - slack), :ceiling),
    high_ml: min(milliliters(ideal * (1 + slack), :floor), most_ml),
  }
}

fn milliliters(amount: F64, way: Round) -> Milliliters {
  Milliliters.from_float(amount, way) else panic("it's within tolerance of what a flask holds")
}

// Tries each handy dilution as an intermediate.
fn Search.go_on_from(edit self, stop: Stop) {
  if stop.route.dilutions.size + 2 > max_dilutions { return }
  if not @would_keep(@outlook(stop.route.cost + transfer_cost, stop.variance)) { return }

  setup = @setup
  choices = @handy.map(measured => stop.draw(setup, measured))
  for at, flask in setup.flasks {
    if not @draft.has_flask_for(stop.vessel, at) { continue }
    for drawn in choices {
      if drawn.aliquot.volume_ml > min(stop.vessel.spare_ml, flask.size_ml) { continue }
      variance = drawn.variance_after(@fills[at])
      if variance > @max_variance { continue }
      slot = @slot_for(@fills[at].vessel_with(drawn.solute), at) else continue
      cost = drawn.cost + @filling_costs[at]
      if @goal.target.has_limit() and @is_among_finest(slot, variance) {
        @keep_among_finest(slot, @next_stop(stop, drawn, at))
      }

      if @slots[slot] is some(rival)
          and @outlook(rival.route.cost, rival.variance) <= @outlook(cost, variance) {
        continue
      }

      @slots[slot] = @next_stop(stop, drawn, at)
    }
  }
}

// The same dilutions in another order give the same variance, and one of them is enough.
fn Search.is_among_finest(self, slot: Size, variance: F64) -> Bool {
  rivals = @finest[slot]
  (rivals.size < finest_per_slot or variance < rivals[rivals.size - 1].variance)
    and rivals.all(it => (it.variance - variance).abs() > rounding * variance)
}

fn Search.keep_among_finest(edit self, slot: Size, take stop: Stop) {
  edit rivals = @finest[slot]
  rivals.insert(rivals.partition_point(it => it.variance <= stop.variance), stop)
  rivals.truncate(finest_per_slot)
}

// An intermediate in the last flask of a size may be in the target's way, so it has its own slot.
// Returns none if it's too weak to be of use.
fn Search.slot_for(self, vessel: Vessel, flask: Size) -> Size? {
  (top, bottom) = (@draft.vessels[stock].strength, F64(@goal.target.strength))
  if vessel.strength <= bottom { return none }

  bands = @slots.size / 2
  depth = (top / vessel.strength).ln() / @span
  is_in_the_way =
    @draft.usable_flasks[flask] == 1 and @setup.flasks[flask].size_ml >= @goal.target.volume_ml

  2 * (depth * F64(bands)).to_int_clamped(0, bands - 1) + if is_in_the_way { 1 } else { 0 }
}

// The least that a route can cost in the end, if it goes through a solution with this variance.
fn Search.outlook(self, cost: F64, variance: F64) -> F64 {
  cost + transfer_cost + @error_cost(uncertainty.expanded_percent(variance))
}

fn Search.standard_cost(self, vessel: Vessel, variance: F64) -> F64 {
  @error_cost(uncertainty.expanded_percent(variance))
    + @error_cost(@deviation_percent(vessel))
    + (vessel.flask.map(flask => @goal.flask_costs[flask]) else 0)
}

fn Search.error_cost(self, percent: F64) -> F64 {
  (percent / max(F64(@setup.target_tolerance_percent), finest_percent)).powi(2)
}

fn Search.deviation_percent(self, vessel: Vessel) -> F64 {
  100 * (vessel.strength / F64(@goal.target.strength) - 1).abs()
}

fn Search.would_keep(self, cost: F64) -> Bool {
  @found.size < @goal.route_count or @found.any(route => cost < route.cost)
}

fn Search.keep(edit self, take route: Route) {
  @found.insert(@found.partition_point(other => other.cost <= route.cost), route)
  @found.truncate(@goal.route_count)
}
