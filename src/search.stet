// One search for a whole plan, which joins a route to each target in turn. planner.stet decides
// which searches to make.
import ./assessment { Assessment }
import ./bench { Action, Bench }
import ./draft { Draft }
import ./plan { Plan, Room, rehearse_planned }
import ./ranking { misses_fewer }
import ./route { Goal, Route }
import ./setup { Setup, Target }

// Far more than any route should cost.
const missed_target_cost = 1e12

// Each draft that's kept costs a route search for each target. Sharing about this many among the
// targets lets a small setup keep many drafts, without making a large one slow.
const route_searches = 48

// A route search that takes care is several times slower, so of each this many drafts that can be
// kept, only one gets it. Those are the cheapest.
const drafts_per_careful_search = 3

// Spares the standards that `assessed` names, and plans the other targets.
pub fn plan_around(bench: Bench, assessed: Assessment, room: Room = Room {}) -> Plan {
  claim result.works_on(bench) and room.holds(result.steps)

  var wanted = List<Target>()
  for at, target in bench.setup.targets {
    if assessed.standards[at] is none { wanted.push(target) }
  }

  // It's best to begin with the strongest, so that weaker ones can be drawn from its surplus.
  wanted.sort_by(target => -target.strength.units)
  start = Draft(bench, assessed)
  downward = plan_in_order(bench, start, wanted, room)
  if downward.missed.is_empty() or wanted.size == 1 { return downward }

  // But if flasks are few, the weakest has to be made while there are some for its intermediates.
  upward = plan_in_order(bench, start, wanted.reversed(), room)
  if misses_fewer(upward, downward) { upward } else { downward }
}

fn plan_in_order(bench: Bench, start: Draft, wanted: [Target], room: Room) -> Plan {
  rehearse_planned(bench, propose(bench.setup, start, wanted)).within(bench, room)
}

data Candidate { draft: Draft, cost: F64 }

// A way to go on from a candidate. With no route, it leaves the target out.
data Move { candidate: Size, route: Route?, cost: F64 }

// The cheapest route to one target may not suit the next, so several drafts are kept side by side.
fn propose(setup: Setup, take start: Draft, wanted: [Target]) -> List<Action> {
  var candidates: List<Candidate> = [Candidate { draft: start, cost: 0 }]
  for position, target in wanted {
    width = route_searches.ceil_div(wanted.size)
    var moves = List<Move>()
    for at, candidate in candidates {
      later = wanted[position + 1..]
      goal = Goal {
        target,
        flask_costs: flask_costs(setup, candidate.draft, later),
        route_count: width,
        takes_care: target.has_limit() and drafts_per_careful_search * at < width,
      }

      for found in route.search(setup, candidate.draft, goal) {
        moves.push(Move { candidate: at, route: found, cost: candidate.cost + found.cost })
      }

      moves.push(Move { candidate: at, route: none, cost: candidate.cost + missed_target_cost })
    }

    moves.sort_by(move => move.cost)
    candidates = moves.first_items(width).map(move => {
      var draft = copy candidates[move.candidate].draft
      if move.route is some(found) { follow(edit draft, setup, found, target) }
      Candidate { draft, cost: move.cost }
    })
  }

  candidates[0].draft.steps
}

fn follow(edit draft: Draft, setup: Setup, found: Route, target: Target) {
  var number = found.source
  for dilution in found.dilutions { number = draft.dilute(setup, number, dilution) }
  draft.reserve(number, target)
}

// Keeping a flask is nearly as bad as a missed target, if it leaves a later one without any.
fn flask_costs(setup: Setup, draft: Draft, later: [Target]) -> List<F64> {
  homeless = count_homeless(setup, draft.usable_flasks, later)
  List.filled_by(setup.flasks.size, flask => {
    var left = copy draft.usable_flasks
    left[flask] -= 1
    if count_homeless(setup, left, later) > homeless { missed_target_cost / 2 } else { 0 }
  })
}

// Counts the targets that get no flask, if each takes the smallest that it fits.
fn count_homeless(setup: Setup, take counts: List<Int>, targets: [Target]) -> Int {
  by_size = List.filled_by(counts.size, at => at).sorted_by(at => setup.flasks[at].size_ml)
  var homeless = 0
  for target in targets {
    match by_size.first_where(
      at => counts[at] > 0 and setup.flasks[at].size_ml >= target.volume_ml
    ) {
      some(at) => counts[at] -= 1
      none => homeless += 1
    }
  }

  homeless
}
