// The ways to search for a plan. A search without limits is the quickest. A target's limit makes it
// try more routes, and leads it elsewhere, so even one that asks for nothing can gain a target or
// lose one.
import ./bench { Bench }
import ./setup { Limit, Target }

// It asks for next to nothing, so all that it does is widen the search.
const loose_limit: Limit = 99

// A wide search gives the loose limit to each target that it would otherwise take to have none.
pub table Way       | heeds_limits: Bool | is_wide: Bool {
  quick             | false              | false
  under_limits      | true               | false
  wide_under_limits | true               | true
  wide              | false              | true
}

// Returns the bench with the limits that this way searches under. It's only for the search, whose
// steps have to be rehearsed again on the real one.
pub fn Way.view_of(self, bench: Bench) -> Bench {
  bench.with_targets(bench.setup.targets.map(target => {
    Target { ..target, max_uncertainty_percent: @limit_for(target) }
  }))
}

fn Way.limit_for(self, target: Target) -> Limit? {
  if @heeds_limits and target.has_limit() { return target.max_uncertainty_percent }
  if @is_wide { loose_limit } else { none }
}

// Returns them in the order to try, and leaves out any that would only repeat another's search.
pub fn ways_to_search(bench: Bench) -> List<Way> {
  limits = bench.setup.targets.filter_map(target => target.max_uncertainty_percent)
  if limits.is_empty() { return [:quick, :wide] }

  are_all_limited = limits.size == bench.setup.targets.size
  if limits.all(limit => limit == loose_limit) {
    return if are_all_limited { [:quick, :wide] } else { [:quick, :under_limits, :wide] }
  }

  var ways: List<Way> = [:quick, :under_limits]
  if not are_all_limited { ways.push(:wide_under_limits) }

  // A new run tries all that it would without its limits, so that they cost it no target.
  if bench.solutions.size == 1 { ways.push(:wide) }
  ways
}
