// A plan, and what it achieves. A search only proposes steps: they're rehearsed here on a copy of
// the bench, under the same rules and exact arithmetic as recorded work.
import server/store
import ./assessment { assess }
import ./bench { Action, Bench }
import ./bench_rules { comes_from }
import ./ranking { misses_fewer }
import ./replay { after_steps }
import ./trim

// Only `rehearse` makes one.
pub type Plan {
  pub readonly steps: List<Action>,
  // the positions of the targets that would still have no standard
  pub readonly missed: List<Size>,
}

pub Plan is store.Row

// What a run can still record: how many entries, and up to which solution's number.
pub data Room { entries: Int = Int.max_value(), last_solution: Int = Int.max_value() }

pub spec fn Room.holds(self, steps: [Action]) -> Bool {
  every at, step in steps {
    at < @entries
      and (step is not :transfer(_) or step is :transfer(it) and it.solution <= @last_solution)
  }
}

fn Room.steps_that_fit(self, steps: [Action]) -> Size {
  claim result <= steps.size and @holds(steps[..result])
  claim result == steps.size or not @holds(steps[..result + 1])

  for at, step in steps {
    if at >= @entries or (step is :transfer(it) and it.solution > @last_solution) { return at }
  }

  steps.size
}

// This bench accepts each step in turn, and then has a standard for just the targets that aren't
// listed as missed.
pub spec fn Plan.works_on(self, bench: Bench) -> Bool {
  end = after_steps(bench, @steps) else return false
  if assess(end) returns assessed {
    every at, standard in assessed.standards { @missed.has(at) == (standard is none) }
  }
}

// Each transfer makes a solution that's a standard once the steps are done, or an ancestor of one.
pub spec fn Plan.wastes_nothing(self, bench: Bench) -> Bool {
  end = after_steps(bench, @steps) else return false
  if assess(end) returns assessed {
    every step in @steps {
      if step is :transfer(made) {
        any standard in assessed.standards {
          standard is some(number) and comes_from(end.solutions, number, made.solution)
        }
      }
    }
  }
}

// What every plan in a guide has to be, however it ranks against others.
pub spec fn Plan.is_fit_to_follow(self, bench: Bench, room: Room) -> Bool {
  @works_on(bench) and @wastes_nothing(bench) and room.holds(@steps)
}

// Fails with the bench's refusal if one of the steps can't be taken.
pub fn rehearse(take bench: Bench, take steps: List<Action>) -> Plan {
  claim if succeeds { result.steps == old steps and result.works_on(old bench) }

  for done, step in steps {
    invariant after_steps(old bench, steps[..done]) == bench

    bench.apply(step)
  }

  var missed = List<Size>()
  for at, standard in assess(bench).standards {
    if standard is none { missed.push(at) }
  }

  Plan { steps, missed }
}

// Returns the bench as the steps will leave it.
pub fn Plan.outcome(self, take bench: Bench) -> Bench {
  claim after_steps(old bench, @steps) == result

  for done, step in @steps {
    invariant after_steps(old bench, @steps[..done]) == bench

    bench.apply(step) catch _ { panic("a plan has been rehearsed") }
  }

  bench
}

// Returns as much of the plan as fits. If it has to be cut short, it stops as soon as it has
// reached the most targets that it can, so that nothing is made or poured away for a step that's
// left out.
pub fn Plan.within(self, bench: Bench, room: Room) -> Plan {
  claim if @works_on(bench) { result.works_on(bench) }
  claim room.holds(result.steps)
  claim if room.holds(@steps) { result == self }

  // It gives up no target that more of the steps would have reached in the room that there is.
  claim every count in 0..@steps.size {
    if room.holds(@steps[..count])
        and not room.holds(@steps)
        and rehearse_planned(bench, @steps[..count]) returns part {
      result.missed.size <= part.missed.size
    }
  }

  fitting = room.steps_that_fit(@steps)
  if fitting == @steps.size { return self }

  var best = rehearse_planned(bench, [])
  for count in 1..=fitting {
    longer = rehearse_planned(bench, @steps[..count])
    if misses_fewer(longer, best) { best = longer }
  }

  best
}

// Drops the transfers that lead to no standard, and the rinses that only served those.
pub fn Plan.trimmed(self, bench: Bench, room: Room) -> Plan {
  claim result.wastes_nothing(bench)
  claim if @works_on(bench) { result.works_on(bench) }
  claim if room.holds(@steps) { room.holds(result.steps) }
  claim result.missed.size <= @missed.size

  // A solution that's no longer used up may become a standard, and so make another needless.
  var best = copy self
  loop {
    end = best.outcome(copy bench)
    standards = assess(end).standards
    if best.only_leads_to(standards, end) { return best }

    steps = trim.steps_for(copy bench, best.steps, standards.filter_map(it => it))
    shorter = rehearse_planned(bench, steps).within(bench, room)
    if misses_fewer(best, shorter) { panic("every standard is still made") }
    best = shorter
  }
}

// `end` is the bench as the steps will leave it.
fn Plan.only_leads_to(self, standards: [Size?], end: Bench) -> Bool {
  @steps.all(step => {
    :transfer(made) = step else return true
    descends = end.descent_from(made.solution)
    standards.any(standard => standard is some(number) and descends[number])
  })
}

// For steps that were planned for this bench, which it would be a bug for it to refuse.
pub fn rehearse_planned(bench: Bench, steps: [Action]) -> Plan {
  rehearse(bench, steps) catch refusal { panic("a planned step was refused: {refusal}") }
}
