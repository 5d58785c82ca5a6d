// One preparation: its bench, and the plan that the technician is following.
import server/store
import ./assessment { Assessment, assess }
import ./bench { Action, Bench }
import ./bench_rules { allows, is_possible }
import ./change { Change }
import ./history
import ./history_rules
import ./plan { Plan, Room, rehearse }
import ./planner
import ./ranking { Flaws }
import ./record { Record }
import ./replay { after_steps }
import ./setup { Name, Setup, keeps_targets_apart }
import ./state { Entry }

pub const max_transfers = 200
pub const max_entries = 2000

pub type RunRefusal =
  | overlapping_targets
  | limit_below_stock
  | run_is_full
  | not_confirmed
  | signed_off

// Who did something, by name, and when.
pub data Stamp { by: Text, at: Moment }

pub type Run {
  pub readonly name: Name,
  pub readonly created: Stamp,
  pub readonly bench: Bench,
  pub readonly plan: Plan,
  pub readonly entry_count: Int = 0,
  pub readonly signed: Stamp? = none,
}
  // As a plain claim, this would be tested each time that a run is read.
  claim every method {
    if (old self).is_sound() { @is_sound() }
  }

pub Run is store.Row

// What's proved of every run that a route saves.
pub spec fn Run.is_sound(self) -> Bool {
  opaque

  is_possible(@bench)
    and keeps_targets_apart(@bench.setup)
    and @plan.works_on(@bench)
    and @plan.wastes_nothing(@bench)
    and (@signed is none or @is_confirmed())
}

spec fn Run.is_confirmed(self) -> Bool {
  every target in @bench.setup.targets { assessment.is_confirmed(@bench, target) }
}

pub fn Run.new(take name: Name, take setup: Setup, take created: Stamp) -> Run {
  claim succeeds == (keeps_targets_apart(old setup) and not (old setup).has_limit_below_stock())
  claim if succeeds {
    result.is_new() and result.is_sound() and result.bench.setup == old setup
  }

  if setup.has_overlapping_targets() { fail RunRefusal.overlapping_targets }
  if setup.has_limit_below_stock() { fail RunRefusal.limit_below_stock }
  bench = Bench(setup)
  Run { name, created, bench, plan: planner.plan(bench) }
}

pub spec fn Run.is_new(self) -> Bool {
  @bench == Bench(@bench.setup) and @entry_count == 0 and @signed is none
}

// Takes what was really done, whether or not it was planned, and reworks the plan if need be.
pub fn Run.record(edit self, change: Change) {
  claim succeeds
    == ((old @signed) is none
      and is_within_limits(old @bench, old @entry_count, change)
      and history_rules.allows(old @bench, change))
  claim if fails { identical(self, old self) }
  claim if succeeds { @follows(old self, change) }

  // The guide never gives up on more targets than planning afresh would.
  claim if succeeds and planner.plan(@bench, @room()) returns fresh {
    @plan.missed.size <= fresh.missed.size
  }

  // After a correction, it's no worse in any way that counts.
  claim if succeeds and change is :correct(_, _) { @is_as_good_as_fresh(@plan) }

  // And the guide shows the whole of that plan.
  claim if succeeds { @room().holds(@plan.steps) }

  if @signed is not none { fail RunRefusal.signed_off }
  if not @has_room_for(change) { fail RunRefusal.run_is_full }
  doubted = in_doubt(assess(@bench))
  history.apply(edit @bench, change)
  @entry_count += 1
  @plan = @next_plan(change, doubted)
}

// This is `was` with the action carried out and counted, and with a plan for what's left.
pub spec fn Run.follows(self, was: Run, change: Change) -> Bool {
  history.after(was.bench, change) == @bench
    and history_rules.leads_to(was.bench, change, @bench)
    and @entry_count == was.entry_count + 1
    and @plan.works_on(@bench)
    and @plan.wastes_nothing(@bench)
    and @name == was.name
    and @created == was.created
    and was.signed is none
    and @signed is none
    and (@is_sound() or not was.is_sound())
}

spec fn is_within_limits(bench: Bench, entry_count: Int, change: Change) -> Bool {
  transfers = bench.solutions.size - 1
  change is :act(:reject(_))
    or (entry_count < 2000 and (transfers < 200 or change is not :act(:transfer(_))))
}

// Each step meets the condition under which `record` succeeds, once those before it are recorded.
pub spec fn Run.would_record(self, steps: [Action]) -> Bool {
  every at, step in steps {
    @signed is none
      and after_steps(@bench, steps[..at]) is some(reached)
      and is_within_limits(reached, @entry_count + at, :act(step))
      and allows(reached, step)
  }
}

// Makes the record final.
pub fn Run.sign_off(edit self, take stamp: Stamp) {
  claim succeeds == ((old @signed) is none and @is_confirmed())
  claim if succeeds { identical(self, Run { ..old self, signed: old stamp }) }
  claim if fails { identical(self, old self) }

  // The very solution that the record names for each target confirms it, and is shown as trusted.
  claim every entries: List<Entry> {
    if succeeds and Record(self, entries) returns record {
      every at, target in @bench.setup.targets {
        record.standards[at].solution is some(number)
          and assessment.confirms(@bench, number, target)
          and record.solutions[number].standing is :trusted
          and record.solutions[number].verdict is :passed
      }
    }
  }

  if @signed is not none { fail RunRefusal.signed_off }
  assessed = assess(@bench)
  for target in 0..@bench.setup.targets.size {
    if assessed.confirmed_standard(target) is none { fail RunRefusal.not_confirmed }
  }

  @signed = stamp
}

// There's always room to reject a solution, which can only happen once to each.
fn Run.has_room_for(self, change: Change) -> Bool {
  match change {
    :act(:reject(_)) => true
    :act(:transfer(_)) if @bench.solutions.size > max_transfers => false
    else => @entry_count < max_entries
  }
}

// Nothing is set aside for the readings that are still to come.
fn Run.room(self) -> Room {
  entries = if @signed is none { max_entries - @entry_count } else { 0 }
  Room { entries, last_solution: max_transfers }
}

// The plan to follow. One that an earlier release saved may not fit, and so is cut short here.
pub fn Run.plan_that_fits(self) -> Plan {
  claim if @plan.works_on(@bench) { result.works_on(@bench) and @would_record(result.steps) }
  claim if @room().holds(@plan.steps) { result == @plan }

  fitting = @plan.within(@bench, @room())
  prove if @plan.works_on(@bench) { @would_record(fitting.steps) } by {
    steps_in_room_are_recorded(self, fitting.steps)
  }

  fitting
}

proof fn steps_in_room_are_recorded(run: Run, steps: [Action]) {
  require after_steps(run.bench, steps) is not none, run.room().holds(steps)
  claim run.would_record(steps)
}

fn in_doubt(assessed: Assessment) -> List<Size> {
  var numbers = List<Size>()
  for number, is_doubted in assessed.diagnosis.in_doubt {
    if is_doubted { numbers.push(number) }
  }

  numbers
}

// `doubted` is the solutions that were in doubt before `done`.
fn Run.next_plan(self, done: Change, doubted: [Size]) -> Plan {
  claim result.is_fit_to_follow(@bench, @room())
  claim if planner.plan(@bench, @room()) returns fresh { result.missed.size <= fresh.missed.size }
  claim if done is :correct(_, _) { @is_as_good_as_fresh(result) }
  claim if @rest_of_plan(done) returns some(rest)
      and assess(@bench) returns now
      and not draws_from_doubt(rest, now) {
    result.missed.size <= rest.missed.size
  }

  assessed = assess(@bench)
  remaining = @rest_of_plan(done) else return planner.plan(@bench, @room())
  if draws_from_doubt(remaining, assessed) { return planner.plan(@bench, @room()) }

  // A slip can hit a target early, or put a later solution off its mark.
  kept = remaining.trimmed(@bench, @room())

  // The technician may have read ahead, so steps don't change without a reason.
  is_upset = kept != remaining or in_doubt(assessed) != doubted
  flaws = Flaws(kept, @bench, assessed).counted_after(done)
  if flaws == Flaws {} and not is_upset { return kept }

  fresh = planner.plan(@bench, @room())
  fresh_flaws = Flaws(fresh, @bench, assessed).counted_after(done)
  if fresh_flaws < flaws or (fresh_flaws == flaws and is_upset) { fresh } else { kept }
}

spec fn Run.is_as_good_as_fresh(self, plan: Plan) -> Bool {
  if planner.plan(@bench, @room()) returns fresh
      and assess(@bench) returns assessed
      and Flaws(plan, @bench, assessed) returns flaws
      and Flaws(fresh, @bench, assessed) returns fresh_flaws {
    flaws <= fresh_flaws
  }
}

fn draws_from_doubt(plan: Plan, assessed: Assessment) -> Bool {
  doubted = in_doubt(assessed)
  plan.steps.any(step => step is :transfer(transfer) and doubted.has(transfer.source))
}

// Returns what's left of the plan after `done`, if its steps can still be taken.
fn Run.rest_of_plan(self, done: Change) -> Plan? {
  var steps = copy @plan.steps
  if steps.first() is some(next) and carries_out(done, next) {
    _ = steps.remove(0)
  } else if done is :act(:transfer(_)) {
    return none
  }

  rest = rehearse(@bench, steps) catch _ { return none }
  rest.within(@bench, @room())
}

// A transfer carries out its step even if the amounts were off.
fn carries_out(done: Change, step: Action) -> Bool {
  :act(action) = done else return false
  match (action, step) {
    (:transfer(made), :transfer(planned)) =>
      made.source == planned.source and made.flask_ml == planned.flask_ml
    else => action == step
  }
}
