// The stored data, and the rules that every change to it has to follow.
import server/private_rows { Private }
import server/saved_state { Tx }
import server/store
import ./bench { Bench }
import ./change { Change, EntryAction }
import ./history
import ./history_rules { stands_for }
import ./run { Run, Stamp }

pub data Lab { name: Text, founder: Text }
pub data LabIndexes { founder: store.Index<Text> }

pub LabIndexes is store.Indexes<Text, Private<Lab>> {
  fn add_keys(edit self, _id: Text, stored: Private<Lab>) {
    @founder.add(stored.read_for_index(@founder).founder)
  }
}

pub type Role = manager | technician
pub data StaffIndexes { member: store.Index<Text> }

pub StaffIndexes is store.Indexes<(Text, Text), Role> {
  fn add_keys(edit self, key: (Text, Text), _role: Role) { @member.add(key.1) }
}

pub data Entry { action: EntryAction, recorded: Stamp }

// The owner of each private row is its laboratory.
pub type State {
  pub labs: store.Table<Text, Private<Lab>, store.InMemory, LabIndexes> = store.Table(),
  // By laboratory and member.
  pub staff: store.Table<(Text, Text), Role, store.InMemory, StaffIndexes> = store.Table(),
  // By laboratory and id.
  pub runs: store.Table<(Text, Text), Private<Run>> = store.Table(),
  // By laboratory, run and number, from 1.
  pub entries: store.Table<(Text, Text, Int), Private<Entry>> = store.Table(),
  // By laboratory and run: the JSON that was signed. Runs that an early release signed have none.
  pub signed_records: store.Table<(Text, Text), Private<Text>> = store.Table(),
}

pub State is store.Tables

pub const database = saved_state.Database<State>.new()

pub fn State.role(self, lab: Str, member: Str) -> Role? { @staff.get((lab, member)) }

// Only the rules may call this, as main.stet claims.
fn contents<T: Copy>(stored: Private<T>?) -> T? {
  row = try stored
  row.read(private_rows.read_as(row.owner))
}

fn is_signed(stored: Private<Run>?) -> Bool { contents(stored)?.signed is not none }

fn entry_count(stored: Private<Run>?) -> Int { contents(stored)?.entry_count else 0 }

// A run's first `count` actions.
pub spec fn history_in(
  entries: store.Table<(Text, Text, Int), Private<Entry>>,
  lab: Str,
  id: Str,
  count: Int,
) -> [EntryAction] {
  opaque

  range_list(0, count).filter_map(at => {
    row = try entries.row((lab, id, at + 1))
    row.read(private_rows.read_as(row.owner))?.action
  })
}

fn State.history_of(self, lab: Str, id: Str, count: Int) -> List<EntryAction> {
  claim result == history_in(@entries, lab, id, count)

  List.filled_by(count, at => {
    contents(@entries.get((lab, id, at + 1)))?.action else panic("no entry is ever removed")
  })
}

// Adds an entry to a run that has `count` of them.
pub fn State.add_entry(edit self, lab: Str, id: Str, count: Int, entry: Entry) {
  // An entry leaves its own history alone.
  claim history_in(@entries, lab, id, count) == history_in(old @entries, lab, id, count)

  @entries.insert((lab, id, count + 1), Private(lab, entry))
}

// True if replaying the entries that a run has gained turns its old bench into its new one.
fn State.explains(self, lab: Str, id: Str, was: Run?, now: Run) -> Bool {
  spec start = was?.bench else Bench(now.bench.setup)
  spec gained = now.entry_count - (was?.entry_count else 0)
  spec is_one_step = gained == 1 and @last_entry_leads_to(lab, id, start, now)
  claim if is_one_step or (gained == 0 and now.bench == start) { result }

  var bench = was?.bench else Bench(now.bench.setup)
  replayed = was?.entry_count else 0
  for last in replayed..now.entry_count {
    invariant if last == replayed { bench == start } else if is_one_step { bench == now.bench }

    entry = contents(@entries.get((lab, id, last + 1))) else return false
    change = Change(entry.action, () => @history_of(lab, id, last))
    bench = history.after(bench, change) else return false
  }

  now.entry_count >= replayed and now.bench == bench
}

spec fn State.last_entry_leads_to(self, lab: Str, id: Str, start: Bench, now: Run) -> Bool {
  latest = contents(@entries.row((lab, id, now.entry_count))) else return false
  earlier = history_in(@entries, lab, id, now.entry_count - 1)
  any change: Change {
    stands_for(latest.action, earlier, change) and history.after(start, change) == now.bench
  }
}

spec fn State.has_sound_runs(self) -> Bool {
  every lab: Text {
    every id: Text {
      if @runs.row((lab, id)) is some(row)
          and row.read(private_rows.read_as(row.owner)) is some(run) {
        run.is_sound()
      }
    }
  }
}

pub proof fn new_state_has_sound_runs() { claim State {}.has_sound_runs() }

pub State is saved_state.Stored {
  keeps_members = true

  fn rules(before: State, after: State, edit tx: Tx) {
    State { labs, staff, runs, entries, signed_records } = after

    kept_labs =
      tx.keeps_rule("a laboratory is never replaced", labs.all_old_rows(before.labs, _ => false))
    proved require kept_labs

    tx.guard_rule(
      "a member founds at most 20 laboratories",
      labs.count_by(it => it.founder, tx.user_id) <= 20,
      message: "You have founded too many laboratories.",
    )

    by_manager = staff.all_changes(before.staff, ((lab, member), _, role) => {
      if member == tx.user_id {
        role == :manager and labs.has(lab) and not before.labs.has(lab)
      } else {
        before.role(lab, tx.user_id) == :manager
      }
    })

    kept_by_manager =
      tx.keeps_rule("a role comes from founding a laboratory, or from another manager", by_manager)
    proved require kept_by_manager

    tx.guard_rule(
      "a laboratory has at most 500 staff",
      staff.all_changes(before.staff, ((lab, _), _, _) => staff.count_under(lab) <= 500),
      message: "This laboratory has too many staff.",
    )

    by_staff = runs.all_changes(before.runs, ((lab, _), was, now) => {
      role = before.role(lab, tx.user_id)
      now?.owner == lab and if was is none { role == :manager } else { role is not none }
    })

    kept_by_staff = tx.keeps_rule(
      "a manager starts a run, only staff change it, and it stays with them",
      by_staff,
    )
    proved require kept_by_staff

    tx.guard_rule(
      "a laboratory has at most 10,000 runs",
      runs.all_changes(before.runs, ((lab, _), _, _) => runs.count_under(lab) <= 10_000),
      message: "This laboratory has too many runs.",
    )

    kept_entries =
      tx.keeps_rule("an entry is never rewritten", entries.all_old_rows(before.entries, _ => false))
    proved require kept_entries

    kept_entries_by_staff = tx.keeps_rule(
      "only staff add entries, and only to their own runs",
      entries.all_changes(before.entries, ((lab, id, _), _, now) => {
        now?.owner == lab and runs.has((lab, id)) and before.role(lab, tx.user_id) is not none
      }),
    )
    proved require kept_entries_by_staff

    kept_signed_by_manager = tx.keeps_rule(
      "only a manager signs a run off",
      runs.all_changes(before.runs, ((lab, _), _, now) => {
        not is_signed(now) or before.role(lab, tx.user_id) == :manager
      }),
    )
    proved require kept_signed_by_manager

    is_frozen = runs.all_old_rows(before.runs, was => not is_signed(was))
      and entries.all_changes(
        before.entries,
        ((lab, id, _), _, _) => not is_signed(runs.get((lab, id))),
      )

    kept_is_frozen = tx.keeps_rule("a signed run never changes", is_frozen)
    proved require kept_is_frozen

    kept_records = tx.keeps_rule(
      "a signed record is never rewritten",
      signed_records.all_old_rows(before.signed_records, _ => false),
    )
    proved require kept_records

    is_stored = runs.all_changes(before.runs, (key, _, now) => {
      not is_signed(now) or signed_records.has(key)
    })

    is_newly_signed = signed_records.all_changes(before.signed_records, ((lab, id), _, now) => {
      now?.owner == lab
        and is_signed(runs.get((lab, id)))
        and not is_signed(before.runs.get((lab, id)))
    })

    kept_is_stored =
      tx.keeps_rule("a record is stored just when its run is signed", is_stored and is_newly_signed)
    proved require kept_is_stored

    keeps_heading = runs.all_changes(before.runs, (_, was, now) => {
      match (contents(was), contents(now)) {
        (some(first), some(second)) => first.name == second.name and first.created == second.created
        else => true
      }
    })

    kept_heading = tx.keeps_rule("a run keeps its name, and who started it when", keeps_heading)
    proved require kept_heading

    is_explained = runs.all_changes(before.runs, ((lab, id), was, now) => {
      run = contents(now) else return true
      after.explains(lab, id, contents(was), run)
    })

    kept_is_explained =
      tx.keeps_rule("a run's bench changes only as its new entries say", is_explained)
    proved require kept_is_explained

    is_counted = entries.all_changes(before.entries, ((lab, id, number), was, _) => {
      was is not none
        or entry_count(before.runs.get((lab, id))) < number <= entry_count(runs.get((lab, id)))
    })

    kept_is_counted = tx.keeps_rule("each new entry is carried out on its run", is_counted)
    proved require kept_is_counted

    // This is only proved, since testing it would mean rehearsing the plan again.
    if not tx.skips_proof {
      proved require if before.has_sound_runs() { after.has_sound_runs() }
    }
  }
}
