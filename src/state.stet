// What the server saves, and the rules that it follows. Rows are held in memory, and each change is
// synced to a log on disk before the reply is sent.
import server/members
import server/saved_state
import server/store
import ../share/cavers { Caver, Pace }
import ../share/naming
import ../share/roles { Role }
import ../share/site_time { Minute, minute_of, minutes_per_day }
import ../share/trips { Stay, Trip }
import ./fit_proofs
import ./fitting
import ./history
import ./roll_call
import ./rules/extra_rules
import ./rules/going_in_rules
import ./rules/logbook_rules
import ./rules/name_rules
import ./rules/permission_rules
import ./rules/roll_call_rules
import ./rules/status_rules
import ./rules/timetable_rules
import ./rules/unaccounted_rules

// A form shows the message that follows each `where`.
pub type UserName = Text
  where not it.is_blank() and it.char_count() <= 100, "Enter a name of up to 100 characters."

pub data CaverIndexes { name: store.Index<Text> }

pub CaverIndexes is store.Indexes<Text, Caver> {
  // An earlier release may have saved a name twice, so a rule keeps them apart, and not this index.
  fn add_keys(edit self, _id: Text, caver: Caver) { @name.add(naming.namesake_key(caver.name)) }
}

// `revision` goes up with each change, so that a decision can name the version that it was made on.
pub data Reservation { leader_id: Text, trip: Trip, revision: Int = 1 }

pub data ReservationIndexes {
  entry: store.Index<Minute>,
  due_out: store.Index<Minute>,
  unmarked: store.Index<Minute>,
  overstay: store.Index<Minute>,
}

pub ReservationIndexes is store.Indexes<Text, Reservation> {
  fn add_keys(edit self, _id: Text, saved: Reservation) {
    @entry.add(saved.trip.plan.entry_at)
    if saved.trip.status is :inside(_) { @due_out.add(saved.trip.plan.exit_at) }
    if saved.trip.status is :booked { @unmarked.add(saved.trip.plan.exit_at) }
    last_end = saved.trip.last_end()
    if last_end > saved.trip.plan.entry_at + minutes_per_day { @overstay.add(last_end) }
  }
}

// A line of the logbook.
pub data Entry { at: Minute, by_id: Text, trip_id: Text?, text: Text }

pub data EntryIndexes { trip: store.Index<Text> }

pub EntryIndexes is store.Indexes<Text, Entry> {
  fn add_keys(edit self, _id: Text, entry: Entry) {
    if entry.trip_id is some(id) { @trip.add(id) }
  }
}

// Everyone who has an account may see all of these rows.
pub type State {
  // By user id. Show these to others, and not email addresses.
  pub names: store.Table<Text, UserName> = store.Table(),
  pub cavers: store.Table<Text, Caver, store.InMemory, CaverIndexes> = store.Table(),  // by id
  pub reservations: store.Table<Text, Reservation, store.InMemory, ReservationIndexes> =
    store.Table(),
  pub log: store.Table<Text, Entry, store.InMemory, EntryIndexes> = store.Table(),
  pub usual_pace: Pace = 5,
  pub longest_stay: Stay = 6 * 60,
}

pub State is store.Tables

// Every change to a trip that's already saved goes through this, so that its revision goes up.
pub fn State.revise(edit self, id: Str, saved: Reservation, trip: Trip) {
  claim if fitting.has_no_clashes(old self) and fitting.fits(old self, id, trip) {
    fitting.has_no_clashes(self)
  }

  @reservations.put(id, Reservation { ..saved, trip, revision: saved.revision + 1 })
  proof fit_proofs.changes_that_fit_bring_no_clash(old self, self)
}

pub const database = saved_state.Database<State>.new()

// Users sign in with an email address that they've shown is theirs. Their session is in a cookie.
pub const store_options: saved_state.Options = saved_state.Options {
  members: members.Options {
    token_transport: :cookie,
    names: :confirmed_emails,
    // So that a safety officer who leaves can be removed by another.
    top_role: Role.officer.rank,
  },
}

pub State is saved_state.Stored {
  keeps_members = true
  keeps_jobs = true
  staff_role = Role.officer.rank  // The lowest rank for an export that takes `Staff`.

  fn add_to_change(before: State, edit after: State, edit tx: saved_state.Tx) {
    history.record(before, edit after, edit tx)
  }

  // This runs after every change, whichever mutation or job made it. If a rule is broken,
  // nothing is saved, and the log names the first. Each file in rules/ begins by listing its own: a
  // `keeps_rule` is proved as well as checked, and a `guard_rule` is only checked. To add a rule,
  // copy one of those, and test it in state.tests.
  fn rules(before: State, after: State, edit tx: saved_state.Tx) {
    // A new table won't compile until it's listed here, which is the time to give it a rule.
    State { names: _, cavers: _, reservations: _, log: _, usual_pace: _, longest_stay: _ } = after
    (now, is_officer) = (minute_of(tx.now), tx.role >= Role.officer.rank)

    // First come who may make a change, and what none may do. The rest follow a trip, from its
    // reservation to its entries in the logbook.
    permission_rules.enforce(before, after, edit tx, is_officer)
    name_rules.enforce(before, after, edit tx)
    status_rules.enforce(before, after, edit tx)
    timetable_rules.enforce(before, after, edit tx, now)
    going_in_rules.enforce(before, after, edit tx, now, is_officer)
    roll_call_rules.enforce(before, after, edit tx, now)
    extra_rules.enforce(before, after, edit tx, now, is_officer)
    unaccounted_rules.enforce(before, after, edit tx, now)
    logbook_rules.enforce(before, after, edit tx, now)

    // So a timetable that has no clashes, and nobody inside with two crews, never gets either.
    if not tx.skips_proof {
      proved require if fitting.has_no_clashes(before) { fitting.has_no_clashes(after) }
      proved require if roll_call.counts_everyone_once(before) {
        roll_call.counts_everyone_once(after)
      }
    }
  }

  // A start tests these on an earlier release's rows. Those may have cavers who pass each other, on
  // trips that are over and can't be changed, so passing is left to the rules above.
  fn invariants(before: State, after: State, edit checks: saved_state.Checks) {
    none_meet = after.reservations.all_changes(before.reservations, (id, _, new_row) => {
      saved = new_row else return true
      fitting.meets_nobody(after, id, saved.trip)
    })

    checks.guard_rule("no two trips meet head on, or need a caver at once", none_meet)

    all_counted_once = after.reservations.all_changes(
      before.reservations,
      (id, _, _) => roll_call.counts_crew_once(after, id),
    )

    checks.guard_rule("nobody is inside with two crews at once", all_counted_once)
  }
}

pub proof fn a_new_timetable_has_no_clashes() { claim fitting.has_no_clashes(State {}) }
pub proof fn a_new_roll_call_has_nobody_twice() { claim roll_call.counts_everyone_once(State {}) }
