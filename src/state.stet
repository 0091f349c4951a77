// What the server saves, and the rules that it follows. Rows are held in memory, and each change is
// synced to a log on disk before the reply is sent.
import server/members
import server/saved_state
import server/store
import ../share/cavers { Caver, Pace }
import ../share/roles { Role }
import ../share/site_time { Minute, minute_of, minutes_per_day }
import ../share/trips { Stay, Trip }
import ./caver_names
import ./extra_rules
import ./history
import ./roll_call
import ./rules
import ./schedule

// A form shows the message that follows each `where`.
pub type UserName = Text
  where not it.is_blank() and it.char_count() <= 100, "Enter a name of up to 100 characters."

pub data CaverIndexes { name: store.Index<Text> }

pub CaverIndexes is store.Indexes<Text, Caver> {
  // An earlier release may have saved a name twice, so a rule keeps them apart, and not this index.
  fn add_keys(edit self, _id: Text, caver: Caver) { @name.add(caver_names.key_of(caver.name)) }
}

// `revision` goes up with each change, so that a decision can name the version that it was made on.
pub data Reservation { leader_id: Text, trip: Trip, revision: Int = 1 }

pub data ReservationIndexes {
  entry: store.Index<Minute>,
  due_out: store.Index<Minute>,
  unmarked: store.Index<Minute>,
  overstay: store.Index<Minute>,
}

pub ReservationIndexes is store.Indexes<Text, Reservation> {
  fn add_keys(edit self, _id: Text, saved: Reservation) {
    @entry.add(saved.trip.plan.entry_at)
    if saved.trip.status is :inside(_) { @due_out.add(saved.trip.plan.exit_at) }
    if saved.trip.status is :booked { @unmarked.add(saved.trip.plan.exit_at) }
    last_end = saved.trip.last_end()
    if last_end > saved.trip.plan.entry_at + minutes_per_day { @overstay.add(last_end) }
  }
}

// A line of the logbook.
pub data Entry { at: Minute, by_id: Text, trip_id: Text?, text: Text }

pub data EntryIndexes { trip: store.Index<Text> }

pub EntryIndexes is store.Indexes<Text, Entry> {
  fn add_keys(edit self, _id: Text, entry: Entry) {
    if entry.trip_id is some(id) { @trip.add(id) }
  }
}

// Everyone who has an account may see all of these rows.
pub type State {
  // By user id. Show these to others, and not email addresses.
  pub names: store.Table<Text, UserName> = store.Table(),
  pub cavers: store.Table<Text, Caver, store.InMemory, CaverIndexes> = store.Table(),  // by id
  pub reservations: store.Table<Text, Reservation, store.InMemory, ReservationIndexes> =
    store.Table(),
  pub log: store.Table<Text, Entry, store.InMemory, EntryIndexes> = store.Table(),
  pub usual_pace: Pace = 5,
  pub longest_stay: Stay = 6 * 60,
}

pub State is store.Tables

pub const database = saved_state.Database<State>.new()

// Users sign in with an email address that they've shown is theirs. Their session is in a cookie.
pub const store_options: saved_state.Options = saved_state.Options {
  members: members.Options {
    token_transport: :cookie,
    names: :confirmed_emails,
    // So that a safety officer who leaves can be removed by another.
    top_role: Role.officer.rank,
  },
}

pub State is saved_state.Stored {
  keeps_members = true
  keeps_jobs = true
  staff_role = Role.officer.rank  // The lowest rank for an export that takes `Staff`.

  fn add_to_change(before: State, edit after: State, edit tx: saved_state.Tx) {
    history.record(before, edit after, edit tx)
  }

  // This runs after every change, whichever mutation, job or sign-up made it. If a rule is broken,
  // nothing is saved. To add a rule, copy one of these, and test it in state.tests.
  fn rules(before: State, after: State, edit tx: saved_state.Tx) {
    // A new table won't compile until it's listed here, which is the time to give it a rule.
    State { names, log, cavers: _, reservations: _, usual_pace: _, longest_stay: _ } = after
    (is_leader, is_officer) = (tx.role >= Role.leader.rank, tx.role >= Role.officer.rank)
    now = minute_of(tx.now)

    only_own_name = names.all_changes(before.names, (member_id, _, _) => member_id == tx.user_id)
    tx.guard_rule("only a safety officer can set someone else's name", only_own_name or is_officer)

    may_set = is_officer or rules.keeps_limits_and_roster(before, after)
    kept_may_set =
      tx.keeps_rule("only a safety officer sets the limits and keeps the roster", may_set)
    proved require kept_may_set

    tx.guard_rule("no caver is given another's name", rules.new_names_are_free(before, after))
    tx.guard_rule("a new name or task can be read", rules.new_names_can_be_read(before, after))

    may_change = is_officer
      or rules.keeps_trips(before, after)
      or (is_leader and rules.only_changes_trips_of(tx.user_id, before, after))
    kept_may_change =
      tx.keeps_rule("only its team leader or a safety officer changes a trip", may_change)
    proved require kept_may_change

    is_current = rules.trips_follow_limits(before, after, now)
    kept_limits =
      tx.keeps_rule("a trip that can still go in is timed by the current limits", is_current)
    proved require kept_limits

    goes_as_booked = rules.crews_go_in_as_booked(before, after)
    kept_booking =
      tx.keeps_rule("a crew goes in as it was booked, timed by the current limits", goes_as_booked)
    proved require kept_booking

    exits_stay = rules.crews_inside_keep_their_exits(before, after)
    kept_exits = tx.keeps_rule("a crew that's inside keeps its exit until it's out", exits_stay)
    proved require kept_exits

    plans_stay = rules.trips_out_keep_their_plans(before, after)
    kept_plans =
      tx.keeps_rule("a trip that has come out keeps its cavers and its times", plans_stay)
    proved require kept_plans

    extras_stay = extra_rules.extras_stay_put(before, after)
    kept_extras = tx.keeps_rule("nobody moves or cancels an extra way out", extras_stay)
    proved require kept_extras

    are_proper = extra_rules.new_extras_are_proper(before, after, now)
    kept_proper =
      tx.keeps_rule("an extra way out is for cavers inside, within the next day", are_proper)
    proved require kept_proper

    are_early = is_officer or extra_rules.new_extras_come_first(before, after)
    kept_early = tx.keeps_rule("only a safety officer reserves a later way out", are_early)
    proved require kept_early

    have_room = extra_rules.taken_extras_fit(before, after)
    kept_room = tx.keeps_rule("an extra way out is only taken where it fits", have_room)
    proved require kept_room

    is_ahead = rules.new_times_are_ahead(before, after, now)
    kept_is_ahead = tx.keeps_rule("nobody reserves a time that has passed", is_ahead)
    proved require kept_is_ahead

    kept_trips = tx.keeps_rule("no trip is deleted", rules.deletes_no_trip(before, after))
    proved require kept_trips

    is_in_order = rules.statuses_go_in_order(before, after)
    kept_order = tx.keeps_rule(
      "a trip is booked, and then is cancelled, is accounted for, or goes in and out",
      is_in_order,
    )
    proved require kept_order

    is_on_time = rules.marks_are_on_time(before, after, now)
    kept_marks =
      tx.keeps_rule("a crew is only marked when it may be, and with the true time", is_on_time)
    proved require kept_marks

    has_someone = rules.trips_inside_have_someone_inside(before, after)
    kept_someone = tx.keeps_rule("a trip is out when its last caver is", has_someone)
    proved require kept_someone

    is_clear = is_officer or rules.sends_nobody_at_an_overdue_crew(before, after, now)
    kept_clear =
      tx.keeps_rule("only a safety officer sends a crew in while another is overdue", is_clear)
    proved require kept_clear

    is_nobody_missing = is_officer or rules.sends_nobody_at_a_missing_caver(before, after, now)
    kept_missing = tx.keeps_rule(
      "only a safety officer sends a crew in while an extra way out is missed",
      is_nobody_missing,
    )
    proved require kept_missing

    meets_nobody = is_officer or rules.sends_no_late_crew_head_on(before, after, now)
    kept_way =
      tx.keeps_rule("only a safety officer marks a late crew that would meet another", meets_nobody)
    proved require kept_way

    was_missed = rules.only_accounts_for_missed_trips(before, after, now)
    kept_accounts = tx.keeps_rule(
      "a trip is only accounted for after its way out, and as it was booked",
      was_missed,
    )
    proved require kept_accounts

    is_settled = rules.missed_trips_wait_to_be_settled(before, after, now)
    kept_warning =
      tx.keeps_rule("a missed trip is only cancelled, given new times or accounted for", is_settled)
    proved require kept_warning

    stays_on_roster = rules.keeps_cavers_who_may_be_inside(before, after, now)
    kept_cavers = tx.keeps_rule("a caver who may be inside stays on the roster", stays_on_roster)
    proved require kept_cavers

    kept_apart = tx.keeps_rule("no two trips clash", rules.changed_trips_fit(before, after))
    proved require kept_apart

    kept_log =
      tx.keeps_rule("the logbook is only added to", log.all_old_rows(before.log, _ => false))
    proved require kept_log

    is_signed = log.all_new_values(
      before.log,
      it => (it.by_id, it.at),
      it => it.0 == tx.user_id and it.1 == now,
    )
    kept_signed = tx.keeps_rule("an entry says who made the change, and when", is_signed)
    proved require kept_signed

    is_logged = rules.logs_each_changed_trip(before, after)
    tx.guard_rule("every change to a trip is in the logbook", is_logged)

    // So a timetable that has no clashes, and nobody inside with two crews, never gets either.
    if not tx.skips_proof {
      proved require if schedule.has_no_clashes(before) { schedule.has_no_clashes(after) }
      proved require if roll_call.counts_everyone_once(before) {
        roll_call.counts_everyone_once(after)
      }
    }
  }

  // A start tests these on an earlier release's rows. Those may have cavers who pass each other, on
  // trips that are over and can't be changed, so passing is left to the rules above.
  fn invariants(before: State, after: State, edit checks: saved_state.Checks) {
    none_meet = after.reservations.all_changes(before.reservations, (id, _, new_row) => {
      saved = new_row else return true
      schedule.meets_nobody(after, id, saved.trip)
    })

    checks.guard_rule("no two trips meet head on, or need a caver at once", none_meet)

    all_counted_once = after.reservations.all_changes(
      before.reservations,
      (id, _, _) => roll_call.counts_crew_once(after, id),
    )

    checks.guard_rule("nobody is inside with two crews at once", all_counted_once)
  }
}

pub proof fn a_new_timetable_has_no_clashes() { claim schedule.has_no_clashes(State {}) }
pub proof fn a_new_roll_call_has_nobody_twice() { claim roll_call.counts_everyone_once(State {}) }
