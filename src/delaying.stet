// Delaying the rest of a day. A crew that has gone in keeps its times and its ways out, and so does
// one whose way in has started, since it may have gone in unmarked.
import calls { Seen }
import server/backend { Now, Staff, Tx }
import ../share/delays { Delay, Move, Preview, Slots, Unmoved }
import ../share/site_time { Minute, clock, length_text, minute_of }
import ../share/trips { Plan, Trip }
import ./fit_proofs
import ./fitting
import ./schedule
import ./state { Reservation, State }
import ./timing

// What a delay would do. It tries it on a copy.
export query preview(_: Staff, db: State, now: Now, wanted: Delay?) -> Preview? {
  delay = try wanted
  var trial = copy db

  // allow(lost-edit): This is a dry run.
  carry_out(edit trial, delay, minute_of(now))
}

export mutation confirm(_: Staff, edit db: State, edit tx: Tx, seen: Seen<Preview>) {
  claim if succeeds {
    is_delayed(old db, db, seen.value.delay, minute_of((old tx).now))
  }

  claim if succeeds { is_as_listed(old db, db, seen.value.moves) }

  // Whatever its marks say, a crew that may be underground keeps its way out and its warning.
  claim if succeeds {
    every id: Text {
      if (old db).reservations.row(id) is some(was)
          and was.trip.plan.entry_at < minute_of((old tx).now) {
        identical(db.reservations.row(id), (old db).reservations.row(id))
      }
    }
  }

  done = carry_out(edit db, seen.value.delay, minute_of(tx.now))
  if done.problems is [first, ..] { fail calls.invalid("Nothing has moved. {first}") }
  seen.check_unchanged(
    done,
    message: "Nothing has moved, since the timetable had changed. Check the new list.",
  )
}

// Each trip that's yet to go in and has a crossing in the delay has moved, and no other has
// changed.
spec fn is_delayed(before: State, after: State, delay: Delay, now: Minute) -> Bool {
  every id: Text {
    if before.reservations.row(id) is some(was)
        and was.trip.status is :booked
        and was.trip.plan.entry_at >= now
        and (delay.covers(was.trip.plan.entry_at) or delay.covers(was.trip.plan.exit_at)) {
      after.reservations.row(id) is some(saved) and has_moved(was, saved, delay)
    } else {
      identical(after.reservations.row(id), before.reservations.row(id))
    }
  }
}

// Its way out starts later, and so does its way in if that's in the delay. The rest is as it was.
spec fn has_moved(was: Reservation, saved: Reservation, delay: Delay) -> Bool {
  (old_plan, plan) = (was.trip.plan, saved.trip.plan)
  plan.entry_at - old_plan.entry_at
      == (if delay.covers(old_plan.entry_at) { delay.minutes } else { 0 })
    and plan.exit_at - old_plan.exit_at == delay.minutes
    and plan.crew == old_plan.crew
    and plan.longest_stay == old_plan.longest_stay
    and identical(saved.trip, Trip { ..was.trip, plan })
    and saved.leader_id == was.leader_id
}

// Each trip on the list has gone from its old times to its new, and no other has changed.
spec fn is_as_listed(before: State, after: State, moves: [Move]) -> Bool {
  (every move in moves {
    before.reservations.row(move.trip_id) is some(was)
      and after.reservations.row(move.trip_id) is some(saved)
      and (move.from.way_in, move.from.way_out) == (was.trip.plan.entry(), was.trip.plan.exit())
      and (move.to.way_in, move.to.way_out) == (saved.trip.plan.entry(), saved.trip.plan.exit())
  })
    and every id: Text {
      identical(after.reservations.row(id), before.reservations.row(id))
        or any move in moves { move.trip_id == id }
    }
}

// The result may only be saved if there are no problems.
fn carry_out(edit db: State, delay: Delay, now: Minute) -> Preview {
  claim identical(db, State { ..old db, reservations: db.reservations })
  claim if result.problems.is_empty() {
    delay.start() >= now and is_delayed(old db, db, delay, now)
  }

  claim if result.problems.is_empty() { is_as_listed(old db, db, result.moves) }
  claim if result.problems.is_empty() {
    every id: Text {
      if db.reservations.row(id) is some(row) {
        identical(db.reservations.row(id), (old db).reservations.row(id))
          or (fitting.fits(db, id, row.trip) and timing.follows_limits(db, row.trip.plan))
      }
    }
  }

  claim if result.problems.is_empty() and fitting.has_no_clashes(old db) {
    fitting.has_no_clashes(db)
  }

  if delay.start() < now {
    return Preview {
      delay,
      problems: ["That time has already passed. It's {clock(now)} at the dig."],
    }
  }

  due = trips_to_move(db, delay, now)
  stuck = due.filter_map(it => (copy it.0, try why_stuck(db, it.1.trip, delay)))
  movable = due.filter(it => why_stuck(db, it.1.trip, delay) is none)
  unmoved = unmoved_crews(db, delay, now)
  moves = move_all(edit db, movable, delay)

  // A trip may need the time that a later one gives up, so clashes are looked for last.
  proof fit_proofs.changes_that_fit_bring_no_clash(old db, db)
  problems = stuck.map(it => copy it.1) + clashes_of(db, moves, stuck.map(it => copy it.0))
  Preview { delay, moves, unmoved, problems }
}

fn is_yet_to_go_in(trip: Trip, now: Minute) -> Bool {
  trip.status is :booked and now <= trip.plan.entry_at
}

fn is_due(trip: Trip, delay: Delay, now: Minute) -> Bool {
  is_yet_to_go_in(trip, now)
    and (delay.covers(trip.plan.entry_at) or delay.covers(trip.plan.exit_at))
}

fn trips_to_move(db: State, delay: Delay, now: Minute) -> List<(Text, Reservation)> {
  claim every found in result {
    db.reservations.row(found.0) is some(saved)
      and identical(saved, found.1)
      and is_due(saved.trip, delay, now)
  }

  claim every id: Text {
    if db.reservations.row(id) is some(saved) and is_due(saved.trip, delay, now) {
      any found in result { found.0 == id }
    }
  }

  schedule.trips_near(db, delay.start(), delay.end()).filter(it => is_due(it.1.trip, delay, now))
}

fn unmoved_crews(db: State, delay: Delay, now: Minute) -> List<Unmoved> {
  schedule.trips_near(db, delay.start(), delay.end()).filter_map(((trip_id, saved)) => {
    crossings = saved.trip.held_crossings().filter(it => delay.covers(it.start))
    if is_yet_to_go_in(saved.trip, now) or crossings.is_empty() { return none }
    Unmoved {
      trip_id,
      name: saved.trip.name,
      is_marked: saved.trip.status is not :booked,
      crossings: crossings.sorted_by(it => it.start),
    }
  })
}

fn new_entry(plan: Plan, delay: Delay) -> Minute {
  if delay.covers(plan.entry_at) { plan.entry_at + delay.minutes } else { plan.entry_at }
}

// What stops a trip from moving, whatever the other crews do.
fn why_stuck(db: State, trip: Trip, delay: Delay) -> Text? {
  claim if result is none { timing.follows_limits(db, trip.plan) }

  (plan, entry_at) = (trip.plan, new_entry(trip.plan, delay))
  stay = plan.exit().end + delay.minutes - entry_at
  if stay > plan.longest_stay {
    return "{trip.shown_name_and_day()} would be underground for {length_text(stay)}, and the longest stay is {length_text(plan.longest_stay)}."
  }

  if entry_at >= site_time.end_of_calendar {
    return "{trip.shown_name_and_day()} would go in after the calendar ends."
  }

  // New limits skip a trip that has missed its way out, which is due again if the clock is put
  // back.
  if not timing.has_current_limits(db, plan) {
    return "The limits or the roster have changed since {trip.shown_name_and_day()} was timed. Change or cancel it first."
  }

  none
}

fn move_all(edit db: State, rows: [(Text, Reservation)], delay: Delay) -> List<Move> {
  proved require every row in rows {
    db.reservations.row(row.0) is some(saved) and identical(saved, row.1)
  }

  claim identical(db, State { ..old db, reservations: db.reservations })
  claim have_moved(old db, db, rows, delay)
  claim result.size == rows.size and every i in 0..rows.size { result[i].trip_id == rows[i].0 }
  claim is_as_listed(old db, db, result)

  for done, (id, saved) in rows {
    invariant have_moved(old db, db, rows[..done], delay)

    db.revise(id, saved, Trip { ..copy saved.trip, plan: delayed(saved.trip.plan, delay) })
  }

  rows.map(((trip_id, saved)) => Move {
    trip_id,
    name: saved.trip.name,
    from: Slots(saved.trip.plan),
    to: Slots(delayed(saved.trip.plan, delay)),
  })
}

fn delayed(plan: Plan, delay: Delay) -> Plan {
  Plan { ..plan, entry_at: new_entry(plan, delay), exit_at: plan.exit_at + delay.minutes }
}

spec fn have_moved(before: State, after: State, rows: [(Text, Reservation)], delay: Delay) -> Bool {
  every id: Text {
    if any row in rows { row.0 == id } {
      before.reservations.row(id) is some(was)
        and after.reservations.row(id) is some(saved)
        and has_moved(was, saved, delay)
    } else {
      identical(after.reservations.row(id), before.reservations.row(id))
    }
  }
}

// Names every trip that's in a moved one's way, apart from those that should have moved too.
fn clashes_of(db: State, moves: [Move], stuck: [Text]) -> List<Text> {
  claim if result.is_empty() and stuck.is_empty() {
    every move in moves {
      if db.reservations.row(move.trip_id) is some(row) { fitting.fits(db, move.trip_id, row.trip) }
    }
  }

  var problems = List<Text>()
  for move in moves {
    saved = db.reservations.get(move.trip_id) else panic("a trip that has moved is saved")
    found = fitting.blockers(db, move.trip_id, saved.trip).filter(it => not stuck.has(it.trip_id))
    problems.append(found.map(it => "{move.name} wouldn't fit. {it.reason}"))
  }

  problems
}
