// Delaying the rest of a day. Only trips that are still booked move, since a crew that has gone in
// keeps its times and its ways out.
import calls { Seen }
import server/backend { Now, Staff, Tx }
import ../share/clashes
import ../share/delays { Delay, Move, Preview, Slots, Unmoved }
import ../share/site_time { Minute, clock, length_text, minute_of }
import ../share/trips { Plan, Trip }
import ./history
import ./schedule
import ./state { Reservation, State }

// What a delay would do. It tries it on a copy.
export query preview(_: Staff, db: State, now: Now, wanted: Delay?) -> Preview? {
  delay = try wanted
  var trial = copy db

  // allow(lost-edit): This is a dry run.
  carry_out(edit trial, delay, minute_of(now))
}

export mutation confirm(_: Staff, edit db: State, edit tx: Tx, seen: Seen<Preview>) {
  done = carry_out(edit db, seen.value.delay, minute_of(tx.now))
  if done.problems is [first, ..] { fail calls.invalid("Nothing has moved. {first}") }
  seen.check_unchanged(
    done,
    message: "Nothing has moved, since the timetable had changed. Check the new list.",
  )
}

// The result may only be saved if there are no problems.
fn carry_out(edit db: State, delay: Delay, now: Minute) -> Preview {
  if delay.start() < now {
    return Preview {
      delay,
      problems: ["That time has already passed. It's {clock(now)} at the dig."],
    }
  }

  near = schedule.trips_near(db, delay.start(), delay.end())
  unmoved = near.filter_map(it => unmoved_part(it.0, it.1.trip, delay))
  var moves = List<Move>(), problems = List<Text>(), stuck = Set<Text>()
  for (id, saved) in near {
    trip = saved.trip
    if trip.status is not :booked { continue }
    if not delay.covers(trip.plan.entry_at) and not delay.covers(trip.plan.exit_at) { continue }
    plan = delayed_plan(db, trip, delay) catch refusal {
      problems.push(refusal.message)
      stuck.add(id)
      continue
    }

    history.revise(edit db, id, saved, Trip { ..copy trip, plan })
    moves.push(Move { trip_id: id, name: trip.name, from: Slots(trip.plan), to: Slots(plan) })
  }

  // A trip may need the time that a later one gives up, so clashes are looked for last.
  Preview { delay, moves, unmoved, problems: problems + clashes_of(db, moves, stuck) }
}

fn unmoved_part(trip_id: Str, trip: Trip, delay: Delay) -> Unmoved? {
  crossings = trip.held_crossings().filter(it => delay.covers(it.start))
  if trip.status is :booked or crossings.is_empty() { return none }
  Unmoved { trip_id, name: trip.name, crossings: crossings.sorted_by(it => it.start) }
}

fn delayed_plan(db: State, trip: Trip, delay: Delay) -> Plan {
  was = trip.plan
  entry_at = if delay.covers(was.entry_at) { was.entry_at + delay.minutes } else { was.entry_at }
  stay = was.exit().end + delay.minutes - entry_at
  if stay > was.longest_stay {
    fail calls.invalid(
      "{trip.title()} would be underground for {length_text(stay)}, and the longest stay is {length_text(was.longest_stay)}."
    )
  }

  if entry_at >= site_time.end_of_calendar {
    fail calls.invalid("{trip.title()} would go in after the calendar ends.")
  }

  // New limits skip a trip from the minute that its way out starts, and a delay can still move it.
  if not schedule.has_current_limits(db, was) {
    fail calls.invalid(
      "The limits or the roster have changed since {trip.title()} was timed. Change or cancel it first."
    )
  }

  Plan { ..was, entry_at, exit_at: was.exit_at + delay.minutes }
}

// Names every trip that's in a moved one's way, apart from those that should have moved too.
fn clashes_of(db: State, moves: [Move], stuck: Set<Text>) -> List<Text> {
  var problems = List<Text>()
  for move in moves {
    saved = db.reservations.get(move.trip_id) else panic("a trip that has moved is saved")
    for (id, other) in schedule.trips_near(db, saved.trip.plan.entry_at, saved.trip.last_end()) {
      if id == move.trip_id or stuck.has(id) { continue }
      if clashes.between(saved.trip, other.trip) is some(clash) {
        problems.push("{move.name} wouldn't fit. {clash.explain(other.trip)}")
      }
    }
  }

  problems
}
