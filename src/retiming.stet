// When the limits or the roster change, each trip that can still go in keeps its starting times and
// has its crossings worked out again. A crew that's inside keeps what it went in with.
import calls
import ../share/site_time { Minute, day_of, day_text }
import ../share/trips { Plan, Trip }
import ./fit_proofs
import ./fitting
import ./planning
import ./schedule
import ./state { Reservation, State }
import ./timing

// A trip that would no longer fit.
pub data Obstacle { trip_id: Text, title: Text, reason: Text }

fn Obstacle.new(trip_id: Str, trip: Trip, reason: Str) -> Obstacle {
  Obstacle { trip_id, title: trip.shown_name_and_day(), reason }
}

// Refuses the whole change if any trip is in its way. No trip is moved without someone deciding to.
pub fn apply(edit db: State, now: Minute) {
  [first, ..] = retime(edit db, now) else return
  fail calls.invalid(
    "Change or cancel {first.title} first, since it would no longer fit. {first.reason}"
  )
}

// The result may only be saved if there are no obstacles.
pub fn retime(edit db: State, now: Minute) -> List<Obstacle> {
  claim if result.is_empty() and fitting.has_no_clashes(old db) { fitting.has_no_clashes(db) }
  claim if result.is_empty() {
    every id: Text {
      if db.reservations.row(id) is some(row) {
        identical(db.reservations.row(id), (old db).reservations.row(id))
          or fitting.fits(db, id, row.trip)
      }
    }
  }

  claim every id: Text {
    is_only_retimed((old db).reservations.row(id), db.reservations.row(id), now)
  }

  claim identical(db, State { ..old db, reservations: db.reservations })
  claim if result.is_empty() {
    every id: Text {
      if db.reservations.row(id) is some(row) and row.trip.can_still_go(now) {
        timing.follows_limits(db, row.trip.plan)
      }
    }
  }

  var obstacles = List<Obstacle>(), retimed = List<Text>()
  waiting = schedule.trips_still_to_go(db, now)
  for done, (id, _) in waiting {
    invariant if obstacles.is_empty() {
      every i in 0..done {
        if db.reservations.row(waiting[i].0) is some(row) {
          timing.follows_limits(db, row.trip.plan)
        }
      }
    }

    invariant every other_id: Text {
      retimed.has(other_id)
        or identical(db.reservations.row(other_id), (old db).reservations.row(other_id))
    }

    invariant every other_id: Text {
      is_only_retimed((old db).reservations.row(other_id), db.reservations.row(other_id), now)
    }

    saved = db.reservations.get(id) else continue
    before = saved.trip.plan
    plan = planning.plan(db, before.caver_ids(), before.entry_at, before.exit_at) catch refusal {
      obstacles.push(Obstacle(id, saved.trip, refusal.message))
      continue
    }

    if plan == before { continue }
    db.revise(id, saved, Trip { ..saved.trip, plan })
    prove every other: Plan {
      timing.follows_limits(db, other) == timing.follows_limits(old db, other)
    }

    retimed.push(id)
  }

  // A crew may only stay behind another once both have been slowed, so clashes are looked for last.
  proof fit_proofs.changes_that_fit_bring_no_clash(old db, db)
  obstacles + clashes_of(db, retimed)
}

// A trip keeps its leader, its status and its starts, and is left alone unless it can still go in.
spec fn is_only_retimed(old_row: Reservation?, new_row: Reservation?, now: Minute) -> Bool {
  (some(was), some(saved)) = (old_row, new_row) else return old_row is none and new_row is none
  identical(saved, was)
    or (was.trip.can_still_go(now)
      and saved.trip.status is :booked
      and saved.leader_id == was.leader_id
      and saved.trip.plan.entry_at == was.trip.plan.entry_at
      and saved.trip.plan.exit_at == was.trip.plan.exit_at)
}

fn clashes_of(db: State, ids: [Text]) -> List<Obstacle> {
  claim if result.is_empty() {
    every id in ids {
      if db.reservations.row(id) is some(row) { fitting.fits(db, id, row.trip) }
    }
  }

  var obstacles = List<Obstacle>()
  for id in ids {
    saved = db.reservations.get(id) else continue
    if fitting.first_blocker(db, id, saved.trip) is some(blocker) {
      obstacles.push(Obstacle(id, saved.trip, blocker.reason))
    }
  }

  obstacles
}
