// Marking a crew inside and its cavers out again, or accounting for one that was never marked.
import calls { Seen }
import server/backend { Tx, User }
import ../share/clashes
import ../share/marks { MarksOut, Question }
import ../share/site_time { Minute, clock, clock_on, day_of, minute_of }
import ../share/trips { Member, Status, Trip }
import ./access
import ./booking
import ./extras
import ./fit_proofs
import ./planning
import ./roll_call
import ./schedule
import ./state { State }
import ./timing

export mutation mark_inside(user: User, edit db: State, edit tx: Tx, seen: Seen<Question>) {
  // Nobody goes in on a question that showed other cavers or times.
  claim if succeeds {
    db.reservations.row(seen.value.id)?.trip is some(marked)
      and marked.status is :inside(_)
      and marked.plan.caver_ids() == seen.value.caver_ids
      and (marked.plan.entry().start, marked.plan.entry().end) == seen.value.way_in
      and (marked.plan.exit().start, marked.plan.exit().end) == seen.value.way_out
  }

  (saved, now) = (access.trip_to_mark(db, user, seen), minute_of(tx.now))
  booking.check_is_booked(saved.trip)
  check_is_due(saved.trip, now)
  check_has_current_limits(db, saved.trip)
  trip = Trip { ..saved.trip, status: :inside(now) }
  planning.check_fits(db, seen.value.id, trip)  // An earlier release may have reserved it.
  check_nobody_comes_out_first(db, saved.trip, now)
  check_cavers_are_out(db, seen.value.id, trip)
  if not access.is_officer(user) {
    check_meets_nobody_if_late(db, seen.value.id, saved.trip, now)
    check_nobody_is_overdue(db, now)
    check_nobody_is_missing(db, now)
  }

  db.revise(seen.value.id, saved, trip)
}

// Marks these cavers out, or everyone who is still inside if none are named. Time never stands in
// the way of this, since the roll call has to be true.
export mutation mark_out(
  user: User,
  edit db: State,
  edit tx: Tx,
  seen: Seen<Question>,
  caver_ids: List<Text>? = none,
) {
  (saved, now) = (access.trip_to_mark(db, user, seen), minute_of(tx.now))
  :inside(since) =
    saved.trip.status else fail calls.invalid("{saved.trip.name} isn't marked inside.")
  named = caver_ids else trips.ids_of(saved.trip.cavers_inside())
  leaving = planning.part_inside(saved.trip, named)
  trip = extras.free_unneeded(with_cavers_out(saved.trip, leaving, since, now))
  proof fit_proofs.taking_less_still_fits(db, seen.value.id, saved.trip, trip)
  db.revise(seen.value.id, saved, trip)
}

// For cavers who were marked out by mistake, and whom nobody would otherwise miss. If none are
// named, it undoes the mark that brought the trip out.
export mutation mark_still_inside(
  user: User,
  edit db: State,
  edit tx: Tx,
  seen: Seen<MarksOut>,
  caver_ids: List<Text>? = none,
) {
  (saved, now) = (access.trip_to_manage(db, user, seen.value.id), minute_of(tx.now))
  named = caver_ids else trips.ids_of(saved.trip.last_out())
  seen.check_unchanged(MarksOut(seen.value.id, saved.trip, named))
  since = match saved.trip.status {
    :out(since, _) => since
    :inside(since) if caver_ids is not none => since
    else => fail calls.invalid("{saved.trip.name} isn't marked out.")
  }

  back = planning.part_of_crew(saved.trip, named)
  check_marks_can_be_undone(saved.trip, back, now)
  trip = with_cavers_back(saved.trip, back, since)
  check_cavers_are_out(db, seen.value.id, trip)
  planning.check_fits(db, seen.value.id, trip)
  db.revise(seen.value.id, saved, extras.take_back(db, seen.value.id, trip, back))
}

// Confirms that all of a crew that's unaccounted for is on the surface.
export mutation account_for(user: User, edit db: State, edit tx: Tx, seen: Seen<Question>) {
  (saved, now) = (access.trip_to_mark(db, user, seen), minute_of(tx.now))
  booking.check_is_booked(saved.trip)
  if not saved.trip.is_unaccounted_for(now) {
    due = clock_on(saved.trip.plan.exit().end, day_of(now))
    fail calls.invalid(
      "{saved.trip.name} isn't due out until {due}, so it can't be accounted for yet."
    )
  }

  trip = Trip { ..saved.trip, status: :accounted_for }
  proof fit_proofs.taking_less_still_fits(db, seen.value.id, saved.trip, trip)
  db.revise(seen.value.id, saved, trip)
}

fn with_cavers_out(trip: Trip, leaving: [Member], since: Minute, now: Minute) -> Trip {
  proved require trip.status == :inside(since) and every one in leaving { trip.has_inside(one.id) }

  // It marks out those who are named and nobody else, and the trip with the last of them.
  claim every one in trip.plan.crew {
    result.out_at(one.id)
      == if trips.has_caver(leaving, one.id) { some(now) } else { trip.out_at(one.id) }
  }

  claim result.status
    == if every one in trip.plan.crew { result.out_at(one.id) is not none } {
      Status.out(since, now)
    } else {
      trip.status
    }

  claim identical(result, Trip { ..trip, status: result.status, out_ahead: result.out_ahead })

  if trip.cavers_inside().all(it => trips.has_caver(leaving, it.id)) {
    return Trip { ..trip, status: :out(since, now) }
  }

  var out_ahead = copy trip.out_ahead
  for done, member in leaving {
    invariant every id: Text {
      out_ahead.get(id)
        == if trips.has_caver(leaving[..done], id) { some(now) } else { trip.out_ahead.get(id) }
    }

    out_ahead[member.id] = now
  }

  Trip { ..trip, out_ahead }
}

fn with_cavers_back(trip: Trip, back: [Member], since: Minute) -> Trip {
  // Everyone else keeps the time at which they were marked out.
  claim every one in trip.plan.crew {
    result.out_at(one.id) == if trips.has_caver(back, one.id) { none } else { trip.out_at(one.id) }
  }

  claim identical(result, Trip { ..trip, status: :inside(since), out_ahead: result.out_ahead })

  var out_ahead = Map<Text, Minute>()
  for done, member in trip.plan.crew {
    invariant every id: Text {
      out_ahead.get(id)
        == if trips.has_caver(trip.plan.crew[..done], id) and not trips.has_caver(back, id) {
          trip.out_at(id)
        } else {
          none
        }
    }

    if not trips.has_caver(back, member.id) and trip.out_at(member.id) is some(minute) {
      out_ahead[member.id] = minute
    }
  }

  Trip { ..trip, status: :inside(since), out_ahead }
}

fn check_marks_can_be_undone(trip: Trip, back: [Member], now: Minute) {
  claim succeeds == every one in back { trip.can_undo_mark_out(one.id, now) }

  member = back.first_where(it => not trip.can_undo_mark_out(it.id, now)) else return
  if trip.has_inside(member.id) { fail calls.invalid("{member.name} isn't marked out.") }
  who = if back == trip.plan.crew and trip.out_ahead.is_empty() { trip.name } else { member.name }
  fail calls.invalid("{who} was marked out over a day ago.")
}

fn check_is_due(trip: Trip, now: Minute) {
  opens_at = trip.plan.earliest_marking()
  if now < opens_at {
    fail calls.invalid(
      "It's too early. {trip.name} can be marked inside from {clock_on(opens_at, day_of(now))}."
    )
  }

  if not trip.can_still_go(now) {
    fail calls.invalid("{trip.name} has missed its way out. Change its times before it goes in.")
  }
}

// New limits skip a trip that has missed its way out, which is due again if the clock is put back.
fn check_has_current_limits(db: State, trip: Trip) {
  if not timing.has_current_limits(db, trip.plan) {
    fail calls.invalid(
      "The limits or the roster have changed since {trip.name} was timed. Change the trip and save it before it goes in."
    )
  }
}

fn check_nobody_comes_out_first(db: State, trip: Trip, now: Minute) {
  if now >= trip.plan.entry_at { return }
  for (_, other) in schedule.trips_near(db, now, trip.plan.entry_at) {
    if other.trip.ways_out_during(now, trip.plan.entry_at).map(it => it.end).max() is some(end) {
      fail calls.invalid("Wait until {clock(end)}, since {other.trip.name} comes out first.")
    }
  }
}

fn check_cavers_are_out(db: State, id: Str, trip: Trip) {
  if roll_call.first_elsewhere(db, id, trip) is some((member, other)) {
    fail calls.invalid("{member.name} is still marked inside with {other.name}.")
  }
}

// A leader may take the mark as permission to go through.
fn check_meets_nobody_if_late(db: State, id: Str, trip: Trip, now: Minute) {
  claim succeeds == every other_id: Text {
    if other_id != id and db.reservations.row(other_id) is some(other) {
      not clashes.meets_by_going_late(trip, other.trip, now)
    }
  }

  others = schedule.others_near(db, id, now, now + trips.crossing_minutes(trip.plan.crew))
  met = clashes.met_by_going_late(trip, others, now)
  if met.is_empty() { return }
  crews = met.map(((name, exit)) => "{name} coming out until {clock(exit.end)}")

  fail calls.invalid(
    "{trip.name} has missed its way in, and would meet {crews.join(", and ")}. If it's through already, ask a safety officer to mark it."
  )
}

// A crew that has missed its way out may start through the squeeze at any moment.
fn check_nobody_is_overdue(db: State, now: Minute) {
  for (_, other) in schedule.trips_inside(db) {
    if other.trip.is_overdue(now) {
      fail calls.invalid(
        "{other.trip.name} is overdue, and may be in the squeeze. Until it's out, only a safety officer can send a crew in."
      )
    }
  }
}

// So may a caver who has missed an extra way out, or they may be stuck in it.
fn check_nobody_is_missing(db: State, now: Minute) {
  for (_, other) in schedule.trips_inside(db) {
    if other.trip.missed_extras(now) is [(crossing, cavers), ..] {
      fail calls.invalid(
        "{trips.names(cavers)} of {other.trip.name} missed the extra way out at {crossing.times_on(day_of(now))}, and may be in the squeeze. For now, only a safety officer can send a crew in."
      )
    }
  }
}
