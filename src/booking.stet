// Reserving a trip, and changing or cancelling it before it goes in.
import calls { Edit, Seen }
import server/backend { Tx, User }
import ../share/naming
import ../share/requests { Request, Times }
import ../share/site_time { minute_of }
import ../share/traffic { Version }
import ../share/trips { Trip }
import ./access
import ./fit_proofs
import ./fitting
import ./planning
import ./state { Reservation, State }

// Returns the new trip's id.
export mutation reserve(user: User, edit db: State, edit tx: Tx, request: Request) -> Text {
  claim if succeeds and fitting.has_no_clashes(old db) { fitting.has_no_clashes(db) }

  access.check_may_reserve(user)
  id = tx.new_id()
  trip = checked_trip(db, id, request, tx.now)
  db.reservations.insert(id, Reservation { leader_id: tx.user_id, trip })
  proof fit_proofs.changes_that_fit_bring_no_clash(old db, db)
  id
}

// What the form for changing a trip starts from.
export query request_for(user: User, db: State, id: Text) -> Request {
  saved = access.trip_to_manage(db, user, id)
  check_is_booked(saved.trip)
  as_request(saved.trip)
}

export mutation change(
  user: User,
  edit db: State,
  edit tx: Tx,
  id: Text,
  request: Edit<Request>,
) -> Request {
  saved = access.trip_to_manage(db, user, id)
  check_is_booked(saved.trip)
  trip = checked_trip(db, id, request.over(as_request(saved.trip)), tx.now)
  if trip != saved.trip { db.revise(id, saved, trip) }
  as_request(trip)
}

export mutation cancel(user: User, edit db: State, seen: Seen<Version>) {
  saved = access.trip_to_decide_on(db, user, seen)
  check_is_booked(saved.trip)
  db.revise(seen.value.id, saved, Trip { ..saved.trip, status: :cancelled })
}

pub fn check_is_booked(trip: Trip) {
  match trip.status {
    :booked => {}
    :inside(_) =>
      fail calls.invalid("{trip.name} is inside, so its way out can't be changed or cancelled.")
    :out(_, _) => fail calls.invalid("{trip.name} has already come out.")
    :cancelled => fail calls.invalid("{trip.name} has been cancelled.")
    :accounted_for => fail calls.invalid("{trip.name} has already been accounted for.")
  }
}

fn as_request(trip: Trip) -> Request {
  Request {
    name: trip.name,
    task: trip.task,
    caver_ids: trip.plan.caver_ids(),
    times: Times(trip.plan.entry_at, trip.plan.exit_at),
  }
}

fn checked_trip(db: State, id: Str, request: Request, now: Moment) -> Trip {
  was = db.reservations.get(id)?.trip
  if was?.name != request.name { naming.check_name(request.name) }
  if was?.task != request.task { naming.check_task(request.task) }
  plan = planning.future_plan(db, request.caver_ids, request.times, minute_of(now))
  trip = Trip { name: request.name, task: request.task, plan }
  planning.check_fits(db, id, trip)
  trip
}
