// Reserving a trip.
import server/backend { Tx, User }
import ../share/requests { Request }
import ../share/site_time { minute_of }
import ../share/trips { Trip }
import ./access
import ./planning
import ./state { Reservation, State }

// Returns the new trip's id.
export mutation reserve(user: User, edit db: State, edit tx: Tx, request: Request) -> Text {
  access.check_may_reserve(user)
  id = tx.new_id()
  trip = checked_trip(db, id, request, tx.now)
  db.reservations.insert(id, Reservation { leader_id: tx.user_id, trip })
  id
}

fn checked_trip(db: State, id: Str, request: Request, now: Moment) -> Trip {
  plan = planning.future_plan(db, request.caver_ids, request.times, minute_of(now))
  trip = Trip { name: request.name, task: request.task, plan }
  planning.check_fits(db, id, trip)
  trip
}
