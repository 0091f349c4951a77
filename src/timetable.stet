// Reading the timetable, which everyone who has an account may do.
import time { Date }
import server/backend { Now, User }
import ../share/site_time { day_of, minute_of, minutes_per_day }
import ../share/traffic { ListedTrip }
import ./access
import ./account
import ./schedule
import ./state { Reservation, State }

pub data Weekday { key date: Date, trip_count: Int }

pub data Day {
  date: Date,
  trips: List<ListedTrip>,
  week: List<Weekday>,
  may_reserve: Bool,
  may_delay: Bool,
}

export query server_time(_: User, now: Now) -> Moment { now }

// Gives today's timetable if no day is chosen.
export query day(user: User, db: State, now: Now, chosen: Date?) -> Day {
  date = chosen else day_of(minute_of(now))
  Day {
    date,
    trips: trips_on(db, date).map(((id, saved)) => listed(db, user, id, saved)),
    week: week_of(db, date),
    may_reserve: access.may_reserve(user),
    may_delay: access.is_officer(user),
  }
}

// `inside` has every crew that's marked inside, however long ago it went in. `unmarked` has every
// trip that's unaccounted for, and those that soon may be, so a screen that's offline still warns
// of them. `near` has the trips that may cross in the next 24 hours.
pub data Watch { inside: List<ListedTrip>, unmarked: List<ListedTrip>, near: List<ListedTrip> }

export query watch(user: User, db: State, now: Now) -> Watch {
  // Every screen is sent each crew that's inside, and each unsettled trip whose way out has ended.
  claim every id: Text {
    if db.reservations.row(id)?.trip is some(it)
        and (it.status is :inside(_)
          or (it.status is :booked and it.plan.exit().end <= minute_of(now))) {
      succeeds
        and any shown in (if it.status is :booked { result.unmarked } else { result.inside }) {
          shown.id == id and shown.trip == it
        }
    }
  }

  horizon = minute_of(now) + minutes_per_day
  near = schedule.trips_near(db, minute_of(now), horizon)
  Watch {
    inside: schedule.trips_inside(db).map(((id, saved)) => listed(db, user, id, saved)),
    unmarked: schedule.trips_unmarked(db, horizon)
      .map(((id, saved)) => listed(db, user, id, saved)),
    near: near.map(((id, saved)) => listed(db, user, id, saved)),
  }
}

export query trip(user: User, db: State, id: Text) -> ListedTrip {
  listed(db, user, id, access.trip_to_read(db, user, id))
}

// A trip that runs past midnight is on both days, and it's on each day that it has an extra way
// out.
fn trips_on(db: State, date: Date) -> List<(Text, Reservation)> {
  midnight = site_time.start_of(date)
  near = schedule.trips_near(db, midnight, midnight + minutes_per_day)
  near.filter(((_, saved)) => {
    (saved.trip.status != :cancelled and saved.trip.plan.exit().end > midnight)
      or not saved.trip.ways_out_during(midnight, midnight + minutes_per_day).is_empty()
  })
}

fn week_of(db: State, date: Date) -> List<Weekday> {
  monday = date.monday()
  days = monday.through(monday.plus_days(6) else date)
  days.map(it => Weekday { date: it, trip_count: trips_on(db, it).size })
}

fn listed(db: State, user: User, id: Str, saved: Reservation) -> ListedTrip {
  ListedTrip {
    id,
    revision: saved.revision,
    trip: saved.trip,
    leader: account.name_of(db, saved.leader_id),
    may_manage: access.may_manage(user, saved),
  }
}
