// Finds saved trips by their times and their status. The mutations and the rules both go by these,
// so only the claims here would notice a trip that's missed.
import ../share/site_time { Minute, minutes_per_day }
import ../share/trips { Trip }
import ./state { Reservation, State }

// Every trip that's under way at some time in this range, and some that ended just before it. No
// stay is longer than a day, so only a trip with a later extra way out can be further back.
pub fn trips_near(db: State, from: Minute, to: Minute) -> List<(Text, Reservation)> {
  claim every found in result {
    db.reservations.row(found.0) is some(saved) and identical(saved, found.1)
  }

  claim every id: Text {
    if db.reservations.row(id) is some(saved)
        and saved.trip.plan.entry_at < to
        and (from - minutes_per_day <= saved.trip.plan.entry_at or from < saved.trip.last_end()) {
      any found in result { found.0 == id }
    }
  }

  day_before = from - minutes_per_day
  earlier = trips_overstaying(db, from).filter(it => it.1.trip.plan.entry_at < day_before)
  recent = trips_entering(db, day_before, to)
  prove every id: Text {
    if db.reservations.row(id) is some(saved)
        and saved.trip.plan.entry_at < day_before
        and from < saved.trip.last_end() {
      any found in earlier { found.0 == id }
    }
  }

  earlier + recent
}

// The same trips, apart from the one that's saved as `id`.
pub fn others_near(db: State, id: Str, from: Minute, to: Minute) -> List<Trip> {
  trips_near(db, from, to).filter(it => it.0 != id).map(it => copy it.1.trip)
}

fn trips_entering(db: State, from: Minute, to: Minute) -> List<(Text, Reservation)> {
  claim every found in result {
    db.reservations.row(found.0) is some(saved) and identical(saved, found.1)
  }

  claim every id: Text {
    if db.reservations.row(id) is some(saved) and from <= saved.trip.plan.entry_at < to {
      any found in result { found.0 == id }
    }
  }

  db.reservations.all_by(it => it.entry).from(from).before(to).to_list()
}

// The trips that have a crossing over a day after their way in, and aren't over before `from`.
fn trips_overstaying(db: State, from: Minute) -> List<(Text, Reservation)> {
  claim every found in result {
    db.reservations.row(found.0) is some(saved) and identical(saved, found.1)
  }

  claim every id: Text {
    if db.reservations.row(id) is some(saved)
        and saved.trip.last_end() > saved.trip.plan.entry_at + minutes_per_day
        and saved.trip.last_end() >= from {
      any found in result { found.0 == id }
    }
  }

  db.reservations.all_by(it => it.overstay).from(from).to_list()
}

pub fn trips_still_to_go(db: State, now: Minute) -> List<(Text, Reservation)> {
  claim every found in result {
    db.reservations.row(found.0) is some(saved)
      and identical(saved, found.1)
      and saved.trip.can_still_go(now)
  }

  claim every id: Text {
    if db.reservations.row(id) is some(saved) and saved.trip.can_still_go(now) {
      any found in result { found.0 == id }
    }
  }

  trips_near(db, now, site_time.end_of_calendar + 1).filter(it => it.1.trip.can_still_go(now))
}

// The crews that are marked inside, starting with the one that's due out first.
pub fn trips_inside(db: State) -> List<(Text, Reservation)> {
  claim every found in result {
    db.reservations.row(found.0) is some(saved)
      and identical(saved, found.1)
      and saved.trip.status is :inside(_)
  }

  // Nobody who is marked inside is left off the roll call, however long ago they went in.
  claim every id: Text {
    if db.reservations.row(id) is some(saved) and saved.trip.status is :inside(_) {
      any found in result { found.0 == id }
    }
  }

  db.reservations.all_by(it => it.due_out).to_list()
}

// The trips that are still only booked, and whose way out starts before `to`, however long before.
pub fn trips_unmarked(db: State, to: Minute) -> List<(Text, Reservation)> {
  claim every found in result {
    db.reservations.row(found.0) is some(saved)
      and identical(saved, found.1)
      and saved.trip.status is :booked
  }

  claim every id: Text {
    if db.reservations.row(id) is some(saved)
        and saved.trip.status is :booked
        and saved.trip.plan.exit_at < to {
      any found in result { found.0 == id }
    }
  }

  db.reservations.all_by(it => it.unmarked).before(to).to_list()
}
