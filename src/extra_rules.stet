// The tests behind those of `State.rules` that are about extra ways out.
import ../share/site_time { Minute, minutes_per_day }
import ../share/trips { Extra, Trip }
import ./schedule
import ./state { State }

pub fn extras_stay_put(before: State, after: State) -> Bool {
  after.reservations.all_changes(before.reservations, (_, old_row, new_row) => {
    (some(was), some(saved)) = (old_row, new_row) else return true
    every i in 0..was.trip.extras.size {
      saved.trip.extras.get(i) is some(kept) and is_kept(was.trip.extras[i], kept, saved.trip)
    }
  })
}

// It's only freed if all of its cavers were marked out before it began.
fn is_kept(was: Extra, extra: Extra, trip: Trip) -> Bool {
  extra == Extra { ..was, is_held: extra.is_held }
    and (extra.is_held
      or not was.is_held
      or extra.crew.all(it => trip.out_at(it.id) is some(minute) and minute < extra.start))
}

pub fn new_extras_are_proper(before: State, after: State, now: Minute) -> Bool {
  after.reservations.all_changes(before.reservations, (_, old_row, new_row) => {
    (some(was), some(saved)) = (old_row, new_row) else return true
    every i in was.trip.extras.size..saved.trip.extras.size {
      is_proper(saved.trip.extras[i], saved.trip, now)
    }
  })
}

// Its cavers are inside, in the crew's order, and have the minutes that they went in with.
fn is_proper(extra: Extra, trip: Trip, now: Minute) -> Bool {
  extra.crew == trip.plan.crew.filter(it => trips.has_caver(extra.crew, it.id))
    and extra.crew.all(it => trip.has_inside(it.id))
    and max(now, trip.plan.entry().end) <= extra.start < now + minutes_per_day
    and extra.reserved_at == now
    and extra.is_held
}

pub fn new_extras_come_first(before: State, after: State) -> Bool {
  after.reservations.all_changes(before.reservations, (_, old_row, new_row) => {
    (some(was), some(saved)) = (old_row, new_row) else return true
    every i in was.trip.extras.size..saved.trip.extras.size {
      saved.trip.extras[i].crossing().end <= saved.trip.plan.exit_at
    }
  })
}

pub fn taken_extras_fit(before: State, after: State) -> Bool {
  after.reservations.all_changes(before.reservations, (id, old_row, new_row) => {
    (some(was), some(saved)) = (old_row, new_row) else return true
    every i in 0..saved.trip.extras.size {
      not saved.trip.extras[i].is_held
        or was.trip.extras.get(i)?.is_held == true
        or has_room(after, id, saved.trip, i)
    }
  })
}

fn has_room(db: State, id: Str, trip: Trip, place: Int) -> Bool {
  crossing = trip.extras[place].crossing()
  overlaps_own = any i in 0..trip.extras.size {
    i != place
      and trip.extras[i].is_held
      and trip.extras[i].crossing().overlaps(crossing.start, crossing.end)
  }

  not overlaps_own
    and not trip.plan.exit().overlaps(crossing.start, crossing.end)
    and schedule.first_in_way(db, id, crossing) is none
}
