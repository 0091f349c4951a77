// Which extra ways out may be reserved, and when one may be freed or taken back.
import server/saved_state { Tx }
import ../../share/site_time { Minute, minutes_per_day }
import ../../share/trips { Extra, Trip }
import ../state { State }
import ./trip_changes { all_edited }
import ../fitting

pub fn enforce(before: State, after: State, edit tx: Tx, now: Minute, is_officer: Bool) {
  var kept =
    tx.keeps_rule("nobody moves or cancels an extra way out", extras_stay_put(before, after))
  proved require kept

  kept = tx.keeps_rule(
    "an extra way out is for cavers inside, within the next day",
    new_extras_are_proper(before, after, now),
  )
  proved require kept

  kept = tx.keeps_rule(
    "only a safety officer reserves a later way out",
    is_officer or new_extras_come_first(before, after),
  )
  proved require kept

  kept =
    tx.keeps_rule("an extra way out is only taken where it fits", taken_extras_fit(before, after))
  proved require kept
}

fn extras_stay_put(before: State, after: State) -> Bool {
  all_edited(before, after, (_, was, trip) => {
    every i in 0..was.extras.size {
      trip.extras.get(i) is some(kept) and is_kept(was.extras[i], kept, trip)
    }
  })
}

// It's only freed if all of its cavers were marked out before it began.
fn is_kept(was: Extra, extra: Extra, trip: Trip) -> Bool {
  extra == Extra { ..was, is_held: extra.is_held }
    and (extra.is_held
      or not was.is_held
      or extra.crew.all(it => trip.out_at(it.id) is some(minute) and minute < extra.start))
}

// What that means for a caver: while they're inside, no change takes their way out from them.
pub proof fn a_caver_inside_keeps_an_extra_way_out(was: Extra, extra: Extra, trip: Trip, id: Text) {
  claim if is_kept(was, extra, trip)
      and was.is_held
      and trips.has_caver(was.crew, id)
      and trip.has_inside(id) {
    extra.is_held and extra.crossing() == was.crossing()
  }
}

fn new_extras_are_proper(before: State, after: State, now: Minute) -> Bool {
  all_edited(before, after, (_, was, trip) => {
    every i in was.extras.size..trip.extras.size { is_proper(trip.extras[i], trip, now) }
  })
}

// Its cavers are inside, in the crew's order, and have the minutes that they went in with.
pub fn is_proper(extra: Extra, trip: Trip, now: Minute) -> Bool {
  extra.crew == trip.plan.crew.filter(it => trips.has_caver(extra.crew, it.id))
    and extra.crew.all(it => trip.has_inside(it.id))
    and max(now, trip.plan.entry().end) <= extra.start < now + minutes_per_day
    and extra.reserved_at == now
    and extra.is_held
}

fn new_extras_come_first(before: State, after: State) -> Bool {
  all_edited(before, after, (_, was, trip) => {
    every i in was.extras.size..trip.extras.size {
      trip.extras[i].crossing().end <= trip.plan.exit_at
    }
  })
}

fn taken_extras_fit(before: State, after: State) -> Bool {
  all_edited(before, after, (id, was, trip) => has_room_for_taken(after, id, was, trip))
}

fn has_room_for_taken(db: State, id: Str, was: Trip, trip: Trip) -> Bool {
  claim result == only_takes_what_fits(db, id, was, trip)

  every i in 0..trip.extras.size {
    not is_taken(was, trip, i)
      or (is_alone(trip, i) and fitting.first_in_way(db, id, trip.extras[i].crossing()) is none)
  }
}

pub spec fn only_takes_what_fits(db: State, id: Str, was: Trip, trip: Trip) -> Bool {
  every i in 0..trip.extras.size {
    if is_taken(was, trip, i) {
      is_alone(trip, i) and fitting.has_room_for(db, id, trip.extras[i].crossing())
    }
  }
}

// Whether the extra way out at this place is new, or has been taken back.
fn is_taken(was: Trip, trip: Trip, place: Int) -> Bool {
  trip.extras[place].is_held and was.extras.get(place)?.is_held != true
}

// Whether the extra way out at this place overlaps no other way out of its own crew.
pub fn is_alone(trip: Trip, place: Int) -> Bool {
  crossing = trip.extras[place].crossing()
  not trip.plan.exit().overlaps(crossing.start, crossing.end) and every i in 0..trip.extras.size {
    i == place
      or not trip.extras[i].is_held
      or not trip.extras[i].crossing().overlaps(crossing.start, crossing.end)
  }
}
