// Questions about the saved timetable, which both the mutations and the rules ask.
import ../share/clashes { Clash, are_apart, is_clear_of }
import ../share/passage { Crossing, Direction }
import ../share/site_time { Minute, minutes_per_day }
import ../share/trips { Member, Plan, Trip }
import ./state { Reservation, State }

// Every trip that's under way at some time in this range, and some that ended just before it. No
// stay is longer than a day, so only a trip with a later extra way out can be further back.
pub fn trips_near(db: State, from: Minute, to: Minute) -> List<(Text, Reservation)> {
  claim every found in result {
    db.reservations.row(found.0) is some(saved) and identical(saved, found.1)
  }

  claim every id: Text {
    if db.reservations.row(id) is some(saved)
        and saved.trip.plan.entry_at < to
        and (from - minutes_per_day <= saved.trip.plan.entry_at or from < saved.trip.last_end()) {
      any found in result { found.0 == id }
    }
  }

  day_before = from - minutes_per_day
  earlier = trips_overstaying(db, from).filter(it => it.1.trip.plan.entry_at < day_before)
  recent = trips_entering(db, day_before, to)
  prove every id: Text {
    if db.reservations.row(id) is some(saved)
        and saved.trip.plan.entry_at < day_before
        and from < saved.trip.last_end() {
      any found in earlier { found.0 == id }
    }
  }

  earlier + recent
}

fn trips_entering(db: State, from: Minute, to: Minute) -> List<(Text, Reservation)> {
  claim every found in result {
    db.reservations.row(found.0) is some(saved) and identical(saved, found.1)
  }

  claim every id: Text {
    if db.reservations.row(id) is some(saved) and from <= saved.trip.plan.entry_at < to {
      any found in result { found.0 == id }
    }
  }

  db.reservations.all_by(it => it.entry).from(from).before(to).to_list()
}

// The trips that have a crossing over a day after their way in, and aren't over before `from`.
fn trips_overstaying(db: State, from: Minute) -> List<(Text, Reservation)> {
  claim every found in result {
    db.reservations.row(found.0) is some(saved) and identical(saved, found.1)
  }

  claim every id: Text {
    if db.reservations.row(id) is some(saved)
        and saved.trip.last_end() > saved.trip.plan.entry_at + minutes_per_day
        and saved.trip.last_end() >= from {
      any found in result { found.0 == id }
    }
  }

  db.reservations.all_by(it => it.overstay).from(from).to_list()
}

pub fn trips_still_to_go(db: State, now: Minute) -> List<(Text, Reservation)> {
  // Retiming and its rule both use this, so only these claims would notice a trip that it missed.
  claim every found in result {
    db.reservations.row(found.0) is some(saved)
      and identical(saved, found.1)
      and saved.trip.can_still_go(now)
  }

  claim every id: Text {
    if db.reservations.row(id) is some(saved) and saved.trip.can_still_go(now) {
      any found in result { found.0 == id }
    }
  }

  trips_near(db, now, site_time.end_of_calendar + 1).filter(it => it.1.trip.can_still_go(now))
}

// The crews that are marked inside, starting with the one that's due out first.
pub fn trips_inside(db: State) -> List<(Text, Reservation)> {
  claim every found in result {
    db.reservations.row(found.0) is some(saved)
      and identical(saved, found.1)
      and saved.trip.status is :inside(_)
  }

  // Nobody who is marked inside is left off the roll call, however long ago they went in.
  claim every id: Text {
    if db.reservations.row(id) is some(saved) and saved.trip.status is :inside(_) {
      any found in result { found.0 == id }
    }
  }

  db.reservations.all_by(it => it.due_out).to_list()
}

// The trips that are still only booked, and whose way out starts before `to`, however long before.
pub fn trips_unmarked(db: State, to: Minute) -> List<(Text, Reservation)> {
  claim every found in result {
    db.reservations.row(found.0) is some(saved)
      and identical(saved, found.1)
      and saved.trip.status is :booked
  }

  claim every id: Text {
    if db.reservations.row(id) is some(saved)
        and saved.trip.status is :booked
        and saved.trip.plan.exit_at < to {
      any found in result { found.0 == id }
    }
  }

  db.reservations.all_by(it => it.unmarked).before(to).to_list()
}

// Finds a trip that this one can't share the timetable with, other than the one saved as `id`.
pub fn first_clash(db: State, id: Str, trip: Trip) -> (Clash, Trip)? {
  claim (result is none) == fits(db, id, trip)

  near = trips_near(db, trip.plan.entry_at, trip.last_end())
  for done, (other_id, other) in near {
    invariant every i in 0..done { near[i].0 == id or are_apart(trip, near[i].1.trip) }

    if other_id != id and clashes.between(trip, other.trip) is some(clash) {
      return (clash, other.trip)
    }
  }

  // The loop only looked at the trips near this one, and the rest are too far away to clash.
  prove every other_id: Text {
    if other_id != id and db.reservations.row(other_id) is some(other) {
      are_apart(trip, other.trip)
    }
  } by {
    if db.reservations.row(other_id) is some(other) {
      clashes.distant_trips_are_apart(trip, other.trip)
    }
  }

  none
}

// Gives the id of every such trip, and why it's in the way.
pub fn all_clashes(db: State, id: Str, trip: Trip) -> List<(Text, Text)> {
  claim result.is_empty() == fits(db, id, trip)

  var found = List<(Text, Text)>()
  near = trips_near(db, trip.plan.entry_at, trip.last_end())
  for done, (other_id, other) in near {
    invariant found.is_empty()
      == every i in 0..done { near[i].0 == id or are_apart(trip, near[i].1.trip) }

    if other_id != id and clashes.between(trip, other.trip) is some(clash) {
      found.push((copy other_id, clash.explain(other.trip)))
    }
  }

  prove every other_id: Text {
    if found.is_empty() and other_id != id and db.reservations.row(other_id) is some(other) {
      are_apart(trip, other.trip)
    }
  } by {
    if db.reservations.row(other_id) is some(other) {
      clashes.distant_trips_are_apart(trip, other.trip)
    }
  }

  found
}

// The same as `first_clash`, for one crossing of the trip that's saved as `id`.
pub fn first_in_way(db: State, id: Str, crossing: Crossing) -> (Clash, Trip)? {
  claim (result is none) == has_room_for(db, id, crossing)

  near = trips_near(db, crossing.start, crossing.end)
  for done, (other_id, other) in near {
    invariant every i in 0..done { near[i].0 == id or is_clear_of(crossing, near[i].1.trip) }

    if other_id != id and clashes.in_way_of(crossing, other.trip) is some(clash) {
      return (clash, other.trip)
    }
  }

  none
}

pub spec fn has_room_for(db: State, id: Str, crossing: Crossing) -> Bool {
  every other_id: Text {
    if other_id != id and db.reservations.row(other_id) is some(other) {
      is_clear_of(crossing, other.trip)
    }
  }
}

pub fn meets_nobody(db: State, id: Str, trip: Trip) -> Bool {
  near = trips_near(db, trip.plan.entry_at, trip.last_end())
  near.all(((other_id, other)) => other_id == id or clashes.never_meet(trip, other.trip))
}

pub spec fn fits(db: State, id: Str, trip: Trip) -> Bool {
  every other_id: Text {
    if other_id != id and db.reservations.row(other_id) is some(other) {
      are_apart(trip, other.trip)
    }
  }
}

pub spec fn has_no_clashes(db: State) -> Bool {
  every id: Text {
    if db.reservations.row(id) is some(saved) { fits(db, id, saved.trip) }
  }
}

// So a change only has to look for the clashes of the trips that it touches.
pub proof fn changes_that_fit_bring_no_clash(before: State, after: State) {
  claim if has_no_clashes(before) and every id: Text {
    if after.reservations.row(id) is some(saved) {
      identical(after.reservations.row(id), before.reservations.row(id))
        or fits(after, id, saved.trip)
    }
  } {
    has_no_clashes(after)
  }

  prove every a: Trip {
    every b: Trip { are_apart(a, b) == are_apart(b, a) }
  } by {
    clashes.order_does_not_matter(a, b)
  }
}

pub proof fn taking_less_still_fits(db: State, id: Str, was: Trip, trip: Trip) {
  require clashes.takes_no_more(was, trip)
  claim if fits(db, id, was) { fits(db, id, trip) }

  prove every other_id: Text {
    if db.reservations.row(other_id) is some(other) and are_apart(was, other.trip) {
      are_apart(trip, other.trip)
    }
  } by {
    if db.reservations.row(other_id) is some(other) {
      clashes.taking_less_brings_no_clash(was, trip, other.trip)
    }
  }
}

pub proof fn extras_with_room_still_fit(db: State, id: Str, was: Trip, trip: Trip) {
  require clashes.differ_only_in_extras(was, trip)
  require every extra in trip.extras {
    if extra.is_held {
      was.extras.has(extra) or has_room_for(db, id, extra.crossing())
    }
  }

  claim if fits(db, id, was) { fits(db, id, trip) }

  prove every other_id: Text {
    if other_id != id
        and db.reservations.row(other_id) is some(other)
        and are_apart(was, other.trip) {
      are_apart(trip, other.trip)
    }
  } by {
    if db.reservations.row(other_id) is some(other) {
      clashes.clear_extras_bring_no_clash(was, trip, other.trip)
    }
  }
}

// What a timetable with no clashes means for two crews, in terms of nothing but their saved rows.
// One of them is never going in during any of the minutes that the other needs to come out.
pub proof fn nobody_is_met_on_the_way_out(
  db: State,
  leaving_id: Text,
  entering_id: Text,
  minute: Minute,
) {
  claim if has_no_clashes(db)
      and leaving_id != entering_id
      and db.reservations.row(leaving_id)?.trip is some(leaving)
      and db.reservations.row(entering_id)?.trip is some(entering)
      and leaving.status is :booked | :inside(_)
      and entering.status is :booked | :inside(_)
      and 0 <= minute - leaving.plan.exit_at < leaving.plan.crew.sum(it => Int(it.pace)) {
    not (0 <= minute - entering.plan.entry_at < entering.plan.crew.sum(it => Int(it.pace)))
  }
}

// Nor is a crew going in during any of the minutes of another's extra way out, however late that
// is.
pub proof fn nobody_is_met_on_an_extra_way_out(
  db: State,
  leaving_id: Text,
  entering_id: Text,
  place: Int,
  minute: Minute,
) {
  claim if has_no_clashes(db)
      and leaving_id != entering_id
      and db.reservations.row(leaving_id)?.trip is some(leaving)
      and db.reservations.row(entering_id)?.trip is some(entering)
      and leaving.extras.get(place) is some(extra)
      and extra.is_held
      and entering.status is :booked | :inside(_)
      and 0 <= minute - extra.start < extra.crew.sum(it => Int(it.pace)) {
    not (0 <= minute - entering.plan.entry_at < entering.plan.crew.sum(it => Int(it.pace)))
  }
}

// In the same terms, a caver's second trip only starts in once all of their first is out, unless
// they've been marked out of one of them.
pub proof fn nobody_is_due_in_two_places(
  db: State,
  first_id: Text,
  second_id: Text,
  caver_id: Text,
) {
  claim if has_no_clashes(db)
      and first_id != second_id
      and db.reservations.row(first_id)?.trip is some(first)
      and db.reservations.row(second_id)?.trip is some(second)
      and first.status is :booked | :inside(_)
      and second.status is :booked | :inside(_)
      and first.plan.crew.any(it => it.id == caver_id)
      and second.plan.crew.any(it => it.id == caver_id)
      and not first.out_ahead.has(caver_id)
      and not second.out_ahead.has(caver_id)
      and first.plan.entry_at <= second.plan.entry_at {
    first.plan.exit_at + first.plan.crew.sum(it => Int(it.pace)) <= second.plan.entry_at
  }
}

// A caver as they'd be put on a trip now, or none if they aren't on the roster.
pub fn member(db: State, id: Str) -> Member? {
  caver = try db.cavers.get(id)
  Member { id, name: caver.name, pace: caver.own_pace else db.usual_pace }
}

pub fn is_timed_by_current_limits(db: State, trip: Trip, now: Minute) -> Bool {
  not trip.can_still_go(now) or has_current_limits(db, trip.plan)
}

pub fn has_current_limits(db: State, plan: Plan) -> Bool {
  // Plans are made with `member` too, so only this claim would notice a mistake in it.
  claim result == follows_limits(db, plan)

  plan.longest_stay == db.longest_stay and plan.crew.all(it => member(db, it.id) == it)
}

pub spec fn follows_limits(db: State, plan: Plan) -> Bool {
  plan.longest_stay == db.longest_stay and every one in plan.crew { is_as_on_roster(db, one) }
}

pub spec fn is_as_on_roster(db: State, one: Member) -> Bool {
  db.cavers.row(one.id)?.name == one.name and one.pace == minutes_needed(db, one.id)
}

// What the safety officer has set for this caver.
pub spec fn minutes_needed(db: State, id: Str) -> Int {
  if db.cavers.row(id) is some(caver) and caver.own_pace is some(pace) {
    pace
  } else {
    db.usual_pace
  }
}

// What following the limits means for a crew, by the officer's figures and not those in its plan.
pub proof fn nobody_is_short_of_time(db: State, plan: Plan, way: Direction) {
  spec needed = plan.crew.sum(it => minutes_needed(db, it.id))
  claim if follows_limits(db, plan) {
    plan.crossing(way).end - plan.crossing(way).start == needed
      and plan.exit_at + needed - plan.entry_at <= db.longest_stay
  }
}
