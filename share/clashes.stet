// Whether two trips can both be on the timetable, and if not, why.
import ./passage { Conflict, Crossing, Direction }
import ./site_time { Minute, clock }
import ./trips { Trip }

pub type Clash =
  | in_squeeze(kind: Conflict, ours: Crossing, theirs: Crossing)
  | same_caver(name: Text, until: Minute)

pub fn between(ours: Trip, theirs: Trip) -> Clash? {
  claim (result is none) == are_apart(ours, theirs)

  if ours.holds(:inward) and in_way_of(ours.plan.entry(), theirs) is some(clash) { return clash }
  if ours.holds(:outward) and in_way_of(ours.plan.exit(), theirs) is some(clash) { return clash }
  for extra in ours.extras {
    if extra.is_held and in_way_of(extra.crossing(), theirs) is some(clash) { return clash }
  }

  same_caver(ours, theirs)
}

// Finds a crossing of another trip that ours would meet or pass.
pub fn in_way_of(ours: Crossing, theirs: Trip) -> Clash? {
  claim (result is none) == is_clear_of(ours, theirs)

  if theirs.holds(:inward) and in_squeeze(ours, theirs.plan.entry()) is some(clash) { return clash }
  if theirs.holds(:outward) and in_squeeze(ours, theirs.plan.exit()) is some(clash) { return clash }
  for extra in theirs.extras {
    if extra.is_held and in_squeeze(ours, extra.crossing()) is some(clash) { return clash }
  }

  none
}

fn in_squeeze(ours: Crossing, theirs: Crossing) -> Clash? {
  :in_squeeze(try passage.conflict(ours, theirs), ours, theirs)
}

fn same_caver(ours: Trip, theirs: Trip) -> Clash? {
  both_from = max(ours.plan.entry_at, theirs.plan.entry_at)
  member = try ours.plan.crew.first_where(it => {
    theirs.plan.has_caver(it.id) and both_from < min(ours.frees_at(it.id), theirs.frees_at(it.id))
  })

  :same_caver(member.name, theirs.frees_at(member.id))
}

// Whether two trips never cross in opposite directions at once, and never need the same caver at
// once. Unlike `between`, this lets one pass the other, as an earlier release's trips may.
pub fn never_meet(a: Trip, b: Trip) -> Bool {
  claim if are_apart(a, b) { result }

  not goes_in_at(a, b) and not goes_in_at(b, a) and same_caver(a, b) is none
}

fn goes_in_at(entering: Trip, leaving: Trip) -> Bool {
  entry = entering.plan.entry()
  entering.holds(:inward) and not leaving.ways_out_during(entry.start, entry.end).is_empty()
}

// If `late` has missed its way in, gives each way out that it would meet by starting in now, with
// that crew's name, earliest first.
pub fn met_by_going_late(late: Trip, others: [Trip], now: Minute) -> List<(Text, Crossing)> {
  claim result.is_empty() == every other in others { not meets_by_going_late(late, other, now) }

  if now < late.plan.entry().end { return [] }
  var met = List<(Text, Crossing)>()
  for other in others {
    exits = other.ways_out_during(now, now + trips.crossing_minutes(late.plan.crew))
    met.append(exits.map(exit => (other.shown_name(), exit)))
  }

  met.sorted_by(it => it.1.start)
}

pub spec fn meets_by_going_late(late: Trip, other: Trip, now: Minute) -> Bool {
  needed = late.plan.crew.sum(member => Int(member.pace))
  now >= late.plan.entry_at + needed and trips.comes_out_during(other, now, now + needed)
}

// What has to be true of a crossing, and every trip but its own.
pub spec fn is_clear_of(crossing: Crossing, trip: Trip) -> Bool {
  opaque

  clear_of_booked = every way: Direction {
    if trip.holds(way) { passage.conflict(crossing, trip.plan.crossing(way)) is none }
  }

  clear_of_booked and every extra in trip.extras {
    if extra.is_held { passage.conflict(crossing, extra.crossing()) is none }
  }
}

// What has to be true of every two trips on the timetable.
pub spec fn are_apart(a: Trip, b: Trip) -> Bool {
  opaque

  booked_are_clear = every way: Direction {
    if a.holds(way) { is_clear_of(a.plan.crossing(way), b) }
  }

  extras_are_clear = every extra in a.extras {
    if extra.is_held { is_clear_of(extra.crossing(), b) }
  }

  need_a_caver_at_once = any one in a.plan.crew {
    any other in b.plan.crew {
      one.id == other.id
        and max(a.plan.entry_at, b.plan.entry_at) < min(a.frees_at(one.id), b.frees_at(one.id))
    }
  }

  booked_are_clear and extras_are_clear and not need_a_caver_at_once
}

// So it makes no difference which of two trips was reserved first.
pub proof fn order_does_not_matter(a: Trip, b: Trip) { claim are_apart(a, b) == are_apart(b, a) }

// Whether `trip` is `was` with nothing more of the squeeze, or of its cavers' time.
pub spec fn takes_no_more(was: Trip, trip: Trip) -> Bool {
  trip.plan == was.plan
    and (every way: Direction {
      if trip.holds(way) { was.holds(way) }
    })
    and (every extra in trip.extras {
      if extra.is_held { was.extras.has(extra) }
    })
    and every one in was.plan.crew { trip.frees_at(one.id) <= was.frees_at(one.id) }
}

pub proof fn taking_less_brings_no_clash(was: Trip, trip: Trip, other: Trip) {
  claim if takes_no_more(was, trip) and are_apart(was, other) { are_apart(trip, other) }
}

// Whether the two differ in nothing that matters to other trips but their extra ways out.
pub spec fn differ_only_in_extras(was: Trip, trip: Trip) -> Bool {
  trip.plan == was.plan and trip.status == was.status and identical(trip.out_ahead, was.out_ahead)
}

pub proof fn clear_extras_bring_no_clash(was: Trip, trip: Trip, other: Trip) {
  claim if differ_only_in_extras(was, trip)
      and are_apart(was, other)
      and every extra in trip.extras {
        if extra.is_held {
          was.extras.has(extra) or is_clear_of(extra.crossing(), other)
        }
      } {
    are_apart(trip, other)
  }
}

// So a search for clashes only has to look at a trip's neighbors.
pub proof fn distant_trips_are_apart(a: Trip, b: Trip) {
  claim if b.last_end() <= a.plan.entry_at or b.plan.entry_at >= a.last_end() { are_apart(a, b) }
}

pub fn Clash.explain(self, other: Trip) -> Text {
  match self {
    :in_squeeze(:head_on, ours, theirs) => "The {ours.direction.noun}, {ours.times()}, would meet {other.name} {theirs.direction.verb} at {theirs.times()}."
    :in_squeeze(:passing, ours, theirs) => "The {ours.direction.noun}, {ours.times()}, would have to pass or go abreast of {other.name} at {theirs.times()}. To follow a crew, your first caver has to start after its last, and be through after them."
    :same_caver(name, until) =>
      "{name} is with {other.name} from {clock(other.plan.entry_at)} to {clock(until)}."
  }
}
