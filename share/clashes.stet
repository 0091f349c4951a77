// Whether two trips can both be on the timetable, and if not, why.
import ./passage { Conflict, Crossing, Direction }
import ./site_time { Minute, clock, minutes_per_day }
import ./trips { Trip }

pub type Clash =
  | in_squeeze(kind: Conflict, ours: Crossing, theirs: Crossing)
  | same_caver(name: Text, until: Minute)

pub fn between(ours: Trip, theirs: Trip) -> Clash? {
  claim (result is none) == are_apart(ours, theirs)

  in_squeeze(ours, :inward, theirs, :inward)
    else in_squeeze(ours, :inward, theirs, :outward)
    else in_squeeze(ours, :outward, theirs, :inward)
    else in_squeeze(ours, :outward, theirs, :outward)
    else same_caver(ours, theirs)
}

fn in_squeeze(ours: Trip, our_way: Direction, theirs: Trip, their_way: Direction) -> Clash? {
  if not ours.holds(our_way) or not theirs.holds(their_way) { return none }
  (a, b) = (ours.plan.crossing(our_way), theirs.plan.crossing(their_way))
  :in_squeeze(try passage.conflict(a, b), a, b)
}

fn same_caver(ours: Trip, theirs: Trip) -> Clash? {
  both_from = max(ours.plan.entry_at, theirs.plan.entry_at)
  member = try ours.plan.crew.first_where(it => {
    theirs.plan.has_caver(it.id) and both_from < min(ours.frees_at(it.id), theirs.frees_at(it.id))
  })

  :same_caver(member.name, theirs.frees_at(member.id))
}

// All of that but the test for passing, which an earlier release's trips may fail.
pub fn never_meet(a: Trip, b: Trip) -> Bool {
  claim if are_apart(a, b) { result }

  in_squeeze(a, :inward, b, :outward) is none
    and in_squeeze(a, :outward, b, :inward) is none
    and same_caver(a, b) is none
}

// Whether `late` has missed its way in, and would meet `other` coming out if it started in now.
pub fn meets_by_going_late(late: Trip, other: Trip, now: Minute) -> Bool {
  spec needed = late.plan.crew.sum(member => Int(member.pace))
  claim result
    == (now >= late.plan.entry_at + needed
      and other.holds(:outward)
      and max(now, other.plan.exit_at) < min(now + needed, other.plan.exit().end))

  going_in = trips.crossing_of(late.plan.crew, :inward, now)
  now >= late.plan.entry().end
    and other.holds(:outward)
    and passage.conflict(going_in, other.plan.exit()) is not none
}

// What has to be true of every two trips on the timetable.
pub spec fn are_apart(a: Trip, b: Trip) -> Bool {
  opaque

  share_the_squeeze_safely = every a_way: Direction {
    every b_way: Direction {
      if a.holds(a_way) and b.holds(b_way) {
        passage.conflict(a.plan.crossing(a_way), b.plan.crossing(b_way)) is none
      }
    }
  }

  need_a_caver_at_once = any one in a.plan.crew {
    any other in b.plan.crew {
      one.id == other.id
        and max(a.plan.entry_at, b.plan.entry_at) < min(a.frees_at(one.id), b.frees_at(one.id))
    }
  }

  share_the_squeeze_safely and not need_a_caver_at_once
}

// So it makes no difference which of two trips was reserved first.
pub proof fn order_does_not_matter(a: Trip, b: Trip) { claim are_apart(a, b) == are_apart(b, a) }

// So a search for clashes only has to look at a trip's neighbors.
pub proof fn distant_trips_are_apart(a: Trip, b: Trip) {
  claim if b.plan.entry_at < a.plan.entry_at - minutes_per_day
      or b.plan.entry_at >= a.plan.exit().end {
    are_apart(a, b)
  }
}

pub fn Clash.explain(self, other: Trip) -> Text {
  match self {
    :in_squeeze(:head_on, ours, theirs) => "The {ours.direction.noun}, {ours.times()}, would meet {other.name} {theirs.direction.verb} at {theirs.times()}."
    :in_squeeze(:passing, ours, theirs) => "The {ours.direction.noun}, {ours.times()}, would have to pass or go abreast of {other.name} at {theirs.times()}. To follow a crew, your first caver has to start after its last, and be through after them."
    :same_caver(name, until) =>
      "{name} is with {other.name} from {clock(other.plan.entry_at)} to {clock(until)}."
  }
}
