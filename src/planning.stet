// Turns what a leader asks for into a plan, or says in their words why it can't be one.
import calls
import ../share/requests { Times }
import ../share/site_time { Minute, clock, day_of, length_text }
import ../share/trips { Member, Plan, Trip }
import ./fitting
import ./state { State }
import ./timing

pub fn crew_of(db: State, caver_ids: [Text]) -> List<Member> {
  claim succeeds == is_a_crew(db, caver_ids)
  claim if succeeds {
    trips.crossing_minutes(result) == caver_ids.sum(id => timing.minutes_needed(db, id))
  }

  claim if succeeds {
    result.size == caver_ids.size and every i in 0..result.size {
      result[i].id == caver_ids[i] and timing.is_as_on_roster(db, result[i])
    }
  }

  if caver_ids.is_empty() { fail calls.invalid("Choose at least one caver.") }
  var crew = List<Member>()
  for done, id in caver_ids {
    invariant crew.size == done and every i in 0..done {
      crew[i].id == caver_ids[i] and timing.is_as_on_roster(db, crew[i])
    }

    invariant every i in 0..done { not caver_ids[..i].has(caver_ids[i]) }
    invariant crew.sum(it => Int(it.pace))
      == caver_ids[..done].sum(it => timing.minutes_needed(db, it))

    member = timing.member(db, id)
      else fail calls.invalid("One of these cavers is no longer on the roster.")
    if crew.has(member) { fail calls.invalid("{member.name} is in the crew twice.") }
    crew.push(member)
  }

  crew
}

// A crew is one or more people from the roster, each named once.
spec fn is_a_crew(db: State, ids: [Text]) -> Bool {
  ids.size > 0 and every i in 0..ids.size {
    db.cavers.row(ids[i]) is not none and not ids[..i].has(ids[i])
  }
}

pub fn plan(db: State, caver_ids: [Text], entry_at: Minute, exit_at: Minute) -> Plan {
  // It's accepted just if the crew can get in, and then out within the stay.
  spec needed = caver_ids.sum(id => timing.minutes_needed(db, id))
  claim succeeds
    == (is_a_crew(db, caver_ids)
      and entry_at + needed <= exit_at
      and exit_at + needed - entry_at <= db.longest_stay)
  claim if succeeds { timing.follows_limits(db, result) }
  claim if succeeds { result.entry_at == entry_at and result.exit_at == exit_at }

  crew = crew_of(db, caver_ids)
  (minutes, longest_stay) = (trips.crossing_minutes(crew), db.longest_stay)
  if exit_at < entry_at + minutes {
    fail calls.invalid(
      "The crew is still going in until {clock(entry_at + minutes)}, so it can't start out at {clock(exit_at)}."
    )
  }

  stay = exit_at + minutes - entry_at
  if stay > longest_stay {
    overnight = if day_of(exit_at) == day_of(entry_at) { "" } else { ", until the next day" }
    latest_exit = entry_at + longest_stay - minutes
    advice = if latest_exit < entry_at + minutes {
      "A crew of this size can't get in and out in that time."
    } else {
      "Start the way out by {clock(latest_exit)}."
    }

    fail calls.invalid(
      "That's {length_text(stay)} underground{overnight}, and the longest stay is {length_text(longest_stay)}. {advice}"
    )
  }

  Plan { crew, entry_at, exit_at, longest_stay }
}

pub fn future_plan(db: State, caver_ids: [Text], times: Times, now: Minute) -> Plan {
  if times.entry_at() < now {
    fail calls.invalid("That way in has already passed. It's {clock(now)} at the dig.")
  }

  plan(db, caver_ids, times.entry_at(), times.exit_at())
}

// These cavers of a trip, in the crew's order. Each has to be on it.
pub fn part_of_crew(trip: Trip, caver_ids: [Text]) -> List<Member> {
  claim succeeds == (caver_ids.size > 0 and every id in caver_ids { trip.plan.has_caver(id) })
  claim if succeeds {
    result.size > 0 and result == trip.plan.crew.filter(it => caver_ids.has(it.id))
  }

  claim if succeeds {
    every id: Text { trips.has_caver(result, id) == caver_ids.has(id) }
  }

  if caver_ids.is_empty() { fail calls.invalid("Choose at least one caver.") }
  if not caver_ids.all(id => trip.plan.has_caver(id)) {
    fail calls.invalid("One of these cavers isn't with {trip.name}.")
  }

  trip.plan.crew.filter(member => caver_ids.has(member.id))
}

// The same, for cavers who all have to be inside.
pub fn part_inside(trip: Trip, caver_ids: [Text]) -> List<Member> {
  claim succeeds == (caver_ids.size > 0 and every id in caver_ids { trip.has_inside(id) })
  claim if succeeds {
    result.size > 0 and every one in result { trip.has_inside(one.id) }
  }

  claim if succeeds {
    result == trip.plan.crew.filter(it => trips.has_caver(result, it.id))
  }

  claim if succeeds {
    every id: Text { trips.has_caver(result, id) == caver_ids.has(id) }
  }

  if trip.status is not :inside(_) { fail calls.invalid("{trip.name} isn't marked inside.") }
  part = part_of_crew(trip, caver_ids)
  if part.first_where(it => not trip.has_inside(it.id)) is some(member) {
    fail calls.invalid("{member.name} has already been marked out.")
  }

  part
}

pub fn check_fits(db: State, id: Str, trip: Trip) {
  claim succeeds == fitting.fits(db, id, trip)

  if fitting.first_blocker(db, id, trip) is some(blocker) { fail calls.invalid(blocker.reason) }
}
