// Tells a leader whether a trip or an extra way out would fit while they're filling in the form.
import time { Date }
import server/backend { Now, User }
import ../share/passage { Crossing }
import ../share/requests { ExtraRequest, Times }
import ../share/site_time { Minute, day_of, minute_of }
import ../share/trips { Plan, Trip }
import ./access
import ./extras
import ./gaps
import ./planning
import ./schedule
import ./state { State }

// What a new trip's form starts with: the morning, or the next quarter hour once that has passed.
export query first_times(user: User, db: State, now: Now, day: Date?) -> Times {
  access.check_may_reserve(user)
  soon = (minute_of(now) + minutes_to_decide).ceil_div(15) * 15
  entry_at = max(soon, site_time.start_of(day else day_of(soon)) + 8 * 60)
  Times(entry_at, entry_at + db.longest_stay / 2)
}

// A plan that clashes is still given, so that the page can draw the clash.
pub data Advice { plan: Plan? = none, problem: Text? = none, alternative: Plan? = none }

// `trip_id` is the trip that's being changed, which isn't in its own way, or "" for a new one.
export query about(
  user: User,
  db: State,
  now: Now,
  trip_id: Text,
  caver_ids: List<Text>,
  times: Times?,
) -> Advice {
  access.check_may_reserve(user)
  var advice = Advice {}
  wanted = times else return advice
  if caver_ids.is_empty() { return advice }

  {
    plan = planning.future_plan(db, caver_ids, wanted, minute_of(now))
    advice.plan = plan
    planning.check_fits(db, trip_id, Trip { name: "This trip", plan })
  } catch refusal {
    advice.problem = refusal.message
    advice.alternative = alternative(db, trip_id, caver_ids, wanted, minute_of(now))
  }

  advice
}

pub data ExtraAdvice {
  fitting: Crossing? = none,
  problem: Text? = none,
  alternative: Crossing? = none,
}

export query about_extra(
  user: User,
  db: State,
  now: Now,
  id: Text,
  request: ExtraRequest?,
) -> ExtraAdvice {
  trip = access.trip_to_manage(db, user, id).trip
  wanted = request else return ExtraAdvice {}
  extra = extras.checked_extra(db, user, id, trip, wanted, minute_of(now)) catch refusal {
    offer = later_extra(db, user, id, trip, wanted, minute_of(now))
    return ExtraAdvice { problem: refusal.message, alternative: offer }
  }

  ExtraAdvice { fitting: extra.crossing() }
}

// An offer that started this very minute would have passed by the time that it was accepted.
const minutes_to_decide = 5

fn alternative(db: State, trip_id: Str, caver_ids: [Text], times: Times, now: Minute) -> Plan? {
  crew = planning.crew_of(db, caver_ids) catch _ { return none }
  (minutes, longest_stay) = (trips.crossing_minutes(crew), db.longest_stay)
  if 2 * minutes > longest_stay { return none }

  earliest = now + minutes_to_decide
  entry_at = max(times.entry_at(), earliest)
  exit_at = entry_at + (times.exit_at() - times.entry_at()).clamp(minutes, longest_stay - minutes)
  (from, to) = (entry_at - gaps.reach, entry_at + gaps.reach + longest_stay)
  others = schedule.others_near(db, trip_id, from, to)
  gaps.nearest(Plan { crew, entry_at, exit_at, longest_stay }, others, earliest)
}

fn later_extra(
  db: State,
  user: User,
  id: Str,
  trip: Trip,
  wanted: ExtraRequest,
  now: Minute,
) -> Crossing? {
  crew = planning.part_inside(trip, wanted.caver_ids) catch _ { return none }
  from = max(wanted.start_at() + 1, now + minutes_to_decide)
  trips.crossing_of(crew, :outward, try extras.first_start(db, user, id, trip, crew, from, now))
}
