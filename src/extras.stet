// Extra ways out, for cavers who are inside. Nobody can move or cancel one, and only marks free it.
import calls
import server/backend { Tx, User }
import ../share/passage { Crossing }
import ../share/requests { ExtraRequest }
import ../share/site_time { Minute, clock, day_of, minute_of, minutes_per_day }
import ../share/trips { Extra, Member, Trip }
import ./access
import ./fit_proofs
import ./fitting
import ./gaps
import ./planning
import ./rules/extra_rules
import ./schedule
import ./state { State }

export mutation reserve(user: User, edit db: State, edit tx: Tx, id: Text, request: ExtraRequest) {
  saved = access.trip_to_manage(db, user, id)
  extra = checked_extra(db, user, id, saved.trip, request, minute_of(tx.now))
  db.revise(id, saved, with_extra(db, id, saved.trip, extra))
}

fn with_extra(db: State, id: Str, was: Trip, extra: Extra) -> Trip {
  proved require was.status is :inside(_) and fitting.has_room_for(db, id, extra.crossing())
  proved require not trips.comes_out_during(was, extra.start, extra.crossing().end)
  claim identical(result, Trip { ..was, extras: result.extras })
  claim result.extras == was.extras + [extra]
  claim extra_rules.only_takes_what_fits(db, id, was, result)
  claim if fitting.fits(db, id, was) { fitting.fits(db, id, result) }

  var trip = copy was
  trip.extras.push(extra)
  proof fit_proofs.extras_with_room_still_fit(db, id, was, trip)
  trip
}

// Frees each extra way out whose cavers were all marked out before it began.
pub fn free_unneeded(trip: Trip) -> Trip {
  claim identical(result, Trip { ..trip, extras: result.extras })
  claim result.extras.size == trip.extras.size and every i in 0..trip.extras.size {
    result.extras[i] == Extra { ..trip.extras[i], is_held: result.extras[i].is_held }
      and result.extras[i].is_held
        == (trip.extras[i].is_held and any one in trip.extras[i].crew {
          not (trip.out_at(one.id) is some(minute) and minute < trip.extras[i].start)
        })
  }

  extras = trip.extras.map(extra => {
    is_unneeded = extra.crew.all(it => trip.out_at(it.id) is some(minute) and minute < extra.start)
    Extra { ..extra, is_held: extra.is_held and not is_unneeded }
  })

  Trip { ..trip, extras }
}

// Gives these cavers, whose marks out have been undone, each freed extra way out that still fits.
pub fn take_back(db: State, id: Str, undone: Trip, back: [Member]) -> Trip {
  proved require undone.status is :inside(_)
  claim only_takes_back(db, id, undone, result)
  claim extra_rules.only_takes_what_fits(db, id, undone, result)
  claim if fitting.fits(db, id, undone) { fitting.fits(db, id, result) }

  var trip = copy undone
  for i, extra in undone.extras {
    invariant only_takes_back(db, id, undone, trip)
    invariant every j in i..undone.extras.size { trip.extras[j] == undone.extras[j] }

    if extra.is_held or not back.any(it => trips.has_caver(extra.crew, it.id)) { continue }
    crossing = extra.crossing()
    if trip.ways_out_during(crossing.start, crossing.end).is_empty()
        and fitting.first_in_way(db, id, crossing) is none {
      trip.extras[i].is_held = true
    }
  }

  proof fit_proofs.extras_with_room_still_fit(db, id, undone, trip)
  trip
}

spec fn only_takes_back(db: State, id: Str, was: Trip, trip: Trip) -> Bool {
  identical(trip, Trip { ..was, extras: trip.extras })
    and trip.extras.size == was.extras.size
    and every i in 0..was.extras.size {
      trip.extras[i] == was.extras[i]
        or (trip.extras[i] == Extra { ..was.extras[i], is_held: true }
          and extra_rules.is_alone(trip, i)
          and fitting.has_room_for(db, id, trip.extras[i].crossing()))
    }
}

pub fn checked_extra(
  db: State,
  user: User,
  id: Str,
  trip: Trip,
  request: ExtraRequest,
  now: Minute,
) -> Extra {
  claim if succeeds {
    result.start == request.start_at() and extra_rules.is_proper(result, trip, now)
  }

  claim if succeeds {
    fitting.has_room_for(db, id, result.crossing())
      and not trips.comes_out_during(trip, result.start, result.crossing().end)
  }

  claim if succeeds {
    access.is_officer(user) or result.crossing().end <= trip.plan.exit_at
  }

  crew = planning.part_inside(trip, request.caver_ids)
  crossing = trips.crossing_of(crew, :outward, request.start_at())
  if bad_timing(trip, crossing, access.is_officer(user), now) is some(timing) {
    fail calls.invalid(timing.explain(trip, crossing, now))
  }

  if fitting.first_in_way(db, id, crossing) is some(blocker) { fail calls.invalid(blocker.reason) }

  Extra { crew, start: crossing.start, reserved_at: now }
}

// The first start from `from` on that `checked_extra` would accept for this part of the crew.
pub fn first_start(
  db: State,
  user: User,
  id: Str,
  trip: Trip,
  crew: [Member],
  from: Minute,
  now: Minute,
) -> Minute? {
  last = now + minutes_per_day - 1
  others = schedule.others_near(db, id, now, last + trips.crossing_minutes(crew))
  gaps.free_starts(others, :outward, crew, from, last).first_where(start => {
    bad_timing(trip, trips.crossing_of(crew, :outward, start), access.is_officer(user), now) is none
  })
}

// What rules out an extra way out, whatever the other crews do.
type BadTiming = passed | too_far_ahead | still_going_in | overlaps_own(Crossing) | needs_officer

fn bad_timing(trip: Trip, crossing: Crossing, is_officer: Bool, now: Minute) -> BadTiming? {
  if crossing.start < now { return :passed }
  if crossing.start >= now + minutes_per_day { return :too_far_ahead }
  if crossing.start < trip.plan.entry().end { return :still_going_in }
  if trip.ways_out_during(crossing.start, crossing.end) is [own, ..] { return :overlaps_own(own) }
  if crossing.end > trip.plan.exit_at and not is_officer { return :needs_officer }
  none
}

fn BadTiming.explain(self, trip: Trip, crossing: Crossing, now: Minute) -> Text {
  match self {
    :passed => "That time has already passed. It's {clock(now)} at the dig."
    :too_far_ahead => "An extra way out has to start within the next 24 hours."
    :still_going_in => "The crew is still going in until {clock(trip.plan.entry().end)}, so nobody can start out at {clock(crossing.start)}."
    :overlaps_own(own) =>
      "The way out, {crossing.times()}, would overlap {trip.name}'s own at {own.times()}."
    :needs_officer => "Only a safety officer can reserve a way out that's later than the booked one, {trip.plan.exit().times()}."
  }
}
