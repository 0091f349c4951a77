// How a crew is timed by the roster and the limits as they now are.
import ../share/passage { Direction }
import ../share/site_time { Minute }
import ../share/trips { Member, Plan, Trip }
import ./state { State }

// A caver as they'd be put on a trip now, or none if they aren't on the roster.
pub fn member(db: State, id: Str) -> Member? {
  caver = try db.cavers.get(id)
  Member { id, name: caver.name, pace: caver.own_pace else db.usual_pace }
}

pub fn is_timed_by_current_limits(db: State, trip: Trip, now: Minute) -> Bool {
  not trip.can_still_go(now) or has_current_limits(db, trip.plan)
}

pub fn has_current_limits(db: State, plan: Plan) -> Bool {
  // Plans are made with `member` too, so only this claim would notice a mistake in it.
  claim result == follows_limits(db, plan)

  plan.longest_stay == db.longest_stay and plan.crew.all(it => member(db, it.id) == it)
}

pub spec fn follows_limits(db: State, plan: Plan) -> Bool {
  plan.longest_stay == db.longest_stay and every one in plan.crew { is_as_on_roster(db, one) }
}

pub spec fn is_as_on_roster(db: State, one: Member) -> Bool {
  db.cavers.row(one.id)?.name == one.name and one.pace == minutes_needed(db, one.id)
}

// What the safety officer has set for this caver.
pub spec fn minutes_needed(db: State, id: Str) -> Int {
  if db.cavers.row(id) is some(caver) and caver.own_pace is some(pace) {
    pace
  } else {
    db.usual_pace
  }
}

// What following the limits means for a crew, by the officer's figures and not those in its plan.
pub proof fn nobody_is_short_of_time(db: State, plan: Plan, way: Direction) {
  spec needed = plan.crew.sum(it => minutes_needed(db, it.id))
  claim if follows_limits(db, plan) {
    plan.crossing(way).end - plan.crossing(way).start == needed
      and plan.exit_at + needed - plan.entry_at <= db.longest_stay
  }
}
