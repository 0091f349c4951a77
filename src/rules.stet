// The tests behind `State.rules`. Each compares the saved rows before a change and after it.
import ../share/site_time { Minute, minutes_per_day }
import ../share/trips { Status, Trip }
import ./caver_names
import ./naming { name_problem, task_problem }
import ./schedule { is_timed_by_current_limits }
import ./state { State }

pub fn keeps_limits_and_roster(before: State, after: State) -> Bool {
  after.usual_pace == before.usual_pace
    and after.longest_stay == before.longest_stay
    and after.cavers.all_changes(before.cavers, (_, _, _) => false)
}

pub fn new_names_are_free(before: State, after: State) -> Bool {
  after.cavers.all_new_values(
    before.cavers,
    caver => caver.name,
    name => after.cavers.count_by(it => it.name, caver_names.key_of(name)) == 1,
  )
}

pub fn new_names_can_be_read(before: State, after: State) -> Bool {
  after.names.all_new_values(before.names, name => name, name => name_problem(name) is none)
    and after.cavers.all_new_values(
      before.cavers,
      it => it.name,
      name => name_problem(name) is none,
    )
    and after.reservations.all_new_values(
      before.reservations,
      it => it.trip.name,
      name => name_problem(name) is none,
    )
    and after.reservations.all_new_values(
      before.reservations,
      it => it.trip.task,
      task => task_problem(task) is none,
    )
}

pub fn keeps_trips(before: State, after: State) -> Bool {
  after.reservations.all_changes(before.reservations, (_, _, _) => false)
}

pub fn only_changes_trips_of(leader_id: Str, before: State, after: State) -> Bool {
  after.reservations.all_old_rows(before.reservations, saved => saved.leader_id == leader_id)
    and after.reservations.all_new_values(
      before.reservations,
      saved => saved.leader_id,
      id => id == leader_id,
    )
}

// A new way out needs a way in that's still ahead too. So it can't be put in the past, or be taken
// from a crew that may have gone in unmarked, unless that crew is given a new way in.
pub fn new_times_are_ahead(before: State, after: State, now: Minute) -> Bool {
  after.reservations.all_changes(before.reservations, (_, old_row, new_row) => {
    plan = new_row?.trip.plan else return true
    if plan.entry_at >= now { return true }
    was = old_row?.trip.plan else return false
    plan.entry_at == was.entry_at and plan.exit_at == was.exit_at
  })
}

pub fn trips_follow_limits(before: State, after: State, now: Minute) -> Bool {
  if not keeps_limits_and_roster(before, after) {
    waiting = schedule.trips_still_to_go(after, now)
    return waiting.all(((_, saved)) => is_timed_by_current_limits(after, saved.trip, now))
  }

  after.reservations.all_changes(before.reservations, (_, _, new_row) => {
    saved = new_row else return true
    is_timed_by_current_limits(after, saved.trip, now)
  })
}

// A trip stops following the limits once it's inside, so this is the last chance to tie it to them.
pub fn crews_go_in_as_booked(before: State, after: State) -> Bool {
  after.reservations.all_changes(before.reservations, (_, old_row, new_row) => {
    (some(was), some(saved)) = (old_row, new_row) else return true
    if was.trip.status is not :booked or saved.trip.status is not :inside(_) { return true }
    saved.trip.plan == was.trip.plan and schedule.has_current_limits(after, saved.trip.plan)
  })
}

pub fn crews_inside_keep_their_exits(before: State, after: State) -> Bool {
  after.reservations.all_changes(before.reservations, (_, old_row, new_row) => {
    was = old_row else return true
    if was.trip.status is not :inside(_) { return true }
    kept = new_row else return false
    kept.trip.plan == was.trip.plan and kept.trip.status is :inside(_) | :out(_, _)
  })
}

// Otherwise, marking a crew out and undoing that would be a way to move its exit.
pub fn trips_out_keep_their_plans(before: State, after: State) -> Bool {
  after.reservations.all_changes(before.reservations, (_, old_row, new_row) => {
    was = old_row else return true
    if was.trip.status is not :out(_, _) { return true }
    kept = new_row else return false
    kept.trip.plan == was.trip.plan and kept.trip.status is :inside(_) | :out(_, _)
  })
}

// Marking cavers out, cancelling a trip or accounting for it takes no more of the squeeze, so no
// clash stands in their way. Extra ways out have a rule of their own.
pub fn changed_trips_fit(before: State, after: State) -> Bool {
  after.reservations.all_changes(before.reservations, (id, old_row, new_row) => {
    saved = new_row else return true
    saved.trip.status is :out(_, _) | :cancelled | :accounted_for
      or (old_row is some(was) and puts_nobody_inside(was.trip, saved.trip))
      or schedule.first_clash(after, id, saved.trip) is none
  })
}

fn puts_nobody_inside(was: Trip, trip: Trip) -> Bool {
  was.status is :inside(_)
    and trip.plan.crew.all(it => was.has_inside(it.id) or not trip.has_inside(it.id))
}

pub fn deletes_no_trip(before: State, after: State) -> Bool {
  after.reservations.all_changes(before.reservations, (_, _, new_row) => new_row is not none)
}

pub fn statuses_go_in_order(before: State, after: State) -> Bool {
  after.reservations.all_changes(before.reservations, (_, old_row, new_row) => {
    saved = new_row else return true
    was = old_row else return saved.trip.status is :booked
    may_become(was.trip.status, saved.trip.status)
  })
}

table may_become(was: Status, next: Status) -> Bool {
  :booked                   | :booked or :inside(_) or :cancelled => true
  :booked or :accounted_for | :accounted_for                      => true
  :inside(_) or :out(_, _)  | :inside(_) or :out(_, _)            => true
  :cancelled                | :cancelled                          => true
  _                         | _                                   => false
}

// Of the helpers that marking calls, this only uses `out_at`, so a mistake in another breaks it.
pub fn marks_are_on_time(before: State, after: State, now: Minute) -> Bool {
  after.reservations.all_changes(before.reservations, (_, old_row, new_row) => {
    (some(was), some(saved)) = (old_row, new_row) else return true
    plan = saved.trip.plan
    plan.crew.all(it => is_true_mark(was.trip.out_at(it.id), saved.trip.out_at(it.id), now))
      and match (was.trip.status, saved.trip.status) {
        (:booked, :inside(since)) => since == now
          and plan.entry_at - 15 <= now < plan.exit_at
          and plan.exit().end - now <= after.longest_stay
        (:inside(since), :out(_, _)) => saved.trip.status == :out(since, now)
        (:out(since, _), :inside(still_since)) => still_since == since
        (:inside(_) | :out(_, _), status) => status == was.trip.status
        else => true
      }
  })
}

// A caver's mark out has the minute that it was made, and can only be undone for a day.
fn is_true_mark(was: Minute?, mark: Minute?, now: Minute) -> Bool {
  match (was, mark) {
    (none, some(minute)) => minute == now
    (some(minute), none) => now - minutes_per_day <= minute
    else => mark == was
  }
}

// Otherwise a crew could be overdue with nobody in it.
pub fn trips_inside_have_someone_inside(before: State, after: State) -> Bool {
  after.reservations.all_changes(before.reservations, (_, _, new_row) => {
    saved = new_row else return true
    saved.trip.status is not :inside(_)
      or saved.trip.plan.crew.any(it => saved.trip.has_inside(it.id))
  })
}

// Like the rule on marks, this doesn't rely on `is_overdue`.
pub fn sends_nobody_at_an_overdue_crew(before: State, after: State, now: Minute) -> Bool {
  after.reservations.all_changes(before.reservations, (_, old_row, new_row) => {
    (some(was), some(saved)) = (old_row, new_row) else return true
    if was.trip.status is not :booked or saved.trip.status is not :inside(_) { return true }
    schedule.trips_inside(before).all(((_, other)) => now < other.trip.plan.exit().end)
  })
}

pub fn sends_nobody_at_a_missing_caver(before: State, after: State, now: Minute) -> Bool {
  after.reservations.all_changes(before.reservations, (_, old_row, new_row) => {
    (some(was), some(saved)) = (old_row, new_row) else return true
    if was.trip.status is not :booked or saved.trip.status is not :inside(_) { return true }
    schedule.trips_inside(before).all(((_, other)) => other.trip.missed_extras(now).is_empty())
  })
}

// A crew that has missed its way in has no slot, so its mark may send it through from this minute.
pub fn sends_no_late_crew_head_on(before: State, after: State, now: Minute) -> Bool {
  after.reservations.all_changes(before.reservations, (id, old_row, new_row) => {
    (some(was), some(saved)) = (old_row, new_row) else return true
    if was.trip.status is not :booked or saved.trip.status is not :inside(_) { return true }
    if now < saved.trip.plan.entry().end { return true }
    through_at = now + trips.crossing_minutes(saved.trip.plan.crew)
    schedule.trips_near(after, now, through_at).all(((other_id, other)) => {
      other_id == id or other.trip.ways_out_during(now, through_at).is_empty()
    })
  })
}

// This doesn't rely on `is_unaccounted_for`, and nor does the next.
pub fn only_accounts_for_missed_trips(before: State, after: State, now: Minute) -> Bool {
  after.reservations.all_changes(before.reservations, (_, old_row, new_row) => {
    (some(was), some(saved)) = (old_row, new_row) else return true
    if saved.trip.status is not :accounted_for { return true }
    saved.trip == Trip { ..was.trip, status: :accounted_for }
      and (was.trip.status is :accounted_for or now >= was.trip.plan.exit().end)
  })
}

// Otherwise a warning could go with nobody deciding that it should, as by new limits.
pub fn missed_trips_wait_to_be_settled(before: State, after: State, now: Minute) -> Bool {
  after.reservations.all_changes(before.reservations, (_, old_row, new_row) => {
    (some(was), some(saved)) = (old_row, new_row) else return true
    if was.trip.status is not :booked or now < was.trip.plan.exit().end { return true }
    saved.trip.status is :cancelled | :accounted_for or saved.trip.plan.entry_at >= now
  })
}

// Someone who is added again gets a new id, so the roll call could otherwise count them twice.
pub fn keeps_cavers_who_may_be_inside(before: State, after: State, now: Minute) -> Bool {
  after.cavers.all_changes(before.cavers, (caver_id, _, new_row) => {
    new_row is not none or after.reservations.all().values().all(saved => {
      not (saved.trip.has_inside(caver_id) or saved.trip.could_have_inside(caver_id, now))
    })
  })
}

pub fn logs_each_changed_trip(before: State, after: State) -> Bool {
  after.reservations.all_changes(before.reservations, (id, _, _) => {
    after.log.count_by(it => it.trip, id) > before.log.count_by(it => it.trip, id)
  })
}
