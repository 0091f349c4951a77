// The tests behind `State.rules`. Each compares the saved rows before a change and after it.
import ../share/site_time { Minute, minutes_per_day }
import ../share/trips { Status, Trip }
import ./caver_names
import ./naming { name_problem, task_problem }
import ./rules/trip_changes { all_edited, all_sent_in }
import ./schedule { is_timed_by_current_limits }
import ./state { State }

pub fn keeps_limits_and_roster(before: State, after: State) -> Bool {
  after.usual_pace == before.usual_pace
    and after.longest_stay == before.longest_stay
    and after.cavers.all_changes(before.cavers, (_, _, _) => false)
}

pub fn new_names_are_free(before: State, after: State) -> Bool {
  after.cavers.all_new_values(
    before.cavers,
    caver => caver.name,
    name => after.cavers.count_by(it => it.name, caver_names.key_of(name)) == 1,
  )
}

pub fn new_names_can_be_read(before: State, after: State) -> Bool {
  after.names.all_new_values(before.names, name => name, is_good_name)
    and after.cavers.all_new_values(before.cavers, it => it.name, is_good_name)
    and after.reservations.all_new_values(before.reservations, it => it.trip.name, is_good_name)
    and after.reservations.all_new_values(before.reservations, it => it.trip.task, is_good_task)
}

fn is_good_name(name: Str) -> Bool { name_problem(name) is none }
fn is_good_task(task: Str) -> Bool { task_problem(task) is none }

pub fn keeps_trips(before: State, after: State) -> Bool {
  after.reservations.all_changes(before.reservations, (_, _, _) => false)
}

pub fn only_changes_trips_of(leader_id: Str, before: State, after: State) -> Bool {
  after.reservations.all_old_rows(before.reservations, saved => saved.leader_id == leader_id)
    and after.reservations.all_new_values(
      before.reservations,
      saved => saved.leader_id,
      id => id == leader_id,
    )
}

// A new way out needs a way in that's still ahead too. So it can't be put in the past, or be taken
// from a crew that may have gone in unmarked, unless that crew is given a new way in.
pub fn new_times_are_ahead(before: State, after: State, now: Minute) -> Bool {
  after.reservations.all_changes(before.reservations, (_, old_row, new_row) => {
    plan = new_row?.trip.plan else return true
    if plan.entry_at >= now { return true }
    was = old_row?.trip.plan else return false
    plan.entry_at == was.entry_at and plan.exit_at == was.exit_at
  })
}

pub fn trips_follow_limits(before: State, after: State, now: Minute) -> Bool {
  if not keeps_limits_and_roster(before, after) {
    waiting = schedule.trips_still_to_go(after, now)
    return waiting.all(((_, saved)) => is_timed_by_current_limits(after, saved.trip, now))
  }

  after.reservations.all_changes(before.reservations, (_, _, new_row) => {
    saved = new_row else return true
    is_timed_by_current_limits(after, saved.trip, now)
  })
}

// A trip stops following the limits once it's inside, so this is the last chance to tie it to them.
pub fn crews_go_in_as_booked(before: State, after: State) -> Bool {
  all_sent_in(before, after, (_, was, trip) => {
    trip.plan == was.plan and schedule.has_current_limits(after, trip.plan)
  })
}

pub fn crews_inside_keep_their_exits(before: State, after: State) -> Bool {
  plans_are_fixed(before, after, status => status is :inside(_))
}

// Otherwise, marking a crew out and undoing that would be a way to move its exit.
pub fn trips_out_keep_their_plans(before: State, after: State) -> Bool {
  plans_are_fixed(before, after, status => status is :out(_, _))
}

// Whether each trip that had such a status is still there, with the same plan, and is inside or out.
fn plans_are_fixed(before: State, after: State, applies_to: fn(Status) -> Bool) -> Bool {
  after.reservations.all_changes(before.reservations, (_, old_row, new_row) => {
    was = old_row else return true
    if not applies_to(was.trip.status) { return true }
    kept = new_row else return false
    kept.trip.plan == was.trip.plan and kept.trip.status is :inside(_) | :out(_, _)
  })
}

// Marking cavers out, cancelling a trip or accounting for it takes no more of the squeeze, so no
// clash stands in their way. Extra ways out have a rule of their own.
pub fn changed_trips_fit(before: State, after: State) -> Bool {
  after.reservations.all_changes(before.reservations, (id, old_row, new_row) => {
    saved = new_row else return true
    saved.trip.status is :out(_, _) | :cancelled | :accounted_for
      or (old_row is some(was) and puts_nobody_inside(was.trip, saved.trip))
      or schedule.first_clash(after, id, saved.trip) is none
  })
}

fn puts_nobody_inside(was: Trip, trip: Trip) -> Bool {
  was.status is :inside(_)
    and trip.plan.crew.all(it => was.has_inside(it.id) or not trip.has_inside(it.id))
}

pub fn deletes_no_trip(before: State, after: State) -> Bool {
  after.reservations.all_changes(before.reservations, (_, _, new_row) => new_row is not none)
}

pub fn statuses_go_in_order(before: State, after: State) -> Bool {
  after.reservations.all_changes(before.reservations, (_, old_row, new_row) => {
    saved = new_row else return true
    was = old_row else return saved.trip.status is :booked
    may_become(was.trip.status, saved.trip.status)
  })
}

table may_become(was: Status, next: Status) -> Bool {
  :booked                   | :booked or :inside(_) or :cancelled => true
  :booked or :accounted_for | :accounted_for                      => true
  :inside(_) or :out(_, _)  | :inside(_) or :out(_, _)            => true
  :cancelled                | :cancelled                          => true
  _                         | _                                   => false
}

// This works out the times for itself. If it called `earliest_marking` or `could_have_inside`, as
// the mutations do, a slip in one of those would get past both.
pub fn marks_are_on_time(before: State, after: State, now: Minute) -> Bool {
  all_edited(before, after, (_, was, trip) => {
    trip.plan.crew.all(it => is_true_mark(was.out_at(it.id), trip.out_at(it.id), now))
      and match (was.status, trip.status) {
        (:booked, :inside(since)) => since == now
          and trip.plan.entry_at - 15 <= now < trip.plan.exit_at
          and trip.plan.exit().end - now <= after.longest_stay
        (:inside(since), :out(_, _)) => trip.status == :out(since, now)
        (:out(since, _), :inside(still_since)) => still_since == since
        (:inside(_) | :out(_, _), status) => status == was.status
        else => true
      }
  })
}

// A caver's mark out has the minute that it was made, and can only be undone for a day.
fn is_true_mark(was: Minute?, mark: Minute?, now: Minute) -> Bool {
  match (was, mark) {
    (none, some(minute)) => minute == now
    (some(minute), none) => now - minutes_per_day <= minute
    else => mark == was
  }
}

// Otherwise a crew could be overdue with nobody in it.
pub fn trips_inside_have_someone_inside(before: State, after: State) -> Bool {
  after.reservations.all_changes(before.reservations, (_, _, new_row) => {
    saved = new_row else return true
    saved.trip.status is not :inside(_)
      or saved.trip.plan.crew.any(it => saved.trip.has_inside(it.id))
  })
}

// The mutation goes by `is_overdue`. This compares the times itself, so it would catch a slip there.
pub fn sends_nobody_at_an_overdue_crew(before: State, after: State, now: Minute) -> Bool {
  all_sent_in(before, after, (_, _, _) => {
    schedule.trips_inside(before).all(((_, other)) => now < other.trip.plan.exit().end)
  })
}

pub fn sends_nobody_at_a_missing_caver(before: State, after: State, now: Minute) -> Bool {
  all_sent_in(before, after, (_, _, _) => {
    schedule.trips_inside(before).all(((_, other)) => other.trip.missed_extras(now).is_empty())
  })
}

// A crew that has missed its way in has no slot, so its mark may send it through from this minute.
pub fn sends_no_late_crew_head_on(before: State, after: State, now: Minute) -> Bool {
  all_sent_in(before, after, (id, _, trip) => {
    if now < trip.plan.entry().end { return true }
    through_at = now + trips.crossing_minutes(trip.plan.crew)
    schedule.trips_near(after, now, through_at).all(((other_id, other)) => {
      other_id == id or other.trip.ways_out_during(now, through_at).is_empty()
    })
  })
}

// The mutation and the warnings go by `is_unaccounted_for`. This rule and the next compare the times
// themselves, so they would catch a slip there.
pub fn only_accounts_for_missed_trips(before: State, after: State, now: Minute) -> Bool {
  all_edited(before, after, (_, was, trip) => {
    if trip.status is not :accounted_for { return true }
    trip == Trip { ..was, status: :accounted_for }
      and (was.status is :accounted_for or now >= was.plan.exit().end)
  })
}

// Otherwise a warning could go with nobody deciding that it should, as by new limits.
pub fn missed_trips_wait_to_be_settled(before: State, after: State, now: Minute) -> Bool {
  all_edited(before, after, (_, was, trip) => {
    if was.status is not :booked or now < was.plan.exit().end { return true }
    trip.status is :cancelled | :accounted_for or trip.plan.entry_at >= now
  })
}

// Someone who is added again gets a new id, so the roll call could otherwise count them twice.
pub fn keeps_cavers_who_may_be_inside(before: State, after: State, now: Minute) -> Bool {
  after.cavers.all_changes(before.cavers, (caver_id, _, new_row) => {
    new_row is not none or after.reservations.all().values().all(saved => {
      not (saved.trip.has_inside(caver_id) or saved.trip.could_have_inside(caver_id, now))
    })
  })
}

pub fn logs_each_changed_trip(before: State, after: State) -> Bool {
  after.reservations.all_changes(before.reservations, (id, _, _) => {
    after.log.count_by(it => it.trip, id) > before.log.count_by(it => it.trip, id)
  })
}
