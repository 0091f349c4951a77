// Proofs about a timetable with no clashes. None of this runs.
import ../share/clashes { are_apart }
import ../share/site_time { Minute }
import ../share/trips { Trip }
import ./fitting { fits, has_no_clashes, has_room_for }
import ./state { State }

// ## Changes that keep it so, for the mutations' proofs

// So a change only has to look for the clashes of the trips that it touches.
pub proof fn changes_that_fit_bring_no_clash(before: State, after: State) {
  claim if has_no_clashes(before) and every id: Text {
    if after.reservations.row(id) is some(saved) {
      identical(after.reservations.row(id), before.reservations.row(id))
        or fits(after, id, saved.trip)
    }
  } {
    has_no_clashes(after)
  }

  prove every a: Trip {
    every b: Trip { are_apart(a, b) == are_apart(b, a) }
  } by {
    clashes.order_does_not_matter(a, b)
  }
}

pub proof fn taking_less_still_fits(db: State, id: Str, was: Trip, trip: Trip) {
  require clashes.takes_no_more(was, trip)
  claim if fits(db, id, was) { fits(db, id, trip) }

  prove every other_id: Text {
    if db.reservations.row(other_id) is some(other) and are_apart(was, other.trip) {
      are_apart(trip, other.trip)
    }
  } by {
    if db.reservations.row(other_id) is some(other) {
      clashes.taking_less_brings_no_clash(was, trip, other.trip)
    }
  }
}

pub proof fn extras_with_room_still_fit(db: State, id: Str, was: Trip, trip: Trip) {
  require clashes.differ_only_in_extras(was, trip)
  require every extra in trip.extras {
    if extra.is_held {
      was.extras.has(extra) or has_room_for(db, id, extra.crossing())
    }
  }

  claim if fits(db, id, was) { fits(db, id, trip) }

  prove every other_id: Text {
    if other_id != id
        and db.reservations.row(other_id) is some(other)
        and are_apart(was, other.trip) {
      are_apart(trip, other.trip)
    }
  } by {
    if db.reservations.row(other_id) is some(other) {
      clashes.clear_extras_bring_no_clash(was, trip, other.trip)
    }
  }
}

// ## What it means for two crews, in terms of nothing but their saved rows

// One of them is never going in during any of the minutes that the other needs to come out.
pub proof fn nobody_is_met_on_the_way_out(
  db: State,
  leaving_id: Text,
  entering_id: Text,
  minute: Minute,
) {
  claim if has_no_clashes(db)
      and leaving_id != entering_id
      and db.reservations.row(leaving_id)?.trip is some(leaving)
      and db.reservations.row(entering_id)?.trip is some(entering)
      and leaving.status is :booked | :inside(_)
      and entering.status is :booked | :inside(_)
      and 0 <= minute - leaving.plan.exit_at < leaving.plan.crew.sum(it => Int(it.pace)) {
    not (0 <= minute - entering.plan.entry_at < entering.plan.crew.sum(it => Int(it.pace)))
  }
}

// Nor is a crew going in during any of the minutes of another's extra way out, however late that
// is.
pub proof fn nobody_is_met_on_an_extra_way_out(
  db: State,
  leaving_id: Text,
  entering_id: Text,
  place: Int,
  minute: Minute,
) {
  claim if has_no_clashes(db)
      and leaving_id != entering_id
      and db.reservations.row(leaving_id)?.trip is some(leaving)
      and db.reservations.row(entering_id)?.trip is some(entering)
      and leaving.extras.get(place) is some(extra)
      and extra.is_held
      and entering.status is :booked | :inside(_)
      and 0 <= minute - extra.start < extra.crew.sum(it => Int(it.pace)) {
    not (0 <= minute - entering.plan.entry_at < entering.plan.crew.sum(it => Int(it.pace)))
  }
}

// A caver's second trip only starts in once all of their first is out, unless
// they've been marked out of one of them.
pub proof fn nobody_is_due_in_two_places(
  db: State,
  first_id: Text,
  second_id: Text,
  caver_id: Text,
) {
  claim if has_no_clashes(db)
      and first_id != second_id
      and db.reservations.row(first_id)?.trip is some(first)
      and db.reservations.row(second_id)?.trip is some(second)
      and first.status is :booked | :inside(_)
      and second.status is :booked | :inside(_)
      and first.plan.crew.any(it => it.id == caver_id)
      and second.plan.crew.any(it => it.id == caver_id)
      and not first.out_ahead.has(caver_id)
      and not second.out_ahead.has(caver_id)
      and first.plan.entry_at <= second.plan.entry_at {
    first.plan.exit_at + first.plan.crew.sum(it => Int(it.pace)) <= second.plan.entry_at
  }
}
