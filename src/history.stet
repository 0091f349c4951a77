// Writes the logbook. Its entries are worked out from what each change did, so no mutation can
// forget to write one.
import time { Date }
import server/saved_state { Tx }
import server/store
import ../share/cavers { Caver }
import ../share/delays { DelayMinutes }
import ../share/passage { Crossing }
import ../share/roles { Role }
import ../share/site_time { Minute, day_of, day_text, length_text, minute_of }
import ../share/trips { Extra, Member, Plan, Trip, names }
import ./state { Entry, State }

pub fn record(before: State, edit after: State, edit tx: Tx) {
  claim only_adds_entries(old after, after, (old tx).user_id, minute_of((old tx).now))

  for (trip_id, text) in describe_changes(before, after, tx.role >= Role.officer.rank) {
    invariant only_adds_entries(old after, after, (old tx).user_id, minute_of((old tx).now))

    after.log.insert(tx.new_id(), Entry { at: minute_of(tx.now), by_id: tx.user_id, trip_id, text })
  }
}

spec fn only_adds_entries(before: State, after: State, by_id: Str, at: Minute) -> Bool {
  every key: Text {
    if before.log.row(key) is some(entry) {
      after.log.row(key) is some(kept) and identical(kept, entry)
    } else if after.log.row(key) is some(added) {
      added.by_id == by_id and added.at == at
    }
  }
}

// Gives a sentence for each thing that changed, with the id of the trip that it's about, if any.
fn describe_changes(before: State, after: State, is_officer: Bool) -> List<(Text?, Text)> {
  var found = List<(Text?, Text)>()
  if (after.usual_pace, after.longest_stay) != (before.usual_pace, before.longest_stay) {
    (pace, stay) = (length_text(after.usual_pace), length_text(after.longest_stay))
    found.push((none, "Set the limits to {pace} a person, and a longest stay of {stay}."))
  }

  for_each_change(before.cavers, after.cavers, (_, was, caver) => {
    found.push((none, describe_caver(was, caver)))
  })

  for_each_change(before.reservations, after.reservations, (id, was, saved) => {
    found.push((some(copy id), describe_trip(was?.trip, saved?.trip, is_officer)))
  })

  found
}

// The store has no loop over the rows that a change touched, but `all_changes` visits just those.
// It would stop at a row that got false, and visit that one twice, so every row gets true.
fn for_each_change<Row: Copy + Owned + Equal, By: store.Indexes<Text, Row>>(
  before: store.Table<Text, Row, store.InMemory, By>,
  after: store.Table<Text, Row, store.InMemory, By>,
  visit: fn(Text, Row?, Row?),
) {
  _ = after.all_changes(before, (id, old_row, new_row) => {
    visit(id, old_row, new_row)
    true
  })
}

// ## The roster

fn describe_caver(old_caver: Caver?, new_caver: Caver?) -> Text {
  match (old_caver, new_caver) {
    (none, some(caver)) => "Added {with_pace(caver)} to the roster."
    (some(was), none) => "Took {was.name} off the roster."
    (some(was), some(caver)) => "Changed {with_pace(was)} to {with_pace(caver)}."
    (none, none) => panic("a row that changed is there before or after")
  }
}

fn with_pace(caver: Caver) -> Text {
  "{caver.name} ({caver.own_pace.map(pace => length_text(pace)) else "usual time"})"
}

// ## Trips

fn describe_trip(old_trip: Trip?, new_trip: Trip?, is_officer: Bool) -> Text {
  // The rules refuse this today, but the logbook doesn't rely on that.
  trip = new_trip else return "Deleted {old_trip?.shown_name_and_day() else "a trip"}."
  was = old_trip else return "Reserved {trip.shown_name_and_day()}: {describe_plan(trip.plan)}."
  match (was.status, trip.status) {
    (_, :booked) if is_officer and minutes_delayed(was, trip) is some(minutes) =>
      describe_delay(was, trip, minutes)
    (_, :booked) => "Changed {trip.shown_name_and_day()}: {describe_plan(trip.plan)}."
    (_, :cancelled) => "Cancelled {trip.shown_name_and_day()}."
    (_, :accounted_for) => "Accounted for {trip.shown_name_and_day()}, with everyone on the surface: {trip.plan.names()}."
    (:booked, :inside(_)) => "Marked {trip.name} inside: {trip.plan.names()}."
    (_, :inside(_)) if trip.extras.get(was.extras.size) is some(extra) =>
      "Reserved an extra way out for {names(extra.crew)}, with {trip.name}: {when(extra)}."
    (_, :inside(_) | :out(_, _)) => describe_marks(was, trip)
  }
}

// Gives none unless all that happened to the trip is what a delay does. The saved rows don't say
// which form was used, so an officer's change by hand can count too.
fn minutes_delayed(was: Trip, trip: Trip) -> DelayMinutes? {
  minutes = try DelayMinutes.of(trip.plan.exit_at - was.plan.exit_at)
  entry_shift = trip.plan.entry_at - was.plan.entry_at
  if entry_shift != 0 and entry_shift != minutes { return none }
  if trip != Trip { ..was, plan: trip.plan } or trip.plan.crew != was.plan.crew { return none }
  minutes
}

fn describe_delay(was: Trip, trip: Trip, minutes: DelayMinutes) -> Text {
  day = day_of(was.plan.entry_at)
  "Delayed {was.shown_name_and_day()} by {length_text(minutes)}: {describe_plan(trip.plan, day: day)}. It was {describe_times(was.plan, day)}."
}

fn describe_plan(plan: Plan, day: Date? = none) -> Text {
  "{describe_times(plan, day)}, with {plan.names()}"
}

// If there's a day in mind, a crossing on any other is given its weekday.
fn describe_times(plan: Plan, day: Date?) -> Text {
  "in {times_of(plan.entry(), day)} and out {times_of(plan.exit(), day)}"
}

fn times_of(crossing: Crossing, day: Date?) -> Text {
  if day is some(in_mind) { crossing.times_on(in_mind) } else { crossing.times() }
}

// Cavers have been marked out, or that has been undone.
fn describe_marks(was: Trip, trip: Trip) -> Text {
  left = trip.plan.crew.filter(it => was.has_inside(it.id) and not trip.has_inside(it.id))
  back = trip.cavers_inside().filter(it => not was.has_inside(it.id))
  marks = if trip.status is :out(since, until) {
    "Marked {trip.name} out, after {length_text(until - since)}: {names(left)}."
  } else if back.is_empty() {
    "Marked {names(left)} out. Still inside with {trip.name}: {names(trip.cavers_inside())}."
  } else {
    "Marked {trip.name} as still inside: {names(back)}."
  }

  marks + describe_extras(was, trip, back)
}

// What a mark or an undo did to the extra ways out. `back` is the cavers whose marks were undone.
fn describe_extras(was: Trip, trip: Trip, back: [Member]) -> Text {
  var text = ""
  for i, extra in trip.extras {
    was_held = was.extras.get(i)?.is_held == true
    theirs = back.filter(it => trips.has_caver(extra.crew, it.id))
    who = "{names(theirs)} {if theirs.size == 1 { "has" } else { "have" }}"
    if was_held and not extra.is_held {
      text.add(" That frees the extra way out for {names(extra.crew)}, {when(extra)}.")
    } else if not was_held and extra.is_held {
      text.add(" {who} the extra way out again, {when(extra)}.")
    } else if not extra.is_held and not theirs.is_empty() {
      text.add(" {who} lost the extra way out, {when(extra)}, since it no longer fits.")
    }
  }

  text
}

fn when(extra: Extra) -> Text {
  "{extra.crossing().times()} on {day_text(day_of(extra.start))}"
}
