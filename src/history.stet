// A trip's revisions, and the logbook's entries. Those are worked out from what each change did, so
// no mutation can forget to write one.
import time { Date }
import server/saved_state { Tx }
import ../share/cavers { Caver }
import ../share/delays { DelayMinutes }
import ../share/roles { Role }
import ../share/site_time { Minute, day_of, day_text, length_text, minute_of }
import ../share/trips { Extra, Member, Plan, Trip, names }
import ./fit_proofs
import ./fitting
import ./state { Entry, Reservation, State }

pub fn revise(edit db: State, id: Str, saved: Reservation, trip: Trip) {
  claim if fitting.has_no_clashes(old db) and fitting.fits(old db, id, trip) {
    fitting.has_no_clashes(db)
  }

  db.reservations.put(id, Reservation { ..saved, trip, revision: saved.revision + 1 })
  proof fit_proofs.changes_that_fit_bring_no_clash(old db, db)
}

pub fn record(before: State, edit after: State, edit tx: Tx) {
  claim only_adds_entries(old after, after, (old tx).user_id, minute_of((old tx).now))

  for (trip_id, text) in describe_changes(before, after, tx.role >= Role.officer.rank) {
    invariant only_adds_entries(old after, after, (old tx).user_id, minute_of((old tx).now))

    after.log.insert(tx.new_id(), Entry { at: minute_of(tx.now), by_id: tx.user_id, trip_id, text })
  }
}

spec fn only_adds_entries(before: State, after: State, by_id: Str, at: Minute) -> Bool {
  every key: Text {
    if before.log.row(key) is some(entry) {
      after.log.row(key) is some(kept) and identical(kept, entry)
    } else if after.log.row(key) is some(added) {
      added.by_id == by_id and added.at == at
    }
  }
}

// Gives a sentence for each thing that changed, with the id of the trip that it's about, if any.
fn describe_changes(before: State, after: State, is_officer: Bool) -> List<(Text?, Text)> {
  var found = List<(Text?, Text)>()
  if (after.usual_pace, after.longest_stay) != (before.usual_pace, before.longest_stay) {
    (pace, stay) = (length_text(after.usual_pace), length_text(after.longest_stay))
    found.push((none, "Set the limits to {pace} a person, and a longest stay of {stay}."))
  }

  _ = after.cavers.all_changes(before.cavers, (_, was, now) => {
    found.push((none, describe_caver(was, now)))
    true
  })

  _ = after.reservations.all_changes(before.reservations, (id, was, now) => {
    found.push((some(copy id), describe_trip(was?.trip, now?.trip, is_officer)))
    true
  })

  found
}

fn describe_caver(was: Caver?, now: Caver?) -> Text {
  match (was, now) {
    (none, some(added)) => "Added {with_pace(added)} to the roster."
    (some(removed), none) => "Took {removed.name} off the roster."
    (some(earlier), some(later)) => "Changed {with_pace(earlier)} to {with_pace(later)}."
    (none, none) => panic("a row that changed is there before or after")
  }
}

fn with_pace(caver: Caver) -> Text {
  "{caver.name} ({caver.own_pace.map(pace => length_text(pace)) else "usual time"})"
}

fn describe_trip(was: Trip?, saved: Trip?, is_officer: Bool) -> Text {
  // The rules refuse this today, but the logbook doesn't rely on that.
  now = saved else return "Deleted {was?.title() else "a trip"}."
  earlier = was else return "Reserved {now.title()}: {describe_plan(now.plan)}."
  if is_officer and describe_delay(earlier, now) is some(text) { return text }
  left = now.plan.crew.filter(it => earlier.has_inside(it.id) and not now.has_inside(it.id))
  back = now.cavers_inside().filter(it => not earlier.has_inside(it.id))
  if now.extras.get(earlier.extras.size) is some(extra) {
    return "Reserved an extra way out for {names(extra.crew)}, with {now.name}: {when(extra)}."
  }

  what = match (earlier.status, now.status) {
    (_, :booked) => "Changed {now.title()}: {describe_plan(now.plan)}."
    (:booked, :inside(_)) => "Marked {now.name} inside: {now.plan.names()}."
    (_, :inside(_)) if not back.is_empty() => "Marked {now.name} as still inside: {names(back)}."
    (_, :inside(_)) =>
      "Marked {names(left)} out. Still inside with {now.name}: {names(now.cavers_inside())}."
    (_, :out(since, until)) =>
      "Marked {now.name} out, after {length_text(until - since)}: {names(left)}."
    (_, :cancelled) => "Cancelled {now.title()}."
    (_, :accounted_for) =>
      "Accounted for {now.title()}, with everyone on the surface: {now.plan.names()}."
  }

  what + describe_extras(earlier, now, back)
}

// Gives none unless all that happened to the trip is what a delay does.
fn describe_delay(was: Trip, now: Trip) -> Text? {
  minutes = try DelayMinutes.of(now.plan.exit_at - was.plan.exit_at)
  entry_shift = now.plan.entry_at - was.plan.entry_at
  if entry_shift != 0 and entry_shift != minutes { return none }
  if now != Trip { ..was, plan: now.plan } or now.plan.crew != was.plan.crew { return none }
  day = day_of(was.plan.entry_at)
  "Delayed {was.title()} by {length_text(minutes)}: {times_on(now.plan, day)}, with {now.plan.names()}. It was {times_on(was.plan, day)}."
}

fn times_on(plan: Plan, day: Date) -> Text {
  "in {plan.entry().times_on(day)} and out {plan.exit().times_on(day)}"
}

// What a mark or an undo did to the extra ways out. `back` is the cavers whose marks were undone.
fn describe_extras(was: Trip, now: Trip, back: [Member]) -> Text {
  var text = ""
  for i, extra in now.extras {
    was_held = was.extras.get(i)?.is_held == true
    theirs = back.filter(it => trips.has_caver(extra.crew, it.id))
    who = "{names(theirs)} {if theirs.size == 1 { "has" } else { "have" }}"
    if was_held and not extra.is_held {
      text.add(" That frees the extra way out for {names(extra.crew)}, {when(extra)}.")
    } else if not was_held and extra.is_held {
      text.add(" {who} the extra way out again, {when(extra)}.")
    } else if not extra.is_held and not theirs.is_empty() {
      text.add(" {who} lost the extra way out, {when(extra)}, since it no longer fits.")
    }
  }

  text
}

fn describe_plan(plan: Plan) -> Text {
  "in {plan.entry().times()} and out {plan.exit().times()}, with {plan.names()}"
}

fn when(extra: Extra) -> Text {
  "{extra.crossing().times()} on {day_text(day_of(extra.start))}"
}
