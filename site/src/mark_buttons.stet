// The button that marks a crew inside or out, or accounts for it, whichever comes next.
import calls
import widgets/dialog
import ../../share/clashes
import ../../share/site_time { Minute, clock }
import ../../share/traffic { ListedTrip }
import ../../share/trips { Plan }
import ../../src/marking
import ../../src/timetable
import ./dig_clock

pub view MarkButton(listed: ListedTrip) {
  live trip = listed.trip
  live decision = calls.deciding_on(listed.version())
  live is_due = @trip.can_still_go(dig_clock.now) and dig_clock.now >= @trip.plan.earliest_marking()

  fn mark_inside() {
    is_late = dig_clock.now >= @trip.plan.entry().end
    near: List<ListedTrip> = if is_late { (await Server.timetable.watch()).near } else { [] }
    detail = going_in_note(listed, near, dig_clock.now)
    if await dialog.confirm("Mark {@trip.name} inside?", detail: detail, accept: "They're inside") {
      await Server.marking.mark_inside(@decision.seen)
    }
  }

  fn mark_out() {
    detail = coming_out_note(@trip.plan, dig_clock.now)
    if await dialog.confirm(
      "Is all of {@trip.name} out?",
      detail: detail,
      accept: "Everyone is out",
    ) {
      await Server.marking.mark_out(@decision.seen)
    }
  }

  fn account_for() {
    if await dialog.confirm(
      "Is all of {@trip.name} on the surface?",
      detail: "Count them: {@trip.plan.names()}. This ends the warning, and can't be undone.",
      accept: "Everyone is on the surface",
    ) {
      await Server.marking.account_for(@decision.seen)
    }
  }

  if not listed.may_manage { return }
  if @is_due {
    <button aria-label="Mark inside: {@trip.name}" on.click={await mark_inside()}>
      "Mark inside"
    </button>
  } else if @trip.status is :inside(_) {
    <button aria-label="Mark out: {@trip.name}" on.click={await mark_out()}>"Mark out"</button>
  } else if @trip.is_unaccounted_for(dig_clock.now) {
    <button aria-label="Confirm on the surface: {@trip.name}" on.click={await account_for()}>
      "Confirm on the surface"
    </button>
  }
}

pub view StillInsideButton(listed: ListedTrip) {
  live decision = calls.deciding_on(listed.version())

  if listed.may_manage
      and listed.trip.last_out().any(it => listed.trip.could_have_inside(it.id, dig_clock.now)) {
    <button on.click={await Server.marking.mark_still_inside(@decision.seen)}>
      "Undo: they're still inside"
    </button>
  }
}

fn head_on_clause(late: ListedTrip, near: [ListedTrip], now: Minute) -> Text {
  met = near.filter(it => it.id != late.id and clashes.meets_by_going_late(late.trip, it.trip, now))
  if met.is_empty() { return "" }
  crews = met
    .sorted_by(it => it.trip.plan.exit_at)
    .map(it => "{it.trip.name} coming out at {it.trip.plan.exit().times()}")

  ", and going in now would meet {crews.join(", and ")}"
}

fn going_in_note(listed: ListedTrip, near: [ListedTrip], now: Minute) -> Text {
  plan = listed.trip.plan
  timing = if now < plan.entry_at {
    "They have to wait at the squeeze until {clock(plan.entry_at)}."
  } else if now < plan.entry().end {
    "They all have to be through by {clock(plan.entry().end)}. If they can't be, change the times instead."
  } else {
    "Their way in ended at {clock(plan.entry().end)}{head_on_clause(listed, near, now)}. If they aren't through already, change the times instead."
  }

  "{plan.names()}. {timing} Their way out, {plan.exit().times()}, will be locked."
}

fn coming_out_note(plan: Plan, now: Minute) -> Text {
  roll_call = "Count them on the surface: {plan.names()}."
  if now >= plan.exit_at { return roll_call }
  "{roll_call} Their way out at {clock(plan.exit_at)} will be free for other crews."
}
