// The button that marks a crew inside or out, or accounts for it, whichever comes next.
import calls
import widgets/dialog
import ../../share/clashes
import ../../share/site_time { Minute, clock }
import ../../share/traffic { ListedTrip }
import ../../share/trips { Member, Trip, ids_of, names }
import ../../src/marking
import ../../src/timetable
import ./caver_ticks { CaverTicks }
import ./dig_clock

pub view MarkButton(listed: ListedTrip) {
  live trip = listed.trip
  live decision = calls.deciding_on(listed.version())
  live is_due = @trip.can_still_go(dig_clock.now) and dig_clock.now >= @trip.plan.earliest_marking()

  fn mark_inside() {
    is_late = dig_clock.now >= @trip.plan.entry().end
    near: List<ListedTrip> = if is_late { (await Server.timetable.watch()).near } else { [] }
    detail = going_in_note(listed, near, dig_clock.now)
    if await dialog.confirm("Mark {@trip.name} inside?", detail: detail, accept: "They're inside") {
      await Server.marking.mark_inside(@decision.seen)
    }
  }

  fn account_for() {
    if await dialog.confirm(
      "Is all of {@trip.name} on the surface?",
      detail: "Count them: {@trip.plan.names()}. This ends the warning, and can't be undone.",
      accept: "Everyone is on the surface",
    ) {
      await Server.marking.account_for(@decision.seen)
    }
  }

  if not listed.may_manage { return }
  if @is_due {
    <button aria-label="Mark inside: {@trip.name}" on.click={await mark_inside()}>
      "Mark inside"
    </button>
  } else if @trip.status is :inside(_) {
    <MarkOutButton listed={listed}/>
  } else if @trip.is_unaccounted_for(dig_clock.now) {
    <button aria-label="Confirm on the surface: {@trip.name}" on.click={await account_for()}>
      "Confirm on the surface"
    </button>
  }
}

view MarkOutButton(listed: ListedTrip) {
  var is_asking = false

  <button aria-label="Mark out: {listed.trip.name}" on.click={@is_asking = true}>"Mark out"</button>
  if @is_asking {
    <MarkOutDialog key={listed.id} listed={listed} on.close={@is_asking = false}/>
  }
}

// Everyone starts ticked, so that a whole crew is marked out with one more press. The decision is
// made here, so that only a change since the question was asked stops that press.
view MarkOutDialog(listed: ListedTrip, on.close) {
  var ticked = Set.of(ids_of(listed.trip.cavers_inside()))
  live decision = calls.deciding_on(listed.version())
  live trip = listed.trip
  live inside = @trip.cavers_inside()
  live leaving = @inside.filter(it => @ticked.has(it.id))

  fn mark_out() {
    await Server.marking.mark_out(@decision.seen, caver_ids: ids_of(@leaving))
    await on.close()
  }

  <dialog.Dialog aria-label="Who of {@trip.name} is out?" on.close={on.close()}>
    <form on.submit={await mark_out()}>
      <h2>"Who of {@trip.name} is out?"</h2>
      <p class="muted">{coming_out_note(@trip, @leaving, dig_clock.now)}</p>
      <CaverTicks legend="On the surface" cavers={@inside} ticked={edit @ticked}/>
      <footer>
        <button type="button" on.click={on.close()}>"Cancel"</button>
        <button class="primary" autofocus disabled={@leaving.is_empty()}>
          if @leaving == @inside {
            "Everyone is out"
          } else {
            "Mark {@leaving.size} of {@inside.size} out"
          }
        </button>
      </footer>
    </form>
  </dialog.Dialog>
}

// Undoes the mark that brought the trip out.
pub view StillInsideButton(listed: ListedTrip) {
  live decision = calls.deciding_on(listed.version())
  live last = listed.trip.last_out()

  if listed.may_manage and @last.any(it => listed.trip.could_have_inside(it.id, dig_clock.now)) {
    <button on.click={await Server.marking.mark_still_inside(@decision.seen)}>
      if @last == listed.trip.plan.crew {
        "Undo: they're still inside"
      } else {
        "Undo the last mark"
      }
    </button>
  }
}

pub view UndoCaverButton(listed: ListedTrip, member: Member) {
  live decision = calls.deciding_on(listed.version())

  if listed.may_manage and listed.trip.could_have_inside(member.id, dig_clock.now) {
    <button
      class="small"
      aria-label="Undo: {member.name} is still inside"
      on.click={await Server.marking.mark_still_inside(@decision.seen, caver_ids: [copy member.id])}
    >
      "Undo"
    </button>
  }
}

fn head_on_clause(late: ListedTrip, near: [ListedTrip], now: Minute) -> Text {
  others = near.filter(it => it.id != late.id).map(it => copy it.trip)
  met = clashes.met_by_going_late(late.trip, others, now)
  if met.is_empty() { return "" }
  crews = met.map(((name, exit)) => "{name} coming out at {exit.times()}")
  ", and going in now would meet {crews.join(", and ")}"
}

fn going_in_note(listed: ListedTrip, near: [ListedTrip], now: Minute) -> Text {
  plan = listed.trip.plan
  timing = if now < plan.entry_at {
    "They have to wait at the squeeze until {clock(plan.entry_at)}."
  } else if now < plan.entry().end {
    "They all have to be through by {clock(plan.entry().end)}. If they can't be, change the times instead."
  } else {
    "Their way in ended at {clock(plan.entry().end)}{head_on_clause(listed, near, now)}. If they aren't through already, change the times instead."
  }

  "{plan.names()}. {timing} Their way out, {plan.exit().times()}, will be locked."
}

fn coming_out_note(trip: Trip, leaving: [Member], now: Minute) -> Text {
  roll_call = "Count them on the surface: {names(trip.cavers_inside())}."
  staying = trip.cavers_inside().filter(it => not leaving.has(it))
  if not staying.is_empty() {
    return "{roll_call} {names(staying)} will stay marked inside."
  }

  if now >= trip.plan.exit_at { return roll_call }
  "{roll_call} Their way out at {clock(trip.plan.exit_at)} will be free for other crews."
}
