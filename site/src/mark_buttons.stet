// The button that marks a crew inside or out, or accounts for it, whichever comes next.
import calls
import widgets/dialog
import ../../share/clashes
import ../../share/marks { MarksOut, Question }
import ../../share/site_time { Minute, clock }
import ../../share/traffic { ListedTrip }
import ../../share/trips { Member, Trip, ids_of, names }
import ../../src/marking
import ../../src/timetable
import ./caver_ticks { CaverTicks }
import ./dig_clock

table Mark   | label: Str {
  inside     | "Mark inside"
  out        | "Mark out"
  on_surface | "Confirm on the surface"
}

fn next_mark(trip: Trip, now: Minute) -> Mark? {
  if trip.can_still_go(now) and now >= trip.plan.earliest_marking() { return :inside }
  if trip.status is :inside(_) { return :out }
  if trip.is_unaccounted_for(now) { :on_surface } else { none }
}

// An open question closes if its mark can no longer be made.
pub view MarkButton(listed: ListedTrip) {
  if listed.may_manage and next_mark(listed.trip, dig_clock.now) is some(mark) {
    <AskingButton key={(listed.id, mark)} listed={listed} mark={mark}/>
  }
}

// Each question is drawn from the trip as it now is, and has its own decision. So only a change to
// the question since it was opened stops a press.
view AskingButton(listed: ListedTrip, mark: Mark) {
  var is_asking = false

  <button aria-label="{mark.label}: {listed.trip.shown_name()}" on.click={@is_asking = true}>
    {mark.label}
  </button>
  if not @is_asking { return }
  match mark {
    :inside => <MarkInsideDialog listed={listed} on.close={@is_asking = false}/>
    :out => <MarkOutDialog listed={listed} on.close={@is_asking = false}/>
    :on_surface => <AccountForDialog listed={listed} on.close={@is_asking = false}/>
  }
}

view MarkInsideDialog(listed: ListedTrip, on.close) {
  live decision = calls.deciding_on(Question(listed.id, listed.trip))
  live right_now = Server.timetable.watch()

  // A late crew's question isn't whole until the page knows who is coming out.
  live is_whole = @right_now is not none or dig_clock.now < listed.trip.plan.entry().end

  <dialog.AlertDialog aria-label="Mark {listed.trip.shown_name()} inside?" on.close={on.close()}>
    <form on.submit={await Server.marking.mark_inside(@decision.seen)}>
      <h2>"Mark {listed.trip.shown_name()} inside?"</h2>
      <p class="muted" aria-live="polite">
        {going_in_note(listed, @right_now?.near else [], dig_clock.now)}
      </p>
      <footer>
        <button type="button" on.click={on.close()}>"Cancel"</button>
        <button class="primary" autofocus disabled={not @is_whole}>"They're inside"</button>
      </footer>
    </form>
  </dialog.AlertDialog>
}

view AccountForDialog(listed: ListedTrip, on.close) {
  live decision = calls.deciding_on(Question(listed.id, listed.trip))
  live title = "Is all of {listed.trip.shown_name()} on the surface?"

  <dialog.AlertDialog aria-label={@title} on.close={on.close()}>
    <form on.submit={await Server.marking.account_for(@decision.seen)}>
      <h2>{@title}</h2>
      <p class="muted">
        "Count them: {listed.trip.plan.names()}. This ends the warning, and can't be undone."
      </p>
      <footer>
        <button type="button" on.click={on.close()}>"Cancel"</button>
        <button class="primary" autofocus>"Everyone is on the surface"</button>
      </footer>
    </form>
  </dialog.AlertDialog>
}

// Everyone starts ticked, so that a whole crew is marked out with one more press.
view MarkOutDialog(listed: ListedTrip, on.close) {
  var ticked = Set.of(ids_of(listed.trip.cavers_inside()))
  live decision = calls.deciding_on(Question(listed.id, listed.trip))
  live trip = listed.trip
  live inside = @trip.cavers_inside()
  live leaving = @inside.filter(it => @ticked.has(it.id))

  fn mark_out() {
    await Server.marking.mark_out(@decision.seen, caver_ids: ids_of(@leaving))
    await on.close()
  }

  <dialog.Dialog aria-label="Who of {@trip.shown_name()} is out?" on.close={on.close()}>
    <form on.submit={await mark_out()}>
      <h2>"Who of {@trip.shown_name()} is out?"</h2>
      <p class="muted">{coming_out_note(@trip, @leaving, dig_clock.now)}</p>
      <CaverTicks legend="On the surface" cavers={@inside} ticked={edit @ticked}/>
      <footer>
        <button type="button" on.click={on.close()}>"Cancel"</button>
        <button class="primary" autofocus disabled={@leaving.is_empty()}>
          if @leaving == @inside {
            "Everyone is out"
          } else {
            "Mark {@leaving.size} of {@inside.size} out"
          }
        </button>
      </footer>
    </form>
  </dialog.Dialog>
}

// Undoes the mark that brought the trip out.
pub view StillInsideButton(listed: ListedTrip) {
  live last = listed.trip.last_out()
  live decision = calls.deciding_on(MarksOut(listed.id, listed.trip, ids_of(@last)))

  if listed.may_manage and @last.any(it => listed.trip.can_undo_mark_out(it.id, dig_clock.now)) {
    <button on.click={await Server.marking.mark_still_inside(@decision.seen)}>
      if @last == listed.trip.plan.crew {
        "Undo: they're still inside"
      } else {
        "Undo the last mark"
      }
    </button>
  }
}

pub view UndoCaverButton(listed: ListedTrip, member: Member) {
  live decision = calls.deciding_on(MarksOut(listed.id, listed.trip, [copy member.id]))

  if listed.may_manage and listed.trip.can_undo_mark_out(member.id, dig_clock.now) {
    <button
      class="small"
      aria-label="Undo: {member.name} is still inside"
      on.click={await Server.marking.mark_still_inside(@decision.seen, caver_ids: [copy member.id])}
    >
      "Undo"
    </button>
  }
}

fn head_on_clause(late: ListedTrip, near: [ListedTrip], now: Minute) -> Text {
  others = near.filter(it => it.id != late.id).map(it => copy it.trip)
  met = clashes.met_by_going_late(late.trip, others, now)
  if met.is_empty() { return "" }
  crews = met.map(((name, exit)) => "{name} coming out at {exit.times()}")
  ", and going in now would meet {crews.join(", and ")}"
}

fn going_in_note(listed: ListedTrip, near: [ListedTrip], now: Minute) -> Text {
  plan = listed.trip.plan
  timing = if now < plan.entry_at {
    "They have to wait at the squeeze until {clock(plan.entry_at)}."
  } else if now < plan.entry().end {
    "They all have to be through by {clock(plan.entry().end)}. If they can't be, change the times instead."
  } else {
    "Their way in ended at {clock(plan.entry().end)}{head_on_clause(listed, near, now)}. If they aren't through already, change the times instead."
  }

  "{plan.names()}. {timing} Their way out, {plan.exit().times()}, will be locked."
}

fn coming_out_note(trip: Trip, leaving: [Member], now: Minute) -> Text {
  roll_call = "Count them on the surface: {names(trip.cavers_inside())}."
  staying = trip.cavers_inside().filter(it => not leaving.has(it))
  if not staying.is_empty() {
    return "{roll_call} {names(staying)} will stay marked inside."
  }

  if now >= trip.plan.exit_at { return roll_call }
  "{roll_call} Their way out at {clock(trip.plan.exit_at)} will be free for other crews."
}
