// Delaying the rest of a day, with a list of what would move that follows what's typed.
import calls
import time { Date, TimeOfDay }
import widgets/dialog
import widgets/toasts
import ../../share/delays { Delay, DelayMinutes, Move, Preview }
import ../../share/passage { Crossing }
import ../../share/site_time { Minute, day_text, length_text, time_of }
import ../../share/traffic { Turn }
import ../../src/delaying
import ./dig_clock
import ./layout { Field }

pub view DelayButton(day: Date, turns: List<Turn>) {
  var is_open = false

  <button on.click={@is_open = true}>"Delay the day"</button>
  if @is_open {
    <DelayDialog
      day={day}
      first_from={next_start(day, turns, dig_clock.now)}
      on.close={@is_open = false}
    />
  }
}

// This moves as much as starting from this minute would, and takes longer to pass.
fn next_start(day: Date, turns: [Turn], now: Minute) -> Minute {
  earliest = max(now, site_time.start_of(day))
  turns.map(it => it.crossing.start).first_where(it => it >= earliest) else earliest
}

view DelayDialog(day: Date, first_from: Minute, on.close) {
  var from: TimeOfDay? = time_of(first_from)
  var minutes: DelayMinutes? = 30
  live wanted = delay_of(day, @from, @minutes)
  live latest = Server.delaying.preview(@wanted)
  live shown = calls.keep_previous(@latest)

  <dialog.Dialog aria-label="Delay {day_text(day)}" on.close={on.close()}>
    <div class="stack">
      <h2>"Delay {day_text(day)}"</h2>

      // These have a form of their own, so that Enter doesn't confirm a list that hasn't been read.
      <form class="when">
        <Field label="From" type="time" value={edit @from} required/>
        <Field label="Delay, in minutes" inputmode="numeric" value={edit @minutes} required/>
      </form>
      if @wanted is not none and @shown.value is some(some(preview)) {
        <Decision
          key={preview.delay}
          preview={preview}
          is_stale={@shown.is_stale}
          on.close={on.close()}
        />
      } else {
        <p class="muted" role="status">
          "Enter a time, and from 1 to 240 minutes, to see what would move."
        </p>
        <button on.click={on.close()}>"Back"</button>
      }
    </div>
  </dialog.Dialog>
}

fn delay_of(day: Date, from: TimeOfDay?, minutes: DelayMinutes?) -> Delay? {
  Delay { day, from: try from, minutes: try minutes }
}

// This starts over for each delay that's typed, so only a change to the timetable stops a press.
view Decision(preview: Preview, is_stale: Bool, on.close) {
  live decision = calls.deciding_on(preview)
  live is_possible = preview.problems.is_empty() and not preview.moves.is_empty()

  fn confirm() {
    done = "{preview.moves.size.with_noun("trip has", "trips have")} moved."
    await Server.delaying.confirm(@decision.seen)
    toasts.show(done, kind: :success)
    await on.close()
  }

  <form on.submit={await confirm()}>
    <div class="stack verdict" role="status"><Verdict preview={preview}/></div>
    <footer>
      <button type="button" on.click={on.close()}>"Back"</button>
      <button class="primary" disabled={is_stale or not @is_possible}>"Confirm the delay"</button>
    </footer>
  </form>
}

view Verdict(preview: Preview) {
  day = preview.delay.day

  if not preview.problems.is_empty() {
    <h3 class="danger">"This can't be done"</h3>
    for i, problem in preview.problems key i { <p class="problem">{problem}</p> }
  } else if preview.moves.is_empty() {
    <h3>"There's nothing to move"</h3>
  } else {
    <h3>
      "{preview.moves.size.with_noun("trip", "trips")} would move by {length_text(preview.delay.minutes)}"
    </h3>
    <ul class="list">
      for move in preview.moves { <MoveRow move={move} day={day}/> }
    </ul>
  }
  for unmoved in preview.unmoved {
    crossings = unmoved.crossings.map(it => "{it.direction.verb} at {it.times_on(day)}")
    why = if unmoved.is_marked { "has gone in" } else { "may have gone in unmarked" }
    <p class="warning unmoved">
      "{unmoved.name} {why}, so it keeps its times: {crossings.join(", ")}."
    </p>
  }
}

view MoveRow(move: Move, day: Date) {
  <li class="move">
    <div>
      <strong>{move.name}</strong>
      <Times label="In" from={move.from.way_in} to={move.to.way_in} day={day}/>
      <Times label="Out" from={move.from.way_out} to={move.to.way_out} day={day}/>
    </div>
  </li>
}

view Times(label: Str, from: Crossing, to: Crossing, day: Date) {
  <p class="number">
    "{label} {to.times_on(day)} "
    <span class="muted">
      if from == to { "(stays)" } else { "(was {from.times_on(day)})" }
    </span>
  </p>
}
