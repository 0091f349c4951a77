// Reserving an extra way out, with advice that follows what's typed.
import calls
import time { Date, TimeOfDay }
import widgets/dialog
import widgets/toasts
import ../../share/requests { ExtraRequest }
import ../../share/site_time { Minute, day_of, day_text, length_text, time_of }
import ../../share/traffic { ListedTrip }
import ../../share/trips { ids_of }
import ../../src/advice { ExtraAdvice }
import ../../src/extras
import ./caver_ticks { CaverTicks }
import ./dig_clock
import ./layout { Field }

pub view ExtraButton(listed: ListedTrip) {
  var is_open = false

  <button on.click={@is_open = true}>"Extra way out"</button>
  if @is_open {
    <ExtraDialog
      listed={listed}
      first_start={max(dig_clock.now + 5, listed.trip.plan.entry().end)}
      on.close={@is_open = false}
    />
  }
}

view ExtraDialog(listed: ListedTrip, first_start: Minute, on.close) {
  var ticked = Set<Text>()
  var day: Date? = day_of(first_start)
  var start: TimeOfDay? = time_of(first_start)
  live inside = listed.trip.cavers_inside()
  live request = request_of(ids_of(@inside).filter(id => @ticked.has(id)), @day, @start)
  live latest_advice = Server.advice.about_extra(listed.id, @request)
  live advice = calls.keep_previous(@latest_advice)

  fn reserve() {
    wanted = @request else return
    await Server.extras.reserve(listed.id, wanted)
    toasts.show("The extra way out is reserved.", kind: :success)
    await on.close()
  }

  <dialog.Dialog aria-label="An extra way out" on.close={on.close()}>
    <form on.submit={await reserve()}>
      <h2>"An extra way out"</h2>
      <p class="muted">
        "Nobody can move or cancel it afterwards. The booked way out, {listed.trip.plan.exit().times()}, stays locked."
      </p>
      <CaverTicks legend="Who is coming out" cavers={@inside} ticked={edit @ticked}/>
      <div class="when">
        <Field label="Day" type="date" value={edit @day} required/>
        <Field label="Way out starts" type="time" value={edit @start} required/>
      </div>
      <div class="stack verdict" role="status">
        <Verdict
          advice={@advice.value else ExtraAdvice {}}
          on.accept={
            @day = day_of(value)
            @start = time_of(value)
          }
        />
      </div>
      <footer>
        <button type="button" on.click={on.close()}>"Back"</button>
        <button class="primary" disabled={@request is none}>"Reserve it"</button>
      </footer>
    </form>
  </dialog.Dialog>
}

fn request_of(caver_ids: [Text], day: Date?, start: TimeOfDay?) -> ExtraRequest? {
  if caver_ids.is_empty() { return none }
  ExtraRequest { caver_ids, day: try day, start: try start }
}

view Verdict(advice: ExtraAdvice, on.accept: Minute) {
  if advice.problem is some(problem) {
    <h3 class="danger">"This doesn't fit"</h3>
    <p id="problem">{problem}</p>
    if advice.alternative is some(crossing) {
      <p id="alternative" class="muted">
        "The next that fits is {crossing.times()}, on {day_text(day_of(crossing.start))}."
      </p>
      <div><button type="button" on.click={on.accept(crossing.start)}>"Use that time"</button></div>
    }
  } else if advice.fitting is some(crossing) {
    <h3 class="success">"This fits"</h3>
    <p id="fitting">
      "{crossing.times()} on {day_text(day_of(crossing.start))}, which is {length_text(crossing.end - crossing.start)}."
    </p>
  } else {
    <p class="muted">"Choose the cavers and the time, to see whether the squeeze is free."</p>
  }
}
