// The fields for reserving or changing a trip, with advice and a drawing that follow what's typed.
import calls
import editing { Draft }
import text_search
import widgets/combobox { Option }
import ../../share/requests { Request, Times }
import ../../share/site_time { clock, clock_on, day_text, length_text }
import ../../share/trips { Plan, Trip }
import ../../src/advice { Advice }
import ../../src/roster { ListedCaver }
import ../../src/timetable
import ./diagram { Diagram }
import ./dig_clock
import ./layout { Field }

// `children` are the form's buttons.
pub view TripFields(
  edit draft: Draft<Request>,
  trip_id: Str,
  cavers: List<ListedCaver>,
  children: view(),
) {
  live caver_ids = @draft.caver_ids.value() else []
  live latest_advice = Server.advice.about(trip_id, @caver_ids, @draft.times.value())
  live advice = calls.keep_previous(@latest_advice)
  live latest_day = Server.timetable.day(@draft.times.day.value())
  live day = calls.keep_previous(@latest_day)

  <div class="halves">
    <div class="stack">
      <div class="fields">
        <Field label="Crew name" value={edit @draft.name} required autocomplete="off"/>
        <Field label="Task (optional)" value={edit @draft.task} autocomplete="off"/>
      </div>
      <CaverPicker cavers={cavers} chosen={@caver_ids} on.change={@draft.caver_ids.set(value)}/>
      <OverdueCavers chosen={@caver_ids}/>
      <div class="fields times">
        <Field label="Day" type="date" value={edit @draft.times.day} required/>
        <Field label="Way in starts" type="time" value={edit @draft.times.entry} required/>
        <Field label="Way out starts" type="time" value={edit @draft.times.exit} required/>
      </div>
    </div>
    <div class="card stack">
      <div class="stack verdict" role="status">
        <Verdict advice={@advice.value else Advice {}} on.accept={@draft.times.set(value)}/>
      </div>
      <div class="row">children()</div>
    </div>
  </div>
  if @day.value is some(shown) {
    name = @draft.name.value() else "This trip"
    <Diagram
      day={shown.date}
      trips={shown.trips.filter(listed => listed.id != trip_id)}
      proposed={(@advice.value?.plan).map(plan => Trip { name, plan })}
    />
  }
}

view CaverPicker(cavers: List<ListedCaver>, chosen: List<Text>, on.change: List<Text>) {
  var search = ""
  live everyone = cavers.map(caver => Option { value: caver.id, label: caver.details.name })
  live chips = chosen.map(id => {
    @everyone.first_where(option => option.value == id)
      else Option { value: id, label: "No longer on the roster" }
  })

  <div class="picker">
    <label for="cavers">"Cavers, in the order they go through"</label>
    <combobox.MultiSelect
      id="cavers"
      placeholder="Add from the roster"
      chosen={@chips}
      options={@everyone.filter(option => text_search.contains(option.label, @search))}
      on.search={@search = value}
      on.change={on.change(value.map(option => copy option.value))}
    />
    if cavers.is_empty() {
      <small class="warning">
        "The roster is empty. The safety officer adds cavers on the Safety screen."
      </small>
    }
  </div>
}

// This only warns, since they may well be out by the time of the trip.
view OverdueCavers(chosen: List<Text>) {
  live right_now = Server.timetable.watch()

  watch = @right_now else return

  for listed in watch.inside if listed.trip.is_overdue(dig_clock.now) {
    for member in listed.trip.cavers_inside() if chosen.has(member.id) {
      <p class="danger overdue-caver" role="status">
        "{member.name} is overdue with {listed.trip.name}, and can't go in again until marked out."
      </p>
    }
  }
}

view Verdict(advice: Advice, on.accept: Times) {
  if advice.problem is some(problem) {
    <h2 class="danger">"This doesn't fit"</h2>
    <p id="problem">{problem}</p>
    if advice.alternative is some(plan) {
      times = Times(plan.entry_at, plan.exit_at)
      <p id="alternative" class="muted">
        "The nearest that fits is in at {clock(plan.entry_at)} and out at {clock_on(plan.exit_at, times.day)}, on {day_text(times.day)}."
      </p>
      <div><button type="button" on.click={on.accept(times)}>"Use those times"</button></div>
    }
  } else if advice.plan is some(plan) {
    <h2 class="success">"This fits"</h2>
    <Figures plan={plan}/>
  } else {
    <h2>"Will it fit?"</h2>
    <p class="muted">
      "Choose the cavers and the times, to see how long they block the squeeze and whether it's free."
    </p>
  }
}

view Figures(plan: Plan) {
  <dl>
    <dt>"Each crossing"</dt>
    <dd>
      "{length_text(trips.crossing_minutes(plan.crew))} for {plan.crew.size.with_noun("caver", "cavers")}"
    </dd>
    <dt>"Way in"</dt>
    <dd>{plan.entry().times()}</dd>
    <dt>"Way out"</dt>
    <dd>{plan.exit().times()}</dd>
    <dt>"Underground"</dt>
    <dd>"{length_text(plan.stay())}, of {length_text(plan.longest_stay)} allowed"</dd>
  </dl>
}
