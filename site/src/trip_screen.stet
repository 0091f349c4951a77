// One trip, with each caver's turn through the squeeze.
import calls
import fields
import icons { Icon }
import extra/data_table
import widgets/dialog
import ../../share/naming { forwards }
import ../../share/site_time { clock, clock_on, day_of, day_text, length_text }
import ../../share/traffic { ListedTrip }
import ../../share/trips { Plan, Trip, names }
import ../../src/booking
import ../../src/logbook
import ../../src/timetable
import ./dig_clock
import ./extra_form { ExtraButton }
import ./layout { Shell }
import ./mark_buttons { MarkButton, StillInsideButton, UndoCaverButton }
import ./trip_status { StatusBadge }

view TripScreen(id: Text) at "/trips/{id}" in Shell {
  live listed = await Server.timetable.trip(id)
  live lines = await Server.logbook.of_trip(id)
  live trip = @listed.trip
  live day = day_of(@trip.plan.entry_at)

  <title>"{@trip.name} · The Squeeze"</title>
  <nav><a href="/?day={@day}"><Icon name={icons.chevron_left}/>{day_text(@day)}</a></nav>
  <header>
    <hgroup>
      <div class="row"><h1>{@trip.name}</h1><StatusBadge trip={@trip}/></div>
      <p>
        "Led by {@listed.leader}"
        if not @trip.task.is_blank() { " · {@trip.task}" }
      </p>
    </hgroup>
    if @listed.may_manage and @trip.status is :booked { <BookingButtons listed={@listed}/> }
    if @listed.may_manage and @trip.status is :inside(_) { <ExtraButton listed={@listed}/> }
    <MarkButton listed={@listed}/>
    <StillInsideButton listed={@listed}/>
  </header>
  if @trip.status is :inside(since) {
    <p class="alert primary">
      <Icon name={icons.lock}/>
      "Marked inside at {clock_on(since, dig_clock.today)}. Nobody can take, move or cancel this crew's way out."
    </p>
  } else if @trip.status is :booked and dig_clock.now < @trip.plan.earliest_marking() {
    <p class="muted">
      "It can be marked inside from {clock_on(@trip.plan.earliest_marking(), @day)}, which locks its way out."
    </p>
  }
  <Figures plan={@trip.plan}/>
  if @trip.status is :inside(_) | :out(_, _) {
    <div class="columns"><CaverMarks listed={@listed}/><Extras trip={@trip}/></div>
  }
  <div class="columns">
    <section><h2>"Each caver's turn"</h2><TurnTable plan={@trip.plan}/></section>
    <section>
      <h2>"History"</h2>
      <ol class="list history">
        for line in @lines {
          <li>
            <div><p>{forwards(line.text)}</p><small>"{line.time} · {line.person}"</small></div>
          </li>
        }
      </ol>
    </section>
  </div>
}

view BookingButtons(listed: ListedTrip) {
  live decision = calls.deciding_on(listed.version())

  <button
    class="ghost"
    on.click={
      is_sure = await dialog.confirm(
        "Cancel {listed.trip.name}?",
        detail: "Its way in and its way out will both be free for other crews.",
        accept: "Cancel the trip",
        decline: "Keep it",
        is_destructive: true,
      )
      if is_sure { await Server.booking.cancel(@decision.seen) }
    }
  >
    "Cancel trip"
  </button>
  <a class="button" href="/trips/{listed.id}/change">"Change"</a>
}

view CaverMarks(listed: ListedTrip) {
  <section>
    <h2>"Who is out"</h2>
    <ul class="list caver-marks">
      for member in listed.trip.plan.crew {
        <li>
          <div>
            {member.name}
            <small>
              if listed.trip.out_at(member.id) is some(minute) {
                "Out at {clock_on(minute, day_of(listed.trip.plan.entry_at))}"
              } else {
                "Still inside"
              }
            </small>
          </div>
          <UndoCaverButton listed={listed} member={member}/>
        </li>
      }
    </ul>
  </section>
}

view Extras(trip: Trip) {
  live held = trip.held_extras()

  if @held.is_empty() { return }
  <section>
    <h2>"Extra ways out"</h2>
    <ul class="list extras">
      for extra in @held key extra.start {
        <li>
          <div>
            <strong class="number">{extra.crossing().times()}</strong>
            <small>"{names(extra.crew)} · {day_text(day_of(extra.start))}"</small>
          </div>
        </li>
      }
    </ul>
  </section>
}

view Figures(plan: Plan) {
  <dl class="stats">
    <div><dt>"Way in"</dt><dd>{plan.entry().times()}</dd></div>
    <div><dt>"Way out"</dt><dd>{plan.exit().times()}</dd></div>
    <div><dt>"Each crossing"</dt><dd>{length_text(trips.crossing_minutes(plan.crew))}</dd></div>
    <div>
      <dt>"Planned stay"</dt>
      <dd>{length_text(plan.stay())}</dd>
      <dd>"of {length_text(plan.longest_stay)} allowed"</dd>
    </div>
  </dl>
}

data CaverTurns { name: Text, way_in: Text, way_out: Text }

CaverTurns is fields.Fields

fn caver_turns(plan: Plan) -> List<CaverTurns> {
  var rows = List<CaverTurns>(), waited = 0
  for member in plan.crew {
    (goes_in, comes_out) = (plan.entry_at + waited, plan.exit_at + waited)
    rows.push(CaverTurns {
      name: member.name,
      way_in: "{clock(goes_in)}–{clock(goes_in + member.pace)}",
      way_out: "{clock(comes_out)}–{clock(comes_out + member.pace)}",
    })

    waited += member.pace
  }

  rows
}

view TurnTable(plan: Plan) {
  live columns = [
    data_table.column("name", "Caver", sortable: false, cell_class: "wrap"),
    data_table.column("way_in", "Goes in", sortable: false),
    data_table.column("way_out", "Comes out", sortable: false),
  ]
  live table = data_table.table(caver_turns(plan), row => row.name, @columns, is_paged: false)

  <data_table.Table table={@table} label="Each caver's turn" cards={false}/>
}
