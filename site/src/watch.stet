// What whoever keeps watch at the entrance needs to know right now.
import icons { Icon }
import ../../share/site_time {
  Minute, clock, clock_on, day_of, day_text, length_text, minutes_per_day,
}
import ../../share/traffic { ListedTrip }
import ../../share/trips { Trip, names }
import ../../src/timetable { Watch }
import ./dig_clock

// This is on every screen, since nothing else in the app matters as much.
pub view Alerts(watch: Watch) {
  <OverdueAlerts inside={watch.inside}/>
  <MissedAlerts inside={watch.inside}/>
  <UnaccountedWarnings unmarked={watch.unmarked}/>
}

view OverdueAlerts(inside: List<ListedTrip>) {
  for listed in inside if listed.trip.is_overdue(dig_clock.now) {
    due = listed.trip.plan.exit().end
    how_long = if dig_clock.now == due { "now" } else { length_text(dig_clock.now - due) }
    <div class="alert danger overdue-alert" role="alert">
      <Icon name={icons.siren}/>
      <p>
        <a href="/trips/{listed.id}">
          <strong>"{listed.trip.shown_name()} is {how_long} overdue."</strong>
        </a>
        " {names(listed.trip.cavers_inside())} should have been out by {clock_on(due, dig_clock.today)}."
        <LaterWaysOut trip={listed.trip}/>
      </p>
    </div>
  }
}

// Without the <bdi>, a name in a right-to-left script would swap the two times that follow it.
view LaterWaysOut(trip: Trip) {
  for extra in trip.held_extras() key extra.start {
    awaited = extra.crew.filter(it => trip.has_inside(it.id))
    if extra.start > trip.plan.exit_at and not awaited.is_empty() {
      " Extra way out for "
      <bdi>{names(awaited)}</bdi>
      ": {extra.crossing().times_on(dig_clock.today)}."
    }
  }
}

view MissedAlerts(inside: List<ListedTrip>) {
  for listed in inside {
    for i, (crossing, who) in listed.trip.missed_extras(dig_clock.now) key i {
      <div class="alert danger missed-alert" role="alert">
        <Icon name={icons.triangle_alert}/>
        <p>
          <a href="/trips/{listed.id}"><strong>"{names(who)} missed an extra way out."</strong></a>
          " Still inside with {listed.trip.shown_name()}, and should have come out at {crossing.times_on(dig_clock.today)}."
        </p>
      </div>
    }
  }
}

// The latest comes first, so that it isn't lost under old trips that nobody has settled.
view UnaccountedWarnings(unmarked: List<ListedTrip>) {
  for listed in unmarked.reversed() if listed.trip.is_unaccounted_for(dig_clock.now) {
    due = listed.trip.plan.exit().end
    on_day = if day_of(due) == dig_clock.today { "" } else { " on {day_text(day_of(due))}" }
    <div class="alert warning unaccounted-warning" role="alert">
      <Icon name={icons.circle_question_mark}/>
      <p>
        <a href="/trips/{listed.id}">
          <strong>"{listed.trip.shown_name()} is unaccounted for."</strong>
        </a>
        " {listed.trip.plan.names()} should have been out by {clock(due)}{on_day}, but nobody marked them inside."
      </p>
    </div>
  }
}

pub view RightNow(watch: Watch) {
  live ahead = traffic.turns(watch.near, dig_clock.now, dig_clock.now + minutes_per_day)
  live current = @ahead.filter(turn => turn.crossing.blocks(dig_clock.now))
  live crews = @current.map(turn => turn.who()).join(", then ")
  live next = @ahead.first_where(turn => turn.crossing.start > dig_clock.now)

  <dl class="stats right-now">
    <div id="squeeze-now">
      <dt>"The squeeze now"</dt>
      if why_keep_clear(watch.inside, dig_clock.now) is some(reason) {
        <dd class="danger">"Keep clear"</dd>
        <dd>{reason}</dd>
        if @current.last() is some(last) {
          <dd>
            "{last.crossing.direction.title} by the timetable: {@crews}, until {clock(last.crossing.end)}"
          </dd>
        }
      } else if @current.last() is some(last) {
        <dd class="{last.crossing.direction.name}">{last.crossing.direction.title}</dd>
        <dd>"{@crews}, until {clock(last.crossing.end)}"</dd>
      } else {
        <dd>"Free"</dd>
        <dd>"Nobody has reserved it"</dd>
      }
    </div>
    <div id="next-crossing">
      <dt>"Next crossing"</dt>
      if @next is some(turn) {
        <dd>{clock_on(turn.crossing.start, dig_clock.today)}</dd>
        <dd>
          "{turn.who()} {turn.crossing.direction.verb}, {length_text(turn.crossing.start - dig_clock.now)} from now"
        </dd>
      } else {
        <dd>"None"</dd>
        <dd>"in the next 24 hours"</dd>
      }
    </div>
    <RollCall inside={watch.inside}/>
  </dl>
}

fn why_keep_clear(inside: [ListedTrip], now: Minute) -> Text? {
  if inside.any(it => it.trip.is_overdue(now)) { return "An overdue crew may be coming out" }
  if inside.all(it => it.trip.missed_extras(now).is_empty()) { return none }
  "Someone who missed an extra way out may be in it"
}

view RollCall(inside: List<ListedTrip>) {
  live cavers = inside.flat_map(listed => listed.trip.cavers_inside())

  <div id="roll-call">
    <dt>"Marked inside"</dt>
    if inside.is_empty() {
      <dd>"Nobody"</dd>
    } else {
      <dd>{@cavers.size.with_noun("person", "people")}</dd>
      <dd>{names(@cavers)}</dd>
      for listed in inside {
        for i, (crossing, who) in listed.trip.missed_extras(dig_clock.now) key i {
          <dd class="warning missed">
            "{names(who)} missed the extra way out at {crossing.times_on(dig_clock.today)}."
          </dd>
        }
      }
    }
  </div>
}
