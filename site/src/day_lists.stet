// The day's trips, and its crossings in the order that they happen.
import icons { Icon }
import time { Date }
import ../../share/naming { forwards }
import ../../share/site_time { clock_on, length_text }
import ../../share/traffic { ListedTrip, Turn }
import ../../share/trips { names }
import ./dig_clock
import ./mark_buttons { MarkButton }
import ./trip_status { StatusBadge }

pub view TripRow(listed: ListedTrip, day: Date) {
  live plan = listed.trip.plan
  live already_out =
    @plan.crew.filter(it => listed.trip.status is :inside(_) and not listed.trip.has_inside(it.id))

  <li class="trip">
    <div>
      <p class="row">
        <a class="trip-name" href="/trips/{listed.id}">{listed.trip.shown_name()}</a>
        <StatusBadge trip={listed.trip}/>
      </p>
      <p class="trip-crew">{names(@plan.crew.filter(it => not @already_out.has(it)))}</p>
      if not @already_out.is_empty() {
        <p class="success trip-out">"Already out: {names(@already_out)}"</p>
      }
      <small class="trip-times">
        "{clock_on(@plan.entry_at, day)} to {clock_on(@plan.exit().end, day)} · {length_text(@plan.stay())} · led by {forwards(listed.leader)}"
      </small>
    </div>
    <MarkButton listed={listed}/>
  </li>
}

pub view TurnRow(turn: Turn) {
  live crossing = turn.crossing

  <li class="turn {@crossing.direction.name}" class.past={@crossing.end <= dig_clock.now}>
    <span class="arrow">
      if @crossing.direction is :inward {
        <Icon name={icons.arrow_down}/>
      } else {
        <Icon name={icons.arrow_up}/>
      }
    </span>
    <div>
      <strong class="number">{@crossing.times()}</strong>
      if turn.extra_for is some(cavers) {
        <small><bdi>{turn.trip.shown_name()}</bdi>", extra way out for {cavers}"</small>
      } else {
        <small>
          <bdi>{turn.trip.shown_name()}</bdi>
          ", {turn.trip.headcount(@crossing.direction)} {@crossing.direction.verb}"
        </small>
      }
    </div>
    if @crossing.blocks(dig_clock.now) { <span class="badge primary">"Now"</span> }
    <span class="muted number turn-length">{length_text(@crossing.end - @crossing.start)}</span>
  </li>
}
