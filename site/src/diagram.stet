// A day's traffic, drawn as a section through the cave with time running to the right. Each trip
// goes down through the squeeze, along the chamber and up again.
import icons { Icon }
import time { Date }
import ../../share/passage { Direction }
import ../../share/site_time { clock, length_text }
import ../../share/traffic { ListedTrip }
import ../../share/trips { Trip }
import ./chart { Span }
import ./dig_clock

// `proposed` is a trip that hasn't been saved, which is drawn among the others.
pub view Diagram(day: Date, trips: List<ListedTrip>, proposed: Trip? = none) {
  live spans = {
    var all = trips.map(listed => span_of(listed.trip))
    if proposed is some(trip) { all.push(span_of(trip)) }
    all
  }

  live window = chart.window(day, @spans)
  live lanes = chart.lanes(@spans)

  <figure>
    <div
      class="cave"
      role="group"
      aria-label="The day's traffic"
      style.--lanes={max(2, (@lanes.max() else 0) + 1)}
    >
      <div class="strata"><span>"Surface"</span><span>"Squeeze"</span><span>"Chamber"</span></div>
      <div class="plot">
        <Hours window={@window}/>
        for i, listed in trips {
          <a href="/trips/{listed.id}" aria-label={summary(listed.trip)}>
            <Route trip={listed.trip} window={@window} lane={@lanes[i]}/>
          </a>
        }
        if proposed is some(trip) {
          <div class="proposed">
            <Route trip={trip} window={@window} lane={@lanes[trips.size]}/>
          </div>
        }
      </div>
    </div>
    <figcaption class="row muted">
      <span class="key inward"><Icon name={icons.arrow_down}/>"Going in"</span>
      <span class="key outward"><Icon name={icons.arrow_up}/>"Coming out"</span>
      <span class="lit">"Marked inside"</span>
      <span class="wide-only">"Each stripe is one person's turn."</span>
    </figcaption>
  </figure>
}

// A crew that came out early is drawn up to then, and one that's overdue is drawn up to now.
fn span_of(trip: Trip) -> Span {
  to = if trip.is_overdue(dig_clock.now) {
    dig_clock.now
  } else if trip.holds(:outward) {
    trip.plan.exit().end
  } else {
    max(trip.ends_at(), trip.plan.entry().end)
  }

  Span { from: trip.plan.entry_at, to }
}

fn summary(trip: Trip) -> Text {
  "{trip.name}: in {trip.plan.entry().times()}, out {trip.plan.exit().times()}"
}

view Hours(window: Span) {
  hours = (window.to - window.from) / 60

  for hour in 0..hours {
    minute = window.from + hour * 60
    <span
      class="hour"
      class.minor={hour % hours.ceil_div(5) != 0 or hour == hours - 1}
      style.left="{window.place(minute)}%"
    >
      {clock(minute)}
    </span>
  }
  if window.from <= dig_clock.now < window.to {
    <span class="now" style.left="{window.place(dig_clock.now)}%"><span>"now"</span></span>
  }
}

view Route(trip: Trip, window: Span, lane: Int) {
  live span = span_of(trip)

  <div
    class="route"
    class.inside={trip.status is :inside(_)}
    class.overdue={trip.is_overdue(dig_clock.now)}
    class.done={trip.status is :out(_, _) | :accounted_for}
    style.--lane={lane}
  >
    for direction in Direction.all if trip.holds(direction) {
      <Block trip={trip} direction={direction} window={window}/>
    }
    <div
      class="stay"
      data-tip={summary(trip)}
      style.left="{window.place(@span.from)}%"
      style.width="{window.width(@span.from, @span.to)}%"
    >
      <strong>{trip.name}</strong>
      <span class="headcount">" · {trip.plan.crew.size.with_noun("caver", "cavers")}"</span>
    </div>
  </div>
}

view Block(trip: Trip, direction: Direction, window: Span) {
  live crossing = trip.plan.crossing(direction)

  if @crossing.end <= window.from or @crossing.start >= window.to { return }
  <div
    class="crossing {direction.name}"
    style.left="{window.place(@crossing.start)}%"
    style.width="{window.width(@crossing.start, @crossing.end)}%"
  >
    <span class="pointer">
      <Icon name={if direction is :inward { icons.arrow_down } else { icons.arrow_up }}/>
    </span>
    <div class="people" data-tip="{trip.name} {direction.verb}, {@crossing.times()}">
      for member in trip.plan.crew { <span style.flex-grow={member.pace}></span> }
    </div>
  </div>
}
