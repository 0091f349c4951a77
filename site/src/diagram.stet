// A day's traffic, drawn as a section through the cave with time running to the right. Each trip
// goes down through the squeeze, along the chamber and up again.
import icons { Icon }
import time { Date }
import ../../share/passage { Crossing }
import ../../share/site_time { clock, minutes_per_day }
import ../../share/traffic { ListedTrip }
import ../../share/trips { Extra, Member, Trip, names }
import ./chart { Labeled, Placing, Span }
import ./dig_clock

// A trip's stay, or one of its extra ways out. A trip that hasn't been saved has no id.
data Bar { trip_id: Text?, trip: Trip, extra: Extra?, span: Span }

// The labels are arranged twice, and the style sheet picks by the drawing's width. These are the
// fewest characters that fit across the plot in each case.
const narrow_characters = 36
const wide_characters = 96

// `proposed` is a trip that hasn't been saved, which is drawn among the others.
pub view Diagram(day: Date, trips: List<ListedTrip>, proposed: Trip? = none) {
  live bars = {
    var all = trips.flat_map(listed => bars_of(listed.id, listed.trip, day))
    if proposed is some(trip) { all.append(bars_of(none, trip, day)) }
    all
  }

  live window = chart.window(day, @bars.map(bar => bar.span))
  live narrow = chart.arrange(@window, @bars.map(bar => bar.labeled(false)), narrow_characters)
  live wide = chart.arrange(@window, @bars.map(bar => bar.labeled(true)), wide_characters)

  <figure>
    <div
      class="cave"
      role="group"
      aria-label="The day's traffic"
      style.--narrow-lanes={lane_count(@narrow)}
      style.--wide-lanes={lane_count(@wide)}
    >
      <div class="strata"><span>"Surface"</span><span>"Squeeze"</span><span>"Chamber"</span></div>
      <div class="plot">
        <Hours window={@window}/>
        for i, bar in @bars key (bar.trip_id, bar.extra?.start) {
          if bar.trip_id is some(id) {
            <a href="/trips/{id}" aria-label={bar.summary()}>
              <Route bar={bar} window={@window} narrow={@narrow[i]} wide={@wide[i]}/>
            </a>
          } else {
            <div class="proposed">
              <Route bar={bar} window={@window} narrow={@narrow[i]} wide={@wide[i]}/>
            </div>
          }
        }
      </div>
    </div>
    <figcaption class="row muted">
      <span class="key inward"><Icon name={icons.arrow_down}/>"Going in"</span>
      <span class="key outward"><Icon name={icons.arrow_up}/>"Coming out"</span>
      <span class="swatch lit">"Marked inside"</span>
      <span class="swatch red">"Overdue"</span>
      <span class="wide-only">"Each stripe is one person's turn."</span>
    </figcaption>
  </figure>
}

fn lane_count(placed: [Placing]) -> Int { max(2, (placed.map(it => it.lane).max() else 0) + 1) }

fn bars_of(trip_id: Text?, trip: Trip, day: Date) -> List<Bar> {
  var bars: List<Bar> = [Bar { trip_id, trip, extra: none, span: span_of(trip) }]
  for extra in trip.held_extras() {
    span = Span { from: extra.start, to: extra.crossing().end }
    bars.push(Bar { trip_id, trip, extra, span })
  }

  midnight = site_time.start_of(day)
  bars.filter(bar => bar.span.from < midnight + minutes_per_day and midnight < bar.span.to)
}

// A crew that came out early is drawn up to then, and one that's overdue is drawn up to now.
fn span_of(trip: Trip) -> Span {
  to = if trip.is_overdue(dig_clock.now) {
    dig_clock.now
  } else if trip.holds(:outward) {
    trip.plan.exit().end
  } else {
    max(trip.ends_at(), trip.plan.entry().end)
  }

  Span { from: trip.plan.entry_at, to }
}

fn Bar.title(self) -> Text {
  if @extra is some(extra) {
    "{@trip.shown_name()}, extra: {names(extra.crew)}"
  } else {
    @trip.shown_name()
  }
}

fn Bar.detail(self) -> Text {
  if @extra is some(extra) { return " · {extra.crossing().times()}" }
  " · {@trip.plan.crew.size.with_noun("caver", "cavers")}"
}

// A narrow drawing leaves out a crew's headcount.
fn Bar.labeled(self, is_wide: Bool) -> Labeled {
  text = if is_wide or @extra is not none { @title() + @detail() } else { @title() }
  Labeled { span: @span, characters: text.char_count() }
}

fn Bar.summary(self) -> Text {
  if @extra is some(extra) {
    return "{@trip.shown_name()}: extra way out for {names(extra.crew)}, {extra.crossing().times()}"
  }

  "{@trip.shown_name()}: in {@trip.plan.entry().times()}, out {@trip.plan.exit().times()}"
}

view Hours(window: Span) {
  hours = (window.to - window.from) / 60

  for hour in 0..hours {
    minute = window.from + hour * 60
    <span
      class="hour"
      class.minor={hour % hours.ceil_div(5) != 0 or hour == hours - 1}
      style.left="{window.place(minute)}%"
    >
      {clock(minute)}
    </span>
  }
  if window.from <= dig_clock.now < window.to {
    <span class="now" style.left="{window.place(dig_clock.now)}%"><span>"now"</span></span>
  }
}

view Route(bar: Bar, window: Span, narrow: Placing, wide: Placing) {
  live trip = bar.trip
  live is_stay = bar.extra is none

  <div
    class="route narrow-{narrow.side.name} wide-{wide.side.name}"
    class.extra={not @is_stay}
    class.inside={@is_stay and @trip.status is :inside(_)}
    class.overdue={@is_stay and @trip.is_overdue(dig_clock.now)}
    class.done={@trip.status is :out(_, _) | :accounted_for}
    style.--narrow-lane={narrow.lane}
    style.--wide-lane={wide.lane}
    style.--narrow-room={narrow.room}
    style.--wide-room={wide.room}
  >
    if bar.extra is some(extra) {
      <Block crossing={extra.crossing()} crew={extra.crew} tip={bar.summary()} window={window}/>
    } else {
      for crossing in @trip.booked_crossings() key crossing.direction {
        tip = "{@trip.shown_name()} {crossing.direction.verb}, {crossing.times()}"
        <Block crossing={crossing} crew={@trip.plan.crew} tip={tip} window={window}/>
      }
    }
    <div
      class="stay"
      data-tip={bar.summary()}
      style.left="{window.middle(bar.span.from, bar.span.to)}%"
      style.width="{window.width(bar.span.from, bar.span.to)}%"
    >
      <span class="label">
        <strong dir="ltr">{bar.title()}</strong>
        <span class.headcount={@is_stay}>{bar.detail()}</span>
      </span>
    </div>
  </div>
}

view Block(crossing: Crossing, crew: List<Member>, tip: Str, window: Span) {
  if not crossing.overlaps(window.from, window.to) { return }
  <div
    class="crossing {crossing.direction.name}"
    style.left="{window.middle(crossing.start, crossing.end)}%"
    style.width="{window.width(crossing.start, crossing.end)}%"
  >
    <span class="pointer">
      <Icon name={if crossing.direction is :inward { icons.arrow_down } else { icons.arrow_up }}/>
    </span>
    <div class="people" data-tip={tip}>
      for member in crew { <span style.flex-grow={member.pace}></span> }
    </div>
  </div>
}
