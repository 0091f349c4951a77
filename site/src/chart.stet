// Where things go in the drawing of a day's traffic.
import time { Date }
import ../../share/site_time { Minute, minutes_per_day }

pub data Span { from: Minute, to: Minute }

const least_hours = 8

// The whole hours to draw. They cover these trips with a little room, but stay within the day.
pub fn window(day: Date, trips: [Span]) -> Span {
  midnight = site_time.start_of(day)
  earliest = trips.map(trip => trip.from - midnight - 15).min() else (8 * 60)
  latest = trips.map(trip => trip.to - midnight + 15).max() else 0
  first_hour = earliest.floor_div(60).clamp(0, 24 - least_hours)
  last_hour = latest.ceil_div(60).clamp(first_hour + least_hours, 24)
  Span { from: midnight + first_hour * 60, to: midnight + last_hour * 60 }
}

// How far along the window a minute is, as a percentage. One that's outside goes on the edge.
pub fn Span.place(self, minute: Minute) -> F64 {
  F64(minute.clamp(@from, @to) - @from) * 100.0 / F64(@to - @from)
}

pub fn Span.width(self, from: Minute, to: Minute) -> F64 { @place(to) - @place(from) }

pub fn Span.middle(self, from: Minute, to: Minute) -> F64 { (@place(from) + @place(to)) / 2.0 }

// Gives each trip the highest lane in which it doesn't touch another.
pub fn lanes(trips: [Span]) -> List<Int> {
  var chosen = List<Int>()
  for trip in trips {
    var taken = Set<Int>()
    for i, other_lane in chosen {
      if trips[i].from <= trip.to and trip.from <= trips[i].to { taken.add(other_lane) }
    }

    var lane = 0
    while taken.has(lane) { lane += 1 }
    chosen.push(lane)
  }

  chosen
}

// A bar to draw, and how many characters its label has.
pub data Labeled { span: Span, characters: Int }

pub type Side = within | after | before

// `room` is the label's width, as a percentage of the window.
pub data Placing { lane: Int, side: Side, room: F64 }

// Places bars and their labels in a plot that's at least this many characters wide. A label that's
// too long for its bar goes beside it, and the lane is kept clear for it.
pub fn arrange(window: Span, bars: [Labeled], characters: Int) -> List<Placing> {
  labels = bars.map(bar => label_for(window, bar, characters))
  chosen = lanes(labels.map(it => it.taken))
  List.filled_by(bars.size, i => Placing {
    lane: chosen[i],
    side: labels[i].side,
    room: F64(labels[i].minutes) * 100.0 / F64(window.to - window.from),
  })
}

// `taken` covers the bar and its label.
data Label { side: Side, minutes: Int, taken: Span }

// If no side has room for one line, the label wraps on the side that has most.
fn label_for(window: Span, bar: Labeled, characters: Int) -> Label {
  from = bar.span.from.clamp(window.from, window.to)
  to = bar.span.to.clamp(window.from, window.to)
  needed = ((bar.characters + 2) * (window.to - window.from)).ceil_div(characters)
  (after, before) = (min(needed, window.to - to), min(needed, from - window.from))
  if to - from >= max(after, before) {
    Label { side: :within, minutes: to - from, taken: Span { from, to } }
  } else if after >= before {
    Label { side: :after, minutes: after, taken: Span { from, to: to + after } }
  } else {
    Label { side: :before, minutes: before, taken: Span { from: from - before, to } }
  }
}
