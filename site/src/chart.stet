// Where things go in the drawing of a day's traffic.
import time { Date }
import ../../share/site_time { Minute, minutes_per_day }

pub data Span { from: Minute, to: Minute }

const least_hours = 8

// The whole hours to draw. They cover these trips with a little room, but stay within the day.
pub fn window(day: Date, trips: [Span]) -> Span {
  midnight = site_time.start_of(day)
  earliest = trips.map(trip => trip.from - midnight - 15).min() else (8 * 60)
  latest = trips.map(trip => trip.to - midnight + 15).max() else 0
  first_hour = earliest.floor_div(60).clamp(0, 24 - least_hours)
  last_hour = latest.ceil_div(60).clamp(first_hour + least_hours, 24)
  Span { from: midnight + first_hour * 60, to: midnight + last_hour * 60 }
}

// How far along the window a minute is, as a percentage. One that's outside goes on the edge.
pub fn Span.place(self, minute: Minute) -> F64 {
  F64(minute.clamp(@from, @to) - @from) * 100.0 / F64(@to - @from)
}

pub fn Span.width(self, from: Minute, to: Minute) -> F64 { @place(to) - @place(from) }

// Gives each trip the highest lane in which it doesn't touch another.
pub fn lanes(trips: [Span]) -> List<Int> {
  var chosen = List<Int>()
  for trip in trips {
    var taken = Set<Int>()
    for i, other_lane in chosen {
      if trips[i].from <= trip.to and trip.from <= trips[i].to { taken.add(other_lane) }
    }

    var lane = 0
    while taken.has(lane) { lane += 1 }
    chosen.push(lane)
  }

  chosen
}
