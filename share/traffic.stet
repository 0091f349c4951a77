// What a set of trips amounts to: the order of their crossings, and how long the squeeze is
// blocked.
import time { Date }
import ./passage { Crossing, Direction }
import ./site_time { Minute, minutes_per_day }
import ./trips { Trip, names }

// A trip as the page gets it.
pub data ListedTrip { key id: Text, revision: Int, trip: Trip, leader: Text, may_manage: Bool }

// What a decision to cancel a trip is made on.
pub data Version { id: Text, revision: Int }

pub fn ListedTrip.version(self) -> Version { Version { id: @id, revision: @revision } }

// One crew's turn through the squeeze. If it's an extra way out, `extra_for` names its cavers.
pub data Turn { trip_id: Text, trip: Trip, crossing: Crossing, extra_for: Text? }

pub fn Turn.who(self) -> Text {
  if @extra_for is some(cavers) {
    "{@trip.shown_name()} (extra for {cavers})"
  } else {
    @trip.shown_name()
  }
}

// The turns that block the squeeze at some time in this range, earliest first.
pub fn turns(trips: [ListedTrip], from: Minute, to: Minute) -> List<Turn> {
  var found = List<Turn>()
  for listed in trips {
    var held: List<(Crossing, Text?)> = listed.trip.booked_crossings().map(it => (it, none))
    for extra in listed.trip.held_extras() { held.push((extra.crossing(), names(extra.crew))) }
    for (crossing, extra_for) in held {
      if crossing.overlaps(from, to) {
        found.push(Turn { trip_id: listed.id, trip: listed.trip, crossing, extra_for })
      }
    }
  }

  found.sorted_by(turn => turn.crossing.start)
}

pub fn turns_on(trips: [ListedTrip], day: Date) -> List<Turn> {
  midnight = site_time.start_of(day)
  turns(trips, midnight, midnight + minutes_per_day)
}

// A minute in which one crew follows another counts once.
pub fn blocked_minutes(turns: [Turn], day: Date) -> Int {
  midnight = site_time.start_of(day)
  var total = 0
  for minute in midnight..midnight + minutes_per_day {
    if turns.any(turn => turn.crossing.blocks(minute)) { total += 1 }
  }

  total
}
