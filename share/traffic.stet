// What a set of trips amounts to: the order of their crossings, and how long the squeeze is
// blocked.
import time { Date }
import ./passage { Crossing, Direction }
import ./site_time { Minute, minutes_per_day }
import ./trips { Trip }

// A trip as the page gets it.
pub data ListedTrip { key id: Text, revision: Int, trip: Trip, leader: Text, may_manage: Bool }

// What a decision about a trip is made on.
pub data Version { id: Text, revision: Int }

pub fn ListedTrip.version(self) -> Version { Version { id: @id, revision: @revision } }

// One crew's turn through the squeeze.
pub data Turn { trip_id: Text, trip: Trip, crossing: Crossing }

// The turns that block the squeeze at some time in this range, earliest first.
pub fn turns(trips: [ListedTrip], from: Minute, to: Minute) -> List<Turn> {
  var found = List<Turn>()
  for listed in trips {
    for crossing in listed.trip.held_crossings() {
      if crossing.start < to and from < crossing.end {
        found.push(Turn { trip_id: listed.id, trip: listed.trip, crossing })
      }
    }
  }

  found.sorted_by(turn => turn.crossing.start)
}

pub fn turns_on(trips: [ListedTrip], day: Date) -> List<Turn> {
  midnight = site_time.start_of(day)
  turns(trips, midnight, midnight + minutes_per_day)
}

// A minute in which one crew follows another counts once.
pub fn blocked_minutes(turns: [Turn], day: Date) -> Int {
  midnight = site_time.start_of(day)
  var total = 0
  for minute in midnight..midnight + minutes_per_day {
    if turns.any(turn => turn.crossing.blocks(minute)) { total += 1 }
  }

  total
}
