// What a mark or an undo is decided on. A screen may have been open for hours, so each has all that
// the person went by, and nothing else of the trip.
import ./site_time { Minute }
import ./trips { Status, Trip, ids_of, names }

// What someone is asked before they mark a crew inside or out, or account for it. The cavers are
// those who haven't been marked out, and each crossing is its start and its end.
pub data Question {
  id: Text,
  crew_name: Text,
  status: Status,
  caver_ids: List<Text>,
  caver_names: Text,
  way_in: (Minute, Minute),
  way_out: (Minute, Minute),
}

pub fn Question.new(id: Str, trip: Trip) -> Question {
  cavers = trip.plan.crew.filter(it => trip.out_at(it.id) is none)
  Question {
    id,
    crew_name: trip.shown_name(),
    status: trip.status,
    caver_ids: ids_of(cavers),
    caver_names: names(cavers),
    way_in: (trip.plan.entry_at, trip.plan.entry().end),
    way_out: (trip.plan.exit_at, trip.plan.exit().end),
  }
}

// When each of the cavers in an undo was marked out.
pub data MarksOut { id: Text, out_at: List<(Text, Minute?)> }

pub fn MarksOut.new(id: Str, trip: Trip, caver_ids: [Text]) -> MarksOut {
  MarksOut { id, out_at: caver_ids.map(it => (copy it, trip.out_at(it))) }
}
