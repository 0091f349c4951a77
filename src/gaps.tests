import ../share/clashes
import ../share/trips { trip_for }

type Start = Int where 0 <= it <= 60
type Wait = Int where 0 <= it <= 20
type Crew = ann | bo | both | others

fn small_trip(crew: Crew, entry_at: Start, wait: Wait) -> Trip {
  ids = match crew {
    :ann => "a"
    :bo => "b"
    :both => "a b"
    :others => "c d"
  }

  var trip = trip_for(ids.words().list(), entry_at, entry_at + 10 + wait)
  trip.plan.longest_stay = 40
  trip
}

fn fits(plan: Plan, others: [Trip]) -> Bool {
  others.all(other => clashes.between(Trip { name: "New", plan }, other) is none)
}

test "the plan that's offered is as near as the nearest that trying every minute finds" (
  ours: (Crew, Start, Wait),
  theirs: List<(Crew, Start, Wait)>,
  earliest: Start,
) {
  wanted = small_trip(ours.0, ours.1, ours.2).plan
  others = theirs.map(it => small_trip(it.0, it.1, it.2))
  minutes = trips.crossing_minutes(wanted.crew)
  var distances = List<Int>()
  for entry_at in max(Int(earliest), wanted.entry_at - 30)..=wanted.entry_at + 30 {
    for exit_at in entry_at + minutes..=entry_at + 40 - minutes {
      if fits(Plan { ..wanted, entry_at, exit_at }, others) {
        distances.push(distance(wanted, entry_at, exit_at))
      }
    }
  }

  found = nearest(wanted, others, earliest, within: 30)
  expect found.map(plan => distance(wanted, plan.entry_at, plan.exit_at)) == distances.min()
  if found is some(plan) { expect fits(plan, others) and plan.entry_at >= earliest }
}
