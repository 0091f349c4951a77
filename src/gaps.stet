// Finds the times nearest to those that a leader wanted, among the gaps that other trips leave.
import ../share/passage { Direction }
import ../share/site_time { Minute }
import ../share/trips { Member, Plan, Trip }

// How far a way in may be moved, in minutes.
pub const reach = 12 * 60

// Returns the plan that fits with the least `distance`, and starts no sooner than `earliest`.
pub fn nearest(wanted: Plan, others: [Trip], earliest: Minute, within: Int = reach) -> Plan? {
  minutes = trips.crossing_minutes(wanted.crew)
  (first, last) = (max(earliest, wanted.entry_at - within), wanted.entry_at + within)
  entries = free_starts(others, :inward, wanted.crew, first, min(last, site_time.end_of_calendar))
  exits = free_starts(others, :outward, wanted.crew, first, last + wanted.longest_stay)
  busy = others.flat_map(other => times_needed(other, wanted.crew))

  var best: Plan? = none, least = Int.max_value()
  for entry_at in entries.sorted_by(it => (it - wanted.entry_at).abs()) {
    if (entry_at - wanted.entry_at).abs() >= least { break }
    out_by = min(entry_at + wanted.longest_stay, next_needed(busy, entry_at))
    possible = exits.filter(it => entry_at + minutes <= it <= out_by - minutes)
    exit_at = possible.min_by(it => distance(wanted, entry_at, it)) else continue
    if distance(wanted, entry_at, exit_at) < least {
      least = distance(wanted, entry_at, exit_at)
      best = Plan { ..wanted, entry_at, exit_at }
    }
  }

  best
}

// A crew would sooner start at another time than lose time at the dig, so that counts double.
fn distance(wanted: Plan, entry_at: Minute, exit_at: Minute) -> Int {
  shift = entry_at - wanted.entry_at
  shift.abs() + 2 * (exit_at - wanted.exit_at - shift).abs()
}

// The minutes in this range at which the crew could start through, as far as these trips go.
pub fn free_starts(
  others: [Trip],
  direction: Direction,
  crew: [Member],
  first: Minute,
  last: Minute,
) -> List<Minute> {
  held = others.flat_map(other => other.held_crossings())
  var starts = List<Minute>()
  for start in first..=last {
    crossing = trips.crossing_of(crew, direction, start)
    if held.all(it => passage.conflict(crossing, it) is none) { starts.push(start) }
  }

  starts
}

// From when until when this trip needs each of these cavers who is on it.
fn times_needed(trip: Trip, crew: [Member]) -> List<(Minute, Minute)> {
  crew
    .filter(it => trip.plan.has_caver(it.id))
    .map(it => (trip.plan.entry_at, trip.frees_at(it.id)))
}

// The first minute from `from` on that's within one of these times.
fn next_needed(busy: [(Minute, Minute)], from: Minute) -> Minute {
  ahead = busy.filter(((start, end)) => max(from, start) < end)
  ahead.map(((start, _)) => max(from, start)).min() else Int.max_value()
}
