// Finds the times nearest to those that a leader wanted, among the gaps that other trips leave.
import ../share/passage { Direction }
import ../share/site_time { Minute }
import ../share/trips { Member, Plan, Trip }

// How far a way in may be moved, in minutes.
pub const reach = 12 * 60

// Returns the plan that fits with the least `distance`, and starts no sooner than `earliest`.
pub fn nearest(wanted: Plan, others: [Trip], earliest: Minute, within: Int = reach) -> Plan? {
  minutes = trips.crossing_minutes(wanted.crew)
  (first, last) = (max(earliest, wanted.entry_at - within), wanted.entry_at + within)
  entries = free_starts(others, :inward, wanted.crew, first, min(last, site_time.end_of_calendar))
  exits = free_starts(others, :outward, wanted.crew, first, last + wanted.longest_stay)
  with_same_cavers = others.filter(other => wanted.crew.any(it => other.plan.has_caver(it.id)))

  var best: Plan? = none, least = Int.max_value()
  for entry_at in entries.sorted_by(it => (it - wanted.entry_at).abs()) {
    if (entry_at - wanted.entry_at).abs() >= least { break }
    out_by = min(entry_at + wanted.longest_stay, next_needed(with_same_cavers, entry_at))
    possible = exits.filter(it => entry_at + minutes <= it <= out_by - minutes)
    exit_at = possible.min_by(it => distance(wanted, entry_at, it)) else continue
    if distance(wanted, entry_at, exit_at) < least {
      least = distance(wanted, entry_at, exit_at)
      best = Plan { ..wanted, entry_at, exit_at }
    }
  }

  best
}

// A crew would sooner start at another time than lose time at the dig, so that counts double.
fn distance(wanted: Plan, entry_at: Minute, exit_at: Minute) -> Int {
  shift = entry_at - wanted.entry_at
  shift.abs() + 2 * (exit_at - wanted.exit_at - shift).abs()
}

fn free_starts(
  others: [Trip],
  direction: Direction,
  crew: [Member],
  first: Minute,
  last: Minute,
) -> List<Minute> {
  held = others.flat_map(other => other.held_crossings())
  var starts = List<Minute>()
  for start in first..=last {
    crossing = trips.crossing_of(crew, direction, start)
    if held.all(it => passage.conflict(crossing, it) is none) { starts.push(start) }
  }

  starts
}

// The first minute from `from` on in which one of these trips needs its cavers.
fn next_needed(others: [Trip], from: Minute) -> Minute {
  ahead = others.filter(other => max(from, other.plan.entry_at) < other.ends_at())
  ahead.map(other => max(from, other.plan.entry_at)).min() else Int.max_value()
}
