// A trip is one crew's way in and way out. They're one value, so neither exists without the other.
import ./cavers { Name, Pace }
import ./naming { forwards }
import ./passage { Crossing, Direction }
import ./site_time { Minute, minutes_per_day }

pub type Task = Text where it.char_count() <= 200, "Keep the task to 200 characters."

// The longest that a crew may be underground, in minutes.
pub type Stay = Int where 10 <= it <= minutes_per_day, "Enter from 10 to 1,440 minutes."

// A trip keeps each caver's name and pace, so that it still makes sense once the roster has
// changed.
pub data Member { key id: Text, name: Name, pace: Pace }

pub fn names(crew: [Member]) -> Text { crew.map(member => forwards(member.name)).join(", ") }
pub fn ids_of(crew: [Member]) -> List<Text> { crew.map(member => copy member.id) }
pub fn has_caver(crew: [Member], id: Str) -> Bool { crew.any(member => member.id == id) }

// A crew goes through one person at a time.
pub fn crossing_minutes(crew: [Member]) -> Int { crew.sum(member => Int(member.pace)) }

pub fn crossing_of(crew: [Member], direction: Direction, start: Minute) -> Crossing {
  require crossing_minutes(crew) > 0

  end = start + crossing_minutes(crew)
  (first, last) = (crew[0], crew[crew.size - 1])
  Crossing { direction, start, first_through: start + first.pace, last_start: end - last.pace, end }
}

// The stay runs from the first person going in to the last person coming out.
pub data Plan { crew: List<Member>, entry_at: Minute, exit_at: Minute, longest_stay: Stay }
  where crossing_minutes(crew) > 0
    and 0 <= entry_at <= site_time.end_of_calendar
    and entry_at + crossing_minutes(crew) <= exit_at
    and exit_at + crossing_minutes(crew) <= entry_at + longest_stay

pub fn Plan.crossing(self, direction: Direction) -> Crossing {
  claim result.direction == direction
  claim result.start == if direction is :inward { @entry_at } else { @exit_at }
  claim result.end - result.start == @crew.sum(member => Int(member.pace))

  crossing_of(@crew, direction, if direction is :inward { @entry_at } else { @exit_at })
}

pub fn Plan.entry(self) -> Crossing { @crossing(:inward) }
pub fn Plan.exit(self) -> Crossing { @crossing(:outward) }
pub fn Plan.stay(self) -> Int { @exit().end - @entry_at }
pub fn Plan.names(self) -> Text { names(@crew) }
pub fn Plan.caver_ids(self) -> List<Text> { ids_of(@crew) }
pub fn Plan.has_caver(self, id: Str) -> Bool { has_caver(@crew, id) }

// There's no signal underground, so a crew may be marked inside as it leaves the surface. That's
// never so early that it would be marked inside for more than the longest stay.
pub fn Plan.earliest_marking(self) -> Minute { max(@entry_at - 15, @exit().end - @longest_stay) }

// Everyone is in before anyone turns back, and everyone is out within the allowed stay.
pub proof fn every_entry_has_an_exit(plan: Plan) {
  claim plan.entry().end <= plan.exit().start
  claim plan.exit().end - plan.entry().start <= plan.longest_stay
}

// When the caver at this place in the crew starts through, and when they're through.
spec fn turn_of(plan: Plan, way: Direction, place: Int) -> (Int, Int) {
  start = if way is :inward { plan.entry_at } else { plan.exit_at }
  waited = plan.crew[..place].sum(member => Int(member.pace))
  (start + waited, start + waited + plan.crew[place].pace)
}

// If two crossings are allowed, each caver of the later crew starts after each caver of the earlier
// one, and is through after them.
pub proof fn no_caver_passes_another(ahead: Plan, behind: Plan, way: Direction, i: Int, j: Int) {
  claim if 0 <= i < ahead.crew.size
      and 0 <= j < behind.crew.size
      and turn_of(ahead, way, 0).0 <= turn_of(behind, way, 0).0
      and passage.conflict(ahead.crossing(way), behind.crossing(way)) is none {
    turn_of(ahead, way, i).0 < turn_of(behind, way, j).0
      and turn_of(ahead, way, i).1 < turn_of(behind, way, j).1
  }
}

// And a crew is never made to wait longer than that.
pub proof fn a_crew_may_follow_the_last_caver(ahead: Plan, behind: Plan, way: Direction) {
  claim if turn_of(ahead, way, ahead.crew.size - 1).0 < turn_of(behind, way, 0).0
      and turn_of(ahead, way, ahead.crew.size - 1).1 < turn_of(behind, way, 0).1 {
    passage.conflict(ahead.crossing(way), behind.crossing(way)) is none
  }
}

// One more person always blocks the squeeze for longer, by all of their minutes.
pub proof fn a_larger_crew_takes_longer(crew: [Member], larger: [Member], extra: Member) {
  claim if larger == crew + [extra] {
    crossing_minutes(larger) == crossing_minutes(crew) + extra.pace
  }
}

// An extra way out, for some of a crew that's inside. One that has been freed stays with its trip,
// since an undo may take it back.
pub data Extra { crew: List<Member>, start: Minute, reserved_at: Minute, is_held: Bool = true }
  where crossing_minutes(crew) > 0 and 0 <= start <= site_time.end_of_calendar

pub fn Extra.crossing(self) -> Crossing {
  claim result.direction is :outward and result.start == @start
  claim result.end - result.start == @crew.sum(member => Int(member.pace))

  crossing_of(@crew, :outward, @start)
}

pub type Status =
  | booked
  | inside(since: Minute)
  | out(since: Minute, until: Minute)
  | cancelled
  | accounted_for  // It was never marked inside, and its cavers have been seen on the surface.

// A trip is inside until its last caver is out. `out_ahead` has when each caver, by id, was marked
// out ahead of the rest. The mark that brings out the last of them is in the status.
pub data Trip {
  name: Name,  // To show it, use `shown_name`.
  task: Task = "",
  plan: Plan,
  status: Status = :booked,
  out_ahead: Map<Text, Minute> = Map(),
  extras: List<Extra> = [],  // in the order that they were reserved
}
  where (status is :inside(_) | :out(_, _) or (out_ahead.is_empty() and extras.is_empty()))
    and extras.all(it => plan.entry_at <= it.start)

// When this caver of the crew was marked out, if they have been.
pub fn Trip.out_at(self, id: Str) -> Minute? {
  // The marks and their rules both go by this.
  claim (result is none) == (@status is not :out(_, _) and not @out_ahead.has(id))
  claim if @out_ahead.has(id) {
    result == @out_ahead.get(id)
  } else if @status is :out(_, until) {
    result == until
  }

  if @out_ahead.get(id) is some(minute) { return minute }
  if @status is :out(_, until) { until } else { none }
}

pub fn Trip.has_inside(self, id: Str) -> Bool {
  claim result
    == (@status is :inside(_) and @out_at(id) is none and any one in @plan.crew { one.id == id })

  @status is :inside(_) and @plan.has_caver(id) and not @out_ahead.has(id)
}

// The crew's part of the roll call.
pub fn Trip.cavers_inside(self) -> List<Member> {
  claim result == @plan.crew.filter(it => @status is :inside(_) and @out_at(it.id) is none)

  @plan.crew.filter(it => @status is :inside(_) and not @out_ahead.has(it.id))
}

// How many a booked crossing is for. Anyone who was marked out before the way out began isn't in
// it.
pub fn Trip.headcount(self, direction: Direction) -> Int {
  if direction is :inward { return @plan.crew.size }
  @plan.crew.count(it => not (@out_at(it.id) is some(minute) and minute < @plan.exit_at))
}

// A crew that's out early gives back a crossing that hadn't begun. One that had begun still blocks
// the squeeze for its full time. One that's accounted for may have used both.
pub fn Trip.holds(self, direction: Direction) -> Bool {
  claim if @status is :booked | :inside(_) | :accounted_for { result }
  claim if @status is :cancelled { not result }
  claim if @status is :out(_, until) {
    result == (until >= if direction is :inward { @plan.entry_at } else { @plan.exit_at })
  }

  match @status {
    :booked | :inside(_) | :accounted_for => true
    :out(_, until) => @plan.crossing(direction).start <= until
    :cancelled => false
  }
}

pub fn Trip.held_extras(self) -> List<Extra> {
  @extras.filter(it => it.is_held).sorted_by(it => it.start)
}

pub fn Trip.booked_crossings(self) -> List<Crossing> {
  Direction.all.filter(way => @holds(way)).map(way => @plan.crossing(way))
}

pub fn Trip.held_crossings(self) -> List<Crossing> {
  @booked_crossings() + @held_extras().map(it => it.crossing())
}

// The ways out, booked or extra, that it holds at some time in this range.
pub fn Trip.ways_out_during(self, from: Minute, to: Minute) -> List<Crossing> {
  claim result.is_empty() == not comes_out_during(self, from, to)

  extra = @extras.filter(it => it.is_held and it.crossing().overlaps(from, to))
  var found = extra.map(it => it.crossing())
  if @holds(:outward) and @plan.exit().overlaps(from, to) { found.push(@plan.exit()) }
  found
}

pub spec fn comes_out_during(trip: Trip, from: Int, to: Int) -> Bool {
  (trip.holds(:outward) and trip.plan.exit_at < to and from < trip.plan.exit().end)
    or any extra in trip.extras {
      extra.is_held and extra.start < to and from < extra.crossing().end
    }
}

// None of its crossings ends later. An extra way out can put this days after the way in.
pub fn Trip.last_end(self) -> Minute {
  claim @plan.exit().end <= result and every extra in @extras { extra.crossing().end <= result }

  max(@plan.exit().end, @extras.map(it => it.crossing().end).max() else 0)
}

// When the last of its cavers is free for another trip, by the timetable.
pub fn Trip.ends_at(self) -> Minute {
  claim if @status is :booked | :inside(_) {
    result == @plan.exit_at + crossing_minutes(@plan.crew)
  }

  match @status {
    :booked | :inside(_) | :accounted_for => @plan.exit().end
    :out(_, until) => min(until, @plan.exit().end)
    :cancelled => @plan.entry_at
  }
}

// The same for one of them.
pub fn Trip.frees_at(self, id: Str) -> Minute {
  claim if @out_at(id) is some(minute) { result <= minute } else { result == @ends_at() }

  if @out_at(id) is some(minute) { min(minute, @plan.exit().end) } else { @ends_at() }
}

// A crew that's late may still go in, for as long as its way out is ahead of it.
pub fn Trip.can_still_go(self, now: Minute) -> Bool {
  claim result == (@status is :booked and now < @plan.exit().start)

  @status is :booked and now < @plan.exit_at
}

pub fn Trip.is_overdue(self, now: Minute) -> Bool {
  claim result
    == (@status is :inside(_) and now - @plan.exit_at >= @plan.crew.sum(member => Int(member.pace)))

  @status is :inside(_) and now >= @plan.exit().end
}

// There's no minute in which a crew that's inside is forgotten: either its way out is still being
// kept for it, or it's overdue.
pub proof fn a_crew_inside_is_awaited_or_overdue(trip: Trip, now: Minute) {
  claim if trip.status is :inside(_) and now >= trip.plan.exit_at {
    trip.plan.exit().blocks(now) != trip.is_overdue(now)
  }
}

// Each extra way out that has ended, with those of its cavers who are still inside and haven't been
// given another since it began. One that they already had doesn't count, or it would hide the miss.
pub fn Trip.missed_extras(self, now: Minute) -> List<(Crossing, List<Member>)> {
  // The roll call, the alerts, the marks and their rule all go by this.
  claim result.is_empty() == every i in 0..@extras.size { not is_missed(self, i, now) }

  var missed = List<(Crossing, List<Member>)>()
  for i, extra in @extras {
    invariant missed.is_empty() == every j in 0..i { not is_missed(self, j, now) }

    if not extra.is_held or now < extra.crossing().end { continue }
    since = @extras[i + 1..].filter(it => it.is_held and it.reserved_at >= extra.start)
    cavers = extra.crew.filter(
      it => @has_inside(it.id) and not since.any(other => has_caver(other.crew, it.id))
    )
    if not cavers.is_empty() { missed.push((extra.crossing(), cavers)) }
  }

  missed.sorted_by(it => it.0.start)
}

spec fn is_missed(trip: Trip, place: Int, now: Minute) -> Bool {
  extra = trip.extras[place]
  extra.is_held and now - extra.start >= crossing_minutes(extra.crew) and any one in extra.crew {
    trip.has_inside(one.id) and every later in trip.extras[place + 1..] {
      not (later.is_held and later.reserved_at >= extra.start and has_caver(later.crew, one.id))
    }
  }
}

// A crew that nobody marked inside may have gone in all the same.
pub fn Trip.is_unaccounted_for(self, now: Minute) -> Bool {
  claim result
    == (@status is :booked and now - @plan.exit_at >= @plan.crew.sum(member => Int(member.pace)))

  @status is :booked and now >= @plan.exit().end
}

// Marking a caver out can be undone for a day.
pub fn Trip.can_undo_mark_out(self, id: Str, now: Minute) -> Bool {
  claim result == (@plan.has_caver(id) and @out_at(id) is some(minute) and now - minute <= 24 * 60)

  @plan.has_caver(id) and @out_at(id) is some(minute) and now - minutes_per_day <= minute
}

// The cavers whose mark brought the trip out.
pub fn Trip.last_out(self) -> List<Member> {
  @plan.crew.filter(it => @status is :out(_, _) and not @out_ahead.has(it.id))
}

// Use this where people read the crew's name, since a saved one may turn the rest of a sentence
// around. `name` is the text as it was typed, which is for a form or a comparison, though refusals
// and some headings still quote it.
pub fn Trip.shown_name(self) -> Text { forwards(@name) }

// A crew keeps its name from day to day, so use this where the day isn't plain, as in the logbook.
pub fn Trip.shown_name_and_day(self) -> Text {
  "{@shown_name()} on {site_time.day_text(site_time.day_of(@plan.entry_at))}"
}
