// Plays a busy morning on the server and on a plain model, and compares them after every step. The
// proofs would let the server refuse too much, or save something other than what was asked for.
// The model is written from NOTES.md, and calls none of the server's code.
import calls { Edit, Seen }
import random
import server/scenarios { kill, start, wait }
import ../share/delays { Delay, DelayMinutes }
import ../share/requests { ExtraRequest, Request, Times }
import ../share/site_time
import ../share/traffic { Version }
import ../share/trips { Status }
import ./booking
import ./dig { Dig, monday }
import ./extras
import ./logbook
import ./main { play }
import ./roster { Details }
import ./safety { Limits }
import ./timetable

type Person = lerato | pieter | officer

// The crew is a list of names.
data Wish { crew: List<Text>, entry: Int, exit: Int }

// A mark out that names nobody is for everyone inside, and such an undo is for the trip's last
// mark.
type TripStep =
  | change(Wish)
  | cancel
  | mark_inside
  | mark_out(names: List<Text>?)
  | undo(names: List<Text>?)
  | account_for
  | extra(names: List<Text>, start: Int)

type Step =
  | reserve(Wish)
  | on_trip(index: Int, step: TripStep)
  | set_limits(usual_pace: Int, stay: Int)
  | set_gus_pace(Int)
  | delay(from: Int, minutes: DelayMinutes)

// ## The model

// One crossing, and an extra way out.
data Pass { is_in: Bool = false, start: Int, paces: List<Int> }
data Spare { names: List<Text>, pass: Pass, given_at: Int, is_freed: Bool = false }

data Outing {
  leader: Person,
  wish: Wish,
  paces: List<Int> = [],
  stay: Int = 0,
  status: Status = :booked,
  out_at: Map<Text, Int> = Map(),  // by name
  last_marked: List<Text> = [],
  spares: List<Spare> = [],
  changes: Int = 0,
}

data Model {
  now: Int,
  usual_pace: Int = 5,
  gus_pace: Int = 9,
  stay: Int = 360,
  outings: List<Outing> = [],
}

fn Outing.minutes(self) -> Int { @paces.sum() }
fn Outing.end(self) -> Int { @wish.exit + @minutes() }
fn Outing.is_inside(self) -> Bool { @status is :inside(_) }

fn Outing.roll_call(self) -> List<Text> {
  @wish.crew.filter(name => @is_inside() and not @out_at.has(name))
}

fn Outing.passes(self) -> List<Pass> {
  both = [
    Pass { is_in: true, start: @wish.entry, paces: @paces },
    Pass { start: @wish.exit, paces: @paces },
  ]
  booked = both.filter(it => if @status is :out(_, until) {
    it.start <= until
  } else {
    @status != :cancelled
  })

  booked + @spares.filter(it => not it.is_freed).map(it => copy it.pass)
}

fn Outing.comes_out_at(self, minute: Int) -> Bool {
  @passes().any(it => not it.is_in and it.start <= minute < it.end())
}

// Someone who's inside had an extra way out that has ended, and has been given none since it began.
fn Outing.has_missing_caver(self, now: Int) -> Bool {
  @roll_call().any(name => {
    theirs = @spares.filter(it => not it.is_freed and it.names.has(name))
    any i in 0..theirs.size {
      theirs[i].pass.end() <= now and theirs[i + 1..].all(it => it.given_at < theirs[i].pass.start)
    }
  })
}

fn Pass.end(self) -> Int { @start + @paces.sum() }

// When each caver starts through, and when they're through.
fn Pass.turns(self) -> List<(Int, Int)> {
  List.filled_by(@paces.size, i => (@start + @paces[..i].sum(), @start + @paces[..i + 1].sum()))
}

fn Outing.needs(self, name: Str, minute: Int) -> Bool {
  if @status is :cancelled or (@out_at.get(name) is some(out) and minute >= out) { return false }
  @wish.crew.has(name) and @wish.entry <= minute < @end()
}

// Each pair is tried both ways round.
fn gets_in_the_way(a: Outing, b: Outing) -> Bool {
  for first in a.passes() {
    for second in b.passes() {
      stays_behind = first.is_in == second.is_in
        and first.turns()
          .all(ahead => second.turns().all(behind => behind.0 > ahead.0 and behind.1 > ahead.1))
      if first.start <= second.start < first.end() and not stays_behind { return true }
    }
  }

  a.wish.crew.any(name => a.needs(name, b.wish.entry) and b.needs(name, b.wish.entry))
    or a.roll_call().any(name => b.roll_call().has(name))
}

fn Model.is_safe(self) -> Bool {
  for i, a in @outings {
    if a.wish.exit - a.wish.entry < a.minutes() or a.end() - a.wish.entry > a.stay { return false }
    own = a.passes()
    for j, one in own {
      if own[..j].any(it => it.start < one.end() and one.start < it.end()) { return false }
    }

    for j, b in @outings {
      if i != j and gets_in_the_way(a, b) { return false }
    }
  }

  true
}

fn Model.may_go_in(self, person: Person, outing: Outing) -> Bool {
  entry = outing.wish.entry
  is_due = entry - 15 <= @now < outing.wish.exit and outing.end() - @now <= @stay
  must_wait =
    @outings.any(it => it.passes().any(pass => not pass.is_in and @now < pass.end() <= entry))
  is_anyone_overdue = @outings.any(it => it.is_inside() and it.end() <= @now)
  is_anyone_missing = @outings.any(it => it.has_missing_caver(@now))
  is_head_on = @now >= entry + outing.minutes() and any i in 0..outing.minutes() {
    @outings.any(it => it != outing and it.comes_out_at(@now + i))
  }

  is_due
    and not must_wait
    and (person is :officer or not (is_anyone_overdue or is_anyone_missing or is_head_on))
}

fn Outing.marked_out(self, names: [Text], since: Int, now: Int) -> Outing? {
  if names.is_empty() or not names.all(name => @roll_call().has(name)) { return none }
  var next = Outing { ..self, last_marked: names }
  for name in names { next.out_at[name] = now }
  if next.roll_call().is_empty() { next.status = :out(since, now) }
  for i, spare in @spares {
    if spare.names.all(name => next.out_at.get(name) is some(out) and out < spare.pass.start) {
      next.spares[i].is_freed = true
    }
  }

  next
}

fn Outing.put_back(self, names: [Text], since: Int, now: Int) -> Outing? {
  if names.is_empty() { return none }
  var next = Outing { ..self, status: :inside(since) }
  for name in names {
    if now - (try next.out_at.swap_remove(name)) > 24 * 60 { return none }
  }

  next
}

fn Outing.with_spare(self, person: Person, names: [Text], start: Int, now: Int) -> Outing? {
  if names.is_empty() or not names.all(name => @roll_call().has(name)) { return none }
  if start < max(now, @wish.entry + @minutes()) or start - now >= 24 * 60 { return none }
  var spare = Spare { names: [], pass: Pass { start, paces: [] }, given_at: now }
  for i, name in @wish.crew {
    if not names.has(name) { continue }
    spare.names.push(name)
    spare.pass.paces.push(@paces[i])
  }

  if person != :officer and spare.pass.end() > @wish.exit { return none }
  Outing { ..self, spares: @spares + [spare] }
}

// After an undo, each freed way out of a caver who's back is tried, and is kept if it's safe.
fn Model.take_spares_back(edit self, index: Int, was: Outing) {
  back = @outings[index].roll_call().filter(name => not was.roll_call().has(name))
  for i, spare in was.spares {
    if not spare.is_freed or not back.any(name => spare.names.has(name)) { continue }
    @outings[index].spares[i].is_freed = false
    if not @is_safe() { @outings[index].spares[i].is_freed = true }
  }
}

fn Model.stepped(self, person: Person, outing: Outing, step: TripStep) -> Outing? {
  if person != outing.leader and person != :officer { return none }
  match (step, outing.status) {
    (:change(wish), :booked) if wish.entry >= @now => Outing { ..outing, wish }
    (:cancel, :booked) => Outing { ..outing, status: :cancelled }
    (:mark_inside, :booked) if @may_go_in(person, outing) => Outing {
      ..outing,
      status: :inside(@now),
    }
    (:mark_out(names), :inside(since)) =>
      outing.marked_out(names else outing.roll_call(), since, @now)
    (:undo(none), :out(since, _)) => outing.put_back(outing.last_marked, since, @now)
    (:undo(some(names)), :inside(since) | :out(since, _)) => outing.put_back(names, since, @now)
    (:account_for, :booked) if @now >= outing.end() => Outing { ..outing, status: :accounted_for }
    (:extra(names, start), _) => outing.with_spare(person, names, start, @now)
    else => none
  }
}

// A trip keeps its length, so it can't be moved unless it has today's.
fn Model.delayed(self, from: Int, minutes: Int) -> Model? {
  midnight = (from / 1440 + 1) * 1440
  var next = copy self
  for i, outing in @outings {
    goes_in_later = from <= outing.wish.entry < midnight
    comes_out_later = goes_in_later or from <= outing.wish.exit < midnight
    if outing.status != :booked or outing.wish.entry < @now or not comes_out_later { continue }
    if outing.paces != @paces_of(outing.wish.crew) or outing.stay != @stay { return none }
    if goes_in_later { next.outings[i].wish.entry += minutes }
    next.outings[i].wish.exit += minutes
  }

  next
}

fn Model.paces_of(self, crew: [Text]) -> List<Int> {
  crew.map(name => if name == "Gus" { @gus_pace } else { @usual_pace })
}

// Returns none if the step should be refused.
fn Model.after(self, person: Person, step: Step) -> Model? {
  var next = copy self
  match step {
    :reserve(wish) if wish.entry >= @now => next.outings.push(Outing { leader: person, wish })
    :on_trip(index, trip_step) =>
      next.outings[index] = try @stepped(person, @outings[index], trip_step)
    :set_limits(usual_pace, stay) if person is :officer => next = Model { ..next, usual_pace, stay }
    :set_gus_pace(pace) if person is :officer => next.gus_pace = pace
    :delay(from, minutes) if person is :officer and from >= @now =>
      next = try @delayed(from, minutes)
    else => return none
  }

  if step is :on_trip(index, :undo(_)) { next.take_spares_back(index, @outings[index]) }
  for i in 0..next.outings.size {
    var outing = copy next.outings[i]
    if outing.status is :booked and @now < outing.wish.exit {
      outing.paces = next.paces_of(outing.wish.crew)
      outing.stay = next.stay
    }

    if @outings.get(i) != outing { outing.changes += 1 }
    next.outings[i] = outing
  }

  if next.is_safe() { next } else { none }
}

// ## The server

data Played { dig: Dig, ids: List<Text> = [] }

fn Played.caver_ids(self, names: [Text]) -> List<Text> { @dig.ids(names.join(" ")) }

fn Played.request(self, wish: Wish) -> Request {
  Request { name: "Dig", caver_ids: @caver_ids(wish.crew), times: Times(wish.entry, wish.exit) }
}

// `model` stands for what the person's screen shows.
fn Played.send(edit self, model: Model, person: Person, step: Step) {
  actor = [copy @dig.lerato, copy @dig.pieter, copy @dig.officer][Int(person)]
  match step {
    :reserve(wish) => {
      id = actor.send(Server.booking.reserve(@request(wish)))
      @ids.push(id)
    }
    :on_trip(index, trip_step) => {
      (id, outing) = (@ids[index], model.outings[index])
      match trip_step {
        :change(wish) =>
          _ = actor.send(Server.booking.change(id, Edit.of(@request(outing.wish), @request(wish))))
        :cancel =>
          actor.send(Server.booking.cancel(Seen.of(Version { id, revision: outing.changes })))
        :mark_inside => actor.mark_inside(id)
        :mark_out(none) => actor.mark_all_out(id)
        :mark_out(some(names)) => actor.mark_out(id, names.join(" "))
        :undo(none) => actor.undo_last_mark(id)
        :undo(some(names)) => actor.undo(id, names.join(" "))
        :account_for => actor.account_for(id)
        :extra(names, start) => {
          (day, time) = (site_time.day_of(start), site_time.time_of(start))
          request = ExtraRequest { caver_ids: @caver_ids(names), day, start: time }
          actor.send(Server.extras.reserve(id, request))
        }
      }
    }
    :set_limits(usual_pace, longest_stay) => {
      expect actor.limits() == Limits { usual_pace: model.usual_pace, longest_stay: model.stay }
      actor.set_limits(usual_pace: usual_pace, longest_stay: longest_stay)
    }
    :set_gus_pace(pace) => {
      was = Details { name: "Gus", own_pace: model.gus_pace }
      change = Edit.of(was, Details { ..was, own_pace: pace })
      _ = actor.send(Server.roster.change(@dig.ids("Gus")[0], change))
    }
    :delay(from, minutes) => {
      wanted = Delay { day: site_time.day_of(from), from: site_time.time_of(from), minutes }
      actor.confirm(@dig.officer.preview(wanted))
    }
  }
}

fn Played.accepts(edit self, model: Model, person: Person, step: Step) -> Bool {
  @send(model, person, step) catch refusal {
    expect refusal.kind is :invalid | :forbidden
    return false
  }

  true
}

fn Played.expect_to_show(self, model: Model) {
  watch = @dig.lerato.send(Server.timetable.watch())
  expect watch.near.size == model.outings.size
  for index, outing in model.outings {
    listed = watch.near.first_where(it => it.id == @ids[index]) else panic("a trip is missing")
    plan = listed.trip.plan
    expect plan.names() == outing.wish.crew.join(", ") and plan.longest_stay == outing.stay
    expect (plan.entry_at, plan.exit_at, plan.exit().end)
      == (outing.wish.entry, outing.wish.exit, outing.end())
    expect listed.trip.status == outing.status and listed.revision == outing.changes
    expect listed.trip.cavers_inside().map(it => Text(it.name)) == outing.roll_call()
    expect plan.crew.all(it => listed.trip.out_at(it.id) == outing.out_at.get(it.name))
    expect listed.trip.extras.map(
      it => (trips.names(it.crew), it.start, it.crossing().end, it.is_held)
    )
      == outing.spares.map(
        it => (it.names.join(", "), it.pass.start, it.pass.end(), not it.is_freed)
      )
    expect listed.may_manage == (outing.leader is :lerato)
    expect watch.inside.any(it => it.id == listed.id) == outing.is_inside()
    expect watch.unmarked.any(it => it.id == listed.id) == (outing.status is :booked)
  }
}

// ## The steps

// There are few cavers, and the times are close together, so that trips often meet.
fn draw_wish(edit rng: random.Rng, now: Int) -> Wish {
  crew = ["Ann", "Bo", "Gus", "Cy", "Bo Ann", "Cy Gus"][rng.below(6)]
  entry = now - 2 + rng.below(30)
  Wish { crew: crew.words().list().map(name => Text(name)), entry, exit: entry + 3 + rng.below(40) }
}

// It's mostly part of the crew, in any order.
fn draw_names(edit rng: random.Rng, crew: [Text]) -> List<Text> {
  var names = List<Text>()
  for name in crew {
    if rng.below(3) > 0 { names.insert(rng.below(names.size + 1), name) }
  }

  if rng.below(12) == 0 { names.push("Flo") }
  names
}

// A step is mostly about one of the latest trips, and taken by someone who may take it.
fn draw_step(edit rng: random.Rng, model: Model) -> (Person, Step) {
  (anyone, kind) = (Person.all[rng.below(3)], rng.below(22))
  if kind < 5 or model.outings.is_empty() {
    return (anyone, :reserve(draw_wish(edit rng, model.now)))
  }

  index = model.outings.size - 1 - rng.below(min(4, model.outings.size))
  names = if rng.below(3) == 0 {
    none
  } else {
    some(draw_names(edit rng, model.outings[index].wish.crew))
  }

  step: Step = match kind {
    5 => :set_limits(2 + rng.below(7), 25 + rng.below(50))
    6 => :set_gus_pace(2 + rng.below(10))
    7..=8 => :on_trip(index, :change(draw_wish(edit rng, model.now)))
    9 => :on_trip(index, :cancel)
    10..=14 => :on_trip(index, :mark_inside)
    15..=17 => :on_trip(index, :mark_out(names))
    18..=19 => :on_trip(index, :undo(names))
    else => :on_trip(index, :account_for)
  }

  rightful = if step is :on_trip(_, _) { model.outings[index].leader } else { Person.officer }
  (if rng.below(4) == 0 { anyone } else { rightful }, step)
}

// Here the steps are mostly about crews that have gone in, so that extra ways out are often freed,
// taken by others and taken back.
fn draw_step_underground(edit rng: random.Rng, model: Model) -> (Person, Step) {
  places = List.filled_by(model.outings.size, i => i)
  booked = places.filter(
    i => model.outings[i].status is :booked and model.now < model.outings[i].wish.exit
  )
  gone_in = places.filter(i => model.outings[i].status is :inside(_) | :out(_, _))
  kind = rng.below(12)
  if kind == 0 { return draw_step(edit rng, model) }
  if kind < 4 or gone_in.is_empty() {
    if rng.below(2) == 0 and booked.last() is some(index) {
      return (model.outings[index].leader, :on_trip(index, :mark_inside))
    }

    wish = draw_wish(edit rng, model.now)
    return (:lerato, :reserve(Wish { ..wish, exit: wish.exit + 40 }))
  }

  index = gone_in[rng.below(min(2, gone_in.size))]
  names = draw_names(edit rng, model.outings[index].wish.crew)
  step: TripStep = match kind {
    4..=7 => :extra(names, model.now - 2 + rng.below(90))
    8..=9 => :mark_out(names)
    else => :undo(names)
  }

  (if rng.below(3) == 0 { :officer } else { model.outings[index].leader }, :on_trip(index, step))
}

// Here the day is often delayed, mostly from the very minute of a crossing or the one after it.
fn draw_step_with_delays(edit rng: random.Rng, model: Model) -> (Person, Step) {
  kind = rng.below(4)
  if kind == 0 { return draw_step_underground(edit rng, model) }
  if kind < 3 { return draw_step(edit rng, model) }
  starts =
    model.outings.flat_map(it => it.passes()).map(it => it.start).filter(it => it > model.now)
  starts_or_now = starts + [model.now - 1, model.now]
  from = starts_or_now[rng.below(starts_or_now.size)] + rng.below(2)
  (if rng.below(8) == 0 { :lerato } else { :officer }, :delay(from, 1 + rng.below(15)))
}

fn compare(seed: u64, draw: fn(edit random.Rng, Model) -> (Person, Step), longest_pause: Int) {
  play(() => {
    var rng = random.new(seed), server = Played { dig: Dig() }
    var model = Model { now: site_time.start_of(monday) + 11 * 60 }
    for _ in 0..80 {
      (person, step) = draw(edit rng, model)
      expected = model.after(person, step)
      expect server.accepts(model, person, step) == (expected is not none)
      if expected is some(next) { model = copy next }
      server.expect_to_show(model)
      if rng.below(4) == 0 {
        minutes = 1 + rng.below(longest_pause)
        wait(1m * minutes)
        model.now += minutes
      }
    }

    kill()
    start([])
    server.expect_to_show(model)
    for index, outing in model.outings {
      expect server.dig.pieter.send(Server.logbook.of_trip(server.ids[index])).size
        == outing.changes
    }
  })
}

test "the server accepts, refuses, saves and logs just what a plain model does" (seed: u64)
    with scenarios {
  set_time_limit(5m)
  compare(seed, draw_step, 12)
}

test "the server matches the model for cavers who come out early, late or one at a time" (seed: u64)
    with scenarios {
  set_time_limit(5m)
  compare(seed, draw_step_underground, 6)
}

test "the server matches the model on a morning of delays" (seed: u64) with scenarios {
  set_time_limit(5m)
  compare(seed, draw_step_with_delays, 8)
}
