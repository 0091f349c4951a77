// These tests break each rule on purpose. The mutations never do, so nothing else would notice if a
// rule were weakened or removed. Each names the rule that it expects, so that one rule can't hide
// the loss of another.

import ../share/trips { Extra, Member, Plan, Status, trip_for }

// Lerato's trip goes in at minute 200 and comes out at 300.
fn sample_state(status: Status) -> State {
  var db = State {}
  for id in ["a", "b"] { db.cavers.insert(id, Caver { name: id }) }
  put(edit db, "1", trip_for(["a"], 200, 300, status))
  db.log.insert("1", Entry { at: 100, by_id: "lerato", trip_id: "1", text: "Reserved." })
  db
}

fn put(edit db: State, id: Str, trip: Trip, leader_id: Str = "lerato") {
  db.reservations.put(id, Reservation { leader_id, trip })
}

// Who makes a change and when, and the status that Lerato's trip has before it.
data Attempt {
  user_id: Text = "olga",
  role: Role = :officer,
  now: Minute = 120,
  status: Status = :booked,
  next: Trip? = none,  // Her trip "2", if she has one.
}

// Returns the name of the first rule that refuses this edit.
fn Attempt.broken_rule(self, make_edit: fn(edit State)) -> Text? {
  var before = sample_state(@status)
  if @next is some(next) { put(edit before, "2", next) }
  moment = Moment.from_seconds((@now - minute_of(Moment.epoch())) * 60)
  var after = copy before, tx = saved_state.fake_tx(@user_id, moment, @role.rank)
  make_edit(edit after)
  saved_state.run_rules(before, after, edit tx)
  tx.broken_rule.map(rule => Text("{rule.text()}"))
}

// The same, for an edit that saves one trip as Lerato's.
fn Attempt.saving(self, trip: Trip, id: Str = "1") -> Text? {
  @broken_rule(db => put(edit db, id, trip))
}

test "only a safety officer can set someone else's name" {
  expect Attempt { user_id: "ann", role: :member }.broken_rule(db => db.names.put("ann", "Ann"))
    is none
  expect Attempt { role: :officer }.broken_rule(db => db.names.put("ann", "Ann")) is none
  expect Attempt { role: :leader }.broken_rule(db => db.names.put("ann", "Ann"))
    == "only a safety officer can set someone else's name"
}

test "only a safety officer sets the limits and keeps the roster" (role: Role) {
  rule = "only a safety officer sets the limits and keeps the roster"
  (attempt, broken) =
    (Attempt { role, status: :cancelled }, if role is :officer { none } else { some(rule) })
  expect attempt.broken_rule(db => db.cavers.put("cy", Caver { name: "Cy" })) == broken
  expect attempt.broken_rule(db => db.cavers.remove("b")) == broken
  expect attempt.broken_rule(db => { db.longest_stay = 400 }) == broken
  expect attempt.broken_rule(db => { db.usual_pace = 4 }) == broken
}

test "no caver is given another's name" {
  (attempt, id) = (Attempt { status: :cancelled }, each("b", "new"))
  expect attempt.broken_rule(db => db.cavers.put(id, Caver { name: "B\u{200b}o" })) is none
  expect attempt.broken_rule(db => db.cavers.put(id, Caver { name: each("a", "A", "\u{200e}a") }))
    == "no caver is given another's name"
}

test "the rules let an earlier release's namesakes be timed or renamed" {
  var before = sample_state(:cancelled)
  before.cavers.insert("twin", Caver { name: "\u{200e}a" })
  var after = copy before
  after.cavers.put("a", each(Caver { name: "a", own_pace: 9 }, Caver { name: "Ann" }))
  expect name_rules.new_names_are_free(before, after)
}

test "a new name or task can be read" {
  (attempt, trip) = (Attempt {}, trip_for(["a"], 200, 300))
  rule = "a new name or task can be read"
  (name, broken) = each<(Text, Text?)>(("Zoë", none), ("Zoë\u{202e}", rule), ("\u{2800}", rule))
  expect attempt.broken_rule(db => db.names.put("ann", name)) == broken
  expect attempt.broken_rule(db => db.cavers.put("b", Caver { name })) == broken
  expect attempt.saving(Trip { ..trip, name }) == broken
  expect attempt.saving(Trip { ..trip, task: "\u{2066}" }) == rule
}

test "a trip that can still go in is timed by the current limits" {
  rule = "a trip that can still go in is timed by the current limits"
  attempt = Attempt { now: each(120, 299) }
  expect attempt.broken_rule(db => { db.usual_pace = 6 }) == rule
  expect attempt.broken_rule(db => { db.longest_stay = 60 }) == rule
  expect attempt.broken_rule(db => db.cavers.put("a", Caver { name: "a", own_pace: 9 })) == rule
  expect attempt.broken_rule(db => db.cavers.remove("a")) == rule
  expect attempt.saving(trip_for(["z"], 200, 300)) == rule
  expect Attempt { now: 300 }.broken_rule(db => { db.usual_pace = 6 }) is none
}

test "only its team leader or a safety officer changes a trip" {
  rule = "only its team leader or a safety officer changes a trip"
  (later, id) = (trip_for(["a"], 400, 500), each("1", "2"))
  pieter = Attempt { user_id: "pieter", role: :leader }
  expect Attempt { user_id: "lerato", role: :leader }.saving(later, id: id) is none
  expect Attempt {}.saving(later, id: id) is none
  expect Attempt { user_id: "lerato", role: :member }.saving(later, id: id) == rule
  expect pieter.saving(later, id: id) == rule
  expect pieter.broken_rule(db => put(edit db, "1", later, "pieter")) == rule
}

test "nobody reserves a time that has passed" {
  rule = "nobody reserves a time that has passed"
  expect Attempt {}.saving(trip_for(["a"], 120, 300)) is none
  expect Attempt {}.saving(trip_for(["a"], 119, 300)) == rule
  expect Attempt {}.saving(trip_for(["b"], 119, 150), id: "2") == rule
  expect Attempt { now: 250 }.saving(trip_for(["a"], 200, 240)) == rule
}

test "once a way in has passed, nobody moves its way out without giving it a new way in" {
  (rule, later) = ("nobody reserves a time that has passed", trip_for(["a"], 200, 330))
  expect Attempt { now: 200 }.saving(later) is none
  expect Attempt { now: 250 }.saving(trip_for(["a"], 250, 330)) is none
  for now in [201, 300, 301] { expect Attempt { now }.saving(later) == rule }
  expect Attempt { user_id: "lerato", role: :leader, now: 201 }.saving(later) == rule
  for trip in [trip_for(["a"], 200, 290), trip_for(["a"], 210, 330), trip_for(["b"], 200, 330)] {
    expect Attempt { now: 250 }.saving(trip) == rule
  }
}

test "no two trips clash" {
  expect Attempt {}.saving(trip_for(["b"], 305, 400), id: "2") is none
  clashing = each(trip_for(["b"], 304, 400), trip_for(["a"], 250, 400), trip_for(["b"], 200, 400))
  expect Attempt {}.saving(clashing, id: "2") == "no two trips clash"
}

test "an earlier release's trip that passes another can be settled, but can't go in" {
  abreast = trip_for(["b"], 200, 400)
  (booked, inside) = (Attempt { now: 200, next: abreast }, Trip { ..abreast, status: :inside(200) })
  expect booked.saving(Trip { ..abreast, status: :cancelled }, id: "2") is none
  expect booked.saving(inside, id: "2") == "no two trips clash"
  expect Attempt { ..booked, now: 405 }.saving(Trip { ..abreast, status: :accounted_for }, id: "2")
    is none
  expect Attempt { now: 405, next: inside }.saving(
    Trip { ..abreast, status: :out(200, 405) },
    id: "2",
  ) is none
}

test "no row may meet another head on or share its caver, even if its crew is out" {
  next = each(trip_for(["b"], 304, 400), trip_for(["b"], 150, 196), trip_for(["a"], 250, 400))
  attempt = Attempt { now: 410, status: :inside(200), next }
  expect attempt.saving(trip_for(["a"], 200, 300, :out(200, 410)))
    == "no two trips meet head on, or need a caver at once"
}

test "nobody is inside with two crews at once, even if their times don't overlap" {
  rule = "nobody is inside with two crews at once"
  (crew, broken) = each<(Str, Text?)>(("b", none), ("b a", rule))
  next = trip_for(crew.words().list(), 400, 500)
  next_inside = Trip { ..next, status: :inside(400) }

  // Lerato's first crew is overdue as her next goes in.
  overdue = Attempt { now: 400, status: :inside(200), next }
  expect overdue.saving(next_inside, id: "2") == broken

  // Her first was marked out, and that's undone once the next has gone in.
  marked_out = Attempt { now: 410, status: :out(200, 305), next: next_inside }
  expect marked_out.saving(trip_for(["a"], 200, 300, :inside(200))) == broken
}

test "a trip isn't rewritten by the change that marks it inside" {
  attempt = Attempt { user_id: "lerato", role: each(Role.leader, :officer), now: 200 }
  inside: Status = :inside(200)
  var stretched = trip_for(["a"], 200, 300, inside)
  expect attempt.saving(stretched) is none
  crew: List<Member> = [Member { id: "a", name: "a", pace: 1 }]
  stretched.plan = Plan { crew, entry_at: 200, exit_at: 200 + 20 * 60, longest_stay: 24 * 60 }
  rewritten = each(stretched, trip_for(["a"], 200, 301, inside), trip_for(["b"], 200, 300, inside))
  expect attempt.saving(rewritten) == "a crew goes in as it was booked, timed by the current limits"
}

test "a crew doesn't go in on limits that have changed" {
  what = each("pace", "stay", "own pace", "roster")
  broken = Attempt { now: 200 }.broken_rule(db => {
    put(edit db, "1", trip_for(["a"], 200, 300, :inside(200)))
    match what {
      "pace" => db.usual_pace = 6
      "stay" => db.longest_stay = 60
      "own pace" => db.cavers.put("a", Caver { name: "a", own_pace: 9 })
      else => db.cavers.remove("a")
    }
  })

  expect broken == "a crew goes in as it was booked, timed by the current limits"
}

test "a crew that's inside keeps its exit until it's marked out" {
  rule = "a crew that's inside keeps its exit until it's out"
  inside: Status = :inside(200)
  attempt = Attempt { status: inside, now: 250 }
  expect attempt.saving(trip_for(["a"], 200, 300, :out(200, 250))) is none
  expect attempt.broken_rule(db => db.reservations.remove("1")) == rule
  tampered = each(
    trip_for(["a"], 200, 301, inside),
    trip_for(["a", "b"], 200, 300, inside),
    trip_for(["a"], 200, 301, :out(200, 250)),
    trip_for(["a"], 200, 300, :cancelled),
    trip_for(["a"], 200, 300, :booked),
  )
  expect attempt.saving(tampered) == rule
}

test "a trip that has come out keeps its cavers and its times, even if it's put back inside" {
  rule = "a trip that has come out keeps its cavers and its times"
  out: Status = :out(200, 250)
  attempt = Attempt { user_id: "lerato", role: each(Role.leader, :officer), status: out, now: 260 }
  expect attempt.saving(trip_for(["a"], 200, 300, :inside(200))) is none
  expect attempt.broken_rule(db => db.reservations.remove("1")) == rule
  expect attempt.saving(trip_for(["a"], 200, 300, :booked)) == rule
  expect attempt.saving(trip_for(["a"], 200, 300, :cancelled)) == rule
  status = each(out, :inside(200))
  expect attempt.saving(trip_for(["a"], 200, 301, status)) == rule
  expect attempt.saving(trip_for(["b"], 200, 300, status)) == rule
}

test "no trip is deleted" {
  attempt = Attempt { status: each(Status.booked, :cancelled) }
  expect attempt.broken_rule(db => db.reservations.remove("1")) == "no trip is deleted"
}

test "a trip begins as booked, is only out once it has been inside, and stays cancelled" {
  rule = "a trip is booked, and then is cancelled, is accounted for, or goes in and out"
  (attempt, cancelled) = (Attempt { now: 200 }, Attempt { now: 200, status: :cancelled })
  marked = each(Status.inside(200), :out(200, 200))
  expect attempt.saving(trip_for(["a"], 200, 300, :cancelled)) is none
  expect attempt.saving(trip_for(["a"], 200, 300, :inside(200))) is none
  expect attempt.saving(trip_for(["a"], 200, 300, :out(200, 200))) == rule
  expect attempt.saving(trip_for(["b"], 205, 400, marked), id: "2") == rule
  expect attempt.saving(trip_for(["b"], 205, 400, :cancelled), id: "2") == rule
  expect cancelled.saving(trip_for(["a"], 200, 300, marked)) == rule
  expect cancelled.saving(trip_for(["a"], 200, 300, :booked)) == rule
}

test "a crew is only marked when it may be, and with the true time" {
  (booked, inside, out) = (Status.booked, Status.inside(200), Status.out(200, 250))
  (status, now, marked, is_allowed) = each<(Status, Minute, Status, Bool)>(
    (booked, 184, :inside(184), false),
    (booked, 185, :inside(185), true),
    (booked, 299, :inside(299), true),
    (booked, 300, :inside(300), false),
    (booked, 210, :inside(200), false),
    (inside, 210, :inside(210), false),
    (inside, 9000, :out(200, 9000), true),
    (inside, 9000, :out(200, 305), false),
    (inside, 9000, :out(8900, 9000), false),
    (out, 260, :out(200, 260), false),
    (out, 260, :inside(260), false),
    (out, 250 + 1440, inside, true),
    (out, 250 + 1441, inside, false),
  )
  rule = "a crew is only marked when it may be, and with the true time"
  broken = Attempt { status, now }.saving(trip_for(["a"], 200, 300, marked))
  expect if is_allowed { broken is none } else { broken == rule }
}

// Lerato's second crew, "b" and "c", which went in at 210.
fn pair(status: Status, out_ahead: List<(Text, Minute)> = []) -> Trip {
  Trip { ..trip_for(["b", "c"], 210, 400, status), out_ahead: Map.of_pairs(out_ahead) }
}

test "a caver's own mark has the true time, and is only undone for a day" {
  (inside, out) = (Status.inside(210), Status.out(210, 300))
  (next, now, marked, is_allowed) = each(
    (pair(inside), 250, pair(inside, out_ahead: [("b", 250)]), true),
    (pair(inside), 250, pair(inside, out_ahead: [("b", 249)]), false),
    (pair(inside, out_ahead: [("b", 250)]), 260, pair(inside, out_ahead: [("b", 260)]), false),
    (pair(inside, out_ahead: [("b", 250)]), 300, pair(out, out_ahead: [("b", 250)]), true),
    (pair(inside, out_ahead: [("b", 250)]), 300, pair(out), false),
    (pair(inside, out_ahead: [("b", 250)]), 250 + 1440, pair(inside), true),
    (pair(inside, out_ahead: [("b", 250)]), 250 + 1441, pair(inside), false),
    (pair(out), 310, pair(inside, out_ahead: [("b", 300)]), true),
    (pair(out), 310, pair(inside, out_ahead: [("b", 310)]), false),
  )
  rule = "a crew is only marked when it may be, and with the true time"
  broken = Attempt { next, now }.saving(marked, id: "2")
  expect if is_allowed { broken is none } else { broken == rule }
}

test "a trip is out when its last caver is" {
  emptied = pair(:inside(210), out_ahead: [("b", 250), ("c", 250)])
  expect Attempt { next: pair(:inside(210)), now: 250 }.saving(emptied, id: "2")
    == "a trip is out when its last caver is"
}

test "a caver is marked out of an earlier release's trip that passes another, but not put back" {
  inside = trip_for(["b", "c"], 200, 400, :inside(200))
  without_b = Trip { ..inside, out_ahead: Map.of_pairs([("b", 250)]) }
  expect Attempt { next: inside, now: 250 }.saving(without_b, id: "2") is none
  expect Attempt { next: without_b, now: 250 }.saving(inside, id: "2") == "no two trips clash"
}

// That crew while it's inside, with extra ways out that were reserved at 250.
fn with_extras(extras: List<(Text, Minute)>, out_ahead: List<(Text, Minute)> = []) -> Trip {
  made = extras.map(((ids, start)) => {
    Extra { crew: trip_for(ids.words().list(), 0, 100).plan.crew, start, reserved_at: 250 }
  })

  Trip { ..pair(:inside(210), out_ahead: out_ahead), extras: made }
}

test "nobody moves or cancels an extra way out" {
  tampered =
    each<List<(Text, Minute)>>([], [("b c", 261)], [("b", 260)], [("b", 280), ("b c", 260)])
  attempt = Attempt { next: with_extras([("b c", 260)]), now: 250 }
  expect attempt.saving(with_extras([("b c", 260), ("b", 280)]), id: "2") is none
  expect attempt.saving(with_extras(tampered), id: "2")
    == "nobody moves or cancels an extra way out"
}

test "an extra way out is only freed if all of its cavers were marked out before it began" {
  rule = "nobody moves or cancels an extra way out"
  (ids, now, broken) =
    each<(Text, Minute, Text?)>(("b", 259, none), ("b", 260, rule), ("b c", 259, rule))
  var freed = with_extras([(copy ids, 260)], out_ahead: [("b", now)])
  freed.extras[0].is_held = false
  expect Attempt { next: with_extras([(ids, 260)]), now }.saving(freed, id: "2") == broken
}

test "an extra way out is for cavers inside, within the next day" {
  rule = "an extra way out is for cavers inside, within the next day"
  attempt = Attempt { next: with_extras([]), now: 250 }
  expect attempt.saving(with_extras([("b c", each(250, 250 + 1439))]), id: "2") is none
  improper = each<(Text, Minute)>(("b", 249), ("b", 250 + 1440), ("c b", 260), ("a", 260))
  expect attempt.saving(with_extras([improper]), id: "2") == rule
  expect attempt.saving(with_extras([("b", 260)], out_ahead: [("b", 250)]), id: "2") == rule
}

test "only a safety officer reserves a later way out" {
  rule = "only a safety officer reserves a later way out"
  (role, start, broken) =
    each<(Role, Minute, Text?)>((:leader, 395, none), (:leader, 410, rule), (:officer, 410, none))
  attempt = Attempt { user_id: "lerato", role, next: with_extras([]), now: 250 }
  expect attempt.saving(with_extras([("b", start)]), id: "2") == broken
}

test "an extra way out is only taken where it fits, and no trip then takes it" {
  attempt = Attempt { next: with_extras([("b", 260)]), now: 250 }
  expect attempt.saving(with_extras([("b", 260), ("c", each(264, 300, 409))]), id: "2")
    == "an extra way out is only taken where it fits"
  expect attempt.saving(trip_for(["a"], 264, 300)) == "no two trips clash"
}

test "only a safety officer marks a late crew that would meet an extra way out" {
  rule = "only a safety officer marks a late crew that would meet another"
  (role, now, broken) =
    each<(Role, Minute, Text?)>((:leader, 255, none), (:leader, 256, rule), (:officer, 256, none))
  attempt = Attempt { user_id: "lerato", role, now, next: with_extras([("b", 260)]) }
  expect attempt.saving(trip_for(["a"], 200, 300, :inside(now))) == broken
}

test "a crew isn't marked inside so early that it would outlast the longest stay" {
  next = trip_for(["b"], 400, 750)
  expect Attempt { next, now: 395 }.saving(Trip { ..next, status: :inside(395) }, id: "2") is none
  expect Attempt { next, now: 394 }.saving(Trip { ..next, status: :inside(394) }, id: "2")
    == "a crew is only marked when it may be, and with the true time"
}

test "only a safety officer sends a crew in while another is overdue" {
  rule = "only a safety officer sends a crew in while another is overdue"
  (role, now, broken) =
    each<(Role, Minute, Text?)>((:leader, 304, none), (:leader, 305, rule), (:officer, 305, none))
  next = trip_for(["b"], 305, 400)
  attempt = Attempt { user_id: "lerato", role, now, status: :inside(200), next }
  expect attempt.saving(Trip { ..next, status: :inside(now) }, id: "2") == broken
}

test "only a safety officer sends a crew in while an extra way out is missed" {
  rule = "only a safety officer sends a crew in while an extra way out is missed"
  (role, now, out_ahead, broken) = each<(Role, Minute, List<(Text, Minute)>, Text?)>(
    (:leader, 254, [], none),
    (:leader, 265, [], rule),
    (:leader, 265, [("c", 262)], rule),
    (:leader, 265, [("b", 262)], none),
    (:officer, 265, [], none),
  )
  next = with_extras([("b", 260)], out_ahead: out_ahead)
  attempt = Attempt { user_id: "lerato", role, now, next }
  expect attempt.saving(trip_for(["a"], 200, 300, :inside(now))) == broken
}

test "only a safety officer marks a late crew that would meet another" {
  rule = "only a safety officer marks a late crew that would meet another"
  (role, entry_at, now, status, broken) = each<(Role, Minute, Minute, Status, Text?)>(
    (:leader, 250, 295, :inside(200), none),
    (:leader, 250, 296, :inside(200), rule),
    (:leader, 250, 304, :booked, rule),
    (:leader, 250, 305, :booked, none),
    (:leader, 250, 302, :out(200, 299), none),
    (:leader, 250, 302, :out(200, 300), rule),
    (:leader, 250, 302, :cancelled, none),
    (:leader, 295, 299, :inside(200), none),
    (:leader, 295, 300, :inside(200), rule),
    (:officer, 250, 302, :inside(200), none),
  )
  next = trip_for(["b"], entry_at, 400)
  attempt = Attempt { user_id: "lerato", role, now, status, next }
  expect attempt.saving(Trip { ..next, status: :inside(now) }, id: "2") == broken
}

test "a trip is only accounted for after its way out, and then never changes" {
  rule = "a trip is only accounted for after its way out, and as it was booked"
  accounted = trip_for(["a"], 200, 300, :accounted_for)
  expect Attempt { now: 304 }.saving(accounted) == rule
  expect Attempt { now: 305 }.saving(accounted) is none
  rewritten = each(trip_for(["b"], 200, 300, :accounted_for), Trip { ..accounted, name: "Other" })
  expect Attempt { now: 305, status: each(:booked, :accounted_for) }.saving(rewritten) == rule
}

test "only a booked trip is accounted for, and it stays so" {
  rule = "a trip is booked, and then is cancelled, is accounted for, or goes in and out"
  accounted = trip_for(["a"], 200, 300, :accounted_for)
  expect Attempt { now: 305, status: :cancelled }.saving(accounted) == rule
  status = each(Status.booked, :cancelled, :inside(305), :out(200, 305))
  expect Attempt { now: 305, status: :accounted_for }.saving(Trip { ..accounted, status }) == rule
}

test "a missed trip is only cancelled, given new times or accounted for" {
  (attempt, missed) = (Attempt { now: 305 }, trip_for(["a"], 200, 300))
  expect attempt.saving(Trip { ..missed, status: each(:cancelled, :accounted_for) }) is none
  expect attempt.saving(trip_for(["a"], 305, 400)) is none
  expect attempt.saving(trip_for(["a", "b"], 200, 300))
    == "a missed trip is only cancelled, given new times or accounted for"
}

test "a caver who may be inside stays on the roster" {
  rule = "a caver who may be inside stays on the roster"
  (status, now, broken) = each<(Status, Minute, Text?)>(
    (:inside(200), 9000, rule),
    (:out(200, 250), 250 + 1440, rule),
    (:out(200, 250), 250 + 1441, none),
  )
  expect Attempt { status, now }.broken_rule(db => db.cavers.remove("a")) == broken
  expect Attempt { status, now }.broken_rule(db => db.cavers.remove("b")) is none
}

test "an entry says who made the change, and when" {
  entry = Entry { at: 120, by_id: "olga", trip_id: none, text: "Checked the ladder." }
  expect Attempt {}.broken_rule(db => db.log.insert("2", entry)) is none
  forged = each(Entry { ..entry, by_id: "lerato" }, Entry { ..entry, at: 119 })
  expect Attempt {}.broken_rule(db => db.log.insert("2", forged))
    == "an entry says who made the change, and when"
}

// The logbook writes itself before the rules run, so no edit can break this rule by way of them.
test "each trip that's added, changed or deleted needs an entry of its own, and gets one" {
  before = sample_state(:booked)
  var after = copy before, tx = saved_state.fake_tx("olga", Moment.epoch())
  (id, verb) = each(("2", "Reserved"), ("1", "Changed"), ("1", "Deleted"))
  put(edit after, id, trip_for(["b"], 400, 500))
  if verb == "Deleted" { after.reservations.remove(id) }
  after.log.insert("2", Entry { at: 120, by_id: "olga", trip_id: "3", text: "Another trip." })
  expect not logbook_rules.logs_each_changed_trip(before, after)

  history.record(before, edit after, edit tx)
  expect logbook_rules.logs_each_changed_trip(before, after)
  entries = after.log.all_with_key(it => it.trip, id).values()
  expect entries.count(it => it.text.starts_with("{verb} Survey on Thursday 1 January")) == 1
}

test "the logbook is only added to" {
  rule = "the logbook is only added to"
  expect Attempt {}.broken_rule(db => db.log.remove("1")) == rule
  expect Attempt {}.broken_rule(db => {
    _ = db.log.update("1", entry => { entry.at = 99 })
  }) == rule
}
