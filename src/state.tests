// These tests break each rule on purpose. The mutations never do, so nothing else would notice if a
// rule were weakened or removed.

import ../share/trips { Status, trip_for }

// It's minute 120. Lerato's trip goes in at 200 and comes out at 300.
fn sample_state(status: Status) -> State {
  var db = State {}
  for id in ["a", "b"] { db.cavers.insert(id, Caver { name: id }) }
  put(edit db, "1", trip_for(["a"], 200, 300, status))
  db.log.insert("1", Entry { at: 100, by_id: "lerato", trip_id: "1", text: "Reserved." })
  db
}

fn put(edit db: State, id: Str, trip: Trip, leader_id: Str = "lerato") {
  db.reservations.put(id, Reservation { leader_id, trip })
}

// Returns whether the rules let this person make this edit.
fn is_allowed(
  user_id: Str,
  role: Role,
  status: Status = :booked,
  make_edit: fn(edit State),
) -> Bool {
  before = sample_state(status)
  var after = copy before, tx = saved_state.fake_tx(user_id, Moment.epoch(), role.rank)
  make_edit(edit after)
  saved_state.run_rules(before, after, edit tx)
  tx.broken_rule is none
}

test "only a safety officer can set someone else's name" {
  expect is_allowed("ann", :member, db => db.names.put("ann", "Ann"))
  expect not is_allowed("bo", :leader, db => db.names.put("ann", "Ann"))
  expect is_allowed("bo", :officer, db => db.names.put("ann", "Ann"))
}

test "only a safety officer sets the limits and keeps the roster" (role: Role) {
  is_officer = role is :officer
  expect is_allowed("bo", role, db => db.cavers.put("cy", Caver { name: "Cy" })) == is_officer
  expect is_allowed("bo", role, :cancelled, db => { db.longest_stay = 400 }) == is_officer
}

test "a trip that can still go in is timed by the current limits" {
  expect not is_allowed("olga", :officer, db => { db.usual_pace = 6 })
  expect not is_allowed("olga", :officer, db => { db.longest_stay = 60 })
  expect not is_allowed("olga", :officer, db => db.cavers.put("a", Caver {
    name: "a",
    own_pace: 9,
  }))

  expect not is_allowed("olga", :officer, db => put(edit db, "1", trip_for(["z"], 200, 300)))
}

test "only its team leader or a safety officer changes a trip" {
  later = trip_for(["a"], 400, 500)
  id = each("1", "2")
  expect is_allowed("lerato", :leader, db => put(edit db, id, later))
  expect is_allowed("olga", :officer, db => put(edit db, id, later))
  expect not is_allowed("lerato", :member, db => put(edit db, id, later))
  expect not is_allowed("pieter", :leader, db => put(edit db, id, later))
  expect not is_allowed("pieter", :leader, db => put(edit db, "1", later, "pieter"))
}

test "nobody reserves a way in that has passed" {
  expect is_allowed("olga", :officer, db => put(edit db, "1", trip_for(["a"], 120, 300)))
  expect not is_allowed("olga", :officer, db => put(edit db, "1", trip_for(["a"], 119, 300)))
}

test "no two trips clash" {
  expect is_allowed("olga", :officer, db => put(edit db, "2", trip_for(["b"], 305, 400)))
  expect not is_allowed("olga", :officer, db => put(edit db, "2", trip_for(["b"], 304, 400)))
  expect not is_allowed("olga", :officer, db => put(edit db, "2", trip_for(["a"], 250, 400)))
}

test "a crew that's inside keeps its exit until it's marked out" {
  inside: Status = :inside(200)
  out = trip_for(["a"], 200, 300, :out(200, 305))
  expect is_allowed("olga", :officer, inside, db => put(edit db, "1", out))
  expect not is_allowed("olga", :officer, inside, db => db.reservations.remove("1"))
  tampered = each(
    trip_for(["a"], 200, 301, inside),
    trip_for(["a", "b"], 200, 300, inside),
    trip_for(["a"], 200, 300, :cancelled),
    trip_for(["a"], 200, 300, :booked),
  )
  expect not is_allowed("olga", :officer, inside, db => put(edit db, "1", tampered))
}

test "the logbook is only added to" {
  expect not is_allowed("olga", :officer, db => db.log.remove("1"))
  expect not is_allowed("olga", :officer, db => {
    _ = db.log.update("1", entry => { entry.at = 99 })
  })
}
