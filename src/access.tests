import calls { Edit }
import server/access_test { Customer }
import server/scenarios { TestClient, anonymous, wait }
import server/two_worlds
import ../share/requests { Request, Times }
import ../share/site_time { clock, day_of, minute_of }
import ./account { joined, signed_in }
import ./actor { Actor }
import ./advice
import ./dig
import ./extras
import ./main { play }
import ./people { invited }
import ./roster
import ./safety
import ./timetable
import ./booking

// This fails if anyone can use what's above their role, or what a role that they've lost allowed.
// It finds each export by itself. What the whole dig shares is listed here.
test "each route keeps users apart" with scenarios {
  set_time_limit(5m)
  access_test.run(play, set_up_users, [
    :shared("/_calls/account/join"),
    :shared("/_calls/reset/*"),
    :shared("/_calls/roster/list"),
    :shared("/_calls/safety/current_limits"),
    :shared("/_calls/logbook/*"),
    :shared("/_calls/timetable/*"),
    :shared("/_calls/advice/*"),
    :shared_input("/_calls/booking/*", "caver_ids"),
  ])
}

// The test above lets a `:shared` route send anything. This one plays a scene twice, changing only
// a secret, and fails if any route then sends an outsider something different. Copy it for each
// thing that your app hides, such as a private title or a bid.
test "only a safety officer can tell what a member's email address is" with scenarios {
  set_time_limit(5m)
  two_worlds.run(play, worlds => {
    (admin, (bo, _), (lerato, _)) = (signed_in("admin"), invited("bo"), invited("lerato", :leader))
    leader = leading(lerato, admin, "Cy")
    _ = worlds.secretly_either(
      owner: admin,
      outsiders: [bo, copy lerato, anonymous()],
      () => admin.post_call(Server.people.invite("Ann", "ann@example.com", :member)),
      () => admin.post_call(Server.people.invite("Ann", "amy@example.com", :member)),
    )

    // The test can't make up a trip that fits.
    _ = leader.send(Server.advice.about("", leader.ids("Cy"), dig.times("12:00", "13:00")))
    id = leader.reserve("Dig", "Cy", "12:00", "13:00")
    wait(1h)
    leader.mark_inside(id)
    _ = leader.send(Server.advice.about_extra(id, leader.extra("Cy", "12:30")))
    leader.reserve_extra(id, "Cy", "12:30")
    later = leader.request("Scan", "Cy", "14:00", "15:00")
    renaming = Edit.of(later, Request { ..later, name: "Map" })
    _ = leader.send(Server.booking.change(leader.send(Server.booking.reserve(later)), renaming))
  })
}

// `:shared` would also let a route be opened to visitors.
test "a visitor can't tell anything about the roster, the limits or the trips" with scenarios {
  set_time_limit(5m)

  // The visitor would send the scene's own password to this, and get a random cookie.
  signing_in = "POST /_calls/account/sign_in"
  two_worlds.run(
    play,
    worlds => {
      admin = signed_in("admin")
      _ = worlds.secretly(owner: admin, outsiders: [anonymous()], () => {
        go_caving(admin, admin, "Survey")
        change = Actor { client: admin }.new_limits(usual_pace: 6, longest_stay: 300)
        admin.post_call(Server.safety.set_limits(change))
      })
    },
    except: [signing_in],
  )
}

// This is called for each of two team leaders, on one server. If the test can't make an export
// work, it prints a line to add here, and a release waits for that.
fn set_up_users(name: Str) -> Customer {
  ((leader, _), officer) = (invited(name, :leader), signed_in("admin"))
  signed_out = joined("old-{name}")
  expect signed_out.post("/_calls/sign_out", "").status() == 204
  (leaver, leaver_id) = invited("left-{name}", :officer)
  go_caving(leader, officer, name)
  Customer {
    people: [leader],
    staff: [copy officer],  // They may see every user's data.
    staff_only: [
      "/_calls/delaying/*",
      "/_calls/people/*",
      "/_calls/roster/* except /_calls/roster/list",
      "/_calls/safety/* except /_calls/safety/current_limits",
    ],
    refused: [(signed_out, "/_calls/account/me")],
    leavers: [(leaver, officer.new_call(Server.people.set_disabled(leaver_id, true)))],
  }
}

// Puts a caver on the roster for this leader, since these scenes don't start from `Dig`.
fn leading(leader: TestClient, officer: TestClient, caver: Str) -> Actor {
  var actor = Actor { client: leader }
  actor.cavers[caver] = officer.send(Server.roster.add(roster.Details { name: caver }))
  actor
}

// Makes each call that needs a real trip. The two leaders' trips don't get in each other's way.
fn go_caving(client: TestClient, officer: TestClient, name: Str) {
  caver = "{name}'s-caver"
  leader = leading(client, officer, caver)
  began_at = minute_of(leader.send(Server.timetable.server_time()))
  request = Request {
    name,
    caver_ids: leader.ids(caver),
    times: Times(began_at + 25, began_at + 130),
  }

  missed = Request { ..request, times: Times(began_at + 1, began_at + 6) }
  missed_id = leader.send(Server.booking.reserve(missed))
  wait(11m)
  leader.account_for(missed_id)

  reserving = Server.booking.reserve(request)
  leader.cancel(leader.send(reserving))
  id = leader.send(reserving)
  leader.mark_inside(id)
  extra = leader.extra(caver, clock(began_at + 60), day: day_of(began_at + 60))
  _ = leader.send(Server.advice.about_extra(id, extra))
  leader.send(Server.extras.reserve(id, extra))
  leader.mark_all_out(id)
  leader.undo_last_mark(id)
  leader.mark_all_out(id)
  new_task = Edit.of(request, Request { ..request, task: "Survey" })
  _ = leader.send(Server.booking.change(leader.send(reserving), new_task))
}
