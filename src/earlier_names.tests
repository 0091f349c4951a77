// earlier_data/ is a data folder that was saved at 11:00 on the Monday by a release that accepted
// any name. Apart from Ann and Bo, each name below has a character that turns text around.
// - Survey is Ann and Bo, who are inside, and are due out at 11:45–11:55.
// - Map is Gus, who is inside until 15:00, with an extra way out at 11:30. Its task has one too.
// - Ghost is Di, booked in at 11:05 and out at 11:20. Scan is Ed, in at 12:10 and out at 16:00.
// - Lerato leads them all, Pieter has been invited, and a caver is named only U+3164.
import calls { Edit }
import test_tabs { BrowserTab, css }
import server/scenarios { TestClient, wait }
import ../share/requests { Request }
import ./account { signed_in }
import ./booking
import ./dig { times, tuesday }
import ./main { play_on }
import ./people
import ./roster { Details }
import ./timetable

with scenarios, test_tabs

const earlier_data = embed "earlier_data/"

// The scene starts at 12:00, and is given Lerato.
fn play_at_noon(scene: fn(TestClient)) {
  paths = earlier_data.map(it => Text("data/{it.0}"))
  play_on(List.filled_by(paths.size, i => (paths[i][..], earlier_data[i].1)), () => {
    wait(1h)
    scene(signed_in("lerato"))
  })
}

test "a crew whose name turns text around has an alert that reads forwards, and is marked out" {
  play_at_noon(lerato => {
    expect lerato.send(Server.timetable.watch()).inside[0].trip.name == "Survey\u{202e}"
    tab = lerato.open_tab("/")
    expect tab.texts(css(".alert")) == [
      "Survey is 5 min overdue. Ann, Bo should have been out by 11:55.",
      "Gus missed an extra way out. Still inside with Map, and should have come out at 11:30–11:35.",
      "Ghost is unaccounted for. Di should have been out by 11:25, but nobody marked them inside.",
    ]
    tab.click("Mark out: Survey")
    tab.click("Everyone is out")
    expect tab.count(css(".overdue-alert")) == 0
  })
}

fn expect_forwards(tab: BrowserTab) {
  expect not tab.texts(css("main"))[0].chars
    .any(c => c is '\u{202a}'..='\u{202e}' | '\u{2066}'..='\u{2069}')
}

test "nothing is turned around in the timetable, the questions before a mark or the logbook" {
  set_time_limit(120s)
  play_at_noon(lerato => {
    tab = signed_in("admin").open_tab("/")
    for (button, answer) in [
      ("Confirm on the surface: Ghost", "Everyone is on the surface"),
      ("Mark inside: Scan", "They're inside"),
      ("Mark out: Map", "Everyone is out"),
    ] {
      tab.click(button)
      expect_forwards(tab)
      tab.click(answer)
      expect tab.count(css("dialog")) == 0
    }

    expect lerato.send(Server.timetable.watch()).inside.map(it => it.trip.plan.names())
      == ["Ann, Bo", "Ed"]
    tab.visit("/logbook")
    expect_forwards(tab)
  })
}

test "a saved name that's now refused may stay while something else changes, and may be put right" {
  play_at_noon(lerato => {
    wait(24h)  // The data has that day's idempotency keys, and a scene's clients use the same ones.
    officer = signed_in("admin")
    scan = (lerato.send(Server.timetable.watch()).unmarked.last() else never).id
    was = lerato.send(Server.booking.request_for(scan))
    later = Request { ..was, times: times("13:00", "16:30", day: tuesday) }
    _ = lerato.send(Server.booking.change(scan, Edit.of(was, later)))
    expect lerato.send(Server.booking.change(scan, Edit.of(later, Request {
      ..later,
      name: "Scans\u{202e}",
    }))) fails e and e.kind is :invalid

    for listed in officer.send(Server.roster.list()) {
      slower = Details { ..listed.details, own_pace: 6 }
      _ = officer.send(Server.roster.change(listed.id, Edit.of(listed.details, slower)))
    }

    officer.send(Server.people.invite("Pieter\u{202e}", "pieter@example.com", :member))
    _ = lerato.send(Server.booking.change(scan, Edit.of(later, Request { ..later, name: "Scan" })))
  })
}
