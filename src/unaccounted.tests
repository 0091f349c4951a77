// Trips that were never marked inside, once their way out has ended.
import calls { Edit }
import tasks
import test_tabs { css }
import server/scenarios { becomes_true, kill, start, wait }
import ./booking
import ./dig { Dig, tuesday }
import ./main { play }
import ./marking

with scenarios

test "a crew that was never marked is warned of once its way out ends, and days later"
    with test_tabs {
  set_time_limit(120s)
  play(() => {
    dig = Dig()
    member = dig.invite_crew_member()
    id = dig.reserve_ghost()
    dig.wait_until("14:09")
    first = member.open_tab("/logbook")
    expect first.count(css(".unaccounted-warning")) == 0
    wait(1m)
    expect first.texts(css(".unaccounted-warning")) == [
      "Ghost is unaccounted for. Di, Ed should have been out by 14:10, but nobody marked them inside.",
    ]
    first.close()

    wait(72h)
    kill()
    start([])
    tab = member.open_tab("/")
    expect tab.texts(css(".unaccounted-warning")) == [
      "Ghost is unaccounted for. Di, Ed should have been out by 14:10 on Monday 1 March, but nobody marked them inside.",
    ]
    expect tab.texts(css("#roll-call dd")) == ["Nobody"]
    expect tab.texts(css("#squeeze-now dd"))[0] == "Free" and tab.count(css(".overdue-alert")) == 0
    tab.click("Ghost is unaccounted for.")
    expect tab.address() == "/trips/{id}" and tab.is_visible("Unaccounted for")
  })
}

test "a screen that's left open, or has lost the network, warns by the clock alone" with test_tabs {
  set_time_limit(120s)
  play(() => {
    dig = Dig()
    _ = dig.pieter.reserve("Ghost", "Di Ed", "11:05", "11:15", day: tuesday)
    tab = dig.lerato.open_tab("/account")
    dig.wait_until("11:24", day: tuesday)
    tab.set_network(each(:ok, :offline))
    expect tab.count(css(".unaccounted-warning")) == 0
    wait(1m)
    expect tab.has_text(css(".unaccounted-warning"), "should have been out by 11:25,")
  })
}

test "a warning stops no other crew, and goes when its trip is cancelled or moved" with test_tabs {
  play(() => {
    dig = Dig()
    id = dig.reserve_ghost()
    flo = dig.lerato.reserve("Scan", "Flo", "14:20", "15:30")
    dig.wait_until("14:20")
    tab = dig.lerato.open_tab("/")
    dig.lerato.mark_inside(flo)
    expect becomes_true(15s, () => tab.texts(css("#roll-call dd")) == ["1 person", "Flo"])
    expect tab.count(css(".unaccounted-warning")) == 1
    meet_fate(dig, id, each(:cancelled, :moved), days: 1)
    expect becomes_true(15s, () => tab.count(css(".unaccounted-warning")) == 0)
  })
}

test "warnings come below the overdue alerts, with the latest first" with test_tabs {
  play(() => {
    dig = Dig()
    _ = (
      dig.reserve_ghost(),
      dig.pieter.reserve("Map", "Cy", "13:30", "15:20"),
      dig.survey_inside(),
    )
    dig.wait_until("15:25")
    expect dig.lerato.open_tab("/account").texts(css(".alert strong"))
      == ["Survey is 6 min overdue.", "Map is unaccounted for.", "Ghost is unaccounted for."]
  })
}

test "only its leader or an officer accounts for a crew, once it's due out, and that's final" {
  play(() => {
    dig = Dig()
    member = dig.invite_crew_member()
    id = dig.reserve_ghost()
    request = dig.pieter.send(Server.booking.request_for(id))
    confirming = Server.marking.account_for(dig.pieter.asked(id))
    dig.wait_until("14:09")
    for person in [copy dig.pieter, copy dig.officer] {
      expect person.send(confirming) fails e
        and e.message == "Ghost isn't due out until 14:10, so it can't be accounted for yet."
    }

    dig.wait_until(each("14:10", "14:30"))
    for other in [copy member, copy dig.lerato] {
      expect other.send(confirming) fails e and e.kind is :forbidden
    }

    each(copy dig.pieter, copy dig.officer).send(confirming)
    kill()
    start([])
    refusal = "Ghost has already been accounted for."
    moving = Edit.of(request, dig.request("Ghost", "Di Ed", "13:00", "14:00", day: tuesday))
    for person in [copy dig.pieter, copy dig.officer] {
      expect person.send(Server.booking.change(id, moving)) fails e and e.message == refusal
      expect person.cancel(id) fails e and e.message == refusal
      expect person.mark_inside(id) fails e and e.message == refusal
      expect person.account_for(id) fails e and e.message == refusal
      expect person.mark_all_out(id) fails e and e.kind is :invalid
      expect person.undo_last_mark(id) fails e and e.kind is :invalid
    }
  })
}

test "a leader follows the warning and counts their crew, which stays on its day" with test_tabs {
  play(() => {
    dig = Dig()
    _ = dig.reserve_ghost()
    dig.wait_until("14:30")
    other = dig.lerato.open_tab("/")
    expect other.is_visible("Unaccounted for") and not other.is_visible("Confirm on the surface")
    other.close()

    tab = dig.pieter.open_tab("/account")
    tab.click("Ghost is unaccounted for.")
    tab.click("Confirm on the surface: Ghost")
    expect tab.has_text(css("dialog"), "Count them: Di, Ed.")
    tab.click("Everyone is on the surface")
    expect tab.count(css(".unaccounted-warning")) == 0 and tab.is_visible("Accounted for")
    expect tab.texts(css(".history p"))[1]
      == "Accounted for Ghost on Monday 1 March, with everyone on the surface: Di, Ed."
    expect tab.texts(css(".history small"))[1] == "2027-03-01 14:30 · pieter"
    expect tab.count(css("main header :is(button, a)")) == 0
    tab.click("Timetable")
    expect tab.texts(css(".trip .badge")) == ["Accounted for"]
    expect tab.texts(css("#day-summary")) == ["1 trip · squeeze blocked for 20 min"]
  })
}

test "of accounting for a crew and moving it at once, exactly one happens" {
  play(() => {
    dig = Dig()
    id = dig.reserve_ghost()
    dig.wait_until("15:00")
    confirming = Server.marking.account_for(dig.officer.asked(id))
    was = dig.request("Ghost", "Di Ed", "13:00", "14:00")
    moving =
      Server.booking.change(id, Edit.of(was, dig.request("Ghost", "Di Ed", "16:00", "17:00")))
    simulate(only: [], () => {
      replies = tasks.map_index(2, i => {
        if i == 0 { dig.officer.post_call(confirming) } else { dig.pieter.post_call(moving) }
      })

      (was_confirmed, was_moved) = (replies[0].status() < 300, replies[1].status() < 300)
      expect was_confirmed != was_moved
      expect (dig.trip(id).status is :accounted_for) == was_confirmed
    })
  })
}

table Fate     | is_settled: Bool {
  never_marked | false
  inside       | false
  out_undone   | false
  out          | true
  cancelled    | true
  moved        | true
}

fn meet_fate(dig: Dig, id: Str, fate: Fate, days: Int = 30) {
  if fate is :inside | :out | :out_undone { dig.pieter.mark_inside(id) }
  if fate is :out | :out_undone { dig.pieter.mark_all_out(id) }
  match fate {
    :out_undone => dig.pieter.undo_last_mark(id)
    :cancelled => dig.pieter.cancel(id)
    :moved => {
      was = dig.pieter.send(Server.booking.request_for(id))
      var later = copy was
      later.times.day = was.times.day.plus_days(days) else never
      _ = dig.pieter.send(Server.booking.change(id, Edit.of(was, later)))
    }
    else => {}
  }
}

test "a screen names a crew just if its way out has ended and nobody has settled it" (fate: Fate)
    with test_tabs {
  play(() => {
    dig = Dig()
    meet_fate(dig, dig.pieter.reserve("Ghost", "Di Ed", "11:00", "11:10"), fate)
    for (pause, has_ended) in [(19m, false), (1m, true), (25h, true), (200h, true)] {
      wait(pause)
      tab = dig.lerato.open_tab("/account")
      alerts = tab.texts(css(".alert")).filter(it => it.contains("Ghost") and it.contains("Di, Ed"))
      expect alerts.size == if has_ended and not fate.is_settled { 1 } else { 0 }
      tab.close()
    }
  })
}
