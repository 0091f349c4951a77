// Trips that were never marked inside, once their way out has ended.
import calls { Edit }
import test_tabs { css }
import server/scenarios { kill, start, wait }
import ../share/requests { Request }
import ./account { joined }
import ./booking
import ./dig { Dig }
import ./main { play }
import ./marking

with scenarios

test "a crew that was never marked is warned of once its way out ends, and days later"
    with test_tabs {
  set_time_limit(120s)
  play(() => {
    (dig, member) = (Dig(), joined("cy"))
    id = dig.reserve_ghost()
    wait(3h + 9m)
    first = member.open_tab("/logbook")
    expect first.count(css(".unaccounted-warning")) == 0
    wait(1m)
    expect first.texts(css(".unaccounted-warning")) == [
      "Ghost is unaccounted for. Di, Ed should have been out by 14:10, but nobody marked them inside.",
    ]
    first.close()

    wait(72h)
    kill()
    start([])
    tab = member.open_tab("/")
    expect tab.texts(css(".unaccounted-warning")) == [
      "Ghost is unaccounted for. Di, Ed should have been out by 14:10 on Monday 1 March, but nobody marked them inside.",
    ]
    expect tab.texts(css("#roll-call dd")) == ["Nobody"]
    expect tab.texts(css("#squeeze-now dd"))[0] == "Free" and tab.count(css(".overdue-alert")) == 0
    tab.click("Ghost is unaccounted for.")
    expect tab.address() == "/trips/{id}" and tab.is_visible("Unaccounted for")
  })
}

table Fate     | is_settled: Bool {
  never_marked | false
  inside       | false
  out_undone   | false
  out          | true
  cancelled    | true
  moved        | true
}

fn meet_fate(dig: Dig, id: Str, fate: Fate) {
  if fate is :inside | :out | :out_undone { dig.mark_inside(id) }
  if fate is :out | :out_undone { dig.pieter.send(Server.marking.mark_out(dig.seen(id))) }
  match fate {
    :out_undone => dig.pieter.send(Server.marking.mark_still_inside(dig.seen(id)))
    :cancelled => dig.pieter.send(Server.booking.cancel(dig.seen(id)))
    :moved => {
      was = dig.pieter.send(Server.booking.request_for(id))
      var later = copy was
      later.times.day = was.times.day.plus_days(30) else never
      _ = dig.pieter.send(Server.booking.change(id, Edit.of(was, later)))
    }
    else => {}
  }
}

test "a screen names a crew just if its way out has ended and nobody has settled it" (fate: Fate)
    with test_tabs {
  play(() => {
    dig = Dig()
    meet_fate(dig, dig.reserve("Ghost", "Di Ed", "11:00", "11:10"), fate)
    for (pause, has_ended) in [(19m, false), (1m, true), (25h, true), (200h, true)] {
      wait(pause)
      tab = dig.lerato.open_tab("/account")
      alerts = tab.texts(css(".alert")).filter(it => it.contains("Ghost") and it.contains("Di, Ed"))
      expect alerts.size == if has_ended and not fate.is_settled { 1 } else { 0 }
      tab.close()
    }
  })
}
