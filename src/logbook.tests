import calls { Edit }
import test_tabs { css }
import server/scenarios { becomes_true, wait }
import ./dig { Dig }
import ./main { play }
import ./marking
import ./safety { Limits }

with scenarios, test_tabs

test "a trip's history says who did what, including what new limits did to it" {
  play(() => {
    dig = Dig()
    id = dig.reserve("Dig", "Cy Di", "11:10", "13:00")
    _ = dig.reserve_survey()
    limits = Limits { usual_pace: 5, longest_stay: 360 }
    _ = dig.officer.send(Server.safety.set_limits(Edit.of(limits, Limits {
      ..limits,
      usual_pace: 6,
    })))

    dig.mark_inside(id)
    wait(2h)
    dig.officer.send(Server.marking.mark_out(dig.seen(id)))

    tab = dig.lerato.open_tab("/trips/{id}")
    expect tab.texts(css(".history p")) == [
      "Reserved Dig on Monday 1 March: in 11:10–11:20 and out 13:00–13:10, with Cy, Di.",
      "Changed Dig on Monday 1 March: in 11:10–11:22 and out 13:00–13:12, with Cy, Di.",
      "Marked Dig inside: Cy, Di.",
      "Marked Dig out, after 2 h: Cy, Di.",
    ]
    expect tab.texts(css(".history small"))[2..]
      == ["2027-03-01 11:00 · pieter", "2027-03-01 13:00 · Safety officer"]
  })
}

test "the logbook has the newest entry first, and finds what a caver has been part of" {
  play(() => {
    dig = Dig()
    _ = dig.reserve_survey()
    tab = dig.pieter.open_tab("/logbook")
    expect tab.count(css("td.wrap")) == 8
    tab.type(css("input[type=search]"), "gus")
    expect becomes_true(5s, () => tab.count(css("td.wrap")) == 2)
    found = tab.texts(css("td.wrap"))
    expect found[0].starts_with("Reserved Survey")
      and found[1] == "Added Gus (9 min) to the roster."
  })
}
