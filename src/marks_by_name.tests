// Marking some of a crew out, and undoing that. Survey is Ann, Bo and Gus.
import calls { Seen }
import tasks
import test_tabs { css, role }
import server/scenarios { becomes_true, kill, start, wait }
import ../share/trips
import ./advice
import ./dig { Dig, times, tuesday }
import ./main { play }
import ./marking
import ./roster
import ./booking

with scenarios

test "a caver who's marked out leaves the roll call and may go again, while the crew's exit stays"
    with test_tabs {
  play(() => {
    dig = Dig()
    (survey, _) = (dig.survey_inside(), dig.reserve_scan())
    dig.wait_until("13:30")
    dig.officer.mark_out(survey, "Gus")
    expect dig.last_entry(survey) == "Marked Gus out. Still inside with Survey: Ann, Bo."
    kill()
    start([])
    expect dig.pieter.open_tab("/").texts(css("#roll-call dd")) == ["2 people", "Ann, Bo"]
    expect dig.pieter.reserve("Dig", "Flo", "15:12", "17:00") fails e
      and e.message.ends_with("would meet Survey coming out at 15:00–15:19.")
    expect dig.pieter.reserve("Again", "Gus Bo", "14:00", "17:00") fails e
      and e.message == "Bo is with Survey from 12:00 to 15:19."

    again = dig.pieter.reserve("Again", "Gus", "14:00", "17:00")
    expect dig.officer.undo(survey, "Gus") fails e
      and e.message == "Gus is with Again from 14:00 to 17:09."
    dig.wait_until("14:00")
    dig.pieter.mark_inside(again)
    expect dig.officer.undo(survey, "Gus") fails e
      and e.message == "Gus is still marked inside with Again."

    dig.wait_until("15:19")
    tab = dig.pieter.open_tab("/")
    expect tab.texts(css(".overdue-alert"))
      == ["Survey is now overdue. Ann, Bo should have been out by 15:19."]
    expect tab.texts(css("#roll-call dd")) == ["3 people", "Ann, Bo, Gus"]
    dig.officer.mark_out(survey, "Bo")
    expect dig.trip(survey).status is :inside(_)
    dig.officer.mark_out(survey, "Ann")
    expect dig.last_entry(survey) == "Marked Survey out, after 3 h 19 min: Ann."
    expect becomes_true(15s, () => tab.texts(css(".trip .badge"))[0] == "Out at 15:19")

    // Gus is on another trip, which is nothing to Bo.
    dig.officer.undo(survey, "Bo")
    expect dig.last_entry(survey) == "Marked Survey as still inside: Bo."
    expect trips.names(dig.trip(survey).cavers_inside()) == "Bo"
  })
}

test "only a caver who's inside with this crew is marked out, and only one who's out is put back" {
  play(() => {
    dig = Dig()
    (survey, scan) = (dig.survey_inside(), dig.reserve_scan())
    dig.officer.mark_out(survey, "Gus")
    expect dig.officer.mark_out(survey, "") fails e and e.message == "Choose at least one caver."
    expect dig.officer.mark_out(survey, "Ann Cy") fails e
      and e.message == "One of these cavers isn't with Survey."
    expect dig.officer.mark_out(survey, "Ann Gus") fails e
      and e.message == "Gus has already been marked out."
    expect dig.officer.mark_out(scan, "Di") fails e and e.message == "Scan isn't marked inside."
    expect dig.officer.undo(survey, "") fails e and e.message == "Choose at least one caver."
    expect dig.officer.undo(survey, "Ann Gus") fails e and e.message == "Ann isn't marked out."
    expect dig.officer.undo(scan, "Di") fails e and e.message == "Scan isn't marked out."
  })
}

test "each caver's day for an undo runs from their own mark, and so does their place on the roster" {
  play(() => {
    dig = Dig()
    survey = dig.survey_inside()
    dig.officer.mark_out(survey, "Ann")
    dig.wait_until("13:00")
    dig.officer.mark_out(survey, each("Bo", "Bo Gus"))
    removing = Server.roster.remove(Seen.of(dig.officer.send(Server.roster.list())[0]))
    dig.wait_until("12:00", day: tuesday)
    expect dig.officer.send(removing) fails e and e.message.contains("can still be undone")
    dig.wait_until("12:01", day: tuesday)
    expect dig.officer.undo(survey, "Ann") fails e
      and e.message == "Ann was marked out over a day ago."
    dig.officer.send(removing)
    dig.officer.undo(survey, "Bo")
  })
}

test "the times that are offered don't wait for a crew that the caver has left" {
  play(() => {
    dig = Dig()
    dig.officer.mark_out(dig.survey_inside(), "Gus")
    advice = dig.pieter.send(Server.advice.about("", dig.ids("Gus"), times("14:55", "17:00")))
    expect advice.alternative.map(plan => plan.entry().times()) == "14:51–15:00"
  })
}

test "of undoing a caver's mark and booking them on another trip at once, exactly one happens" {
  play(() => {
    dig = Dig()
    survey = dig.survey_inside()
    dig.officer.mark_out(survey, "Gus")
    marks = dig.lerato.marks(survey, names: "Gus")
    undoing = Server.marking.mark_still_inside(marks, caver_ids: dig.ids("Gus"))
    taking = Server.booking.reserve(dig.request("Again", "Gus", "14:00", "17:00"))
    simulate(only: [], () => {
      replies = tasks.map_index(2, i => {
        if i == 0 { dig.lerato.post_call(undoing) } else { dig.pieter.post_call(taking) }
      })

      expect replies.count(reply => reply.status() < 300) == 1
      expect replies.count(reply => reply.contains("Gus is with")) == 1
    })
  })
}

// ## Through the page

test "a leader ticks who is out, sees when each came out, and takes marks back" with test_tabs {
  play(() => {
    dig = Dig()
    survey = dig.survey_inside()
    dig.wait_until("13:30")
    tab = dig.lerato.open_tab("/trips/{survey}")
    tab.click("Mark out: Survey")
    for name in ["Ann", "Bo", "Gus"] { tab.click(role(:checkbox, name)) }
    expect tab.is_disabled("Mark 0 of 3 out")
    tab.click(role(:checkbox, "Gus"))
    expect tab.has_text(css("dialog"), "Ann, Bo will stay marked inside.")
    tab.click("Mark 1 of 3 out")
    expect tab.texts(css(".caver-marks small")) == ["Still inside", "Still inside", "Out at 13:30"]

    dig.wait_until("13:32")
    tab.click("Mark out: Survey")
    expect tab.has_text(css("dialog"), "Count them on the surface: Ann, Bo.")
    tab.click("Everyone is out")
    expect tab.texts(css(".caver-marks small")) == ["Out at 13:32", "Out at 13:32", "Out at 13:30"]
    expect dig.pieter.open_tab("/trips/{survey}").count(css("main button")) == 0

    tab.click("Undo the last mark")
    expect tab.texts(css(".caver-marks small")) == ["Still inside", "Still inside", "Out at 13:30"]
    tab.click("Undo: Gus is still inside")
    expect trips.names(dig.trip(survey).cavers_inside()) == "Ann, Bo, Gus"
  })
}

test "a caver who's put back while the question is open isn't marked out unseen" with test_tabs {
  play(() => {
    dig = Dig()
    survey = dig.survey_inside()
    dig.officer.mark_out(survey, "Gus")
    tab = dig.lerato.open_tab("/")
    tab.click("Mark out: Survey")
    dig.officer.undo(survey, "Gus")
    expect becomes_true(15s, () => tab.is_visible("Mark 2 of 3 out"))
    expect not tab.is_checked(role(:checkbox, "Gus"))
    tab.click("Mark 2 of 3 out")
    expect dig.trip(survey).cavers_inside().size == 3  // The first press is stopped.
    tab.click("Mark 2 of 3 out")
    expect trips.names(dig.trip(survey).cavers_inside()) == "Gus"
  })
}

test "marking everyone out takes two presses, whatever others did while the screen was open"
    with test_tabs {
  play(() => {
    dig = Dig()
    survey = dig.survey_inside()
    tab = dig.lerato.open_tab("/")
    dig.officer.reserve_extra(survey, "Gus", "13:00")
    dig.officer.mark_out(survey, "Gus")
    expect becomes_true(15s, () => tab.texts(css("#roll-call dd"))[0] == "2 people")
    tab.click("Mark out: Survey")
    tab.click("Everyone is out")
    expect dig.trip(survey).status is :out(_, _)
  })
}
