import calls { Edit, Seen }
import test_tabs { css }
import server/scenarios { becomes_true }
import ./booking
import ./dig { Dig, delay }
import ./main { play }
import ./roster { Details }

with scenarios, test_tabs

test "a trip's history says who did what, including what new limits did to it" {
  play(() => {
    dig = Dig()
    id = dig.pieter.reserve("Dig", "Cy Di", "11:10", "13:00")
    _ = dig.reserve_survey()
    dig.officer.set_limits(usual_pace: 6)
    dig.pieter.mark_inside(id)
    dig.wait_until("13:00")
    dig.officer.mark_all_out(id)

    tab = dig.lerato.open_tab("/trips/{id}")
    expect tab.texts(css(".history p")) == [
      "Reserved Dig on Monday 1 March: in 11:10–11:20 and out 13:00–13:10, with Cy, Di.",
      "Changed Dig on Monday 1 March: in 11:10–11:22 and out 13:00–13:12, with Cy, Di.",
      "Marked Dig inside: Cy, Di.",
      "Marked Dig out, after 2 h: Cy, Di.",
    ]
    expect tab.texts(css(".history small"))[2..]
      == ["2027-03-01 11:00 · pieter", "2027-03-01 13:00 · Safety officer"]
  })
}

test "each trip that a delay moves has its old times and its new, and the day of each" {
  play(() => {
    dig = Dig()
    ids: List<Text> = [
      dig.reserve_survey(),
      dig.reserve_scan(),
      dig.pieter.reserve("Night", "Cy", "23:30", "02:00"),
    ]
    dig.officer.delay_day("12:01", 40)
    expect ids.map(id => dig.last_entry(id)) == [
      "Delayed Survey on Monday 1 March by 40 min: in 12:00–12:19 and out 15:40–15:59, with Ann, Bo, Gus. It was in 12:00–12:19 and out 15:00–15:19.",
      "Delayed Scan on Monday 1 March by 40 min: in 14:10–14:20 and out 16:40–16:50, with Di, Ed. It was in 13:30–13:40 and out 16:00–16:10.",
      "Delayed Night on Monday 1 March by 40 min: in Tue 00:10–00:15 and out Tue 02:40–02:45, with Cy. It was in 23:30–23:35 and out Tue 02:00–02:05.",
    ]
    tab = dig.lerato.open_tab("/trips/{ids[0]}")
    expect tab.texts(css(".history small"))[1..] == ["2027-03-01 11:00 · Safety officer"]
  })
}

test "a leader's change isn't called a delay, and nor is one that does anything else" {
  play(() => {
    dig = Dig()
    (id, was) = (dig.reserve_survey(), dig.request("Survey", "Ann Bo Gus", "12:00", "15:00"))
    (person, request) = each(
      (copy dig.lerato, dig.request("Survey", "Ann Bo Gus", "12:30", "15:30")),
      (copy dig.officer, dig.request("Survey", "Ann Bo Gus", "12:10", "15:30")),
      (copy dig.officer, dig.request("Survey", "Ann Bo", "12:30", "15:30")),
      (copy dig.officer, dig.request("Map", "Ann Bo Gus", "12:30", "15:30")),
    )
    _ = person.send(Server.booking.change(id, Edit.of(was, request)))
    expect dig.last_entry(id).starts_with("Changed")
  })
}

test "a change to the roster or the limits is logged before what it did to a trip" {
  play(() => {
    dig = Dig()
    survey = dig.reserve_survey()
    renaming = Edit.of(Details { name: "Bo" }, Details { name: "Bongani", own_pace: 7 })
    _ = dig.officer.send(Server.roster.change(dig.ids("Bo")[0], renaming))
    cy = copy dig.officer.send(Server.roster.list())[2]
    dig.officer.send(Server.roster.remove(Seen.of(cy)))
    dig.officer.set_limits(longest_stay: 300)
    dig.lerato.cancel(survey)

    retimed = "Changed Survey on Monday 1 March: in 12:00–12:21 and out 15:00–15:21, with Ann, Bongani, Gus. Open"
    expect dig.pieter.open_tab("/logbook").texts(css("td.wrap"))[..6].reversed() == [
      "Changed Bo (usual time) to Bongani (7 min).",
      retimed,
      "Took Cy off the roster.",
      "Set the limits to 5 min a person, and a longest stay of 5 h.",
      retimed,
      "Cancelled Survey on Monday 1 March. Open",
    ]
  })
}

test "an officer's change by hand is called a delay if it's of four hours at most" {
  play(() => {
    dig = Dig()
    (id, was) = (dig.reserve_survey(), dig.request("Survey", "Ann Bo Gus", "12:00", "15:00"))
    (entry, exit, words) = each(
      (
        "16:00",
        "19:00",
        "Delayed Survey on Monday 1 March by 4 h: in 16:00–16:19 and out 19:00–19:19, with Ann, Bo, Gus. It was in 12:00–12:19 and out 15:00–15:19.",
      ),
      (
        "16:01",
        "19:01",
        "Changed Survey on Monday 1 March: in 16:01–16:20 and out 19:01–19:20, with Ann, Bo, Gus.",
      ),
    )
    later = dig.request("Survey", "Ann Bo Gus", entry, exit)
    _ = dig.officer.send(Server.booking.change(id, Edit.of(was, later)))
    expect dig.last_entry(id) == words
  })
}

test "a reservation's entry names no weekday for a way out after midnight" {
  play(() => {
    dig = Dig()
    expect dig.last_entry(dig.pieter.reserve("Night", "Cy", "23:30", "02:00"))
      == "Reserved Night on Monday 1 March: in 23:30–23:35 and out 02:00–02:05, with Cy."
  })
}

test "a mark and its undo each say what became of an extra way out for two" {
  play(() => {
    dig = Dig()
    survey = dig.survey_inside()
    dig.lerato.reserve_extra(survey, "Ann Bo", "14:00")
    dig.wait_until("13:00")
    dig.officer.mark_out(survey, "Ann Bo")
    expect dig.last_entry(survey)
      == "Marked Ann, Bo out. Still inside with Survey: Gus. That frees the extra way out for Ann, Bo, 14:00–14:10 on Monday 1 March."
    dig.officer.undo(survey, "Ann Bo")
    expect dig.last_entry(survey)
      == "Marked Survey as still inside: Ann, Bo. Ann, Bo have the extra way out again, 14:00–14:10 on Monday 1 March."
  })
}

test "the logbook has the newest entry first, and finds what a caver has been part of" {
  play(() => {
    dig = Dig()
    _ = dig.reserve_survey()
    tab = dig.pieter.open_tab("/logbook")
    expect tab.count(css("td.wrap")) == 8
    tab.type(css("input[type=search]"), "gus")
    expect becomes_true(5s, () => tab.count(css("td.wrap")) == 2)
    found = tab.texts(css("td.wrap"))
    expect found[0].starts_with("Reserved Survey")
      and found[1] == "Added Gus (9 min) to the roster."
  })
}
