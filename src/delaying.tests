// Survey is booked in at 12:00–12:19 and out at 15:00–15:19, and Scan at 13:30–13:40 and
// 16:00–16:10.
import calls { Edit }
import tasks
import time { Date }
import server/scenarios { kill, move_clock, start }
import ./booking
import ./dig { Dig, delay, monday, tuesday }
import ./logbook
import ./main { play }
import ./people { invited }
import ./timetable

with scenarios

const survey_as_booked = "12:00–12:19 15:00–15:19"
const scan_as_booked = "13:30–13:40 16:00–16:10"

fn described(slots: Slots) -> Text {
  "{slots.way_in.times_on(monday)} {slots.way_out.times_on(monday)}"
}

fn saved_times(dig: Dig, ids: [Text]) -> List<Text> {
  ids.map(id => described(Slots(dig.trip(id).plan)))
}

fn listed(shown: Preview) -> List<Text> { shown.moves.map(it => "{it.name} {described(it.to)}") }

fn entries(dig: Dig, id: Str) -> Int { dig.pieter.send(Server.logbook.of_trip(id)).size }

// Expects the form to give just these reasons, and a confirmation to change nothing.
fn expect_refused(dig: Dig, wanted: Delay, ids: [Text], problems: List<Text>) {
  (shown, before) = (dig.officer.preview(wanted), ids.map(id => (dig.trip(id), entries(dig, id))))
  expect shown.problems == problems
  for sent in [copy shown, Preview { ..shown, problems: [] }] {
    expect dig.officer.confirm(sent) fails e and e.message == "Nothing has moved. {problems[0]}"
  }

  expect ids.map(id => (dig.trip(id), entries(dig, id))) == before
}

test "a delay moves each trip as listed, with its leader and its cavers, and outlasts a restart" {
  play(() => {
    dig = Dig()
    ids: List<Text> = [dig.reserve_survey(), dig.reserve_scan()]
    shown = dig.officer.preview(delay("12:00", 30))
    expect listed(shown) == ["Survey 12:30–12:49 15:30–15:49", "Scan 14:00–14:10 16:30–16:40"]
    expect shown.moves.map(it => described(it.from)) == [survey_as_booked, scan_as_booked]
    expect saved_times(dig, ids) == [survey_as_booked, scan_as_booked]
    dig.officer.confirm(shown)
    kill()
    start([])
    expect saved_times(dig, ids) == ["12:30–12:49 15:30–15:49", "14:00–14:10 16:30–16:40"]
    day = dig.pieter.send(Server.timetable.day(none))
    expect day.trips.map(it => "{it.leader}: {it.trip.plan.names()}")
      == ["lerato: Ann, Bo, Gus", "pieter: Di, Ed"]
  })
}

test "a delay moves only the crossings that start from the given minute" {
  play(() => {
    dig = Dig()
    ids: List<Text> = [dig.reserve_survey(), dig.reserve_scan()]
    (from, survey, scan) = each(
      ("12:01", "12:00–12:19 15:30–15:49", "14:00–14:10 16:30–16:40"),
      ("16:00", survey_as_booked, "13:30–13:40 16:30–16:40"),
      ("16:01", survey_as_booked, scan_as_booked),
    )
    dig.officer.delay_day(from, 30)
    expect saved_times(dig, ids) == [survey, scan]
    expect ids.map(id => entries(dig, id) == 1)
      == [survey == survey_as_booked, scan == scan_as_booked]
  })
}

test "a delay starts from this minute at the earliest, and is of 1 to 240 minutes" {
  play(() => {
    dig = Dig()
    ids: List<Text> = [dig.reserve_survey(), dig.reserve_scan()]
    expect_refused(dig, delay("10:59", 30), ids, [
      "That time has already passed. It's 11:00 at the dig.",
    ])
    call = Server.delaying.confirm(Seen.of(dig.officer.preview(delay("11:00", 240))))
    for minutes in [0, 241] {
      body = call.body.replace(`"minutes":240`, "\"minutes\":{minutes}")
      expect dig.officer.client.post("/_calls/delaying/confirm", body)
        .contains("from 1 to 240 minutes")
    }

    dig.officer.send(call)
    expect saved_times(dig, ids) == ["16:00–16:19 19:00–19:19", "17:30–17:40 20:00–20:10"]
  })
}

test "only a safety officer can delay the day, even if all of its trips are one leader's" {
  play(() => {
    dig = Dig()
    _ = dig.reserve_survey()
    shown = dig.officer.preview(delay("12:00", 30))
    for person in [copy dig.lerato, dig.invite_crew_member()] {
      expect person.send(Server.delaying.preview(shown.delay)) fails e and e.kind is :forbidden
      expect person.send(Server.delaying.confirm(Seen.of(shown))) fails e and e.kind is :forbidden
    }
  })
}

test "a delay may push a trip past midnight, but not into one of the next day's" {
  play(() => {
    dig = Dig()
    night = dig.pieter.reserve("Night", "Cy", "23:30", "02:00")
    ids: List<Text> = [dig.reserve_survey(), dig.reserve_scan()]
      + [night, dig.pieter.reserve("Early", "Flo", "02:45", "04:00", day: tuesday)]
    expect_refused(dig, delay("12:00", 45), ids, [
      "Night wouldn't fit. The way out, 02:45–02:50, would meet Early going in at 02:45–02:50.",
    ])
    dig.officer.delay_day("12:00", 40)
    expect saved_times(dig, ids[2..])
      == ["Tue 00:10–00:15 Tue 02:40–02:45", "Tue 02:45–02:50 Tue 04:00–04:05"]
  })
}

test "a way out after midnight is delayed with its own day, if its way in doesn't move" {
  play(() => {
    dig = Dig()
    _ = dig.pieter.reserve("Night", "Cy", "23:30", "00:00")
    expect dig.officer.preview(delay("23:31", 10)).moves == []
    expect listed(dig.officer.preview(delay("00:00", 10, day: tuesday)))
      == ["Night 23:30–23:35 Tue 00:10–00:15"]
  })
}

test "a delay doesn't move a cancelled trip" {
  play(() => {
    dig = Dig()
    ids: List<Text> = [dig.reserve_survey(), dig.reserve_scan()]
    dig.pieter.cancel(ids[1])
    shown = dig.officer.preview(delay("12:00", 15))
    expect listed(shown) == ["Survey 12:15–12:34 15:15–15:34"] and shown.unmoved == []
    dig.officer.confirm(shown)
    expect saved_times(dig, ids) == ["12:15–12:34 15:15–15:34", scan_as_booked]
    expect entries(dig, ids[1]) == 2
  })
}

test "of two officers who confirm the same list at once, one delays the day" {
  play(() => {
    dig = Dig()
    ids: List<Text> = [dig.reserve_survey(), dig.reserve_scan()]
    officers = [copy dig.officer.client, invited("olga", :officer).0]
    call = Server.delaying.confirm(Seen.of(dig.officer.preview(delay("12:00", 30))))
    simulate(only: [], () => {
      replies = tasks.map_index(2, i => officers[i].post_call(call))
      expect replies.count(reply => reply.contains("Nothing has moved")) == 1
      expect saved_times(dig, ids) == ["12:30–12:49 15:30–15:49", "14:00–14:10 16:30–16:40"]
    })
  })
}

test "a delay whose list is no longer true moves nothing" {
  play(() => {
    dig = Dig()
    ids: List<Text> = [dig.reserve_survey(), dig.reserve_scan()]
    shown = dig.officer.preview(delay("11:50", 30))
    request = dig.request("Survey", "Ann Bo Gus", "12:00", "15:00")
    smaller = Edit.of(request, dig.request("Survey", "Ann Bo", "12:00", "15:00"))
    match each(0..5) {
      0 => _ = dig.pieter.reserve("Map", "Flo", "18:00", "19:00")
      1 => _ = dig.lerato.send(Server.booking.change(ids[0], smaller))
      2 => dig.officer.cancel(ids[0])
      3 => {
        dig.wait_until("11:45")
        dig.officer.mark_inside(ids[0])
      }
      else => dig.wait_until("11:51")
    }

    expect dig.officer.confirm(shown) fails e and e.message.starts_with("Nothing has moved")
    expect saved_times(dig, ids[1..]) == [scan_as_booked]
  })
}

test "a delay leaves a crew that has gone in where it is, and the rest have to fit around it" {
  play(() => {
    dig = Dig()
    (survey, scan) = (dig.survey_inside(), dig.reserve_scan())
    dig.lerato.reserve_extra(survey, "Gus", "14:10")
    ids: List<Text> = [copy survey, scan]
    expect_refused(dig, delay("12:00", 31), ids, [
      "Scan wouldn't fit. The way in, 14:01–14:11, would meet Survey coming out at 14:10–14:19.",
    ])
    shown = dig.officer.preview(delay("12:00", 30))
    expect shown.unmoved.flat_map(it => it.crossings.map(way => "{it.name} {way.times()}"))
      == ["Survey 12:00–12:19", "Survey 14:10–14:19", "Survey 15:00–15:19"]
    dig.officer.confirm(shown)
    expect saved_times(dig, ids) == [survey_as_booked, "14:00–14:10 16:30–16:40"]
    expect dig.extra_times(survey) == ["Gus 14:10–14:19"]
  })
}

test "a delay leaves a crew that may have gone in unmarked its way out and its warning" {
  play(() => {
    dig = Dig()
    ids: List<Text> = [dig.reserve_survey(), dig.pieter.reserve("Scan", "Di Ed", "14:30", "16:00")]
    dig.wait_until("14:00")
    expect_refused(dig, delay("14:00", 30), ids, [
      "Scan wouldn't fit. The way in, 15:00–15:10, would meet Survey coming out at 15:00–15:19.",
    ])
    shown = dig.officer.preview(delay("14:00", 120))
    expect listed(shown) == ["Scan 16:30–16:40 18:00–18:10"]
    expect shown.unmoved.map(it => copy it.name) == ["Survey"]
    dig.officer.confirm(shown)
    expect saved_times(dig, ids) == [survey_as_booked, "16:30–16:40 18:00–18:10"]
    expect dig.pieter.reserve("Dig", "Cy", "15:05", "17:00") fails e
      and e.message.ends_with("would meet Survey coming out at 15:00–15:19.")
    dig.wait_until("15:19")
    dig.lerato.account_for(ids[0])
  })
}

test "an unmarked trip can be delayed up to the minute that its way in starts" {
  play(() => {
    dig = Dig()
    ids: List<Text> = [dig.reserve_survey()]
    (now, from, times) = each(
      ("12:00", "12:00", "12:30–12:49 15:30–15:49"),
      ("11:00", "12:01", "12:00–12:19 15:30–15:49"),
      ("12:00", "12:01", "12:00–12:19 15:30–15:49"),
      ("12:01", "12:01", survey_as_booked),
      ("15:00", "15:00", survey_as_booked),
    )
    dig.wait_until(now)
    shown = dig.officer.preview(delay(from, 30))
    expect shown.moves.is_empty() == (times == survey_as_booked)
    dig.officer.confirm(shown)
    expect saved_times(dig, ids) == [times]
  })
}

test "a delay that was listed before a trip's way in started doesn't move it afterwards" {
  play(() => {
    dig = Dig()
    ids: List<Text> = [dig.reserve_survey(), dig.reserve_scan()]
    shown = dig.officer.preview(delay("13:00", 10))
    dig.wait_until("12:01")
    expect dig.officer.confirm(shown) fails e and e.message.starts_with("Nothing has moved")
    expect saved_times(dig, ids) == [survey_as_booked, scan_as_booked]
  })
}

test "a way out isn't delayed past the longest stay" {
  play(() => {
    dig = Dig()
    ids: List<Text> = [dig.reserve_survey(), dig.reserve_scan()]
    expect dig.officer.preview(delay("12:01", 161)).problems == []
    expect_refused(dig, delay("12:01", 162), ids, [
      "Survey on Monday 1 March would be underground for 6 h 1 min, and the longest stay is 6 h.",
    ])
  })
}

test "a refused delay names every trip in the way, but none that's only there because it's stuck" {
  play(() => {
    dig = Dig()
    ids: List<Text> = [
      dig.pieter.reserve("Long", "Ann", "17:05", "23:00"),
      dig.pieter.reserve("Night", "Cy", "22:00", "23:30"),
      dig.pieter.reserve("Early", "Flo", "00:30", "04:00", day: tuesday),
      dig.pieter.reserve("Again", "Cy", "00:10", "05:00", day: tuesday),
    ]
    expect_refused(dig, delay("18:00", 60), ids, [
      "Long on Monday 1 March would be underground for 7 h, and the longest stay is 6 h.",
      "Night wouldn't fit. Cy is with Again from 00:10 to 05:05.",
      "Night wouldn't fit. The way out, 00:30–00:35, would meet Early going in at 00:30–00:35.",
    ])
  })
}

test "a trip that missed new limits while the server's clock was fast isn't moved on the old ones" {
  play(() => {
    dig = Dig()
    ids: List<Text> = [dig.reserve_survey()]
    move_clock(4h)
    dig.officer.set_limits(usual_pace: 6)
    move_clock(-4h)
    expect_refused(dig, delay("12:00", 30), ids, [
      "The limits or the roster have changed since Survey on Monday 1 March was timed. Change or cancel it first.",
    ])
  })
}

test "no trip is delayed off the end of the calendar" {
  play(() => {
    (dig, day) = (Dig(), Date { year: 9999, month: 12, day: 31 })
    ids: List<Text> = [dig.pieter.reserve("Last", "Cy", "23:30", "23:40", day: day)]
    expect_refused(dig, delay("00:00", 30, day: day), ids, [
      "Last on Friday 31 December would go in after the calendar ends.",
    ])
    dig.officer.delay_day("00:00", 29, day: day)
  })
}
