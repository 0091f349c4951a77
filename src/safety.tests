import test_tabs { css }
import server/scenarios { move_clock }
import ./booking
import ./dig { Dig }
import ./main { play }
import ./roster

with scenarios

test "a slower pace lengthens every trip that can still go, even one that's late" {
  play(() => {
    dig = Dig()
    (survey, follower) =
      (dig.reserve_survey(), dig.pieter.reserve("Dig", "Cy Di", "12:17", "16:00"))
    dig.wait_until("12:05")
    dig.officer.set_limits(usual_pace: 7, longest_stay: 300)
    expect dig.trip(survey).plan.exit().times() == "15:00–15:23"
    expect dig.trip(follower).plan.entry().times() == "12:17–12:31"
    expect dig.trip(follower).plan.longest_stay == 300
  })
}

test "limits that would break a trip are refused, and nothing changes" {
  play(() => {
    dig = Dig()
    survey = dig.reserve_survey()
    _ = dig.pieter.reserve("Dig", "Cy", "15:19", "16:00")
    expect dig.officer.set_limits(usual_pace: 6) fails e
      and e.message.contains("15:00–15:21, would meet Dig")
    expect dig.officer.set_limits(longest_stay: 198) fails e
      and e.message.starts_with("Change or cancel Survey on Monday 1 March")
    expect dig.trip(survey).plan.exit().times() == "15:00–15:19"
    expect dig.lerato.limits() == Limits { usual_pace: 5, longest_stay: 360 }
    dig.officer.set_limits(longest_stay: 199)
  })
}

test "new limits neither shorten the exit of a crew that's inside, nor grow another trip into it" {
  play(() => {
    dig = Dig()
    survey = dig.survey_inside()
    _ = dig.pieter.reserve("Dig", "Cy", "14:55", "15:30")
    expect dig.officer.set_limits(usual_pace: 6) fails e
      and e.message.contains("would meet Survey coming out")
    dig.officer.set_limits(usual_pace: 1, longest_stay: 60)
    expect dig.trip(survey).plan.exit().times() == "15:00–15:19"
  })
}

// Cy's trip seemed to be over when the usual pace went up to nine minutes.
fn trip_that_missed_limits(dig: Dig) -> Text {
  id = dig.pieter.reserve("Dig", "Cy", "11:10", "12:00")
  move_clock(2h)
  dig.officer.set_limits(usual_pace: 9)
  move_clock(-2h)
  id
}

test "a trip that missed new limits while the server's clock was fast can't go in on the old ones" {
  play(() => {
    dig = Dig()
    id = trip_that_missed_limits(dig)
    expect dig.pieter.mark_inside(id) fails e
      and e.message
        == "The limits or the roster have changed since Dig was timed. Change the trip and save it before it goes in."
    request = dig.pieter.send(Server.booking.request_for(id))
    _ = dig.pieter.send(Server.booking.change(id, Edit.of(request, request)))
    dig.pieter.mark_inside(id)
    expect dig.trip(id).plan.exit().times() == "12:00–12:09"
  })
}

test "a trip that missed new limits is timed again by the next change to the roster" {
  play(() => {
    dig = Dig()
    id = trip_that_missed_limits(dig)
    if each(true, false) {
      _ = dig.officer.send(Server.roster.add(roster.Details { name: "Hal" }))
    } else {
      ann = copy dig.officer.send(Server.roster.list())[0]
      dig.officer.send(Server.roster.remove(calls.Seen.of(ann)))
    }

    expect dig.trip(id).plan.exit().times() == "12:00–12:09"
  })
}

test "the officer sees what's in the way of new limits, and a leader can't set them"
    with test_tabs {
  play(() => {
    dig = Dig()
    _ = dig.reserve_survey()
    tab = dig.officer.open_tab("/safety")
    tab.click("Change the limits")
    tab.type("Longest stay, in minutes", "120")
    expect tab.has_text(css(".obstacle"), "Survey on Monday 1 March. That's 3 h 19 min underground")
    tab.type("Longest stay, in minutes", "270")
    tab.type("Minutes for each person", "6")
    expect tab.count(css(".obstacle")) == 0
    tab.click("Set limits")
    expect tab.texts(css(".stats dt + dd")) == ["6 min", "4 h 30 min"]

    expect not dig.lerato.open_tab("/safety").is_visible("Change the limits")
    expect dig.lerato.set_limits(longest_stay: 999) fails e and e.kind is :forbidden
  })
}
