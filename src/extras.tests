// Survey is Ann, Bo and Gus, who are inside from 12:00 and come out at 15:00–15:19.
import calls { Edit }
import tasks
import test_tabs { css, role }
import server/scenarios { kill, start }
import ./advice
import ./booking
import ./dig { Dig, thursday, times, tuesday }
import ./main { play }
import ./roster { Details }

with scenarios

test "only its leader or an officer gives a crew an extra way out, where the squeeze is free" {
  play(() => {
    dig = Dig()
    member = dig.invite_crew_member()
    (survey, _) = (dig.survey_inside(), dig.reserve_scan())
    dig.wait_until("13:00")
    expect dig.lerato.reserve_extra(survey, "Gus", "13:25") fails e
      and e.message == "The way out, 13:25–13:34, would meet Scan going in at 13:30–13:40."
    for other in [copy member, copy dig.pieter] {
      expect other.reserve_extra(survey, "Gus", "13:21") fails e and e.kind is :forbidden
    }

    dig.lerato.reserve_extra(survey, "Gus", "13:21")
    expect dig.extra_times(survey) == ["Gus 13:21–13:30"]
    expect dig.last_entry(survey)
      == "Reserved an extra way out for Gus, with Survey: 13:21–13:30 on Monday 1 March."
    expect dig.trip(survey).plan.exit().times() == "15:00–15:19"
  })
}

test "a leader's extra way out lies between the booked crossings, and an officer's may be later" {
  play(() => {
    dig = Dig()
    (survey, _) = (dig.survey_inside(), dig.reserve_scan())
    dig.wait_until("12:10")
    expect dig.lerato.reserve_extra(survey, "Ann", "12:18") fails e
      and e.message == "The crew is still going in until 12:19, so nobody can start out at 12:18."
    dig.lerato.reserve_extra(survey, "Ann", "12:19")
    expect dig.lerato.reserve_extra(survey, "Bo", "12:23") fails e
      and e.message.ends_with("own at 12:19–12:24.")
    expect dig.lerato.reserve_extra(survey, "Bo", "14:56") fails e
      and e.message == "The way out, 14:56–15:01, would overlap Survey's own at 15:00–15:19."
    dig.lerato.reserve_extra(survey, "Bo", "14:55")
    expect dig.lerato.reserve_extra(survey, "Gus", "15:19") fails e
      and e.message.starts_with("Only a safety officer can reserve a way out that's later")
    expect dig.officer.reserve_extra(survey, "Gus", "15:18") fails e
      and e.message.contains("own at 15:00")
    dig.officer.reserve_extra(survey, "Gus", "15:19")
    expect dig.extra_times(survey) == ["Ann 12:19–12:24", "Bo 14:55–15:00", "Gus 15:19–15:28"]
  })
}

test "an extra way out is only for a crew's cavers who are still inside, in the crew's order" {
  play(() => {
    dig = Dig()
    (survey, scan) = (dig.survey_inside(), dig.reserve_scan())
    dig.officer.mark_out(survey, "Bo")
    expect dig.lerato.reserve_extra(survey, "", "14:00") fails e
      and e.message == "Choose at least one caver."
    expect dig.lerato.reserve_extra(survey, each("Cy", "Ann Cy"), "14:00") fails e
      and e.message == "One of these cavers isn't with Survey."
    expect dig.lerato.reserve_extra(survey, "Ann Bo", "14:00") fails e
      and e.message == "Bo has already been marked out."
    expect dig.officer.reserve_extra(scan, "Di", "14:00") fails e
      and e.message == "Scan isn't marked inside."
    dig.lerato.reserve_extra(survey, "Gus Ann Gus", "14:00")
    expect dig.extra_times(survey) == ["Ann, Gus 14:00–14:14"]
  })
}

test "an extra way out starts within the next 24 hours, this minute included" {
  play(() => {
    dig = Dig()
    survey = dig.survey_inside()
    dig.wait_until("13:00")
    expect dig.officer.reserve_extra(survey, "Ann", "12:59") fails e
      and e.message == "That time has already passed. It's 13:00 at the dig."
    expect dig.officer.reserve_extra(survey, "Ann", "13:00", day: tuesday) fails e
      and e.message == "An extra way out has to start within the next 24 hours."
    dig.lerato.reserve_extra(survey, "Ann", "13:00")
    dig.officer.reserve_extra(survey, "Ann", "12:59", day: tuesday)
  })
}

// It's 13:00, and Bo and Gus have 14:00–14:14.
fn dig_with_extra() -> (Dig, Text) {
  dig = Dig()
  (survey, _) = (dig.survey_inside(), dig.reserve_scan())
  dig.wait_until("13:00")
  dig.lerato.reserve_extra(survey, "Bo Gus", "14:00")
  (dig, survey)
}

test "another crew may follow an extra way out, but not pass it" {
  play(() => {
    (dig, _) = dig_with_extra()
    expect dig.pieter.reserve("Dig", "Cy", "13:10", "14:09") fails e
      and e.message.contains("to pass")
    _ = dig.pieter.reserve("Dig", "Cy", "13:10", "14:10")
  })
}

test "a crew that goes in waits for an extra way out, and is offered times that do" {
  play(() => {
    (dig, _) = dig_with_extra()
    expect dig.pieter.reserve("Dig", "Flo", "14:13", "17:00") fails e
      and e.message == "The way in, 14:13–14:18, would meet Survey coming out at 14:00–14:14."
    advice = dig.pieter.send(Server.advice.about("", dig.ids("Flo"), times("14:13", "17:00")))
    expect advice.alternative.map(plan => plan.entry().times()) == "14:14–14:19"
    flo = dig.pieter.reserve("Dig", "Flo", "14:14", "17:00")
    dig.wait_until("14:05")
    expect dig.pieter.mark_inside(flo) fails e
      and e.message == "Wait until 14:14, since Survey comes out first."
  })
}

test "neither new limits nor a leader's late mark can send a crew at an extra way out" {
  play(() => {
    (dig, _) = dig_with_extra()
    flo = dig.pieter.reserve("Dig", "Flo", "13:55", "17:00")
    expect dig.officer.set_limits(usual_pace: 6) fails e
      and e.message.contains("coming out at 14:00–14:14")
    dig.wait_until("14:05")
    expect dig.pieter.mark_inside(flo) fails e
      and e.message.contains("Survey coming out until 14:14")
  })
}

test "an extra way out has the minutes that its cavers went in with" {
  play(() => {
    (dig, survey) = dig_with_extra()
    was = Details { name: "Gus", own_pace: 9 }
    change = Edit.of(was, Details { ..was, own_pace: 12 })
    _ = dig.officer.send(Server.roster.change(dig.ids("Gus")[0], change))
    dig.lerato.reserve_extra(survey, "Gus", "14:30")
    expect dig.extra_times(survey) == ["Bo, Gus 14:00–14:14", "Gus 14:30–14:39"]
  })
}

test "an extra way out blocks the squeeze days after its crew went in, and after a restart" {
  play(() => {
    dig = Dig()
    survey = dig.survey_inside()
    dig.wait_until("08:00", day: thursday)
    dig.officer.reserve_extra(survey, "Ann Bo Gus", "09:00", day: thursday)
    kill()
    start([])
    expect dig.pieter.reserve("Dig", "Flo", "09:10", "11:00", day: thursday) fails e
      and e.message == "The way in, 09:10–09:15, would meet Survey coming out at 09:00–09:19."
    _ = dig.pieter.reserve("Dig", "Flo", "09:19", "11:00", day: thursday)
  })
}

test "of an extra way out and a way in that are asked for at once, exactly one is given" {
  play(() => {
    dig = Dig()
    (survey, _) = (dig.survey_inside(), dig.reserve_scan())
    dig.wait_until("13:00")
    coming_out = Server.extras.reserve(survey, dig.lerato.extra("Ann", "14:00"))
    going_in = Server.booking.reserve(dig.request("Dig", "Flo", "14:00", "17:00"))
    simulate(only: [], () => {
      replies = tasks.map_index(2, i => {
        if i == 0 { dig.lerato.post_call(coming_out) } else { dig.pieter.post_call(going_in) }
      })

      expect replies.count(reply => reply.status() < 300) == 1
      expect replies.count(reply => reply.contains("would meet")) == 1
    })
  })
}

// ## Freeing one, and taking it back

test "an undo takes back a freed extra way out, or goes ahead without one that has been taken" {
  play(() => {
    dig = Dig()
    (survey, _) = (dig.survey_inside(), dig.reserve_scan())
    dig.wait_until("13:00")
    dig.lerato.reserve_extra(survey, "Ann", "14:00")
    dig.wait_until("13:10")
    dig.officer.mark_out(survey, "Ann")
    slot = "14:00–14:05 on Monday 1 March"
    expect dig.last_entry(survey).ends_with("Gus. That frees the extra way out for Ann, {slot}.")
    flo = dig.pieter.reserve("Dig", "Flo", "14:00", "17:00")
    is_taken = each(true, false)
    if not is_taken { dig.pieter.cancel(flo) }
    dig.officer.undo(survey, "Ann")
    expect dig.trip(survey).cavers_inside().size == 3
    if is_taken {
      expect dig.last_entry(survey)
        == "Marked Survey as still inside: Ann. Ann has lost the extra way out, {slot}, since it no longer fits."
      dig.pieter.cancel(flo)
      expect dig.extra_times(survey) == []
    } else {
      expect dig.last_entry(survey).ends_with("Ann. Ann has the extra way out again, {slot}.")
      expect dig.extra_times(survey) == ["Ann 14:00–14:05"]
    }
  })
}

test "an extra way out keeps its full length unless all of its cavers are out before it begins" {
  play(() => {
    (dig, survey) = dig_with_extra()
    dig.officer.mark_out(survey, "Gus")
    expect dig.extra_times(survey) == ["Bo, Gus 14:00–14:14"]
    (at, left) = each<(Str, List<Text>)>(("13:59", []), ("14:00", ["Bo, Gus 14:00–14:14"]))
    dig.wait_until(at)
    dig.officer.mark_out(survey, each("Bo", "Ann Bo"))
    expect dig.extra_times(survey) == left
  })
}

test "an undo doesn't take back an extra way out that a crewmate has since been given" {
  play(() => {
    (dig, survey) = dig_with_extra()
    dig.officer.mark_out(survey, "Bo Gus")
    dig.lerato.reserve_extra(survey, "Ann", "14:13")
    dig.officer.undo(survey, "Bo Gus")
    expect dig.extra_times(survey) == ["Ann 14:13–14:18"]
    expect dig.last_entry(survey).contains("Bo, Gus have lost the extra way out, 14:00–14:14")
  })
}

// ## Through the page

test "the form for an extra way out explains a clash, and offers a time that fits" with test_tabs {
  play(() => {
    dig = Dig()
    (survey, scan) = (dig.survey_inside(), dig.reserve_scan())
    dig.wait_until("13:00")
    for id in [copy survey, scan] {
      expect not dig.pieter.open_tab("/trips/{id}").is_visible("Extra way out")
    }

    tab = dig.lerato.open_tab("/trips/{survey}")
    tab.click("Extra way out")
    expect tab.value("Way out starts") == "13:05" and tab.is_disabled("Reserve it")
    tab.click(role(:checkbox, "Gus"))
    tab.type("Way out starts", "13:25")
    expect tab.texts(css("#problem"))
      == ["The way out, 13:25–13:34, would meet Scan going in at 13:30–13:40."]
    expect tab.texts(css("#alternative"))
      == ["The next that fits is 13:40–13:49, on Monday 1 March."]
    tab.click("Use that time")
    expect tab.texts(css("#fitting")) == ["13:40–13:49 on Monday 1 March, which is 9 min."]
    tab.click("Reserve it")
    expect dig.extra_times(survey) == ["Gus 13:40–13:49"] and tab.count(css("dialog")) == 0
  })
}

test "a time that passes while an officer's form is open is refused, and isn't taken for tomorrow's"
    with test_tabs {
  play(() => {
    dig = Dig()
    survey = dig.survey_inside()
    dig.wait_until("13:00")
    tab = dig.officer.open_tab("/trips/{survey}")
    tab.click("Extra way out")
    tab.click(role(:checkbox, "Gus"))
    tab.type("Way out starts", "13:00")
    dig.wait_until("13:01")
    tab.click("Reserve it")
    expect tab.has_text(css(".form-error"), "already passed") and dig.extra_times(survey) == []
  })
}
