// The form for delaying the day. Survey is booked in at 12:00–12:19 and out at 15:00–15:19, and
// Scan at 13:30–13:40 and 16:00–16:10.
import test_tabs { BrowserTab, css }
import server/scenarios { becomes_true, kill, start, wait }
import ./dig { Dig, delay, tuesday }
import ./main { play }

with scenarios, test_tabs

fn filled_form(dig: Dig, from: Str, minutes: Str, address: Str = "/") -> BrowserTab {
  tab = dig.officer.open_tab(address)
  tab.click("Delay the day")
  tab.type("From", from)
  tab.type("Delay, in minutes", minutes)
  tab
}

fn listed(tab: BrowserTab) -> List<Text> { tab.texts(css(".move strong, .move p")) }

test "a delay's form lists the old times and the new, which the timetable has once it's confirmed" {
  play(() => {
    dig = Dig()
    _ = (dig.reserve_survey(), dig.reserve_scan())
    tab = filled_form(dig, "12:01", "45")
    expect listed(tab)[..3]
      == ["Survey", "In 12:00–12:19 (stays)", "Out 15:45–16:04 (was 15:00–15:19)"]
    tab.type("From", "12:00")
    tab.type("Delay, in minutes", "30")
    expect tab.is_visible("2 trips would move by 30 min")
    expect listed(tab) == [
      "Survey",
      "In 12:30–12:49 (was 12:00–12:19)",
      "Out 15:30–15:49 (was 15:00–15:19)",
      "Scan",
      "In 14:00–14:10 (was 13:30–13:40)",
      "Out 16:30–16:40 (was 16:00–16:10)",
    ]
    tab.press_in("From", "enter")
    tab.click("Confirm the delay")
    expect tab.count(css("dialog")) == 0 and tab.is_visible("2 trips have moved.")
    for _ in 0..2 {
      expect tab.texts(css(".turn strong"))
        == ["12:30–12:49", "14:00–14:10", "15:30–15:49", "16:30–16:40"]
      expect tab.is_visible("Survey: in 12:30–12:49, out 15:30–15:49")
      expect tab.is_visible("Scan: in 14:00–14:10, out 16:30–16:40")
      kill()
      start([])
      tab.reload()
    }
  })
}

test "a delay's list can be read on a phone, with a long name and times on another day" {
  play(() => {
    dig = Dig()
    _ = (
      dig.reserve_survey(),
      dig.reserve_scan(),
      dig.pieter.reserve("N".repeat(60), "Cy", "23:30", "02:00"),
    )
    tab = filled_form(dig, "12:00", "40")
    expect listed(tab)[7..]
      == ["In Tue 00:10–00:15 (was 23:30–23:35)", "Out Tue 02:40–02:45 (was Tue 02:00–02:05)"]
    for width in [320, 390] {
      tab.resize(width, 700)
      expect not tab.overflows_horizontally(css("html"))
        and not tab.overflows_horizontally(css("dialog"))
      expect tab.bounding_boxes(css(".move strong, .move span"))
        .all(it => it.x + it.width <= F64(width))
    }

    tab.click("Confirm the delay")
    expect tab.is_visible("3 trips have moved.")
  })
}

test "only an officer is offered a delay, for today or a later day, from its next crossing" {
  play(() => {
    dig = Dig()
    _ = (
      dig.reserve_survey(),
      dig.reserve_scan(),
      dig.pieter.reserve("Night", "Cy", "23:57", "02:00"),
    )
    for person in [copy dig.lerato, dig.invite_crew_member()] {
      expect not person.open_tab("/").is_visible("Delay the day")
    }

    expect not dig.officer.open_tab("/?day=2027-02-28").is_visible("Delay the day")
    for (day, from) in [("01", "12:00"), ("02", "02:00"), ("03", "00:00")] {
      tab = dig.officer.open_tab("/?day=2027-03-{day}")
      tab.click("Delay the day")
      expect tab.value("From") == from
    }
  })
}

test "a delay's form says when there's nothing to move, or why it can't be done" {
  play(() => {
    dig = Dig()
    _ = (
      dig.reserve_survey(),
      dig.reserve_scan(),
      dig.pieter.reserve("Night", "Cy", "23:30", "02:00"),
    )
    _ = dig.pieter.reserve("Early", "Flo", "02:45", "04:00", day: tuesday)
    tab = filled_form(dig, "23:31", "45")
    expect tab.is_visible("There's nothing to move") and tab.is_disabled("Confirm the delay")
    for (from, problem) in [
      ("10:59", "That time has already passed. It's 11:00 at the dig."),
      (
        "12:00",
        "Night wouldn't fit. The way out, 02:45–02:50, would meet Early going in at 02:45–02:50.",
      ),
    ] {
      tab.type("From", from)
      expect tab.texts(css(".problem")) == [problem] and listed(tab) == []
      expect tab.is_disabled("Confirm the delay")
    }

    for minutes in ["0", "241", ""] {
      tab.type("Delay, in minutes", "40")
      tab.type("Delay, in minutes", minutes)
      expect tab.has_text(css("dialog"), "from 1 to 240 minutes")
        and not tab.is_visible("Confirm the delay")
    }
  })
}

test "if a delay's list has changed, a press moves nothing, and the officer is shown the new one" {
  play(() => {
    dig = Dig()
    survey = dig.reserve_survey()
    tab = filled_form(dig, "12:00", "30")
    has_been_drawn = each(true, false)
    if not has_been_drawn { tab.set_network(:offline) }
    dig.officer.delay_day("12:00", 30)
    if has_been_drawn { wait(15s) }
    expect listed(tab)[1].starts_with(if has_been_drawn { "In 13:00" } else { "In 12:30" })
    tab.click("Confirm the delay")
    tab.set_network(:ok)
    wait(15s)
    expect dig.trip(survey).plan.entry().times() == "12:30–12:49"
    expect listed(tab)[1] == "In 13:00–13:19 (was 12:30–12:49)"
    why = if has_been_drawn { "this has changed" } else { "Nothing has moved" }
    expect tab.has_text(css(".form-error"), why)
    tab.click("Confirm the delay")
    expect dig.trip(survey).plan.entry().times() == "13:00–13:19"
  })
}

test "a delay whose reply is lost is made once" {
  play(() => {
    dig = Dig()
    survey = dig.reserve_survey()
    tab = filled_form(dig, "12:00", "30")
    tab.set_network(:lost_reply(1))
    tab.click("Confirm the delay")
    expect becomes_true(30s, () => tab.count(css("dialog")) == 0)
    expect dig.trip(survey).plan.entry().times() == "12:30–12:49"
  })
}

test "a time that passes while a delay's form is open is refused" {
  play(() => {
    dig = Dig()
    _ = dig.reserve_survey()
    tab = filled_form(dig, "11:00", "30")
    expect not tab.is_disabled("Confirm the delay")
    wait(70s)
    expect tab.texts(css(".problem")) == ["That time has already passed. It's 11:01 at the dig."]
    expect tab.is_disabled("Confirm the delay")
  })
}

test "a delay's form says which crews keep their times, since they have gone in or may have" {
  play(() => {
    dig = Dig()
    (survey, _) = (dig.survey_inside(), dig.reserve_scan())
    _ = dig.pieter.reserve("Map", "Cy", "17:00", "18:00")
    dig.lerato.reserve_extra(survey, "Gus", "14:10")
    dig.wait_until("13:31")
    tab = filled_form(dig, "13:31", "30")
    expect listed(tab)
      == ["Map", "In 17:30–17:35 (was 17:00–17:05)", "Out 18:30–18:35 (was 18:00–18:05)"]
    expect tab.texts(css(".unmoved")) == [
      "Survey has gone in, so it keeps its times: coming out at 14:10–14:19, coming out at 15:00–15:19.",
      "Scan may have gone in unmarked, so it keeps its times: coming out at 16:00–16:10.",
    ]
  })
}
