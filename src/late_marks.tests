// Marking a crew inside once its way in has ended. Survey comes out at 15:00–15:19.
import test_tabs { css }
import server/scenarios
import ./dig { Dig }
import ./main { play }

with scenarios

const meets_survey = "has missed its way in, and would meet Survey coming out until 15:19. If it's through already, ask a safety officer to mark it."

test "a leader can't send a late crew in at one that's coming out" {
  play(() => {
    dig = Dig()
    (late, survey) = (dig.pieter.reserve("Late", "Cy", "12:30", "16:30"), dig.survey_inside())
    for time in ["14:56", "15:05", "15:18"] {
      dig.wait_until(time)
      expect dig.pieter.mark_inside(late) fails e and e.message == "Late {meets_survey}"
    }

    dig.wait_until("15:19")
    dig.lerato.mark_all_out(survey)
    dig.pieter.mark_inside(late)
  })
}

test "a late crew can be marked inside if it would be through before the other starts out" {
  play(() => {
    dig = Dig()
    (late, _) = (dig.pieter.reserve("Late", "Cy", "12:30", "16:30"), dig.survey_inside())
    dig.wait_until("14:55")
    dig.pieter.mark_inside(late)
  })
}

test "a crew is only late once its way in has ended" {
  play(() => {
    dig = Dig()
    (flo, _) = (dig.pieter.reserve("Scan", "Flo", "14:55", "16:00"), dig.survey_inside())
    dig.wait_until("14:59")
    if each(true, false) { return dig.pieter.mark_inside(flo) }
    dig.wait_until("15:00")
    expect dig.pieter.mark_inside(flo) fails e and e.message == "Scan {meets_survey}"
  })
}

test "an officer may mark a late crew, after a question that names the crew coming out"
    with test_tabs {
  play(() => {
    dig = Dig()
    _ = (dig.pieter.reserve("Late", "Cy", "12:30", "16:30"), dig.survey_inside())
    dig.wait_until("15:05")
    tab = dig.officer.open_tab("/")
    tab.click("Mark inside: Late")
    expect tab.has_text(
      css("dialog"),
      "ended at 12:35, and going in now would meet Survey coming out at 15:00–15:19.",
    )
    tab.click("They're inside")
    expect tab.texts(css("#roll-call dd")) == ["4 people", "Ann, Bo, Gus, Cy"]
  })
}

test "a late mark's question and refusal name each crew that would be met, and no other"
    with test_tabs {
  play(() => {
    dig = Dig()
    late = dig.pieter.reserve("Late", "Cy Di", "12:30", "15:24")
    _ = dig.pieter.reserve("Map", "Ed", "11:30", "15:15")
    _ = dig.pieter.reserve("Scan", "Flo", "11:40", "15:45")
    _ = dig.survey_inside()
    dig.wait_until("15:16")
    tab = dig.pieter.open_tab("/trips/{late}")
    tab.click("Mark inside: Late")
    expect tab.has_text(
      css("dialog"),
      "would meet Survey coming out at 15:00–15:19, and Map coming out at 15:15–15:20. If",
    )
    tab.click("They're inside")
    expect tab.has_text(
      css("body"),
      "would meet Survey coming out until 15:19, and Map coming out until 15:20. If",
    )
  })
}

test "a late mark's question names an extra way out that would be met" with test_tabs {
  play(() => {
    dig = Dig()
    _ = dig.pieter.reserve("Late", "Cy", "12:30", "16:30")
    dig.lerato.reserve_extra(dig.survey_inside(), "Gus", "13:00")
    dig.wait_until("13:00")
    tab = dig.officer.open_tab("/")
    tab.click("Mark inside: Late")
    expect tab.has_text(css("dialog"), "would meet Survey coming out at 13:00–13:09.")
  })
}
