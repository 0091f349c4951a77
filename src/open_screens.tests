// Marks that are made on a screen, or on a question, that has been open while things changed.
// Survey is Ann, Bo and Gus, booked in at 12:00–12:19 and out at 15:00–15:19.
import calls { Edit }
import test_tabs { css }
import server/scenarios { becomes_true, wait }
import ../share/trips
import ./booking
import ./dig { Dig, delay }
import ./main { play }

with scenarios, test_tabs

test "the first mark inside after a delay is saved" {
  play(() => {
    dig = Dig()
    survey = dig.reserve_survey()
    tab = dig.lerato.open_tab("/")
    dig.confirm(dig.preview(delay("12:00", 30)))
    dig.wait_until("12:30")
    tab.click("Mark inside: Survey")
    expect tab.has_text(css("dialog"), "through by 12:49.")
      and tab.has_text(css("dialog"), "Their way out, 15:30–15:49,")
    tab.click("They're inside")
    expect dig.trip(survey).status is :inside(_)
  })
}

test "the first count on the surface after a delay is saved" {
  set_time_limit(120s)
  play(() => {
    dig = Dig()
    survey = dig.reserve_survey()
    tab = dig.lerato.open_tab("/")
    dig.confirm(dig.preview(delay("12:00", 30)))
    dig.wait_until("15:49")
    tab.click("Confirm on the surface: Survey")
    tab.click("Everyone is on the surface")
    expect dig.trip(survey).status is :accounted_for
  })
}

test "the first undo by name after someone else's extra way out is saved" {
  play(() => {
    dig = Dig()
    survey = dig.survey_inside()
    dig.mark_out(survey, "Gus")
    tab = dig.lerato.open_tab("/trips/{survey}")
    dig.give_as_officer(survey, "Ann", "14:00")
    expect becomes_true(15s, () => tab.count(css(".extras li")) == 1)
    tab.click("Undo: Gus is still inside")
    expect trips.names(dig.trip(survey).cavers_inside()) == "Ann, Bo, Gus"
  })
}

test "a crew that's changed while its question is open only goes in on one that names its cavers" {
  play(() => {
    dig = Dig()
    survey = dig.reserve_survey()
    dig.wait_until("11:50")
    tab = dig.lerato.open_tab("/")
    tab.click("Mark inside: Survey")
    was = dig.officer.send(Server.booking.request_for(survey))
    swap = Edit.of(was, dig.request("Survey", "Ann Cy Gus", "12:00", "15:00"))
    _ = dig.officer.send(Server.booking.change(survey, swap))
    expect becomes_true(15s, () => tab.has_text(css("dialog"), "Ann, Cy, Gus."))
    tab.click("They're inside")
    expect dig.trip(survey).status is :booked  // She may not have noticed, so she's told.
    expect tab.has_text(css("dialog"), "this has changed")
    tab.click("They're inside")
    expect trips.names(dig.trip(survey).cavers_inside()) == "Ann, Cy, Gus"
  })
}

test "an open question follows the clock, and names a crew that would now be met" {
  play(() => {
    dig = Dig()
    survey = dig.reserve_survey()
    dig.mark_inside(dig.reserve("Scan", "Di Ed", "11:10", "12:25"))
    dig.wait_until("12:10")
    tab = dig.officer.open_tab("/")
    tab.click("Mark inside: Survey")
    expect tab.has_text(css("dialog"), "They all have to be through by 12:19.")
    wait(12m)
    expect tab.has_text(
      css("dialog"),
      "Their way in ended at 12:19, and going in now would meet Scan coming out at 12:25–12:35.",
    )
    tab.click("They're inside")
    expect dig.trip(survey).status is :inside(_)
  })
}
