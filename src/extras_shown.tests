// Where extra ways out are shown. Survey is Ann, Bo and Gus, who come out at 15:00–15:19.
import calls { Edit }
import test_tabs { css }
import server/scenarios { becomes_true, kill, start }
import ./dig { Dig, pick_caver, thursday }
import ./main { play }
import ./roster { Details }

with scenarios, test_tabs

test "the running order, the day's figures, the watch and the trip's screen have an extra way out" {
  play(() => {
    dig = Dig()
    (survey, _) = (dig.survey_inside(), dig.reserve_scan())
    dig.wait_until("13:00")
    dig.lerato.reserve_extra(survey, "Gus", "13:21")
    tab = dig.pieter.open_tab("/")
    expect tab.texts(css(".turn strong"))
      == ["12:00–12:19", "13:21–13:30", "13:30–13:40", "15:00–15:19", "16:00–16:10"]
    expect tab.texts(css(".turn small"))[1] == "Survey, extra way out for Gus"
    expect tab.texts(css("#day-summary")) == ["2 trips · squeeze blocked for 1 h 7 min"]
    expect tab.texts(css("#next-crossing dd"))
      == ["13:21", "Survey (extra for Gus) coming out, 21 min from now"]
    dig.wait_until("13:21")
    expect tab.texts(css("#squeeze-now dd"))
      == ["Coming out", "Survey (extra for Gus), until 13:30"]
    tab.visit("/trips/{survey}")
    expect tab.texts(css(".extras strong")) == ["13:21–13:30"]
    expect tab.texts(css(".extras small")) == ["Gus · Monday 1 March"]
    expect tab.texts(css(".history p"))[2].contains("for Gus, with Survey: 13:21–13:30")
  })
}

fn missed(dig: Dig) -> List<Text> {
  tab = dig.pieter.open_tab("/")
  expect tab.count(css(".overdue-alert")) == 0
  found = tab.texts(css("#roll-call .missed"))
  tab.close()
  found
}

test "the roll call says who missed an extra way out, until they're out or are given another" {
  play(() => {
    dig = Dig()
    survey = dig.survey_inside()
    dig.lerato.reserve_extra(survey, "Ann Bo", "14:00")
    dig.officer.reserve_extra(survey, "Ann Bo Gus", "18:00")
    dig.wait_until("14:09")
    expect missed(dig) == []
    dig.wait_until("14:10")
    expect missed(dig) == ["Ann, Bo missed the extra way out at 14:00–14:10."]
    dig.lerato.reserve_extra(survey, "Ann", "14:30")
    expect missed(dig) == ["Bo missed the extra way out at 14:00–14:10."]
    dig.officer.mark_out(survey, "Bo")
    expect missed(dig) == []
    dig.wait_until("14:35")
    expect missed(dig) == ["Ann missed the extra way out at 14:30–14:35."]
  })
}

test "an extra way out that an undo took back can be missed, and one that it lost can't" {
  play(() => {
    dig = Dig()
    survey = dig.survey_inside()
    dig.lerato.reserve_extra(survey, "Ann", "14:00")
    dig.officer.mark_out(survey, "Ann")
    is_lost = each(true, false)
    if is_lost { _ = dig.pieter.reserve("Dig", "Flo", "14:00", "17:00") }
    dig.officer.undo(survey, "Ann")
    dig.wait_until("14:05")
    expect missed(dig).has("Ann missed the extra way out at 14:00–14:05.") != is_lost
  })
}

test "a later extra way out lifts nothing that being overdue brings, and the alert gives its times" {
  play(() => {
    dig = Dig()
    (survey, _) = (dig.survey_inside(), dig.reserve_scan())
    _ = dig.pieter.reserve("Evening", "Ann", "17:30", "19:00")
    flo = dig.pieter.reserve("Dig", "Flo", "15:30", "17:00")
    dig.lerato.reserve_extra(survey, "Gus", "14:00")
    dig.wait_until("15:30")
    dig.officer.reserve_extra(survey, "Ann Bo Gus", "18:00")
    tab = dig.pieter.open_tab("/")
    expect tab.texts(css(".overdue-alert")) == [
      "Survey is 11 min overdue. Ann, Bo, Gus should have been out by 15:19. Extra way out for Ann, Bo, Gus: 18:00–18:19.",
    ]
    expect tab.texts(css("#squeeze-now dd"))[0] == "Keep clear"
    expect dig.pieter.mark_inside(flo) fails e and e.message.starts_with("Survey is overdue")

    dig.officer.mark_out(survey, "Gus")
    expect becomes_true(15s, () => not tab.has_text(css(".overdue-alert"), "Gus"))
    tab.visit("/reserve?day=2027-03-02")
    tab.type("Crew name", "Sieving")
    for name in ["Bo", "Cy", "Gus"] { pick_caver(tab, name) }
    expect tab.texts(css(".overdue-caver"))
      == ["Bo is overdue with Survey, and can't go in again until marked out."]
    tab.click("Reserve both ways")
    expect tab.texts(css(".trip-crew")) == ["Bo, Cy, Gus"]
  })
}

test "a name in a right-to-left script is kept apart from the figures that follow it" {
  play(() => {
    dig = Dig()
    _ = dig.officer.send(
      Server.roster.change(
        dig.ids("Cy")[0],
        Edit.of(Details { name: "Cy" }, Details { name: "ليلى" }),
      )
    )
    id = dig.pieter.reserve("مسح", "Cy", "11:00", "11:05")
    dig.pieter.mark_inside(id)
    dig.officer.reserve_extra(id, "Cy", "11:30")
    dig.wait_until("11:10")
    tab = dig.pieter.open_tab("/")
    expect tab.has_text(css(".overdue-alert"), "Extra way out for ليلى: 11:30–11:35.")
    expect tab.texts(css(".overdue-alert bdi, .turn bdi")) == ["ليلى", "مسح", "مسح", "مسح"]
  })
}

test "an extra way out is on the day that it happens, days after its crew went in" {
  play(() => {
    dig = Dig()
    survey = dig.survey_inside()
    dig.wait_until("08:00", day: thursday)
    dig.officer.reserve_extra(survey, "Ann Bo Gus", "09:00", day: thursday)
    kill()
    start([])
    tab = dig.pieter.open_tab("/")
    expect tab.texts(css(".turn strong")) == ["09:00–09:19"]
    expect tab.texts(css("#day-summary")) == ["1 trip · squeeze blocked for 19 min"]
    expect tab.texts(css(".week small")) == ["1 trip", "–", "–", "1 trip", "–", "–", "–"]
    expect tab.texts(css("#next-crossing dd"))[0] == "09:00"
    dig.officer.mark_out(survey, "Ann Bo Gus")
    expect becomes_true(15s, () => tab.count(css(".turn")) == 0 and tab.count(css(".trip")) == 0)
  })
}
