// The example in README.md, step by step. If this has to change, so does that.
import test_tabs { BrowserTab, css, open_tab }
import server/scenarios
import ./account { sign_in_by_form }
import ./dig { pick_caver }
import ./main { play }

fn fill_in_trip(tab: BrowserTab, name: Str, cavers: [Str], entry: Str, exit: Str) {
  tab.click("Reserve a trip")
  tab.type("Crew name", name)
  for caver in cavers { pick_caver(tab, caver) }
  tab.type("Way in starts", entry)
  tab.type("Way out starts", exit)
}

test "README.md's example goes from the first sign-in to a crew that's out"
    with scenarios, test_tabs {
  set_time_limit(120s)
  play(() => {
    tab = open_tab("/")
    sign_in_by_form(tab, "admin", "a-password")
    expect tab.texts(css("#dig-clock")) == ["11:00 SAST"]

    tab.click("Safety")
    for name in ["Ann", "Bo", "Cy"] {
      tab.type("Name", name)
      tab.click("Add caver")
    }

    tab.click("Timetable")
    fill_in_trip(tab, "Survey", ["Ann", "Bo"], "11:10", "12:10")
    tab.click("Reserve both ways")
    expect tab.texts(css(".turn strong")) == ["11:10–11:20", "12:10–12:20"]

    fill_in_trip(tab, "Scan", ["Cy"], "12:15", "13:00")
    expect tab.texts(css("#problem"))
      == ["The way in, 12:15–12:20, would meet Survey coming out at 12:10–12:20."]
    tab.click("Use those times")
    tab.click("Reserve both ways")
    expect tab.texts(css(".trip-name")) == ["Survey", "Scan"]

    tab.click("Mark inside: Survey")
    tab.click("They're inside")
    expect tab.texts(css("#roll-call dd")) == ["2 people", "Ann, Bo"]

    tab.click("Mark out: Survey")
    tab.click("Everyone is out")
    expect tab.texts(css("#roll-call dd")) == ["Nobody"]
    tab.click("Logbook")
    expect tab.count(css("td.wrap")) == 7
  })
}
