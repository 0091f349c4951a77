// What a missed extra way out stops. Survey is inside, and Gus is due out at 14:00–14:09.
import test_tabs { css }
import server/scenarios { becomes_true, wait }
import ./dig { Dig }
import ./main { play }

with scenarios, test_tabs

const alert =
  "Gus missed an extra way out. Still inside with Survey, and should have come out at 14:00–14:09."

// Also gives Pieter's Scan, which is booked in at 14:09.
fn waiting_for_gus(dig: Dig) -> (Text, Text) {
  (scan, survey) = (dig.pieter.reserve("Scan", "Di Ed", "14:09", "16:00"), dig.survey_inside())
  dig.lerato.reserve_extra(survey, "Gus", "14:00")
  (survey, scan)
}

test "from the minute that an extra way out is missed, there's an alert and a call to keep clear" {
  play(() => {
    dig = Dig()
    (survey, _) = waiting_for_gus(dig)
    dig.wait_until("14:08")
    (tab, logbook) = (dig.pieter.open_tab("/"), dig.lerato.open_tab("/logbook"))
    expect tab.count(css(".alert")) == 0 and logbook.count(css(".alert")) == 0
    expect tab.texts(css("#squeeze-now dd"))[0] == "Coming out"
    wait(1m)
    expect tab.texts(css(".alert")) == [alert] and logbook.texts(css(".alert")) == [alert]
    expect tab.texts(css("#squeeze-now dd")) == [
      "Keep clear",
      "Someone who missed an extra way out may be in it",
      "Going in by the timetable: Scan, until 14:19",
    ]
    expect tab.texts(css(".trip .badge"))[0] == "Inside"
    logbook.click("Gus missed an extra way out.")
    expect logbook.address() == "/trips/{survey}"
  })
}

test "while an extra way out is missed only an officer marks a crew inside, but leaders reserve" {
  play(() => {
    dig = Dig()
    (_, scan) = waiting_for_gus(dig)
    dig.wait_until("14:09")
    expect dig.pieter.mark_inside(scan) fails e
      and e.message
        == "Gus of Survey missed the extra way out at 14:00–14:09, and may be in the squeeze. For now, only a safety officer can send a crew in."
    _ = dig.pieter.reserve("Map", "Cy", "14:20", "17:00")
    dig.officer.mark_inside(scan)
  })
}

test "a missed extra way out stops nobody once its caver is marked out, or is given another" {
  play(() => {
    dig = Dig()
    (survey, scan) = waiting_for_gus(dig)
    dig.wait_until("14:10")
    tab = dig.pieter.open_tab("/")
    expect tab.texts(css(".alert")) == [alert]
    if each(true, false) {
      dig.officer.mark_out(survey, "Gus")
    } else {
      dig.lerato.reserve_extra(survey, "Gus", "14:40")
    }

    expect becomes_true(15s, () => tab.count(css(".alert")) == 0)
    expect tab.texts(css("#squeeze-now dd"))[0] == "Going in"
    dig.pieter.mark_inside(scan)
  })
}

test "a leader is told of a crew in the way first, then of an overdue one, and not of the miss" {
  play(() => {
    dig = Dig()
    (late, scan) = (
      dig.pieter.reserve("Late", "Cy", "12:30", "17:30"),
      dig.pieter.reserve("Scan", "Di Ed", "15:30", "17:00"),
    )
    dig.lerato.reserve_extra(dig.survey_inside(), "Gus", "14:00")
    dig.wait_until("15:10")
    expect dig.pieter.mark_inside(late) fails e
      and e.message
        == "Late has missed its way in, and would meet Survey coming out until 15:19. If it's through already, ask a safety officer to mark it."
    dig.wait_until("15:30")
    expect dig.pieter.mark_inside(scan) fails e
      and e.message
        == "Survey is overdue, and may be in the squeeze. Until it's out, only a safety officer can send a crew in."
    expect dig.pieter.open_tab("/").texts(css("#squeeze-now dd"))[..2]
      == ["Keep clear", "An overdue crew may be coming out"]
  })
}
