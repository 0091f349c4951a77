import test_tabs { BrowserTab, css, open_blank_tab }
import server/scenarios { anonymous, becomes_true, kill, start, wait }
import ./account { joined, sign_in_by_form }
import ./booking
import ./dig { Dig, thursday, tuesday }
import ./main { play }

with scenarios

test "the day lists each trip and each crossing, and counts a shared minute once" with test_tabs {
  play(() => {
    dig = Dig()
    _ = dig.pieter.reserve("Sieving", "Cy Di", "12:15", "13:00")
    _ = dig.reserve_survey()
    _ = dig.pieter.reserve("Scan", "Cy", "09:00", "10:00", day: tuesday)
    (_, tab) = (joined("cy"), open_blank_tab())
    tab.set_time_zone("America/Denver")
    tab.visit("/")
    sign_in_by_form(tab, "cy", "a-password")
    expect tab.texts(css("h1")) == ["Monday 1 March 2027"]
    expect tab.texts(css("#day-summary")) == ["2 trips · squeeze blocked for 54 min"]
    expect tab.texts(css(".trip-crew")) == ["Ann, Bo, Gus", "Cy, Di"]
    expect tab.texts(css(".trip-times"))
      == ["12:00 to 15:19 · 3 h 19 min · led by lerato", "12:15 to 13:10 · 55 min · led by pieter"]
    expect tab.texts(css(".turn strong"))
      == ["12:00–12:19", "12:15–12:25", "13:00–13:10", "15:00–15:19"]
    expect tab.texts(css(".turn small")) == [
      "Survey, 3 going in",
      "Sieving, 2 going in",
      "Sieving, 2 coming out",
      "Survey, 3 coming out",
    ]
    expect tab.texts(css(".turn-length")) == ["19 min", "10 min", "10 min", "19 min"]
    expect tab.texts(css(".week small")) == ["2 trips", "1 trip", "–", "–", "–", "–", "–"]
  })
}

test "the lists show who is already out, and don't count them in the way out" with test_tabs {
  play(() => {
    dig = Dig()
    (survey, _) = (dig.survey_inside(), dig.reserve_scan())
    dig.wait_until("13:00")
    dig.officer.mark_out(survey, "Gus")
    tab = dig.pieter.open_tab("/")
    expect tab.texts(css(".trip-crew")) == ["Ann, Bo", "Di, Ed"]
    expect tab.texts(css(".trip-out")) == ["Already out: Gus"]
    running_order: List<Text> = [
      "12:00–12:19 Survey, 3 going in 19 min",
      "13:30–13:40 Scan, 2 going in 10 min",
      "15:00–15:19 Survey, 2 coming out 19 min",
      "16:00–16:10 Scan, 2 coming out 10 min",
    ]
    expect turns(tab) == running_order
    tab.close()

    dig.wait_until("15:10")
    dig.officer.mark_out(survey, "Ann Bo")
    later = dig.pieter.open_tab("/")
    expect turns(later) == running_order
    expect later.texts(css(".trip-crew"))[0] == "Ann, Bo, Gus"
      and later.count(css(".trip-out")) == 0
  })
}

fn turns(tab: BrowserTab) -> List<Text> {
  (times, crews) = (tab.texts(css(".turn strong")), tab.texts(css(".turn small")))
  lengths = tab.texts(css(".turn-length"))
  List.filled_by(times.size, i => "{times[i]} {crews[i]} {lengths[i]}")
}

test "a caver is counted in a way out that had begun, or once their mark is undone" with test_tabs {
  play(() => {
    dig = Dig()
    survey = dig.survey_inside()
    dig.wait_until("14:59")
    dig.officer.mark_out(survey, "Gus")
    dig.wait_until("15:00")
    dig.officer.mark_out(survey, "Ann")
    dig.wait_until("15:30")
    tab = dig.pieter.open_tab("/")
    expect tab.texts(css(".trip .badge, .trip-crew, .trip-out"))
      == ["Overdue by 11 min", "Bo", "Already out: Ann, Gus"]
    expect tab.texts(css(".turn small"))[1] == "Survey, 2 coming out"
    dig.officer.undo(survey, "Gus")
    expect becomes_true(15s, () => tab.texts(css(".turn small"))[1] == "Survey, 3 coming out")
    expect tab.texts(css(".trip-crew, .trip-out")) == ["Bo, Gus", "Already out: Ann"]
  })
}

// Measures the drawing, and gives each shape's two ends in minutes from its left edge.
fn measure(tab: BrowserTab, selector: Str) -> List<(Int, Int)> {
  plot = tab.bounding_box(css(".plot"))
  per_pixel = F64(tab.count(css(".hour")) * 60) / plot.width
  tab.bounding_boxes(css(selector)).map(box => {
    from = (box.x - plot.x) * per_pixel
    to = from + box.width * per_pixel
    (from.round().to_int() else never, to.round().to_int() else never)
  })
}

test "each crossing is drawn at its time, for its full length, in its direction" with test_tabs {
  play(() => {
    dig = Dig()
    _ = dig.reserve_survey()
    _ = dig.pieter.reserve("Sieving", "Cy Di", "12:15", "13:00")
    tab = dig.pieter.open_tab("/")
    expect tab.texts(css(".hour"))[..2] == ["11:00", "12:00"]
    expect measure(tab, ".crossing.inward") == [(60, 79), (75, 85)]
    expect measure(tab, ".crossing.outward") == [(240, 259), (120, 130)]
    expect measure(tab, ".stay") == [(60, 259), (75, 130)]
    expect tab.count(css(".inward .people span")) == 5
    bars = tab.bounding_boxes(css(".stay"))
    expect not bars[0].overlaps(bars[1])
  })
}

test "an extra way out is drawn at its time, with its crew and cavers, on the day that it happens"
    with test_tabs {
  play(() => {
    dig = Dig()
    (survey, _) = (dig.survey_inside(), dig.reserve_scan())
    dig.lerato.reserve_extra(survey, "Gus", "13:21")
    tab = dig.pieter.open_tab("/")
    expect measure(tab, ".crossing.outward") == [(240, 259), (141, 150), (300, 310)]
    expect tab.texts(css(".extra .label")) == ["Survey, extra: Gus · 13:21–13:30"]
    tab.close()

    dig.wait_until("08:00", day: thursday)
    dig.officer.reserve_extra(survey, "Ann Bo Gus", "09:00", day: thursday)
    later = dig.pieter.open_tab("/")
    expect later.texts(css(".hour"))[0] == "00:00"
    expect measure(later, ".crossing") == [(540, 559)]
    expect later.texts(css(".label"))
      == ["Survey · 3 cavers", "Survey, extra: Ann, Bo, Gus · 09:00–09:19"]
  })
}

test "short crossings and the names of short trips can be read on any screen" with test_tabs {
  play(() => {
    dig = Dig()
    _ = dig.pieter.reserve("Sediment run", "Cy", "11:05", "11:10")
    _ = dig.pieter.reserve("Ladder check", "Di", "11:20", "11:25")
    _ = dig.pieter.reserve("Late photography", "Flo", "23:30", "23:45")
    dig.lerato.reserve_extra(dig.survey_inside(), "Ann", "13:21")
    tab = dig.pieter.open_tab("/")
    for width in [320, 390, 900, 1280] {
      tab.resize(width, 800)
      expect not tab.overflows_horizontally(css("html"))
      expect tab.bounding_boxes(css(".people")).all(box => box.width >= 9.0)
      (plot, labels) = (tab.bounding_box(css(".plot")), tab.bounding_boxes(css(".label")))
      names = tab.bounding_boxes(css(".label strong"))
      expect names.size == 5
      for i, label in labels {
        expect not labels[..i].any(other => other.overlaps(label))
        expect plot.x <= names[i].x and names[i].x + names[i].width <= plot.x + plot.width
        expect names[i].width <= label.width and names[i].height < 20.0  // It's all on one line.
      }
    }
  })
}

test "the key explains red, and an overdue alert is in larger type than a warning" with test_tabs {
  play(() => {
    dig = Dig()
    _ = (dig.reserve_ghost(), dig.survey_inside())
    dig.wait_until("15:30")
    tab = dig.pieter.open_tab("/")
    expect tab.texts(css("figcaption .red")) == ["Overdue"]
    alert = tab.bounding_box(css(".overdue-alert strong"))
    expect alert.height > 1.25 * tab.bounding_box(css(".unaccounted-warning strong")).height
  })
}

test "a trip that runs past midnight is on both days" with test_tabs {
  play(() => {
    dig = Dig()
    _ = dig.pieter.reserve("Night", "Cy Di", "23:57", "01:00")
    tab = dig.pieter.open_tab("/")
    expect tab.texts(css("#day-summary")) == ["1 trip · squeeze blocked for 3 min"]
    expect tab.has_text(css(".trip-times"), "23:57 to Tue 01:10")
    tab.type("Go to a day", "2027-03-02")
    expect tab.texts(css("#day-summary")) == ["1 trip · squeeze blocked for 17 min"]
    expect tab.has_text(css(".trip-times"), "Mon 23:57 to 01:10")
  })
}

test "an open screen follows other people's reservations, and the clock" with test_tabs {
  set_time_limit(120s)
  play(() => {
    dig = Dig()
    tab = dig.pieter.open_tab("/")
    expect tab.is_visible("No crew has reserved the squeeze on this day.")
    _ = dig.reserve_survey()
    expect becomes_true(15s, () => tab.texts(css(".trip .badge")) == ["Booked"])
    dig.wait_until("12:00")
    expect tab.texts(css("#dig-clock")) == ["12:00 SAST"] and tab.is_visible("Due in now")
    dig.wait_until("12:19")
    expect tab.is_visible("Not marked in")
    dig.wait_until("15:00")
    expect tab.is_visible("Never marked in")
  })
}

test "the watch shows who is crossing, who is next and who is inside" with test_tabs {
  play(() => {
    dig = Dig()
    _ = dig.pieter.reserve("Sieving", "Cy Di", "12:15", "13:00")
    _ = dig.survey_inside()
    tab = dig.pieter.open_tab("/")
    expect tab.texts(css("#squeeze-now dd")) == ["Going in", "Survey, until 12:19"]
    expect tab.texts(css("#next-crossing dd")) == ["12:15", "Sieving going in, 15 min from now"]
    expect tab.texts(css("#roll-call dd")) == ["3 people", "Ann, Bo, Gus"]
    expect tab.texts(css(".route.inside strong")) == ["Survey"]
    expect tab.count(css(".turn .badge")) == 1
    dig.wait_until("12:15")
    expect tab.texts(css("#squeeze-now dd")) == ["Going in", "Survey, then Sieving, until 12:25"]
    expect tab.texts(css("#next-crossing dd")) == ["13:00", "Sieving coming out, 45 min from now"]
    dig.wait_until("12:25")
    expect tab.texts(css("#squeeze-now dd"))[0] == "Free"
    expect tab.count(css(".turn .badge")) == 0 and tab.count(css(".turn.past")) == 2
  })
}

test "an overdue crew is on every screen until it's marked out, even days later" with test_tabs {
  play(() => {
    dig = Dig()
    id = dig.pieter.reserve("Dig", "Cy", "11:00", "11:05")
    dig.pieter.mark_inside(id)
    first = dig.lerato.open_tab("/account")
    dig.wait_until("11:09")
    expect first.count(css(".overdue-alert")) == 0
    wait(1m)
    expect first.texts(css(".overdue-alert"))
      == ["Dig is now overdue. Cy should have been out by 11:10."]
    wait(1m)
    expect first.texts(css(".overdue-alert"))
      == ["Dig is 1 min overdue. Cy should have been out by 11:10."]
    first.click("Timetable")
    expect first.texts(css(".route.overdue strong")) == ["Dig"]
      and first.is_visible("Overdue by 1 min")
    first.close()

    wait(48h)
    tab = dig.lerato.open_tab("/")
    expect tab.texts(css(".overdue-alert"))
      == ["Dig is 48 h 1 min overdue. Cy should have been out by Mon 11:10."]
    expect tab.is_visible("Keep clear") and tab.texts(css("#roll-call dd")) == ["1 person", "Cy"]
    dig.officer.mark_all_out(id)
    expect becomes_true(15s, () => tab.count(css(".overdue-alert")) == 0)
  })
}

test "the watch doesn't wave the next crew in while one is overdue" with test_tabs {
  play(() => {
    dig = Dig()
    dig.pieter.mark_inside(dig.pieter.reserve("Dig", "Cy", "11:00", "11:10"))
    _ = dig.pieter.reserve("Map", "Ed", "11:20", "12:30")
    dig.wait_until("11:21")
    expect dig.lerato.open_tab("/").texts(css("#squeeze-now dd")) == [
      "Keep clear",
      "An overdue crew may be coming out",
      "Going in by the timetable: Map, until 11:25",
    ]
  })
}

test "the watch says to keep clear just while a crew is overdue, whatever else is timetabled"
    with test_tabs {
  play(() => {
    dig = Dig()
    first = dig.pieter.reserve("Dig", "Cy", "11:00", "11:05")
    dig.pieter.mark_inside(first)
    next = dig.pieter.reserve("Map", "Ed", "11:11", "11:17")
    is_sent_in = each(true, false)
    tab = dig.lerato.open_tab("/")
    for minute in 0..22 {
      if is_sent_in and minute == 12 { dig.officer.mark_inside(next) }

      expect (tab.texts(css("#squeeze-now dd"))[0] == "Keep clear") == (minute >= 10)
      wait(1m)
    }
  })
}

test "a trip is reserved once, even if it's sent again after the server is killed" {
  play(() => {
    dig = Dig()
    same_call = dig.lerato.client.with_header("idempotency-key", "k1")
    reserving = Server.booking.reserve(dig.request("Survey", "Ann", "12:00", "13:00"))
    id = same_call.send(reserving)
    kill()
    start([])
    expect same_call.send(reserving) == id
    expect dig.pieter.send(Server.timetable.day(none)).trips.map(it => copy it.id) == [id]
    expect dig.pieter.reserve("Dig", "Cy", "13:00", "14:00") fails e
      and e.message.contains("would meet")
  })
}

test "each link leads where it says, and signing out hides the timetable" with test_tabs {
  play(() => {
    dig = Dig()
    id = dig.reserve_survey()
    tab = dig.officer.open_tab("/")
    steps: List<(Text, Text)> = [
      ("Safety", "/safety"),
      ("Logbook", "/logbook"),
      ("Open", "/trips/{id}"),
      ("Change", "/trips/{id}/change"),
      ("Back", "/trips/{id}"),
      ("Monday 1 March", "/?day=2027-03-01"),
      (css(".stay"), "/trips/{id}"),
      ("People", "/people"),
      ("Timetable", "/"),
      ("Next week", "/?day=2027-03-08"),
      (css(".week strong", text: "Wed 10"), "/?day=2027-03-10"),
      ("Reserve a trip", "/reserve?day=2027-03-10"),
      ("Back", "/?day=2027-03-10"),
      ("Previous week", "/?day=2027-03-03"),
      ("Today", "/"),
    ]

    for (link, address) in steps {
      tab.click(link)
      expect tab.address() == address
    }

    tab.click("Account")
    tab.click("Sign out")
    expect tab.is_visible("Sign in") and not tab.has_text(css("body"), "Survey")
  })
}

test "a new dig says where to begin, and any day in the calendar can be shown" with test_tabs {
  play(() => {
    tab = joined("cy").open_tab(each("/", "/?day=0000-01-01", "/?day=9999-12-31"))
    expect tab.is_visible("checks the limits and adds the cavers")
    expect tab.texts(css("#day-summary")) == ["0 trips · squeeze blocked for 0 min"]
  })
}

test "a visitor can't read the timetable" {
  play(() => {
    expect anonymous().send(Server.timetable.day(none)) fails e and e.kind is :signed_out
  })
}
