import tasks
import test_tabs { BrowserTab, css }
import time { Date }
import server/scenarios { anonymous, becomes_true, wait }
import ./account { joined }
import ./dig { Dig, pick_caver, tuesday }
import ./main { play }
import ./timetable

with scenarios

test "a crossing is refused if it would meet another, up to the last minute of the larger crew" {
  play(() => {
    dig = Dig()
    _ = dig.reserve_survey()
    expect dig.pieter.reserve("Dig", "Cy", "15:18", "16:00") fails e
      and e.message == "The way in, 15:18–15:23, would meet Survey coming out at 15:00–15:19."
    expect dig.pieter.reserve("Dig", "Cy", "11:30", "11:56") fails e
      and e.message == "The way out, 11:56–12:01, would meet Survey going in at 12:00–12:19."
    _ = dig.pieter.reserve("Dig", "Cy", "15:19", "16:00")
    _ = dig.pieter.reserve("Dig", "Cy", "11:30", "11:55")
  })
}

test "of two trips that a crossing would meet, the refusal names the one that goes in first" {
  play(() => {
    dig = Dig()
    _ = (dig.reserve_survey(), dig.pieter.reserve("Map", "Cy", "11:30", "15:15"))
    expect dig.pieter.reserve("Dig", "Di", "15:16", "17:00") fails e
      and e.message == "The way in, 15:16–15:21, would meet Map coming out at 15:15–15:20."
  })
}

test "a crew may follow another, but not pass it" {
  play(() => {
    dig = Dig()
    _ = dig.reserve_survey()
    expect dig.pieter.reserve("Dig", "Cy Di", "12:05", "16:00") fails e
      and e.message.contains("to pass")
    _ = dig.pieter.reserve("Dig", "Cy Di", "12:15", "15:19")
  })
}

test "a crew can't follow so closely that one of its cavers would pass one of the crew ahead" {
  play(() => {
    dig = Dig()
    _ = dig.reserve_survey()

    // Gus is last, at 12:10–12:19 and at 15:10–15:19. Cy needs five minutes.
    (entry, exit) = each(("12:01", "16:00"), ("12:11", "16:00"), ("13:00", "15:14"))
    expect dig.pieter.reserve("Dig", "Cy Di Ed Flo", entry, exit) fails e
      and e.message.contains("to pass")
    _ = dig.pieter.reserve("Dig", "Cy Di Ed Flo", "12:15", "15:15")
  })
}

test "the last person has to be out within the longest stay" {
  play(() => {
    dig = Dig()
    expect dig.pieter.reserve("Dig", "Cy Di", "12:00", "17:51") fails e
      and e.message
        == "That's 6 h 1 min underground, and the longest stay is 6 h. Start the way out by 17:50."
    expect dig.pieter.reserve("Dig", "Cy Di", "12:00", "11:00") fails e
      and e.message.starts_with("That's 23 h 10 min underground, until the next day,")
    expect dig.pieter.reserve("Dig", "Cy Di", "12:00", "12:09") fails e
      and e.message.starts_with("The crew is still going in until 12:10")
    _ = dig.pieter.reserve("Dig", "Cy Di", "12:00", "17:50")
  })
}

test "a way out after midnight blocks the next day's squeeze" {
  play(() => {
    dig = Dig()
    _ = dig.pieter.reserve("Night", "Cy Di", "22:00", "01:00")
    expect dig.pieter.reserve("Dawn", "Ed", "01:05", "03:00", day: tuesday) fails e
      and e.message.contains("would meet Night")
  })
}

test "a crew is made of people on the roster, each once, who aren't on another trip" {
  play(() => {
    dig = Dig()
    _ = dig.reserve_survey()
    expect dig.pieter.reserve("Dig", "", "13:00", "14:00") fails e
      and e.message == "Choose at least one caver."
    expect dig.pieter.reserve("Dig", "Cy Cy", "13:00", "14:00") fails e
      and e.message == "Cy is in the crew twice."
    expect dig.pieter.reserve("Dig", "Cy Bo", "13:00", "14:00") fails e
      and e.message == "Bo is with Survey from 12:00 to 15:19."
    unknown = Request { ..dig.request("Dig", "", "13:00", "14:00"), caver_ids: ["nobody"] }
    expect dig.pieter.send(Server.booking.reserve(unknown)) fails e and e.message.contains("roster")
  })
}

test "a time that has passed can't be reserved, but this minute can" {
  play(() => {
    dig = Dig()
    expect dig.pieter.reserve("Dig", "Cy", "10:59", "14:00") fails e
      and e.message == "That way in has already passed. It's 11:00 at the dig."
    _ = dig.pieter.reserve("Dig", "Cy", "11:00", "14:00")
  })
}

test "the last minute of the calendar can be reserved, and the first can't" {
  play(() => {
    dig = Dig()
    (first, last) = (Date { year: 0, month: 1, day: 1 }, Date { year: 9999, month: 12, day: 31 })
    expect dig.pieter.reserve("Dig", "Cy", "00:00", "02:00", day: first) fails e
      and e.kind is :invalid
    id = dig.pieter.reserve("Dig", "Cy", "23:59", "02:00", day: last)
    expect dig.trip(id).plan.exit().times() == "02:00–02:05"
  })
}

test "neither a crew member nor a visitor can reserve" {
  play(() => {
    reserving = Server.booking.reserve(Dig().request("Dig", "Cy", "13:00", "14:00"))
    expect joined("cy").send(reserving) fails e and e.kind is :forbidden
    expect anonymous().send(reserving) fails e and e.kind is :signed_out
  })
}

test "of two leaders who ask for opposite crossings at once, exactly one gets theirs" {
  play(() => {
    dig = Dig()
    attempts = [
      (copy dig.lerato, dig.request("Survey", "Ann Bo", "12:00", "14:00")),
      (copy dig.pieter, dig.request("Dig", "Cy Di", "14:05", "16:00")),
    ]
    simulate(only: [], () => {
      replies =
        tasks.map_index(2, i => attempts[i].0.post_call(Server.booking.reserve(attempts[i].1)))
      expect replies.count(reply => reply.status() == 200) == 1
      expect replies.count(reply => reply.contains("would meet")) == 1
    })
  })
}

// ## Through the page

fn filled_form(dig: Dig, entry: Str, exit: Str) -> BrowserTab {
  tab = dig.pieter.open_tab("/")
  tab.click("Reserve a trip")
  expect tab.value("Way in starts") == "11:15" and tab.value("Day") == "2027-03-01"
  tab.type("Crew name", "Sieving")
  for name in ["Cy", "Di"] { pick_caver(tab, name) }
  tab.type("Way in starts", entry)
  tab.type("Way out starts", exit)
  tab
}

test "the form explains a clash, and the leader reserves the times that it offers" with test_tabs {
  play(() => {
    dig = Dig()
    _ = dig.reserve_survey()
    tab = filled_form(dig, "15:15", "17:00")
    expect tab.texts(css("#problem"))
      == ["The way in, 15:15–15:25, would meet Survey coming out at 15:00–15:19."]
    expect tab.texts(css(".proposed .stay")) == ["Sieving · 2 cavers"]
    expect tab.has_text(css("#alternative"), "in at 15:19 and out at 17:04")
    tab.click("Use those times")
    expect tab.texts(css(".verdict dd"))
      == ["10 min for 2 cavers", "15:19–15:29", "17:04–17:14", "1 h 55 min, of 6 h allowed"]
    tab.click("Reserve both ways")
    expect tab.texts(css(".trip-times"))[1] == "15:19 to 17:14 · 1 h 55 min · led by pieter"
  })
}

test "a leader whose slot is taken as they press is told, and keeps what they typed"
    with test_tabs {
  play(() => {
    dig = Dig()
    tab = filled_form(dig, "15:15", "17:00")
    expect tab.is_visible("This fits")
    tab.set_network(:late_request(2s))
    tab.click("Reserve both ways")
    _ = dig.reserve_survey()
    expect becomes_true(
      15s,
      () => tab.texts(css(".form-error")).any(it => it.contains("would meet Survey")),
    )
    expect tab.value("Crew name") == "Sieving"
  })
}

test "a trip is reserved once, whatever the network does" with test_tabs {
  play(() => {
    tab = filled_form(Dig(), "12:00", "13:00")
    tab.set_network(each(:lost_request(1), :lost_reply(1), :repeat(5s)), only: "booking/reserve")
    tab.click("Reserve both ways")
    wait(45s)
    expect tab.texts(css(".trip-name")) == ["Sieving"]
  })
}

test "a crew member isn't offered the form for reserving" with test_tabs {
  play(() => {
    tab = joined("cy").open_tab("/")
    expect not tab.is_visible("Reserve a trip")
    tab.visit("/reserve")
    expect tab.is_visible("Only a team leader can reserve a trip.")
  })
}

// ## Changing and cancelling

test "a leader adds a caver, which lengthens both crossings, and then cancels" with test_tabs {
  play(() => {
    dig = Dig()
    tab = dig.lerato.open_tab("/trips/{dig.reserve_survey()}")
    tab.click("Change")
    pick_caver(tab, "Flo")
    expect tab.texts(css(".stay")) == ["Survey · 4 cavers"]
    tab.click("Save changes")
    expect tab.texts(css(".stats dd"))
      == ["12:00–12:24", "15:00–15:24", "24 min", "3 h 24 min", "of 6 h allowed"]
    expect tab.texts(css("td")).filter(it => not it.is_empty())[6..]
      == ["Gus", "12:10–12:19", "15:10–15:19", "Flo", "12:19–12:24", "15:19–15:24"]

    tab.click("Cancel trip")
    tab.click("Cancel the trip")
    expect tab.is_visible("Cancelled") and not tab.is_visible("Change")
    expect dig.lerato.send(Server.timetable.day(none)).trips.is_empty()
    _ = dig.reserve_survey()
  })
}

test "a crew can't grow into an opposite crossing, or past the longest stay" {
  play(() => {
    dig = Dig()
    _ = dig.reserve_survey()
    (entry, exit, reason) =
      each(("14:55", "16:00", "would meet"), ("13:00", "18:55", "longest stay"))
    id = dig.pieter.reserve("Dig", "Cy", entry, exit)
    growth =
      Edit.of(dig.request("Dig", "Cy", entry, exit), dig.request("Dig", "Cy Di", entry, exit))
    expect dig.pieter.send(Server.booking.change(id, growth)) fails e and e.message.contains(reason)
    expect dig.trip(id).plan.crew.size == 1
  })
}

test "only its leader or an officer can change or cancel a trip" with test_tabs {
  play(() => {
    dig = Dig()
    id = dig.reserve_survey()
    tab = dig.pieter.open_tab("/trips/{id}")
    expect not tab.is_visible("Change") and not tab.is_visible("Cancel trip")
    for other in [copy dig.pieter, dig.invite_crew_member()] {
      expect other.send(Server.booking.change(id, dig.later_survey())) fails e
        and e.kind is :forbidden
      expect other.cancel(id) fails e and e.kind is :forbidden
    }

    _ = dig.officer.send(Server.booking.change(id, dig.later_survey()))
    dig.lerato.cancel(id)
    expect dig.lerato.send(Server.booking.change(id, dig.later_survey())) fails e
      and e.message == "Survey has been cancelled."
  })
}

test "a screen that's behind can't undo someone else's change, or cancel what it hasn't shown" {
  play(() => {
    dig = Dig()
    id = dig.reserve_survey()
    (seen, request) = (dig.lerato.seen(id), dig.lerato.send(Server.booking.request_for(id)))
    _ = dig.officer.send(Server.booking.change(id, dig.later_survey()))
    renaming = Server.booking.change(id, Edit.of(request, Request { ..request, name: "Mapping" }))
    expect dig.lerato.send(renaming) fails e and e.code == "changed_elsewhere"
    expect dig.lerato.send(Server.booking.cancel(seen)) fails e and e.code == "changed_elsewhere"
  })
}
