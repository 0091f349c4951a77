import server/scenarios
import ../share/site_time { clock_on }
import ./actor { Actor }
import ./dig { Dig, monday, times, tuesday }
import ./main { play }

fn offered(dig: Dig, crew: Str, entry: Str, exit: Str) -> Times? {
  advice = dig.pieter.send(Server.advice.about("", dig.ids(crew), times(entry, exit)))
  advice.alternative.map(plan => Times(plan.entry_at, plan.exit_at))
}

test "times that don't fit get the nearest that do" with scenarios {
  play(() => {
    dig = Dig()
    _ = dig.reserve_survey()
    expect offered(dig, "Cy Di", "13:00", "14:00") is none
    expect offered(dig, "Cy Di", "15:15", "17:00") == times("15:19", "17:04")
    expect offered(dig, "Cy Di", "13:00", "20:00") == times("13:00", "18:50")
    expect offered(dig, "Cy Bo", "14:00", "16:00") == times("15:19", "17:19")
    expect offered(dig, "Cy Di", "08:00", "10:00") == times("11:05", "13:05")
  })
}

test "a trip that's being changed isn't in its own way" with scenarios {
  play(() => {
    dig = Dig()
    asking = Server.advice.about(dig.reserve_survey(), dig.ids("Ann"), times("12:00", "15:00"))
    expect dig.lerato.send(asking).problem is none
  })
}

fn offered_extra(person: Actor, id: Str, names: Str, start: Str) -> Text? {
  advice = person.send(Server.advice.about_extra(id, person.extra(names, start)))
  advice.alternative.map(it => clock_on(it.start, monday))
}

test "an extra way out that doesn't fit gets the first later start that this person could reserve"
    with scenarios {
  play(() => {
    dig = Dig()
    (id, _) = (dig.survey_inside(), dig.reserve_scan())
    expect offered_extra(dig.lerato, id, "Gus", "12:10") == "12:19"
    dig.wait_until("13:00")
    expect offered_extra(dig.lerato, id, "Gus", "13:21") is none
    expect offered_extra(dig.lerato, id, "Gus", "13:25") == "13:40"
    expect offered_extra(dig.lerato, id, "Gus", "12:59") == "13:05"
    expect offered_extra(dig.lerato, id, "Bo", "14:56") is none
    expect offered_extra(dig.officer, id, "Bo", "14:56") == "15:19"
    expect offered_extra(dig.officer, id, "Bo", "16:00") == "16:06"
    expect offered_extra(dig.officer, id, each("", "Cy"), "13:30") is none
    expect offered_extra(dig.pieter, id, "Gus", "13:25") fails e and e.kind is :forbidden
  })
}

test "the offer of an extra way out reaches to the last minute of the next 24 hours, and no further"
    with scenarios {
  play(() => {
    dig = Dig()
    id = dig.survey_inside()
    (entry, offer) = each<(Str, Text?)>(("11:54", "Tue 11:59"), ("11:55", none))
    _ = dig.pieter.reserve("Dig", "Cy", entry, "15:00", day: tuesday)
    asking = Server.advice.about_extra(id, dig.officer.extra("Ann", "11:55", day: tuesday))
    expect dig.officer.send(asking).alternative.map(it => clock_on(it.start, monday)) == offer
  })
}
