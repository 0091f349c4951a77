import server/scenarios
import ./dig { Dig, times }
import ./main { play }

fn offered(dig: Dig, crew: Str, entry: Str, exit: Str) -> Times? {
  advice = dig.pieter.send(Server.advice.about("", dig.ids(crew), times(entry, exit)))
  advice.alternative.map(plan => Times(plan.entry_at, plan.exit_at))
}

test "times that don't fit get the nearest that do" with scenarios {
  play(() => {
    dig = Dig()
    _ = dig.reserve_survey()
    expect offered(dig, "Cy Di", "13:00", "14:00") is none
    expect offered(dig, "Cy Di", "15:15", "17:00") == times("15:19", "17:04")
    expect offered(dig, "Cy Di", "13:00", "20:00") == times("13:00", "18:50")
    expect offered(dig, "Cy Bo", "14:00", "16:00") == times("15:19", "17:19")
    expect offered(dig, "Cy Di", "08:00", "10:00") == times("11:05", "13:05")
  })
}

test "a trip that's being changed isn't in its own way" with scenarios {
  play(() => {
    dig = Dig()
    asking = Server.advice.about(dig.reserve_survey(), dig.ids("Ann"), times("12:00", "15:00"))
    expect dig.lerato.send(asking).problem is none
  })
}
