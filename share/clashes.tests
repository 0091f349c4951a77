import ./trips { trip_for }

test "a large crew blocks the squeeze until its last person is through" {
  large = trip_for(["a", "b", "c", "d"], 0, 100)
  expect between(trip_for(["z"], 119, 200), large)?.explain(large)
    == "The way in, 01:59–02:04, would meet Survey coming out at 01:40–02:00."
  expect between(trip_for(["z"], 120, 200), large) is none
}

test "a caver can't be on two trips at once, but can go straight back in" {
  first = trip_for(["a", "b"], 0, 100)
  expect between(trip_for(["b"], 30, 60), first)?.explain(first)
    == "b is with Survey from 00:00 to 01:50."
  expect between(trip_for(["b"], 110, 200), first) is none
}

test "a cancelled trip holds nothing" {
  expect between(trip_for(["a"], 0, 100), trip_for(["a"], 0, 100, :cancelled)) is none
}

test "a crew that's out early gives back its exit and its cavers, unless the exit had begun" {
  next = trip_for(["a"], 103, 200)
  expect between(next, trip_for(["a"], 0, 100, :out(0, 99))) is none
  expect between(next, trip_for(["a"], 0, 100, :out(0, 100))) is some(:in_squeeze(:head_on, _, _))
}
