const first_day = Date { year: 1970, month: 1, day: 1 }

fn hours(from: Int, to: Int) -> Span { Span { from: from * 60, to: to * 60 } }

test "the window fits the day's trips, and is never narrow or outside the day" {
  expect window(first_day, []) == hours(8, 16)
  expect window(first_day, [hours(12, 18), hours(6, 9)]) == hours(5, 19)
  expect window(first_day, [hours(22, 26)]) == hours(16, 24)
  expect window(first_day, [hours(-2, 1)]) == hours(0, 8)
}

expect lanes([hours(1, 5), hours(2, 3), hours(4, 7), hours(6, 8)]) == [0, 1, 1, 0]

test "no trip is drawn over another, in whatever order they come" (drawn: List<(u8, u8)>) {
  trips = drawn.map(((from, length)) => Span { from, to: Int(from) + length })
  chosen = lanes(trips)
  for i, a in trips {
    for j, b in trips[..i] {
      expect chosen[i] != chosen[j] or a.to < b.from or b.to < a.from
    }
  }
}
