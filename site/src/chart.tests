const first_day = Date { year: 1970, month: 1, day: 1 }

fn hours(from: Int, to: Int) -> Span { Span { from: from * 60, to: to * 60 } }

test "the window fits the day's trips, and is never narrow or outside the day" {
  expect window(first_day, []) == hours(8, 16)
  expect window(first_day, [hours(12, 18), hours(6, 9)]) == hours(5, 19)
  expect window(first_day, [hours(22, 26)]) == hours(16, 24)
  expect window(first_day, [hours(-2, 1)]) == hours(0, 8)
}

expect lanes([hours(1, 5), hours(2, 3), hours(4, 7), hours(6, 8)]) == [0, 1, 1, 0]

test "no trip is drawn over another, in whatever order they come" (drawn: List<(u8, u8)>) {
  trips = drawn.map(((from, length)) => Span { from, to: Int(from) + length })
  chosen = lanes(trips)
  for i, a in trips {
    for j, b in trips[..i] {
      expect chosen[i] != chosen[j] or a.to < b.from or b.to < a.from
    }
  }
}

test "a label goes in its bar if it fits, or else beside it, where no other bar goes" {
  spans = [hours(0, 3), hours(4, 5), hours(6, 7), hours(9, 10)]
  placed = arrange(hours(0, 10), spans.map(span => Labeled { span, characters: 6 }), 40)
  expect placed.map(it => (it.side, it.lane))
    == [(:within, 0), (:after, 0), (:after, 1), (:before, 2)]
  expect placed.map(it => it.room) == [30.0, 20.0, 20.0, 20.0]
}
