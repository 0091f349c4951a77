// A trip for these cavers, who each need five minutes, with six hours allowed.
pub fn trip_for(ids: [Str], entry_at: Minute, exit_at: Minute, status: Status = :booked) -> Trip {
  crew = ids.map(id => Member { id, name: id, pace: 5 })
  Trip { name: "Survey", plan: Plan { crew, entry_at, exit_at, longest_stay: 360 }, status }
}

test "each crossing takes the minutes of the whole crew, and both count toward the stay" {
  crew: List<Member> = [
    Member { id: "a", name: "A", pace: 5 },
    Member { id: "b", name: "B", pace: 9 },
  ]
  plan = Plan { crew, entry_at: 100, exit_at: 200, longest_stay: 114 }
  expect plan.entry()
    == Crossing { direction: :inward, start: 100, first_through: 105, last_start: 105, end: 114 }
  expect plan.exit()
    == Crossing { direction: :outward, start: 200, first_through: 205, last_start: 205, end: 214 }
  expect plan.stay() == 114
}
