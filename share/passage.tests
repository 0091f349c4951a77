// These are for a crew of one.
fn inward(start: Minute, end: Minute) -> Crossing {
  Crossing { direction: :inward, start, first_through: end, last_start: start, end }
}

fn outward(start: Minute, end: Minute) -> Crossing {
  Crossing { ..inward(start, end), direction: :outward }
}

test "opposite crossings may touch, but not share a minute" {
  expect conflict(inward(10, 30), each(outward(0, 10), outward(30, 40))) is none
  overlapping = each(outward(0, 11), outward(29, 40), outward(15, 20), outward(0, 40))
  expect conflict(inward(10, 30), overlapping) == :head_on
}

test "a crew may follow another, but can't start or finish level with it, or pass it" {
  expect conflict(inward(10, 30), each(inward(11, 31), inward(9, 29), inward(30, 35))) is none
  expect conflict(inward(10, 30), each(inward(10, 35), inward(20, 30), inward(15, 20))) == :passing
}
