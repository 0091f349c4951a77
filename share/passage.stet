// The rules of the squeeze itself: which two crossings can both happen.
import time { Date }
import ./site_time { Minute, clock, clock_on }

pub table Direction | noun: Str | verb: Str    | title: Str {
  inward            | "way in"  | "going in"   | "Going in"
  outward           | "way out" | "coming out" | "Coming out"
}

// A crossing blocks the squeeze from `start` up to `end`. Another may start at the minute `end`.
// Its first caver is through at `first_through`, and its last starts at `last_start`.
pub data Crossing {
  direction: Direction,
  start: Minute,
  first_through: Minute,
  last_start: Minute,
  end: Minute,
} where start < first_through <= end and start <= last_start < end

pub fn Crossing.blocks(self, minute: Minute) -> Bool { @start <= minute < @end }
pub fn Crossing.overlaps(self, from: Minute, to: Minute) -> Bool { @start < to and from < @end }
pub fn Crossing.times(self) -> Text { "{clock(@start)}–{clock(@end)}" }

// Names the weekday too, unless it starts on the day that the reader has in mind.
pub fn Crossing.times_on(self, day: Date) -> Text { "{clock_on(@start, day)}–{clock(@end)}" }

pub type Conflict = head_on | passing

pub fn conflict(a: Crossing, b: Crossing) -> Conflict? {
  if a.end <= b.start or b.end <= a.start { return none }
  if a.direction != b.direction { return :head_on }
  if follows(a, b) or follows(b, a) { none } else { :passing }
}

// The first caver of the crew behind has to stay behind the last caver of the crew ahead.
fn follows(behind: Crossing, ahead: Crossing) -> Bool {
  ahead.last_start < behind.start and ahead.end < behind.first_through
}

// If two crossings are allowed, there's no minute in which people in the squeeze face each other.
pub proof fn nobody_meets(a: Crossing, b: Crossing, minute: Minute) {
  claim if conflict(a, b) is none and a.blocks(minute) and b.blocks(minute) {
    a.direction == b.direction
  }
}

// If two crossings are allowed, the crew that starts first is through first.
pub proof fn nobody_passes(a: Crossing, b: Crossing) {
  claim if conflict(a, b) is none {
    a.start != b.start and (a.start < b.start) == (a.end < b.end)
  }
}

// A crew that stays behind another needn't wait for the squeeze to empty.
pub proof fn crews_may_follow(ahead: Crossing, behind: Crossing) {
  claim if ahead.direction == behind.direction
      and ahead.last_start < behind.start
      and ahead.end < behind.first_through {
    conflict(ahead, behind) is none
  }

  claim if ahead.end <= behind.start { conflict(ahead, behind) is none }
  claim conflict(ahead, behind) == conflict(behind, ahead)
}
