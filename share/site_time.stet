// Time at the dig. South Africa is two hours ahead of UTC all year, so every day has the same
// length, and a time on the timetable can be a plain count of minutes.
import time { Date, TimeOfDay }

pub const minutes_per_day = 24 * 60
const minutes_ahead_of_utc = 2 * 60

// Minutes since 1970 began at the dig.
pub type Minute = Int

// The minute at which the year 9999 ends.
pub const end_of_calendar = (time.max_millis + 1) / 60_000

pub fn minute_of(moment: Moment) -> Minute {
  // The mutations and their rules both tell the time by this. It's the minute under way at UTC+2.
  claim 0 <= moment.seconds() + 2 * 3600 - result * 60 < 60

  moment.seconds().floor_div(60) + minutes_ahead_of_utc
}

pub fn start_of(day: Date) -> Minute { day.day_number() * minutes_per_day }

pub fn minute_at(day: Date, time_of_day: TimeOfDay) -> Minute {
  start_of(day) + time_of_day.hour * 60 + time_of_day.minute
}

pub fn day_of(minute: Minute) -> Date { time.date(Moment.from_seconds(minute * 60)) }

pub fn time_of(minute: Minute) -> TimeOfDay {
  TimeOfDay.from_ms_since_midnight(minute.floor_mod(minutes_per_day) * 60_000)
}

// ## As text

pub fn clock(minute: Minute) -> Text {
  of_day = minute.floor_mod(minutes_per_day)
  "{(of_day / 60).zero_pad(2)}:{(of_day % 60).zero_pad(2)}"
}

pub fn length_text(minutes: Int) -> Text {
  (hours, rest) = (minutes / 60, minutes % 60)
  if hours == 0 { "{rest} min" } else if rest == 0 { "{hours} h" } else { "{hours} h {rest} min" }
}

const weekdays: [Str; 7] = [
  "Monday", "Tuesday", "Wednesday", "Thursday", "Friday", "Saturday", "Sunday",
]

pub fn weekday_text(day: Date) -> Text { weekdays[day.weekday() - 1] }

// Names the weekday too, unless the minute is on the day that the reader has in mind.
pub fn clock_on(minute: Minute, day: Date) -> Text {
  if day_of(minute) == day { return clock(minute) }
  "{weekday_text(day_of(minute)).first_bytes(3)} {clock(minute)}"
}

pub fn day_text(day: Date) -> Text {
  "{weekday_text(day)} {day.day} {time.month_names[day.month - 1]}"
}

expect length_text(45) == "45 min" and length_text(120) == "2 h" and length_text(61) == "1 h 1 min"

test "the dig's day begins two hours before UTC's" {
  minute = minute_of(time.parse("2027-02-28T22:05:59Z") else never)
  expect clock(minute) == "00:05" and day_text(day_of(minute)) == "Monday 1 March"
  expect clock(minute - 6) == "23:59" and day_text(day_of(minute - 6)) == "Sunday 28 February"
}

test "a minute is made again from its day and its time" (minute: u32) {
  within_calendar = Int(minute) / 2
  expect minute_at(day_of(within_calendar), time_of(within_calendar)) == within_calendar
}
