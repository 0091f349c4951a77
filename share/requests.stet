// What a team leader asks for. The server works out the rest from the roster and the limits.
import time { Date, TimeOfDay }
import ./cavers { Name }
import ./site_time { Minute, minutes_per_day }
import ./trips { Task }

pub data Request { name: Name, task: Task = "", caver_ids: List<Text>, times: Times }

// When the first person starts in, and when the first starts out.
pub data Times { day: Date, entry: TimeOfDay, exit: TimeOfDay }

pub fn Times.new(entry_at: Minute, exit_at: Minute) -> Times {
  Times {
    day: site_time.day_of(entry_at),
    entry: site_time.time_of(entry_at),
    exit: site_time.time_of(exit_at),
  }
}

pub fn Times.entry_at(self) -> Minute { site_time.minute_at(@day, @entry) }

// A way out that's earlier on the clock than the way in is after midnight.
pub fn Times.exit_at(self) -> Minute {
  on_same_day = site_time.minute_at(@day, @exit)
  if on_same_day < @entry_at() { on_same_day + minutes_per_day } else { on_same_day }
}

// An extra way out, and when the first of its cavers starts out. It names the day, so that a time
// that has just passed is refused, and isn't taken for tomorrow's.
pub data ExtraRequest { caver_ids: List<Text>, day: Date, start: TimeOfDay }

pub fn ExtraRequest.start_at(self) -> Minute { site_time.minute_at(@day, @start) }
