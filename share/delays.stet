// A safety officer's delay to the rest of a day, and the list of what it would do.
import time { Date, TimeOfDay }
import ./passage { Crossing }
import ./site_time { Minute, minutes_per_day }
import ./trips { Plan }

pub type DelayMinutes = Int where 1 <= it <= 240, "Enter from 1 to 240 minutes."

pub data Delay { day: Date, from: TimeOfDay, minutes: DelayMinutes }

pub fn Delay.start(self) -> Minute { site_time.minute_at(@day, @from) }
pub fn Delay.end(self) -> Minute { site_time.start_of(@day) + minutes_per_day }

pub fn Delay.covers(self, minute: Minute) -> Bool {
  // A delay and its claims both go by this. It's true on the day, from the given time on.
  claim result
    == (minute.floor_div(24 * 60) == @day.day_number()
      and minute.floor_mod(24 * 60) >= @from.hour * 60 + @from.minute)

  @start() <= minute < @end()
}

// A trip's two booked crossings.
pub data Slots { way_in: Crossing, way_out: Crossing }

pub fn Slots.new(plan: Plan) -> Slots { Slots { way_in: plan.entry(), way_out: plan.exit() } }

pub data Move { key trip_id: Text, name: Text, from: Slots, to: Slots }

// The crossings that a delay covers and leaves where they are, since their crew has gone in, or may
// have without being marked.
pub data Unmoved { key trip_id: Text, name: Text, is_marked: Bool, crossings: List<Crossing> }

// What the officer is shown, and confirms. If there's any problem, nothing moves.
pub data Preview {
  delay: Delay,
  moves: List<Move> = [],
  unmoved: List<Unmoved> = [],
  problems: List<Text> = [],
}
