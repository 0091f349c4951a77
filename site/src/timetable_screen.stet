// The first screen: one day's traffic through the squeeze.
import icons { Icon }
import router
import time { Date }
import ../../share/site_time { day_text, length_text, weekday_text }
import ../../share/traffic
import ../../src/roster
import ../../src/timetable { Day }
import ./day_lists { TripRow, TurnRow }
import ./delay_form { DelayButton }
import ./diagram { Diagram }
import ./dig_clock
import ./layout { Shell }
import ./watch { RightNow }

view TimetableScreen(day: Date? = none) at "/" in Shell {
  live shown = await Server.timetable.day(day)
  live right_now = await Server.timetable.watch()
  live turns = traffic.turns_on(@shown.trips, @shown.date)
  live blocked = traffic.blocked_minutes(@turns, @shown.date)

  <title>"{day_text(@shown.date)} · The Squeeze"</title>
  <header>
    <hgroup>
      <h1>"{day_text(@shown.date)} {@shown.date.year}"</h1>
      <p id="day-summary">
        "{@shown.trips.size.with_noun("trip", "trips")} · squeeze blocked for {length_text(@blocked)}"
      </p>
    </hgroup>
    if @shown.date != dig_clock.today { <a class="button ghost" href="/">"Today"</a> }
    <input
      class="day-picker"
      type="date"
      aria-label="Go to a day"
      value={@shown.date}
      on.change={router.replace("/?day={value}")}
    />
    if @shown.may_delay and @shown.date >= dig_clock.today {
      <DelayButton key={@shown.date} day={@shown.date} turns={@turns}/>
    }
    if @shown.may_reserve and @shown.date >= dig_clock.today {
      <a class="button primary" href="/reserve?day={@shown.date}">
        <Icon name={icons.plus}/>"Reserve a trip"
      </a>
    }
  </header>
  <WeekStrip day={@shown}/>
  if @shown.date == dig_clock.today { <RightNow watch={@right_now}/> }
  <Diagram day={@shown.date} trips={@shown.trips}/>
  if @shown.trips.is_empty() {
    <NoTrips/>
  } else {
    <div class="columns">
      <section>
        <h2>"Trips"</h2>
        <ul class="list">
          for listed in @shown.trips { <TripRow listed={listed} day={@shown.date}/> }
        </ul>
      </section>
      <section>
        <h2>"Running order"</h2>
        <ol class="list">
          for i, turn in @turns key i { <TurnRow turn={turn}/> }
        </ol>
      </section>
    </div>
  }
}

view NoTrips() {
  live cavers = Server.roster.list()

  <div class="empty">
    <p>"No crew has reserved the squeeze on this day."</p>
    if @cavers is some(listed) and listed.is_empty() {
      <p>
        "To begin, the safety officer "
        <a href="/safety">"checks the limits and adds the cavers"</a>"."
      </p>
    }
  </div>
}

view WeekStrip(day: Day) {
  <nav class="week" aria-label="Days of the week">
    <a class="step" href="/?day={day.date.plus_days(-7) else day.date}" aria-label="Previous week">
      <Icon name={icons.chevron_left}/>
    </a>
    for weekday in day.week {
      <a
        href="/?day={weekday.date}"
        class.today={weekday.date == dig_clock.today}
        aria-current={if weekday.date == day.date { "date" }}
      >
        <strong>"{weekday_text(weekday.date).first_bytes(3)} {weekday.date.day}"</strong>
        <small>
          if weekday.trip_count == 0 {
            "–"
          } else {
            {weekday.trip_count.with_noun("trip", "trips")}
          }
        </small>
      </a>
    }
    <a class="step" href="/?day={day.date.plus_days(7) else day.date}" aria-label="Next week">
      <Icon name={icons.chevron_right}/>
    </a>
  </nav>
}
