// The time at the dig. It's set by the server's clock, since a device's may be wrong, and whether a
// crew is overdue depends on it.
import ../../share/site_time { day_of, minute_of }
import ../../src/timetable

pub var now = minute_of(Clock.now())
pub live today = day_of(@now)

// Keeps `now` up to date for as long as it's drawn.
pub view Ticker() {
  var correction = 0s

  // Either clock may be set while a screen is open. Without an answer, the last correction stays.
  task set_by_server {
    loop {
      {
        @correction = (await Server.timetable.server_time()) - Clock.now()
      } catch _ {}

      await sleep(30s)
    }
  }

  task tick {
    restart on @correction

    loop {
      moment = Clock.now() + @correction
      @now = minute_of(moment)
      await sleep(moment.round_down(1m) + 1m - moment)
    }
  }

  <span class="muted number" id="dig-clock" data-tip="The time at the dig">
    "{site_time.clock(@now)} SAST"
  </span>
}
