// The dig that most scenes start from. A scene begins on Monday 1 March 2027, at 11:00 there. Each
// person needs five minutes, except Gus, who needs nine, and the longest stay is six hours.
import calls { Edit }
import test_tabs { BrowserTab, css, role }
import time { Date, TimeOfDay }
import server/scenarios { wait }
import ../share/delays { Delay, DelayMinutes }
import ../share/requests { Request, Times }
import ../share/site_time
import ../share/trips { Trip }
import ./account { joined, signed_in }
import ./actor { Actor }
import ./logbook
import ./people { invited }
import ./roster { Details }
import ./timetable

pub const monday = Date { year: 2027, month: 3, day: 1 }
pub const tuesday = Date { year: 2027, month: 3, day: 2 }
pub const thursday = Date { year: 2027, month: 3, day: 4 }

// A safety officer and two team leaders. actor.tests has what each can do.
pub data Dig { officer: Actor, lerato: Actor, pieter: Actor }

pub fn Dig.new() -> Dig {
  officer = signed_in("admin")
  var cavers = Map<Text, Text>()
  for name in "Ann Bo Cy Di Ed Flo Gus".words() {
    details = Details { name, own_pace: if name == "Gus" { 9 } else { none } }
    cavers[name] = officer.send(Server.roster.add(details))
  }

  Dig {
    officer: Actor { client: officer, cavers },
    lerato: Actor { client: invited("lerato", :leader).0, cavers },
    pieter: Actor { client: invited("pieter", :leader).0, cavers },
  }
}

// Cy gets an account that can only read.
pub fn Dig.invite_crew_member(self) -> Actor { Actor { ..@officer, client: joined("cy") } }

pub fn Dig.wait_until(self, clock: Str, day: Date = monday) {
  now = site_time.minute_of(@officer.send(Server.timetable.server_time()))
  wait(1m * (site_time.minute_at(day, TimeOfDay.parse(clock) else never) - now))
}

// ## The usual crews

// Lerato's crew of three, which goes in at 12:00–12:19 and comes out at 15:00–15:19.
pub fn Dig.reserve_survey(self) -> Text {
  @lerato.reserve("Survey", "Ann Bo Gus", "12:00", "15:00")
}

// The same crew, marked inside at 12:00.
pub fn Dig.survey_inside(self) -> Text {
  id = @reserve_survey()
  @wait_until("12:00")
  @lerato.mark_inside(id)
  id
}

// Moves that crew's way out to 16:00.
pub fn Dig.later_survey(self) -> Edit<Request> {
  request = @request("Survey", "Ann Bo Gus", "12:00", "15:00")
  Edit.of(request, Request { ..request, times: times("12:00", "16:00") })
}

// Pieter's crew of two, which is due in at 13:00–13:10 and out at 14:00–14:10.
pub fn Dig.reserve_ghost(self) -> Text { @pieter.reserve("Ghost", "Di Ed", "13:00", "14:00") }

// The same two, as a crew that's due in at 13:30–13:40 and out at 16:00–16:10.
pub fn Dig.reserve_scan(self) -> Text { @pieter.reserve("Scan", "Di Ed", "13:30", "16:00") }

// ## What's saved, which is the same whoever reads it

pub fn Dig.trip(self, id: Str) -> Trip { @officer.trip(id) }

pub fn Dig.extra_times(self, id: Str) -> List<Text> {
  @trip(id).held_extras().map(it => "{trips.names(it.crew)} {it.crossing().times()}")
}

pub fn Dig.last_entry(self, id: Str) -> Text {
  (@officer.send(Server.logbook.of_trip(id)).last() else never).text
}

// ## Filling in forms

pub fn Dig.ids(self, names: Str) -> List<Text> { @officer.ids(names) }

pub fn Dig.request(
  self,
  name: Str,
  crew: Str,
  entry: Str,
  exit: Str,
  day: Date = monday,
) -> Request {
  @officer.request(name, crew, entry, exit, day: day)
}

pub fn times(entry: Str, exit: Str, day: Date = monday) -> Times {
  Times { day, entry: TimeOfDay.parse(entry) else never, exit: TimeOfDay.parse(exit) else never }
}

pub fn delay(from: Str, minutes: DelayMinutes, day: Date = monday) -> Delay {
  Delay { day, from: TimeOfDay.parse(from) else never, minutes }
}

pub fn pick_caver(tab: BrowserTab, name: Str) {
  tab.type(css("#cavers"), name)
  tab.click(role(:option, name))
}
