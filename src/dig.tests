// The dig that most scenes start from. A scene begins on Monday 1 March 2027, at 11:00 there. Each
// person needs five minutes, except Gus, who needs nine, and the longest stay is six hours.
import calls { Edit, Seen }
import test_tabs { BrowserTab, css, role }
import time { Date, TimeOfDay }
import server/scenarios { TestClient, wait }
import ../share/delays { Delay, DelayMinutes, Preview }
import ../share/marks { MarksOut, Question }
import ../share/requests { ExtraRequest, Request, Times }
import ../share/site_time
import ../share/traffic { Version }
import ../share/trips { Trip }
import ./account { signed_in }
import ./booking
import ./delaying
import ./extras
import ./logbook
import ./marking
import ./people { invited }
import ./roster { Details }
import ./timetable

pub const monday = Date { year: 2027, month: 3, day: 1 }
pub const tuesday = Date { year: 2027, month: 3, day: 2 }
pub const thursday = Date { year: 2027, month: 3, day: 4 }

pub data Dig {
  officer: TestClient,
  lerato: TestClient,
  pieter: TestClient,
  cavers: Map<Text, Text>,
}

pub fn Dig.new() -> Dig {
  officer = signed_in("admin")
  var cavers = Map<Text, Text>()
  for name in "Ann Bo Cy Di Ed Flo Gus".words() {
    details = Details { name, own_pace: if name == "Gus" { 9 } else { none } }
    cavers[name] = officer.send(Server.roster.add(details))
  }

  Dig {
    officer,
    lerato: invited("lerato", :leader).0,
    pieter: invited("pieter", :leader).0,
    cavers,
  }
}

// `names` is written as in "Ann Bo".
pub fn Dig.ids(self, names: Str) -> List<Text> {
  names.words().list().map(name => copy (@cavers.get(name) else panic("not on the roster")))
}

pub fn times(entry: Str, exit: Str, day: Date = monday) -> Times {
  Times { day, entry: TimeOfDay.parse(entry) else never, exit: TimeOfDay.parse(exit) else never }
}

pub fn Dig.request(
  self,
  name: Str,
  crew: Str,
  entry: Str,
  exit: Str,
  day: Date = monday,
) -> Request {
  Request { name, caver_ids: @ids(crew), times: times(entry, exit, day: day) }
}

// Lerato's crew of three, which goes in at 12:00–12:19 and comes out at 15:00–15:19.
pub fn Dig.reserve_survey(self) -> Text {
  @lerato.send(Server.booking.reserve(@request("Survey", "Ann Bo Gus", "12:00", "15:00")))
}

// The same crew, marked inside at 12:00.
pub fn Dig.survey_inside(self) -> Text {
  id = @reserve_survey()
  wait(1h)
  @lerato.send(Server.marking.mark_inside(@asked(id)))
  id
}

// Moves that crew's way out to 16:00.
pub fn Dig.later_survey(self) -> Edit<Request> {
  request = @request("Survey", "Ann Bo Gus", "12:00", "15:00")
  Edit.of(request, Request { ..request, times: times("12:00", "16:00") })
}

pub fn Dig.trip(self, id: Str) -> Trip { @officer.send(Server.timetable.trip(id)).trip }

pub fn Dig.seen(self, id: Str) -> Seen<Version> {
  Seen.of(@officer.send(Server.timetable.trip(id)).version())
}

pub fn Dig.asked(self, id: Str) -> Seen<Question> { Seen.of(Question(id, @trip(id))) }

// The marks that an undo is decided on. With no names, they're those that brought the trip out.
pub fn Dig.marks(self, id: Str, names: Str? = none) -> Seen<MarksOut> {
  trip = @trip(id)
  Seen.of(MarksOut(id, trip, names.map(it => @ids(it)) else trips.ids_of(trip.last_out())))
}

// Reserves a trip for Pieter.
pub fn Dig.reserve(self, name: Str, crew: Str, entry: Str, exit: Str, day: Date = monday) -> Text {
  @pieter.send(Server.booking.reserve(@request(name, crew, entry, exit, day: day)))
}

// Pieter's crew of two, which is due in at 13:00–13:10 and out at 14:00–14:10.
pub fn Dig.reserve_ghost(self) -> Text { @reserve("Ghost", "Di Ed", "13:00", "14:00") }

pub fn Dig.mark_inside(self, id: Str) { @pieter.send(Server.marking.mark_inside(@asked(id))) }

// Survey is inside, and Pieter's Scan is booked in at 13:30–13:40 and out at 16:00–16:10.
pub fn Dig.survey_and_scan(self) -> (Text, Text) {
  scan = @reserve("Scan", "Di Ed", "13:30", "16:00")
  (@survey_inside(), scan)
}

// The same two, while both are still booked.
pub fn Dig.two_trips(self) -> List<Text> {
  [@reserve_survey(), @reserve("Scan", "Di Ed", "13:30", "16:00")]
}

pub fn delay(from: Str, minutes: DelayMinutes, day: Date = monday) -> Delay {
  Delay { day, from: TimeOfDay.parse(from) else never, minutes }
}

pub fn Dig.preview(self, wanted: Delay) -> Preview {
  @officer.send(Server.delaying.preview(wanted)) else never
}

pub fn Dig.confirm(self, shown: Preview) { @officer.send(Server.delaying.confirm(Seen.of(shown))) }

pub fn Dig.extra(self, names: Str, start: Str, day: Date = monday) -> ExtraRequest {
  ExtraRequest { caver_ids: @ids(names), day, start: TimeOfDay.parse(start) else never }
}

// Lerato reserves an extra way out.
pub fn Dig.give(self, id: Str, names: Str, start: Str) {
  @lerato.send(Server.extras.reserve(id, @extra(names, start)))
}

pub fn Dig.give_as_officer(self, id: Str, names: Str, start: Str, day: Date = monday) {
  @officer.send(Server.extras.reserve(id, @extra(names, start, day: day)))
}

pub fn Dig.extra_times(self, id: Str) -> List<Text> {
  @trip(id).held_extras().map(it => "{trips.names(it.crew)} {it.crossing().times()}")
}

pub fn Dig.mark_out(self, id: Str, names: Str) {
  @officer.send(Server.marking.mark_out(@asked(id), caver_ids: @ids(names)))
}

pub fn Dig.undo(self, id: Str, names: Str) {
  @officer.send(Server.marking.mark_still_inside(@marks(id, names: names), caver_ids: @ids(names)))
}

pub fn Dig.last_entry(self, id: Str) -> Text {
  (@officer.send(Server.logbook.of_trip(id)).last() else never).text
}

pub fn Dig.wait_until(self, clock: Str, day: Date = monday) {
  now = site_time.minute_of(@officer.send(Server.timetable.server_time()))
  wait(1m * (site_time.minute_at(day, TimeOfDay.parse(clock) else never) - now))
}

pub fn pick_caver(tab: BrowserTab, name: Str) {
  tab.type(css("#cavers"), name)
  tab.click(role(:option, name))
}
