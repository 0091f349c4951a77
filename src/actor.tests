// Someone who is signed in, and what they do in a scene, as in `dig.pieter.mark_inside(id)`.
// Cavers are given by name, as in "Ann Bo", and times as in "12:00".
import calls { Edit, ExportCall, Seen }
import test_tabs { BrowserTab }
import time { Date, TimeOfDay }
import server/scenarios { Reply, TestClient }
import ../share/cavers { Pace }
import ../share/delays { Delay, DelayMinutes, Preview }
import ../share/marks { MarksOut, Question }
import ../share/requests { ExtraRequest, Request }
import ../share/traffic { Version }
import ../share/trips { Stay, Trip }
import ./booking
import ./delaying
import ./dig { delay, monday, times }
import ./extras
import ./marking
import ./safety { Limits }
import ./timetable

// `cavers` has each caver's id, by the name that they were added with.
pub data Actor { client: TestClient, cavers: Map<Text, Text> = Map() }

// These three are the client's own, for whatever has no helper below.
pub fn Actor.send<T: Owned>(self, call: ExportCall<T>) -> T { @client.send(call) }
pub fn Actor.post_call<T: Owned>(self, call: ExportCall<T>) -> Reply { @client.post_call(call) }
pub fn Actor.open_tab(self, address: Str) -> BrowserTab { @client.open_tab(address) }

// ## What they fill in

pub fn Actor.ids(self, names: Str) -> List<Text> {
  names.words().list().map(name => copy (@cavers.get(name) else panic("not on the roster")))
}

pub fn Actor.request(
  self,
  name: Str,
  crew: Str,
  entry: Str,
  exit: Str,
  day: Date = monday,
) -> Request {
  Request { name, caver_ids: @ids(crew), times: times(entry, exit, day: day) }
}

pub fn Actor.extra(self, names: Str, start: Str, day: Date = monday) -> ExtraRequest {
  ExtraRequest { caver_ids: @ids(names), day, start: TimeOfDay.parse(start) else never }
}

// A limit that isn't given stays as it is.
pub fn Actor.new_limits(
  self,
  usual_pace: Pace? = none,
  longest_stay: Stay? = none,
) -> Edit<Limits> {
  was = @limits()
  Edit.of(was, Limits {
    usual_pace: usual_pace else was.usual_pace,
    longest_stay: longest_stay else was.longest_stay,
  })
}

// ## What their screen shows now
// A scene that races two calls, or sends one late, builds it from these.

pub fn Actor.limits(self) -> Limits { @send(Server.safety.current_limits()) }
pub fn Actor.trip(self, id: Str) -> Trip { @send(Server.timetable.trip(id)).trip }

pub fn Actor.seen(self, id: Str) -> Seen<Version> {
  Seen.of(@send(Server.timetable.trip(id)).version())
}

pub fn Actor.asked(self, id: Str) -> Seen<Question> { Seen.of(Question(id, @trip(id))) }

// The marks that an undo is decided on. With no names, they're those that brought the trip out.
pub fn Actor.marks(self, id: Str, names: Str? = none) -> Seen<MarksOut> {
  trip = @trip(id)
  Seen.of(MarksOut(id, trip, names.map(it => @ids(it)) else trips.ids_of(trip.last_out())))
}

// ## What they do

// Returns the new trip's id.
pub fn Actor.reserve(
  self,
  name: Str,
  crew: Str,
  entry: Str,
  exit: Str,
  day: Date = monday,
) -> Text {
  @send(Server.booking.reserve(@request(name, crew, entry, exit, day: day)))
}

pub fn Actor.cancel(self, id: Str) { @send(Server.booking.cancel(@seen(id))) }
pub fn Actor.mark_inside(self, id: Str) { @send(Server.marking.mark_inside(@asked(id))) }
pub fn Actor.mark_all_out(self, id: Str) { @send(Server.marking.mark_out(@asked(id))) }
pub fn Actor.undo_last_mark(self, id: Str) { @send(Server.marking.mark_still_inside(@marks(id))) }
pub fn Actor.account_for(self, id: Str) { @send(Server.marking.account_for(@asked(id))) }

pub fn Actor.mark_out(self, id: Str, names: Str) {
  @send(Server.marking.mark_out(@asked(id), caver_ids: @ids(names)))
}

pub fn Actor.undo(self, id: Str, names: Str) {
  @send(Server.marking.mark_still_inside(@marks(id, names: names), caver_ids: @ids(names)))
}

pub fn Actor.reserve_extra(self, id: Str, names: Str, start: Str, day: Date = monday) {
  @send(Server.extras.reserve(id, @extra(names, start, day: day)))
}

pub fn Actor.set_limits(self, usual_pace: Pace? = none, longest_stay: Stay? = none) {
  _ = @send(
    Server.safety.set_limits(@new_limits(usual_pace: usual_pace, longest_stay: longest_stay))
  )
}

pub fn Actor.preview(self, wanted: Delay) -> Preview {
  @send(Server.delaying.preview(wanted)) else never
}

pub fn Actor.confirm(self, shown: Preview) { @send(Server.delaying.confirm(Seen.of(shown))) }

// Confirms whatever the form lists.
pub fn Actor.delay_day(self, from: Str, minutes: DelayMinutes, day: Date = monday) {
  @confirm(@preview(delay(from, minutes, day: day)))
}
