// The roster of cavers. Everyone may read it, and the safety officers keep it. Every change to it
// times the waiting trips again, since one may have missed new limits while the clock was fast.
import calls { Edit, Seen }
import fields
import server/backend { Staff, Tx, User }
import ../share/cavers { Caver, Name, Pace }
import ../share/naming
import ../share/site_time { Minute, day_of, day_text, minute_of }
import ./retiming
import ./schedule
import ./state { State }

pub data Details { name: Name, own_pace: Pace? = none }
pub data ListedCaver { key id: Text, details: Details }

pub Details is fields.Fields
pub ListedCaver is fields.Fields

fn Details.new(caver: Caver) -> Details { Details { name: caver.name, own_pace: caver.own_pace } }

export query list(_: User, db: State) -> List<ListedCaver> {
  by_name = db.cavers.all_by(it => it.name)
  by_name.map(row => ListedCaver { id: row.key(), details: Details(row.value()) })
}

export mutation add(_: Staff, edit db: State, edit tx: Tx, details: Details) -> Text {
  id = tx.new_id()
  save(edit db, id, details, minute_of(tx.now))
  id
}

export mutation change(
  _: Staff,
  edit db: State,
  edit tx: Tx,
  id: Text,
  details: Edit<Details>,
) -> Details {
  changed = details.over(Details(find(db, id)))
  save(edit db, id, changed, minute_of(tx.now))
  changed
}

export mutation remove(_: Staff, edit db: State, edit tx: Tx, seen: Seen<ListedCaver>) {
  id = seen.value.id
  (caver, now) = (find(db, id), minute_of(tx.now))
  seen.check_unchanged(ListedCaver { id, details: Details(caver) })
  for (_, saved) in schedule.trips_inside(db) + schedule.trips_still_to_go(db, now) {
    if saved.trip.plan.has_caver(id) and saved.trip.out_at(id) is none {
      fail calls.invalid(
        "{caver.name} is with {saved.trip.shown_name_and_day()}, so has to stay on the roster for now."
      )
    }
  }

  // This looks at every trip, since a crew may have been overdue for days before it came out.
  all_trips = db.reservations.all().values()
  if all_trips.first_where(it => it.trip.can_undo_mark_out(id, now)) is some(saved) {
    fail calls.invalid(
      "{caver.name} was marked out with {saved.trip.name} within the last day. That can still be undone, so they have to stay on the roster for now."
    )
  }

  db.cavers.remove(id)
  retiming.apply(edit db, now)
}

fn find(db: State, id: Str) -> Caver {
  db.cavers.get(id) else fail calls.not_found("That caver is no longer on the roster.")
}

fn save(edit db: State, id: Str, details: Details, now: Minute) {
  // A caver can keep a name that only an earlier release accepted, and be given their own minutes.
  if db.cavers.get(id)?.name != details.name {
    naming.check_name(details.name)
    check_name_is_free(db, id, details.name)
  }

  db.cavers.put(id, Caver { name: details.name, own_pace: details.own_pace })
  retiming.apply(edit db, now)
}

// A roll call can't tell two people apart if they have the same name.
fn check_name_is_free(db: State, id: Str, name: Str) {
  for holder in db.cavers.all_with_key(it => it.name, naming.namesake_key(name)) {
    if holder.key() != id {
      fail calls.invalid("{holder.value().name} is already on the roster.", field: "name")
    }
  }
}
