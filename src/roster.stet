// The roster of cavers. Everyone may read it, and the safety officers keep it.
import calls
import fields
import unicode
import server/backend { Staff, Tx, User }
import ../share/cavers { Caver, Name, Pace }
import ./state { State }

pub data Details { name: Name, own_pace: Pace? = none }
pub data ListedCaver { key id: Text, details: Details }

pub Details is fields.Fields
pub ListedCaver is fields.Fields

fn Details.new(caver: Caver) -> Details { Details { name: caver.name, own_pace: caver.own_pace } }

export query list(_: User, db: State) -> List<ListedCaver> {
  by_name = db.cavers.all_by(it => it.name)
  by_name.map(row => ListedCaver { id: row.key(), details: Details(row.value()) })
}

export mutation add(_: Staff, edit db: State, edit tx: Tx, details: Details) -> Text {
  id = tx.new_id()
  check_name_is_free(db, id, details.name)
  db.cavers.insert(id, Caver { name: details.name, own_pace: details.own_pace })
  id
}

// A roll call can't tell two people apart if they have the same name.
fn check_name_is_free(db: State, id: Str, name: Str) {
  (holder_id, holder) = db.cavers.find(it => it.name, unicode.name_key(name)) else return
  if holder_id != id {
    fail calls.invalid("{holder.name} is already on the roster.", field: "name")
  }
}
