// What makes the logbook a true record.
import server/saved_state { Tx }
import ../../share/site_time { Minute }
import ../state { State }

pub fn enforce(before: State, after: State, edit tx: Tx, now: Minute) {
  var kept = tx.keeps_rule("the logbook is only added to", keeps_entries(before, after))
  proved require kept

  kept = tx.keeps_rule(
    "an entry says who made the change, and when",
    signs_new_entries(before, after, tx.user_id, now),
  )
  proved require kept

  tx.guard_rule("every change to a trip is in the logbook", logs_each_changed_trip(before, after))
}

fn keeps_entries(before: State, after: State) -> Bool {
  after.log.all_old_rows(before.log, _ => false)
}

fn signs_new_entries(before: State, after: State, user_id: Str, now: Minute) -> Bool {
  after.log.all_new_values(
    before.log,
    it => (it.by_id, it.at),
    it => it.0 == user_id and it.1 == now,
  )
}

pub fn logs_each_changed_trip(before: State, after: State) -> Bool {
  after.reservations.all_changes(before.reservations, (id, _, _) => {
    after.log.count_by(it => it.trip, id) > before.log.count_by(it => it.trip, id)
  })
}
