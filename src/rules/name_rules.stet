// What a new name may be. A name that's left as it was isn't tested.
import server/saved_state { Tx }
import ../../share/naming { name_problem, namesake_key, task_problem }
import ../state { State }

pub fn enforce(before: State, after: State, edit tx: Tx) {
  tx.guard_rule("no caver is given another's name", new_names_are_free(before, after))
  tx.guard_rule("a new name or task can be read", new_names_can_be_read(before, after))
}

pub fn new_names_are_free(before: State, after: State) -> Bool {
  after.cavers.all_new_values(
    before.cavers,
    caver => caver.name,
    name => after.cavers.count_by(it => it.name, namesake_key(name)) == 1,
  )
}

fn new_names_can_be_read(before: State, after: State) -> Bool {
  after.names.all_new_values(before.names, name => name, is_good_name)
    and after.cavers.all_new_values(before.cavers, it => it.name, is_good_name)
    and after.reservations.all_new_values(before.reservations, it => it.trip.name, is_good_name)
    and after.reservations.all_new_values(before.reservations, it => it.trip.task, is_good_task)
}

fn is_good_name(name: Str) -> Bool { name_problem(name) is none }
fn is_good_task(task: Str) -> Bool { task_problem(task) is none }
