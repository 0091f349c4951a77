// The limits that apply to everyone, which the safety officers set.
import calls { Edit }
import server/backend { Now, Staff, Tx, User }
import ../share/cavers { Pace }
import ../share/site_time { minute_of }
import ../share/trips { Stay }
import ./retiming { Obstacle }
import ./state { State }

pub data Limits { usual_pace: Pace, longest_stay: Stay }

fn Limits.new(db: State) -> Limits {
  Limits { usual_pace: db.usual_pace, longest_stay: db.longest_stay }
}

fn Limits.write_to(self, edit db: State) {
  db.usual_pace = @usual_pace
  db.longest_stay = @longest_stay
}

export query current_limits(_: User, db: State) -> Limits { Limits(db) }

// The trips that would be in the way of these limits. It tries them on a copy.
export query obstacles(_: Staff, db: State, now: Now, proposed: Limits?) -> List<Obstacle> {
  limits = proposed else return []
  var trial = copy db

  // allow(lost-edit): This is a dry run.
  limits.write_to(edit trial)
  retiming.retime(edit trial, minute_of(now))
}

export mutation set_limits(_: Staff, edit db: State, edit tx: Tx, change: Edit<Limits>) -> Limits {
  change.over(Limits(db)).write_to(edit db)
  retiming.apply(edit db, minute_of(tx.now))
  Limits(db)
}
