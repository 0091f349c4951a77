// Reading the logbook, which everyone who has an account may do.
import fields
import text_search
import extra/data_table { Query, ServerPage }
import server/backend { User }
import ../share/site_time { clock, day_of }
import ./account
import ./state { Entry, State }

pub data Line { key id: Text, time: Text, person: Text, text: Text, trip_id: Text? }

pub Line is fields.Fields

fn Line.new(db: State, id: Str, entry: Entry) -> Line {
  Line {
    id,
    time: "{day_of(entry.at)} {clock(entry.at)}",
    person: account.name_of(db, entry.by_id),
    text: entry.text,
    trip_id: entry.trip_id,
  }
}

// Gives the newest first.
export query search(_: User, db: State, query: Query) -> ServerPage<Line> {
  words = query.search_words()
  var lines = db.log.all().reversed().map(row => Line(db, row.key(), row.value()))
  lines.retain(
    line => words.all(word => text_search.contains("{line.time} {line.person} {line.text}", word))
  )
  query.page_of(lines)
}

// Gives the oldest first.
export query of_trip(_: User, db: State, id: Text) -> List<Line> {
  db.log.all_with_key(it => it.trip, id).map(row => Line(db, row.key(), row.value()))
}
