// The newsletter's time zone, whose midnight ends each publication date.
import calls
import text_search
import tzdata
import server/backend { Staff, Tx, User }
import ./schedule
import ./state { State }

const max_matches = 20

export query current(_: User, db: State) -> Text { db.zone_name }

export query search(_: Staff, words: Text) -> List<Text> {
  var matches = tzdata.names().filter(name => text_search.contains(name.replace("_", " "), words))
  matches.truncate(max_matches)
  matches
}

export mutation set(_: Staff, edit db: State, edit tx: Tx, name: Text) {
  if tzdata.load(name) is none { fail calls.invalid("That isn't a time zone.", field: "name") }

  // This keeps a move to the west from reopening a date that has already passed.
  schedule.catch_up(edit db, tx.now)
  db.zone_name = name
  if db.has_unclosed_date_before(db.today(tx.now)) {
    fail calls.invalid(
      "That zone is already past the date of an issue that hasn't gone out. Try again once it has.",
      field: "name",
    )
  }
}
