// The newsletter's time zone, whose midnight ends each publication date.
import calls
import text_search
import time { TimeOfDay }
import tzdata
import server/backend { Now, Staff, Tx, User }
import ./schedule
import ./state { State }

const max_matches = 20

export query current(_: User, db: State) -> Text { db.zone_name }

pub data ZoneClock { name: Text, time: TimeOfDay }

export query search(_: Staff, now: Now, words: Text) -> List<ZoneClock> {
  var matches = tzdata.names().filter(
    name => not has_reversed_sign(name) and text_search.contains(name.replace("_", " "), words)
  )
  matches.truncate(max_matches)
  matches.map(name => {
    zone = tzdata.load(name) else panic("every listed name loads")
    ZoneClock { name, time: zone.to_local(now).time }
  })
}

export mutation set(_: Staff, edit db: State, edit tx: Tx, name: Text) {
  if tzdata.load(name) is none { fail calls.invalid("That isn't a time zone.", field: "name") }
  if has_reversed_sign(name) {
    fail calls.invalid(
      "That name's sign is reversed. Choose the nearest large city.",
      field: "name",
    )
  }

  // This keeps a move to the west from reopening a date that has already passed.
  schedule.catch_up(edit db, tx.now)
  db.zone_name = name
  if db.has_unclosed_date_before(db.today(tx.now)) {
    fail calls.invalid(
      "That zone is already past the date of an issue that hasn't gone out. Try again once it has.",
      field: "name",
    )
  }
}

// Etc/GMT-5 is five hours ahead of GMT. Such a name can't be chosen, but may have been saved.
fn has_reversed_sign(name: Str) -> Bool {
  name.starts_with("Etc/GMT+") or name.starts_with("Etc/GMT-")
}
