// Proves that no reply to a writer depends on another writer's texts, or on the notes about them.
// Nothing calls this code. Each function makes one call in two states that look alike to the
// caller, and compares the replies or the refusals.
import calls { Edit, Seen }
import time { Date }
import server/backend { Now, Tx, User }
import server/private_rows { Private }
import ../access
import ../account { UserName }
import ../corrections
import ../dates
import ../desk
import ../forecast
import ../history { EventKey, Note }
import ../piece { Content, Version }
import ../pieces
import ../pins
import ../review
import ../roles { Role }
import ../search
import ../state { State }
import ../time_zone
import ../writing

// Whether two states differ only in private rows that aren't this person's.
spec fn look_alike(user_id: Str, db: State, other: State) -> Bool {
  identical(other, State {
    ..db,
    texts: other.texts,
    events: other.events,
    reviewed: other.reviewed,
  })
    and (every id: Text {
      is_same_or_hidden(user_id, db.texts.row(id), other.texts.row(id))
    })
    and (every id: Text {
      is_same_or_hidden(user_id, db.reviewed.row(id), other.reviewed.row(id))
    })
    and (every key: (Text, Text) {
      is_same_or_hidden(user_id, db.events.row(key), other.events.row(key))
    })
}

spec fn is_same_or_hidden<T>(user_id: Str, row: Private<T>?, other: Private<T>?) -> Bool {
  identical(row, other) or (row?.owner != user_id and other?.owner != user_id)
}

pub type Holds = ProofOnly<Bool>

type Outcome<T, E> = replied(T) | refused(E)

fn outcome<T, E>(f: fn() -> T fails E) -> Outcome<T, E> {
  :replied(f() catch failure { return :refused(failure) })
}

// ## Queries

// Every query that a writer may call and that reads the State. Add a case for each new one.
pub type Query =
  | my_name
  | calendar
  | corrections
  | desk
  | waiting_count
  | forecast
  | all_pieces
  | one_piece(id: Text)
  | search(words: Text)
  | time_zone
  | content(id: Text)

pub fn queries_agree(user: User, db: State, other: State, now: Now, asked: Query) -> Holds
    fails nothing {
  proved require user.role < Role.editor.rank() and look_alike(user.id, db, other)
  claim result

  match asked {
    :my_name => proof_only(account.my_name(user, db) == account.my_name(user, other))
    :time_zone => proof_only(time_zone.current(user, db) == time_zone.current(user, other))
    :calendar => read_alike(db, other, it => dates.list(user, it, now))
    :corrections => read_alike(db, other, it => corrections.list(user, it))
    :desk => read_alike(db, other, it => desk.get(user, it, now))
    :waiting_count => read_alike(db, other, it => desk.waiting_count(user, it, now))
    :forecast => read_alike(db, other, it => forecast.get(user, it, now))
    :all_pieces => read_alike(db, other, it => pieces.list(user, it, now))
    :search(words) => searches_agree(user, db, other, words)
    :content(id) => read_alike(db, other, it => writing.content(user, it, id))
    :one_piece(id) => {
      have_same_history(user, db, other, id)
      read_alike(db, other, it => pieces.one(user, it, now, id))
    }
  }
}

// Each piece gives the same hit in both states, or none in either.
fn searches_agree(user: User, db: State, other: State, words: Text) -> Holds fails nothing {
  proved require user.role < Role.editor.rank() and look_alike(user.id, db, other)
  claim result

  _wanted = search.split(words)
  _keys = db.pieces.all().keys()
  _other_keys = other.pieces.all().keys()
  prove identical(_keys, _other_keys)
  prove every id: Text {
    identical(search.hit_in(db, user, id, _wanted), search.hit_in(other, user, id, _wanted))
  }

  prove identical(
    _keys.filter_map(id => search.hit_in(db, user, id, _wanted)),
    _keys.filter_map(id => search.hit_in(other, user, id, _wanted)),
  )
  read_alike(db, other, it => search.texts(user, it, words))
}

fn read_alike<T, E>(db: State, other: State, ask: fn(State) -> T fails E) -> Holds {
  (_one, _another) = (outcome(() => ask(db)), outcome(() => ask(other)))
  proof_only(identical(_one, _another))
}

// ## Mutations

// Add a function below for each new mutation that takes a User and the State.
pub data Worlds { db: State, other: State, tx: Tx, other_tx: Tx }

spec fn Worlds.look_alike_to(self, user: User) -> Bool {
  user.role < Role.editor.rank() and look_alike(user.id, @db, @other) and identical(@tx, @other_tx)
}

fn Worlds.end_alike<T, E>(edit self, send: fn(edit State, edit Tx) -> T fails E) -> Holds {
  _one = outcome(() => send(edit @db, edit @tx))
  _another = outcome(() => send(edit @other, edit @other_tx))
  proof_only(identical(_one, _another))
}

pub fn rename(edit both: Worlds, user: User, name: Edit<UserName>) -> Holds fails nothing {
  proved require both.look_alike_to(user)
  claim result

  both.end_alike((db, _) => account.rename(user, edit db, name))
}

pub fn add(edit both: Worlds, user: User, entered: Content) -> Holds fails nothing {
  proved require both.look_alike_to(user)
  claim result

  both.end_alike((db, tx) => writing.add(user, edit db, edit tx, entered))
}

pub fn revise(edit both: Worlds, user: User, id: Text, change: Edit<Content>) -> Holds
    fails nothing {
  proved require both.look_alike_to(user)
  claim result

  prove access.content(both.db, user, id) == access.content(both.other, user, id)
  both.end_alike((db, tx) => writing.revise(user, edit db, edit tx, id, change))
}

pub fn submit(edit both: Worlds, user: User, seen: Seen<Version>) -> Holds fails nothing {
  proved require both.look_alike_to(user)
  claim result

  prove access.has_text(both.db, user, seen.value.id)
    == access.has_text(both.other, user, seen.value.id)
  both.end_alike((db, tx) => writing.submit(user, edit db, edit tx, seen))
}

pub fn take_back(edit both: Worlds, user: User, seen: Seen<Version>) -> Holds fails nothing {
  proved require both.look_alike_to(user)
  claim result

  both.end_alike((db, tx) => writing.take_back(user, edit db, edit tx, seen))
}

pub fn delete(edit both: Worlds, user: User, seen: Seen<Version>) -> Holds fails nothing {
  proved require both.look_alike_to(user)
  claim result

  both.end_alike((db, tx) => writing.delete(user, edit db, edit tx, seen))
}

pub fn approve(edit both: Worlds, user: User, seen: Seen<Version>, warned: Text?) -> Holds
    fails nothing {
  proved require both.look_alike_to(user)
  claim result

  both.end_alike((db, tx) => review.approve(user, edit db, edit tx, seen, warned: warned))
}

pub fn send_back(
  edit both: Worlds,
  user: User,
  seen: Seen<Version>,
  note: Note,
  warned: Text?,
) -> Holds fails nothing {
  proved require both.look_alike_to(user)
  claim result

  both.end_alike((db, tx) => review.send_back(user, edit db, edit tx, seen, note, warned: warned))
}

pub fn pin(edit both: Worlds, user: User, date: Date, seen: Seen<Version>, warned: Text?) -> Holds
    fails nothing {
  proved require both.look_alike_to(user)
  claim result

  both.end_alike((db, tx) => pins.pin(user, edit db, edit tx, date, seen, warned: warned))
}

// ## A piece's history

// The two tables may have different keys, so it takes an induction to show that the walks agree.
fn have_same_history(user: User, db: State, other: State, id: Str) {
  proved require user.role < Role.editor.rank() and look_alike(user.id, db, other)
  claim identical(history.readable(db, user, id), history.readable(other, user, id))

  (_keys, _other_keys) = (db.events.keys_in(:under(id)), other.events.keys_in(:under(id)))
  proof same_events_are_read(user, db, other, _keys, _other_keys)
}

proof fn same_events_are_read(
  user: User,
  db: State,
  other: State,
  keys: [EventKey],
  other_keys: [EventKey],
) {
  require is_ascending(keys), is_ascending(other_keys)
  require every key: EventKey {
    history.read(db, user, key) == history.read(other, user, key)
  }

  require every key in keys { history.read(db, user, key) is none or other_keys.has(key) }
  require every key in other_keys { history.read(db, user, key) is none or keys.has(key) }
  decreases keys.size + other_keys.size
  claim keys.filter_map(key => history.read(db, user, key))
    == other_keys.filter_map(key => history.read(other, user, key))

  if keys.last() is some(key) and history.read(db, user, key) is none {
    same_events_are_read(user, db, other, keys[..keys.size - 1], other_keys)
  } else if other_keys.last() is some(key) and history.read(db, user, key) is none {
    same_events_are_read(user, db, other, keys, other_keys[..other_keys.size - 1])
  } else if keys.size > 0 or other_keys.size > 0 {
    prove keys.last() == other_keys.last()
    same_events_are_read(user, db, other, keys[..keys.size - 1], other_keys[..other_keys.size - 1])
  }
}

spec fn is_ascending(keys: [EventKey]) -> Bool {
  every j in 0..keys.size {
    every i in 0..j { keys[i] < keys[j] }
  }
}
