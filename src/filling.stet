// Fits approved pieces into publication dates. This knows nothing of the store or the clock.
import time { Date }
import ../share/date_window { DateWindow }
import ./promises

// What's saved about a publication date. Only an open one is filled by the app. A piece is `sent`
// once an editor has said so, and `unconfirmed` if it only went out because its day ended.
pub type Slot = open | pinned(id: Text) | sent(id: Text) | missed | unconfirmed(id: Text)

pub fn Slot.piece_id(self) -> Text? {
  match self {
    :pinned(id) | :sent(id) | :unconfirmed(id) => id
    :open | :missed => none
  }
}

pub fn Slot.is_closed(self) -> Bool { self is :sent(_) | :unconfirmed(_) | :missed }

pub data Candidate { id: Text, window: DateWindow }

fn Candidate.goes_before(self, other: Candidate) -> Bool {
  @window.latest < other.window.latest or (@window.latest == other.window.latest and @id < other.id)
}

// A publication date, and the piece that fills it.
pub data Issue { date: Date, slot: Slot, piece_id: Text? }

// What's saved once the issue's day is over.
pub fn Issue.closed_slot(self) -> Slot {
  if @slot is :sent(_) { return @slot }
  if @piece_id is some(id) { :unconfirmed(id) } else { :missed }
}

// Goes through the dates in order, giving each open one the eligible piece that expires soonest. A
// tie goes to the lesser id.
pub fn fill(dates: [(Date, Slot)], candidates: [Candidate]) -> List<Issue> {
  claim result.size == dates.size
  claim every i, issue in result { (issue.date, issue.slot) == dates[i] }

  // A piece that's pinned or sent stays put, and a missed date stays empty.
  claim every issue in result {
    issue.slot is :open or issue.piece_id == issue.slot.piece_id()
  }

  // An open date only gets a candidate whose window includes it.
  claim every issue in result {
    if issue.slot is :open and issue.piece_id is some(id) {
      any piece in candidates {
        piece.id == id and piece.window.earliest <= issue.date and issue.date <= piece.window.latest
      }
    }
  }

  // That piece fills no other date.
  claim every i, issue in result {
    every j, other in result {
      if i != j and issue.slot is :open and issue.piece_id is not none {
        other.piece_id != issue.piece_id
      }
    }
  }

  // If a piece could have had an open date, that date is filled by one that it doesn't go before.
  claim every i, issue in result {
    every piece in candidates {
      if issue.slot is :open
          and piece.window.earliest <= issue.date
          and issue.date <= piece.window.latest
          and is_free(piece.id, dates, result, i) {
        any chosen in candidates {
          issue.piece_id == chosen.id and not piece.goes_before(chosen)
        }
      }
    }
  }

  var taken = Set<Text>()
  for (_, slot) in dates {
    if slot.piece_id() is some(id) { taken.add(id) }
  }

  var issues = List<Issue>()
  for (date, slot) in dates {
    invariant every id: Text { taken.has(id) == not is_free(id, dates, issues, issues.size) }
    invariant every i, issue in issues {
      if issue.slot is :open and issue.piece_id is some(id) { is_free(id, dates, issues, i) }
    }

    piece_id = if slot is :open {
      soonest_to_expire(candidates, date, taken)?.id
    } else {
      slot.piece_id()
    }

    if piece_id is some(id) { taken.add(id) }
    issues.push(Issue { date, slot, piece_id })
  }

  issues
}

// For each piece that the open dates can't do without, the one that would go empty. If a piece were
// taken away, its date would get the next best, and so on along a chain of later dates.
pub fn dates_at_stake(issues: [Issue], candidates: [Candidate]) -> Map<Text, Date> {
  var taken = Set.of(issues.filter_map(issue => issue.piece_id))
  var at_stake = Map<Text, Date>()
  for issue in reverse issues {
    (:open, some(id)) = (issue.slot, issue.piece_id) else continue
    emptied: Date? = match soonest_to_expire(candidates, issue.date, taken) {
      some(next_best) => at_stake.get(next_best.id)
      none => issue.date
    }

    if emptied is some(date) { at_stake[id] = date }
    taken.swap_remove(id)  // Each earlier date could have had it.
  }

  at_stake
}

// For each unused piece that would run if one of `extra_dates` were added, the latest such date.
// The new date might take a piece from a later one, which would get the next best, and so on.
pub fn dates_that_save(
  issues: [Issue],
  candidates: [Candidate],
  extra_dates: [Date],
) -> Map<Text, Date> {
  extra = extra_dates.map(date => Issue { date, slot: :open, piece_id: none })
  var taken = Set.of(issues.filter_map(issue => issue.piece_id))
  var makes_room_for = Map<Text, Text?>(), saving = Map<Text, Date>()
  for issue in reverse (extra + issues).sorted_by(it => it.date) {
    if issue.slot is not :open { continue }
    var gainer: Text? = soonest_to_expire(candidates, issue.date, taken)?.id
    if gainer is some(id) and makes_room_for.get(id) is some(unused) { gainer = unused }
    if issue.piece_id is some(id) {
      makes_room_for[id] = gainer
      taken.swap_remove(id)  // Each earlier date could have had it.
    } else if gainer is some(id) and not saving.has(id) {
      saving[id] = issue.date
    }
  }

  saving
}

pub fn piece_on(issues: [Issue], date: Date) -> Text? {
  issues.first_where(issue => issue.date == date)?.piece_id
}

pub fn has_issue(issues: [Issue], date: Date, piece_id: Text?) -> Bool {
  claim result == promises.shows(issues, date, piece_id)

  issues.any(issue => issue.date == date and issue.piece_id == piece_id)
}

pub fn first_empty(issues: [Issue]) -> Date? {
  claim (result is none) == issues.all(issue => issue.piece_id is not none)
  claim if result is some(date) {
    any i, issue in issues {
      issue.date == date
        and issue.piece_id is none
        and (every j in 0..i { issues[j].piece_id is not none })
    }
  }

  issues.first_where(issue => issue.piece_id is none)?.date
}

// Whether a piece is neither pinned nor sent, and fills none of the first `count` issues.
spec fn is_free(id: Str, dates: [(Date, Slot)], issues: [Issue], count: Int) -> Bool {
  (every entry in dates { entry.1.piece_id() != id })
    and (every i, issue in issues { i >= count or issue.piece_id != id })
}

fn soonest_to_expire(candidates: [Candidate], date: Date, taken: Set<Text>) -> read Candidate? {
  from candidates

  claim if result is some(chosen) {
    candidates.has(chosen) and chosen.window.includes(date) and not taken.has(chosen.id)
  }

  claim every piece in candidates {
    if piece.window.includes(date) and not taken.has(piece.id) {
      result is some(chosen) and not piece.goes_before(chosen)
    }
  }

  var best: read Candidate? = none
  for piece in candidates {
    if best is some(other) and not piece.goes_before(other) { continue }
    if piece.window.includes(date) and not taken.has(piece.id) { best = piece }
  }

  best
}
