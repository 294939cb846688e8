// What `State.rules` needs to prove that nothing a writer does changes today's issue.
import time { Date }
import ../filling { Issue }
import ../promises { is_free, is_plan, shows }
import ../state { State }

// Whether a change uses none of an editor's powers, as when an editor works on their own piece.
pub spec fn decides_nothing(before: State, today: Date, after: State) -> Bool {
  after.zone_name == before.zone_name
    and after.corrections.size() == before.corrections.size()
    and (every date: Date {
      date < today or after.dates.row(date) == before.dates.row(date)
    })
    and (every id: Text {
      if after.pieces.row(id)?.status is some(:approved | :returned) {
        after.pieces.row(id)?.status == before.pieces.row(id)?.status
      }
    })
}

// Whether today's issue shows the same piece in both plans, with the same words.
pub spec fn is_kept(before: State, was: [Issue], today: Date, after: State, now: [Issue]) -> Bool {
  claim if is_plan(before, was)
      and is_plan(after, now)
      and only_withdraws_others(before, was, today, after) {
    agree_on(today, was, now)
  } by {
    others_do_not_matter(before, was, today, after, now)
  }

  agree_on(today, was, now)
    and (every id: Text {
      if shows(was, today, id) and before.pieces.row(id) is some(shown) {
        after.pieces.row(id) == shown and identical(after.texts.row(id), before.texts.row(id))
      }
    })
}

spec fn agree_on(date: Date, was: [Issue], now: [Issue]) -> Bool {
  every issue in was { issue.date != date or shows(now, date, issue.piece_id) }
}

// Whether a change saves or confirms past dates, approves nothing, and leaves today's piece as it
// was.
spec fn only_withdraws_others(before: State, was: [Issue], today: Date, after: State) -> Bool {
  (every date: Date {
    promises.is_kept_or_closed(before, was, today, date, after.dates.row(date))
      or (date < today and after.dates.row(date) is some(:sent(id)) and shows(was, date, id))
  })
    and (every id: Text {
      if after.pieces.row(id)?.status == :approved
          or (shows(was, today, id) and before.pieces.row(id) is not none) {
        after.pieces.row(id) == before.pieces.row(id)
      }
    })
}

proof fn others_do_not_matter(
  before: State,
  was: [Issue],
  today: Date,
  after: State,
  now: [Issue],
) {
  require is_plan(before, was),
    is_plan(after, now),
    only_withdraws_others(before, was, today, after)
  claim agree_on(today, was, now)

  at = was.find_where(issue => issue.date == today) else return
  same_members_sorted(was.map(issue => issue.date), now.map(issue => issue.date), (a, b) => a < b)
  prove now.size == was.size
  prove every i in 0..was.size { now[i].date == was[i].date }
  prove every i in 0..at {
    now[i].slot is not :open and now[i].piece_id == was[i].piece_id
  }

  prove every i in at..was.size { now[i].slot == was[i].slot }
  prove every id: Text { is_free(was, id, at) == is_free(now, id, at) }
  prove now[at].piece_id == was[at].piece_id
}
