// Proves that no other way of giving out the approved pieces would put off the first empty date.
import ../filling { Issue }
import ../promises { Pieces, is_empty, is_free, may_fill }

// `other` is any arrangement that keeps the pins, and uses each piece once and inside its window.
// If it fills the first `count` dates, so does the app's.
pub proof fn no_arrangement_lasts_longer(
  pieces: Pieces,
  issues: [Issue],
  other: [Issue],
  count: Int,
) {
  require promises.is_in_order(issues), promises.is_filled(pieces, issues)
  require promises.have_same_slots(issues, other), 0 <= count <= issues.size
  require promises.keeps_what_is_saved(other), promises.uses_free_pieces(pieces, other)
  require every i in 0..count { not is_empty(other[i]) }
  claim every i in 0..count { not is_empty(issues[i]) }

  keeps_up(pieces, issues, other[..count].map(issue => issue.piece_id), 0)
}

// Whether `ids` gives each open date from position `at` on its own piece, from those left by then.
spec fn could_go_on(pieces: Pieces, issues: [Issue], ids: [Text?], at: Int) -> Bool {
  0 <= at <= ids.size <= issues.size
    and (every i in at..ids.size {
      if issues[i].slot is :open {
        ids[i] is some(id) and may_fill(pieces, id, issues[i].date) and is_free(issues, id, at)
      }
    })
    and (every j in at..ids.size {
      every i in at..j {
        if issues[i].slot is :open and issues[j].slot is :open { ids[i] != ids[j] }
      }
    })
}

// If the app takes a piece that `ids` was saving for later, that later date can have the piece that
// `ids` had here, since it lasts at least as long.
proof fn keeps_up(pieces: Pieces, issues: [Issue], ids: [Text?], at: Int) {
  require promises.is_in_order(issues), promises.is_filled(pieces, issues)
  require could_go_on(pieces, issues, ids, at)
  decreases ids.size - at
  claim every i in at..ids.size { not is_empty(issues[i]) }

  if at == ids.size { return }
  taken = issues[at].piece_id
  swapped = ids.map(id => if id == taken { ids[at] } else { id })
  prove not is_empty(issues[at])
  keeps_up(pieces, issues, swapped, at + 1)
}
