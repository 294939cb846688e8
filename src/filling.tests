import ./helpers { march, window }

fn candidate(id: Str, earliest: Int, latest: Int) -> Candidate {
  Candidate { id, window: window(earliest, latest) }
}

fn open_dates(days: [Int]) -> List<(Date, Slot)> { days.map(day => (march(day), Slot.open)) }

// The ids in order of date, with a dash for an empty date.
fn lineup(dates: [(Date, Slot)], candidates: [Candidate]) -> Text {
  fill(dates, candidates).map(issue => Text(issue.piece_id else "-")).join(" ")
}

test "each date gets the eligible piece that expires soonest" {
  pieces = [candidate("long", 1, 30), candidate("late", 10, 12), candidate("short", 1, 20)]
  expect lineup(open_dates([4, 11, 18, 25]), pieces) == "short late long -"
}

test "a tie goes to the lesser id, however the pieces are listed" {
  pieces = [candidate("b", 1, 30), candidate("c", 1, 30), candidate("a", 2, 30)]
  expect lineup(open_dates([4, 11, 18]), pieces) == "a b c"
}

test "a window includes both of its ends, and nothing beyond them" {
  pieces = [candidate("a", 5, 6), candidate("b", 5, 6), candidate("c", 5, 6)]
  expect lineup(open_dates([4, 5, 6, 7]), pieces) == "- a b -"
}

test "a piece that's pinned to a later date isn't taken for an earlier one" {
  dates = [(march(4), Slot.open), (march(11), Slot.pinned("a"))]
  expect lineup(dates, [candidate("a", 1, 20), candidate("b", 11, 11)]) == "- a"
}

test "a piece that was sent isn't used again, and a missed date isn't filled" {
  dates = [(march(1), Slot.sent("a")), (march(2), Slot.missed), (march(3), Slot.open)]
  expect lineup(dates, [candidate("a", 1, 5), candidate("b", 1, 9)]) == "a - b"
}

expect lineup([], [candidate("a", 1, 2)]) == ""
expect lineup(open_dates([4]), []) == "-"

type Day = Int where 1 <= it <= 7

// Tries every way of giving out the pieces, and returns the most dates that one fills in a row.
fn longest_run(days: [Int], pieces: [Candidate]) -> Int {
  day = days.first() else return 0
  var longest = 0
  for piece in pieces {
    if piece.window.earliest.day <= day <= piece.window.latest.day {
      longest = max(longest, 1 + longest_run(days[1..], pieces.filter(it => it.id != piece.id)))
    }
  }

  longest
}

test "no other arrangement would put off the first empty date" (
  chosen: Set<Day>,
  spans: [(Day, Day); 6],
) {
  days: List<Int> = [1, 2, 3, 4, 5, 6, 7].filter(day => chosen.has(day))
  pieces = List.filled_by(
    6,
    i => candidate("{i}", min(spans[i].0, spans[i].1), max(spans[i].0, spans[i].1)),
  )
  first_empty = fill(open_dates(days), pieces).find_where(issue => issue.piece_id is none)
  expect (first_empty else days.size) == longest_run(days, pieces)
}

// The server relies on this, since it saves what went out on a date some time after the date.
test "saving the first dates as they were filled changes none of the rest" (
  spans: List<(Day, Day)>,
  saved: Day,
) {
  pieces = List.filled_by(
    spans.size,
    i => candidate("{i}", min(spans[i].0, spans[i].1), max(spans[i].0, spans[i].1)),
  )
  var dates = open_dates([1, 2, 3, 4, 5, 6, 7])
  expected = lineup(dates, pieces)
  issues = fill(dates, pieces)
  for i in 0..saved {
    dates[i].1 = if issues[i].piece_id is some(id) { :sent(id) } else { :missed }
  }

  expect lineup(dates, pieces) == expected
}

test "the date at stake is the one that goes empty when the calendar is filled without a piece" (
  spans: [(Day, Day); 8],
  pinned_day: u8,
) {
  pieces = List.filled_by(
    8,
    i => candidate("{i}", min(spans[i].0, spans[i].1), max(spans[i].0, spans[i].1)),
  )
  var dates = open_dates([1, 2, 3, 4, 5, 6, 7])
  if pinned_day % 8 < 7 { dates[pinned_day % 8].1 = :pinned("0") }
  issues = fill(dates, pieces)
  at_stake = dates_at_stake(issues, pieces)
  for piece in pieces {
    emptied = fill(dates, pieces.filter(it => it.id != piece.id))
      .filter(issue => issue.piece_id is none and not issues.has(issue))
    expect emptied.size <= 1 and at_stake.get(piece.id) == emptied.first()?.date
  }
}

test "the date that saves a piece is the latest with which the calendar would use it" (
  spans: [(Day, Day); 6],
  extra_days: [Day; 2],
  pinned_at: u8,
) {
  pieces = List.filled_by(
    6,
    i => candidate("{i}", min(spans[i].0, spans[i].1), max(spans[i].0, spans[i].1)),
  )
  var dates = open_dates([1, 2, 3, 4, 5, 6, 7].filter(day => not extra_days.any(it => it == day)))
  if pinned_at % 8 < dates.size { dates[pinned_at % 8].1 = :pinned("0") }
  (issues, extra) = (fill(dates, pieces), open_dates(extra_days.map(day => Int(day)).sorted()))
  saving = dates_that_save(issues, pieces, extra.map(it => it.0))
  for piece in pieces {
    latest = extra.last_where(added => {
      fill((dates + [added]).sorted_by(it => it.0), pieces).any(it => it.piece_id == piece.id)
    })

    is_used = issues.any(it => it.piece_id == piece.id)
    expect saving.get(piece.id) == if is_used { none } else { latest?.0 }
  }
}
