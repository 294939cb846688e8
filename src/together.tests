// What happens between people: calls that race, a server that crashes, and weeks of mixed use.
import calls { Edit }
import tasks
import server/scenarios { TestClient, kill, start, wait }
import ./account { signed_in }
import ./cards { IssueCard }
import ./corrections
import ./dates { Calendar }
import ./forecast
import ./helpers {
  Sample, add_thursdays, approved, calendar, editor, go_ahead, march, opened, revise, rewrite,
  sample, seen, status_of, story, submitted, unrecorded, wait_until, warning_from, writer,
}
import ./main { play }
import ./pieces
import ./pins
import ./review
import ./writing

with scenarios

test "whichever of an edit and an approval comes first, the edit isn't approved" {
  play(() => {
    (ann, eve) = (writer(), editor())
    id = submitted(ann, "Frogs", 1, 20)
    racing = [
      ann.new_call(
        Server.writing.revise(id, Edit.of(story("Frogs", 1, 20), story("Toads", 1, 20)))
      ),
      eve.new_call(Server.review.approve(seen(eve, id))),
    ]

    replies = simulate(only: [], () => tasks.map_index(2, i => racing[i].send()))
    expect replies[0].status() == 200 and status_of(ann, id) is :submitted
  })
}

test "an edit that races with its piece becoming today's comes first, or is refused" {
  play(() => {
    (ann, eve) = (writer(), editor())
    _ = eve.send(Server.dates.add(march(1), :weekly, 1))
    (todays, next) = (approved(ann, eve, "Newts", 1, 10), approved(ann, eve, "Frogs", 1, 20))
    newts = seen(eve, todays)
    of_frogs = warning_from(() => eve.send(Server.review.send_back(newts, "Shorter.")))
    racing = [
      ann.new_call(
        Server.writing.revise(next, Edit.of(story("Frogs", 1, 20), story("Toads", 1, 20)))
      ),
      eve.new_call(Server.review.send_back(newts, "Shorter.", of_frogs)),
    ]

    replies = simulate(only: [], () => tasks.map_index(2, i => racing[i].send()))
    if replies[0].contains("goes out today") {
      expect replies[1].status() == 200 and calendar(ann) == "Frogs1"
      return
    }

    // The editor had agreed to Frogs, so they're asked again.
    expect replies[1].contains("to nothing") and calendar(ann) == "Newts1"
    expect go_ahead(warned => eve.send(Server.review.send_back(newts, "Shorter.", warned)))
      is :warned
    expect calendar(ann) == "-1"
  })
}

test "of three editors who pin one piece to different dates at once, one succeeds" {
  play(() => {
    editors = ["eve", "flo", "gus"].map(name => editor(name))
    add_thursdays(editors[0], 3)
    frogs = seen(editors[0], approved(writer(), editors[0], "Frogs", 1, 30))
    replies = simulate(only: [], () => {
      tasks.map_index(3, i => editors[i].post_call(Server.pins.pin(march(4 + 7 * i), frogs)))
    })

    winner = replies.find_where(reply => reply.status() == 200) else panic("all were refused")
    expect replies.count(reply => reply.status() == 200) == 1
    expect calendar(editors[0]) == ["Frogs4 -11 -18", "-4 Frogs11 -18", "-4 -11 Frogs18"][winner]
  })
}

test "an approval is saved once, even if the server crashes or its disk fails" {
  play(() => {
    (ann, eve) = (writer(), editor())
    add_thursdays(eve, 2)
    id = submitted(ann, "Frogs", 1, 20)
    (same_call, approval) =
      (eve.with_header("idempotency-key", "once"), Server.review.approve(seen(eve, id)))
    _ = simulate(() => same_call.post_call(approval))
    same_call.send(approval)
    expect calendar(ann) == "Frogs4 -11"
    expect ann.send(Server.pieces.one(id)).history.count(line => line.step is :approved) == 1
  })
}

test "of two editors who correct one issue at once, one succeeds and is listed" {
  play(() => {
    (Sample { eve, a, .. }, flo) = (sample(), editor("flo"))
    wait_until(march(5))
    racing = [
      eve.new_call(Server.corrections.save(opened(eve, 4), :went_out(march(4), a), "Swapped.")),
      flo.new_call(Server.corrections.save(opened(flo, 4), :called_off, "Snow.")),
    ]

    replies = simulate(only: [], () => tasks.map_index(2, i => racing[i].send()))
    expect replies.count(reply => reply.status() == 200) == 1
    expect (calendar(eve), eve.send(Server.corrections.list()).map(line => line.who))
      == if replies[0].status() == 200 { ("A4 | B11 C18", ["eve"]) } else { ("B11 C18", ["flo"]) }
  })
}

test "of two editors who record one day, or one piece, at once, one succeeds and is listed" {
  is_same_day = each(true, false)
  play(() => {
    (Sample { eve, a, c, .. }, flo) = (sample(), editor("flo"))
    wait_until(march(6))
    flos = if is_same_day { unrecorded(flo, 2, a) } else { unrecorded(flo, 3, c) }
    racing = [
      eve.new_call(Server.corrections.record(unrecorded(eve, 2, c), "Left out.")),
      flo.new_call(Server.corrections.record(flos, "Left out.")),
    ]

    replies = simulate(only: [], () => tasks.map_index(2, i => racing[i].send()))
    expect replies.count(reply => reply.status() == 200) == 1
    is_flos = replies[1].status() == 200
    expect eve.send(Server.corrections.list()).map(line => line.who)
      == [if is_flos { "flo" } else { "eve" }]
    expect calendar(eve) == match (is_flos, is_same_day) {
      (true, true) => "A2 B4 | C11 -18"
      (true, false) => "C3 B4 | A11 -18"
      (false, _) => "C2 B4 | A11 -18"
    }
  })
}

test "of a correction, a pin and a deletion that all want one piece, one succeeds" {
  play(() => {
    (Sample { ann, eve, a, .. }, flo) = (sample(), editor("flo"))
    wait_until(march(5))
    racing = [
      eve.new_call(Server.corrections.save(opened(eve, 4), :went_out(march(4), a), "Swapped.")),
      flo.new_call(Server.pins.pin(march(11), seen(flo, a))),
      ann.new_call(Server.writing.delete(seen(ann, a))),
    ]

    replies = simulate(only: [], () => tasks.map_index(3, i => racing[i].send()))
    winner = replies.find_where(reply => reply.status() == 200) else panic("all were refused")
    expect replies.count(reply => reply.status() == 200) == 1
    expect calendar(eve) == ["A4 | B11 C18", "B4 | A11 C18", "B4 | C11 -18"][winner]
  })
}

test "a correction is saved once and whole, even if the server crashes or its disk fails" {
  play(() => {
    Sample { ann, eve, b, .. } = sample()
    wait_until(march(5))
    same_call = eve.with_header("idempotency-key", "once")
    correction = Server.corrections.save(opened(eve, 4), :called_off, "Snow.")
    _ = simulate(() => same_call.post_call(correction))
    same_call.send(correction)
    expect calendar(ann) == "B11 C18" and ann.send(Server.corrections.list()).size == 1
    expect ann.send(Server.pieces.one(b)).history.count(it => it.step is :did_not_go_out(_)) == 1
  })
}

// ## Weeks of mixed use

type Small = Int where 0 <= it <= 7

type Move =
  | hand_in(start: Small, length: Small)
  | approve(Small)
  | revise(Small)
  | delete(Small)
  | pin(piece: Small, issue: Small)
  | remove_date(Small)
  | pass_days(Small)
  | restart

test "whatever people do, the calendar keeps its promises" (moves: [Move; 12]) {
  set_time_limit(5m)
  play(() => make_and_check(moves))
}

// Drawn moves seldom take a piece off today's issue.
test "mixed use goes on after the warning about today's piece, to approve and to pin" {
  // Today's piece was the one that ends on March 12.
  (last, new_end) = each((Move.approve(0), 5), (Move.pin(1, 0), 40))
  play(() => {
    make_and_check([:hand_in(0, 1), :pass_days(3), last])
    todays = signed_in("eve").send(Server.dates.list()).coming[0]
    expect todays.piece?.window.latest == march(new_end)
  })
}

fn make_and_check(moves: [Move]) {
  var ann = writer(), eve = editor()
  add_thursdays(eve, 5)
  for latest in [12, 20, 40] { approved(ann, eve, "Frogs", 1, latest) }
  for move in moves {
    before = eve.send(Server.dates.list())
    unanswered = warning_from(() => make(move, ann, eve, before)) catch refusal {
      expect refusal.kind is :invalid
      none
    }

    expect unanswered is none

    // A session lasts 30 days, and the moves can take longer.
    if move is :pass_days(_) { (ann, eve) = (signed_in("ann"), signed_in("eve")) }
    check_promises(before, eve.send(Server.dates.list()))
  }

  check_could_fill(ann)
}

fn make(move: Move, ann: TestClient, eve: TestClient, shown: Calendar) {
  all = eve.send(Server.pieces.list())
  match move {
    :hand_in(first, length) => submitted(ann, "Toads", 1 + 4 * first, 1 + 4 * (first + length))
    :pass_days(count) => wait(24h * count, jumps: 1)
    :restart => {
      kill()
      start([])
    }
    _ if all.is_empty() or shown.coming.is_empty() => {}
    :approve(n) =>
      go_ahead(warned => eve.send(Server.review.approve(seen(eve, nth(all, n).id), warned)))
    :revise(n) => rewrite(ann, nth(all, n).id, "Revision {nth(all, n).version.revision + 1}.")
    :delete(n) => ann.send(Server.writing.delete(seen(ann, nth(all, n).id)))
    :pin(n, issue) => {
      date = nth(shown.coming, issue).date
      go_ahead(warned => eve.send(Server.pins.pin(date, seen(eve, nth(all, n).id), warned)))
    }
    :remove_date(issue) => eve.send(Server.dates.remove(nth(shown.coming, issue).date))
  }
}

fn nth<T: Copy>(items: [T], n: Int) -> T { items[n % items.size] }

fn check_promises(before: Calendar, after: Calendar) {
  issues: List<IssueCard> = after.past + after.coming
  for issue in issues {
    piece = issue.piece else continue
    expect issues.count(other => other.piece?.id == piece.id) == 1
    expect piece.window.earliest <= issue.date <= piece.window.latest
    expect piece.version.status is :approved
  }

  expect before.past.all(issue => after.past.has(issue))

  // A date keeps its piece if it was pinned, or if it has just passed.
  for issue in before.coming {
    if issue.piece?.stage != :pinned and issue.date >= after.today { continue }
    expect issues.any(it => it.date == issue.date and it.piece?.version == issue.piece?.version)
  }
}

// The front page takes shortcuts, and a piece's own screen fills the whole calendar again.
fn check_could_fill(reader: TestClient) {
  listed = reader.send(Server.forecast.get()).could_fill
  for piece in reader.send(Server.pieces.list()) {
    expect listed.has(piece)
      == (reader.send(Server.pieces.one(piece.id)).if_approved?.fills_gap is not none)
  }
}
