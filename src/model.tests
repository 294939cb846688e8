// Compares the server with a plain model of the newsletter, which is written from SPEC.md and
// NOTES.md. A server that refused everything would keep every proved rule, so this also expects
// that a call is refused only if the model refuses it.
import server/scenarios { TestClient, wait }
import ./account { signed_in }
import ./cards { IssueCard, PieceCard }
import ./correction { Outcome }
import ./corrections
import ./dates
import ./forecast { Rescue }
import ./helpers {
  approved, correct, draft, editor, march, opened, record, revise, seen, story, submitted,
  to_confirm, unrecorded, warning_from, writer,
}
import ./main { play }
import ./people { invited }
import ./piece { Status }
import ./pieces { Outlook }
import ./pins
import ./preview { Trial }
import ./review
import ./workflow { Action }
import ./writing

with scenarios

type Day = Int where 1 <= it <= 7    // of March
type Which = Int where 0 <= it <= 8  // a piece's position, with the oldest first

type Truth = went_out(day: Day, which: Which?) | still_to_go(Day) | called_off

type Move =
  | submit(Which)
  | approve(Which)
  | send_back(Which)
  | take_back(Which)
  | move_window(which: Which, one_end: Day, other_end: Day)
  | pin(which: Which, day: Day)
  | unpin(which: Which, day: Day)
  | mark_sent(Which)
  | add_date(Day)
  | remove_date(Day)
  | move_date(from: Day, to: Day)
  | confirm(which: Which, day: Day)
  | correct(day: Day, truth: Truth)
  | record(day: Day, which: Which?)
  | next_day

// ## The model

data Story { earliest: Int, latest: Int, status: Status }

type Model {
  today: Int = 1,
  stories: List<Story> = [],
  days: List<Int> = [],  // the coming dates
  pins: Map<Int, Int> = Map(),
  past: List<(Int, Int?)> = [],
  unconfirmed: List<Int> = [],
  corrected: List<(Int?, Int?, Truth)> = [],  // the day and the piece before, and the truth
  has_writer_left: Bool = false,
}

// Whether it's pinned or has gone out.
fn Model.is_held(self, which: Int) -> Bool {
  @pins.values().has(which) or @past.any(issue => issue.1 == which)
}

fn Model.is_eligible(self, which: Int, day: Int) -> Bool {
  it = @stories[which]
  it.status is :approved and it.earliest <= day <= it.latest and not @is_held(which)
}

fn Model.can_be_finished(self, which: Int) -> Bool {
  @stories[which].status is :submitted or not @has_writer_left
}

fn Model.by_expiry(self) -> List<Int> {
  List.filled_by(@stories.size, which => Int(which)).sorted_by(which => @stories[which].latest)
}

fn Model.lineup(self) -> List<(Int, Int?)> {
  var left = @by_expiry(), issues = List<(Int, Int?)>()
  for day in @days.sorted() {
    chosen: Int? = if @pins.has(day) {
      @pins.get(day)
    } else {
      left.first_where(which => @is_eligible(which, day))
    }

    left.retain(which => chosen != which)
    issues.push((day, chosen))
  }

  issues
}

fn Model.gap(self) -> Int? { @lineup().first_where(issue => issue.1 is none)?.0 }
fn Model.day_of(self, which: Int) -> Int? { @lineup().first_where(issue => issue.1 == which)?.0 }

fn Model.has_gone_out(self, day: Int) -> Bool { @past.any(issue => issue.0 == day) }
fn Model.is_on_calendar(self, day: Int) -> Bool { @days.has(day) or @has_gone_out(day) }
fn Model.is_free(self, day: Int) -> Bool { day >= @today and not @is_on_calendar(day) }

fn Model.piece_on(self, day: Int) -> Int? {
  (try (@past + @lineup()).first_where(issue => issue.0 == day)).1
}

// Whether the issue that's recorded on `recorded` could have run this piece on `day`.
fn Model.could_have_run(self, recorded: Int, day: Int, which: Int) -> Bool {
  it = @stories[which]
  it.status is :approved
    and it.earliest <= day <= it.latest
    and (not @is_held(which) or @past.has((recorded, which)))
}

fn Model.could_be_true(self, recorded: Int, truth: Truth) -> Bool {
  match truth {
    :went_out(day, which) => (day == recorded or not @is_on_calendar(day))
      and (day != recorded or which != @piece_on(recorded))
      and if which is some(it) {
        day <= @today and @could_have_run(recorded, day, it)
      } else {
        day < @today
      }
    :still_to_go(day) => @is_free(day) or (day == @today and day == recorded)
    :called_off => true
  }
}

fn Model.can_be_changed(self, which: Int) -> Bool {
  not @is_held(which) and @day_of(which) != @today
}

fn Model.allows(self, move: Move) -> Bool {
  match move {
    :submit(which) =>
      @stories[which].status is :draft | :returned and @stories[which].latest >= @today
    :approve(which) => @stories[which].status is :submitted and @stories[which].latest >= @today
    :send_back(which) => @stories[which].status is :submitted | :approved and not @is_held(which)
    :take_back(which) => @allows(:send_back(which)) and @day_of(which) != @today
    :move_window(which, one_end, other_end) =>
      max(one_end, other_end) >= @today and @can_be_changed(which)
    :pin(which, day) => @days.has(day) and not @pins.has(day) and @is_eligible(which, day)
    :unpin(which, day) => @pins.get(day) == which
    :mark_sent(which) => @day_of(which) == @today
    :add_date(day) => @is_free(day)
    :remove_date(day) => @days.has(day) and not @pins.has(day)
    :move_date(from, to) => @days.has(from)
      and @is_free(to)
      and (@pins.get(from).map(which => @stories[which].earliest <= to <= @stories[which].latest)
        else true)
    :confirm(which, day) => @unconfirmed.has(day) and @piece_on(day) == which
    :correct(day, truth) => @has_gone_out(day) and @could_be_true(day, truth)
    :record(day, which) => day < @today
      and not @is_on_calendar(day)
      and (which.map(it => @is_eligible(it, day)) else true)
    :next_day => true
  }
}

// Whether the right person could do this to a piece now.
fn Model.offers(self, which: Which, action: Action) -> Bool {
  match action {
    :revise | :delete => @can_be_changed(which)
    :submit => @allows(:submit(which))
    :take_back => @allows(:take_back(which))
    :approve => @allows(:approve(which))
    :send_back => @allows(:send_back(which))
    :pin => @stories[which].status is :approved and not @is_held(which)
  }
}

fn Model.needs_warning(self, move: Move) -> Bool {
  move is :approve(_) | :send_back(_) | :pin(_, _) | :unpin(_, _)
    and @piece_on(@today) is some(which)
    and @after(move).piece_on(@today) != which
}

// A move of these kinds that's drawn at random is seldom allowed.
fn Model.rare_moves(self) -> List<Move> {
  var moves = List<Move>()
  for which in 0..@stories.size {
    moves += [Move.approve(which), Move.mark_sent(which)]
    for day in @days { moves += [Move.pin(which, day), Move.unpin(which, day)] }
  }

  moves.filter(move => @allows(move))
}

// Every move and correction of an issue that's on the calendar, whether or not it's allowed.
fn Model.issue_moves(self) -> List<Move> {
  var moves = List<Move>()
  for day in @days {
    for to in 1..=7 { moves.push(:move_date(day, to)) }
  }

  for (day, had) in @past {
    moves.push(:correct(day, :called_off))
    if had is some(which) { moves.push(:confirm(which, day)) }
    for to in 1..=7 {
      moves += [Move.correct(day, :still_to_go(to)), Move.correct(day, :went_out(to, none))]
      for which in 0..@stories.size { moves.push(:correct(day, :went_out(to, which))) }
    }
  }

  moves
}

// The issues that could be recorded, or else the corrections that would free a day for one.
fn Model.recording_moves(self) -> List<Move> {
  var moves = List<Move>()
  for day in 1..=7 {
    moves.push(:record(day, none))
    for which in 0..@stories.size { moves.push(:record(day, which)) }
  }

  moves.retain(move => @allows(move))
  if moves.is_empty() { @past.map(issue => Move.correct(issue.0, :called_off)) } else { moves }
}

fn Model.after(take self, move: Move) -> Model {
  match move {
    :submit(which) => @stories[which].status = :submitted
    :approve(which) => @stories[which].status = :approved
    :send_back(which) => @stories[which].status = :returned
    :take_back(which) => @stories[which].status = :draft
    :move_window(which, one_end, other_end) => {
      edit it = @stories[which]
      (it.earliest, it.latest) = (min(one_end, other_end), max(one_end, other_end))
      if it.status is :approved { it.status = :submitted }
    }
    :pin(which, day) => @pins[day] = which
    :unpin(_, day) => _ = @pins.swap_remove(day)
    :add_date(day) => @days.push(day)
    :remove_date(day) => @days.retain(it => it != day)
    :move_date(from, to) => {
      @days = @days.filter(day => day != from) + [to]
      if @pins.swap_remove(from) is some(which) { @pins[to] = which }
    }
    :confirm(_, day) => @unconfirmed.retain(it => it != day)
    :correct(day, truth) => {
      @corrected.push((day, @piece_on(day), truth))
      @unconfirmed.retain(it => it != day)
      @past.retain(issue => issue.0 != day)
      match truth {
        :went_out(to, which) => @past.push((to, which.map(it => Int(it))))
        :still_to_go(to) => @days.push(to)
        :called_off => {}
      }

      @past.sort_by(issue => issue.0)
    }
    :record(day, which) => {
      @corrected.push((none, none, :went_out(day, which)))
      @past.push((day, which.map(it => Int(it))))
      @past.sort_by(issue => issue.0)
    }
    :mark_sent(_) | :next_day => {
      today = @today
      if move is :next_day and @days.has(today) and @piece_on(today) is not none {
        @unconfirmed.push(today)
      }

      @past += @lineup().filter(issue => issue.0 == today)
      @days.retain(day => day != today)
      _ = @pins.swap_remove(today)
      if move is :next_day { @today += 1 }
    }
  }

  self
}

// The latest date whose adding would get a piece used, or else the latest that it could be pinned
// to.
fn Model.rescue(self, which: Int) -> Rescue? {
  days = List.filled_by(14, i => Int(i) + 1).filter(day => @is_free(day))
  if days.last_where(day => Model { ..self, days: @days + [day] }.day_of(which) is not none)
      is some(day) {
    return Rescue { date: march(day), needs_pin: false }
  }

  Rescue { date: march(try days.last_where(day => @is_eligible(which, day))), needs_pin: true }
}

// ## The server

// Ann writes, Eve edits and Bo only reads.
type Newsletter { ann: TestClient, bo: TestClient, eve: TestClient, ids: List<Text> = [] }

fn Newsletter.make(self, move: Move, today: Int, warned: Text? = none) {
  match move {
    :submit(which) => @ann.send(Server.writing.submit(seen(@ann, @ids[which])))
    :approve(which) => @eve.send(Server.review.approve(seen(@eve, @ids[which]), warned))
    :send_back(which) =>
      @eve.send(Server.review.send_back(seen(@eve, @ids[which]), "Shorter.", warned))
    :take_back(which) => @ann.send(Server.writing.take_back(seen(@ann, @ids[which])))
    :move_window(which, one_end, other_end) => {
      was = @ann.send(Server.writing.content(@ids[which]))
      moved = story("{was.title}!", min(one_end, other_end), max(one_end, other_end))
      revise(@ann, @ids[which], moved)
    }
    :pin(which, day) => @eve.send(Server.pins.pin(march(day), seen(@eve, @ids[which]), warned))
    :unpin(which, day) => @eve.send(Server.pins.unpin(march(day), @ids[which], warned))
    :mark_sent(which) => @eve.send(Server.dates.mark_sent(march(today), @ids[which]))
    :add_date(day) => _ = @eve.send(Server.dates.add(march(day), :daily, 1))
    :remove_date(day) => @eve.send(Server.dates.remove(march(day)))
    :move_date(from, to) => @eve.send(Server.dates.move(opened(@eve, from), march(to)))
    :confirm(which, day) => @eve.send(Server.dates.confirm(march(day), @ids[which]))
    :correct(day, truth) => correct(@eve, day, @outcome(truth))
    :record(day, which) => record(@eve, day, @id_of(which))
    :next_day => wait(24h, jumps: 1)
  }
}

fn Newsletter.outcome(self, truth: Truth) -> Outcome {
  match truth {
    :went_out(day, some(which)) => :went_out(march(day), @ids[which])
    :went_out(day, none) => :went_empty(march(day))
    :still_to_go(day) => :still_to_go(march(day))
    :called_off => :called_off
  }
}

fn Newsletter.id_of(self, which: Which?) -> Text? { @ids[try which] }

fn Newsletter.which(self, card: PieceCard) -> Int { @ids.find(card.id) else panic("no such piece") }

fn Newsletter.lineup(self, issues: [IssueCard]) -> List<(Int, Int?)> {
  issues.map(issue => (Int(issue.date.day), issue.piece.map(card => @which(card))))
}

fn Newsletter.check_against(self, model: Model) {
  (calendar, shown) = (@bo.send(Server.dates.list()), @bo.send(Server.forecast.get()))
  expect @lineup(calendar.past) == model.past.reversed()
  expect @lineup(calendar.coming) == model.lineup() and shown.coming == calendar.coming
  expect to_confirm(@eve) == model.unconfirmed
  expect @bo.send(Server.corrections.list()).reversed().map(it => (it.date, it.had?.id, it.outcome))
    == model.corrected.map(((day, had, truth)) => {
      (day.map(march), had.map(which => Text(@ids[which])), @outcome(truth))
    })

  expect shown.first_empty == model.gap().map(march)
  expect shown.could_fill.map(card => @which(card)) == model.by_expiry().filter(which => {
    model.after(:approve(which)).gap() != model.gap() and model.can_be_finished(which)
  })

  last_day = (model.past + model.lineup()).last()?.0 else 0
  safe_day = max(model.today, last_day) + 7
  spare = model.by_expiry().filter(which => {
    it = model.stories[which]
    it.status is :approved
      and it.latest >= model.today
      and not model.is_held(which)
      and model.day_of(which) is none
  })

  expect shown.at_risk.map(card => @which(card))
    == spare.filter(which => model.stories[which].latest < safe_day)
  expect shown.reserve.map(card => @which(card))
    == spare.filter(which => model.stories[which].latest >= safe_day)
  for card in shown.at_risk {
    expect shown.rescues.get(card.id) == model.rescue(@which(card))
  }
}

// What a piece's page offers its writer, an editor and anyone else.
fn Newsletter.check_offers(self, model: Model, which: Which) {
  asked = Server.pieces.one(@ids[which])
  expect @ann.send(asked).allowed
    == [Action.revise, :delete, :submit, :take_back].filter(it => model.offers(which, it))
  expect @eve.send(asked).allowed
    == [Action.approve, :send_back, :pin].filter(it => model.offers(which, it))
  expect @bo.send(asked).allowed.is_empty()
}

// What an editor is told would happen if they approved or pinned each piece.
fn Newsletter.check_previews(self, model: Model) {
  gap = model.gap()
  for which, it in model.stories {
    then = model.after(:approve(which))
    expected = Outlook {
      date: then.day_of(which).map(march),
      fills_gap: if then.gap() == gap { none } else { gap.map(march) },
    }

    is_offered =
      it.status is not :approved and it.latest >= model.today and model.can_be_finished(which)
    expect @eve.send(Server.pieces.one(@ids[which])).if_approved
      == if is_offered { some(expected) } else { none }
  }

  for day in model.days.filter(day => not model.pins.has(day)) {
    offered = @eve.send(Server.pins.choices(march(day)))
    expect offered.map(choice => @which(choice.piece))
      == model.by_expiry().filter(which => model.is_eligible(which, day))
    for choice in offered {
      next_gap = model.after(:pin(@which(choice.piece), day)).gap()
      is_sooner = next_gap is some(next) and next < (gap else Int.max_value())
      expect choice.empties == if is_sooner { next_gap.map(march) } else { none }
    }
  }
}

// What the form says, if this is a move or a correction.
fn Newsletter.check_form(self, model: Model, move: Move) {
  if move is :correct(day, :went_out(to, _)) and model.has_gone_out(day) {
    expect @eve.send(Server.corrections.choices(march(day), march(to))).map(card => @which(card))
      == model.by_expiry().filter(which => model.could_have_run(day, to, which))
  }

  if move is :record(day, _) {
    expect @eve.send(Server.corrections.choices(none, march(day))).map(card => @which(card))
      == model.by_expiry().filter(which => model.is_eligible(which, day))
  }

  trial: Trial = match move {
    :move_date(from, to) => @eve.send(Server.dates.preview_move(opened(@eve, from), march(to)))
    :correct(day, truth) =>
      @eve.send(Server.corrections.preview_save(opened(@eve, day), @outcome(truth)))
    :record(day, which) =>
      @eve.send(Server.corrections.preview_record(unrecorded(@eve, day, @id_of(which))))
    else => return
  }

  expect (trial is :allowed(_)) == model.allows(move)
  :allowed(shown) = trial else return
  then = model.after(move)
  expect shown.first_empty == then.gap().map(march)
  expect (shown.todays_swap is none) == (then.piece_on(model.today) == model.piece_on(model.today))

  losers = model.past.filter(issue => not then.past.has(issue))
    + model.lineup().filter(issue => not then.lineup().has(issue))
  expect shown.displaced.map(card => @which(card)).sorted()
    == losers.filter_map(it => it.1).sorted()
  for card in shown.displaced {
    issue = (then.past + then.lineup()).first_where(it => it.1 == @which(card))
    expect card.date == issue.map(it => march(it.0))
  }
}

// Where a step gets its move.
type Source = as_drawn | rare | any_issue_move | midnight | allowed_issue_move | recording

// Drawn moves seldom make time pass, or name an issue that has gone out, so the steps go round
// this.
const rota: List<Source> = [
  :rare, :as_drawn, :any_issue_move, :as_drawn, :rare,
  :midnight, :as_drawn, :allowed_issue_move, :as_drawn, :recording,
]

// The rota moves time on no further than this day, so that some dates are still to come.
const last_rota_day = 4

fn next_move(model: Model, step: Int, drawn: Move, pick: Int) -> Move {
  pool: List<Move> = match rota[step % rota.size] {
    :as_drawn => []
    :rare => model.rare_moves()
    :any_issue_move => model.issue_moves()
    :allowed_issue_move => model.issue_moves().filter(move => model.allows(move))
    :recording => model.recording_moves()
    :midnight => if model.today < last_rota_day { [Move.next_day] } else { [] }
  }

  if pool.is_empty() { drawn } else { pool[pick % pool.size] }
}

test "the server accepts, refuses and forecasts just as a plain model does" (
  windows: [(Day, Day); 9],
  steps: [(Move, u8); 40],
  leaves_at: u8,
) {
  set_time_limit(5m)
  play(() => {
    (ann, ann_id) = invited("ann")
    var real = Newsletter { ann, bo: writer("bo"), eve: editor() }
    var model = Model { days: [1, 2, 3, 4, 5] }
    for which, (one_end, other_end) in windows {
      delay = if which == 8 { 7 } else { 0 }  // so that one piece can be in reserve
      (earliest, latest) = (min(one_end, other_end) + delay, max(one_end, other_end) + delay)
      (id, status) = match which {
        1 => (draft(real.ann, "Frogs", earliest, latest), Status.draft)
        3 | 6 => (submitted(real.ann, "Frogs", earliest, latest), Status.submitted)
        else => (approved(real.ann, real.eve, "Frogs", earliest, latest), Status.approved)
      }

      real.ids.push(id)
      model.stories.push(Story { earliest, latest, status })
    }

    _ = real.eve.send(Server.dates.add(march(1), :daily, 5))
    for step, (drawn, pick) in steps {
      move = next_move(model, step, drawn, pick)
      real.check_form(model, move)
      if model.allows(move) {
        warned = warning_from(() => real.make(move, model.today))
        expect (warned is not none) == model.needs_warning(move)
        if warned is not none {
          real.check_against(model)
          real.make(move, model.today, warned: warned)
        }

        model = model.after(move)
      } else {
        expect warning_from(() => real.make(move, model.today)) fails refusal
          and refusal.kind is :invalid
      }

      if step == leaves_at % steps.size {
        real.eve.send(Server.people.set_disabled(ann_id, true))
        without_ann = Model { ..model, has_writer_left: true }
        real.check_against(without_ann)
        real.check_previews(without_ann)
        real.eve.send(Server.people.set_disabled(ann_id, false))
        real.ann = signed_in("ann")
      }

      real.check_against(model)

      // Midnight changes what's allowed without saving anything, so then every piece is tried.
      for which in 0..windows.size {
        if move is :next_day or which == pick % windows.size { real.check_offers(model, which) }
      }
    }

    real.check_previews(model)
  })
}
