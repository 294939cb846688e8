// What the server saves, and the rules that it follows. Rows are held in memory, and each change is
// synced to a log on disk before the reply is sent.
import time { Date }
import tzdata
import server/members
import server/private_rows { Private }
import server/saved_state
import server/store
import ./correction { Correction }
import ./filling { Slot }
import ./history { Event }
import ./piece { Piece, PieceText, ReviewedCopy }
import ./promises
import ./proofs/todays_issue { decides_nothing }
import ./roles { Role }
import ./rules
import ./schedule

// A form shows the message that follows each `where`.
pub type UserName = Text
  where not it.is_blank() and it.char_count() <= 100, "Enter a name of up to 100 characters."

pub data DateIndexes { piece: store.Index<Text> }

// The store refuses any change that would leave one piece pinned or sent on two dates.
pub DateIndexes is store.Indexes<Date, Slot> {
  fn add_keys(edit self, _date: Date, slot: Slot) {
    if slot.piece_id() is some(id) { @piece.add_unique(id) }
  }
}

// Everyone who is signed in may see the rows that aren't private.
pub type State {
  pub zone_name: Text = "UTC",

  // By user id. Show these to others, and not email addresses.
  pub names: store.Table<Text, UserName> = store.Table(),

  // The ids of those who are disabled. It's a copy, since a query that takes `db` can't read the
  // accounts, and only such a query can be proved from end to end.
  pub disabled: store.Table<Text, ()> = store.Table(),
  pub dates: store.Table<Date, Slot, store.InMemory, DateIndexes> = store.Table(),

  // How often an issue has been corrected, moved, pinned or unpinned on each day. A row outlasts
  // its issue, so that a form can tell if that has left and come back.
  pub date_revisions: store.Table<Date, Int> = store.Table(),
  pub corrections: store.Table<Int, Correction> = store.Table(),  // numbered from 0
  pub pieces: store.Table<Text, Piece> = store.Table(),  // by id, so the oldest is first
  pub texts: store.Table<Text, Private<PieceText>> = store.Table(),  // by the piece's id
  pub events: store.Table<(Text, Text), Private<Event>> = store.Table(),  // by piece, oldest first
  pub reviewed: store.Table<Text, Private<ReviewedCopy>> = store.Table(),  // by the piece's id
}

pub State is store.Tables

pub fn State.today(self, now: Moment) -> Date {
  zone = tzdata.load(@zone_name) else panic("only a known zone is saved")
  zone.to_local(now).date
}

pub fn State.has_unclosed_date_before(self, today: Date) -> Bool {
  claim result == any date: Date {
    date < today and @dates.row(date) is some(:open | :pinned(_))
  }

  // A proof can't tell which dates `all().before(today)` would walk.
  @dates.all().to_list().any(((date, slot)) => date < today and not slot.is_closed())
}

pub fn State.revision_of(self, date: Date) -> Int { @date_revisions.get(date) else 0 }

// Call this to have the forms that are open on that day's issue refused.
pub fn State.count_revision(edit self, date: Date) {
  @date_revisions.put(date, @revision_of(date) + 1)
}

// Returns the slot in which this piece is pinned or was sent. That's as of the last save, so catch
// up first, or in a query ask the Schedule.
pub fn State.slot_holding(self, piece_id: Str) -> Slot? {
  claim if result is none {
    every date: Date { promises.held_on(self, date) != piece_id }
  }

  claim if result is some(slot) {
    slot.piece_id() == piece_id and (any date: Date { @dates.row(date) == slot })
  }

  @dates.find(it => it.piece, piece_id)?.1
}

pub const database = saved_state.Database<State>.new()

// Users sign in with an email address that they've shown is theirs. Their session is in a cookie.
pub const store_options: saved_state.Options = saved_state.Options {
  members: members.Options {
    token_transport: :cookie,
    names: :confirmed_emails,
    // So that an admin who leaves can be removed by another. Any admin can then demote or disable
    // the rest.
    top_role: Role.admin.rank(),
  },
}

pub State is saved_state.Stored {
  keeps_members = true
  keeps_jobs = true
  staff_role = Role.editor.rank()  // The lowest rank for an export that takes `Staff`.

  // This runs after every change, whichever mutation, job or sign-up made it. If a rule is broken,
  // nothing is saved. Each `proved require` is a proof that no mutation breaks its rule.
  fn rules(before: State, after: State, edit tx: saved_state.Tx) {
    // A new table won't compile until it's listed here. Give it a rule, or write `name: _`.
    State {
      zone_name: _,
      names: _,
      disabled: _,
      dates: _,
      date_revisions: _,
      corrections: _,
      pieces: _,
      texts: _,
      events: _,
      reviewed: _,
    } = after

    tx.guard_rule(
      "only an editor sets someone else's name",
      rules.only_editors_name_others(before, after, tx),
    )
    tx.guard_rule(
      "who is disabled is copied from the accounts",
      rules.disabled_follows_the_accounts(before, after, tx),
    )
    kept_writers = tx.keeps_rule(
      "only its writer adds, edits or deletes a piece",
      rules.only_writers_edit(before, after, tx),
    )
    proved require kept_writers

    kept_revisions =
      tx.keeps_rule("every edit makes a new revision", rules.edits_are_revisions(before, after))
    proved require kept_revisions

    kept_approvals = tx.keeps_rule(
      "an approved piece is just what an editor approved",
      rules.approvals_are_of_what_was_submitted(before, after, tx),
    )
    proved require kept_approvals

    kept_statuses = tx.keeps_rule(
      "editors approve and return, and writers submit and take back",
      rules.statuses_are_set_by_the_right_person(before, after, tx),
    )
    proved require kept_statuses

    kept_owners = tx.keeps_rule(
      "a piece's text and notes belong to its writer",
      rules.private_rows_are_the_writers(before, after),
    )
    proved require kept_owners

    kept_history = tx.keeps_rule(
      "a piece's history lasts as long as the piece",
      rules.history_is_kept(before, after),
    )
    proved require kept_history

    kept_deletions = tx.keeps_rule(
      "a deleted piece leaves no text behind",
      rules.deleted_pieces_leave_no_text(before, after),
    )
    proved require kept_deletions

    kept_calendar = tx.keeps_rule(
      "only an editor changes the calendar",
      rules.only_editors_change_dates(before, after, tx),
    )
    proved require kept_calendar

    kept_pins = tx.keeps_rule(
      "a pin lasts until its piece is sent or an editor unpins it",
      rules.pins_stay_put(before, after, tx),
    )
    proved require kept_pins

    kept_past = tx.keeps_rule(
      "what went out changes only by a correction of that issue",
      rules.closed_dates_are_fixed(before, after),
    )
    proved require kept_past

    kept_corrections = tx.keeps_rule(
      "corrections are only added, one at a time",
      rules.corrections_are_only_added(before, after),
    )
    proved require kept_corrections

    kept_record = tx.keeps_rule(
      "a correction is an editor's, of a past issue, and says just what it changed",
      rules.correction_is_truthful(before, after, tx),
    )
    proved require kept_record

    kept_held_pieces = tx.keeps_rule(
      "a pinned or published piece never changes",
      rules.held_pieces_are_fixed(before, after),
    )
    proved require kept_held_pieces

    kept_windows = tx.keeps_rule(
      "a date only holds an approved piece whose window includes it",
      rules.held_pieces_fit(before, after),
    )
    proved require kept_windows

    // DateIndexes guards this one.
    if not tx.skips_proof {
      proved require if promises.holds_no_piece_twice(before) {
        promises.holds_no_piece_twice(after)
      }
    }

    kept_future = tx.keeps_rule(
      "a date isn't closed before its time",
      rules.dates_are_not_closed_early(before, after, tx),
    )
    proved require kept_future

    kept_coming = tx.keeps_rule(
      "no change puts a coming date in the past",
      rules.no_date_is_skipped(before, after, tx),
    )
    proved require kept_coming

    kept_near = tx.keeps_rule(
      "a new date is within five years of today",
      rules.new_dates_are_near(before, after, tx),
    )
    proved require kept_near

    kept_lineup = tx.keeps_rule(
      "a date is closed with the piece that it was showing",
      rules.dates_are_closed_as_shown(before, after),
    )
    proved require kept_lineup

    kept_up = tx.keeps_rule(
      "past dates are closed before the plan changes",
      rules.past_dates_are_closed(before, after, tx),
    )
    proved require kept_up

    kept_past_dates = tx.keeps_rule(
      "a date that has passed isn't removed",
      rules.past_dates_are_not_removed(before, after, tx),
    )
    proved require kept_past_dates

    kept_today = tx.keeps_rule(
      "today's piece doesn't change until an editor returns it",
      rules.todays_piece_is_only_returned(before, after, tx),
    )
    proved require kept_today

    // Nothing that a writer does, to any piece, changes today's issue. This isn't checked as each
    // change is saved, since that would fill the calendar twice.
    if not tx.skips_proof {
      _today = before.today(tx.now)
      proved require if (tx.role < Role.editor.rank() or decides_nothing(before, _today, after))
          and schedule.plan(before) returns was
          and schedule.plan(after) returns now {
        todays_issue.is_kept(before, was, _today, after, now)
      }
    }
  }
}
