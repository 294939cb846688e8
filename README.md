# Weeks of Stories Left

An editorial calendar for a newsletter. Editors enter publication dates and approve pieces, and writers say between which dates each piece would make sense. The app fills the dates in order, and names the first that would go empty if everyone stopped writing.

- **Forecast** has that date, the drafts that could fill it, and the pieces that are likely to expire unused, with any date that could save them.
- **Calendar** is where editors add and move dates, pin pieces, mark an issue as sent and set the time zone. Under Past they confirm or correct what went out, or record an issue that isn't on the calendar, and everyone can read the corrections.
- **Timeline** draws the window of each piece that could still run across the coming dates, and **Pieces** lists them all.
- **The search box** under Pieces finds words in titles, writers, stages and texts, and shows an excerpt of each text that has one.
- **Desk** has what's waiting for you, which for an editor includes the issues to confirm. An editor who opens a piece is shown what its writer has changed.

[NOTES.md](NOTES.md) has its rules.

## Limits

- **It plans the newsletter, and doesn't send it,** so it can't know what was really sent. An issue that nobody marks as sent is recorded with the piece that it shows at midnight. A writer can't change that piece during its day, but an editor can, even by approving another, once they've been warned. So such an issue says "Not confirmed" until an editor confirms or corrects it.
- **An issue that really ran a piece outside its window can't be recorded that way,** since no piece ever has a date outside its window. Nor can one that ran a piece which isn't approved now.
- **Its margin for waste is seven days.** An approved piece with no date is in reserve only if it lasts at least seven days beyond both today and the calendar's last date, and otherwise it's likely to expire unused. The seven days are fixed, however often the newsletter comes out.
- **A writer's search looks in their own texts only,** since they may not read anyone else's. It finds those pieces by title, writer and stage. An editor's looks in every text.
- **A search has no index,** and reads each text. A few words take about 0.15 s for 500 pieces of 10,000 characters. More text or more words take longer, and a pasted piece of 50,000 characters takes 2 s.
- **A comparison draws every line,** including the blank ones. That takes 0.2 s for the longest piece of prose, and up to 11 s for one that has tens of thousands of lines.
- **There's no quota,** since everyone is invited. A writer can save any number of pieces, so their script could fill the server's memory.
- **Two people may share a name,** for the same reason. A writer can appear under an editor's name in bylines and histories.

## Starting it

    ADMIN_EMAIL=you@example.com ADMIN_PASSWORD=a-long-password stet run --watch

That needs Node 22.15 or later. Sign in at http://127.0.0.1:8081, add dates and choose a time zone under Calendar, and invite people from the account menu. Until mail is set up, each invitation's link is printed in the terminal. The server also starts with no settings, but nobody can sign in until it's given an admin. Admins give roles, and can demote or disable each other.

To check a change, run `stet prove --thorough` and `stet test --thorough --scripts`. The second needs Chromium, for a few tests that depend on layout. Commit what the first saves in proofs/. If a saved type has changed, run `stet accept` too.

## What's proved, and what's tested

The proofs are about the server, and not the page. They take today's date as given, so when a day ends is only tested. They also take the library's word for how it keeps rows and who is signed in.

**Proved of the calendar** (src/schedule.stet):
- It has every saved date, in order. The coming ones are those from today on that haven't gone out.
- A date that the app fills gets an approved piece whose window includes it, and that piece fills no other date.
- That date gets the free piece that expires soonest, and stays empty only if no free piece fits. That a tie goes to the older piece is only tested.
- Filling the calendar leaves a pinned or published piece on its date, and no piece moves when a date passes.
- A date that has passed with a piece counts as not confirmed, until it's saved as sent.
- With the same pins, no other arrangement would put off the first empty date (src/proofs/longest_run.stet).

**Proved of the forecast** (src/forecast.stet):
- Its first empty date is the earliest coming date with no piece, and it has none only if they're all filled.
- It lists exactly the pieces whose approval would fill that date, apart from a disabled writer's drafts and returned pieces. No approval brings that date closer (src/proofs/one_more.stet).
- Every approved piece that has no date and hasn't expired is listed. It's in reserve if it lasts at least seven days beyond both today and the calendar's last date, and otherwise it's likely to expire. So it's always likely to expire in its last week.

The proof about approving marks the piece as approved itself, so that it covers drafts too. That an editor's real approval has the same effect is only tested. So are the order of each list, and that the forecast's record of who is disabled matches the accounts.

**Proved of approval** (src/review.stet):
- An approval names one revision of a piece, and is refused if the piece has been edited since. That the page names the revision which the editor has read is only tested.

This is proved of `review.approve`, which is the only way to approve. Another would need a claim of its own.

**Proved of approvals, returns, pins and unpins** (src/todays_piece.stet):
- None takes a piece off today's issue unless it's sent with the code of the warning for that change.

That the page shows the warning before it sends that code is only tested. So are the warning's words, that a different change has a different code, and that nothing else gets a warning.

**Proved of what a piece's page is told to offer** (src/proofs/offers.stet and src/pieces.stet):
- It's just what would pass the check that every change to a piece begins with, for that person at that moment, however long ago the last save was.
- A piece that says it's published offers nothing to anyone.
- Looking at a page saves nothing, since the compiler doesn't let a query do that.

A change that passes that check can still be refused for what was typed, because the piece has changed since it was opened, or until the editor has been warned about today's piece. That nothing else refuses it is only tested. So are that the check allows all that it should, that the page draws just those buttons, and that an open page follows at midnight.

**Proved of every change to the saved data** (src/rules.stet and src/state.stet). These rules say what can't be saved. That a valid change is accepted is only tested, against a plain model of the newsletter in src/model.tests.

Pieces:
- Only its writer edits or deletes a piece, and only an editor approves or returns one.
- Every edit makes a new revision, which isn't approved.
- A piece's text and notes are saved as its writer's.
- No line of a piece's history is changed or removed while the piece lasts.
- Deleting a piece removes its text from the app, though the server's files and backups can still hold it. That its notes go too isn't proved.

Dates and pins:
- Only an editor changes the coming dates. No change, even of the time zone, puts one in the past.
- A date that's new to the calendar is within five years of today, ahead or back.
- Only an approved piece is pinned or sent, on one date at most and inside its window. It can't be changed while it's pinned or sent.
- A pin lasts until its piece is sent, or an editor unpins it or moves its date. It's proved that only an editor can take a pin off, and only tested that they do so by Unpin alone.

Today's issue:
- The piece that it shows can't be edited, taken back or deleted, even by a writer who is an editor.
- Whatever a writer does to any piece, it shows the same piece with the same words. An editor can change it only by approving or returning a piece, correcting an issue, or changing the time zone or a coming date or its pin.

Past issues:
- No date is saved as gone out before its day, or as empty or not confirmed before that day is over. Only an editor confirms one.
- Dates that have passed are saved before any piece, date or time zone changes.
- Unless a correction says otherwise, each is saved with the piece that it was showing, or as empty if it showed none. So a piece that's freed never drops into another past issue.
- After that, only a new correction of that one issue changes or removes it. Confirming it keeps its piece.
- Only an editor makes a correction, and only of a past issue. It can't take another issue's day.
- An issue that wasn't on the calendar is recorded only on a free day before today, as confirmed or as empty, and only by such a correction.
- A correction records who made it and when, and the issue's day and piece before and after, or that it had no day. None is ever changed or removed.

These rules are also checked as each change is saved, apart from the second about today's issue.

**Proved of moves and corrections,** including those that record an issue (src/dates.stet and src/corrections.stet):
- Neither changes any piece's words, window, status or writer, or who may read it.
- A move takes its issue to a free day, with its pin if it has one.
- The list that everyone is sent has every saved correction, newest first.

What their forms offer and predict is only tested. So are the refusal of a form that's out of date, and the lines that a correction adds to histories.

**Proved of searching** (src/search.stet and src/excerpt.stet):
- The server finds a text only for its writer or an editor.
- Of the texts that it looks in, it finds exactly those that have any of the words, and says which words each has.
- An excerpt is an unbroken stretch of that text, of up to 160 characters. It's marked as cut at each end where it is, and at no other.
- A search saves nothing, since the compiler doesn't let a query do that.

That it looks in every text that the person may read, and in its present wording, is only tested. So are that it always answers, how a search is split into words, where an excerpt is taken from, and what's highlighted. Ignoring capitals and accents is left to the library. The page does the rest, which is only tested: it requires every word, searches titles, writers and stages, and lists each piece once.

**Proved of what's private:**
- A saved text or note opens only for its writer or an editor (src/access.stet).
- No reply or refusal that a writer gets depends on another writer's saved texts, notes or history (src/proofs/privacy.stet).

That file lists the calls that it covers. They're all that a writer may make and that read the saved data, including the forecast, a piece's page, the search and the list of corrections. It says nothing of how long a reply takes, or of panics. That no change copies a text or a note to where everyone can see it is only tested, in src/access.tests, which also tries every route.

**Checked on every save, and not proved:** only an editor sets someone else's name, and a change to the record of who is disabled agrees with the accounts.

**Only tested:** everything else. That includes all that the page shows, such as the count of weeks, what a writer has changed, and that a writer has left. It also includes the desk, the accounts, which time zones can be chosen, which date could save a piece, and the previews of what approving or pinning a piece would do.

## Finding your way

src/ is the server. Start at filling.stet and schedule.stet, then state.stet and rules.stet for what's saved, and access.stet and workflow.stet for who may do what, and when. promises.stet has the calendar's rules as the claims state them, and src/proofs/ has the longer proofs. The page starts in site/src/app.stet, and its tests are in src/screens/.

The page uses Stet's look, data table, diff view, combobox, dialogs, menus, tabs, toasts, tooltips and icons. Some parts that might fit were left out. extra/sortable reorders a list, but here the app chooses the order, and a pin sets just one date. widgets/shortcuts would add little to five screens that are each a click away. The corrections are a list and not a data table, since each is a sentence and their order is fixed. A correction's piece is chosen in a plain select and not a combobox, since few pieces fit one day, and a phone has its own picker for that. The time zone's picker is a Combobox and not a SearchableSelect, whose rows can't show a time beside the name.

## Putting it online
Stet's pages are experimental, and `stet doc KNOWN.pages` lists their known bugs.

For a hosting service, run `stet release --verify --target x86_64-linux-gnu` and then `stet deploy docker`, which adds a Dockerfile and out/backup. Ship everything in out/, and give it these settings. `stet doc DEPLOY BACKUPS` has the rest.
- HOST=0.0.0.0 serves other machines, and PORT is 8080 by default. HOSTS lists the names that people call it by, separated by commas, such as notes.example.com or a router's nas.lan or nas.fritz.box. The server refuses any other, apart from an address or a local name such as localhost.
- STET_BEHIND_PROXY=https says that a proxy in front of it handles TLS. With no proxy, as on a local network, set it to `none`. Passwords and cookies then travel unencrypted.
- DATA is the folder that it saves in, which has to be on a disk that lasts. After the first start, set DATA_THERE=1, so that it won't start empty if that disk is missing. Back it up with `out/backup --from FOLDER --to NEW_FOLDER`, and never with cp.
- ADMIN_EMAIL and ADMIN_PASSWORD add an admin. Use an address that's yours, since its mail can reset the password. If no admin can sign in, a new address adds another.
- SMTP is the mail relay's HOST:PORT, and SMTP_LOGIN is user:password@HOST if it needs a login. MAIL_FROM is the sender's address, and SITE_URL is where a mail's links lead.
