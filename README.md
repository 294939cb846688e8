# Weeks of Stories Left

An editorial calendar for a newsletter. Editors enter publication dates and approve pieces, and writers say between which dates each piece would make sense. The app fills the dates in order, and names the first that would go empty if everyone stopped writing.

- **Forecast** has that date, the drafts that could fill it, and the pieces that are likely to expire unused.
- **Calendar** is where editors add dates, pin pieces, mark an issue as sent and set the time zone.
- **Timeline** draws each piece's window across the coming dates, and **Pieces** lists them all.
- **Desk** has what's waiting for you. An editor who opens a piece is shown what its writer has changed.

It plans the newsletter, and doesn't send it. [NOTES.md](NOTES.md) has its rules.

## Starting it

    ADMIN_EMAIL=you@example.com ADMIN_PASSWORD=a-long-password stet run --watch

That needs Node 22.15 or later. Sign in at http://127.0.0.1:8081, add dates and choose a time zone under Calendar, and invite people from the account menu. Until mail is set up, each invitation's link is printed in the terminal. The server also starts with no settings, but nobody can sign in until it's given an admin. Admins give roles, and can demote or disable each other.

To check a change, run `stet prove --thorough` and `stet test --thorough --scripts`. If a saved type has changed, run `stet accept` too.

## What's proved, and what's tested

**Proved of the code that fills the calendar** (src/filling.stet, and `plan` in src/schedule.stet):
- A date that the app fills gets an approved piece whose window includes it, and that piece fills no other date.
- It gets the free piece that expires soonest, and stays empty only if no free piece fits.
- A piece that's pinned or has been sent keeps its date.

**Proved of every change to the saved data** (src/rules.stet):
- Only an approved piece is pinned or sent, only inside its window, and it can't be changed while it is.
- A pin lasts until its piece is sent or an editor unpins it. Once a date is saved as sent or missed, it never changes.
- Only its writer edits or deletes a piece. Only editors approve or return one, or change the coming dates.
- Every edit makes a new revision, which isn't approved. An approval succeeds only for the revision that it names (src/review.stet).

It's also proved that a saved text or note opens only for the piece's writer or an editor (src/access.stet). The proofs take the store's word for how it keeps rows.

**Checked on every save:** no piece is pinned or sent on two dates, and dates that have passed are closed before a piece or a date changes.

**Only tested:** everything else. That includes all that the page shows, that it names the revision which the editor opened, and the forecast that's made from the filled calendar. It also includes that no other arrangement would put off the first empty date, how ties are broken, when a day ends, that a date which passes keeps the piece that it was showing, and that no reply gives away a text or a note.

## Finding your way

src/ is the server. Start at filling.stet and schedule.stet, then state.stet and rules.stet for what's saved, and access.stet and workflow.stet for who may do what, and when. The page starts in site/src/app.stet, and its tests are in src/screens/.

The page uses Stet's look, data table, diff view, combobox, dialogs, menus, tabs, toasts, tooltips and icons. Two parts that might fit were left out. extra/sortable reorders a list, but here the app chooses the order, and a pin sets just one date. widgets/shortcuts would add little to five screens that are each a click away.

## Putting it online
Stet's pages are experimental, and `stet doc KNOWN.pages` lists their known bugs.

For a hosting service, run `stet release --verify --target x86_64-linux-gnu` and then `stet deploy docker`, which adds a Dockerfile and out/backup. Ship everything in out/, and give it these settings. `stet doc DEPLOY BACKUPS` has the rest.
- HOST=0.0.0.0 serves other machines, and PORT is 8080 by default. HOSTS lists the names that people call it by, separated by commas, such as notes.example.com or a router's nas.lan or nas.fritz.box. The server refuses any other, apart from an address or a local name such as localhost.
- STET_BEHIND_PROXY=https says that a proxy in front of it handles TLS. With no proxy, as on a local network, set it to `none`. Passwords and cookies then travel unencrypted.
- DATA is the folder that it saves in, which has to be on a disk that lasts. After the first start, set DATA_THERE=1, so that it won't start empty if that disk is missing. Back it up with `out/backup --from FOLDER --to NEW_FOLDER`, and never with cp.
- ADMIN_EMAIL and ADMIN_PASSWORD add an admin. Use an address that's yours, since its mail can reset the password. If no admin can sign in, a new address adds another.
- SMTP is the mail relay's HOST:PORT, and SMTP_LOGIN is user:password@HOST if it needs a login. MAIL_FROM is the sender's address, and SITE_URL is where a mail's links lead.
