# Weeks of Stories Left

This is an editorial calendar for a newsletter. It tells you how long your finished pieces would last if everyone stopped writing.

An editor enters the publication dates, each of which needs one piece. Writers add pieces, say between which dates each would make sense, and submit them for an editor to approve or return. The app fills the dates in order, always with the approved piece that fits and expires soonest. Everyone then sees the first date that would go empty, the drafts that could fill it, and the pieces that are likely to expire unused.

## Starting it

You need Stet, and Node 22.15 or later. Run this in the project's folder:

    ADMIN_EMAIL=you@example.com ADMIN_PASSWORD=a-long-password stet run --watch

Then open http://127.0.0.1:8081, and sign in with that address and password. Nobody can sign in to a server that has never been given an admin.

### A worked example

An admin is also an editor and a writer, and an editor may approve their own piece, so you can do all of this alone, on any day.

1. Go to **Calendar**, and press **Add dates**. Leave the first date at today, set **How many** to 3, keep **Every week**, and press **Add**. The calendar now has three empty dates.
2. Press **New piece**. Give it the title "Spring fair" and a line of text. Leave its earliest date at today, and set its latest date to ten days from today.
3. Press **Save draft**, then **Submit for approval**, and then **Approve**.
4. Do the same for a piece called "Herons", whose latest date is thirty days from today.
5. Go to **Forecast**. It says "2 weeks of stories left", and names the date two weeks from today as the first empty one. "Spring fair" has today's issue, since it expires sooner, and "Herons" has next week's.

If today were Monday, March 1, the forecast would say "The first empty date would be Monday, Mar 15."

To work with other people, choose your time zone under Calendar, and invite them under People, in the account menu. Until mail is set up, each invitation's link is printed in the terminal. Admins give out roles, and can demote or disable each other.

### The screens

- **Forecast** has the first empty date, the drafts that could fill it, and the pieces that are likely to expire unused, with any date that could save them.
- **Calendar** is where editors add and move dates, pin a piece to a date, and mark an issue as sent. Under Past they confirm, correct or record what went out, and everyone can read the corrections.
- **Timeline** draws each piece's window, from its earliest date to its latest, across the coming dates.
- **Pieces** lists them all, and its search box looks in titles, writers, stages and texts.
- **Desk** has what's waiting for you. An editor who opens a piece is shown what its writer has changed.

[NOTES.md](NOTES.md) has the rules in full.

## What's proved, and what's only tested

The proofs are about the server, and not the page. They take today's date as given, and take the library's word for how it keeps rows and who is signed in.

### The brief's promises

These promises from [SPEC.md](SPEC.md) are proved.

- **A piece never fills two dates, or a date outside its window,** and only an approved piece fills one.
- **A pinned piece stays put.** Filling the calendar never moves it, and it can't be changed. Its pin lasts until it's sent, or an editor takes the pin off or moves the date.
- **Approval is refused if the piece has been edited since the revision that the editor names.** Every edit makes a new revision, which isn't approved. That the page names the revision which the editor has read is only tested.
- **Each date gets the free piece that expires soonest,** and stays empty only if none fits. With the same pins, no other arrangement would put off the first empty date. That a tie goes to the older piece is only tested.
- **The first empty date is the earliest coming date with no piece,** and the forecast names none only if they're all filled.
- **The pieces that could fill it are just those whose approval would,** apart from a disabled writer's drafts and returned pieces. No approval brings that date closer. This proof marks the piece as approved itself, so that it covers drafts, and it's only tested that an editor's approval has the same effect.
- **Every approved piece that has no date and hasn't expired is listed,** as likely to expire or as in reserve, by the margin under Limits. So it's always likely to expire in its last week.

### Also proved

- **Only the right person makes a change.** Only its writer edits or deletes a piece. Only an editor approves or returns one, changes the coming dates, or confirms or corrects an issue.
- **Texts and notes are private.** A saved one opens only for the piece's writer or an editor, and no reply that a writer gets depends on another writer's. This covers the calls that src/proofs/privacy.stet lists, and says nothing of timing or panics. That no change copies a text to where everyone can see it is only tested.
- **Nothing that a writer does changes today's piece or its words.** No approval, return, pin or unpin takes it off unless that's sent with the code of the warning for the change. That the page shows the warning first, and that each change has its own code, is only tested.
- **The past stays as it was.** A date that has passed is saved before any piece or date changes. It keeps the piece that it was showing, unless an editor corrects that issue. Every correction is kept and listed, and no move or correction changes a piece's words, window or status.
- **No line of a piece's history changes while the piece lasts.** Deleting a piece removes its text from the app, though the server's files and backups can still hold it.
- **A piece's page is told to offer just what would pass the check that every change begins with,** and nothing once the piece is published. That the check allows all that it should, and that the change then goes through, is only tested.
- **A search finds a text only for its writer or an editor.** Of the texts that it looks in, it finds just those that have any of the words, and quotes an unbroken stretch of each. That it looks in all of them, and that the page then requires every word, is only tested.

### Not proved

Two rules are checked on every save instead: only an editor sets someone else's name, and a change to the record of who is disabled agrees with the accounts.

Everything else is only tested. That includes all that the page shows, when a day ends, the accounts, the desk, the order of the forecast's lists, and every preview of what a change would do. The proofs about changes say only what can't be saved. That a valid change is accepted is tested against a plain model of the newsletter, in src/model.tests.

## Limits

- **It plans the newsletter, and doesn't send it,** so it can't know what was really sent. An issue that nobody marks as sent is recorded with the piece that it shows at midnight, and says "Not confirmed" until an editor confirms or corrects it.
- **An issue that really ran a piece outside its window can't be recorded that way,** and nor can one that ran a piece which isn't approved now.
- **Its margin for waste is seven days,** however often the newsletter comes out. An approved piece with no date is in reserve if it lasts at least that long beyond both today and the calendar's last date, and otherwise it's likely to expire unused.
- **A writer's search looks in their own texts only.** It finds other people's pieces by title, writer and stage.
- **A search has no index, and no limit on its length.** A few words take about 0.15 s for 500 pieces of 10,000 characters, and a pasted piece of 50,000 characters takes 2 s.
- **Going back from a piece clears the search,** and a search for "1,200 1200" finds a text that has only 1200.
- **A comparison draws every line,** including the blank ones. That takes 0.2 s for the longest piece of prose, and up to 11 s for one that has tens of thousands of lines.
- **A very long word in a title or a name makes a phone scroll sideways.**
- **An editor isn't told that an invitation bounced.**
- **Unsent text can stay in the browser after signing out.** An unsent reason for a correction is kept only on the screen where it was typed.
- **There's no quota on pieces or their history,** since everyone is invited. So a writer's script could fill the server's memory.
- **Two people may share a name,** for the same reason. A writer can appear under an editor's name in bylines and histories.

## Changing it

The server is in src/. Start at filling.stet and schedule.stet, which fill the dates. Then read state.stet and rules.stet for what's saved, and access.stet, workflow.stet and days.stet for who may do what, and when. promises.stet has the calendar's rules as the claims state them, and src/proofs/ has the longer proofs. The page starts in site/src/app.stet, and its tests are in src/screens/. [AGENTS.md](AGENTS.md) lists what a change has to keep to.

To check a change, run `stet prove --thorough` and `stet test --thorough --scripts`. The second needs Chromium, for a few tests that depend on layout. Commit what the first saves in proofs/. If a saved type has changed, run `stet accept` too.

## Putting it online
Stet's pages are experimental, and `stet doc KNOWN.pages` lists their known bugs.

For a hosting service, run `stet release --verify --target x86_64-linux-gnu` and then `stet deploy docker`, which adds a Dockerfile and out/backup. Ship everything in out/, and give it these settings. `stet doc DEPLOY BACKUPS` has the rest.
- HOST=0.0.0.0 serves other machines, and PORT is 8080 by default. HOSTS lists the names that people call it by, separated by commas, such as notes.example.com or a router's nas.lan or nas.fritz.box. The server refuses any other, apart from an address or a local name such as localhost.
- STET_BEHIND_PROXY=https says that a proxy in front of it handles TLS. With no proxy, as on a local network, set it to `none`. Passwords and cookies then travel unencrypted.
- DATA is the folder that it saves in, which has to be on a disk that lasts. After the first start, set DATA_THERE=1, so that it won't start empty if that disk is missing. Back it up with `out/backup --from FOLDER --to NEW_FOLDER`, and never with cp.
- ADMIN_EMAIL and ADMIN_PASSWORD add an admin. Use an address that's yours, since its mail can reset the password. If no admin can sign in, a new address adds another.
- SMTP is the mail relay's HOST:PORT, and SMTP_LOGIN is user:password@HOST if it needs a login. MAIL_FROM is the sender's address, and SITE_URL is where a mail's links lead.
