# Reviews

## 2027-01-08, at ecb40cc

Two small bugs were found. Nothing was found that loses work, shows a text to the wrong person, or puts a piece on the wrong date.

### What was tried
- **The built server:** a stranger, a writer using others' pieces and editors' calls, requests from another site, 100 races between an approval and an edit, three pins of one piece at once, odd time zones, a window from year 0 to 9999, and a restart after a kill.
- **Search:** 33,000 random searches of texts with accents, ligatures, emoji and odd spaces, with no panic or misquoted excerpt. With 500 pieces of 10,000 characters in each of six languages, the slowest answer took 0.4 s.
- **The page, in scenes:** a lost reply, one piece edited in two tabs or deleted while it's edited, an old unsent draft, midnight with a dialog open, and a search that goes offline or whose editor is demoted.
- **The page, in Chromium:** comparing rewrites of up to 50,000 characters (3.7 s at worst), five years of daily dates, a phone's width, and a browser in another time zone.

### Bugs
1. **The editor is told "No changes" when a writer has added, moved or removed blank lines.**
   - Input: Ann submits `One\nTwo\nThree\nFour`. Eve returns it with "Break it into stanzas." Ann changes it to `One\nTwo\n\nThree\nFour` and submits it. Eve opens "Changes since last review".
   - Right answer: it shows the new break, or at least says that the spacing changed. README.md says that an editor "is shown what its writer has changed", and blank lines show in the piece's text.
   - What it did: it said "No changes", over the four lines with no break. If Ann moves a break while Eve has the piece open, the page says both "Ann has changed this piece since you opened it" and "No changes", and asks Eve to say that she has read them.
2. **Adding a word to a search can find a piece that lacks one of the words.** This is unlikely to hurt anyone.
   - Input: a piece titled "Two" has the text "About 1200 came in 2015." An editor searches for `1,200`, and then for `1,200 1200`.
   - Right answer: neither finds it. Each word has to be found, and NOTES.md says that 1,200 finds 1200 "in a title, but not in a text".
   - What it did: the first found nothing, and the second found "Two".

### For the owner to decide
Each of these was tried, and looks deliberate. The likeliest to hurt are first.
1. **A writer can't learn from a search that someone else has covered a story,** though that's the ticket's purpose. Bo's search for a word in Ann's text finds nothing, and the page says why. This is the open question in NOTES.md.
2. **An approval on an issue's day can replace the piece that was really sent, with no warning.** March 4 showed B, and wasn't marked as sent. Eve approved X, whose page said just "it would run on Mar 4". B moved to March 11, where it would go out again. Its writer could then delete it, and after that no correction could record it. The forms for moves and corrections do warn when today's piece would change. Should Approve?
3. **An issue that went out a day late can't be recorded if its piece's window had just ended.** The correction is refused, so the record has to keep a wrong day or drop the piece.
4. **A deleted text stays in the data folder for a while.** One that had been edited on the page could still be read there two minutes after its deletion, and after a restart. `stet doc STORE.erasing` allows a day, and leaves out stored replies and backups.
5. **An editor can enable a writer whom an admin has disabled.** NOTES.md doesn't list disabling or enabling among an editor's powers.
6. **A writer can take an editor's name.** Once Ann renamed herself Eve, her piece's history had "Eve" starting, submitting and approving it.
7. **A reload drops the notice that a piece has changed.** Eve opened a piece, Ann rewrote it, and after a reload Eve was offered Approve on the new text with no notice.
8. **A monthly newsletter is told too late about waste.** With only March 4 entered, a spare piece that ends on March 12 was "In reserve", under "Nothing is going to waste."
9. **A search has no length limit.** A script's 100,000 words took 15 s over 500 pieces, though someone else's save wasn't held up.

## 2027-01-08, a second review, at 2303bb6

One cosmetic bug was found, and nothing that loses work or breaks a rule of the calendar. The code hasn't changed since the review above, so its two bugs are still open. This one looked where that one didn't.

### What was tried
- **The advice that's only tested,** on 726 random calendars on the built server. Each prediction was compared with really making the change: 5,090 pins, 1,084 approvals, 3,264 moves, 963 corrections, and the date that could save each of 1,370 pieces. All agreed.
- **Old data:** an upgrade from the release at 2130ac2 after a kill, with sent, pinned and overdue issues and a disabled writer. Past dates were entered through a scratch copy whose today was five weeks earlier.
- **Accounts and mail:** inviting someone again, a member or a higher rank, a disabled person's link, one link used twice at once, a relay that's down until after a restart, and a refused address beside a good one.
- **The page, in Chromium:** double clicks on Confirm, Submit, Save and People's buttons, two unsent pieces at once, a save while the server is down, Back from one piece to another, a second person on the same browser, nine kinds of small edit in the comparison, bad addresses, and browsers whose language has another calendar.
- **The page, in scenes:** midnight, and the end of a session, in the middle of writing.

### Bugs
1. **A long word in a title or a name makes the front page scroll sideways on a phone.** This is only cosmetic.
   - Input: today's piece is titled `Reply to https://www.example.com/news/2027/01/ferry_closure_statement`, and an editor opens Forecast at a width of 390 pixels.
   - Right answer: the title wraps, as it does in its tile on the same screen.
   - What it did: "Today's issue has …" ran out of its box and off the screen, and the page was 444 pixels wide. With a writer named `annabelle.featherstonehaugh@riverside.example.com` it was 398. With the longest title and name, neither with a space, Calendar, Desk and the piece's page overflowed too.

### For the owner to decide
Each of these was tried, and could be deliberate. The likeliest to hurt are first.
1. **A time zone that's chosen by its offset is the opposite one, with no warning.** "Washington" finds no zone, and nor do "San Francisco", "Delhi" or "Beijing". "GMT-5" finds just `Etc/GMT-5`, which by the standard's odd naming is five hours *ahead* of GMT. With it, the March 4 issue was recorded as gone out at 2 pm in Washington. Should the picker show each zone's present time, or leave those names out?
2. **"It was called off" has no plain undo, and the piece is planned again.** December 31 had gone out with A, and was called off by mistake. A then filled January 14. The day could be neither corrected nor added, so an issue that was never entered can't be recorded directly either. The way back was to add today, mark it as sent, and correct that to December 31, which nothing on the page suggests.
3. **An editor can return an approved piece without learning that its writer has left.** Bo was disabled, and neither his scheduled piece's page nor the form said so. Once Eve had returned it for a typo, it said "nobody can finish it", and she couldn't approve it again.
4. **Back from a piece forgets the search.** Eve searched under Pieces, opened a result and went back, and the box was empty. So she has to type it again for each result that she reads.
5. **An unsent text stays in the browser after its writer signs out.** Bo, who signed in next, wasn't shown Ann's, but could read it in the browser's storage. That matters on a shared computer.
6. **An editor isn't told that an invitation bounced.** The relay refused the address and the server gave up, which only its log said. The list of people had them as invited, like anyone else.
7. **An unsent reason for a correction is kept only on the screen where it was typed.** One that was begun on the Desk wasn't in the same issue's form under Calendar, though it was still on the Desk.
