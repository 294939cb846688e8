# Notes

## Rules that must always hold

### Who may see and do what
- **Everyone** means the people who have been invited. Nobody can join by themselves.
- A **visitor** sees only the sign-in form.
- A **writer** sees the calendar, its corrections, the forecast, and every piece's title, writer, window and stage. They add, edit, submit, take back and delete their own pieces.
- An **editor** is a writer who also reads every piece, approves and returns pieces, adds, moves and removes dates, pins and unpins, marks an issue as sent, confirms, corrects and records past issues, sets the time zone, and invites, disables and enables writers.
- An **admin** is an editor who also gives out roles.
- Only its writer and the editors can read or search a piece's text, or read the notes on it, even once it's published.
- Nobody but its writer changes a piece's title, text or window, or deletes it. No decision, move or correction of an editor's changes its words, or who may read them.
- A piece's page offers someone just what they'd be allowed to do to that piece now, however long it's been since anyone saved anything. One that's open follows at midnight, without a reload.
- Looking at a page or searching saves nothing.

### Pieces
- A piece can't be edited, taken back or deleted while it's in one of these three places, even if its writer is an editor. Its form for editing says which.
  - **It's pinned,** until an editor unpins it. It can't be returned either.
  - **It's published,** from when its issue is marked as sent or that day ends, confirmed or not, unless a correction frees it. Nothing at all can be done to it.
  - **It's today's piece,** which is the one that today's issue shows, by the newsletter's time zone. An editor has to return it first.
- Approval is refused if the writer has changed the piece since the editor opened it, even if they changed it back, or did so while a warning was open. The editor can go on once they've said that they read the changes, and one that's made while they're reading gets a notice of its own.
- A piece that's changed after its approval needs a new one.
- A piece's history and notes last as long as it does. Deleting it removes them, and its text.

### The calendar
- A piece never fills two dates, even once the first has passed.
- A piece never fills a date outside its window, which includes its earliest and its latest date.
- Only an approved piece fills a date.
- Dates are filled in order, and each gets the eligible approved piece that expires soonest.
- A pinned piece stays with its issue until it's sent or an editor unpins it.
- Nothing that a writer may do changes which piece is today's. An editor can change it, and is warned as follows.
  - **An approval, return, pin or unpin** that would take it off is refused until they've been warned of that very change, and have gone on. The warning names the piece and what would take its place, or nothing, and says to mark it as sent first if it has gone out. If either has become another piece by then, they're warned again. Filling an empty issue gets no warning.
  - **The form for a move or a correction** warns if today's piece would change, which includes today's gaining or losing one.
  - **Removing today's date** only asks what it does for any date, since that says that there's no issue today.
- A date goes out with the piece that it was showing when an editor marked it as sent, or else at the midnight that ends it. It isn't sent before its day, or missed until that day is over.
- What went out on a date, or that it went empty, changes only by an editor's correction of that one issue. Only a correction adds an issue to a day that has passed.
- Every correction stays listed for everyone, with who made it, when and why. None is ever changed or removed.

### The forecast
- The first empty date is the earliest coming date that has no piece. An approval never brings it closer.
- A piece is listed as one that could fill it just if approving that piece would, and it's either submitted or its writer isn't disabled. That includes one that would take an earlier date, and so free another piece.
- Every approved piece that has no date and hasn't expired is listed as likely to expire, or as in reserve. It's in reserve only if its latest date is at least seven days after today, and at least seven after the calendar's last date if there is one.

### Searching
- The box under Pieces finds a piece, at any stage, if each word that's typed is in its title, its writer's name, its stage or a text that the person may read. No piece is listed twice.
- Only a piece's present text counts. An excerpt is a stretch of that, just as it was written.

## Other rules that people will notice

### Writing and reviewing
- A piece can't be saved, submitted or approved once its latest date has passed. Its writer can give it a new one.
- A draft may have no text, but a submitted piece needs some, so Submit isn't offered until then. It's plain text, of up to 50,000 characters.
- A writer may edit a piece that's in review. Editing an approved one puts it straight back in review.
- A return needs a note. An approved piece can be returned too.
- An editor has "opened" a piece when they first see it in that tab. A reload or another tab opens it afresh, with no notice of what has changed.
- Both comparisons, with the last review and with the piece as it was opened, show where blank lines and spaces were added or removed. They say "No changes" only if the title, window and text are exactly as before.
- A refused save keeps what was typed, and Cancel on a piece's form asks before it discards any typing. An editor's unsent note, or reason for a correction, is kept on their device until they send or discard it.
- A writer who is disabled has "left", and each of their pieces tells everyone so until it's published. Nothing is deleted or passed on, and enabling them undoes all of this.
  - Nobody can finish their drafts and returned pieces. Those are still under Pieces, but are left off the forecast and the timeline, and name no date that they could fill.
  - The form for returning one of their other pieces warns that it couldn't be approved again unless they come back.
- Only editors see people's addresses, under People.

### Dates
- A date can be added from today to five years ahead, up to 52 at a time. There's one issue a day at most.
- A date with a pin can't be removed or given another pin until it's unpinned.
- An editor can move a coming date, even today's, to a free day that could be added, with no reason. Its pin goes with it, so the move is refused if that piece's window doesn't include the new day.
- An issue can be marked as sent only on its own date, and only a correction undoes that.
- Days end at midnight UTC until an editor chooses a time zone. Changing it never reopens a date or ends one, so a zone where it's already tomorrow is refused while today's issue is still to go out.
- The list of zones shows each one's present time. No zone whose name begins with Etc/GMT+ or Etc/GMT- is offered or accepted, since their signs are reversed, though one that's already saved works.

### Past issues
- An issue that says "Not confirmed", as even a pinned one can, is on every editor's Desk, oldest first, and in its count. Issues that were saved as gone out before there was confirming count as confirmed.
- An editor can correct any past issue, with a reason of up to 200 characters. A free day is one that isn't on the calendar, and no correction takes one that's more than five years back. An issue that's already older can keep its own day.
  - **It went out** on its own day or a free day up to today, with a piece, or empty if that day is over. The piece has to be approved, even if it has expired, with that day in its window. It can't be pinned or published in another issue, but may be planned for a coming date, even today's.
  - **It's still to go out** on a free day that could be added, or on its own day if that isn't over. It's then an ordinary coming date, with no pin.
  - **It was called off.** It leaves the calendar, and its day is free.
- Under Past, an editor can record an issue on a free day before today, whether it was called off or never entered. That's a correction, with the rules of "It went out". The issue counts as confirmed, and the list of corrections says that its day wasn't on the calendar before.
- A correction that changes nothing is refused, even of an issue that isn't confirmed. A piece that one frees can fill a coming date, but never drops into another past issue.
- Corrections are listed newest first, with each piece's present title, or as "a deleted piece". Each adds a line to the history of the piece that the issue had, and of the one that it's given.
- The form for a correction or a move shows the first empty date that would result, and what would become of each piece that would leave its date.
- That form is refused if its issue has been corrected, moved, pinned or unpinned since it was opened, even if that was undone. The form for recording an issue is refused if a correction has put one on that day, or taken one off it, since then. Either has to be opened again.

### The forecast
- Of two pieces that expire on the same day, the one that was started first is used first.
- "Weeks left" counts whole weeks from today to the first empty date, or days if that's under a week. If no date is empty, it says "at least", and counts to the last one.
- The forecast says that another date could save a piece that's likely to expire, and names the latest, if adding that one date would get it used. That may be before its window, if it frees a date inside it. Failing that, it names the last free day in its window, where the piece would need a pin.

### Searching
- A search's words may come in any order, and part of a word is enough. Capitals and accents don't matter, and punctuation has no special meaning. Notes aren't searched. In a title, but not in a text, a number such as 1,200 also finds 1200.
- A piece that's found has an excerpt if its text has any of the words. That's up to 160 characters from around the first such place, with the matches highlighted. It's cut between words where it can be, with an ellipsis that doesn't count toward the 160. A line break shows as a space.
- The table says how many pieces were found, after its filters. Until the server answers it says that it's searching, and the last answer's rows and excerpts stay, dimmed. If the texts can't be searched, it says so, and still finds titles, writers and stages.
