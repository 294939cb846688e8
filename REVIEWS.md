# Reviews

## 2027-01-08, at ecb40cc

Two small bugs were found. Nothing was found that loses work, shows a text to the wrong person, or puts a piece on the wrong date.

### What was tried
- **The built server:** a stranger, a writer using others' pieces and editors' calls, requests from another site, 100 races between an approval and an edit, three pins of one piece at once, odd time zones, a window from year 0 to 9999, and a restart after a kill.
- **Search:** 33,000 random searches of texts with accents, ligatures, emoji and odd spaces, with no panic or misquoted excerpt. With 500 pieces of 10,000 characters in each of six languages, the slowest answer took 0.4 s.
- **The page, in scenes:** a lost reply, one piece edited in two tabs or deleted while it's edited, an old unsent draft, midnight with a dialog open, and a search that goes offline or whose editor is demoted.
- **The page, in Chromium:** comparing rewrites of up to 50,000 characters (3.7 s at worst), five years of daily dates, a phone's width, and a browser in another time zone.

### Bugs
1. **The editor is told "No changes" when a writer has added, moved or removed blank lines.**
   - Input: Ann submits `One\nTwo\nThree\nFour`. Eve returns it with "Break it into stanzas." Ann changes it to `One\nTwo\n\nThree\nFour` and submits it. Eve opens "Changes since last review".
   - Right answer: it shows the new break, or at least says that the spacing changed. README.md says that an editor "is shown what its writer has changed", and blank lines show in the piece's text.
   - What it did: it said "No changes", over the four lines with no break. If Ann moves a break while Eve has the piece open, the page says both "Ann has changed this piece since you opened it" and "No changes", and asks Eve to say that she has read them.
2. **Adding a word to a search can find a piece that lacks one of the words.** This is unlikely to hurt anyone.
   - Input: a piece titled "Two" has the text "About 1200 came in 2015." An editor searches for `1,200`, and then for `1,200 1200`.
   - Right answer: neither finds it. Each word has to be found, and NOTES.md says that 1,200 finds 1200 "in a title, but not in a text".
   - What it did: the first found nothing, and the second found "Two".

### For the owner to decide
Each of these was tried, and looks deliberate. The likeliest to hurt are first.
1. **A writer can't learn from a search that someone else has covered a story,** though that's the ticket's purpose. Bo's search for a word in Ann's text finds nothing, and the page says why. This is the open question in NOTES.md.
2. **An approval on an issue's day can replace the piece that was really sent, with no warning.** March 4 showed B, and wasn't marked as sent. Eve approved X, whose page said just "it would run on Mar 4". B moved to March 11, where it would go out again. Its writer could then delete it, and after that no correction could record it. The forms for moves and corrections do warn when today's piece would change. Should Approve?
3. **An issue that went out a day late can't be recorded if its piece's window had just ended.** The correction is refused, so the record has to keep a wrong day or drop the piece.
4. **A deleted text stays in the data folder for a while.** One that had been edited on the page could still be read there two minutes after its deletion, and after a restart. `stet doc STORE.erasing` allows a day, and leaves out stored replies and backups.
5. **An editor can enable a writer whom an admin has disabled.** NOTES.md doesn't list disabling or enabling among an editor's powers.
6. **A writer can take an editor's name.** Once Ann renamed herself Eve, her piece's history had "Eve" starting, submitting and approving it.
7. **A reload drops the notice that a piece has changed.** Eve opened a piece, Ann rewrote it, and after a reload Eve was offered Approve on the new text with no notice.
8. **A monthly newsletter is told too late about waste.** With only March 4 entered, a spare piece that ends on March 12 was "In reserve", under "Nothing is going to waste."
9. **A search has no length limit.** A script's 100,000 words took 15 s over 500 pieces, though someone else's save wasn't held up.
