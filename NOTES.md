# Notes

## Open questions
- Should the grid's selection follow a day that one edit renames and another moves? It can land on
  a different day, which is the second review's bug 3. The ticket for that review's other bugs
  didn't name this one, so it's left as it is.

## What must always hold
1. A day's page count is the exact sum of its strips' eighths.
2. A length that's printed and read back is the same length.
3. A strip never moves into, out of or across a locked day, and no edit takes a day's name across
   one.
4. Every change can be undone, and undoing a move or a swap puts every day back in exactly its
   previous order.
5. Every scene is on exactly one day, or on the shelf.
6. Nobody's work is lost without a word: not a move, not a note, and not what someone else saved.
7. Of the days that match, one whose name has the typed words, together and in order, is offered
   before one that only has those letters scattered through it.
8. Enter sends the strip to the day that the prompt shows, or swaps with that day, unless a lock
   refuses it.
9. Undo never saves over a loaded board unless the user has just said yes to that.
10. Every note that the user writes is still there after a save, below what it was about.
11. The Day Out of Days, its totals and every `!` agree with the board after every change, undo,
    redo and load.
12. An away day never moves a strip, loosens a lock, or refuses a move, a swap, an edit or a load.
13. Away days survive a save, and a file that an older version saved gains no notes.
14. A swap happens whole or not at all, and leaves every other day and the shelf as they were.
15. In a swap, each strip keeps its notes, and each day keeps its own notes and away days.
16. Unsaved work that Ctrl-R replaces is always in a copy, and the user is told so.
17. No edit is accepted with a character that couldn't be read.
18. At 80×24 or larger, whenever Enter would send or swap, the prompt shows the day.

## Other rules
- The shelf has no date, so a move to it or from it crosses no day. Two moves, to the shelf and then
  off it, can take a strip from before a locked day to after it.
- A locked day's strips may change order.
- The arrows never take a strip onto the shelf or off it. A strip that's sent, or moved with ← or →,
  goes last in its day. Each press of an arrow is one step to undo.
- Undo reaches back to when the program was started. Locks, edits and loading the file are undone
  like moves, in order. Undoing an edit or a load puts back the whole board, so the locks that it
  brought don't stop that.
- A capital `Y` or `N` is no answer to undoing a load. The question puts down a held strip and ends
  a search, whatever the answer.
- A Ctrl-R that finds the same board isn't a step to undo, so Ctrl-Z doesn't stop there to ask.
- Ctrl-R makes no copy if the file can't be loaded, since the board then stays. Otherwise it copies
  a board whose last change wasn't saved, even if the file turns out to have the same board.
- In a search for a strip, each word has to match within the scene's number, its set or one
  character's name. Case and accents are ignored, and an exact scene number comes first.
- Text that's pasted into the board's screen is ignored.
- A day's whole name comes first whatever its case, accents and apostrophes. Of names that differ
  only in their accents or apostrophes, the one that's spelled as typed comes first, and the rest go
  in calendar order.
- Typed punctuation has to be in a day's name, though any apostrophe stands for another. So `day-2`
  doesn't offer "Day 2", and does offer "Day 1 - 22 Mar".
- If what's typed for a day has no letters or digits, it has no words to be found together.
- Lengths are written in eighths and never reduced. 1/2 and 11/8 are refused, and 0 is allowed.
- No two scenes share a number and no two days a name, whatever their case, and no day is named
  Shelf. A cast number needs no `cast` line. Strips above the first day are on the shelf.
- An edit obeys the locks that the board had when the editor opened, even one that the edit takes
  off. It can't rename or remove a locked day, add or remove that day's scenes, or move a strip
  or a day's name across it. It can change those scenes' sets, cast, lengths and notes, and who's
  away on that day.
- Each edit is compared only with the board before it. A day's name that differs in more than case,
  if only by an accent or the kind of apostrophe, is a new name, and can go on either side of a
  lock.
- Deleting a strip's line in the editor removes the scene, and the program names what was removed.
- A scene is known only by its number, so one edit may renumber it and take it across a locked day.
  That removes one scene, which is named, and adds another.
- A � is reported before any other mistake in an edit. On a board that has one, even an edit that
  only changes the spacing has to take it out.
- An edit that's refused is kept, and the board can't change until it's mended or discarded.
- A file that was changed outside the program is taken as it is, with its own locks, at the start
  or by Ctrl-R. It's never overwritten before it has been loaded. If it has gone, Ctrl-R says so
  and keeps the board, and the next change makes the file again.
- A save waits 100 ms for someone else's to finish, and then counts as failed. So while theirs is
  stalled, "Not saved:" comes within two seconds, and each key is answered within one.
- A save lays the file out afresh. The `cast` lines go above the first day, each with its notes.
- A `;;` line is the program's help, wherever it is and however it's spaced, if it has just the
  words of a help line of this version or an earlier one. So a help line that's reworded becomes a
  note.
- An `away` line's numbers are written like a strip's, with commas or spaces. A line with a `|` is
  still a strip, even if its scene is called "away".
- A strip that clashes and has notes shows `!` and then `*`. A day has a `!` only if a strip on it
  clashes, and not just because someone is away.
- A number that's repeated in a strip's cast counts once.
- An arrow's move has no message of its own, so a change in hold days is all that it says.
- Undo and redo don't say how the hold days changed, for a move or a swap.
- A swap is refused if either day is locked, or any day between them, even an empty one. The message
  names the earliest such day, and the prompt stays open, as it does for a strip that's sent. The
  same day, or two empty days, are "Nothing to swap." whatever is locked.
- "Swap with:" stays open when its last letter is deleted. Ctrl-K there locks or unlocks the day
  where the swap began. An undo, a redo, an edit, a load or Ctrl-O ends the prompt.
- A swap's "Away:" warning takes at most eight lines, like a banner's. A send's takes three.
- A prompt that's too long for one line goes on below. What's typed and the day's name each take at
  most four lines, and the strips and their notes give way to make room.
- Undoing or redoing a swap goes to the banner where it began.
- The grid opens on its first row, at the cursor's day, or at the first day from the shelf. Its
  arrows don't move the board's cursor. After an edit or a load, the same character and day stay
  selected, or else their neighbors.
- A question or a refused edit that comes up in the grid leaves the grid showing. Esc answers the
  question, and doesn't also leave the grid.
- Undoing or redoing an away day goes to that day's banner, and in the grid to its cell.
- A cast number that's only in `away` lines loses its row when Space frees its last away day.
  Ctrl-Z brings it back.
- A heading in the grid takes at most half of the grid's height, and its later words are left out.
- `--cast` prints names as they're written, even one that a spreadsheet would take for a formula.
- Quitting with a board that can't be saved, or an edit that's still refused, exits with 1. A file
  that isn't a board also exits with 1, and Ctrl-C saves and exits with 130.
