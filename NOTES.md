# Notes

## Open questions
There are none.

## What must always hold
1. A day's page count is the exact sum of its strips' eighths.
2. A length that's printed and read back is the same length.
3. Every scene is on exactly one day, or on the shelf.
4. A strip never moves into, out of or across a locked day, and no edit takes a day's name across
   one.
5. Every change can be undone, and undoing a move or a swap puts every day back in exactly its
   previous order.
6. Nobody's work is lost without a word: not a move, not a note, and not what someone else saved.
   So unsaved work that Ctrl-R replaces is always in a copy that the user is told of, and undo never
   saves over a loaded board unless the user has just said yes to that.
7. Every note and away day is still there after a save, with each note below what it was about. A
   file that an older version saved gains no notes.
8. No edit is accepted with a character that couldn't be read.
9. Of the days that match, one whose name has the typed words, together and in order, is offered
   before one that only has those letters scattered through it.
10. Enter sends the strip to the day that the prompt shows, or swaps with that day, unless a lock
    refuses it. At 80×24 or larger, that day is in sight whenever Enter would do either.
11. A swap happens whole or not at all. Each strip keeps its notes, each day keeps its own notes and
    away days, and every other day and the shelf stay as they were.
12. The Day Out of Days, its totals and every `!` agree with the board after every change, undo,
    redo and load.
13. An away day never moves a strip, loosens a lock, or refuses a move, a swap, an edit or a load.

## Other rules
These are the ones that neither SPEC.md nor README.md gives.

**Searches and prompts**
- In a search for a strip, each word has to match within the scene's number, its set or one
  character's name. An exact scene number comes first.
- A day's whole name comes first whatever its case, accents and apostrophes. Of names that differ
  only in their accents or apostrophes, the one that's spelled as typed comes first, and the rest go
  in calendar order.
- Typed punctuation has to be in a day's name, so `day-2` doesn't offer "Day 2", and does offer
  "Day 1 - 22 Mar". Punctuation alone has no words to be found together.
- A prompt that's too long for one line goes on below, and the strips and their notes give way to
  it. What's typed and the day's name each take at most four lines. An "Away:" warning takes at most
  three for a send, and eight for a swap or a banner.
- Text that's pasted into the board's screen is ignored.

**Moves and swaps**
- A locked day's strips may change order.
- A move or a swap that a lock refuses leaves its prompt open. The message names the earliest locked
  day that's in the way, even an empty one.
- The same day, or two empty days, are "Nothing to swap." whatever is locked.
- "Swap with:" stays open when its last letter is deleted. Ctrl-K there locks or unlocks the day
  where the swap began. An undo, a redo, an edit, a load or Ctrl-O ends the prompt.
- An arrow's move says nothing but a change in hold days, and undo and redo never say that.

**Undo and loads**
- Undoing or redoing a swap goes to the banner where it began. For an away day, it goes to that
  day's banner, and in the grid to its cell.
- A capital `Y` or `N` is no answer to undoing a load. The question puts down a held strip and ends
  a search, whatever the answer.
- A Ctrl-R that finds the same board isn't a step to undo, so Ctrl-Z doesn't stop there to ask.
- Ctrl-R makes no copy if the file can't be loaded, since the board then stays. Otherwise it copies
  a board whose last change wasn't saved, even if the file turns out to have the same board.

**The board as text**
- Lengths are written in eighths and never reduced. 1/2 and 11/8 are refused, and 0 is allowed.
- No two scenes share a number and no two days a name, whatever their case, and no day is named
  Shelf. Strips above the first day are on the shelf.
- A cast number needs no `cast` line, and one that's repeated in a strip's cast counts once.
- An `away` line's numbers are written like a strip's, with commas or spaces. A line with a `|` is
  still a strip, even if its scene is called "away".
- A `;;` line is the program's help, wherever it is and however it's spaced, if it has just the
  words of a help line of this version or an earlier one. So a help line that's reworded becomes a
  note.

**Edits**
- An edit obeys the locks that the board had when the editor opened, even one that the edit takes
  off. It can change the sets, cast, lengths and notes of a locked day's scenes, and who's away
  that day.
- Each edit is compared only with the board before it. A day's name that differs in more than case,
  if only by an accent or the kind of apostrophe, is a new name.
- Deleting a strip's line removes the scene, and so does renumbering it, which also adds another.
  The program names each scene that was removed.
- A � is reported before any other mistake in an edit. On a board that has one, even an edit that
  only changes the spacing has to take it out.

**Saving and quitting**
- A save lays the file out afresh. The `cast` lines go above the first day, each with its notes.
- A file that was changed outside the program is taken as it is, at the start or by Ctrl-R, and is
  never overwritten before it has been loaded. If it has gone, Ctrl-R says so, and the next change
  makes it again.
- A save waits 100 ms for someone else's to finish, and then counts as failed. So while theirs is
  stalled, "Not saved:" comes within two seconds, and each key is answered within one.
- Quitting with a board that can't be saved, or an edit that's still refused, exits with 1. A file
  that isn't a board also exits with 1, and Ctrl-C saves and exits with 130.

**Clashes and the grid**
- A strip that clashes and has notes shows `!` and then `*`. A day has a `!` only if a strip on it
  clashes, and not just because someone is away.
- The grid opens on its first row, at the cursor's day, or at the first day from the shelf. Its
  arrows don't move the board's cursor.
- After an edit or a load, the same character and day stay selected in the grid, or else their
  neighbors. The limit is that if one edit renames the selected day and another moves it, the
  selection may land on a different day.
- A question or a refused edit that comes up in the grid leaves the grid showing. Esc answers the
  question, and doesn't also leave the grid.
- A cast number that's only in `away` lines loses its row when Space frees its last away day.
  Ctrl-Z brings it back.
- A heading in the grid takes at most half of the grid's height, and its later words are left out.
- `--cast` prints names as they're written, even one that a spreadsheet would take for a formula.
