# Reviews

## 2027-01-07, at 78d0324
One bug was found. Everything below was seen in the built program, on a terminal.

### Bug: an edit that isn't saved as UTF-8 loses characters without a word
**Input.** Open this board, and press Ctrl-E with vim as the editor. Type `:set fenc=latin1` and
`:wq`, as an editor that's set to Latin-1 would save it. Windows-1252 does the same.

    cast 2 Zoë
    day Mon
    # Crew call 07:00 at the café, £50

**Right answer.** The names and notes are kept as they were written, or the edit is refused with the
reason, and the board stays as it was. NOTES.md's rules 6 and 10 say that no note is lost without a
word, and that each is still there after a save. The same bytes in the board's own file are refused
at the start, with "it isn't UTF-8 text".

**What it did.** It said "The board is updated.", and saved `cast 2 Zo�` and
`# Crew call 07:00 at the caf�, �50`. Every character outside ASCII became U+FFFD, even on lines
that weren't touched. Ctrl-Z brings back the old text, but only until you quit. A new note that's
saved that way is damaged too, and no copy of it is kept.

### For the owner to decide
These look deliberate, but could hurt someone. The worst is first.
1. **Should quitting keep a copy of unsaved work that Ctrl-R replaced?** Write notes in the editor
   while a colleague saves. The program says "Not saved: someone else has changed the file (^R loads
   it)". Press Ctrl-R and then Ctrl-Q. It exits with 0, and the notes are in no file. Without the
   Ctrl-R they'd be printed and copied. The load's message offers Ctrl-Z, but that saves over the
   colleague's work, and the message doesn't say that your own was never saved.
2. **Should a load say what it removed?** Ctrl-R on a file that was cut short in its first strip,
   at the `2` of `2 3/8`, dropped five scenes and four days, and said only that the file was loaded.
   An edit names the scenes that it removes.
3. **Should a renamed day get past a lock unremarked?** Rename "Mon 8 Mar" to "Fri 12 Mar", above
   locked "Tue 9 Mar". It says "The board is updated.", and Monday's scenes are dated after the
   lock. The two other ways past a lock, by the shelf and by renumbering, work as you settled them.
4. **Should an `away` line keep its own note?** `away 2`, "# Dentist", `away 1` and "# Wedding" are
   saved as `away 1, 2` with both notes below it, so nobody can tell whose reason is whose.
5. **Should a warning that's cut say how many are left out?** With 60 characters away, at 80
   columns, a send's prompt named 18 and a swap's 48, and each ended with "…".
6. **Should `--cast` guard against formulas?** A day named `=x` is printed as it is, and a
   spreadsheet would run it.

### What else was tried
- 1,250 random swaps, sends, locks, away days, undos and redos on 25 boards, against a separate
  model. The swap prompts, the swaps' and sends' messages, the saved files and the CSV all agreed,
  and undoing everything gave back each first board.
- Searches for characters in seven alphabets, with accents typed either way, and day names that
  look alike, such as Day 2, Day 02, Day 2A and "The Shelf Life".
- An editor that's interrupted, is suspended, empties or deletes its file, or returns at once, and a
  terminal that's closed during an edit or with one refused.
- A board reached by a symbolic link, replaced while open, with CR LF or with control characters,
  and `--cast` piped into itself. A save parts a hard link from its twin. A file with only CRs that
  begins with a note is read as one long note.
- Screens from 1×1 up, a note of 1 MB, and 20,000 scenes over 2,000 days, half of them locked.
  There a swap took 50 ms and an edit 230 ms.

A file that the user may not write wasn't tried, since the review ran as root.

## 2027-01-07, second review, at a447ef6
Three bugs were found. Everything below was seen in the built program, on a terminal. The code is
the same as at the review above, so that review's bug and questions are still open.

### Bug 1: a colleague's stalled save freezes the program, and closing it loses your work
It takes an unlucky moment, but nothing of the work is left.

**Input.** Open one board in two terminals, A and B. Press Ctrl-K in A, and send it SIGSTOP as soon
as the hidden `.….saving~` file appears beside the board. That stands in for a colleague whose
program or disk stalls during a save. With 3,000 scenes, the first try hit that moment each time.
In B, press Ctrl-E, add a note, and leave the editor. Press Ctrl-Q, and then close B's terminal.

**Right answer.** B says that it can't save, and goes on taking keys. When it ends, the note is in
the board's file or in a `stripboard-….board` copy. NOTES.md's rule 6 says that no note is lost
without a word, and README.md promises that copy "if your terminal was closed".

**What it did.** B said "The board is updated.", and then took no keys, with no warning on the
screen. Ctrl-Q did nothing, and nor did Ctrl-C in a run where B had moved a strip. Five seconds
after the terminal was closed, B ended, and the note was in no file. After SIGTERM it ended the same
way, with a stack trace and 143. If A is killed first, B does go on.

### Bug 2: night scenes get day strips if punctuation touches the word NIGHT
**Input.**

    day Mon
    1 | EXT. PIER - LATE NIGHT | 1 | 1
    2 | EXT. PIER - LATE NIGHT, RAIN | 1 | 1
    3 | EXT. PIER - LATER THAT NIGHT. | 1 | 1
    4 | EXT. PIER--NIGHT 2 | 1 | 1
    5 | INT. BAR (SAME NIGHT) | 1 | 1

**Right answer.** Scenes 1 to 4 are green, and 5 is blue. None has a DAY or a NIGHT that stands
alone, and NOTES.md says that then "it's at night if the set has that word".

**What it did.** Only scene 1 was green. Scenes 2 to 4 were yellow, for outside by day, and 5 was
white, for inside by day.

### Bug 3: a second edit from the grid moves the selection to another day
**Input.** Open this board and press Ctrl-O, which selects Wed. Press Ctrl-E, and rename Wed to
"Wed 10". Press Ctrl-E again, and add `day P1`, `day P2` and `day P3` at the top.

    cast 1 Mara
    day Mon
    day Tue
    day Wed
    1 | A | 1 | 1
    day Thu

**Right answer.** "Wed 10" is still selected, since the second edit left it alone. NOTES.md says
that after an edit "the same character and day stay selected, or else their neighbors".

**What it did.** "Wed 10" was selected after the first edit, and P3, three days earlier, after the
second. The same two edits in the other order also end on P3.

### For the owner to decide
These may be deliberate, but could hurt someone. The worst is first.
1. **Should README.md name the file that an interrupted edit is left in?** Save in the editor, and
   close the terminal without leaving the editor. The text is kept, but as `tmp-…-draft.board`.
   README.md says to look for `stripboard-….board`, and there's none.
2. **Should an edit name the days that it adds, or notice a note that looks like a strip?**
   `#12 | INT. BAR - DAY | 1 | 2` becomes a note, so that scene is never scheduled. "Day players at
   07:00", without its `#`, becomes a day, and takes the strips below it. Both got just "The board
   is updated."
3. **Should Ctrl-R first save a move that's still waiting?** Pressed straight after a move, before
   the save that comes in 250 ms, it takes the move back and says that the file is loaded, though
   nobody else changed it.
4. **Should Space twice in the grid be harmless?** On a number that's only in an `away` line, the
   first Space removes its row, as NOTES.md says. The second then makes the next character away.
5. **Should a refusal leave the prompt in sight?** After "Thu 11 Mar is locked" for `fri`, the
   message hides what was typed, so typing `tue` gives `fritue`. Ctrl-K there locks the held strip's
   own day, though the list of days has its `›` on Friday.
6. **Should the grid's headings be cut at the other end for dates?** With days named 2027-03-08 and
   so on, and a character named Harbormaster Jones, all seven headings at 80 columns were `202…`.
7. **Should "INT. NIGHT CLUB - DAY 2" be a day strip?** It's blue, as is "… - NEXT DAY", and
   "INT. DAY-CARE - LATE NIGHT" is white. All three follow NOTES.md's rule.
8. **Should the shelf say that it's cut off, as the calendar does?** It showed 3 of its 38 strips,
   with no mark.
9. **Should Ctrl-H delete a letter?** It does nothing, and some terminals send it for Backspace.

### What else was tried
- A board with a 255-byte name or shell characters in its name, behind a dangling link or one that's
  pointed elsewhere, and in a folder that's missing, renamed or replaced. A save kept the file's
  mode, owner and group. One that hit a limit on file size left the old board whole, and said so.
- With vim: resizing during an edit, writing a copy elsewhere, and pasting after it has closed. Also
  a missing $TMPDIR, and a refused line of 1.5 MB followed by Ctrl-C.
- Searches for names with ø, ł, đ, Turkish i's and a final sigma. Wide letters, emoji and unusual
  line separators on the screen, and day names longer than the prompt.
- Long sessions. 12,000 moves on 300 scenes didn't slow down. On 20,000 scenes and 500 characters, a
  move and a key in the grid each took about 10 ms, and each edit kept about 7 MB for undo.

A file that the user may not write is still untried, since this review also ran as root.
