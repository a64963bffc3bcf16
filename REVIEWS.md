# Reviews

## 2027-01-07, at 78d0324
One bug was found. Everything below was seen in the built program, on a terminal.

### Bug: an edit that isn't saved as UTF-8 loses characters without a word
**Input.** Open this board, and press Ctrl-E with vim as the editor. Type `:set fenc=latin1` and
`:wq`, as an editor that's set to Latin-1 would save it. Windows-1252 does the same.

    cast 2 Zoë
    day Mon
    # Crew call 07:00 at the café, £50

**Right answer.** The names and notes are kept as they were written, or the edit is refused with the
reason, and the board stays as it was. NOTES.md's rules 6 and 10 say that no note is lost without a
word, and that each is still there after a save. The same bytes in the board's own file are refused
at the start, with "it isn't UTF-8 text".

**What it did.** It said "The board is updated.", and saved `cast 2 Zo�` and
`# Crew call 07:00 at the caf�, �50`. Every character outside ASCII became U+FFFD, even on lines
that weren't touched. Ctrl-Z brings back the old text, but only until you quit. A new note that's
saved that way is damaged too, and no copy of it is kept.

### For the owner to decide
These look deliberate, but could hurt someone. The worst is first.
1. **Should quitting keep a copy of unsaved work that Ctrl-R replaced?** Write notes in the editor
   while a colleague saves. The program says "Not saved: someone else has changed the file (^R loads
   it)". Press Ctrl-R and then Ctrl-Q. It exits with 0, and the notes are in no file. Without the
   Ctrl-R they'd be printed and copied. The load's message offers Ctrl-Z, but that saves over the
   colleague's work, and the message doesn't say that your own was never saved.
2. **Should a load say what it removed?** Ctrl-R on a file that was cut short in its first strip,
   at the `2` of `2 3/8`, dropped five scenes and four days, and said only that the file was loaded.
   An edit names the scenes that it removes.
3. **Should a renamed day get past a lock unremarked?** Rename "Mon 8 Mar" to "Fri 12 Mar", above
   locked "Tue 9 Mar". It says "The board is updated.", and Monday's scenes are dated after the
   lock. The two other ways past a lock, by the shelf and by renumbering, work as you settled them.
4. **Should an `away` line keep its own note?** `away 2`, "# Dentist", `away 1` and "# Wedding" are
   saved as `away 1, 2` with both notes below it, so nobody can tell whose reason is whose.
5. **Should a warning that's cut say how many are left out?** With 60 characters away, at 80
   columns, a send's prompt named 18 and a swap's 48, and each ended with "…".
6. **Should `--cast` guard against formulas?** A day named `=x` is printed as it is, and a
   spreadsheet would run it.

### What else was tried
- 1,250 random swaps, sends, locks, away days, undos and redos on 25 boards, against a separate
  model. The swap prompts, the swaps' and sends' messages, the saved files and the CSV all agreed,
  and undoing everything gave back each first board.
- Searches for characters in seven alphabets, with accents typed either way, and day names that
  look alike, such as Day 2, Day 02, Day 2A and "The Shelf Life".
- An editor that's interrupted, is suspended, empties or deletes its file, or returns at once, and a
  terminal that's closed during an edit or with one refused.
- A board reached by a symbolic link, replaced while open, with CR LF or with control characters,
  and `--cast` piped into itself. A save parts a hard link from its twin. A file with only CRs that
  begins with a note is read as one long note.
- Screens from 1×1 up, a note of 1 MB, and 20,000 scenes over 2,000 days, half of them locked.
  There a swap took 50 ms and an edit 230 ms.

A file that the user may not write wasn't tried, since the review ran as root.
