# Stripboard

This is a full-screen terminal program for an assistant director who's planning a film shoot. Each
scene is a strip, with its set, its cast and its length in eighths of a page. Strips sit in shooting
days, or on the shelf until they're scheduled. You type a few letters to find a scene, move its
strip with the arrows or send it to a day, and watch each day's page count follow. A day that's
fixed can be locked, and every change can be undone.

## Trying it
Run these commands in the project's folder. They build the program and open a copy of a sample.

    stet build
    cp boards/lighthouse.board tmp/week.board
    tmp/main tmp/week.board

Type `kit` to find the first kitchen scene, and press Enter to pick it up. Then type `wed` and press
Enter again. The screen says "Scene 4 is now on Wed 10 Mar.", and that day's count goes from 1 3/8
pages to 3 6/8. Press Ctrl-Q to quit.

Every change is saved in the file as you work. To start a new board, name a file that doesn't exist,
and press Ctrl-E to write in its days and scenes.

## The keys
| Key | What it does | While a strip is picked up |
|-|-|-|
| letters, digits | Jump to a scene number, set or character | Name a day, or the shelf |
| Enter | Pick up the strip, or on a day's banner, swap that day | Send it to the named day, or put it down |
| ↑ ↓ | Select a row, or another match | Move it past one strip or banner |
| Tab | Go to the next match | Go to the next day that matches |
| ← → | Go to the day before or after | Move it to the day before or after |
| Esc | End the search | Put it down |
| Delete | Shelve the strip | The same |
| Ctrl-K | Lock or unlock the selected day | The same |
| Ctrl-O | Show the Day Out of Days | The same |
| Ctrl-Z, Ctrl-Y | Undo, redo | The same |
| Ctrl-E | Open the board in your VISUAL or EDITOR | The same |
| Ctrl-R | Load the file again, after someone else has saved it | The same |
| Ctrl-Q | Quit | The same |

Page Up, Page Down, Home and End move the cursor further. Those keys, ← → and Delete do nothing
while you're typing a search or a day's name, so press Esc first. What you've typed stays in sight,
with the chosen day, below any message. Tab and ↓ go round from the last match to the first, and ↑
goes back.

## Moves, locks and undo
A strip that's sent to a day, or moved with ← or →, goes last in that day. The arrows never take a
strip onto the shelf or off it.

No strip may go into, out of or across a locked day. The shelf has no date, so a move to it or from
it crosses no day. Two moves, to the shelf and then off it, can therefore take a strip past a lock.

Undo reaches back to when the program was started. Each move is one step, even one press of an
arrow, and so is each swap, lock, away day, edit and load. No lock stops undo or redo.

Undoing a Ctrl-R saves your old board over the one that was loaded, so Ctrl-Z asks first, each time.
`y` goes on, and `n` or Esc leaves everything as it was. Until you answer, no other key does
anything but Ctrl-Q and Ctrl-C, which quit with the loaded board.

## Colors and searches
Strips have their customary colors: white for inside by day, yellow for outside by day, blue for
inside at night and green for outside at night. A `*` marks one that has notes.

A strip is outside if its set begins with EXT. Its time is the last DAY or NIGHT that stands alone
between punctuation, so "INT. NIGHT CLUB - DAY" is by day. With neither, it's at night if the set
has the word NIGHT, as "EXT. PIER - LATE NIGHT, RAIN" does. A word is a run of letters and digits,
whatever touches it. So "INT. NIGHT CLUB - DAY 2" is taken for night, since its DAY isn't alone.

A search for a strip or a day ignores case and accents, and takes ' ‘ and ’ for one another, so
`o'brien` finds O’Brien. Other spellings don't match: `straße` doesn't find STRASSE, nor `coeur`
Cœur.

## Swapping two days
To trade an outside day for an inside one, press Enter on one day's banner. At "Swap with:", type
the other's name, as you would to send a strip there. The shelf isn't offered. The prompt warns of
everyone who would clash on either day afterwards, as in "Away: Mara, Elias."

Enter gives each day the other's strips, in the order that they had and with their notes, and Esc
gives up. A day's name, notes and away days stay with its date, and one of the days may be empty.
The message gives any change in hold days, and the whole swap is one step to undo or redo.

No strip may go into, out of or across a locked day, so a swap is refused if either day is locked,
or any day between them. The message names that day, and nothing changes.

## Who works, waits and is away
A strip clashes if any of its cast is away on its day. That stops nothing, but the strip and its day
get a `!`, and the line for notes says who it is, as in "Away: Mara, Elias." The prompt warns in the
same words before you send a strip there, and a selected banner names everyone who's away that day.

Ctrl-O shows the Day Out of Days, with a row for each cast number and a column for each day.

| Cell | The character |
|-|-|
| `SW`, `W`, `WF` | Starts work, works or finishes. `SWF` is their only day. A `!` means that they're also away |
| `X` | Is away, and not working |
| `H` | Is on hold, between their first day and their last. A day with no strips is a day off, and no hold |

Each row ends with their days of work, their hold days and their strips on the shelf. The arrows
select a cell, and Space makes that character away on that day, or free again. Undo, redo, Ctrl-E,
Ctrl-R and quitting work as on the board, and Esc or Ctrl-O goes back to it. There, a move that
changes the sum of everyone's hold days says so, as in "Hold days: 2 → 3."

To hand the grid out, print it as CSV. That needs no terminal and leaves the board's file alone. If
the board is missing or bad, it exits with 1.

    tmp/main --cast tmp/week.board > tmp/cast.csv

## Naming a day
A day, or the shelf, matches if its name has the letters of each word that you type, in order. The
prompt shows where Enter will send the strip, and ↓ goes through the matches in this order:

1. The one whose whole name is what you typed.
2. Those whose name has your words next to each other, in the order typed. The name where they start
   at the earliest word comes first. Ties go in calendar order, with the shelf last.
3. The others, with the closest first, as when `d15` finds "Day 15 Fri 9 Apr".

A word is a run of letters and digits, and case and accents are ignored. Your last word may be just
the start of one, unless it ends in a digit: `12 ap` is together in "Mon 12 Apr", but `day 2` isn't
in "Day 22".

A bare number can be a shoot day or a date, and the name that has it earlier comes first. With names
as on a call sheet, that's the shoot day: `22` chooses "Day 22 Tue 20 Apr", and ↓ goes on to
"Day 1 Mon 22 Mar". To choose by the date, add the month, as in `22 mar`.

## The board as text
The file and the editor show the same text. That's where you add days, scenes, cast and notes.
An `away` line, anywhere in a day, lists the cast numbers that can't work then.

    # A note above everything else is about the whole board.
    cast 1 Mara
    # Any other is about the character, day or strip above it.

    day Mon 8 Mar
    # Crew call 07:00
    4 | INT. KITCHEN - DAY | 1, 2 | 2 3/8

    locked day Tue 9 Mar
    away 2
    2 | EXT. PIER - DAY | 1 | 7/8

    shelf
    25 | EXT. LIGHTHOUSE - NIGHT | | 1/8

Notes on the whole board and on characters are shown only in the editor. A line of your own that
begins with `;;`, like the help at the top of the file, is a note too, and is saved with `#`.

An edit is refused if it has a line that can't be read, renames or removes a locked day, or takes a
scene into, out of or across one, or a day's name across one. Your text is then kept, and the board
can't change until you press Enter to mend the edit, or Ctrl-D to discard it.

Have your editor save as UTF-8. Otherwise characters such as é and £ come back as �, and an edit
that has a � is refused, with the number of the first such line. Ctrl-D discards that edit, and the
board keeps its own letters. A file that already has a � still opens and saves, and you can leave
the editor without changing it, but any other edit has to take the � out.

## Work that couldn't be saved
While a save fails, the screen says "Not saved:" and why. You can go on working, and the program
keeps trying. That includes a colleague's copy of it that has stalled in the middle of a save.

If the program ends with a board that it can't save, or an edit that's still refused, it prints that
text. It also keeps a copy in a file named `stripboard-….board`, in $TMPDIR or else /tmp. Look there
if your terminal was closed, and do so before a restart, which may empty that folder.

If the terminal is closed while your editor is open, what you had saved in the editor is left beside
those copies, in a file named `tmp-…-draft.board`. That edit isn't in the board's own file.

Ctrl-R first tries any save that's waiting. If your changes still aren't saved, it keeps your board
in such a copy before it loads, and says so. The copy's path is printed again when the program ends,
which doesn't change the exit code. If no copy can be kept, Ctrl-R says why and loads nothing.

## What's proved
`stet prove` shows that these hold for every input. Each proof is about the calls that return, and
assumes the claims of Stet's libraries. The proofs are about the program's state, and none covers
what's drawn from it. The next section says where each of them stops.

**The board**
- Every scene is listed exactly once, on one day or on the shelf.
- Each day's total is the exact sum of its strips' eighths.
- The strips and page counts that the screen is drawn from match the board after every change, undo
  and redo.
- A length that's printed reads back as the same length.

**Moves**
- A move never takes a strip into, out of or across a locked day, and only such a lock refuses one.
- A move puts the strip where it was sent, and leaves every other strip in its place and order. One
  that's refused changes nothing.
- Unless a lock refuses, ↑ and ↓ take the held strip past one strip, or from the end of its day to
  the near end of the next day that way. ← and → make it the last strip of the day before or after.
  No arrow takes it off the calendar, onto the shelf or off the shelf.
- Unless a lock refuses or the strip is already there, Enter makes it the last strip of the chosen
  day.

**Swaps**
- At "Swap with:", Enter gives each of the two days the other's strips, in the order that they had.
  Every other day and the shelf keep theirs. Each strip keeps its notes, and each day keeps its
  name, notes, lock and away days.
- Enter swaps unless no day is chosen, no strip would move, or either day or one between them is
  locked. In those cases it leaves the board as it was, with nothing to undo.

**Edits**
- An edit is accepted only if every locked day is still there, no scene has gone into, out of or
  across one, and no day's name has gone across one. Any edit that reads as a board, keeps to
  that and has no � is accepted.
- That rule knows a day by its name and a scene by its number, and goes by the order of the
  headings, since the program doesn't read dates. So a renamed day or a renumbered scene counts as a
  new one, and can be on either side of a lock.
- Every other change keeps to the same rule, apart from Ctrl-R, undo and redo. Ctrl-R takes the file
  with its own locks, and undo and redo put back a board with the locks that it had.
- An edit that's refused is kept whole while the program runs. No key changes the board then, and
  only Ctrl-D discards it.
- An edit that has a � is refused, unless it's exactly the board's own text.

**Away days**
- Space in the grid moves no strip and changes no lock. Apart from it, undo, redo, Ctrl-E and
  Ctrl-R, no key changes the board from there.
- Ctrl-O shows the grid or leaves it, unless a question or a refused edit is waiting. No strip is
  held, and no search goes on, behind the grid.
- The characters who are found to clash are exactly those of a strip's cast who are away on the day
  in question. For a swap, they're those of either day's strips who are away on the other day.

**Undo**
- Each move, swap, lock, away day, edit and load that changes the board is one step to undo. An edit
  or a load is taken to change nothing if its board would be written as the same text.
- Any run of undo and redo gives exactly the board that there was at that step: its days, locks,
  away days, scenes and notes, and the order of every day and of the shelf.
- No lock stops undo or redo. They go back as far as the first board, and forward to the latest.
- Ctrl-Z undoes one step, unless a refused edit is waiting. If that step is a load, even one that
  was redone, it asks first. No other key brings up that question.
- Only a `y` to that question undoes a load. While it waits, no other key changes the board or what
  can be undone and redone, and only `n` and Esc dismiss it.
- Taking a change back, or making it again, doesn't panic for the first 2^63 changes. That doesn't
  cover showing the result.

**Saving**
- Every change, undo and redo is counted, which is how the program knows that a save is due. A try
  at saving leaves the latest board saved, or sets a warning.
- Ctrl-R loads no board in place of yours if the file is missing or can't be opened.
- Nor does it load one until your changes have been saved, or your board's text has been written to
  a new file.

## What's only tested
`stet test --scripts` tries these on examples and on generated inputs. None of them is proved.

**The screen and the keys**
- The rows, page counts, names, messages, colors and each `!` are drawn correctly. Each row and
  total is read off the screen after runs of moves, swaps, locks, edits, loads, undo and redo.
- The "chosen day" of the proofs is the one that the prompt shows, and a move or a swap starts from
  the row at the cursor.
- An open prompt stays in sight beside any message.
- A search finds the right strips, and offers days in the order above, which is compared with a
  plain model.
- Ctrl-Y redoes, a `y` ends the question about undo, and Ctrl-E doesn't open the editor while that
  question waits.
- The other keys do what the table above says.

**Text and edits**
- Text is read as the board that it describes, and a whole board survives being written and read,
  with its away days.
- Every note is saved below the character, day or strip that it's about, and the help never becomes
  one. A note below an `away` line is about the day.
- The editor opens again with the text of an edit that was refused.
- A letter that's saved as Latin-1 comes back from the editor as a �, and the right line is named.

**Away days**
- Space marks the selected cell, and the characters who clash are named in number order.
- The Day Out of Days, its totals, its CSV and the hold days that a move or a swap announces are
  right. The cells and totals are compared with a plain model, for every way that a character can
  spend five days, and on the screen after runs of moves, swaps, away days, edits, loads, undo and
  redo.

**Saving**
- A save is tried soon after each change, writes that board, and spares someone else's save. That's
  tried with a failing disk, with two programs that save at once, and with one that stops at each
  point of its save.
- You're told of the copy that Ctrl-R makes. Unsaved work is printed and copied at the end, and an
  edit that's cut off is left in its draft.

The built program is also run on boards of 20,000 scenes. That a board's total isn't too large to
count is checked whenever one is read.
