# Notes

## Open questions
- **Is the shelf a way around a locked day?** The shelf has no date, so a strip that goes to it or
  comes from it crosses no day. Otherwise one lock would stop anything from being scheduled on one
  side of it. So two deliberate moves, to the shelf and then off it, can take a strip from before a
  locked day to after it. One move never can.
- **May a locked day's strips change order?** They may, since that isn't into, out of or across it.

## What must always hold
1. A day's page count is the exact sum of its strips' eighths.
2. A length that's printed and read back is the same length.
3. A strip never moves into, out of or across a locked day.
4. Every change can be undone, and undoing a move puts every day back in exactly its previous order.
5. Every scene is on exactly one day, or on the shelf.
6. Nobody's work is lost without a word: not a move, not a note, and not what someone else saved.
