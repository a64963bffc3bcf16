// Uses the Day Out of Days on a board of 20,000 scenes over 2,000 days, with 2,000 characters.
import ./driver { wait_for_save }

// Character N works on days N and 2001 - N, and is away on day 1000 if N is below 10.
fn long_board() -> Text {
  var text = "cast 1 Mara\n"
  for day in 1..=2000 {
    text.add("day Day {day}\n")
    if day == 1000 { text.add("away 1, 2, 3, 4, 5, 6, 7, 8, 9\n") }
    for scene in day * 10 - 9..=day * 10 {
      text.add("{scene} | INT. ROOM - DAY | {day}, {2001 - day} | 1\n")
    }
  }

  text + "shelf\n20001 | EXT. QUARRY - DAY | 1 | 1\n"
}

// Twice 1998 + 1996 + … + 2, less the nine who are away.
const hold_days = 1_997_991

fn main() {
  var program = driver.start(long_board(), "")
  program.press("", "Day 1: 10 strips")
  program.press("qry\rday 1000", "→ Day 1000  Away: Mara.")
  program.press("\r", "EXT. QUARRY - DAY !")
  program.press("\r\x1b[C", "Hold days: {hold_days} → {hold_days - 1}.")
  program.press("\x1b[C".repeat(50), "Day 1051: 11 strips")

  program.press("\x0f", "Mara: scene 20001")
  program.press("\x1b[B".repeat(50) + " ", "cast 51 is away on Day 1051.")
  program.press("", "{(hold_days - 2).with_noun("hold day", "hold days")} in all")
  wait_for_save("day Day 1051\naway 51\n")

  // Day 1 has characters 1 and 2000, and the first is away on day 1000.
  program.press("\x0f\x1b[H\rday 1000", "→ Day 1000  Away: Mara.")
  program.press("\r", "Swapped Day 1 and Day 1000. Hold days: {hold_days - 2} → {hold_days - 1}.")
  wait_for_save("day Day 1\n9991 ")
  _ = program.quit()
}
