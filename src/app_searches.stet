// The prompts that find a strip, a place to send it or a day to swap with.
part of app

// Jumps to the strip that best matches what has been typed so far.
pub fn App.find(edit self, typed: Str) {
  proved require @grid_cursor is none

  @mode = if typed.is_blank() { :browsing } else { :finding(search.for_strips(@board(), typed)) }
  @select_match()
}

// Looks for the day that the held strip is to be sent to.
pub fn App.name_destination(edit self, strip: Id<Scene>, typed: Str) {
  proved require @grid_cursor is none

  @mode = if typed.is_blank() {
    :holding(strip)
  } else {
    :sending(strip, search.for_places(@board(), typed))
  }
}

pub fn App.start_swap(edit self, day: Id<Day>) {
  proved require @grid_cursor is none

  @name_other_day(day, "")
}

// Looks for the day whose strips this one is to take.
pub fn App.name_other_day(edit self, day: Id<Day>, typed: Str) {
  proved require @grid_cursor is none

  @mode = :swapping(day, search.for_days(@board(), typed))
}

pub fn App.cycle_matches(edit self, steps: Int) {
  match edit @mode {
    :finding(strips) => strips.cycle(steps)
    :sending(_, places) => places.cycle(steps)
    :swapping(_, days) => days.cycle(steps)
    else => {}
  }

  @select_match()
}

// Only a search for a strip moves the cursor. One for a day leaves it on what's being moved.
fn App.select_match(edit self) {
  if @mode is :finding(strips) and strips.chosen() is some(strip) { @select(:strip(strip)) }
}
