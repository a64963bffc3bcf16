// The prompts that find a strip, a place to send it or a day to swap with.
part of app

// Jumps to the strip that best matches what has been typed so far.
pub fn App.find(edit self, typed: Str) {
  proved require @grid_cursor is none

  @mode = if typed.is_blank() { :browsing } else { :finding(search.for_strips(@board(), typed)) }
  @cycle_matches(0)
}

// Looks for the day that the held strip is to be sent to.
pub fn App.name_destination(edit self, strip: Id<Scene>, typed: Str) {
  proved require @grid_cursor is none

  @mode = if typed.is_blank() {
    :holding(strip)
  } else {
    :sending(strip, search.for_places(@board(), typed))
  }
}

// Looks for the day whose strips this one is to take.
pub fn App.name_other_day(edit self, day: Id<Day>, typed: Str) {
  proved require @grid_cursor is none

  @mode = :swapping(day, search.for_days(@board(), typed))
}

pub fn App.cycle_matches(edit self, steps: Int) {
  if edit @mode is :sending(_, places) { return places.cycle(steps) }
  if edit @mode is :swapping(_, days) { return days.cycle(steps) }
  :finding(strips) = edit @mode else return
  strips.cycle(steps)
  if strips.chosen() is some(strip) { @select(:strip(strip)) }
}
