// A strip's customary color, which says whether its scene is inside or outside, by day or at night.
import unicode
import ./words { words_of }

// Returns a number in the terminal's palette of 256.
pub fn of(set: Str) -> u8 {
  heading = set.upper_ascii()
  customary_color(heading.starts_with("EXT"), is_at_night(heading))
}

// A place's name may have either word, so one that stands alone between punctuation counts first.
fn is_at_night(heading: Str) -> Bool {
  parts = unicode.split_where(heading, unicode.is_punctuation_or_symbol)
  phrases = parts.map(part => words_of(part))
  match phrases.last_where(words => words == ["DAY"] or words == ["NIGHT"]) {
    some(time) => time == ["NIGHT"]
    none => phrases.any(words => words.has("NIGHT"))
  }
}

table customary_color(is_exterior: Bool, is_night: Bool) -> u8 {
  false | false => 255  // white
  true  | false => 229  // yellow
  false | true  => 153  // blue
  true  | true  => 151  // green
}
