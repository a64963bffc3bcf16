test "a night club by day has a day strip" {
  expect of("INT. NIGHT CLUB - DAY") == of("INT. KITCHEN - DAY")
}

test "a strip's color follows its time of day, whatever the place is called" {
  (side, time, color) =
    each(("INT.", "DAY", 255), ("EXT.", "DAY", 229), ("INT.", "NIGHT", 153), ("EXT.", "NIGHT", 151))
  place = each("PIER", "NIGHT CLUB", "DAY ROOM", "ALL-NIGHT DINER", "HOTEL - NIGHT DESK")
  gap = each(" - ", "-", " – ", ". ")
  remark = each("", ".", " (LATER)", " - DAY 3")
  set = "{side} {place}{gap}{time}{remark}"
  expect of(set) == color and of(set.lower_ascii()) == color
}

test "a time of day needn't stand alone" {
  set = each("INT. HALL NIGHT", "INT. HALL - LATE NIGHT", "INT. HALL - NIGHT 2")
  expect of(set) == of("INT. HALL - NIGHT")
}

test "NIGHT is a word whatever punctuation touches it, but not inside another word" {
  (white, blue, green) = (255, 153, 151)
  (set, color) = each(
    ("EXT. PIER - LATE NIGHT, RAIN", green),
    ("EXT. PIER - LATER THAT NIGHT.", green),
    ("EXT. PIER--NIGHT 2", green),
    ("INT. BAR (SAME NIGHT)", blue),
    ("INT. NIGHT CLUB - DAY", white),
    ("INT. NIGHTCLUB - MORNING", white),
    ("INT. KNIGHT'S HALL", white),
    ("EXT. PIER - NIGHT (DAY 3)", green),
    ("INT. NIGHT CLUB - DAY 2", blue),
  )
  expect of(set) == color
}

table SetWord | text: Str {
  day         | "Day"
  night       | "night"
  knight      | "KNIGHT"
  numbered    | "NIGHT2"
  accented    | "ÉNIGHT"
  number      | "2"
}

table SetGap     | text: Str       | is_punctuation: Bool {
  space          | " "             | false
  no_break_space | "\u{a0}"        | false
  comma          | ", "            | true
  dashes         | "--"            | true
  bracket        | " ("            | true
  apostrophe     | "’"             | true
  long_dash      | "\u{a0}—\u{a0}" | true
}

test "a strip's time goes by its set's words, whatever is between them" (
  pieces: [(SetWord, SetGap); 4],
) {
  var set = "INT. ", alone: SetWord? = none, follows_punctuation = true
  for at, (word, gap) in pieces {
    set.add("{word.text}{gap.text}")
    ends_phrase = gap.is_punctuation or at == pieces.size - 1
    if word is :day | :night and follows_punctuation and ends_phrase { alone = word }
    follows_punctuation = gap.is_punctuation
  }

  is_night = if alone is some(time) {
    time is :night
  } else {
    pieces.any(piece => piece.0 is :night)
  }

  expect of(set) == if is_night { 153 } else { 255 }
}
