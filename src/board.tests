fn scene(number: Str, length: Eighths) -> Scene { Scene { number, set: "INT. HALL", length } }

test "each place lists its strips in order, with their exact total" {
  var board = Board.new()
  monday = board.add_day(Day { name: "Mon" }) else panic("the name is free")
  _ = board.add_day(Day { name: "Tue" })
  _ = board.add_scene(scene("7", 19), :day(monday))
  _ = board.add_scene(scene("3", 1), :shelf)
  _ = board.add_scene(scene("5", 7), :day(monday))

  sections = board.sections()
  expect sections.map(section => "{board.name_of(section.place)} {pages.text(section.total)}")
    == ["Mon 3 2/8", "Tue 0", "Shelf 1/8"]
  expect sections[0].strips.map(strip => board.scenes.at(strip).number) == ["7", "5"]
}

test "a day's name and a scene's number are used once, whatever their case" {
  var board = Board.new()
  expect board.add_day(Day { name: "Mon" }) is not none
  expect board.add_day(Day { name: "MON" }) is none
  expect board.add_scene(scene("12A", 1), :shelf) is not none
  expect board.add_scene(scene("12a", 2), :shelf) is none
  expect board.order.size == 1 and board.find_scene("12a") == board.order[0]
  expect board.find_day("mon") is not none and board.find_day("Tue") is none
}
