// Moving a strip with the arrows, and shelving it.
import ../keyboard { delete, down, enter, escape, left, lock, right, up }
import ./rig { kitchen_screen, week_screen }

test "a strip that's picked up moves with the arrows, and the totals follow it" {
  var screen = week_screen()
  shown = screen.press(enter + down + down)
  expect screen.outline() == "Mon: 12; Tue: 1 2; Wed!: 3; Thu:; Shelf: 21"
  expect shown.contains("↕ 1 ") and shown.contains("7/8 pg │  Mon") and shown.contains("3 3/8 pg │")

  expect screen.press(left + enter + up).contains("› 12 ")
  expect screen.outline() == "Mon: 12 1; Tue: 2; Wed!: 3; Thu:; Shelf: 21"
}

test "a locked day stops a strip until it's unlocked" {
  var screen = week_screen()
  expect screen.press(enter + right + right).contains("Wed is locked: no strip moves")
  expect screen.press(escape + right + lock).contains("Wed is unlocked.")
  _ = screen.press(up + enter + right + right)
  expect screen.outline() == "Mon: 12; Tue: 2; Wed: 3; Thu: 1; Shelf: 21"
}

test "Delete shelves a strip, unless its day is locked" {
  var screen = week_screen()
  expect screen.press(right + right + down + delete).contains("Wed is locked: no strip moves")
  expect screen.press(up + up + delete).contains("Scene 2 is now on Shelf.")
  expect screen.outline() == "Mon: 1 12; Tue:; Wed!: 3; Thu:; Shelf: 21 2"
}

test "Ctrl-K ends a search, and Delete puts down the strip that it shelves" {
  var screen = kitchen_screen()
  shown = screen.press("night" + lock)
  expect shown.lines().has("Tue is locked.") and not shown.contains("Find:")
  expect screen.press(down).contains("› ━━ Thu")

  expect screen.press("1" + enter + delete).lines().has("Scene 1 is now on Shelf.")
  expect screen.press(up).contains("› 4 ")
  expect screen.outline() == "Mon: 2; Tue!: 3; Thu:; Shelf: 4 1"
}
