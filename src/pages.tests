test "lengths are written as a film crew writes them" {
  (length, written) =
    each((0, "0"), (3, "3/8"), (4, "4/8"), (8, "1"), (19, "2 3/8"), (87, "10 7/8"))
  expect text(length) == written and parse(written) == length
}

test "a zero part is read" { expect parse("2 0/8") == 16 and parse("0 3/8") == 3 }

test "anything but pages and eighths is refused" {
  written =
    each("", "/8", "8/8", "11/8", "1 9/8", "1/2", "2.5", "-1", "+1", " 3/8", "1 2 3/8", "é/8")
  expect parse(written) is none
}

test "the largest length is read, and the next isn't" {
  expect parse("1152921504606846975 7/8") == Int.max_value()
  expect parse("1152921504606846976") is none
}
