// Script lengths, which are counted in whole eighths of a page and written as in "2 3/8".

pub type Eighths = Int where 0 <= it

// Writes a length as "2 3/8", "3/8" or "2". A film crew doesn't reduce 4/8 to 1/2.
pub fn text(length: Eighths) -> Text {
  (whole, part) = (length / 8, length % 8)
  if part == 0 { return "{whole}" }
  if whole == 0 { "{part}/8" } else { "{whole} {part}/8" }
}

// Reads what `text` writes. "11/8" is refused, since it's likelier to be "1 1/8" without its space.
pub fn parse(written: Str) -> Eighths? {
  rest = written.bytes.strip_suffix("/8") else return from_parts(written.bytes, 0)
  digit = try rest.last()
  if digit is not '0'..='7' { return none }

  part = Int(digit - '0')
  if rest.size == 1 { return part }
  from_parts(try rest[..rest.size - 1].strip_suffix(" "), part)
}

fn from_parts(whole_digits: [u8], part: Eighths) -> Eighths? {
  whole = try whole_digits.parse_digits(10)
  if whole > (Int.max_value() - part) / 8 { return none }
  whole * 8 + part
}

// A length survives being printed and read back.
pub proof fn length_reads_back(length: Eighths) { claim parse(text(length)) == length }
