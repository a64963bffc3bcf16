// The Day Out of Days: when each character works, waits and is away.
import idmap { Id }
import ./board { Board, Scene, Section }
import ./number_set { NumberSet }

// One character. Days are given by their positions in the calendar.
pub data CastRow {
  number: Int,
  work_days: NumberSet = NumberSet.new(),
  away_days: NumberSet = NumberSet.new(),
  shelved: List<Id<Scene>> = [],
}

// This is made afresh whenever it's needed, so that it can't be out of date. A move needs it too,
// so it holds no cells: making it takes time for each strip, but not for each character on each
// day.
pub type Grid {
  // In number order.
  pub readonly rows: List<CastRow>,
  // The days that have any strips. The others are days off.
  shoot_days: NumberSet,
}

pub fn Grid.of(board: Board, sections: [Section]) -> Grid {
  var rows = Map<Int, CastRow>(), shoot_days = NumberSet.new()
  for number, _ in board.characters { rows[number] = CastRow { number } }
  for position, section in sections {
    if section.place is :day(day) {
      if not section.strips.is_empty() { shoot_days.add(position) }
      for number in board.days.at(day).away.numbers {
        rows.get_or_insert(number, CastRow { number }).away_days.add(position)
      }
    }

    for strip in section.strips {
      for number in board.scenes.at(strip).cast {
        edit row = rows.get_or_insert(number, CastRow { number })
        if section.place is :day(_) {
          row.work_days.add(position)
        } else if row.shelved.last() != strip {
          row.shelved.push(strip)
        }
      }
    }
  }

  Grid { rows: rows.values().sorted_by(row => row.number), shoot_days }
}

pub fn Grid.cell(self, row: CastRow, day: Int) -> Text {
  is_away = row.away_days.has(day)
  if row.work_days.has(day) {
    days = row.work_days.numbers
    return work_code(days.first() == day, days.last() == day) + if is_away { "!" } else { "" }
  }

  if is_away { "X" } else if @would_hold(row, day) { "H" } else { "" }
}

table work_code(is_first: Bool, is_last: Bool) -> Str {
  true  | true  => "SWF"
  true  | false => "SW"
  false | true  => "WF"
  false | false => "W"
}

// True if the character is held on that day, unless they're away.
fn Grid.would_hold(self, row: CastRow, day: Int) -> Bool {
  is_between = 0 < row.work_days.count_below(day) < row.work_days.numbers.size
  is_between and not row.work_days.has(day) and @shoot_days.has(day)
}

// Counts the row's H cells, without visiting each day.
pub fn Grid.hold_days(self, row: CastRow) -> Int {
  first = row.work_days.numbers.first() else return 0
  last = row.work_days.numbers[row.work_days.numbers.size - 1]
  shoot_days = @shoot_days.count_below(last) - @shoot_days.count_below(first) + 1
  excused = row.away_days.numbers.count(day => @would_hold(row, day))
  shoot_days - row.work_days.numbers.size - excused
}

pub fn Grid.all_hold_days(self) -> Int { @rows.sum(row => @hold_days(row)) }

pub const total_titles: [Str; 3] = ["Work", "Hold", "Shelf"]

pub fn Grid.totals(self, row: CastRow) -> [Int; 3] {
  [row.work_days.numbers.size, @hold_days(row), row.shelved.size]
}
