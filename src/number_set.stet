// A set of numbers that's kept in order, so that two with the same members are the same value.

pub type NumberSet { pub readonly numbers: List<Int> = [] }
  claim every i in 0..@numbers.size {
    every j in 0..i { @numbers[j] < @numbers[i] }
  }

pub fn NumberSet.new() -> NumberSet { NumberSet {} }

pub fn NumberSet.count_below(self, number: Int) -> Size {
  @numbers.partition_point(member => member < number)
}

pub fn NumberSet.has(self, number: Int) -> Bool {
  claim result == @numbers.has(number)

  @numbers.get(@count_below(number)) == number
}

pub fn NumberSet.add(edit self, number: Int) {
  claim every other: Int {
    @numbers.has(other) == (other == number or (old @numbers).has(other))
  }

  at = @count_below(number)
  if @numbers.get(at) != number { @numbers.insert(at, number) }
}

pub fn NumberSet.extend(edit self, numbers: [Int]) {
  claim every number: Int {
    @numbers.has(number) == (numbers.has(number) or (old @numbers).has(number))
  }

  for number in numbers { @add(number) }
}

// Returns this set with the number in it, or without.
pub fn NumberSet.marked(self, number: Int, is_member: Bool) -> NumberSet {
  claim every other: Int {
    result.numbers.has(other) == if other == number { is_member } else { @numbers.has(other) }
  }

  var set = NumberSet { numbers: @numbers.filter(member => member != number) }
  if is_member { set.add(number) }
  set
}

// So undoing that gives the very same value.
pub proof fn marks_back(set: NumberSet, number: Int, is_member: Bool) {
  claim set.marked(number, is_member).marked(number, set.has(number)) == set

  back = set.marked(number, is_member).marked(number, set.has(number))
  same_members_sorted(back.numbers, set.numbers, (a, b) => a < b)
}
