// Lemmas about sets of days.
part of days

pub proof fn same_days_are_equal(one: DaySet, other: DaySet) {
  require every day: Day { one.has(day) == other.has(day) }

  claim one == other
}

pub proof fn subset_is_no_larger(part: DaySet, whole: DaySet) {
  require every day: Day {
    if part.has(day) { whole.has(day) }
  }

  claim part.size() <= whole.size()
  claim if part.size() == whole.size() {
    every day: Day { part.has(day) == whole.has(day) }
  }
}

pub proof fn move_keeps_the_size(was: DaySet, now: DaySet, from: Day, to: Day) {
  require now.is_move_of(was, from, to), not was.has(to)

  claim now.size() == was.size()
}

pub proof fn own_days_are_distinct(own: Days) {
  claim DaySet.of(own).size() == own.size

  first_days_are_distinct(own, own.size)
}

proof fn first_days_are_distinct(own: Days, count: Int) {
  require 0 <= count <= own.size

  claim Day.all.count(day => own[..count].has(day)) == count
  claim every at in 0..count { Int(own[at]) <= Int(own[count - 1]) }

  if count > 0 { first_days_are_distinct(own, count - 1) }
}
