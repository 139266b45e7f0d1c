// The days of the week, and sets of them.
import server/store

part proofs/days

pub type Day = mon | tue | wed | thu | fri | sat | sun

// A campaign's own days, in week order.
pub type Days = List<Day>
  where 1 <= it.size <= 7 and every i in 1..it.size { Int(it[i - 1]) < Int(it[i]) }

// It takes one byte, since a finalized campaign may keep one for each customer.
pub type DaySet { bits: u8 = 0 } where bits < 128

pub DaySet is store.Row

pub fn DaySet.new() -> DaySet { DaySet {} }

pub fn DaySet.of(days: [Day]) -> DaySet {
  claim every day: Day { result.has(day) == days.has(day) }
  claim never panics

  var set = DaySet {}
  for day in days { set.add(day) }

  set
}

pub fn DaySet.has(self, day: Day) -> Bool { (@bits & bit(day)) != 0 }

pub fn DaySet.add(edit self, day: Day) {
  claim every each: Day { @has(each) == (each == day or (old self).has(each)) }
  claim @size() == (old self).size() + Int(not (old self).has(day))

  @bits |= bit(day)
}

pub fn DaySet.without(self, other: DaySet) -> DaySet {
  claim every day: Day { result.has(day) == (@has(day) and not other.has(day)) }

  DaySet { bits: @bits & ~other.bits }
}

// The same set, with `to` in place of `from` if it has that.
pub fn DaySet.moved(self, from: Day, to: Day) -> DaySet {
  claim result.is_move_of(self, from, to)

  if @has(from) { DaySet { bits: (@bits & ~bit(from)) | bit(to) } } else { self }
}

pub fn DaySet.is_move_of(self, was: DaySet, from: Day, to: Day) -> Bool {
  Day.all.all(day => @has(day) == ((was.has(day) and day != from) or (was.has(from) and day == to)))
}

pub fn DaySet.size(self) -> Int {
  claim result == Day.all.count(day => @has(day))

  @bits.count_ones()
}

pub fn DaySet.in_week_order(self) -> List<Day> { Day.all.filter(day => @has(day)) }

fn bit(day: Day) -> u8 { u8(1) << Int(day) }
