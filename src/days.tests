test "a set has each of its days once, in week order" {
  set = DaySet.of([:sun, :wed, :mon, :wed])
  expect set.in_week_order() == [:mon, :wed, :sun]
  expect set.size() == 3
  expect set.without(DaySet.of([:wed, :thu])).in_week_order() == [:mon, :sun]
}

expect DaySet.new().size() == 0
expect DaySet.of(Day.all).in_week_order() == Day.all
