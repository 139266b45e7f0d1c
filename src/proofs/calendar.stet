// Lemmas about a Calendar.
part of calendar

pub proof fn booking_is_recorded(
  was: Calendar,
  now: Calendar,
  sender: Rank,
  booked: DaySet,
  mailings: [Mailing],
  names: [Name],
) {
  require was.is_record_of(mailings, names), now.is_booking_of(was, sender, booked)
  require sender < names.size

  spec all = mailings + [Mailing { sender: names[sender], days: booked }]
  claim now.is_record_of(all, names)

  days.same_days_are_equal(now.full, week.full_days(all, now.daily))
  prove all[..all.size - 1] == mailings
  prove every usable: DaySet {
    every needed in 0..usable.size() + 1 { now.finds_blocker(usable, needed, all, names) }
  } by {
    prove was.finds_blocker(usable, needed, mailings, names)
    days.subset_is_no_larger(usable.without(now.full), usable.without(was.full))
    one_more_filling(was.fillings, Filling { sender, full: now.full }, usable, needed)
  }
}

proof fn one_more_filling(fillings: [Filling], last: Filling, usable: DaySet, needed: Int) {
  spec is_first =
    first_blocker(fillings, usable, needed) is none and usable.without(last.full).size() < needed
  claim first_blocker(fillings + [last], usable, needed)
    == if is_first { some(last.sender) } else { first_blocker(fillings, usable, needed) }
}

pub proof fn blocker_agrees(
  record: Calendar,
  usable: DaySet,
  needed: Size,
  mailings: [Mailing],
  names: [Name],
) {
  require record.is_record_of(mailings, names), needed <= usable.size()

  claim record.full == week.full_days(mailings, record.daily)
  claim (record.blocker(usable, needed) is none) == (usable.without(record.full).size() >= needed)
  claim if record.blocker(usable, needed) is some(rank) {
    week.blocker(usable, needed, mailings, record.daily) == names.get(rank)
  }

  prove record.finds_blocker(usable, needed, mailings, names)
}
