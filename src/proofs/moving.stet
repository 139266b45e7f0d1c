// Lemmas about a campaign that has been moved.
part of campaign

pub proof fn move_keeps_the_counts(was: Campaign, now: Campaign, from: Day, to: Day) {
  require now.is_move_of(was, from, to)

  claim now.days.size == was.days.size
  claim now.has_distinct_days() == was.has_distinct_days()
  claim now.usable_days().is_move_of(was.usable_days(), from, to)

  days.own_days_are_distinct(was.days)
  days.own_days_are_distinct(now.days)
  days.move_keeps_the_size(DaySet.of(was.days), DaySet.of(now.days), from, to)
  prove every day: Day {
    now.backup.has(day)
      == ((was.backup.has(day) and day != from) or (was.backup.has(from) and day == to))
  }

  days.move_keeps_the_size(was.usable_days(), now.usable_days(), from, to)
}

// What the roster has for a customer, whether or not they've opted out since.
pub spec fn Campaign.rostered(self, id: CustomerId) -> Verdict {
  roster = @roster else return :unmatched
  (roster.outcomes.get(id) else :unmatched).named(roster.rivals)
}

pub proof fn customer_moves_along(
  was: Campaign,
  now: Campaign,
  from: Day,
  to: Day,
  id: CustomerId,
) {
  require now.is_move_of(was, from, to)

  spec before = week.days_for(was, was.rostered(id))
  spec after = week.days_for(now, now.rostered(id))
  claim now.rostered(id).differs_only_in_days(was.rostered(id))
  claim after.is_move_of(before, from, to)
  claim if was.has_right_days(was.rostered(id)) {
    now.has_right_days(now.rostered(id)) and not before.has(to)
  }

  move_keeps_the_counts(was, now, from, to)
  prove after.is_move_of(before, from, to)
  if was.has_right_days(was.rostered(id)) { days.move_keeps_the_size(before, after, from, to) }
}

pub proof fn move_keeps_the_rest(was: Campaign, now: Campaign) {
  require now.is_one_move_from(was)

  claim identical(was, Campaign { ..now, days: was.days, backup: was.backup, roster: was.roster })
  claim now.is_final(), now.roster?.finalized_at == was.roster?.finalized_at
  claim now.usable_days() != was.usable_days()
  claim every id: CustomerId { now.rostered(id).differs_only_in_days(was.rostered(id)) }
  claim every id: CustomerId { now.reserved(id) == was.reserved(id) }
  claim every size: ListSize {
    if was.has_true_roster(size) { now.has_true_roster(size) }
  }

  from =
    Day.all.first_where(day => Day.all.any(other => now.is_move_of(was, day, other))) else return
  to = Day.all.first_where(day => now.is_move_of(was, from, day)) else return
  move_keeps_the_counts(was, now, from, to)
  prove every id: CustomerId {
    now.rostered(id).differs_only_in_days(was.rostered(id))
      and if was.has_right_days(was.rostered(id)) { now.has_right_days(now.rostered(id)) }
  } by {
    customer_moves_along(was, now, from, to, id)
  }
}
