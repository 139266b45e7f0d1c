// Lemmas about the day lists that are handed out in a week.
part of state

proof fn one_change_keeps_a_shown_list(
  was: State,
  now: State,
  name: Name,
  day: Day,
  id: CustomerId,
) {
  require was.is_valid(), now.is_valid(), now.may_follow(was), now.terms.week == was.terms.week
  require was.shows(name, :mailed_on(day))

  claim now.shows(name, :mailed_on(day))
  claim now.days_for(name, id).has(day)
    == (was.days_for(name, id).has(day) and not now.known_customer(id).has_opted_out)

  earlier = was.saved_campaign(name) else return
  later = now.saved_campaign(name) else return
  if id >= was.terms.customers or not earlier.is_final() { return }
  finalized_follows_its_roster(was, name, earlier, id)
  finalized_follows_its_roster(now, name, later, id)
  from = Day.all.first_where(each => Day.all.any(other => later.is_move_of(earlier, each, other)))
    else return
  to = Day.all.first_where(each => later.is_move_of(earlier, from, each)) else return
  campaign.move_keeps_the_counts(earlier, later, from, to)
  customer_moves_along(earlier, later, from, to, id)
}

// A customer who was handed out is still on that list, unless they've opted out since.
proof fn handed_out_stays(boards: [State], last: Int, name: Name, day: Day, id: CustomerId) {
  require is_one_week(boards), 0 <= last < boards.size, is_handed_out(boards, last, name, day, id)

  claim boards[last].shows(name, :mailed_on(day))
  claim if boards[last].known_customer(id).has_opted_out {
    last > 0
      and is_handed_out(boards, last - 1, name, day, id)
      and boards[last].terms == boards[last - 1].terms
  } else {
    boards[last].days_for(name, id).has(day)
  }

  if last > 0 and is_handed_out(boards, last - 1, name, day, id) {
    handed_out_stays(boards, last - 1, name, day, id)
    one_change_keeps_a_shown_list(boards[last - 1], boards[last], name, day, id)
  }
}

proof fn lists_fit_one_board(state: State, lists: [(Name, Day)], id: CustomerId) {
  require state.is_valid(), lists.all_distinct(list => list)
  require every (name, day) in lists { state.days_for(name, id).has(day) }

  claim lists.size <= state.terms.limit
  claim every day: Day { lists.count(list => list.1 == day) <= state.terms.daily }

  if id >= state.terms.customers { return }
  week_lists_the_table(state)
  senders = state.week().campaigns
  prove every list in lists { is_from(senders, list) }
  nobody_exceeds_the_limit(state, id)
  first_senders_cover(state, lists, id, senders.size)
  prove every day: Day { lists.count(list => list.1 == day) <= state.terms.daily } by {
    nobody_exceeds_the_daily_limit(state, id, day)
    first_senders_cover_the_day(state, lists, id, senders.size, day)
  }
}

spec fn is_from(senders: [Campaign], list: (Name, Day)) -> Bool {
  any sender in senders { sender.name == list.0 }
}

proof fn first_senders_cover(state: State, lists: [(Name, Day)], id: CustomerId, count: Int) {
  require state.is_valid(), id < state.terms.customers, lists.all_distinct(list => list)
  require every (name, day) in lists { state.days_for(name, id).has(day) }
  require 0 <= count <= state.week().campaigns.size

  spec first = state.week().campaigns[..count]
  spec customer = state.known_customer(id)
  claim lists.count(list => is_from(first, list)) <= first.sum(each => {
    if state.week().verdict(each, customer).is_recipient() { each.days.size } else { 0 }
  })

  if count == 0 { return }
  week_lists_the_table(state)
  first_senders_cover(state, lists, id, count - 1)
  sender = first[count - 1]
  one_sender_covers(state, lists, id, sender)
  prove lists.count(list => is_from(first, list))
    <= lists.count(list => is_from(first[..count - 1], list))
      + lists.count(list => list.0 == sender.name)
}

proof fn one_sender_covers(state: State, lists: [(Name, Day)], id: CustomerId, sender: Campaign) {
  require state.is_valid(), id < state.terms.customers, lists.all_distinct(list => list)
  require every (name, day) in lists { state.days_for(name, id).has(day) }
  require identical(state.saved_campaign(sender.name), some(sender))

  spec is_recipient = state.week().verdict(sender, state.known_customer(id)).is_recipient()
  claim lists.count(list => list.0 == sender.name)
    <= if is_recipient { sender.days.size } else { 0 }

  day_lists_share_out_the_recipients(state, sender, id)
  one_list_a_day(lists, sender.name)
  prove every day: Day {
    if lists.has((sender.name, day)) { state.is_listed(sender.name, :mailed_on(day), id) }
  }
}

proof fn first_senders_cover_the_day(
  state: State,
  lists: [(Name, Day)],
  id: CustomerId,
  count: Int,
  day: Day,
) {
  require state.is_valid(), id < state.terms.customers, lists.all_distinct(list => list)
  require every (name, on) in lists { state.days_for(name, id).has(on) }
  require 0 <= count <= state.week().campaigns.size

  spec first = state.week().campaigns[..count]
  spec customer = state.known_customer(id)
  claim lists.count(list => list.1 == day and is_from(first, list))
    <= first.count(each => week.days_for(each, state.week().verdict(each, customer)).has(day))

  if count == 0 { return }
  week_lists_the_table(state)
  first_senders_cover_the_day(state, lists, id, count - 1, day)
  sender = first[count - 1]
  one_list_a_day(lists, sender.name)
  prove lists.count(list => list.1 == day and is_from(first, list))
    <= lists.count(list => list.1 == day and is_from(first[..count - 1], list))
      + lists.count(list => list == (sender.name, day))
}

proof fn one_list_a_day(lists: [(Name, Day)], name: Name) {
  require lists.all_distinct(list => list)

  claim every day: Day {
    lists.count(list => list == (name, day)) == Int(lists.has((name, day)))
  }

  claim lists.count(list => list.0 == name) == Day.all.count(day => lists.has((name, day)))

  if lists.size > 0 { one_list_a_day(lists[..lists.size - 1], name) }
}
