// Lemmas about a Week.
part of week

// The rivals that pick before a campaign are those that are listed before it.
pub proof fn verdict_at_rank(week: Week, rank: Int, customer: Customer) {
  require week.is_in_order(), 0 <= rank < week.campaigns.size

  spec campaign = week.campaigns[rank]
  spec earlier = inbox(week.campaigns[..rank], week.limit, week.daily, customer)
  claim identical(week.earlier_picks(campaign), week.campaigns[..rank])
  claim week.verdict(campaign, customer)
    == verdict_after(earlier, week.limit, week.daily, campaign, customer)

  filter_all(week.campaigns[..rank], rival => rival.picks_before(campaign))
  prove identical(
    week.campaigns.filter(rival => rival.picks_before(campaign)),
    week.campaigns[..rank],
  )
}

// Finalized campaigns pick first and only send what they've reserved, and a draft needs room.
pub proof fn stays_within_limit(week: Week, customer: Customer) {
  require week.is_in_order(), week.reserved(customer.id) <= week.limit

  claim week.messages_to(customer) <= week.limit

  first_picks_fit(week, week.campaigns.size, customer)
}

proof fn first_picks_fit(week: Week, count: Int, customer: Customer) {
  require week.is_in_order(), 0 <= count <= week.campaigns.size

  spec first = week.campaigns[..count]
  spec sent = inbox(first, week.limit, week.daily, customer).senders.size
  claim sent == first.sum(each => if week.verdict(each, customer).is_recipient() {
    each.days.size
  } else {
    0
  })

  claim customer.has_opted_out or sent >= first.sum(each => each.reserved(customer.id))
  claim sent <= first.sum(each => each.reserved(customer.id))
    or (sent <= week.limit and count > 0 and not first[count - 1].is_final())

  if count > 0 {
    first_picks_fit(week, count - 1, customer)
    verdict_at_rank(week, count - 1, customer)
  }
}

// A draft picks after every finalized campaign, so it would still fit if it were finalized.
pub proof fn draft_leaves_reserved_room(week: Week, rank: Int, customer: Customer) {
  require week.is_in_order(), 0 <= rank < week.campaigns.size, not week.campaigns[rank].is_final()

  spec draft = week.campaigns[rank]
  claim if week.verdict(draft, customer).is_recipient() {
    week.reserved(customer.id) + draft.days.size <= week.limit
  }

  first_picks_fit(week, rank, customer)
  verdict_at_rank(week, rank, customer)
}

pub proof fn stays_within_daily_limit(week: Week, customer: Customer, day: Day) {
  require week.is_in_order()
  require customer.has_opted_out or week.reserved_on(customer.id, day) <= week.daily

  claim week.messages_to_on(customer, day) <= week.daily

  first_picks_fit_the_day(week, week.campaigns.size, customer, day)
}

proof fn first_picks_fit_the_day(week: Week, count: Int, customer: Customer, day: Day) {
  require week.is_in_order(), 0 <= count <= week.campaigns.size

  spec first = week.campaigns[..count]
  spec sent = messages_on(inbox(first, week.limit, week.daily, customer).mailings, day)
  spec reserved = first.sum(each => each.reserved_on(customer.id, day))
  claim sent == first.count(each => days_for(each, week.verdict(each, customer)).has(day))
  claim if customer.has_opted_out { sent == 0 } else { sent >= reserved }
  claim sent <= reserved or (sent <= week.daily and count > 0 and not first[count - 1].is_final())

  if count > 0 {
    first_picks_fit_the_day(week, count - 1, customer, day)
    one_pick_fits_the_day(week, count - 1, customer, day)
  }
}

proof fn one_pick_fits_the_day(week: Week, rank: Int, customer: Customer, day: Day) {
  require week.is_in_order(), 0 <= rank < week.campaigns.size

  spec picker = week.campaigns[rank]
  spec before = inbox(week.campaigns[..rank], week.limit, week.daily, customer).mailings
  spec after = inbox(week.campaigns[..rank + 1], week.limit, week.daily, customer).mailings
  spec sent = Int(days_for(picker, week.verdict(picker, customer)).has(day))
  claim messages_on(after, day) == messages_on(before, day) + sent
  claim if customer.has_opted_out {
    sent == 0
  } else if picker.is_final() {
    sent == picker.reserved_on(customer.id, day)
  } else {
    sent == 0 or messages_on(before, day) < week.daily
  }

  verdict_at_rank(week, rank, customer)
  if not picker.is_final() {
    earlier = inbox(week.campaigns[..rank], week.limit, week.daily, customer)
    draft_takes_open_days(week, earlier, picker, customer)
  }
}

proof fn draft_takes_open_days(week: Week, earlier: Inbox, draft: Campaign, customer: Customer) {
  require not draft.is_final()

  spec verdict = verdict_after(earlier, week.limit, week.daily, draft, customer)
  spec full = full_days(earlier.mailings, week.daily)
  claim every day: Day { not (days_for(draft, verdict).has(day) and full.has(day)) }

  if verdict is :recipient {
    days.own_days_are_distinct(draft.days)
    days.subset_is_no_larger(draft.usable_days().without(full), DaySet.of(draft.days))
  }
}

// A draft picks after every finalized campaign, so it only takes a day that they've left open.
pub proof fn draft_leaves_reserved_days(week: Week, rank: Int, customer: Customer, day: Day) {
  require week.is_in_order(), 0 <= rank < week.campaigns.size, not week.campaigns[rank].is_final()

  spec draft = week.campaigns[rank]
  claim if days_for(draft, week.verdict(draft, customer)).has(day) {
    week.reserved_on(customer.id, day) < week.daily
  }

  first_picks_fit_the_day(week, rank, customer, day)
  one_pick_fits_the_day(week, rank, customer, day)
  prove week.campaigns[rank..].sum(each => each.reserved_on(customer.id, day)) == 0
}

// A campaign that a customer doesn't match makes no difference to what the others do about them.
pub proof fn bystander_is_ignored(
  week: Week,
  bystander: Name,
  campaign: Campaign,
  customer: Customer,
) {
  require every each in week.campaigns {
    if each.name == bystander {
      verdict_after(Inbox {}, week.limit, week.daily, each, customer) is :unmatched
    }
  }

  spec without = Week { ..week, campaigns: week.campaigns.filter(each => each.name != bystander) }
  claim week.verdict(campaign, customer) == without.verdict(campaign, customer)

  bystander_sends_nothing(week.campaigns, week.limit, week.daily, bystander, campaign, customer)
}

proof fn bystander_sends_nothing(
  campaigns: [Campaign],
  limit: Limit,
  daily: Limit,
  bystander: Name,
  campaign: Campaign,
  customer: Customer,
) {
  require every each in campaigns {
    if each.name == bystander {
      verdict_after(Inbox {}, limit, daily, each, customer) is :unmatched
    }
  }

  spec others = campaigns.filter(each => each.name != bystander)
  claim inbox(campaigns.filter(rival => rival.picks_before(campaign)), limit, daily, customer)
    == inbox(others.filter(rival => rival.picks_before(campaign)), limit, daily, customer)

  if campaigns.size > 0 {
    bystander_sends_nothing(
      campaigns[..campaigns.size - 1],
      limit,
      daily,
      bystander,
      campaign,
      customer,
    )
  }
}

pub proof fn matches_bound_the_rest(week: Week, campaign: Campaign, counted: [Customer]) {
  claim every heading: Heading {
    0 <= week.recount(campaign, heading, counted) <= week.recount(campaign, :matches, counted)
  }

  if counted.size > 0 {
    matches_bound_the_rest(week, campaign, counted[..counted.size - 1])
  }
}

pub proof fn draft_has_right_days(week: Week, draft: Campaign, customer: Customer) {
  require not draft.is_final()

  claim draft.has_right_days(week.verdict(draft, customer))
}
