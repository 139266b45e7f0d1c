// Why the rival that a draft names is the one that took the customer.
part of week

pub proof fn messages_before_rank(week: Week, rank: Int, customer: Customer) {
  require week.is_in_order(), 0 <= rank < week.campaigns.size

  claim week.messages_before(week.campaigns[rank], customer)
    == inbox(week.campaigns[..rank], week.limit, week.daily, customer).senders.size

  verdict_at_rank(week, rank, customer)
  first_picks_fit(week, rank, customer)
}

// Whether the campaign at this rank has this name, and mails the customer.
pub spec fn Week.is_sender(self, rank: Int, name: Name?, customer: Customer) -> Bool {
  @campaigns.get(rank) is some(found)
    and name == found.name
    and @verdict(found, customer).is_recipient()
}

// Whether it sends the one that's at position `at` among all of the customer's messages.
pub spec fn Week.sends_message(self, rank: Int, name: Name?, customer: Customer, at: Int) -> Bool {
  found = @campaigns.get(rank) else return false
  before = @messages_before(found, customer)
  @is_sender(rank, name, customer) and before <= at < before + found.days.size
}

pub proof fn rival_is_a_sender(week: Week, rank: Int, customer: Customer) {
  require week.is_in_order(), 0 <= rank < week.campaigns.size

  spec draft = week.campaigns[rank]
  spec spare = week.limit - draft.days.size

  require not draft.is_final(), spare >= 0

  claim if week.verdict(draft, customer) is :lost_to(name) {
    any rival in 0..rank { week.sends_message(rival, name, customer, spare) }
  }

  claim if week.verdict(draft, customer) is :clash_with(name) {
    any rival in 0..rank { week.is_sender(rival, name, customer) }
  }

  verdict_at_rank(week, rank, customer)
  if week.verdict(draft, customer) is :lost_to(_) {
    message_has_a_sender(week, rank, customer, spare)
  }

  days.own_days_are_distinct(draft.days)
  days.subset_is_no_larger(DaySet.of(draft.days), draft.usable_days())
  blocker_is_a_sender(week, rank, customer, draft.usable_days(), draft.days.size)
}

proof fn message_has_a_sender(week: Week, count: Int, customer: Customer, at: Int) {
  require week.is_in_order(), 0 <= count <= week.campaigns.size

  spec senders = inbox(week.campaigns[..count], week.limit, week.daily, customer).senders

  require 0 <= at < senders.size

  claim any rank in 0..count { week.sends_message(rank, senders[at], customer, at) }

  if count == 0 { return }
  verdict_at_rank(week, count - 1, customer)
  messages_before_rank(week, count - 1, customer)
  if at < week.messages_before(week.campaigns[count - 1], customer) {
    message_has_a_sender(week, count - 1, customer, at)
  }
}

proof fn blocker_is_a_sender(
  week: Week,
  count: Int,
  customer: Customer,
  usable: DaySet,
  needed: Int,
) {
  require week.is_in_order(), 0 <= count <= week.campaigns.size, needed <= usable.size()

  spec mailings = inbox(week.campaigns[..count], week.limit, week.daily, customer).mailings
  spec name = blocker(usable, needed, mailings, week.daily)
  claim if name is none {
    usable.without(full_days(mailings, week.daily)).size() >= needed
  } else {
    any rank in 0..count { week.is_sender(rank, name, customer) }
  }

  if count == 0 { return }
  blocker_is_a_sender(week, count - 1, customer, usable, needed)
  verdict_at_rank(week, count - 1, customer)
  last = week.campaigns[count - 1]
  if week.verdict(last, customer).is_recipient() {
    prove mailings[..mailings.size - 1]
      == inbox(week.campaigns[..count - 1], week.limit, week.daily, customer).mailings
    prove week.is_sender(count - 1, last.name, customer)
  }
}
