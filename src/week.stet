// README.md's "Who gets a customer", written for the claims to compare the code with. None of it
// runs. It names rivals where the code ranks them, so it can compare a week before an edit and
// after.
import ./campaign { Campaign }
import ./customers { Customer, CustomerId }
import ./days { Day, DaySet }
import ./names { Name }
import ./outcome { Heading, Outcome, Verdict }
import ./terms { Limit }

part proofs/blame, proofs/finalizing, proofs/week

pub spec data Week { limit: Limit, daily: Limit, campaigns: List<Campaign> }

// Whether the campaigns are in the order of their picks, with no ties.
pub spec fn Week.is_in_order(self) -> Bool {
  every later in 0..@campaigns.size {
    every earlier in 0..later { @campaigns[earlier].picks_before(@campaigns[later]) }
  }
}

// What one of the week's campaigns does about a customer.
pub spec fn Week.verdict(self, campaign: Campaign, customer: Customer) -> Verdict {
  opaque
  rivals = @campaigns.filter(rival => rival.picks_before(campaign))
  verdict_after(inbox(rivals, @limit, @daily, customer), @limit, @daily, campaign, customer)
}

// One campaign's messages to a customer.
pub spec data Mailing { sender: Name, days: DaySet }

// What a customer has been sent so far, in the order of the picks. `senders` has one name for each
// message.
pub spec data Inbox { senders: List<Name> = [], mailings: List<Mailing> = [] }

// What a customer gets from these campaigns, as they pick in turn.
pub spec fn inbox(campaigns: [Campaign], limit: Limit, daily: Limit, customer: Customer) -> Inbox {
  last = campaigns.last() else return Inbox {}
  earlier = inbox(campaigns[..campaigns.size - 1], limit, daily, customer)
  verdict = verdict_after(earlier, limit, daily, last, customer)
  if not verdict.is_recipient() { return earlier }
  Inbox {
    senders: earlier.senders + last.days.map(_ => last.name),
    mailings: earlier.mailings + [Mailing { sender: last.name, days: days_for(last, verdict) }],
  }
}

// The days on which a customer who has this verdict gets the campaign's messages.
pub spec fn days_for(campaign: Campaign, verdict: Verdict) -> DaySet {
  if verdict is :recipient_on(days) { return days }
  if verdict is :recipient { DaySet.of(campaign.days) } else { DaySet.new() }
}

pub spec fn messages_on(mailings: [Mailing], day: Day) -> Int {
  mailings.count(mailing => mailing.days.has(day))
}

pub spec fn full_days(mailings: [Mailing], daily: Limit) -> DaySet {
  opaque

  claim every day: Day { result.has(day) == (messages_on(mailings, day) >= daily) }

  DaySet.of(Day.all.filter(day => messages_on(mailings, day) >= daily))
}

// Whether enough of the days that a campaign may use are still open.
pub spec fn has_days_for(campaign: Campaign, mailings: [Mailing], daily: Limit) -> Bool {
  campaign.usable_days().without(full_days(mailings, daily)).size() >= campaign.days.size
}

// The rival whose messages first left fewer than `needed` of these days open, if any did.
pub spec fn blocker(usable: DaySet, needed: Int, mailings: [Mailing], daily: Limit) -> Name? {
  last = mailings.last() else return none
  if blocker(usable, needed, mailings[..mailings.size - 1], daily) is some(rival) { return rival }
  if usable.without(full_days(mailings, daily)).size() < needed { last.sender } else { none }
}

// What a finalized campaign does about a customer, whatever its rivals do.
pub spec fn fixed_verdict(campaign: Campaign, customer: Customer) -> Verdict {
  roster = campaign.roster else return :unmatched
  fixed = (roster.outcomes.get(customer.id) else :unmatched).named(roster.rivals)
  if customer.has_opted_out and fixed is not :unmatched { :opted_out } else { fixed }
}

// What a campaign does about a customer who already has the messages in `earlier`.
pub spec fn verdict_after(
  earlier: Inbox,
  limit: Limit,
  daily: Limit,
  campaign: Campaign,
  customer: Customer,
) -> Verdict {
  if campaign.is_final() { return fixed_verdict(campaign, customer) }
  if not campaign.audience.matches(customer) { return :unmatched }
  if customer.has_opted_out { return :opted_out }
  if campaign.holds_out(customer.id) { return :held_out }
  if earlier.senders.size + campaign.days.size > limit {
    return :lost_to(earlier.senders.get(limit - campaign.days.size))
  }

  if not has_days_for(campaign, earlier.mailings, daily) {
    return :clash_with(blocker(campaign.usable_days(), campaign.days.size, earlier.mailings, daily))
  }

  if campaign.backup.is_empty() { return :recipient }
  :recipient_on(campaign.days_around(full_days(earlier.mailings, daily)))
}

// How many of these customers a campaign has under a heading.
pub spec fn Week.recount(self, campaign: Campaign, heading: Heading, customers: [Customer]) -> Int {
  customers.count(customer => @verdict(campaign, customer).is_under(heading))
}

// How many messages a customer gets in all.
pub spec fn Week.messages_to(self, customer: Customer) -> Int {
  @campaigns.sum(each => if @verdict(each, customer).is_recipient() { each.days.size } else { 0 })
}

// The rivals that pick before a campaign.
pub spec fn Week.earlier_picks(self, campaign: Campaign) -> [Campaign] {
  @campaigns.filter(rival => rival.picks_before(campaign))
}

// How many messages a customer gets from those.
pub spec fn Week.messages_before(self, campaign: Campaign, customer: Customer) -> Int {
  opaque
  @earlier_picks(campaign)
    .sum(each => if @verdict(each, customer).is_recipient() { each.days.size } else { 0 })
}

// How many of a customer's messages the finalized campaigns have reserved.
pub spec fn Week.reserved(self, id: CustomerId) -> Int { @campaigns.sum(each => each.reserved(id)) }

// How many messages a customer gets on one day.
pub spec fn Week.messages_to_on(self, customer: Customer, day: Day) -> Int {
  @campaigns.count(each => days_for(each, @verdict(each, customer)).has(day))
}

// How many messages the finalized campaigns have reserved on one of a customer's days.
pub spec fn Week.reserved_on(self, id: CustomerId, day: Day) -> Int {
  @campaigns.sum(each => each.reserved_on(id, day))
}

pub spec fn in_pick_order(campaigns: [Campaign]) -> [Campaign] {
  opaque

  claim is_permutation(result, campaigns)
  claim every later, campaign in result {
    every earlier in 0..later { not campaign.picks_before(result[earlier]) }
  }

  last = campaigns.last() else return []
  others = in_pick_order(campaigns[..campaigns.size - 1])
  at = others.find_where(other => last.picks_before(other)) else others.size
  others[..at] + [last] + others[at..]
}
