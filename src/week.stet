// README.md's "Who gets a customer", written for the claims to compare the code with. None of it
// runs. It names rivals where the code ranks them, so it can compare a week before an edit and
// after.
import ./campaign { Campaign }
import ./customers { Customer, CustomerId }
import ./names { Name }
import ./outcome { Heading, Outcome, Verdict }
import ./terms { Limit }

part proofs/week

pub spec data Week { limit: Limit, campaigns: List<Campaign> }

// Whether the campaigns are in the order of their picks, with no ties.
pub spec fn Week.is_in_order(self) -> Bool {
  every later in 0..@campaigns.size {
    every earlier in 0..later { @campaigns[earlier].picks_before(@campaigns[later]) }
  }
}

// What one of the week's campaigns does about a customer.
pub spec fn Week.verdict(self, campaign: Campaign, customer: Customer) -> Verdict {
  opaque
  rivals = @campaigns.filter(rival => rival.picks_before(campaign))
  verdict_after(senders(rivals, @limit, customer), @limit, campaign, customer)
}

// The sender of each message that a customer gets from these campaigns, as they pick in turn.
pub spec fn senders(campaigns: [Campaign], limit: Limit, customer: Customer) -> [Name] {
  last = campaigns.last() else return []
  earlier = senders(campaigns[..campaigns.size - 1], limit, customer)
  if verdict_after(earlier, limit, last, customer) is not :recipient { return earlier }
  earlier + last.days.map(_ => last.name)
}

// What a campaign does about a customer who already has a message from each of `earlier`.
pub spec fn verdict_after(
  earlier: [Name],
  limit: Limit,
  campaign: Campaign,
  customer: Customer,
) -> Verdict {
  if campaign.roster is some(roster) {
    fixed = (roster.outcomes.get(customer.id) else :unmatched).named(roster.rivals)
    return if customer.has_opted_out and fixed is not :unmatched { :opted_out } else { fixed }
  }

  if not campaign.audience.matches(customer) { return :unmatched }
  if customer.has_opted_out { return :opted_out }
  if campaign.holds_out(customer.id) { return :held_out }
  if earlier.size + campaign.days.size <= limit { return :recipient }
  :lost_to(earlier.get(limit - campaign.days.size))
}

// How many of these customers a campaign has under a heading.
pub spec fn Week.recount(self, campaign: Campaign, heading: Heading, customers: [Customer]) -> Int {
  customers.count(customer => @verdict(campaign, customer).is_under(heading))
}

// How many messages a customer gets in all.
pub spec fn Week.messages_to(self, customer: Customer) -> Int {
  @campaigns.sum(each => if @verdict(each, customer) is :recipient { each.days.size } else { 0 })
}

// How many of a customer's messages the finalized campaigns have reserved.
pub spec fn Week.reserved(self, id: CustomerId) -> Int { @campaigns.sum(each => each.reserved(id)) }

// Whether a draft can safely keep this outcome for good.
pub spec fn Week.may_fix(self, draft: Campaign, customer: Customer, outcome: Outcome) -> Bool {
  has_room = @reserved(customer.id) + draft.days.size <= @limit
  (outcome is not :unmatched) == draft.audience.matches(customer)
    and if outcome is :recipient { has_room and not draft.holds_out(customer.id) }
}

pub spec fn in_pick_order(campaigns: [Campaign]) -> [Campaign] {
  opaque

  claim is_permutation(result, campaigns)
  claim every later, campaign in result {
    every earlier in 0..later { not campaign.picks_before(result[earlier]) }
  }

  last = campaigns.last() else return []
  others = in_pick_order(campaigns[..campaigns.size - 1])
  at = others.find_where(other => last.picks_before(other)) else others.size
  others[..at] + [last] + others[at..]
}
