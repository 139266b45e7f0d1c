// README.md's "Who gets a customer", written for the claims to compare the code with. None of it
// runs. It names rivals where the code ranks them, so it can compare a week before an edit and
// after.
import ./campaign { Campaign }
import ./customers { Customer }
import ./names { Name }
import ./outcome { Verdict }
import ./terms { Limit }

part proofs/week

pub spec data Week { limit: Limit, campaigns: List<Campaign> }

// Whether the campaigns are in the order of their picks, with no ties.
pub spec fn Week.is_in_order(self) -> Bool {
  every later in 0..@campaigns.size {
    every earlier in 0..later { @campaigns[earlier].picks_before(@campaigns[later]) }
  }
}

// What one of the week's campaigns does about a customer.
pub spec fn Week.verdict(self, campaign: Campaign, customer: Customer) -> Verdict {
  opaque
  rivals = @campaigns.filter(rival => rival.picks_before(campaign))
  verdict_after(senders(rivals, @limit, customer), @limit, campaign, customer)
}

// The sender of each message that a customer gets from these campaigns, as they pick in turn.
pub spec fn senders(campaigns: [Campaign], limit: Limit, customer: Customer) -> [Name] {
  last = campaigns.last() else return []
  earlier = senders(campaigns[..campaigns.size - 1], limit, customer)
  if verdict_after(earlier, limit, last, customer) is not :recipient { return earlier }
  earlier + last.days.map(_ => last.name)
}

// What a campaign does about a customer who already has a message from each of `earlier`.
pub spec fn verdict_after(
  earlier: [Name],
  limit: Limit,
  campaign: Campaign,
  customer: Customer,
) -> Verdict {
  if campaign.roster is some(roster) {
    fixed = (roster.outcomes.get(customer.id) else :unmatched).named(roster.rivals)
    return if customer.has_opted_out and fixed is not :unmatched { :opted_out } else { fixed }
  }

  if not campaign.audience.matches(customer) { return :unmatched }
  if customer.has_opted_out { return :opted_out }
  if campaign.holds_out(customer.id) { return :held_out }
  if earlier.size + campaign.days.size <= limit { return :recipient }
  :lost_to(earlier.get(limit - campaign.days.size))
}
