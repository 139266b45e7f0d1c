// The week's campaigns in the order in which they get their pick, and the rule that shares a
// customer out among them.
import ./campaign { Campaign }
import ./customers { Customer }
import ./outcome { max_campaigns, Outcome, Rank }
import ./terms { Limit }

pub type Lineup { pub readonly limit: Limit, pub readonly campaigns: List<Campaign> }
  where campaigns.size <= max_campaigns and every each in campaigns { each.days.size <= limit }

pub fn Lineup.new(limit: Limit, take campaigns: List<Campaign>) -> Lineup {
  campaigns.sort_by(campaign => campaign.pick_order())
  Lineup { limit, campaigns }
}

// How many messages the first `count` campaigns send to a customer who has these outcomes.
pub spec fn messages(campaigns: [Campaign], outcomes: [Outcome], count: Int) -> Int {
  range_list(0, count).sum(rank => {
    if outcomes.get(rank) is some(:recipient) { campaigns.get(rank)?.days.size else 0 } else { 0 }
  })
}

// Returns what each campaign does about a customer, by rank.
pub fn Lineup.place(self, customer: Customer) -> List<Outcome> {
  claim result.size == @campaigns.size

  // **The limit.** No customer gets more messages than the limit.
  claim messages(@campaigns, result, result.size) <= @limit

  // **Opting out.** Nobody who has opted out is a recipient.
  claim if customer.has_opted_out { not result.has(:recipient) }

  var outcomes = List<Outcome>(), senders = List<Rank>()  // The sender of each message so far.
  outcomes.reserve(@campaigns.size)
  for rank, campaign in @campaigns {
    invariant outcomes.size == rank
    invariant senders.size == messages(@campaigns, outcomes, rank) and senders.size <= @limit

    outcome = decide(campaign, customer, senders, @limit)
    if outcome is :recipient { senders.grow_by(campaign.days.size, Rank(rank)) }
    outcomes.push(outcome)
  }

  outcomes
}

fn decide(campaign: Campaign, customer: Customer, senders: [Rank], limit: Limit) -> Outcome {
  require campaign.days.size <= limit

  if not campaign.audience.matches(customer) { return :unmatched }
  if customer.has_opted_out { return :opted_out }
  if campaign.holds_out(customer.id) { return :held_out }

  // The campaign fits after this many messages, so whoever sends the next one is in its way.
  spare = limit - campaign.days.size
  if senders.size > spare { :lost_to(senders[spare]) } else { :recipient }
}
