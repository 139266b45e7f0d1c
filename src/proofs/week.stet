// Lemmas about a Week.
part of week

// The rivals that pick before a campaign are those that are listed before it.
pub proof fn verdict_at_rank(week: Week, rank: Int, customer: Customer) {
  require week.is_in_order(), 0 <= rank < week.campaigns.size

  spec campaign = week.campaigns[rank]
  spec earlier = senders(week.campaigns[..rank], week.limit, customer)
  claim week.verdict(campaign, customer) == verdict_after(earlier, week.limit, campaign, customer)

  filter_all(week.campaigns[..rank], rival => rival.picks_before(campaign))
  filter_none(week.campaigns[rank..], rival => rival.picks_before(campaign))
  filter_join(week.campaigns[..rank], week.campaigns[rank..], rival => rival.picks_before(campaign))
  prove identical(
    week.campaigns.filter(rival => rival.picks_before(campaign)),
    week.campaigns[..rank],
  )
}
