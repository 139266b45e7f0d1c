// The week's campaigns in the order in which they get their pick, and the rule that shares a
// customer out among them.
import ./calendar { Calendar }
import ./campaign { Campaign, Roster }
import ./customers { Customer, CustomerId }
import ./days { Day }
import ./names { Name }
import ./outcome { max_campaigns, Outcome, Rank }
import ./terms { Limit }
import ./week { Inbox, Week }

part proofs/lineup

pub type Lineup {
  pub readonly limit: Limit,
  pub readonly daily: Limit,
  pub readonly campaigns: List<Campaign>,
}
  where campaigns.size <= max_campaigns
    and every each in campaigns { each.days.size <= limit and each.has_distinct_days() }
    and finalized_come_first(campaigns)

fn finalized_come_first(campaigns: [Campaign]) -> Bool {
  every later in 0..campaigns.size {
    every earlier in 0..later {
      campaigns[earlier].is_final() or not campaigns[later].is_final()
    }
  }
}

pub fn Lineup.new(limit: Limit, daily: Limit, take campaigns: List<Campaign>) -> Lineup {
  // **The order of picks.** Every campaign is there once, and none comes after one that it should
  // pick before.
  claim result.limit == limit and result.daily == daily
  claim is_permutation(result.campaigns, old campaigns)
  claim every later, campaign in result.campaigns {
    every earlier in 0..later { not campaign.picks_before(result.campaigns[earlier]) }
  }

  campaigns.sort_by(campaign => campaign.pick_order())
  Lineup { limit, daily, campaigns }
}

pub fn Lineup.rank_of(self, name: Name) -> Size? {
  @campaigns.find_where(each => each.name == name)
}

pub spec fn Lineup.week(self) -> Week {
  Week { limit: @limit, daily: @daily, campaigns: @campaigns }
}

// The name for each rank that a campaign's outcomes mention.
pub spec fn Lineup.names_for(self, campaign: Campaign) -> [Name] {
  if campaign.roster is some(roster) { roster.rivals } else { @campaigns.map(each => each.name) }
}

pub fn Lineup.rivals_of(self, rank: Size) -> List<Name> {
  require rank < @campaigns.size

  claim result == @names_for(@campaigns[rank])

  if @campaigns[rank].roster is some(roster) { return roster.rivals }
  @campaigns.map(campaign => campaign.name)
}

// Returns whether the finalized campaigns, by themselves, keep this customer within the limit.
pub fn Lineup.reservations_fit(self, id: CustomerId) -> Bool {
  @campaigns.sum(campaign => campaign.reserved(id)) <= @limit
}

// Returns whether the finalized campaigns, by themselves, leave this customer's day open.
pub fn Lineup.reservations_leave_open(self, id: CustomerId, day: Day) -> Bool {
  claim result == (@week().reserved_on(id, day) < @daily)

  @campaigns.count(campaign => campaign.reserves(id, day)) < @daily
}

// Returns what each campaign does about a customer, by rank.
pub fn Lineup.place(self, customer: Customer) -> List<Outcome> {
  claim result.size == @campaigns.size

  // Each outcome is the one that the plain rules give. promises.stet proves the rest from those.
  claim if @week().is_in_order() {
    every rank, campaign in @campaigns {
      result[rank].named(@names_for(campaign)) == @week().verdict(campaign, customer)
    }
  }

  var outcomes = List<Outcome>(), senders = List<Rank>()  // The sender of each message so far.
  var calendar = Calendar(@daily)
  outcomes.reserve(@campaigns.size)
  for rank, campaign in @campaigns {
    spec inbox = week.inbox(@campaigns[..rank], @limit, @daily, customer)

    // `senders` is that inbox's list of senders, with ranks in place of names.
    invariant inbox.senders.size == senders.size
      and every at, sender in senders { inbox.senders[at] == @campaigns[sender].name }
    invariant @stands_for(calendar, inbox)  // `calendar` sums up its days.
    invariant outcomes.size == rank
    invariant if @week().is_in_order() {
      every at, each in @campaigns[..rank] {
        outcomes[at].named(@names_for(each)) == @week().verdict(each, customer)
      }
    }

    outcome = match campaign.roster {
      some(roster) => recall(roster, customer)
      none => decide(campaign, customer, senders, @limit, calendar)
    }

    proof if not campaign.is_final() {
      decision_agrees(self, campaign, customer, senders, calendar, inbox)
    }

    proof if @week().is_in_order() { week.verdict_at_rank(@week(), rank, customer) }
    spec unbooked = calendar
    if outcome.is_recipient() {
      senders.grow_by(campaign.days.size, Rank(rank))

      // With a higher daily limit, no day can be full while the week has room.
      if @daily < @limit { calendar.book(Rank(rank), campaign.days_for(outcome)) }
    }

    proof calendar_keeps_up(self, rank, customer, outcome, unbooked, calendar)
    outcomes.push(outcome)
  }

  outcomes
}

// An opt-out is the only thing that overrides a roster.
fn recall(roster: Roster, customer: Customer) -> Outcome {
  outcome = roster.outcomes[customer.id]
  if customer.has_opted_out and outcome is not :unmatched { :opted_out } else { outcome }
}

fn decide(
  campaign: Campaign,
  customer: Customer,
  senders: [Rank],
  limit: Limit,
  calendar: Calendar,
) -> Outcome {
  require campaign.days.size <= limit

  if not campaign.audience.matches(customer) { return :unmatched }
  if customer.has_opted_out { return :opted_out }
  if campaign.holds_out(customer.id) { return :held_out }

  // The campaign fits after this many messages, so whoever sends the next one is in its way.
  spare = limit - campaign.days.size
  if senders.size > spare { return :lost_to(senders[spare]) }

  blocker = calendar.blocker(campaign.usable_days(), campaign.days.size)
  if blocker is some(rival) { return :clash_with(rival) }
  if campaign.backup.is_empty() { return :recipient }
  :recipient_on(campaign.days_around(calendar.full))
}

// Records what a campaign now does about each customer. `everyone` is the whole list, in order.
pub fn Lineup.roster_for(self, rank: Size, everyone: [Customer], revision: Int) -> Roster {
  require rank < @campaigns.size

  // **Finalizing.** The roster has just the recipients and exclusions that the draft had.
  claim result.outcomes.size == everyone.size
  claim every id, customer in everyone { result.outcomes[id] == @place(customer)[rank] }
  claim if @week().is_in_order() {
    every id, customer in everyone {
      result.outcomes[id].named(result.rivals) == @week().verdict(@campaigns[rank], customer)
    }
  }

  outcomes = everyone.map(customer => @place(customer)[rank])
  Roster { finalized_at: revision, outcomes, rivals: @rivals_of(rank) }
}
