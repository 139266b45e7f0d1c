// The week's campaigns in the order in which they get their pick, and the rule that shares a
// customer out among them.
import ./calendar { Calendar }
import ./campaign { Campaign, Roster }
import ./customers { Customer, CustomerId }
import ./days { Day }
import ./names { Name }
import ./outcome { max_campaigns, Outcome, Rank }
import ./terms { Limit }
import ./week { Inbox, Week }

part proofs/lineup

pub type Lineup {
  pub readonly limit: Limit,
  pub readonly daily: Limit,
  pub readonly campaigns: List<Campaign>,
}
  where campaigns.size <= max_campaigns
    and every each in campaigns { each.days.size <= limit and each.has_distinct_days() }
    and finalized_come_first(campaigns)

fn finalized_come_first(campaigns: [Campaign]) -> Bool {
  every later in 0..campaigns.size {
    every earlier in 0..later {
      campaigns[earlier].is_final() or not campaigns[later].is_final()
    }
  }
}

pub fn Lineup.new(limit: Limit, daily: Limit, take campaigns: List<Campaign>) -> Lineup {
  // **The order of picks.** Every campaign is there once, and none comes after one that it should
  // pick before.
  claim result.limit == limit and result.daily == daily
  claim is_permutation(result.campaigns, old campaigns)
  claim every later, campaign in result.campaigns {
    every earlier in 0..later { not campaign.picks_before(result.campaigns[earlier]) }
  }

  campaigns.sort_by(campaign => campaign.pick_order())
  Lineup { limit, daily, campaigns }
}

pub fn Lineup.rank_of(self, name: Name) -> Size? {
  @campaigns.find_where(each => each.name == name)
}

pub spec fn Lineup.week(self) -> Week {
  Week { limit: @limit, daily: @daily, campaigns: @campaigns }
}

// The name for each rank that a campaign's outcomes mention.
pub spec fn Lineup.names_for(self, campaign: Campaign) -> [Name] {
  if campaign.roster is some(roster) { roster.rivals } else { @campaigns.map(each => each.name) }
}

pub fn Lineup.rivals_of(self, rank: Size) -> List<Name> {
  require rank < @campaigns.size

  claim result == @names_for(@campaigns[rank])

  if @campaigns[rank].roster is some(roster) { return roster.rivals }
  @campaigns.map(campaign => campaign.name)
}

// Returns whether the finalized campaigns, by themselves, keep this customer within the limit.
pub fn Lineup.reservations_fit(self, id: CustomerId) -> Bool {
  @campaigns.sum(campaign => campaign.reserved(id)) <= @limit
}

// Returns whether the finalized campaigns, by themselves, leave this customer's day open.
pub fn Lineup.reservations_leave_open(self, id: CustomerId, day: Day) -> Bool {
  claim result == (@week().reserved_on(id, day) < @daily)

  @campaigns.count(campaign => campaign.reserves(id, day)) < @daily
}

// How many messages the first `count` campaigns send to a customer who has these outcomes.
pub spec fn messages(campaigns: [Campaign], outcomes: [Outcome], count: Int) -> Int {
  range_list(0, count).sum(rank => {
    if outcomes.get(rank) is some(outcome) and outcome.is_recipient() {
      campaigns.get(rank)?.days.size else 0
    } else {
      0
    }
  })
}

// Whether a draft may mail this customer, if they have room.
pub spec fn is_eligible(campaign: Campaign, customer: Customer) -> Bool {
  campaign.audience.matches(customer)
    and not customer.has_opted_out
    and not campaign.holds_out(customer.id)
}

// Whether a draft may give this outcome to a customer who has been `sent` so many messages already.
pub spec fn Lineup.is_right_for_draft(
  self,
  rank: Int,
  customer: Customer,
  outcome: Outcome,
  sent: Int,
) -> Bool {
  opaque
  campaign = @campaigns.get(rank) else return false
  matches = campaign.audience.matches(customer)
  has_room = sent + campaign.days.size <= @limit
  earlier = week.inbox(@campaigns[..rank], @limit, @daily, customer)
  has_days = week.has_days_for(campaign, earlier.mailings, @daily)
  match outcome {
    :unmatched => not matches
    :opted_out => matches and customer.has_opted_out
    :held_out => matches and not customer.has_opted_out and campaign.holds_out(customer.id)
    :recipient | :recipient_on(_) => is_eligible(campaign, customer) and has_room and has_days
    :lost_to(_) => is_eligible(campaign, customer) and not has_room
    :clash_with(_) => is_eligible(campaign, customer) and has_room and not has_days
  }
}

// Returns what each campaign does about a customer, by rank.
pub fn Lineup.place(self, customer: Customer) -> List<Outcome> {
  claim result.size == @campaigns.size

  // **The limit.** No customer gets more messages than the limit, provided that the finalized
  // campaigns fit. They do in every valid State.
  claim if @reservations_fit(customer.id) { messages(@campaigns, result, result.size) <= @limit }

  // **Opting out.** Nobody who has opted out is a recipient.
  claim if customer.has_opted_out {
    every outcome in result { not outcome.is_recipient() }
  }

  // **Finalizing.** Whatever the other campaigns are, a finalized one has the recipients on its
  // roster who haven't opted out since, and no others.
  claim every rank, campaign in @campaigns {
    if campaign.roster is some(roster) {
      result[rank].is_recipient()
        == (roster.outcomes.get(customer.id) is some(fixed)
          and fixed.is_recipient()
          and not customer.has_opted_out)
    }
  }

  // **Finalizing.** A draft only has recipients who'd still fit if it were finalized.
  claim every rank, campaign in @campaigns {
    if not campaign.is_final() and result[rank].is_recipient() {
      @campaigns.sum(each => each.reserved(customer.id)) + campaign.days.size <= @limit
    }
  }

  // **Drafts.** A draft accounts for just the customers who match it. Its comparison group doesn't
  // depend on its rivals, and it gets every eligible customer who has room when its turn comes.
  claim every rank, campaign in @campaigns {
    if not campaign.is_final() {
      @is_right_for_draft(rank, customer, result[rank], messages(@campaigns, result, rank))
    }
  }

  // **Blame.** The rival that a draft loses a customer to picked earlier, and does mail them.
  claim every rank, campaign in @campaigns {
    if not campaign.is_final() and result[rank].rival() is some(rival) {
      rival < rank and result[rival].is_recipient()
    }
  }

  // **Blame.** The draft still fitted before that rival's messages, and no longer did after them.
  claim every rank, campaign in @campaigns {
    if not campaign.is_final() and result[rank] is :lost_to(rival) {
      spec spare = @limit - campaign.days.size
      messages(@campaigns, result, rival) <= spare < messages(@campaigns, result, rival + 1)
    }
  }

  // Each outcome is the one that the plain rules give.
  claim if @week().is_in_order() {
    every rank, campaign in @campaigns {
      result[rank].named(@names_for(campaign)) == @week().verdict(campaign, customer)
    }
  }

  var outcomes = List<Outcome>(), senders = List<Rank>()  // The sender of each message so far.
  var calendar = Calendar(@daily)
  outcomes.reserve(@campaigns.size)
  proof calendar_starts_empty(self)
  for rank, campaign in @campaigns {
    invariant outcomes.size == rank
    invariant senders.size == messages(@campaigns, outcomes, rank)
    invariant senders.size <= @limit
      or senders.size <= @campaigns[..rank].sum(each => each.reserved(customer.id))
    invariant if rank < @campaigns.size and @campaigns[rank].is_final() {
      senders.size <= @campaigns[..rank].sum(each => each.reserved(customer.id))
    }

    invariant every sender in senders { sender < rank and outcomes[sender].is_recipient() }
    invariant every rival: Rank {
      if calendar.blames(rival) { rival < rank and outcomes[rival].is_recipient() }
    }

    invariant every at, each in @campaigns[..rank] {
      if not each.is_final() and outcomes[at].rival() is some(rival) {
        rival < at and outcomes[rival].is_recipient()
      }
    }

    invariant every at, sender in senders {
      messages(@campaigns, outcomes, sender) <= at < messages(@campaigns, outcomes, sender + 1)
    }

    invariant every at, each in @campaigns[..rank] {
      if not each.is_final() and outcomes[at] is :lost_to(rival) {
        spec spare = @limit - each.days.size
        messages(@campaigns, outcomes, rival) <= spare < messages(@campaigns, outcomes, rival + 1)
      }
    }

    invariant every at, each in @campaigns[..rank] {
      if not each.is_final() {
        @is_right_for_draft(at, customer, outcomes[at], messages(@campaigns, outcomes, at))
      }
    }

    spec inbox = week.inbox(@campaigns[..rank], @limit, @daily, customer)
    spec names = inbox.senders

    invariant @stands_for(calendar, inbox)
    invariant names.size == senders.size
    invariant every at, sender in senders { names[at] == @campaigns[sender].name }
    invariant if @week().is_in_order() {
      every at, each in @campaigns[..rank] {
        outcomes[at].named(@names_for(each)) == @week().verdict(each, customer)
      }
    }

    outcome = match campaign.roster {
      some(roster) => recall(roster, customer)
      none => decide(campaign, customer, senders, @limit, calendar)
    }

    proof if not campaign.is_final() {
      decision_agrees(self, campaign, customer, senders, calendar, inbox)
    }

    prove outcome.named(@names_for(campaign))
      == week.verdict_after(inbox, @limit, @daily, campaign, customer)
    prove campaign.is_final() or @is_right_for_draft(rank, customer, outcome, senders.size)
    proof if @week().is_in_order() { week.verdict_at_rank(@week(), rank, customer) }
    spec unbooked = calendar
    if outcome.is_recipient() {
      senders.grow_by(campaign.days.size, Rank(rank))

      // With a higher daily limit, no day can be full while the week has room.
      if @daily < @limit { calendar.book(Rank(rank), campaign.days_for(outcome)) }
    }

    proof calendar_keeps_up(self, rank, customer, outcome, unbooked, calendar)
    outcomes.push(outcome)
  }

  outcomes
}

// An opt-out is the only thing that overrides a roster.
fn recall(roster: Roster, customer: Customer) -> Outcome {
  outcome = roster.outcomes[customer.id]
  if customer.has_opted_out and outcome is not :unmatched { :opted_out } else { outcome }
}

fn decide(
  campaign: Campaign,
  customer: Customer,
  senders: [Rank],
  limit: Limit,
  calendar: Calendar,
) -> Outcome {
  require campaign.days.size <= limit

  claim if result.is_recipient() { senders.size + campaign.days.size <= limit }
  claim if result is :lost_to(rival) { senders.get(limit - campaign.days.size) == rival }
  claim if result is :clash_with(rival) { calendar.blames(rival) }

  if not campaign.audience.matches(customer) { return :unmatched }
  if customer.has_opted_out { return :opted_out }
  if campaign.holds_out(customer.id) { return :held_out }

  // The campaign fits after this many messages, so whoever sends the next one is in its way.
  spare = limit - campaign.days.size
  if senders.size > spare { return :lost_to(senders[spare]) }

  blocker = calendar.blocker(campaign.usable_days(), campaign.days.size)
  if blocker is some(rival) { return :clash_with(rival) }
  if campaign.backup.is_empty() { return :recipient }
  :recipient_on(campaign.days_around(calendar.full))
}

// Records what a campaign now does about each customer. `everyone` is the whole list, in order.
pub fn Lineup.roster_for(self, rank: Size, everyone: [Customer], revision: Int) -> Roster {
  require rank < @campaigns.size

  // **Finalizing.** The roster has just the recipients and exclusions that the draft had.
  claim result.outcomes.size == everyone.size
  claim every id, customer in everyone { result.outcomes[id] == @place(customer)[rank] }
  claim if not @campaigns[rank].is_final() {
    every id, customer in everyone {
      @week().may_fix(@campaigns[rank], customer, result.outcomes[id])
    }
  }

  claim if @week().is_in_order() {
    every id, customer in everyone {
      result.outcomes[id].named(result.rivals) == @week().verdict(@campaigns[rank], customer)
    }
  }

  outcomes = everyone.map(customer => @place(customer)[rank])
  Roster { finalized_at: revision, outcomes, rivals: @rivals_of(rank) }
}
