// The changes that the commands in changes.stet are made of.
part of state

pub fn State.opt_out(edit self, id: CustomerId) {
  // **Opting out.** It works for anyone who could be on a list, and changes no other customer.
  claim @known_customer(id).has_opted_out
  claim every other: CustomerId {
    other == id or @known_customer(other) == (old self).known_customer(other)
  }

  claim if (old self).is_valid() { @is_valid_after(old self) }

  customer = @look_up(id)
  if customer.has_opted_out { return }

  spec was = self
  is_on_list = id < @terms.customers
  if is_on_list { @retally(:subtract, [customer]) }
  @opt_outs.insert(id, OptOut {})
  if is_on_list { @retally(:add, [@look_up(id)]) }
  @next_revision()
  proof if was.is_valid() { opt_out_keeps_valid(was, self, id) }
}

// Whether the terms, the opt-outs and all the other campaigns are as they were.
pub spec fn State.differs_only_in(self, was: State, name: Name) -> Bool {
  @terms == was.terms and identical(@opt_outs, was.opt_outs) and every other: Name {
    other == name or identical(@campaigns.row(other), was.campaigns.row(other))
  }
}

// Adds a campaign, or replaces the one that has its name.
pub fn State.put_campaign(edit self, campaign: Campaign) {
  claim if (old self).is_valid() and (old self).may_put(campaign) { @is_valid_after(old self) }

  claim @differs_only_in(old self, campaign.name)
  claim if succeeds { identical(@saved_campaign(campaign.name), some(campaign)) }

  spec was = self
  previous = @campaigns.get(campaign.name)
  if previous == campaign { return }
  if not campaign.has_distinct_days() { fail Refusal.bad_days }
  if previous is none and @campaigns.size() >= max_campaigns { fail Refusal.board_full }
  if campaign.days.size > @terms.limit { fail Refusal.too_many_days }

  previous_audience = previous?.audience else campaign.audience
  affected = @customers_where(customer => {
    previous_audience.matches(customer) or campaign.audience.matches(customer)
  })

  volumes_before = @volumes()
  @retally(:subtract, affected)
  @campaigns.put(campaign.name, campaign)
  if previous is none { @tallies.insert(campaign.name, Tally.new()) }
  prove if was.is_valid() and was.may_put(campaign) { @has_one_order() }
  @retally(:add, affected)
  prove if was.is_valid() and was.may_put(campaign) {
    is_taken_out_and_put_back(was, self, affected, affected)
  }

  @next_revision()
  @record_shifts(volumes_before)
  @changed_at.put(campaign.name, @revision)
  proof if was.is_valid() and was.may_put(campaign) {
    edit_keeps_valid(was, self, campaign.name, affected)
    edit_is_recorded(was, self, campaign.name)
  }
}

pub fn State.remove_campaign(edit self, name: Name) {
  // For a draft, the first two make up `is_valid_after`. Removing a finalized campaign would break
  // just `may_follow`.
  claim if (old self).is_valid() { @is_valid() and @records_changes_since(old self) }
  claim if (old self).saved_campaign(name)?.is_final() != true { @may_follow(old self) }
  claim @differs_only_in(old self, name) and @saved_campaign(name) is none
  claim if (old self).is_valid() and (old self).saved_campaign(name)?.is_final() != true {
    every each: Name { @locked_days(each) == (old self).locked_days(each) }
  }

  spec was = self
  audience = @campaign(name).audience
  affected = @customers_where(customer => audience.matches(customer))
  volumes_before = @volumes()
  @retally(:subtract, affected)
  @campaigns.remove(name)
  @tallies.remove(name)
  @retally(:add, affected)
  prove if was.is_valid() { is_taken_out_and_put_back(was, self, affected, affected) }
  @locks.remove(name)
  @next_revision()
  @record_shifts(volumes_before)
  @changed_at.remove(name)
  proof if was.is_valid() {
    edit_keeps_valid(was, self, name, affected)
    edit_is_recorded(was, self, name)
  }
}

pub fn State.lock(edit self, name: Name, day: Day) {
  claim if (old self).is_valid() and (old self).may_lock(name, day) { @is_valid_after(old self) }

  claim every each: Name {
    every other: Day {
      @locked_days(each).has(other)
        == ((old self).locked_days(each).has(other) or (each == name and other == day))
    }
  }

  claim every each: Name { @last_changed(each) == (old self).last_changed(each) }

  spec was = self
  var locked = @locked_days(name)
  if locked.has(day) { return }
  locked.add(day)
  @locks.put(name, locked)
  @next_revision()
  proof if was.is_valid() and was.may_lock(name, day) { lock_keeps_valid(was, self, name, day) }
}

// Notes who made the change that led to this revision, and what it was.
pub fn State.add_to_history(edit self, line: Str) {
  claim if (old self).is_valid() { @is_valid_after(old self) }

  @history.insert(@revision, line)
  @history.remove(@revision - max_history)
}
