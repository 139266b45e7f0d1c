// Lemmas about a State.
part of state

proof fn week_lists_the_table(state: State) {
  require state.has_one_order()

  spec listed = state.week().campaigns
  claim every campaign in listed {
    identical(state.campaigns.row(campaign.name), some(campaign))
  }

  claim every name: Name {
    if state.campaigns.row(name) is some(found) {
      any campaign in listed { identical(campaign, found) }
    }
  }

  claim listed.all_distinct(campaign => campaign.name)
  claim state.week().is_in_order()

  rows = state.campaigns.entries().map(row => row.1)
  prove rows.all_distinct(campaign => campaign.name)
  permutation_has_same_items(listed, rows)
  permutation_distinct(listed, rows, campaign => campaign.name)
}

// Putting or removing one campaign leaves the others in the order that they had.
proof fn others_keep_their_order(was: State, now: State, name: Name) {
  require was.has_one_order(), now.has_one_order()
  require every other: Name {
    other == name or identical(now.campaigns.row(other), was.campaigns.row(other))
  }

  spec before = was.week().campaigns.filter(each => each.name != name)
  spec after = now.week().campaigns.filter(each => each.name != name)
  claim identical(before, after)

  week_lists_the_table(was)
  week_lists_the_table(now)
  same_members_sorted(before, after, (a, b) => a.picks_before(b))
}

proof fn reserved_splits(state: State, name: Name, id: CustomerId) {
  require state.has_one_order()

  spec others = state.week().campaigns.filter(each => each.name != name)
  claim state.week().reserved(id)
    == others.sum(each => each.reserved(id)) + (state.campaigns.row(name)?.reserved(id) else 0)

  week_lists_the_table(state)
  listed = state.week().campaigns
  if listed.find_where(each => each.name == name) is some(at) {
    sum_differs_at(
      listed,
      at,
      each => each.reserved(id),
      each => {
        if each.name != name { each.reserved(id) } else { 0 }
      },
    )
  }
}

proof fn reserved_on_splits(state: State, name: Name, id: CustomerId, day: Day) {
  require state.has_one_order()

  spec others = state.week().campaigns.filter(each => each.name != name)
  claim state.week().reserved_on(id, day)
    == others.sum(each => each.reserved_on(id, day))
      + (state.campaigns.row(name)?.reserved_on(id, day) else 0)

  week_lists_the_table(state)
  listed = state.week().campaigns
  if listed.find_where(each => each.name == name) is some(at) {
    sum_differs_at(
      listed,
      at,
      each => each.reserved_on(id, day),
      each => if each.name != name { each.reserved_on(id, day) } else { 0 },
    )
  }
}

proof fn one_row_changed(was: State, now: State, name: Name) {
  require was.is_valid(), now.terms == was.terms, now.revision == was.revision + 1
  require identical(now.opt_outs, was.opt_outs), now.campaigns.differs_only_at(was.campaigns, name)
  require if now.campaigns.row(name) is some(campaign) {
    campaign.name == name and was.may_put(campaign)
  }

  claim now.has_one_order(), now.has_sound_campaigns(), now.has_room_for_rosters()
  claim now.has_days_for_rosters()

  if was.campaigns.row(name) is some(earlier)
      and earlier.is_final()
      and now.campaigns.row(name) is some(later) {
    move_keeps_the_rest(earlier, later)
  }

  others_keep_their_order(was, now, name)
  prove every id in 0..now.terms.customers { now.week().reserved(id) <= now.terms.limit } by {
    reserved_splits(was, name, id)
    reserved_splits(now, name, id)
  }

  prove was.has_days_for_rosters()
  prove every id in 0..now.terms.customers {
    every day: Day {
      now.known_customer(id).has_opted_out or now.week().reserved_on(id, day) <= now.terms.daily
    }
  } by {
    reserved_on_splits(was, name, id, day)
    reserved_on_splits(now, name, id, day)
  }
}

pub proof fn fixed_lists_fit(state: State, draft: Campaign, finalized: Campaign) {
  require state.is_valid(), state.has_draft(draft)
  require identical(finalized, Campaign { ..draft, roster: finalized.roster })
  require finalized.roster is some(roster)
    and roster.finalized_at == state.revision
    and roster.outcomes.size == state.terms.customers
    and every id, customer in state.everyone() {
      roster.outcomes[id].named(roster.rivals) == state.week().verdict(draft, customer)
    }

  claim state.may_put(finalized)

  week_lists_the_table(state)
  prove state.has_days_for_rosters()
  rank = state.week().campaigns.find_where(each => each.name == draft.name) else return
  prove every id in 0..state.terms.customers {
    every day: Day {
      state.known_customer(id).has_opted_out
        or state.week().reserved_on(id, day) + finalized.reserved_on(id, day) <= state.terms.daily
    }
  } by {
    week.draft_leaves_reserved_days(state.week(), rank, state.known_customer(id), day)
  }

  prove every id in 0..state.terms.customers {
    finalized.roster is some(fixed)
      and fixed.outcomes.get(id) is some(outcome)
      and (outcome is not :unmatched) == finalized.audience.matches(customers.make_up(id))
      and not (outcome.is_recipient() and finalized.holds_out(id))
      and finalized.has_right_days(outcome.named(fixed.rivals))
      and state.week().reserved(id) + finalized.reserved(id) <= state.terms.limit
  } by {
    week.draft_has_right_days(state.week(), draft, state.known_customer(id))
    week.draft_leaves_reserved_room(state.week(), rank, state.known_customer(id))
    draft_gets_all_who_have_room(state, draft, id)
  }
}

pub proof fn finalized_follows_its_roster(
  state: State,
  name: Name,
  found: Campaign,
  id: CustomerId,
) {
  require identical(state.saved_campaign(name), some(found)),
    found.is_final(),
    id < state.terms.customers

  spec is_out = state.known_customer(id).has_opted_out
  claim state.verdict(name, id)
    == if is_out and found.rostered(id) is not :unmatched { :opted_out } else { found.rostered(id) }
  claim every day: Day {
    state.days_for(name, id).has(day) == (not is_out and found.reserves(id, day))
  }
}

pub proof fn move_fits(state: State, mine: Campaign, moved: Campaign, from: Day, to: Day) {
  require state.is_valid(), identical(state.saved_campaign(mine.name), some(mine))
  require moved.is_move_of(mine, from, to), state.is_open_to_all(mine.name, from, to)
  require not state.locked_days(mine.name).has(from)

  claim state.may_put(moved)

  prove state.keeps_locked_days(moved) by { campaign.move_keeps_the_counts(mine, moved, from, to) }
  prove state.has_days_for_rosters()
  prove every id in 0..state.terms.customers {
    every day: Day {
      state.known_customer(id).has_opted_out
        or state.week().reserved_on(id, day)
            - mine.reserved_on(id, day)
            + moved.reserved_on(id, day)
          <= state.terms.daily
    }
  } by {
    customer_moves_along(mine, moved, from, to, id)
    finalized_follows_its_roster(state, mine.name, mine, id)
    prove moved.reserved_on(id, day) <= mine.reserved_on(id, day)
      or (day == to and mine.reserves(id, from))
  }
}

pub proof fn move_is_whole(
  was: State,
  now: State,
  mine: Campaign,
  moved: Campaign,
  from: Day,
  to: Day,
) {
  require was.is_valid(), identical(was.saved_campaign(mine.name), some(mine))
  require now.differs_only_in(was, mine.name), identical(now.saved_campaign(mine.name), some(moved))
  require moved.is_move_of(mine, from, to)

  claim now.has_moved_whole(was, mine.name, from, to)

  prove was.has_sound_campaigns()
  prove every id: CustomerId {
    now.verdict(mine.name, id).differs_only_in_days(was.verdict(mine.name, id))
      and now.days_for(mine.name, id).is_move_of(was.days_for(mine.name, id), from, to)
      and not was.days_for(mine.name, id).has(to)
  } by {
    customer_moves_along(mine, moved, from, to, id)
  }
}

pub proof fn finalizing_keeps_every_message(
  was: State,
  now: State,
  draft: Campaign,
  finalized: Campaign,
) {
  require was.is_valid(), now.is_valid(), now.differs_only_in(was, draft.name), was.has_draft(draft)
  require identical(now.saved_campaign(draft.name), some(finalized)), finalized.is_final()
  require identical(finalized, Campaign { ..draft, roster: finalized.roster })
  require every id: CustomerId { now.verdict(draft.name, id) == was.verdict(draft.name, id) }

  claim now.has_same_messages(was)

  week_lists_the_table(was)
  week_lists_the_table(now)
  others_keep_their_order(was, now, draft.name)
  from = was.week().campaigns.find_where(each => each.name == draft.name) else return
  to = now.week().campaigns.find_where(each => each.name == draft.name) else return
  others_are_the_rest(was.week().campaigns, from, draft.name)
  others_are_the_rest(now.week().campaigns, to, draft.name)
  prove identical(was.week().campaigns[from], draft), identical(now.week().campaigns[to], finalized)
  week.finalized_picks_no_later(was.week(), now.week(), from, to)
  prove every name: Name {
    every id: CustomerId { now.days_for(name, id) == was.days_for(name, id) }
  } by {
    if name != draft.name
        and id < was.terms.customers
        and was.week().campaigns.find_where(each => each.name == name) is some(rank) {
      week.rival_keeps_its_days(was.week(), now.week(), from, to, was.known_customer(id), rank)
    }
  }
}

proof fn others_are_the_rest(listed: [Campaign], at: Int, name: Name) {
  require listed.all_distinct(campaign => campaign.name),
    0 <= at < listed.size,
    listed[at].name == name

  claim identical(listed.filter(each => each.name != name), listed.without(at))
}

// ## Why it's enough to retally the customers that a change affects

spec fn State.is_in_audience(self, name: Name, customer: Customer) -> Bool {
  @campaigns.row(name) is some(found) and found.audience.matches(customer)
}

spec fn is_affected(was: State, now: State, changed: Name, customer: Customer) -> Bool {
  was.is_in_audience(changed, customer) or now.is_in_audience(changed, customer)
}

spec fn is_edit_of(was: State, now: State, changed: Name) -> Bool {
  was.has_one_order()
    and was.has_sound_campaigns()
    and now.has_one_order()
    and now.has_sound_campaigns()
    and now.terms == was.terms
    and identical(now.opt_outs, was.opt_outs)
    and now.campaigns.differs_only_at(was.campaigns, changed)
}

proof fn outsider_is_placed_without(state: State, changed: Name, found: Campaign, id: CustomerId) {
  require state.has_one_order(), state.has_sound_campaigns(), id < state.terms.customers
  require not state.is_in_audience(changed, state.known_customer(id))

  spec customer = state.known_customer(id)
  spec others = state.week().campaigns.filter(each => each.name != changed)
  claim state.verdict(changed, id) is :unmatched
  claim state.week().verdict(found, customer)
    == Week { ..state.week(), campaigns: others }.verdict(found, customer)

  week_lists_the_table(state)

  week.bystander_is_ignored(state.week(), changed, found, customer)
}

proof fn unaffected_stay(was: State, now: State, changed: Name, name: Name, id: CustomerId) {
  require is_edit_of(was, now, changed), id < was.terms.customers
  require not is_affected(was, now, changed, was.known_customer(id))

  claim now.verdict(name, id) == was.verdict(name, id)

  others_keep_their_order(was, now, changed)
  if (was.campaigns.row(name) else now.campaigns.row(name)) is some(found) {
    outsider_is_placed_without(was, changed, found, id)
    outsider_is_placed_without(now, changed, found, id)
  }
}

spec fn shift(was: State, now: State, name: Name, heading: Heading, counted: [Customer]) -> Int {
  now.recount(name, heading, counted) - was.recount(name, heading, counted)
}

proof fn only_the_affected_shift(
  was: State,
  now: State,
  changed: Name,
  name: Name,
  heading: Heading,
  count: Int,
) {
  require is_edit_of(was, now, changed), 0 <= count <= was.terms.customers

  spec first = was.everyone()[..count]
  spec affected = first.filter(customer => is_affected(was, now, changed, customer))
  claim shift(was, now, name, heading, first) == shift(was, now, name, heading, affected)

  if count > 0 {
    id = count - 1
    only_the_affected_shift(was, now, changed, name, heading, id)
    prove was.everyone()[id] == was.known_customer(id),
      now.known_customer(id) == was.known_customer(id)
    if not is_affected(was, now, changed, was.known_customer(id)) {
      unaffected_stay(was, now, changed, name, id)
    }
  }
}

// Whether `taken` were taken out of the tallies as they were placed, and `put` put in as they now
// are.
spec fn is_taken_out_and_put_back(
  was: State,
  now: State,
  taken: [Customer],
  put: [Customer],
) -> Bool {
  every name: Name {
    (now.tallies.row(name) is none) == (now.campaigns.row(name) is none)
      and every heading: Heading {
        now.campaigns.row(name) is none
          or now.saved_count(name, heading)
            == was.saved_count(name, heading)
              - was.recount(name, heading, taken)
              + now.recount(name, heading, put)
      }
  }
}

spec fn has_no_new_locks(was: State, now: State) -> Bool {
  every name: Name {
    now.locks.row(name) is none
      or (now.locks.row(name) == was.locks.row(name)
        and (was.campaigns.row(name) is none or now.campaigns.row(name) is not none))
  }
}

proof fn edit_keeps_locks_sound(was: State, now: State, changed: Name) {
  require was.is_valid(), has_no_new_locks(was, now)
  require now.campaigns.differs_only_at(was.campaigns, changed)
  require if now.campaigns.row(changed) is some(next) { next.name == changed and was.may_put(next) }

  claim now.has_sound_locks()

  prove was.has_sound_locks()
}

proof fn edit_keeps_valid(was: State, now: State, changed: Name, affected: [Customer]) {
  require was.is_valid(), now.terms == was.terms, now.revision == was.revision + 1
  require identical(now.opt_outs, was.opt_outs),
    now.campaigns.differs_only_at(was.campaigns, changed)
  require if now.campaigns.row(changed) is some(next) { next.name == changed and was.may_put(next) }
  require affected == was.everyone().filter(customer => is_affected(was, now, changed, customer))
  require is_taken_out_and_put_back(was, now, affected, affected), has_no_new_locks(was, now)

  claim now.is_valid()

  one_row_changed(was, now, changed)
  edit_keeps_locks_sound(was, now, changed)
  prove every name: Name {
    every heading: Heading {
      now.saved_count(name, heading) == now.recount(name, heading, now.everyone())
    }
  } by {
    only_the_affected_shift(was, now, changed, name, heading, was.terms.customers)
  }
}

proof fn opt_out_keeps_valid(was: State, now: State, id: CustomerId) {
  require was.is_valid(), now.terms == was.terms, now.revision == was.revision + 1
  require identical(now.campaigns, was.campaigns), now.opt_outs.differs_only_at(was.opt_outs, id)
  require now.has_recorded_opt_out(id), identical(now.locks, was.locks)
  require if id < was.terms.customers {
    is_taken_out_and_put_back(was, now, [was.known_customer(id)], [now.known_customer(id)])
  } else {
    identical(now.tallies, was.tallies)
  }

  claim now.is_valid()

  prove was.has_true_tallies()
  prove was.has_days_for_rosters()
  prove every each: CustomerId {
    if was.known_customer(each).has_opted_out { now.known_customer(each).has_opted_out }
  }

  prove now.has_days_for_rosters()
  prove was.has_sound_locks(), now.has_sound_locks()

  if id >= was.terms.customers {
    prove now.everyone() == was.everyone()
    return
  }

  prove now.everyone() == was.everyone().with_item_at(id, now.known_customer(id))
  prove every name: Name {
    every heading: Heading {
      now.saved_count(name, heading) == now.recount(name, heading, now.everyone())
    }
  } by {
    if was.campaigns.row(name) is some(found) {
      count_with(
        was.everyone(),
        id,
        now.known_customer(id),
        customer => was.week().verdict(found, customer).is_under(heading),
      )
    }
  }
}

proof fn lock_keeps_valid(was: State, now: State, name: Name, day: Day) {
  require was.is_valid(), was.may_lock(name, day), now.revision == was.revision + 1
  require identical(now, State {
    ..was,
    locks: now.locks,
    revision: now.revision,
    recorded_since: now.recorded_since,
  })

  require now.locks.differs_only_at(was.locks, name)
  require every each: Day {
    now.locked_days(name).has(each) == (each == day or was.locked_days(name).has(each))
  }

  claim now.is_valid()
  claim every each: Name { now.leaves_alone(was, each) }

  prove was.has_true_tallies(), was.has_days_for_rosters(), was.has_sound_locks()
  prove every id: CustomerId { now.known_customer(id) == was.known_customer(id) }
  prove now.everyone() == was.everyone()
  prove now.has_days_for_rosters(), now.has_true_tallies(), now.has_sound_locks()
}

proof fn edit_is_recorded(was: State, now: State, changed: Name) {
  require was.is_valid(), now.revision == was.revision + 1, now.differs_only_in(was, changed)
  require not identical(now.saved_campaign(changed), was.saved_campaign(changed))
  require now.is_valid()
  require now.saved_campaign(changed) is none or now.last_changed(changed) == now.revision
  require every name: Name {
    if name != changed and now.saved_tally(name) is some(saved) {
      has_shifted = was.saved_tally(name)?.volume() != saved.volume()
      now.last_changed(name) == if has_shifted { now.revision } else { was.last_changed(name) }
    }
  }

  claim now.records_changes_since(was)

  prove now.everyone() == was.everyone()
}

proof fn recount_by_id(state: State, name: Name, heading: Heading, count: Int) {
  require 0 <= count <= state.terms.customers

  claim state.recount(name, heading, state.everyone()[..count])
    == range_list(0, count).count(id => state.verdict(name, id).is_under(heading))

  if count > 0 { recount_by_id(state, name, heading, count - 1) }
}

spec fn count_under(state: State, name: Name, heading: Heading, count: Int) -> Int {
  range_list(0, count).count(id => state.verdict(name, id).is_under(heading))
}

proof fn lists_by_heading(state: State, name: Name, found: Campaign, group: Group, count: Int) {
  require state.is_valid(), identical(state.saved_campaign(name), some(found))

  spec recipients = count_under(state, name, :recipients, count)
  spec opted_out = count_under(state, name, :opted_out, count)
  spec held_out = count_under(state, name, :held_out, count)
  claim state.listed(name, group, 0, count).size == match group {
    :recipients => recipients
    :opted_out => opted_out
    :held_out => held_out
    :lost => count_under(state, name, :matches, count) - recipients - opted_out - held_out
    :mailed_on(day) if not found.backup.is_empty() => count_under(state, name, :sends(day), count)
    :mailed_on(day) => if found.days.has(day) { recipients } else { 0 }
  }

  if count > 0 {
    lists_by_heading(state, name, found, group, count - 1)
    verdict_has_right_days(state, name, found, count - 1)
  }
}

proof fn verdict_has_right_days(state: State, name: Name, found: Campaign, id: Int) {
  require state.is_valid(), identical(state.saved_campaign(name), some(found))

  claim found.has_right_days(state.verdict(name, id))

  if 0 <= id < state.terms.customers and not found.is_final() {
    week.draft_has_right_days(state.week(), found, state.known_customer(id))
  }
}
