// Lemmas about a State.
part of state

proof fn week_lists_the_table(state: State) {
  require state.has_one_order()

  spec listed = state.week().campaigns
  claim every campaign in listed {
    identical(state.campaigns.row(campaign.name), some(campaign))
  }

  claim every name: Name {
    if state.campaigns.row(name) is some(found) {
      any campaign in listed { identical(campaign, found) }
    }
  }

  claim listed.all_distinct(campaign => campaign.name)
  claim state.week().is_in_order()

  rows = state.campaigns.entries().map(row => row.1)
  prove rows.all_distinct(campaign => campaign.name)
  permutation_has_same_items(listed, rows)
  permutation_distinct(listed, rows, campaign => campaign.name)
}

// Putting or removing one campaign leaves the others in the order that they had.
proof fn others_keep_their_order(was: State, now: State, name: Name) {
  require was.has_one_order(), now.has_one_order()
  require now.campaigns.differs_only_at(was.campaigns, name)

  spec before = was.week().campaigns.filter(each => each.name != name)
  spec after = now.week().campaigns.filter(each => each.name != name)
  claim identical(before, after)

  week_lists_the_table(was)
  week_lists_the_table(now)
  same_members_sorted(before, after, (a, b) => a.picks_before(b))
}

proof fn reserved_splits(state: State, name: Name, id: CustomerId) {
  require state.has_one_order()

  spec others = state.week().campaigns.filter(each => each.name != name)
  claim state.week().reserved(id)
    == others.sum(each => each.reserved(id)) + (state.campaigns.row(name)?.reserved(id) else 0)

  week_lists_the_table(state)
  listed = state.week().campaigns
  filter_sum(listed, each => each.name != name, each => each.reserved(id))
  if listed.find_where(each => each.name == name) is some(at) {
    sum_differs_at(
      listed,
      at,
      each => each.reserved(id),
      each => {
        if each.name != name { each.reserved(id) } else { 0 }
      },
    )
  }
}

proof fn one_row_changed(was: State, now: State, name: Name) {
  require was.is_valid(), now.terms == was.terms, now.revision == was.revision + 1
  require now.campaigns.differs_only_at(was.campaigns, name)
  require if now.campaigns.row(name) is some(campaign) {
    campaign.name == name and was.may_put(campaign)
  }

  claim now.has_one_order(), now.has_sound_campaigns(), now.has_room_for_rosters()

  prove was.has_one_order() and was.has_sound_campaigns() and was.has_room_for_rosters()
  prove now.has_one_order()

  others_keep_their_order(was, now, name)
  prove every id in 0..now.terms.customers { now.week().reserved(id) <= now.terms.limit } by {
    reserved_splits(was, name, id)
    reserved_splits(now, name, id)
  }
}

pub proof fn fixed_lists_fit(state: State, draft: Campaign, finalized: Campaign) {
  require state.is_valid(), state.has_draft(draft)
  require identical(finalized, Campaign { ..draft, roster: finalized.roster })
  require finalized.roster is some(roster)
    and roster.finalized_at == state.revision
    and roster.outcomes.size == state.terms.customers
    and every id, customer in state.everyone() {
      state.week().may_fix(draft, customer, roster.outcomes[id])
    }

  claim state.may_put(finalized)

  prove state.has_room_for_rosters()
  prove every id in 0..state.terms.customers {
    finalized.roster is some(fixed)
      and fixed.outcomes.get(id) is some(outcome)
      and (outcome is not :unmatched) == finalized.audience.matches(customers.make_up(id))
      and not (outcome is :recipient and finalized.holds_out(id))
      and state.week().reserved(id) + finalized.reserved(id) <= state.terms.limit
  } by {
    prove state.everyone()[id] == state.known_customer(id)
    unfold state.known_customer(id)
    prove state.everyone()[id].id == id
    if finalized.roster is some(kept) {
      prove state.week().may_fix(draft, state.everyone()[id], kept.outcomes[id])
    }
  }
}
