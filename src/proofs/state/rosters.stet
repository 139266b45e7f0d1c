// Lemmas about finalizing a saved campaign, and about moving one.
part of state

pub proof fn finalized_follows_its_roster(
  state: State,
  name: Name,
  found: Campaign,
  id: CustomerId,
) {
  require identical(state.saved_campaign(name), some(found)),
    found.is_final(),
    id < state.terms.customers

  spec is_out = state.known_customer(id).has_opted_out
  claim state.verdict(name, id)
    == if is_out and found.rostered(id) is not :unmatched { :opted_out } else { found.rostered(id) }
  claim every day: Day {
    state.days_for(name, id).has(day) == (not is_out and found.reserves(id, day))
  }
}

pub proof fn fixed_lists_fit(state: State, draft: Campaign, finalized: Campaign) {
  require state.is_valid(), state.has_draft(draft)
  require identical(finalized, Campaign { ..draft, roster: finalized.roster })
  require finalized.roster is some(roster)
    and roster.finalized_at == state.revision
    and roster.outcomes.size == state.terms.customers
    and every id, customer in state.everyone() {
      roster.outcomes[id].named(roster.rivals) == state.week().verdict(draft, customer)
    }

  claim state.may_put(finalized)

  week_lists_the_table(state)
  prove state.has_days_for_rosters()
  rank = state.week().campaigns.find_where(each => each.name == draft.name) else return
  prove every id in 0..state.terms.customers {
    every day: Day {
      state.known_customer(id).has_opted_out
        or state.week().reserved_on(id, day) + finalized.reserved_on(id, day) <= state.terms.daily
    }
  } by {
    week.draft_leaves_reserved_days(state.week(), rank, state.known_customer(id), day)
  }

  prove every id in 0..state.terms.customers {
    finalized.roster is some(fixed)
      and fixed.outcomes.get(id) is some(outcome)
      and (outcome is not :unmatched) == finalized.audience.matches(customers.make_up(id))
      and not (outcome.is_recipient() and finalized.holds_out(id))
      and finalized.has_right_days(outcome.named(fixed.rivals))
      and state.week().reserved(id) + finalized.reserved(id) <= state.terms.limit
  } by {
    week.draft_has_right_days(state.week(), draft, state.known_customer(id))
    week.draft_leaves_reserved_room(state.week(), rank, state.known_customer(id))
    draft_gets_all_who_have_room(state, draft, id)
  }
}

pub proof fn finalizing_keeps_every_message(
  was: State,
  now: State,
  draft: Campaign,
  finalized: Campaign,
) {
  require was.is_valid(), now.is_valid(), now.differs_only_in(was, draft.name), was.has_draft(draft)
  require identical(now.saved_campaign(draft.name), some(finalized)), finalized.is_final()
  require identical(finalized, Campaign { ..draft, roster: finalized.roster })
  require every id: CustomerId { now.verdict(draft.name, id) == was.verdict(draft.name, id) }

  claim now.has_same_messages(was)

  week_lists_the_table(was)
  week_lists_the_table(now)
  others_keep_their_order(was, now, draft.name)
  from = was.week().campaigns.find_where(each => each.name == draft.name) else return
  to = now.week().campaigns.find_where(each => each.name == draft.name) else return
  others_are_the_rest(was.week().campaigns, from, draft.name)
  others_are_the_rest(now.week().campaigns, to, draft.name)
  prove identical(was.week().campaigns[from], draft), identical(now.week().campaigns[to], finalized)
  week.finalized_picks_no_later(was.week(), now.week(), from, to)
  prove every name: Name {
    every id: CustomerId { now.days_for(name, id) == was.days_for(name, id) }
  } by {
    if name != draft.name
        and id < was.terms.customers
        and was.week().campaigns.find_where(each => each.name == name) is some(rank) {
      week.rival_keeps_its_days(was.week(), now.week(), from, to, was.known_customer(id), rank)
    }
  }
}

pub proof fn move_fits(state: State, mine: Campaign, moved: Campaign, from: Day, to: Day) {
  require state.is_valid(), identical(state.saved_campaign(mine.name), some(mine))
  require moved.is_move_of(mine, from, to), state.is_open_to_all(mine.name, from, to)
  require not state.locked_days(mine.name).has(from)

  claim state.may_put(moved)

  prove state.keeps_locked_days(moved) by { campaign.move_keeps_the_counts(mine, moved, from, to) }
  prove state.has_days_for_rosters()
  prove every id in 0..state.terms.customers {
    every day: Day {
      state.known_customer(id).has_opted_out
        or state.week().reserved_on(id, day)
            - mine.reserved_on(id, day)
            + moved.reserved_on(id, day)
          <= state.terms.daily
    }
  } by {
    customer_moves_along(mine, moved, from, to, id)
    finalized_follows_its_roster(state, mine.name, mine, id)
    prove moved.reserved_on(id, day) <= mine.reserved_on(id, day)
      or (day == to and mine.reserves(id, from))
  }
}

pub proof fn move_is_whole(
  was: State,
  now: State,
  mine: Campaign,
  moved: Campaign,
  from: Day,
  to: Day,
) {
  require was.is_valid(), identical(was.saved_campaign(mine.name), some(mine))
  require now.differs_only_in(was, mine.name), identical(now.saved_campaign(mine.name), some(moved))
  require moved.is_move_of(mine, from, to)

  claim now.has_moved_whole(was, mine.name, from, to)

  prove was.has_sound_campaigns()
  prove every id: CustomerId {
    now.verdict(mine.name, id).differs_only_in_days(was.verdict(mine.name, id))
      and now.days_for(mine.name, id).is_move_of(was.days_for(mine.name, id), from, to)
      and not was.days_for(mine.name, id).has(to)
  } by {
    customer_moves_along(mine, moved, from, to, id)
  }
}
