// Why a change to a campaign, or an opt-out, leaves the State valid.
part of state

proof fn one_row_changed(was: State, now: State, name: Name) {
  require was.is_valid(), now.terms == was.terms, now.revision == was.revision + 1
  require identical(now.opt_outs, was.opt_outs), now.campaigns.differs_only_at(was.campaigns, name)
  require if now.campaigns.row(name) is some(campaign) {
    campaign.name == name and was.may_put(campaign)
  }

  claim now.has_one_order(), now.has_sound_campaigns(), now.has_room_for_rosters()
  claim now.has_days_for_rosters()

  if was.campaigns.row(name) is some(earlier)
      and earlier.is_final()
      and now.campaigns.row(name) is some(later) {
    move_keeps_the_rest(earlier, later)
  }

  others_keep_their_order(was, now, name)
  prove every id in 0..now.terms.customers { now.week().reserved(id) <= now.terms.limit } by {
    reserved_splits(was, name, id)
    reserved_splits(now, name, id)
  }

  prove was.has_days_for_rosters()
  prove every id in 0..now.terms.customers {
    every day: Day {
      now.known_customer(id).has_opted_out or now.week().reserved_on(id, day) <= now.terms.daily
    }
  } by {
    reserved_on_splits(was, name, id, day)
    reserved_on_splits(now, name, id, day)
  }
}

proof fn edit_keeps_valid(was: State, now: State, changed: Name, affected: [Customer]) {
  require was.is_valid(), now.terms == was.terms, now.revision == was.revision + 1
  require identical(now.opt_outs, was.opt_outs),
    now.campaigns.differs_only_at(was.campaigns, changed)
  require if now.campaigns.row(changed) is some(next) { next.name == changed and was.may_put(next) }
  require affected == was.everyone().filter(customer => is_affected(was, now, changed, customer))
  require is_taken_out_and_put_back(was, now, affected, affected), has_no_new_locks(was, now)

  claim now.is_valid()

  one_row_changed(was, now, changed)
  edit_keeps_locks_sound(was, now, changed)
  prove every name: Name {
    every heading: Heading {
      now.saved_count(name, heading) == now.recount(name, heading, now.everyone())
    }
  } by {
    only_the_affected_shift(was, now, changed, name, heading, was.terms.customers)
  }
}

proof fn opt_out_keeps_valid(was: State, now: State, id: CustomerId) {
  require was.is_valid(), now.terms == was.terms, now.revision == was.revision + 1
  require identical(now.campaigns, was.campaigns), now.opt_outs.differs_only_at(was.opt_outs, id)
  require now.has_recorded_opt_out(id), identical(now.locks, was.locks)
  require if id < was.terms.customers {
    is_taken_out_and_put_back(was, now, [was.known_customer(id)], [now.known_customer(id)])
  } else {
    identical(now.tallies, was.tallies)
  }

  claim now.is_valid()

  prove was.has_true_tallies()
  prove was.has_days_for_rosters()
  prove every each: CustomerId {
    if was.known_customer(each).has_opted_out { now.known_customer(each).has_opted_out }
  }

  prove now.has_days_for_rosters()
  prove was.has_sound_locks(), now.has_sound_locks()

  if id >= was.terms.customers {
    prove now.everyone() == was.everyone()
    return
  }

  prove now.everyone() == was.everyone().with_item_at(id, now.known_customer(id))
  prove every name: Name {
    every heading: Heading {
      now.saved_count(name, heading) == now.recount(name, heading, now.everyone())
    }
  } by {
    if was.campaigns.row(name) is some(found) {
      count_with(
        was.everyone(),
        id,
        now.known_customer(id),
        customer => was.week().verdict(found, customer).is_under(heading),
      )
    }
  }
}
