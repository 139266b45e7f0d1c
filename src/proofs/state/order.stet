// Lemmas that tie the saved campaigns to the week's list of them, in the order of their picks.
part of state

proof fn week_lists_the_table(state: State) {
  require state.has_one_order()

  spec listed = state.week().campaigns
  claim every campaign in listed {
    identical(state.campaigns.row(campaign.name), some(campaign))
  }

  claim every name: Name {
    if state.campaigns.row(name) is some(found) {
      any campaign in listed { identical(campaign, found) }
    }
  }

  claim listed.all_distinct(campaign => campaign.name)
  claim state.week().is_in_order()

  rows = state.campaigns.entries().map(row => row.1)
  prove rows.all_distinct(campaign => campaign.name)
  permutation_has_same_items(listed, rows)
  permutation_distinct(listed, rows, campaign => campaign.name)
}

// Putting or removing one campaign leaves the others in the order that they had.
proof fn others_keep_their_order(was: State, now: State, name: Name) {
  require was.has_one_order(), now.has_one_order()
  require every other: Name {
    other == name or identical(now.campaigns.row(other), was.campaigns.row(other))
  }

  spec before = was.week().campaigns.filter(each => each.name != name)
  spec after = now.week().campaigns.filter(each => each.name != name)
  claim identical(before, after)

  week_lists_the_table(was)
  week_lists_the_table(now)
  same_members_sorted(before, after, (a, b) => a.picks_before(b))
}

proof fn others_are_the_rest(listed: [Campaign], at: Int, name: Name) {
  require listed.all_distinct(campaign => campaign.name),
    0 <= at < listed.size,
    listed[at].name == name

  claim identical(listed.filter(each => each.name != name), listed.without(at))
}

proof fn reserved_splits(state: State, name: Name, id: CustomerId) {
  require state.has_one_order()

  spec others = state.week().campaigns.filter(each => each.name != name)
  claim state.week().reserved(id)
    == others.sum(each => each.reserved(id)) + (state.campaigns.row(name)?.reserved(id) else 0)

  week_lists_the_table(state)
  listed = state.week().campaigns
  if listed.find_where(each => each.name == name) is some(at) {
    sum_differs_at(
      listed,
      at,
      each => each.reserved(id),
      each => {
        if each.name != name { each.reserved(id) } else { 0 }
      },
    )
  }
}

proof fn reserved_on_splits(state: State, name: Name, id: CustomerId, day: Day) {
  require state.has_one_order()

  spec others = state.week().campaigns.filter(each => each.name != name)
  claim state.week().reserved_on(id, day)
    == others.sum(each => each.reserved_on(id, day))
      + (state.campaigns.row(name)?.reserved_on(id, day) else 0)

  week_lists_the_table(state)
  listed = state.week().campaigns
  if listed.find_where(each => each.name == name) is some(at) {
    sum_differs_at(
      listed,
      at,
      each => each.reserved_on(id, day),
      each => if each.name != name { each.reserved_on(id, day) } else { 0 },
    )
  }
}
