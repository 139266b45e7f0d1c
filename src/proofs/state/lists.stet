// Why a campaign's numbers are the sizes of its lists.
part of state

proof fn recount_by_id(state: State, name: Name, heading: Heading, count: Int) {
  require 0 <= count <= state.terms.customers

  claim state.recount(name, heading, state.everyone()[..count])
    == range_list(0, count).count(id => state.verdict(name, id).is_under(heading))

  if count > 0 { recount_by_id(state, name, heading, count - 1) }
}

spec fn count_under(state: State, name: Name, heading: Heading, count: Int) -> Int {
  range_list(0, count).count(id => state.verdict(name, id).is_under(heading))
}

proof fn lists_by_heading(state: State, name: Name, found: Campaign, group: Group, count: Int) {
  require state.is_valid(), identical(state.saved_campaign(name), some(found))

  spec recipients = count_under(state, name, :recipients, count)
  spec opted_out = count_under(state, name, :opted_out, count)
  spec held_out = count_under(state, name, :held_out, count)
  claim state.listed(name, group, 0, count).size == match group {
    :recipients => recipients
    :opted_out => opted_out
    :held_out => held_out
    :lost => count_under(state, name, :matches, count) - recipients - opted_out - held_out
    :mailed_on(day) if not found.backup.is_empty() => count_under(state, name, :sends(day), count)
    :mailed_on(day) => if found.days.has(day) { recipients } else { 0 }
  }

  if count > 0 {
    lists_by_heading(state, name, found, group, count - 1)
    verdict_has_right_days(state, name, found, count - 1)
  }
}

proof fn verdict_has_right_days(state: State, name: Name, found: Campaign, id: Int) {
  require state.is_valid(), identical(state.saved_campaign(name), some(found))

  claim found.has_right_days(state.verdict(name, id))

  if 0 <= id < state.terms.customers and not found.is_final() {
    week.draft_has_right_days(state.week(), found, state.known_customer(id))
  }
}
