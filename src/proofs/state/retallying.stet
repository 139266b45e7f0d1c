// Why it's enough to retally the customers that a change affects.
part of state

spec fn State.is_in_audience(self, name: Name, customer: Customer) -> Bool {
  @campaigns.row(name) is some(found) and found.audience.matches(customer)
}

spec fn is_affected(was: State, now: State, changed: Name, customer: Customer) -> Bool {
  was.is_in_audience(changed, customer) or now.is_in_audience(changed, customer)
}

spec fn is_edit_of(was: State, now: State, changed: Name) -> Bool {
  was.has_one_order()
    and was.has_sound_campaigns()
    and now.has_one_order()
    and now.has_sound_campaigns()
    and now.terms == was.terms
    and identical(now.opt_outs, was.opt_outs)
    and now.campaigns.differs_only_at(was.campaigns, changed)
}

proof fn outsider_is_placed_without(state: State, changed: Name, found: Campaign, id: CustomerId) {
  require state.has_one_order(), state.has_sound_campaigns(), id < state.terms.customers
  require not state.is_in_audience(changed, state.known_customer(id))

  spec customer = state.known_customer(id)
  spec others = state.week().campaigns.filter(each => each.name != changed)
  claim state.verdict(changed, id) is :unmatched
  claim state.week().verdict(found, customer)
    == Week { ..state.week(), campaigns: others }.verdict(found, customer)

  week_lists_the_table(state)

  week.bystander_is_ignored(state.week(), changed, found, customer)
}

proof fn unaffected_stay(was: State, now: State, changed: Name, name: Name, id: CustomerId) {
  require is_edit_of(was, now, changed), id < was.terms.customers
  require not is_affected(was, now, changed, was.known_customer(id))

  claim now.verdict(name, id) == was.verdict(name, id)

  others_keep_their_order(was, now, changed)
  if (was.campaigns.row(name) else now.campaigns.row(name)) is some(found) {
    outsider_is_placed_without(was, changed, found, id)
    outsider_is_placed_without(now, changed, found, id)
  }
}

spec fn shift(was: State, now: State, name: Name, heading: Heading, counted: [Customer]) -> Int {
  now.recount(name, heading, counted) - was.recount(name, heading, counted)
}

proof fn only_the_affected_shift(
  was: State,
  now: State,
  changed: Name,
  name: Name,
  heading: Heading,
  count: Int,
) {
  require is_edit_of(was, now, changed), 0 <= count <= was.terms.customers

  spec first = was.everyone()[..count]
  spec affected = first.filter(customer => is_affected(was, now, changed, customer))
  claim shift(was, now, name, heading, first) == shift(was, now, name, heading, affected)

  if count > 0 {
    id = count - 1
    only_the_affected_shift(was, now, changed, name, heading, id)
    prove was.everyone()[id] == was.known_customer(id),
      now.known_customer(id) == was.known_customer(id)
    if not is_affected(was, now, changed, was.known_customer(id)) {
      unaffected_stay(was, now, changed, name, id)
    }
  }
}

// Whether `taken` were taken out of the tallies as they were placed, and `put` put in as they now
// are.
spec fn is_taken_out_and_put_back(
  was: State,
  now: State,
  taken: [Customer],
  put: [Customer],
) -> Bool {
  every name: Name {
    (now.tallies.row(name) is none) == (now.campaigns.row(name) is none)
      and every heading: Heading {
        now.campaigns.row(name) is none
          or now.saved_count(name, heading)
            == was.saved_count(name, heading)
              - was.recount(name, heading, taken)
              + now.recount(name, heading, put)
      }
  }
}
