// The commands that only read.
import cores
import ./customers { CustomerId }
import ./names { Name }
import ./outcome { Group, Outcome }
import ./protocol { Query }
import ./refusal { Refusal }
import ./replies
import ./state { lists_cover_the_audience, State }

const page_size = 1_000

// Runs the query on a helper thread, so that other requests carry on meanwhile.
pub fn run_aside(state: Frozen<State>, query: Query) -> Text {
  cores.compute(() => run(state, query)) else fail Refusal.interrupted
}

// Returns the reply.
pub fn run(state: State, query: Query) -> Text {
  match query {
    :board => board(state)
    :customer(id) => explain_customer(state, id)
    :list(name, group, from) => list_page(state, name, group, from, page_size)
    :count(audience) => "ok {state.customers_where(customer => audience.matches(customer)).size}\n"
  }
}

fn board(state: State) -> Text {
  var reply = replies.terms_line(state.terms)
  for campaign in state.lineup().campaigns {
    reply += replies.campaign_line(campaign, state.locked_days(campaign.name))
    reply += replies.tally_lines(campaign, state.tally(campaign.name))
  }

  reply + "ok {state.revision}\n"
}

fn explain_customer(state: State, id: CustomerId) -> Text {
  customer = state.customer(id)
  lineup = state.lineup()
  var reply = replies.customer_line(customer)
  for rank, outcome in lineup.place(customer) {
    line = replies.match_line(lineup.campaigns[rank].name, id, outcome, lineup.rivals_of(rank))
    if line is some(text) { reply += text }
  }

  reply + "ok {state.revision}\n"
}

fn list_page(state: State, name: Name, group: Group, from: CustomerId, size: Size) -> Text {
  page = find_page(state, name, group, from, size)
  var reply = ""
  for (id, outcome) in page.members {
    reply += replies.match_line(name, id, outcome, page.rivals)
      else panic("only matches have a group")
  }

  if page.next is some(id) { return reply + "ok {state.revision} next {id}\n" }
  reply + "ok {state.revision}\n"
}

data Page {
  rivals: List<Name>,  // The name for each rank that the outcomes mention.
  members: List<(CustomerId, Outcome)> = [],
  next: CustomerId? = none,
}

// Finds up to `size` of a group's customers, and where the next page starts if there are more.
fn find_page(state: State, name: Name, group: Group, from: CustomerId, size: Size) -> Page {
  // **The lists.** A page has just the group's customers from `from` to where the next one starts,
  // each with the right reason. Only the last page is short.
  claim if state.is_valid() { succeeds == state.shows(name, group) }
  claim if succeeds and state.is_valid() {
    is_page_of(result, state, name, group, from, result.next else state.terms.customers)
  }

  claim if succeeds and result.next is not none { result.members.size == size }

  lineup = state.lineup()
  prove if state.is_valid() { state.has_one_order() }
  rank = lineup.rank_of(name) else fail Refusal.no_campaign
  if group is :mailed_on(day) and not state.locked_days(name).has(day) { fail Refusal.not_locked }

  var page = Page { rivals: lineup.rivals_of(rank) }
  for id in from..state.terms.customers {
    invariant if state.is_valid() { is_page_of(page, state, name, group, from, id) }

    customer = state.customer(id)
    proof if state.is_valid() { lists_cover_the_audience(state, name, id) }
    if not lineup.campaigns[rank].audience.matches(customer) { continue }
    outcome = lineup.place(customer)[rank]
    is_member = lineup.campaigns[rank].lists(outcome, group)
    prove if state.is_valid() { outcome.named(page.rivals) == state.verdict(name, id) }
    prove if state.is_valid() { is_member == state.is_listed(name, group, id) }
    if not is_member { continue }
    if page.members.size == size { return Page { ..page, next: id } }

    page.members.push((id, outcome))
  }

  page
}

spec fn is_page_of(page: Page, state: State, name: Name, group: Group, from: Int, to: Int) -> Bool {
  page.members.map(member => Int(member.0)) == state.listed(name, group, from, to)
    and every (id, outcome) in page.members {
      outcome.named(page.rivals) == state.verdict(name, id)
    }
}
