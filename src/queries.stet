// The commands that only read.
import ./customers { CustomerId }
import ./names { Name }
import ./outcome { Group }
import ./protocol { Query }
import ./refusal { Refusal }
import ./replies
import ./state { State }

const page_size = 1_000

// Returns the reply.
pub fn run(state: State, query: Query) -> Text {
  match query {
    :board => board(state)
    :customer(id) => explain_customer(state, id)
    :list(name, group, from) => list_page(state, name, group, from, page_size)
    :count(audience) => "ok {state.customers_where(customer => audience.matches(customer)).size}\n"
  }
}

fn board(state: State) -> Text {
  var reply = replies.terms_line(state.terms)
  for campaign in state.lineup().campaigns {
    reply += replies.campaign_line(campaign)
    reply += replies.tally_lines(campaign.name, state.tally(campaign.name))
  }

  reply + "ok {state.revision}\n"
}

fn explain_customer(state: State, id: CustomerId) -> Text {
  customer = state.customer(id)
  lineup = state.lineup()
  var reply = replies.customer_line(customer)
  for rank, outcome in lineup.place(customer) {
    line = replies.match_line(lineup.campaigns[rank].name, id, outcome, lineup.rivals_of(rank))
    if line is some(text) { reply += text }
  }

  reply + "ok {state.revision}\n"
}

// Lists up to `size` of a group's customers, and says where the next page starts if there are more.
fn list_page(state: State, name: Name, group: Group, from: CustomerId, size: Size) -> Text {
  lineup = state.lineup()
  rank = lineup.rank_of(name) else fail Refusal.no_campaign
  rivals = lineup.rivals_of(rank)

  var reply = "", listed = 0
  for id in from..state.terms.customers {
    customer = state.customer(id)
    if not lineup.campaigns[rank].audience.matches(customer) { continue }
    outcome = lineup.place(customer)[rank]
    if outcome.group() != group { continue }
    if listed == size { return reply + "ok {state.revision} next {id}\n" }

    reply += replies.match_line(name, id, outcome, rivals) else panic("only matches have a group")
    listed += 1
  }

  reply + "ok {state.revision}\n"
}
