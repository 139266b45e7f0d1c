// The commands that only read.
import ./protocol { Query }
import ./replies
import ./state { State }

// Returns the reply.
pub fn run(state: State, query: Query) -> Text {
  match query {
    :board => board(state)
    :customer(id) => replies.customer_line(state.customer(id)) + "ok\n"
    :count(audience) => "ok {state.customers_where(customer => audience.matches(customer)).size}\n"
  }
}

fn board(state: State) -> Text {
  var reply = replies.terms_line(state.terms)
  for campaign in state.lineup().campaigns {
    reply += replies.campaign_line(campaign)
    reply += replies.tally_lines(campaign.name, state.tally(campaign.name))
  }

  reply + "ok {state.revision}\n"
}
