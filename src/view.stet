// What one watcher has been shown of the board. An update is the difference between that and the
// latest state, so a slow watcher skips ahead and nothing queues up for them.
import ./campaign { Campaign }
import ./names { Name }
import ./replies
import ./state { State }
import ./tally { Tally }

data Shown { campaign_line: Text, sends_line: Text, tally: Tally }

pub type View {
  pub readonly revision: Int? = none,  // It's none until the first update.
  order: List<Name> = [],
  campaigns: Map<Name, Shown> = Map(),
}

pub fn View.new() -> View { View {} }

// Brings the view up to date, and returns the update to send, or none if it was up to date already.
pub fn View.catch_up(edit self, state: State) -> Text? {
  if @revision == state.revision { return none }

  var update = "update {state.revision}\n"
  if @revision is some(seen) {
    for (revision, line) in state.history_after(seen) { update.add("change {revision} {line}\n") }
  }

  for name in @order {
    if state.has_campaign(name) { continue }
    @campaigns.swap_remove(name)
    update.add("deleted {name}\n")
  }

  lineup = state.lineup()
  for campaign in lineup.campaigns {
    tally = state.tally(campaign.name)
    now = Shown {
      campaign_line: replies.campaign_line(campaign, state.locked_days(campaign.name)),
      sends_line: replies.sends_line(campaign, tally),
      tally,
    }

    update.add(difference(campaign, @campaigns.get(campaign.name), now))
    @campaigns[campaign.name] = now
  }

  order = lineup.campaigns.map(campaign => campaign.name)
  if order != @order and not order.is_empty() { update.add("order {order.join(" ")}\n") }

  @order = order
  @revision = state.revision
  update + "end\n"
}

fn difference(campaign: Campaign, before: read Shown?, now: Shown) -> Text {
  was = before else return now.campaign_line + replies.tally_lines(campaign, now.tally)

  var lines = ""
  if now.campaign_line != was.campaign_line { lines.add(now.campaign_line) }
  if now.tally != was.tally or now.sends_line != was.sends_line {
    lines.add(replies.tally_lines(campaign, now.tally))
  }

  shift = now.tally.recipients - was.tally.recipients
  if shift != 0 {
    lines.add("shift {campaign.name} {if shift > 0 { "+" } else { "" }}{shift}\n")
  }

  lines
}
