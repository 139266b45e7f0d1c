// These tests break each rule in `State.rules` on purpose, which the commands never do.
import ./campaign { Roster }
import ./samples { draft }

// A campaign that has been finalized with every customer as a recipient.
fn greedy(name: Name) -> Campaign {
  roster = Roster { finalized_at: 0, outcomes: List.filled(20, :recipient), rivals: [] }
  Campaign { ..draft(name, 1), roster: Frozen.of(roster) }
}

// Returns whether the rules allow this edit, starting from a State with one finalized campaign.
fn is_allowed(make_edit: fn(edit State) fails Refusal | StartRefusal) -> Bool {
  var before = State.new()
  before.set_terms(Terms { customers: 20, limit: 1 })
  before.put_campaign(greedy("done"))
  before.opt_out(1)

  var after = copy before, tx = saved_state.fake_tx("", Moment.epoch())
  make_edit(edit after)
  saved_state.run_rules(before, after, edit tx)
  tx.broken_rule is none
}

test "an opt-out can't be removed" { expect not is_allowed(state => state.opt_outs.remove(1)) }

test "a finalized campaign can be moved, but not otherwise changed or removed" {
  moved = greedy("done").moved(:mon, :fri)
  expect is_allowed(state => state.put_campaign(moved))
  expect not is_allowed(state => state.put_campaign(Campaign { ..moved, priority: 9 }))
  expect not is_allowed(state => state.put_campaign(Campaign { ..greedy("done"), priority: 9 }))
  expect not is_allowed(state => state.remove_campaign("done"))
}

test "a finalized campaign only loses a recipient who opts out" {
  expect is_allowed(state => state.opt_out(2))
  expect not is_allowed(state => state.retally(:subtract, [state.customer(2)]))
}

test "finalized campaigns can't add up to more than the limit" {
  expect is_allowed(state => state.put_campaign(draft("next", 9)))
  expect not is_allowed(state => state.put_campaign(greedy("next")))
}

test "a new week has no campaigns, and keeps the opt-outs" {
  expect not is_allowed(state => { state.terms.week += 1 })
  expect is_allowed(state => {
    state.set_terms(Terms { week: 2 }, after: 1)
    expect state.lineup().campaigns.is_empty() and state.customer(1).has_opted_out
    expect state.set_terms(Terms { week: 1 }) fails :week_over
  })
}

test "the audit notices a draft whose numbers were worked out by another rule" {
  var state = State.new()
  state.set_terms(Terms { customers: 200, limit: 1 })
  vip = Campaign { ..draft("vip", 2, who: "tier=gold"), created_at: 1 }
  state.put_campaign(draft("spring", 1))
  state.put_campaign(vip)
  expect state.passes_audit()

  state.campaigns.put(
    "vip",
    each(
      Campaign { ..vip, audience: draft("vip", 2, who: "spend=900..").audience },
      Campaign { ..vip, holdout_seed: 0 },
      Campaign { ..vip, priority: 0 },
    ),
  )
  expect not state.passes_audit()
}
