// The commands that change the board. Each edits a draft of the State, which is discarded if the
// command is refused.
import ./campaign { Campaign, Holdout }
import ./choices { Choices }
import ./customers { CustomerId }
import ./days { Day }
import ./names { Name }
import ./protocol { Change }
import ./refusal { Refusal }
import ./state {
  finalized_follows_its_roster, finalizing_keeps_every_message, fixed_lists_fit, move_fits,
  move_is_whole, State,
}
import ./week

part command_promises

// `request` is the change in the marketer's words, which watchers are shown. Returns the reply.
// command_promises.stet explains its claims.
pub fn run(edit state: State, marketer: Name, change: Change, request: Str) -> Text {
  spec was = old state
  claim state.terms == was.terms  // No command gets round `may_follow` by starting a new week.
  claim if change is :opt_out(_) { succeeds }
  claim if was.is_valid() {
    match promised_answer(was, marketer, change) {
      :accepted => succeeds
      :refused(reason) => (fails Refusal(given) and given == reason) and identical(state, was)
      :either => true
    }
  }

  claim if succeeds { counts_one_revision(was, state) }
  claim if succeeds { opts_out_as_asked(was, state, change) }
  claim if succeeds and was.is_valid() { state.is_valid_after(was) }
  claim if succeeds and was.is_valid() { does_as_asked(was, state, change) }
  claim if succeeds and was.is_valid() { locks_as_asked(was, state, change) }
  claim if succeeds and was.is_valid() { finalizes_only_as_asked(was, state, change) }
  claim if succeeds and was.is_valid() { moves_only_as_asked(was, state, change) }
  claim if succeeds and was.is_valid() { keeps_comparison_groups(was, state, change) }
  claim if succeeds and was.is_valid() { keeps_others_campaigns(was, state, marketer) }

  revision_before = state.revision
  match change {
    :create(name, choices) => create(edit state, marketer, name, choices)
    :revise(name, choices) =>
      state.put_campaign(choices.applied_to(own_draft(state, marketer, name)))
    :delete(name) => state.remove_campaign(own_draft(state, marketer, name).name)
    :finalize(name, seen) => finalize(edit state, own_draft(state, marketer, name), seen)
    :move(name, from, to) => move(edit state, own_campaign(state, marketer, name), from, to)
    :lock(name, day) => lock(edit state, own_campaign(state, marketer, name), day)
    :opt_out(id) => state.opt_out(id)
  }

  if state.revision == revision_before { return "ok {state.revision} unchanged\n" }
  state.add_to_history("{marketer} {request.words().list().join(" ")}")
  "ok {state.revision}\n"
}

fn create(edit state: State, owner: Name, name: Name, choices: Choices) {
  claim if (old state).is_valid() { state.is_valid_after(old state) }
  claim state.differs_only_in(old state, name)
  claim if succeeds {
    (old state).saved_campaign(name) is none and state.saved_campaign(name)?.is_final() == false
  }

  if state.has_campaign(name) { fail Refusal.name_taken }
  blank = Campaign {
    name,
    owner,
    created_at: state.revision,
    holdout_seed: campaign.holdout_seed(state.terms.week, name),
    audience: choices.audience else fail Refusal.bad_condition,
  }

  state.put_campaign(choices.applied_to(blank))
}

// `seen` is the revision whose numbers the marketer is agreeing to.
fn finalize(edit state: State, draft: Campaign, seen: Int) {
  proved require if state.is_valid() { state.has_draft(draft) }
  claim if (old state).is_valid() { state.is_valid_after(old state) }
  claim if succeeds and (old state).is_valid() { is_fixed_as_it_was(old state, state, draft.name) }
  claim if succeeds and (old state).is_valid() { state.has_same_messages(old state) }
  claim state.differs_only_in(old state, draft.name)

  if seen < state.last_changed(draft.name) or seen > state.revision { fail Refusal.stale }
  spec was = state
  finalized = with_roster(state, draft)
  state.put_campaign(finalized)
  proof if was.is_valid() { finalizing_keeps_every_message(was, state, draft, finalized) }
}

// Returns the draft as a finalized campaign, with its lists fixed as they stand.
fn with_roster(state: State, draft: Campaign) -> Campaign {
  claim if state.is_valid() and state.has_draft(draft) { state.may_put(result) }
  claim identical(result, Campaign { ..draft, roster: result.roster }) and result.is_final()
  claim if state.is_valid() and state.has_draft(draft) {
    every id in 0..state.terms.customers {
      week.fixed_verdict(result, state.known_customer(id)) == state.verdict(draft.name, id)
    }
  }

  lineup = state.lineup()
  rank = lineup.rank_of(draft.name) else panic("the draft came from this state")
  everyone = state.customers_where(_ => true)
  prove everyone == state.everyone()
  roster = lineup.roster_for(rank, everyone, state.revision)
  finalized = Campaign { ..draft, roster: Frozen.of(roster) }
  proof if state.is_valid() and state.has_draft(draft) { fixed_lists_fit(state, draft, finalized) }

  finalized
}

fn move(edit state: State, mine: Campaign, from: Day, to: Day) {
  proved require if state.is_valid() { identical(state.saved_campaign(mine.name), some(mine)) }
  claim if (old state).is_valid() { state.is_valid_after(old state) }
  claim if (old state).is_valid() {
    match reason_not_to_move(old state, mine.owner, mine.name, from, to) {
      some(reason) => (fails Refusal(given) and given == reason) and identical(state, old state)
      none => succeeds and state.has_moved_whole(old state, mine.name, from, to)
    }
  }

  claim state.differs_only_in(old state, mine.name)
  claim if succeeds { state.saved_campaign(mine.name)?.holdout == mine.holdout }

  if not mine.is_final() { fail Refusal.move_of_draft }
  if not mine.can_move(from, to) { fail Refusal.bad_move_days }
  if state.locked_days(mine.name).has(from) { fail Refusal.locked }
  if not has_room_to_move(state, mine, from, to) { fail Refusal.day_full }
  moved = mine.moved(from, to)
  proof campaign.move_keeps_the_counts(mine, moved, from, to)
  proof if state.is_valid() { move_fits(state, mine, moved, from, to) }
  spec was = state
  state.put_campaign(moved)
  proof if was.is_valid() { move_is_whole(was, state, mine, moved, from, to) }
}

// Drafts give way to a move, but finalized campaigns can't. A customer who has opted out is still
// on their rosters, but gets no messages, so they're never in the way.
fn has_room_to_move(state: State, mine: Campaign, from: Day, to: Day) -> Bool {
  spec is_saved = state.is_valid() and identical(state.saved_campaign(mine.name), some(mine))
  proved require mine.is_final()
  claim if is_saved { result == state.is_open_to_all(mine.name, from, to) }

  lineup = state.lineup()
  everyone = state.customers_where(_ => true)
  prove everyone == state.everyone()
  prove if state.is_valid() { state.has_one_order() }
  for id, customer in everyone {
    invariant if is_saved {
      every done in 0..id {
        if state.days_for(mine.name, done).has(from) {
          state.week().reserved_on(done, to) < state.terms.daily
        }
      }
    }

    proof if is_saved { finalized_follows_its_roster(state, mine.name, mine, id) }
    is_moving = not customer.has_opted_out and mine.reserves(id, from)
    if is_moving and not lineup.reservations_leave_open(id, to) { return false }
  }

  true
}

fn lock(edit state: State, mine: Campaign, day: Day) {
  if not mine.is_final() { fail Refusal.lock_of_draft }
  if not mine.usable_days().has(day) { fail Refusal.bad_lock_day }
  state.lock(mine.name, day)
}

fn own_campaign(state: State, marketer: Name, name: Name) -> Campaign {
  found = state.campaign(name)
  if found.owner != marketer { fail Refusal.not_yours }
  found
}

fn own_draft(state: State, marketer: Name, name: Name) -> Campaign {
  found = own_campaign(state, marketer, name)
  if found.is_final() { fail Refusal.finalized }
  found
}
