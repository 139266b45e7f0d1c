// What today's commands promise, in the words that the claims on `run` use. None of it runs.
// promises.stet has what any change has to keep true.
part of changes

// ## Which commands are accepted

// A refused command has changed nothing.
spec type Answer = accepted | refused(Refusal) | either

spec fn promised_answer(state: State, marketer: Name, change: Change) -> Answer {
  match change {
    :finalize(name, seen) => answer_to_finalize(state, marketer, name, seen)
    :move(name, from, to) => accepted_unless(reason_not_to_move(state, marketer, name, from, to))
    :lock(name, day) => accepted_unless(reason_not_to_lock(state, marketer, name, day))
    :opt_out(_) => :accepted
    :create(_, _) | :revise(_, _) | :delete(_) => :either  // These are only tested.
  }
}

spec fn accepted_unless(reason: Refusal?) -> Answer {
  if reason is some(found) { :refused(found) } else { :accepted }
}

// **Finalizing what was seen.** A draft's owner may give any revision from its last change to the
// board's, and any other is stale.
spec fn answer_to_finalize(state: State, marketer: Name, name: Name, seen: Int) -> Answer {
  found = state.saved_campaign(name) else return :either
  if found.owner != marketer or found.is_final() { return :either }
  if state.last_changed(name) <= seen <= state.revision { :accepted } else { :refused(:stale) }
}

spec fn reason_not_to_move(
  state: State,
  marketer: Name,
  name: Name,
  from: Day,
  to: Day,
) -> Refusal? {
  found = state.saved_campaign(name) else return :no_campaign
  if found.owner != marketer { return :not_yours }
  if not found.is_final() { return :move_of_draft }
  if not (found.days.has(from) or found.backup.has(from)) { return :bad_move_days }
  if found.days.has(to) or found.backup.has(to) { return :bad_move_days }
  if state.locked_days(name).has(from) { return :locked }
  if state.is_open_to_all(name, from, to) { none } else { :day_full }
}

spec fn reason_not_to_lock(state: State, marketer: Name, name: Name, day: Day) -> Refusal? {
  found = state.saved_campaign(name) else return :no_campaign
  if found.owner != marketer { return :not_yours }
  if not found.is_final() { return :lock_of_draft }
  if found.days.has(day) or found.backup.has(day) { none } else { :bad_lock_day }
}

// ## What an accepted command does

spec fn does_as_asked(was: State, now: State, change: Change) -> Bool {
  match change {
    // **Finalizing.** It changes nobody's messages, whether they're that campaign's or a rival's.
    :finalize(name, _) => is_fixed_as_it_was(was, now, name) and now.has_same_messages(was)
    :move(name, from, to) => now.has_moved_whole(was, name, from, to)
    :lock(_, _) => has_same_campaigns(was, now)
    :create(_, _) | :revise(_, _) | :delete(_) | :opt_out(_) => true
  }
}

// **Finalizing.** It fixes the campaign's settings and its four lists just as they stood.
spec fn is_fixed_as_it_was(was: State, now: State, name: Name) -> Bool {
  now.saved_campaign(name) is some(found)
    and found.is_final()
    and identical(was.saved_campaign(name), some(Campaign { ..found, roster: none }))
    and every id: CustomerId { now.verdict(name, id) == was.verdict(name, id) }
}

// **Locking.** It changes no campaign or tally, and makes no draft stale.
spec fn has_same_campaigns(was: State, now: State) -> Bool {
  every name: Name {
    identical(now.saved_campaign(name), was.saved_campaign(name))
      and identical(now.saved_tally(name), was.saved_tally(name))
      and now.last_changed(name) == was.last_changed(name)
  }
}

// **Locking.** `lock` locks the day that it names, and nothing else locks or unlocks one.
spec fn locks_as_asked(was: State, now: State, change: Change) -> Bool {
  every name: Name {
    every day: Day {
      now.locked_days(name).has(day)
        == (was.locked_days(name).has(day) or change == :lock(name, day))
    }
  }
}

// **Opting out.** `optout` opts out the customer that it names, and nothing else sets a flag.
spec fn opts_out_as_asked(was: State, now: State, change: Change) -> Bool {
  every id: CustomerId {
    now.known_customer(id).has_opted_out
      == (was.known_customer(id).has_opted_out or change == :opt_out(id))
  }
}

// **Revisions.** Whatever changes, the revision does too. Watchers and `finalize` rely on that.
spec fn counts_one_revision(was: State, now: State) -> Bool {
  identical(now, was) or now.revision == was.revision + 1
}

// ## What it leaves alone

// **Finalizing what was seen.** No other command finalizes a campaign.
spec fn finalizes_only_as_asked(was: State, now: State, change: Change) -> Bool {
  every name: Name {
    if now.saved_campaign(name)?.is_final() == true {
      was.saved_campaign(name)?.is_final() == true
        or (change is :finalize(named, _) and named == name)
    }
  }
}

// **Moving.** Nothing else changes a finalized campaign, not even a move of another.
spec fn moves_only_as_asked(was: State, now: State, change: Change) -> Bool {
  every name: Name {
    if was.saved_campaign(name) is some(earlier) and earlier.is_final() {
      identical(now.saved_campaign(name), some(earlier))
        or (change is :move(named, _, _) and named == name)
    }
  }
}

// **The comparison group.** It only changes when an edit gives that campaign a new percentage.
spec fn keeps_comparison_groups(was: State, now: State, change: Change) -> Bool {
  every name: Name {
    if was.saved_campaign(name) is some(earlier) and now.saved_campaign(name) is some(later) {
      later.holdout_seed == earlier.holdout_seed
        and later.holdout == (holdout_asked_for(change, name) else earlier.holdout)
    }
  }
}

spec fn holdout_asked_for(change: Change, name: Name) -> Holdout? {
  if change is :revise(edited, choices) and edited == name { choices.holdout } else { none }
}

// **Owners.** No command changes or removes another marketer's campaign.
spec fn keeps_others_campaigns(was: State, now: State, marketer: Name) -> Bool {
  every name: Name {
    if was.saved_campaign(name) is some(theirs) and theirs.owner != marketer {
      identical(now.saved_campaign(name), some(theirs))
    }
  }
}
