// What's true of every State that the server can reach. A new one is valid, `State.rules` has every
// change prove that it stays so, and the promises to marketers and customers follow from that.
part of state

// ## A valid board

pub spec fn State.is_valid(self) -> Bool {
  opaque
  @has_one_order()
    and @has_sound_campaigns()
    and @has_room_for_rosters()
    and @has_days_for_rosters()
    and @has_true_tallies()
    and @has_sound_locks()
}

// Each campaign is saved under its own name, and no two were created or finalized at one revision.
pub spec fn State.has_one_order(self) -> Bool { has_no_ties(@campaigns) }

spec fn has_no_ties(campaigns: store.Table<Name, Campaign>) -> Bool {
  every name: Name {
    if campaigns.row(name) is some(one) {
      one.name == name and every rival: Name {
        if rival != name and campaigns.row(rival) is some(other) { cannot_tie(one, other) }
      }
    }
  }
}

spec fn cannot_tie(one: Campaign, other: Campaign) -> Bool {
  one.created_at != other.created_at
    and (one.roster is none or one.roster?.finalized_at != other.roster?.finalized_at)
}

spec fn State.has_sound_campaigns(self) -> Bool {
  every name: Name {
    if @campaigns.row(name) is some(found) {
      found.is_older_than(@revision) and found.has_true_roster(@terms.customers)
    }
  }
}

// Only a finalized campaign's own and backup days are locked.
pub spec fn State.has_sound_locks(self) -> Bool {
  opaque
  every name: Name {
    every day: Day {
      if @locked_days(name).has(day) { @may_lock(name, day) }
    }
  }
}

pub spec fn State.may_lock(self, name: Name, day: Day) -> Bool {
  @saved_campaign(name) is some(found) and found.is_final() and found.usable_days().has(day)
}

spec fn State.has_room_for_rosters(self) -> Bool {
  every id in 0..@terms.customers { @week().reserved(id) <= @terms.limit }
}

// A customer who has opted out gets none of what's reserved, so a move may overbook their day.
spec fn State.has_days_for_rosters(self) -> Bool {
  every id in 0..@terms.customers {
    every day: Day {
      @known_customer(id).has_opted_out or @week().reserved_on(id, day) <= @terms.daily
    }
  }
}

// Whether a roster would keep every customer within the daily limit, along with its rivals'.
spec fn State.has_days_for(self, next: Campaign) -> Bool {
  opaque
  every id in 0..@terms.customers {
    every day: Day {
      replaced = @saved_campaign(next.name)?.reserved_on(id, day) else 0
      @known_customer(id).has_opted_out
        or @week().reserved_on(id, day) - replaced + next.reserved_on(id, day) <= @terms.daily
    }
  }
}

// Every campaign has a tally, and each of its numbers is what a recount of everyone would give.
spec fn State.has_true_tallies(self) -> Bool {
  every name: Name {
    (@tallies.row(name) is none) == (@campaigns.row(name) is none) and every heading: Heading {
      @saved_count(name, heading) == @recount(name, heading, @everyone())
    }
  }
}

spec fn State.keeps_locked_days(self, next: Campaign) -> Bool {
  opaque
  every day: Day {
    if @locked_days(next.name).has(day) { next.usable_days().has(day) }
  }
}

// Whether `put_campaign` keeps the State valid. The campaign has to be new, replace a draft, or
// be a move of a finalized one that keeps its locked days.
pub spec fn State.may_put(self, next: Campaign) -> Bool {
  is_next_version = match @saved_campaign(next.name) {
    none => next.created_at == @revision
    some(was) if was.is_final() =>
      return next.is_one_move_from(was) and @has_days_for(next) and @keeps_locked_days(next)
    some(was) => next.created_at == was.created_at and next.holdout_seed == was.holdout_seed
  }

  roster = next.roster else return is_next_version
  is_next_version
    and roster.finalized_at == @revision
    and next.has_true_roster(@terms.customers)
    and @has_days_for(next)
    and every id in 0..@terms.customers { @week().reserved(id) + next.reserved(id) <= @terms.limit }
}

// ## What a change has to keep true

// Whether the board may go from `was` to this in one change.
pub spec fn State.is_valid_after(self, was: State) -> Bool {
  @is_valid() and @may_follow(was) and @records_changes_since(was)
}

// Whether a change from `was` keeps every opt-out, and within a week, the draw of every comparison
// group, and every finalized campaign with its locks, apart from a move.
pub spec fn State.may_follow(self, was: State) -> Bool {
  keeps_opt_outs = every id: CustomerId {
    if was.has_recorded_opt_out(id) { @has_recorded_opt_out(id) }
  }

  keeps_campaigns = every name: Name {
    if was.campaigns.row(name) is some(earlier) {
      @terms == was.terms
        and if earlier.is_final() {
          @campaigns.row(name) is some(kept)
            and (identical(kept, earlier) or kept.is_one_move_from(earlier))
            and was.locked_days(name).without(@locked_days(name)) == DaySet.new()
        }
        and if @campaigns.row(name) is some(later) { later.holdout_seed == earlier.holdout_seed }
    }
  }

  keeps_opt_outs and (@terms.week > was.terms.week or keeps_campaigns)
}

// Whether a change from `was` left the campaign with the same settings, and the same numbers of
// recipients and of messages on each day, less any who opted out. The recount is of the old
// campaigns, with the new opt-outs.
pub spec fn State.leaves_alone(self, was: State, name: Name) -> Bool {
  identical(@saved_campaign(name), was.saved_campaign(name))
    and @saved_count(name, :recipients) == was.recount(name, :recipients, @everyone())
    and every day: Day {
      @saved_count(name, :sends(day)) == was.recount(name, :sends(day), @everyone())
    }
}

// Whether a change from `was` gave its new revision to just the campaigns that it didn't leave
// alone.
pub spec fn State.records_changes_since(self, was: State) -> Bool {
  @revision >= was.revision and every name: Name {
    @saved_campaign(name) is none
      or if @leaves_alone(was, name) {
        @last_changed(name) == was.last_changed(name)
      } else {
        @last_changed(name) == @revision and @revision > was.revision
      }
  }
}

// ## The promises

// What the campaign with this name does about a customer.
pub spec fn State.verdict(self, name: Name, id: Int) -> Verdict {
  found = @campaigns.row(name) else return :unmatched
  if 0 <= id < @terms.customers { @week().verdict(found, @known_customer(id)) } else { :unmatched }
}

// The days on which it mails them.
pub spec fn State.days_for(self, name: Name, id: Int) -> DaySet {
  found = @campaigns.row(name) else return DaySet.new()
  week.days_for(found, @verdict(name, id))
}

// Whether every campaign mails each customer on the days that it did in `was`.
pub spec fn State.has_same_messages(self, was: State) -> Bool {
  opaque
  every name: Name {
    every id: CustomerId { @days_for(name, id) == was.days_for(name, id) }
  }
}

// Whether the campaign has the four lists and the losses that it had in `was`, and the same
// messages, except that all those on `from` are now on `to`.
pub spec fn State.has_moved_whole(self, was: State, name: Name, from: Day, to: Day) -> Bool {
  opaque
  was.saved_campaign(name) is some(earlier)
    and @saved_campaign(name) is some(later)
    and later.is_move_of(earlier, from, to)
    and every id: CustomerId {
      (before, after) = (was.days_for(name, id), @days_for(name, id))
      @verdict(name, id).differs_only_in_days(was.verdict(name, id))
        and after.has(to) == before.has(from)
        and not after.has(from)
        and every day: Day {
          day == from or day == to or after.has(day) == before.has(day)
        }
    }
}

// Whether the finalized campaigns leave `to` open for everyone whom this campaign mails on `from`.
pub spec fn State.is_open_to_all(self, name: Name, from: Day, to: Day) -> Bool {
  opaque
  every id in 0..@terms.customers {
    if @days_for(name, id).has(from) { @week().reserved_on(id, to) < @terms.daily }
  }
}

// **The limit.** No customer gets more messages in the week than the limit.
pub proof fn nobody_exceeds_the_limit(state: State, id: CustomerId) {
  require state.is_valid(), id < state.terms.customers

  claim state.week().messages_to(state.known_customer(id)) <= state.terms.limit

  week_lists_the_table(state)
  week.stays_within_limit(state.week(), state.known_customer(id))
}

// **The daily limit.** No customer gets more messages on one day than the daily limit.
pub proof fn nobody_exceeds_the_daily_limit(state: State, id: CustomerId, day: Day) {
  require state.is_valid(), id < state.terms.customers

  claim state.week().messages_to_on(state.known_customer(id), day) <= state.terms.daily

  week_lists_the_table(state)
  week.stays_within_daily_limit(state.week(), state.known_customer(id), day)
}

// **Drafts.** A draft accounts for just the customers who match it. Its comparison group doesn't
// depend on its rivals, and it gets every eligible customer who has room when its turn comes.
pub proof fn draft_gets_all_who_have_room(state: State, draft: Campaign, id: CustomerId) {
  require state.is_valid(), state.has_draft(draft), id < state.terms.customers

  spec customer = state.known_customer(id)
  spec matches = draft.audience.matches(customer)
  spec is_eligible = matches and not customer.has_opted_out and not draft.holds_out(id)
  spec has_room =
    state.week().messages_before(draft, customer) + draft.days.size <= state.terms.limit
  spec earlier =
    week.inbox(state.week().earlier_picks(draft), state.terms.limit, state.terms.daily, customer)
  spec has_days = week.has_days_for(draft, earlier.mailings, state.terms.daily)
  claim match state.verdict(draft.name, id) {
    :unmatched => not matches
    :opted_out => matches and customer.has_opted_out
    :held_out => matches and not customer.has_opted_out and draft.holds_out(id)
    :recipient | :recipient_on(_) => is_eligible and has_room and has_days
    :lost_to(_) => is_eligible and not has_room
    :clash_with(_) => is_eligible and has_room and not has_days
  }

  week_lists_the_table(state)
  rank = state.week().campaigns.find_where(each => each.name == draft.name) else return
  week.verdict_at_rank(state.week(), rank, customer)
  week.messages_before_rank(state.week(), rank, customer)
}

// **Blame.** The rival that a draft loses a customer to picked earlier, and does mail them. If it
// took their room in the week, the draft still fitted before its messages, and no longer did after.
pub proof fn named_rival_took_the_customer(state: State, draft: Campaign, id: CustomerId) {
  require state.is_valid(), state.has_draft(draft), id < state.terms.customers
  require draft.days.size <= state.terms.limit  // No Lineup can hold a draft that has more.

  spec verdict = state.verdict(draft.name, id)
  claim if verdict is :lost_to(named) | :clash_with(named) {
    named is some(name)
      and state.saved_campaign(name) is some(rival)
      and rival.picks_before(draft)
      and state.verdict(name, id).is_recipient()
  }

  claim if verdict is :lost_to(some(name)) and state.saved_campaign(name) is some(rival) {
    before = state.week().messages_before(rival, state.known_customer(id))
    before <= state.terms.limit - draft.days.size < before + rival.days.size
  }

  week_lists_the_table(state)
  rank = state.week().campaigns.find_where(each => each.name == draft.name) else return
  week.rival_is_a_sender(state.week(), rank, state.known_customer(id))
}

// **Opting out.** Nobody who has opted out is a recipient, even of a finalized campaign.
pub proof fn no_opt_out_is_mailed(state: State, name: Name, id: CustomerId) {
  require state.has_recorded_opt_out(id) or state.known_customer(id).has_opted_out

  claim state.verdict(name, id) is :opted_out | :unmatched
}

// **Opting out.** No change opts a customer back in, not even a new week.
pub proof fn no_opt_out_is_undone(was: State, now: State, id: CustomerId) {
  require now.may_follow(was), was.known_customer(id).has_opted_out

  claim now.known_customer(id).has_opted_out
}

// **Finalizing.** During its week, only an opt-out moves a customer among a finalized campaign's
// four lists, and that takes them off every day's. Otherwise their days only change along with the
// campaign's.
pub proof fn finalized_lists_stay(was: State, now: State, name: Name, id: CustomerId) {
  require now.may_follow(was), now.terms.week == was.terms.week
  require was.saved_campaign(name) is some(found) and found.is_final()

  spec has_same_days =
    now.saved_campaign(name)?.usable_days() == was.saved_campaign(name)?.usable_days()
  claim if now.has_recorded_opt_out(id) {
    now.days_for(name, id) == DaySet.new()
  } else if has_same_days {
    now.verdict(name, id) == was.verdict(name, id)
      and now.days_for(name, id) == was.days_for(name, id)
  } else {
    now.verdict(name, id).differs_only_in_days(was.verdict(name, id))
  }

  if id < was.terms.customers
      and was.saved_campaign(name) is some(earlier)
      and now.saved_campaign(name) is some(later)
      and later.is_one_move_from(earlier) {
    move_keeps_the_rest(earlier, later)
    finalized_follows_its_roster(was, name, earlier, id)
    finalized_follows_its_roster(now, name, later, id)
  }
}

// Whether every change after revision `seen`, as far as `boards[last]`, left the campaign alone.
spec fn is_left_alone(boards: [State], last: Int, name: Name, seen: Int) -> Bool {
  every at in 1..last + 1 {
    if boards[at].revision > seen { boards[at].leaves_alone(boards[at - 1], name) }
  }
}

// **Finalizing what was seen.** The one revision that's saved for a campaign gives the same answer
// as the board's whole past, which starts from before the campaign was created.
pub proof fn last_changed_sums_up_the_past(boards: [State], last: Int, name: Name, seen: Int) {
  require 0 <= last < boards.size, boards[0].saved_campaign(name) is none
  require every at in 1..boards.size { boards[at].records_changes_since(boards[at - 1]) }

  claim every at in 0..last { boards[at].revision <= boards[last].revision }
  claim if boards[last].saved_campaign(name) is not none {
    (boards[last].last_changed(name) <= seen) == is_left_alone(boards, last, name, seen)
  }

  if last > 0 { last_changed_sums_up_the_past(boards, last - 1, name, seen) }
}

// **The comparison group.** A campaign never mails its own, even once it's finalized.
pub proof fn no_comparison_group_is_mailed(state: State, name: Name, id: CustomerId) {
  require state.is_valid(), state.saved_campaign(name) is some(found) and found.holds_out(id)

  claim not state.verdict(name, id).is_recipient()
}

// The customers that a campaign has under a heading, in order.
pub spec fn State.members(self, name: Name, heading: Heading) -> [Int] {
  range_list(0, @terms.customers).filter(id => @verdict(name, id).is_under(heading))
}

// **The tallies.** Each saved number is how many customers the campaign has under that heading.
pub proof fn tallies_are_exact(state: State, name: Name, heading: Heading) {
  require state.is_valid()

  claim state.saved_count(name, heading) == state.members(name, heading).size

  prove state.has_true_tallies()

  recount_by_id(state, name, heading, state.terms.customers)
}

// **The sum.** A campaign's lists account for every customer in its audience, and nobody else.
pub proof fn lists_cover_the_audience(state: State, name: Name, id: CustomerId) {
  require state.is_valid(), id < state.terms.customers

  claim if state.saved_campaign(name) is some(found) {
    (state.verdict(name, id) is not :unmatched) == found.audience.matches(state.known_customer(id))
  }

  prove state.has_sound_campaigns()
}

pub spec fn State.is_listed(self, name: Name, group: Group, id: Int) -> Bool {
  verdict = @verdict(name, id)
  match group {
    :recipients => verdict.is_recipient()
    :opted_out => verdict is :opted_out
    :held_out => verdict is :held_out
    :lost => verdict is :lost_to(_) | :clash_with(_)
    :mailed_on(day) => @days_for(name, id).has(day)
  }
}

// **The day lists.** A recipient is on as many of them as the campaign has `days`, each for one of
// its own or backup days, and nobody else is on any.
pub proof fn day_lists_share_out_the_recipients(state: State, found: Campaign, id: CustomerId) {
  require state.is_valid(), identical(state.saved_campaign(found.name), some(found))

  claim Day.all.count(day => state.is_listed(found.name, :mailed_on(day), id))
    == if state.is_listed(found.name, :recipients, id) { found.days.size } else { 0 }
  claim every day: Day {
    if state.is_listed(found.name, :mailed_on(day), id) {
      found.days.has(day) or found.backup.has(day)
    }
  }

  verdict_has_right_days(state, found.name, found, id)
  days.own_days_are_distinct(found.days)
  prove Day.all.count(day => state.is_listed(found.name, :mailed_on(day), id))
    == state.days_for(found.name, id).size()
}

// The part of a campaign's list that starts at customer `from`, and stops before `to`.
pub spec fn State.listed(self, name: Name, group: Group, from: Int, to: Int) -> [Int] {
  range_list(from, to).filter(id => @is_listed(name, group, id))
}

// **The sum.** Every campaign has a tally, which has the size of each of its four lists, and of
// each day's.
pub proof fn tallies_agree_with_lists(state: State, name: Name, group: Group) {
  require state.is_valid(), state.saved_campaign(name) is not none

  claim state.saved_campaign(name) is some(found)
    and state.saved_tally(name) is some(saved)
    and saved.size_of(group, found) == state.listed(name, group, 0, state.terms.customers).size

  prove state.has_true_tallies()
  prove every heading: Heading {
    state.saved_count(name, heading) == count_under(state, name, heading, state.terms.customers)
  } by {
    recount_by_id(state, name, heading, state.terms.customers)
  }

  if state.saved_campaign(name) is some(found) {
    lists_by_heading(state, name, found, group, state.terms.customers)
  }
}

// ## What the mailer is shown

// Whether `list` gives pages of this list, as `find_page` has to prove.
pub spec fn State.shows(self, name: Name, group: Group) -> Bool {
  @saved_campaign(name) is not none and if group is :mailed_on(day) { @locked_days(name).has(day) }
}

// Whether the board could go through these states, one change at a time, within a week.
spec fn is_one_week(boards: [State]) -> Bool {
  (every board in boards { board.is_valid() }) and every at in 1..boards.size {
    boards[at].may_follow(boards[at - 1]) and boards[at].terms.week == boards[at - 1].terms.week
  }
}

// **The mailer.** Once a day list could be shown to anyone, it can be for the rest of the week, and
// has the same customers, less those who have opted out.
pub proof fn shown_day_lists_stay(
  boards: [State],
  first: Int,
  last: Int,
  name: Name,
  day: Day,
  id: CustomerId,
) {
  require is_one_week(boards), 0 <= first <= last < boards.size
  require boards[first].shows(name, :mailed_on(day))

  claim boards[last].shows(name, :mailed_on(day))
  claim boards[last].is_listed(name, :mailed_on(day), id)
    == (boards[first].is_listed(name, :mailed_on(day), id)
      and not boards[last].known_customer(id).has_opted_out)

  if first == last { return }
  shown_day_lists_stay(boards, first, last - 1, name, day, id)
  one_change_keeps_a_shown_list(boards[last - 1], boards[last], name, day, id)
}

// Whether any board, as far as `boards[last]`, would have shown the customer on this day list.
spec fn is_handed_out(boards: [State], last: Int, name: Name, day: Day, id: CustomerId) -> Bool {
  any at in 0..last + 1 {
    boards[at].shows(name, :mailed_on(day)) and boards[at].is_listed(name, :mailed_on(day), id)
  }
}

// **The mailer.** All the different day lists on which a customer is shown in a week, at whatever
// times, keep them within the weekly and daily limits.
pub proof fn day_lists_keep_the_limits(
  boards: [State],
  last: Int,
  lists: [(Name, Day)],
  id: CustomerId,
) {
  require is_one_week(boards), 0 <= last < boards.size, lists.all_distinct(list => list)
  require every (name, day) in lists { is_handed_out(boards, last, name, day, id) }

  claim lists.size <= boards[last].terms.limit
  claim every day: Day {
    lists.count(list => list.1 == day) <= boards[last].terms.daily
  }

  is_out = boards[last].known_customer(id).has_opted_out
  prove every (name, day) in lists {
    if is_out {
      last > 0
        and is_handed_out(boards, last - 1, name, day, id)
        and boards[last].terms == boards[last - 1].terms
    } else {
      boards[last].days_for(name, id).has(day)
    }
  } by {
    handed_out_stays(boards, last, name, day, id)
  }

  if not is_out { lists_fit_one_board(boards[last], lists, id) }
  if is_out and lists.size > 0 { day_lists_keep_the_limits(boards, last - 1, lists, id) }
}
