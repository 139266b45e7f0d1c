// Why finalizing changes nobody's messages, though the campaign then picks earlier. It had room
// after the drafts that it overtakes, so they still have room after it, and on the same days.
part of week

// Whether `now` is `was` with the campaign at rank `from` finalized, and so at rank `to`.
pub spec fn is_promoted(was: Week, now: Week, from: Int, to: Int, customer: Customer) -> Bool {
  was.is_in_order()
    and now.is_in_order()
    and now.limit == was.limit
    and now.daily == was.daily
    and 0 <= to <= from < was.campaigns.size
    and now.campaigns.size == was.campaigns.size
    and identical(now.campaigns.without(to), was.campaigns.without(from))
    and identical(was.campaigns[from], Campaign { ..now.campaigns[to], roster: none })
    and now.campaigns[to].is_final()
    and now.verdict(now.campaigns[to], customer) == was.verdict(was.campaigns[from], customer)
}

// Whether they give the same messages. A customer who's lost may be lost for another reason.
spec fn are_mailed_alike(one: Verdict, other: Verdict) -> Bool {
  one == other or not (one.is_recipient() or other.is_recipient())
}

// Whether `more` has `extra` messages more than `fewer` in the week, and one more on each of `on`.
spec fn is_fuller_by(more: Inbox, fewer: Inbox, extra: Int, on: DaySet) -> Bool {
  more.senders.size == fewer.senders.size + extra and every day: Day {
    messages_on(more.mailings, day) == messages_on(fewer.mailings, day) + Int(on.has(day))
  }
}

// Whether an inbox has room for `extra` messages, on those days.
spec fn Week.has_room(self, so_far: Inbox, extra: Int, on: DaySet) -> Bool {
  (extra == 0 or so_far.senders.size + extra <= @limit) and every day: Day {
    if on.has(day) { messages_on(so_far.mailings, day) < @daily }
  }
}

spec fn Week.inbox_before(self, rank: Int, customer: Customer) -> Inbox {
  opaque
  if not 0 <= rank <= @campaigns.size { return Inbox {} }
  inbox(@campaigns[..rank], @limit, @daily, customer)
}

spec fn Week.sent_by(self, sender: Campaign, customer: Customer) -> Int {
  if @verdict(sender, customer).is_recipient() { sender.days.size } else { 0 }
}

pub spec fn Week.days_of(self, sender: Campaign, customer: Customer) -> DaySet {
  days_for(sender, @verdict(sender, customer))
}

pub proof fn finalized_picks_no_later(was: Week, now: Week, from: Int, to: Int) {
  require was.is_in_order(), 0 <= from < was.campaigns.size, not was.campaigns[from].is_final()
  require now.is_in_order(), 0 <= to < now.campaigns.size, now.campaigns[to].is_final()
  require identical(now.campaigns.without(to), was.campaigns.without(from))

  claim to <= from, now.campaigns.size == was.campaigns.size
}

pub proof fn rival_keeps_its_days(
  was: Week,
  now: Week,
  from: Int,
  to: Int,
  customer: Customer,
  rank: Int,
) {
  require is_promoted(was, now, from, to, customer), 0 <= rank < was.campaigns.size, rank != from

  spec rival = was.campaigns[rank]
  claim now.days_of(rival, customer) == was.days_of(rival, customer)

  if to <= rank < from {
    overtaken_are_alike(was, now, from, to, customer, rank + 1)
  } else if rank > from {
    later_are_alike(was, now, from, to, customer, rank + 1)
  }
}

proof fn overtaken_are_alike(
  was: Week,
  now: Week,
  from: Int,
  to: Int,
  customer: Customer,
  count: Int,
) {
  require is_promoted(was, now, from, to, customer), to <= count <= from

  spec extra = was.sent_by(was.campaigns[from], customer)
  spec on = was.days_of(was.campaigns[from], customer)
  claim is_fuller_by(
    now.inbox_before(count + 1, customer),
    was.inbox_before(count, customer),
    extra,
    on,
  )
  claim if count > to {
    now.days_of(was.campaigns[count - 1], customer)
      == was.days_of(was.campaigns[count - 1], customer)
  }

  if count == to { return }

  overtaken_are_alike(was, now, from, to, customer, count - 1)
  had_room_earlier(was, from, customer, count)
  turns_are_alike(was, now, count - 1, count, customer, extra, on)
}

proof fn later_are_alike(was: Week, now: Week, from: Int, to: Int, customer: Customer, count: Int) {
  require is_promoted(was, now, from, to, customer), from < count <= was.campaigns.size

  claim is_fuller_by(
    now.inbox_before(count, customer),
    was.inbox_before(count, customer),
    0,
    DaySet.new(),
  )
  claim if count > from + 1 {
    now.days_of(was.campaigns[count - 1], customer)
      == was.days_of(was.campaigns[count - 1], customer)
  }

  if count == from + 1 {
    overtaken_are_alike(was, now, from, to, customer, from)
    one_turn(was, from, customer)
    return
  }

  later_are_alike(was, now, from, to, customer, count - 1)
  turns_are_alike(was, now, count - 1, count - 1, customer, 0, DaySet.new())
}

proof fn one_turn(week: Week, rank: Int, customer: Customer) {
  require week.is_in_order(), 0 <= rank < week.campaigns.size

  spec picker = week.campaigns[rank]
  spec before = week.inbox_before(rank, customer)
  spec after = week.inbox_before(rank + 1, customer)
  claim week.verdict(picker, customer)
    == verdict_after(before, week.limit, week.daily, picker, customer)
  claim is_fuller_by(after, before, week.sent_by(picker, customer), week.days_of(picker, customer))

  verdict_at_rank(week, rank, customer)
}

proof fn had_room_earlier(week: Week, rank: Int, customer: Customer, earlier: Int) {
  require week.is_in_order(), 0 <= earlier <= rank < week.campaigns.size
  require not week.campaigns[rank].is_final()
  decreases rank - earlier

  spec draft = week.campaigns[rank]
  spec so_far = week.inbox_before(earlier, customer)
  claim week.has_room(so_far, week.sent_by(draft, customer), week.days_of(draft, customer))

  one_turn(week, earlier, customer)
  if earlier == rank {
    draft_takes_open_days(week, so_far, draft, customer)
  } else {
    had_room_earlier(week, rank, customer, earlier + 1)
  }
}

// A campaign does the same after some extra messages, if they'd have fitted after its own.
proof fn turns_are_alike(
  was: Week,
  now: Week,
  rank: Int,
  new_rank: Int,
  customer: Customer,
  extra: Int,
  on: DaySet,
) {
  require was.is_in_order(), now.is_in_order(), now.limit == was.limit, now.daily == was.daily
  require 0 <= rank < was.campaigns.size, 0 <= new_rank < now.campaigns.size, extra >= 0

  spec picker = was.campaigns[rank]
  spec fewer = was.inbox_before(rank, customer)
  spec more = now.inbox_before(new_rank, customer)
  spec after = was.inbox_before(rank + 1, customer)

  require identical(now.campaigns[new_rank], picker)
  require is_fuller_by(more, fewer, extra, on), was.has_room(after, extra, on)

  claim now.days_of(picker, customer) == was.days_of(picker, customer)
  claim is_fuller_by(now.inbox_before(new_rank + 1, customer), after, extra, on)

  one_turn(was, rank, customer)
  one_turn(now, new_rank, customer)
  if not picker.is_final() {
    draft_takes_open_days(was, fewer, picker, customer)
    draft_is_undisturbed(was, picker, customer, fewer, more)
  }

  // So both inboxes grow by the same messages.
  prove are_mailed_alike(was.verdict(picker, customer), now.verdict(picker, customer))
}

proof fn draft_is_undisturbed(
  week: Week,
  draft: Campaign,
  customer: Customer,
  fewer: Inbox,
  more: Inbox,
) {
  spec verdict = verdict_after(fewer, week.limit, week.daily, draft, customer)

  require not draft.is_final(), fewer.senders.size <= more.senders.size
  require if verdict.is_recipient() { more.senders.size + draft.days.size <= week.limit }
  require every day: Day {
    messages_on(fewer.mailings, day) <= messages_on(more.mailings, day)
      and if days_for(draft, verdict).has(day) { messages_on(more.mailings, day) < week.daily }
  }

  claim are_mailed_alike(verdict, verdict_after(more, week.limit, week.daily, draft, customer))

  full = full_days(fewer.mailings, week.daily)
  fuller = full_days(more.mailings, week.daily)
  still_open = draft.usable_days().without(fuller)
  days.subset_is_no_larger(still_open, draft.usable_days().without(full))
  if verdict.is_recipient() {
    days.own_days_are_distinct(draft.days)
    days.subset_is_no_larger(days_for(draft, verdict), still_open)
    if verdict is :recipient_on(_) { same_days_are_chosen(draft, full, fuller) }
  }
}

// Filling days that a draft didn't choose doesn't change its choice.
proof fn same_days_are_chosen(draft: Campaign, full: DaySet, fuller: DaySet) {
  spec chosen = draft.days_around(full)
  spec again = draft.days_around(fuller)

  require chosen.size() == again.size()
  require every day: Day {
    if full.has(day) { fuller.has(day) }
  }

  require every day: Day { not (chosen.has(day) and fuller.has(day)) }

  claim again == chosen

  if draft.backup.find_where(day => again.has(day) and not chosen.has(day)) is some(gained) {
    prove every day: Day {
      if chosen.has(day) { again.has(day) }
    } by {
      if draft.backup.find(day) is some(at) {
        prove not draft.backup[..at].has(day), not draft.backup[..gained].has(draft.backup[gained])
      }
    }

    days.subset_is_no_larger(chosen, again)
  } else {
    days.subset_is_no_larger(again, chosen)
  }

  days.same_days_are_equal(again, chosen)
}
