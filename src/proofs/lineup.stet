// Lemmas about one campaign's turn in `Lineup.place`.
part of lineup

spec fn Lineup.names(self) -> [Name] { @campaigns.map(each => each.name) }

// Whether this is the calendar that `place` keeps for a customer who has this inbox.
spec fn Lineup.stands_for(self, record: Calendar, inbox: Inbox) -> Bool {
  opaque
  record.daily == @daily
    and if @daily < @limit {
      record.is_record_of(inbox.mailings, @names())
    } else {
      record.is_record_of([], @names()) and inbox.mailings.size <= inbox.senders.size
    }
}

proof fn decision_agrees(
  lineup: Lineup,
  draft: Campaign,
  customer: Customer,
  senders: List<Rank>,
  record: Calendar,
  inbox: Inbox,
) {
  require not draft.is_final(), draft.days.size <= lineup.limit, draft.has_distinct_days()
  require lineup.stands_for(record, inbox), inbox.senders.size == senders.size
  require every at, sender in senders { lineup.names().get(sender) == inbox.senders[at] }

  claim decide(draft, customer, senders, lineup.limit, record).named(lineup.names())
    == week.verdict_after(inbox, lineup.limit, lineup.daily, draft, customer)

  usable = draft.usable_days()
  if lineup.daily < lineup.limit {
    calendar.blocker_agrees(record, usable, draft.days.size, inbox.mailings, lineup.names())
  } else if senders.size < lineup.limit {
    calendar.blocker_agrees(record, usable, draft.days.size, [], lineup.names())
    days.same_days_are_equal(record.full, week.full_days(inbox.mailings, lineup.daily))
  }
}

proof fn calendar_keeps_up(
  lineup: Lineup,
  rank: Int,
  customer: Customer,
  outcome: Outcome,
  was: Calendar,
  now: Calendar,
) {
  require 0 <= rank < lineup.campaigns.size

  spec picker = lineup.campaigns[rank]
  spec before = week.inbox(lineup.campaigns[..rank], lineup.limit, lineup.daily, customer)
  spec after = week.inbox(lineup.campaigns[..rank + 1], lineup.limit, lineup.daily, customer)

  require lineup.stands_for(was, before)
  require outcome.named(lineup.names_for(picker))
    == week.verdict_after(before, lineup.limit, lineup.daily, picker, customer)
  require if outcome.is_recipient() and lineup.daily < lineup.limit {
    now.is_booking_of(was, Rank(rank), picker.days_for(outcome))
  } else {
    identical(now, was)
  }

  claim lineup.stands_for(now, after)

  if outcome.is_recipient() and lineup.daily < lineup.limit {
    booked = picker.days_for(outcome)
    calendar.booking_is_recorded(was, now, Rank(rank), booked, before.mailings, lineup.names())
  }
}
