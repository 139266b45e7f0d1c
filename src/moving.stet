// Moving one of a finalized campaign's days.
part of campaign

// Whether `from` is one of its own or backup days, and `to` is neither.
pub fn Campaign.can_move(self, from: Day, to: Day) -> Bool {
  @usable_days().has(from) and not @usable_days().has(to)
}

// Returns the campaign with `to` in place of `from`, in its settings and for each recipient.
pub fn Campaign.moved(self, from: Day, to: Day) -> Campaign {
  require @is_final(), @can_move(from, to)

  claim result.is_move_of(self, from, to)

  roster = @roster else panic("it's finalized")
  outcomes = roster.outcomes.map(outcome => {
    if outcome is :recipient_on(chosen) { :recipient_on(chosen.moved(from, to)) } else { outcome }
  })

  Campaign {
    ..self,
    days: Days(DaySet.of(@days).moved(from, to).in_week_order()),
    backup: @backup.map(day => if day == from { to } else { day }),
    roster: Frozen.of(Roster {
      finalized_at: roster.finalized_at,
      outcomes,
      rivals: roster.rivals,
    }),
  }
}

// ## What counts as a move
//
// The claims and the store's check judge `moved` by these, so they mustn't call it.

// Whether this is the finalized campaign `was` after a move of one of its days.
pub fn Campaign.is_one_move_from(self, was: Campaign) -> Bool {
  Day.all.any(from => Day.all.any(to => @is_move_of(was, from, to)))
}

// Whether `to` has taken the place of `from` throughout, and nothing else differs.
pub fn Campaign.is_move_of(self, was: Campaign, from: Day, to: Day) -> Bool {
  was.can_move(from, to)
    and DaySet.of(@days).is_move_of(DaySet.of(was.days), from, to)
    and @backup.size == was.backup.size
    and every at, day in was.backup {
      @backup[at] == if day == from { to } else { day }
    }
    and was == Campaign { ..self, days: was.days, backup: was.backup, roster: was.roster }
    and was.roster is some(before)
    and @roster is some(after)
    and after.is_move_of(before, from, to)
}

fn Roster.is_move_of(self, was: Roster, from: Day, to: Day) -> Bool {
  @finalized_at == was.finalized_at
    and @rivals == was.rivals
    and @outcomes.size == was.outcomes.size
    and every id, outcome in @outcomes { is_outcome_moved(was.outcomes[id], outcome, from, to) }
}

fn is_outcome_moved(was: Outcome, now: Outcome, from: Day, to: Day) -> Bool {
  :recipient_on(before) = was else return now == was
  now is :recipient_on(after) and after.is_move_of(before, from, to)
}
