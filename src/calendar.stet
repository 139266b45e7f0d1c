// How one customer's days fill up, as the campaigns pick in turn.
import ./days { Day, DaySet }
import ./names { Name }
import ./outcome { Rank }
import ./terms { Limit }
import ./week { Mailing }

part proofs/calendar

// A campaign that filled at least one day, and all the days that were full after its turn.
data Filling { sender: Rank, full: DaySet }

pub type Calendar {
  pub readonly daily: Limit,
  pub readonly messages: [Int; 7] = [0; 7],  // By day.
  pub readonly full: DaySet = DaySet.new(),
  fillings: List<Filling> = [],  // There are at most seven, however many campaigns there are.
}

pub fn Calendar.new(daily: Limit) -> Calendar { Calendar { daily } }

// Records a message on each of these days.
pub fn Calendar.book(edit self, sender: Rank, days: DaySet) {
  claim @is_booking_of(old self, sender, days)

  was_full = @full
  for day in Day.all {
    if not days.has(day) { continue }
    @messages[Int(day)] += 1
    if @messages[Int(day)] >= @daily { @full.add(day) }
  }

  if @full != was_full { @fillings.push(Filling { sender, full: @full }) }
}

// Returns the sender whose messages first left fewer than `needed` of these days open, if any has.
pub fn Calendar.blocker(self, usable: DaySet, needed: Int) -> Rank? {
  claim result == first_blocker(@fillings, usable, needed)

  @fillings.first_where(filling => usable.without(filling.full).size() < needed)?.sender
}

spec fn first_blocker(fillings: [Filling], usable: DaySet, needed: Int) -> Rank? {
  at = try fillings.find_where(filling => usable.without(filling.full).size() < needed)
  fillings[at].sender
}

pub spec fn Calendar.is_booking_of(self, was: Calendar, sender: Rank, days: DaySet) -> Bool {
  filling = Filling { sender, full: @full }
  @daily == was.daily
    and @fillings == if @full == was.full { was.fillings } else { was.fillings + [filling] }
    and every day: Day {
      fills_up = days.has(day) and @messages[Int(day)] >= @daily
      @messages[Int(day)] == was.messages[Int(day)] + Int(days.has(day))
        and @full.has(day) == (was.full.has(day) or fills_up)
    }
}

// Whether it gives the answers that the plain rules do for these mailings. `names` is by rank.
pub spec fn Calendar.is_record_of(self, mailings: [Mailing], names: [Name]) -> Bool {
  opaque
  @full == week.full_days(mailings, @daily)
    and every day: Day { @messages[Int(day)] == week.messages_on(mailings, day) }
    and every usable: DaySet {
      every needed in 0..usable.size() + 1 { @finds_blocker(usable, needed, mailings, names) }
    }
}

spec fn Calendar.finds_blocker(
  self,
  usable: DaySet,
  needed: Int,
  mailings: [Mailing],
  names: [Name],
) -> Bool {
  opaque
  has_days = usable.without(@full).size() >= needed
  rival = week.blocker(usable, needed, mailings, @daily)
  rank = first_blocker(@fillings, usable, needed) else return has_days and rival is none
  not has_days and rank < names.size and rival == names[rank]
}
