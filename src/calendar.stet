// How one customer's days fill up, as the campaigns pick in turn.
import ./days { Day, DaySet }
import ./outcome { Rank }
import ./terms { Limit }

// A campaign that filled at least one day, and all the days that were full after its turn.
data Filling { sender: Rank, full: DaySet }

pub type Calendar {
  pub readonly daily: Limit,
  pub readonly messages: [Int; 7] = [0; 7],  // By day.
  pub readonly full: DaySet = DaySet.new(),
  fillings: List<Filling> = [],  // There are at most seven, however many campaigns there are.
}

pub fn Calendar.new(daily: Limit) -> Calendar { Calendar { daily } }

// Records a message on each of these days.
pub fn Calendar.book(edit self, sender: Rank, days: DaySet) {
  was_full = @full
  for day in Day.all {
    if not days.has(day) { continue }
    @messages[Int(day)] += 1
    if @messages[Int(day)] >= @daily { @full.add(day) }
  }

  if @full != was_full { @fillings.push(Filling { sender, full: @full }) }
}

// Returns the sender whose messages first left fewer than `needed` of these days open, if any has.
pub fn Calendar.blocker(self, usable: DaySet, needed: Int) -> Rank? {
  @fillings.first_where(filling => usable.without(filling.full).size() < needed)?.sender
}
