// One campaign, as its owner has set it up.
import random
import sha256
import ./audience { Audience }
import ./customers { CustomerId, ListSize }
import ./days { Day, Days, DaySet }
import ./names { Name }
import ./outcome { Group, Outcome, Verdict }
import ./week

part moving, proofs/moving

// The share of a campaign's audience that's held out, in percent.
pub type Holdout = Int where 1 <= it <= 99

// What a campaign did about each customer when it was finalized.
pub data Roster {
  finalized_at: Int,        // The board's revision at that time.
  outcomes: List<Outcome>,  // By customer.
  rivals: List<Name>,       // By their rank at that time.
}

pub data Campaign {
  name: Name,
  owner: Name,
  created_at: Int,  // The board's revision at that time.
  holdout_seed: u64,
  audience: Audience,
  days: Days = [:mon],
  backup: List<Day> = [],  // In order of preference.
  priority: Size = 50,
  holdout: Holdout = 10,
  roster: Frozen<Roster>? = none,  // A draft has none.
}

pub fn Campaign.is_final(self) -> Bool { @roster is not none }

// Whether it was created before this revision, and finalized before it too unless it's a draft.
pub spec fn Campaign.is_older_than(self, revision: Int) -> Bool {
  @created_at < revision and if @roster is some(roster) { roster.finalized_at < revision }
}

// Whether its roster, if any, has just the customers who match, mails none who are held out, and
// gives each recipient the right number of days.
pub spec fn Campaign.has_true_roster(self, list_size: ListSize) -> Bool {
  roster = @roster else return true
  every id in 0..list_size {
    roster.outcomes.get(id) is some(outcome)
      and (outcome is not :unmatched) == @audience.matches(customers.make_up(id))
      and not (outcome.is_recipient() and @holds_out(id))
      and @has_right_days(outcome.named(roster.rivals))
  }
}

// Whether a recipient has as many days as the campaign does, all of them its own or backup days.
// They're spelled out just if it has backup days.
pub spec fn Campaign.has_right_days(self, verdict: Verdict) -> Bool {
  opaque
  if verdict is :recipient { return @backup.is_empty() }
  :recipient_on(chosen) = verdict else return true
  not @backup.is_empty() and chosen.size() == @days.size and every day: Day {
    if chosen.has(day) { @days.has(day) or @backup.has(day) }
  }
}

// How many of a customer's messages are reserved because this campaign was finalized.
pub fn Campaign.reserved(self, id: CustomerId) -> Int {
  if @roster is some(roster)
      and roster.outcomes.get(id) is some(outcome)
      and outcome.is_recipient() {
    @days.size
  } else {
    0
  }
}

// How many of those are on this day.
pub spec fn Campaign.reserved_on(self, id: CustomerId, day: Day) -> Int {
  opaque

  claim 0 <= result <= Int(@is_final())

  roster = @roster else return 0
  Int(@days_for(roster.outcomes.get(id) else :unmatched).has(day))
}

// Whether it was finalized with a message for this customer on this day. They may have opted out
// since.
pub fn Campaign.reserves(self, id: CustomerId, day: Day) -> Bool {
  claim Int(result) == @reserved_on(id, day)

  @roster is some(roster)
    and roster.outcomes.get(id) is some(outcome)
    and @days_for(outcome).has(day)
}

// The days on which a customer who has this outcome gets its messages.
pub fn Campaign.days_for(self, outcome: Outcome) -> DaySet {
  match outcome {
    :recipient => DaySet.of(@days)
    :recipient_on(days) => days
    :unmatched | :opted_out | :held_out | :lost_to(_) | :clash_with(_) => DaySet.new()
  }
}

// Whether a customer who has this outcome is on that list.
pub fn Campaign.lists(self, outcome: Outcome, group: Group) -> Bool {
  match group {
    :recipients => outcome.is_recipient()
    :opted_out => outcome is :opted_out
    :held_out => outcome is :held_out
    :lost => outcome.rival() is not none
    :mailed_on(day) => @days_for(outcome).has(day)
  }
}

// Whether no backup day is repeated, or is also one of its own days.
pub fn Campaign.has_distinct_days(self) -> Bool {
  @usable_days().size() == @days.size + @backup.size
}

// Its own and backup days together.
pub fn Campaign.usable_days(self) -> DaySet {
  claim every day: Day { result.has(day) == (@days.has(day) or @backup.has(day)) }
  claim never panics

  var usable = DaySet.of(@days)
  for day in @backup { usable.add(day) }

  usable
}

// Keeps each of its own days that isn't full, and makes up the rest from its first open backup
// days.
pub fn Campaign.days_around(self, full: DaySet) -> DaySet {
  spec open = @usable_days().without(full)
  claim every day: Day {
    if result.has(day) { open.has(day) }
  }

  claim every day in @days { result.has(day) or full.has(day) }
  claim if open.size() >= @days.size { result.size() == @days.size }

  // **Backup days.** None is taken while one that's preferred is left open.
  claim every later, day in @backup {
    if result.has(day) and not @days.has(day) and not @backup[..later].has(day) {
      every preferred in @backup[..later] { result.has(preferred) or full.has(preferred) }
    }
  }

  claim never panics

  proof days.own_days_are_distinct(@days)
  var chosen = DaySet.of(@days).without(full)
  for at, day in @backup {
    invariant every each: Day {
      if chosen.has(each) { @days.has(each) or @backup[..at].has(each) }
    }

    invariant chosen.size() <= @days.size
    invariant chosen.size() == @days.size
      or every each in @backup[..at] { chosen.has(each) or full.has(each) }

    if chosen.size() < @days.size and not full.has(day) { chosen.add(day) }
  }

  chosen
}

// Each campaign has a comparison group of its own, and deleting the campaign and creating it again
// doesn't draw another.
pub fn holdout_seed(week: Int, name: Str) -> u64 { sha256.sha256("{week}/{name}").load_be64(0) }

// Returns whether this customer goes in the comparison group, should they match.
pub fn Campaign.holds_out(self, id: CustomerId) -> Bool { draw(@holdout_seed, id) < @holdout }

// A customer's own number from 0 to 99, which the campaign's settings don't affect.
fn draw(seed: u64, id: CustomerId) -> Int {
  var rng = random.stream(seed, id)
  rng.below(100)
}

// Finalized campaigns pick first, in the order in which they were finalized. Drafts follow, highest
// priority first. A tie goes to the earlier first sending day, and then to the older campaign.
pub spec fn Campaign.picks_before(self, other: Campaign) -> Bool {
  match (@roster, other.roster) {
    (some(mine), some(theirs)) => mine.finalized_at < theirs.finalized_at
    (some(_), none) => true
    (none, some(_)) => false
    (none, none) if @priority != other.priority => @priority > other.priority
    (none, none) if @days[0] != other.days[0] => Int(@days[0]) < Int(other.days[0])
    (none, none) => @created_at < other.created_at
  }
}

// The key that sorts campaigns into the order of `picks_before`.
pub fn Campaign.pick_order(self) -> (Int, Int, Int, Int) {
  if @roster is some(roster) { return (0, 0, 0, roster.finalized_at) }
  (1, -@priority, Int(@days[0]), @created_at)
}
