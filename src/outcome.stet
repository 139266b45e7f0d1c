// What a campaign does about one customer.
import ./days { Day, DaySet }
import ./names { Name }

pub const max_campaigns = 100

// A campaign's position in the order in which campaigns get their pick.
pub type Rank = u8 where it < max_campaigns

pub type Outcome =
  | unmatched
  | recipient  // They get a message on each of the campaign's own days.
  | opted_out
  | held_out              // They're in the comparison group.
  | lost_to(Rank)         // That rival took the last of the week's room that this campaign needed.
  | clash_with(Rank)      // The week had room, but that rival left too few of the days open.
  | recipient_on(DaySet)  // A campaign that has backup days uses this in place of `recipient`.

pub fn Outcome.is_recipient(self) -> Bool { self is :recipient | :recipient_on(_) }

// The rival that the customer was lost to, whether by the weekly limit or by a clash.
pub fn Outcome.rival(self) -> Rank? {
  if self is :lost_to(rival) | :clash_with(rival) { rival } else { none }
}

// An outcome as a marketer is shown it, with the rival's name in place of its rank.
pub spec type Verdict =
  | unmatched
  | recipient
  | opted_out
  | held_out
  | lost_to(Name?)
  | clash_with(Name?)
  | recipient_on(DaySet)

pub spec fn Verdict.is_recipient(self) -> Bool { self is :recipient | :recipient_on(_) }

pub spec fn Verdict.differs_only_in_days(self, other: Verdict) -> Bool {
  self == other or (@is_recipient() and other.is_recipient())
}

pub spec fn Outcome.named(self, rivals: [Name]) -> Verdict {
  match self {
    :unmatched => :unmatched
    :recipient => :recipient
    :recipient_on(days) => :recipient_on(days)
    :opted_out => :opted_out
    :held_out => :held_out
    :lost_to(rival) => :lost_to(rivals.get(rival))
    :clash_with(rival) => :clash_with(rivals.get(rival))
  }
}

// One of the numbers that the board shows for a campaign.
pub type Heading =
  | matches
  | recipients
  | opted_out
  | held_out
  | lost_to(Name)  // This includes the clashes.
  | clashes_with(Name)
  | sends(Day)  // Only a campaign that has backup days counts these.

pub spec fn Verdict.is_under(self, heading: Heading) -> Bool {
  match heading {
    :matches => self is not :unmatched
    :recipients => @is_recipient()
    :opted_out => self is :opted_out
    :held_out => self is :held_out
    :lost_to(rival) =>
      self is :lost_to(some(winner)) | :clash_with(some(winner)) and winner == rival
    :clashes_with(rival) => self is :clash_with(some(winner)) and winner == rival
    :sends(day) => self is :recipient_on(days) and days.has(day)
  }
}

// A campaign's lists. Its matches are divided among the first four.
pub type Group = recipients | opted_out | held_out | lost | mailed_on(Day)
