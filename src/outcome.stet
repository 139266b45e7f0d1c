// What a campaign does about one customer.
import ./names { Name }

pub const max_campaigns = 100

// A campaign's position in the order in which campaigns get their pick.
pub type Rank = u8 where it < max_campaigns

pub type Outcome =
  | unmatched
  | recipient
  | opted_out
  | held_out       // They're in the comparison group.
  | lost_to(Rank)  // That rival took the last of the room that this campaign needed.

// An outcome as a marketer is shown it, with the rival's name in place of its rank.
pub spec type Verdict = unmatched | recipient | opted_out | held_out | lost_to(Name?)

pub spec fn Outcome.named(self, rivals: [Name]) -> Verdict {
  match self {
    :unmatched => :unmatched
    :recipient => :recipient
    :opted_out => :opted_out
    :held_out => :held_out
    :lost_to(rival) => :lost_to(rivals.get(rival))
  }
}

// One of the numbers that the board shows for a campaign.
pub type Heading = matches | recipients | opted_out | held_out | lost_to(Name)

pub spec fn Verdict.is_under(self, heading: Heading) -> Bool {
  match heading {
    :matches => self is not :unmatched
    :recipients => self is :recipient
    :opted_out => self is :opted_out
    :held_out => self is :held_out
    :lost_to(rival) => self is :lost_to(some(winner)) and winner == rival
  }
}

// The lists that a campaign's matches are divided into.
pub type Group = recipients | opted_out | held_out | lost

pub table Outcome.group(self) -> Group? {
  :unmatched  => none
  :recipient  => :recipients
  :opted_out  => :opted_out
  :held_out   => :held_out
  :lost_to(_) => :lost
}

pub spec fn Verdict.is_in(self, group: Group) -> Bool {
  match group {
    :recipients => self is :recipient
    :opted_out => self is :opted_out
    :held_out => self is :held_out
    :lost => self is :lost_to(_)
  }
}
