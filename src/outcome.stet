// What a campaign does about one customer.

pub const max_campaigns = 100

// A campaign's position in the order in which campaigns get their pick.
pub type Rank = u8 where it < max_campaigns

pub type Outcome =
  | unmatched
  | recipient
  | opted_out
  | held_out       // They're in the comparison group.
  | lost_to(Rank)  // That rival took the last of the room that this campaign needed.
