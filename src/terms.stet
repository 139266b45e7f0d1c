// What all of a week's campaigns share.
import ./customers { ListSize }

// The most messages that one customer may get in the week, or on one day.
pub type Limit = Int where 1 <= it <= 100

// This never binds, since a week has at most 100 campaigns and each sends one message a day at
// most.
pub const no_daily_limit = 100

pub data Terms {
  week: Size = 1,
  customers: ListSize = 100_000,
  limit: Limit = 3,
  daily: Limit = no_daily_limit,
}
