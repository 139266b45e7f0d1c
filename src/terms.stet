// What all of a week's campaigns share.
import ./customers { ListSize }

// The most messages that one customer may get in the week, or on one day.
pub type Limit = Int where 1 <= it <= 100

// This never binds, since a week has at most 100 campaigns and each sends one message a day at
// most.
pub const no_daily_limit = 100

pub data Terms {
  week: Size = 1,
  customers: ListSize = 100_000,
  limit: Limit = 3,
  daily: Limit = no_daily_limit,
}

// Why a start can't have the terms that it asks for. It logs the explanation, and exits with 2.
pub table StartRefusal | explanation: Literal {
  week_over            | "a later week has been started already"
  week_in_progress     | "the limits and the list can't change in a week that has campaigns"
  blank_board          | "a later week can't follow a blank board, which has no opt-outs, so check --data"
  week_not_named       | "a later week clears every campaign, so --after has to name the saved week"
}
