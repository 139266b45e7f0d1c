// What all of a week's campaigns share.
import ./customers { ListSize }

// The most messages that one customer may get in the week.
pub type Limit = Int where 1 <= it <= 100

pub data Terms { week: Size = 1, customers: ListSize = 100_000, limit: Limit = 3 }
