// The retailer's made-up customer list.

pub const max_customers = 1_000_000

pub type CustomerId = Int where 0 <= it < max_customers
