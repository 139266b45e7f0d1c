// The retailer's made-up customer list. A customer is worked out from their number, so the list
// takes no space and is the same on every run.
import random

pub const max_customers = 1_000_000

// Saved counts depend on this seed and on the order of the draws in `make_up`.
const list_seed = 0x5eed_c057

pub type ListSize = Int where 1 <= it <= max_customers
pub type CustomerId = Int where 0 <= it < max_customers

pub type Region = north | south | east | west | central
pub type Tier = basic | silver | gold
pub type Interest = apparel | shoes | home | beauty | outdoor | toys

pub data Customer {
  id: CustomerId,
  age: u16,
  orders: u16,  // How many orders they placed in the last year.
  spend: u16,   // What those came to, in dollars.
  idle: u16,    // How many days ago their last order was.
  region: Region,
  tier: Tier,
  interest: Interest,
  has_opted_out: Bool,
}

// Returns the customer as they were before the board recorded any opt-outs.
pub fn make_up(id: CustomerId) -> Customer {
  claim result.id == id
  claim never panics

  var rng = random.stream(list_seed, id)
  age = 18 + rng.below(30) + rng.below(40)

  // Most customers order seldom, and those who order often were here more recently.
  orders = rng.below(1 + rng.below(1 + rng.below(40)))
  spend = orders * (15 + rng.below(120))
  idle = if orders == 0 { 366 + rng.below(730) } else { rng.below(1 + 365 / orders) }
  region = Region.all[rng.below(Region.all.size)]
  interest = Interest.all[rng.below(Interest.all.size)]
  has_opted_out = rng.below(100) < 4

  Customer {
    id,
    age: u16(age),
    orders: u16(orders),
    spend: u16(spend),
    idle: u16(idle),
    region,
    tier: tier_for(spend),
    interest,
    has_opted_out,
  }
}

fn tier_for(spend: Int) -> Tier {
  if spend >= 1_000 { :gold } else if spend >= 400 { :silver } else { :basic }
}
