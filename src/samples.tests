// Campaigns and customers for the other tests.
import ./audience
import ./campaign { Campaign }
import ./customers { Customer }
import ./days { Days }
import ./names { Name }

pub fn draft(name: Name, priority: Size, days: Days = [:mon], who: Str = "everyone") -> Campaign {
  Campaign {
    name,
    owner: "ann",
    created_at: 0,
    holdout_seed: campaign.holdout_seed(1, name),
    audience: audience.parse(who.words().list()) catch _ { panic("bad conditions") },
    days,
    priority,
  }
}

pub fn first_customers(count: Size) -> List<Customer> {
  List.filled_by(count, id => customers.make_up(id))
}

// Returns a customer who hasn't opted out, and isn't in any of these campaigns' comparison groups.
pub fn reachable(campaigns: [Campaign]) -> Customer {
  first_customers(100).first_where(customer => {
    not customer.has_opted_out and not campaigns.any(each => each.holds_out(customer.id))
  }) else panic("everyone is held out")
}
