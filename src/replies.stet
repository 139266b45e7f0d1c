// The text that clients are sent.
import ./customers { Customer }

pub fn customer_line(customer: Customer) -> Text {
  Customer { id, age, orders, spend, idle, region, tier, interest, has_opted_out } = customer
  numbers = "age={age} orders={orders} spend={spend} idle={idle}"
  categories = "region={region.name} tier={tier.name} interest={interest.name}"
  "customer {id} {numbers} {categories} opted_out={if has_opted_out { "yes" } else { "no" }}\n"
}
