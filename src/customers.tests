// Saved counts and opt-outs are about these very customers, so a release mustn't change them.
test "the list stays the same" {
  list = List.filled_by(1_000, id => make_up(id))
  expect list.sum(customer => Int(customer.age)) == 52_633
  expect list.sum(customer => Int(customer.spend)) == 364_840
  expect list.sum(customer => Int(customer.idle)) == 234_550
  expect list.count(customer => customer.region is :north) == 207
  expect list.count(customer => customer.interest is :shoes) == 182
  expect list.count(customer => customer.tier is :gold) == 100
  expect list.count(customer => customer.has_opted_out) == 40
}

test "a customer's details agree with each other" (id: CustomerId) {
  customer = make_up(id)
  expect customer.age >= 18
  expect (customer.orders == 0) == (customer.spend == 0)
  expect (customer.orders == 0) == (customer.idle > 365)
}
