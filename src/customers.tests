import codec
import sha256
import ./replies

// Saved counts and opt-outs are about these very customers, so a release mustn't change them.
test "the list stays the same" {
  list = List.filled_by(1_000, id => make_up(id))
  expect list.sum(customer => Int(customer.age)) == 52_633
  expect list.sum(customer => Int(customer.spend)) == 364_840
  expect list.sum(customer => Int(customer.idle)) == 234_550
  expect list.count(customer => customer.region is :north) == 207
  expect list.count(customer => customer.interest is :shoes) == 182
  expect list.count(customer => customer.tier is :gold) == 100
  expect list.count(customer => customer.has_opted_out) == 40
}

test "every detail of the first 20,000 customers stays the same" {
  details = List.filled_by(20_000, id => replies.customer_line(make_up(id))).join("")
  expect codec.hex(sha256.sha256(details))
    == "dc53e58b604694bdbede52b8230004df0741c43a508826364e1ebea1dd69eef0"
}

test "a customer's details agree with each other" (id: CustomerId) {
  customer = make_up(id)
  expect customer.age >= 18
  expect (customer.orders == 0) == (customer.spend == 0)
  expect (customer.orders == 0) == (customer.idle > 365)
}
