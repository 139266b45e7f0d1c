// What's saved, and the rules that every change to it has to follow.
import bitset { BitSet }
import server/saved_state
import server/store
import ./customers { Customer, CustomerId }
import ./refusal { Refusal }
import ./terms { Terms }

data OptOut {}

pub type State {
  pub readonly terms: Terms = Terms {},
  opt_outs: store.Table<CustomerId, OptOut> = store.Table(),
}

pub State is store.Tables

pub const database = saved_state.Database<State>.new()

pub State is saved_state.Stored {
  fn rules(before: State, after: State, edit tx: saved_state.Tx) {
    opt_outs_stay = after.opt_outs.all_old_rows(before.opt_outs, _ => false)
    tx.guard_rule("an opt-out is never forgotten", opt_outs_stay)
  }
}

pub fn State.set_terms(edit self, wanted: Terms) { @terms = wanted }

// ## Customers

pub fn State.customer(self, id: CustomerId) -> Customer {
  if id >= @terms.customers { fail Refusal.no_customer }
  var customer = customers.make_up(id)
  if @opt_outs.has(id) { customer.has_opted_out = true }
  customer
}

// Returns the customers who pass a test, in the order of their numbers.
pub fn State.customers_where(self, is_wanted: fn(Customer) -> Bool) -> List<Customer> {
  opted_out = BitSet.of(@opt_outs.all().map(row => Size(row.key())))
  var found = List<Customer>()
  for id in 0..@terms.customers {
    var customer = customers.make_up(id)
    if opted_out.has(id) { customer.has_opted_out = true }
    if is_wanted(customer) { found.push(customer) }
  }

  found
}

// Returns false if the customer had opted out already.
pub fn State.opt_out(edit self, id: CustomerId) -> Bool {
  if @customer(id).has_opted_out { return false }
  @opt_outs.insert(id, OptOut {})
  true
}
