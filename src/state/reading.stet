// Reading the board's customers, campaigns and numbers.
part of state

pub spec fn State.has_recorded_opt_out(self, id: CustomerId) -> Bool {
  @opt_outs.row(id) is not none
}

// A customer as the board knows them.
pub spec fn State.known_customer(self, id: CustomerId) -> Customer {
  opaque

  claim result.id == id

  // **Opting out.** A recorded opt-out sets the customer's flag.
  claim if @has_recorded_opt_out(id) { result.has_opted_out }

  made_up = customers.make_up(id)
  Customer { ..made_up, has_opted_out: made_up.has_opted_out or @has_recorded_opt_out(id) }
}

// The whole list, in the order of the customers' numbers.
pub spec fn State.everyone(self) -> [Customer] {
  claim result.size == @terms.customers
  claim every id, customer in result { customer == @known_customer(id) }

  range_list(0, @terms.customers).map(id => @known_customer(id))
}

pub fn State.customer(self, id: CustomerId) -> Customer {
  claim if id < @terms.customers { succeeds and result == @known_customer(id) } else { fails }

  if id >= @terms.customers { fail Refusal.no_customer }
  @look_up(id)
}

// Returns a customer, whether or not they're on this week's list.
fn State.look_up(self, id: CustomerId) -> Customer {
  claim result == @known_customer(id)

  var customer = customers.make_up(id)
  if @opt_outs.has(id) { customer.has_opted_out = true }
  customer
}

// Returns the customers who pass a test, in the order of their numbers.
pub fn State.customers_where(self, is_wanted: fn(Customer) -> Bool) -> List<Customer> {
  claim result == @everyone().filter(is_wanted)

  opted_out = @opt_out_set()
  var found = List<Customer>()
  for id in 0..@terms.customers {
    invariant found == @everyone()[..id].filter(is_wanted)

    var customer = customers.make_up(id)
    if opted_out.has(id) { customer.has_opted_out = true }
    prove customer == @known_customer(id)
    if is_wanted(customer) { found.push(customer) }
  }

  found
}

fn State.opt_out_set(self) -> BitSet {
  claim every id: CustomerId { result.has(id) == @has_recorded_opt_out(id) }

  BitSet.of(@opt_outs.all().keys().map(id => Size(id)))
}

pub spec fn State.saved_campaign(self, name: Name) -> Campaign? { @campaigns.row(name) }

pub spec fn State.has_draft(self, draft: Campaign) -> Bool {
  identical(@campaigns.row(draft.name), some(draft)) and not draft.is_final()
}

pub fn State.has_campaign(self, name: Name) -> Bool { @campaigns.has(name) }

pub fn State.campaign(self, name: Name) -> Campaign {
  @campaigns.get(name) else fail Refusal.no_campaign
}

pub spec fn State.week(self) -> Week {
  Week {
    limit: @terms.limit,
    daily: @terms.daily,
    campaigns: week.in_pick_order(@campaigns.entries().map(row => row.1)),
  }
}

pub fn State.lineup(self) -> Lineup {
  claim if @has_one_order() { identical(result.week(), @week()) and @week().is_in_order() }
  claim if @has_one_order() {
    every each in result.campaigns { identical(@saved_campaign(each.name), some(each)) }
  }

  claim if @has_one_order() {
    every name: Name {
      @saved_campaign(name) is none or any each in result.campaigns { each.name == name }
    }
  }

  lineup = Lineup(@terms.limit, @terms.daily, @campaigns.all().values())
  proof if @has_one_order() {
    week_lists_the_table(self)
    prove is_permutation(lineup.campaigns, @week().campaigns)
    permutation_sorted(lineup.campaigns, @week().campaigns, (a, b) => a.picks_before(b))
  }

  lineup
}

pub spec fn State.saved_tally(self, name: Name) -> Tally? { @tallies.row(name) }

pub spec fn State.saved_count(self, name: Name, heading: Heading) -> Int {
  if @tallies.row(name) is some(saved) { saved.under(heading) } else { 0 }
}

// What that number is for these customers, when it's worked out from nothing.
pub spec fn State.recount(self, name: Name, heading: Heading, counted: [Customer]) -> Int {
  if @campaigns.row(name) is some(found) { @week().recount(found, heading, counted) } else { 0 }
}

pub fn State.tally(self, name: Name) -> Tally {
  claim identical(@saved_tally(name), some(result))
  claim every heading: Heading { result.under(heading) == @saved_count(name, heading) }

  @tallies.get(name) else panic("every campaign has a tally")
}

pub fn State.locked_days(self, name: Name) -> DaySet { @locks.get(name) else DaySet.new() }

pub fn State.history_after(self, revision: Int) -> List<(Int, Text)> {
  @history.all().after(revision).to_list()
}
