// What's saved, and the rules that every change to it has to follow.
import bitset { BitSet }
import server/saved_state
import server/store
import ./campaign { Campaign, customer_moves_along, move_keeps_the_rest }
import ./counts
import ./customers { Customer, CustomerId }
import ./days { Day, DaySet }
import ./lineup { Lineup }
import ./names { Name }
import ./outcome { Group, Heading, max_campaigns, Verdict }
import ./refusal { Refusal }
import ./tally { Direction, Tally, Volume }
import ./terms { StartRefusal, Terms }
import ./week { Week }

part audit, promises, proofs/mailer, proofs/state

const max_history = 100

data OptOut {}

pub type State {
  pub readonly terms: Terms = Terms {},
  pub readonly revision: Int = 0,  // How many changes there have been.
  campaigns: store.Table<Name, Campaign> = store.Table(),
  tallies: store.Table<Name, Tally> = store.Table(),
  opt_outs: store.Table<CustomerId, OptOut> = store.Table(),
  history: store.Table<Int, Text> = store.Table(),  // The latest changes, by revision.

  // Each campaign's locked days. They aren't in its row, which would save its whole roster again.
  locks: store.Table<Name, DaySet> = store.Table(),

  // Read these through `last_changed`.
  changed_at: store.Table<Name, Int> = store.Table(),
  // The revision that the board had before `changed_at` was first kept.
  recorded_since: Int? = none,
}

pub State is store.Tables { recorded_since as "dated_since" }

pub const database = saved_state.Database<State>.new()

pub fn State.new() -> State {
  claim result.is_valid()

  State {}
}

pub State is saved_state.Stored {
  fn rules(before: State, after: State, edit tx: saved_state.Tx) {
    // These never run. Every change that the server can make has to prove them.
    if not tx.skips_proof {
      proved require if before.is_valid() { after.is_valid() }
      proved require if before.is_valid() { after.may_follow(before) }
      proved require if before.is_valid() { after.records_changes_since(before) }

      // A later week gets its opt-outs from a board that was in use, and never from a new folder.
      proved require if before.is_blank() { after.terms.week == before.terms.week }
    }

    opt_outs_stay = after.opt_outs.all_old_rows(before.opt_outs, _ => false)
    tx.guard_rule("an opt-out is never forgotten", opt_outs_stay)

    if after.terms.week > before.terms.week {
      tx.guard_rule("a week starts with no campaigns", after.campaigns.size() == 0)
      return
    }

    finalized_stay = after.campaigns.all_changes(before.campaigns, (_, was, now) => {
      earlier = was else return true
      not earlier.is_final() or (now is some(later) and later.is_one_move_from(earlier))
    })

    tx.guard_rule("a finalized campaign is never removed, or changed but by a move", finalized_stay)

    new_opt_outs = after.opt_outs.size() - before.opt_outs.size()
    recipients_stay = after.tallies.all_changes(before.tallies, (name, was, now) => {
      is_final = after.campaigns.get(name)?.is_final() else false
      not is_final or (was?.recipients else 0) - (now?.recipients else 0) <= new_opt_outs
    })

    tx.guard_rule("a finalized campaign only loses recipients who opt out", recipients_stay)

    rosters_fit = after.campaigns.all_changes(before.campaigns, (_, _, now) => {
      not (now?.is_final() else false) or after.all_reservations_fit()
    })

    tx.guard_rule("the finalized campaigns keep every customer within the limit", rosters_fit)
  }
}

fn State.all_reservations_fit(self) -> Bool {
  lineup = @lineup()
  every id in 0..@terms.customers { lineup.reservations_fit(id) }
}

// Whether the board is as it would be in a new folder.
fn State.is_blank(self) -> Bool { @revision == 0 and @terms == Terms {} }

// Within a week the tallies depend on the terms, so those can't change once there's a campaign.
// `after` is the week that the owner means to end, which a later week needs.
pub fn State.check_terms(self, wanted: Terms, after: Size?) {
  if wanted.week < @terms.week { fail StartRefusal.week_over }
  if wanted.week == @terms.week and @campaigns.size() > 0 { fail StartRefusal.week_in_progress }
  if wanted.week > @terms.week and @is_blank() { fail StartRefusal.blank_board }
  if wanted.week > @terms.week and after != @terms.week { fail StartRefusal.week_not_named }
}

// A later week starts with no campaigns.
pub fn State.set_terms(edit self, wanted: Terms, after: Size? = none) {
  claim if succeeds {
    @is_valid() and @may_follow(old self) and @records_changes_since(old self)
  }

  // **Ending a week.** No campaign is cleared, not even a draft, unless `after` names its week.
  claim every name: Name {
    after == (old @terms).week or identical(@saved_campaign(name), (old self).saved_campaign(name))
  }

  @check_terms(wanted, after)
  @campaigns.clear()
  @tallies.clear()
  @locks.clear()
  @changed_at.clear()
  @terms = wanted
}

// ## Reading

pub spec fn State.has_recorded_opt_out(self, id: CustomerId) -> Bool {
  @opt_outs.row(id) is not none
}

// A customer as the board knows them.
pub spec fn State.known_customer(self, id: CustomerId) -> Customer {
  opaque

  claim result.id == id

  // **Opting out.** A recorded opt-out sets the customer's flag.
  claim if @has_recorded_opt_out(id) { result.has_opted_out }

  made_up = customers.make_up(id)
  Customer { ..made_up, has_opted_out: made_up.has_opted_out or @has_recorded_opt_out(id) }
}

// The whole list, in the order of the customers' numbers.
pub spec fn State.everyone(self) -> [Customer] {
  claim result.size == @terms.customers
  claim every id, customer in result { customer == @known_customer(id) }

  range_list(0, @terms.customers).map(id => @known_customer(id))
}

pub fn State.customer(self, id: CustomerId) -> Customer {
  claim if id < @terms.customers { succeeds and result == @known_customer(id) } else { fails }

  if id >= @terms.customers { fail Refusal.no_customer }
  @look_up(id)
}

// Returns a customer, whether or not they're on this week's list.
fn State.look_up(self, id: CustomerId) -> Customer {
  claim result == @known_customer(id)

  var customer = customers.make_up(id)
  if @opt_outs.has(id) { customer.has_opted_out = true }
  customer
}

// Returns the customers who pass a test, in the order of their numbers.
pub fn State.customers_where(self, is_wanted: fn(Customer) -> Bool) -> List<Customer> {
  claim result == @everyone().filter(is_wanted)

  opted_out = @opt_out_set()
  var found = List<Customer>()
  for id in 0..@terms.customers {
    invariant found == @everyone()[..id].filter(is_wanted)

    var customer = customers.make_up(id)
    if opted_out.has(id) { customer.has_opted_out = true }
    prove customer == @known_customer(id)
    if is_wanted(customer) { found.push(customer) }
  }

  found
}

fn State.opt_out_set(self) -> BitSet {
  claim every id: CustomerId { result.has(id) == @has_recorded_opt_out(id) }

  BitSet.of(@opt_outs.all().keys().map(id => Size(id)))
}

pub spec fn State.saved_campaign(self, name: Name) -> Campaign? { @campaigns.row(name) }

pub spec fn State.has_draft(self, draft: Campaign) -> Bool {
  identical(@campaigns.row(draft.name), some(draft)) and not draft.is_final()
}

pub fn State.has_campaign(self, name: Name) -> Bool { @campaigns.has(name) }

pub fn State.campaign(self, name: Name) -> Campaign {
  @campaigns.get(name) else fail Refusal.no_campaign
}

pub spec fn State.week(self) -> Week {
  Week {
    limit: @terms.limit,
    daily: @terms.daily,
    campaigns: week.in_pick_order(@campaigns.entries().map(row => row.1)),
  }
}

pub fn State.lineup(self) -> Lineup {
  claim if @has_one_order() { identical(result.week(), @week()) and @week().is_in_order() }
  claim if @has_one_order() {
    every each in result.campaigns { identical(@saved_campaign(each.name), some(each)) }
  }

  claim if @has_one_order() {
    every name: Name {
      @saved_campaign(name) is none or any each in result.campaigns { each.name == name }
    }
  }

  lineup = Lineup(@terms.limit, @terms.daily, @campaigns.all().values())
  proof if @has_one_order() {
    week_lists_the_table(self)
    prove is_permutation(lineup.campaigns, @week().campaigns)
    permutation_sorted(lineup.campaigns, @week().campaigns, (a, b) => a.picks_before(b))
  }

  lineup
}

pub spec fn State.saved_tally(self, name: Name) -> Tally? { @tallies.row(name) }

pub spec fn State.saved_count(self, name: Name, heading: Heading) -> Int {
  if @tallies.row(name) is some(saved) { saved.under(heading) } else { 0 }
}

// What that number is for these customers, when it's worked out from nothing.
pub spec fn State.recount(self, name: Name, heading: Heading, counted: [Customer]) -> Int {
  if @campaigns.row(name) is some(found) { @week().recount(found, heading, counted) } else { 0 }
}

pub fn State.tally(self, name: Name) -> Tally {
  claim identical(@saved_tally(name), some(result))
  claim every heading: Heading { result.under(heading) == @saved_count(name, heading) }

  @tallies.get(name) else panic("every campaign has a tally")
}

pub fn State.locked_days(self, name: Name) -> DaySet { @locks.get(name) else DaySet.new() }

// The revision at which a campaign was created, or last had its settings, its number of
// recipients or its number of messages on a day changed, other than by an opt-out. An earlier
// release didn't record that, so its campaigns count as changed at the last revision that it saved.
pub fn State.last_changed(self, name: Name) -> Int {
  @changed_at.get(name) else @recorded_since else @revision
}

pub fn State.history_after(self, revision: Int) -> List<(Int, Text)> {
  @history.all().after(revision).to_list()
}

// ## Changing
//
// Each change takes the customers that it affects out of the tallies, as they were placed before
// it, and then puts them back in. Customers are placed independently, so nobody else can move.

pub fn State.opt_out(edit self, id: CustomerId) {
  // **Opting out.** It works for anyone who could be on a list, and changes no other customer.
  claim @known_customer(id).has_opted_out
  claim every other: CustomerId {
    other == id or @known_customer(other) == (old self).known_customer(other)
  }

  claim if (old self).is_valid() { @is_valid() and @may_follow(old self) }
  claim if (old self).is_valid() { @records_changes_since(old self) }

  customer = @look_up(id)
  if customer.has_opted_out { return }

  spec was = self
  is_on_list = id < @terms.customers
  if is_on_list { @retally(:subtract, [customer]) }
  @opt_outs.insert(id, OptOut {})
  if is_on_list { @retally(:add, [@look_up(id)]) }
  @next_revision()
  proof if was.is_valid() { opt_out_keeps_valid(was, self, id) }
}

// Whether the terms, the opt-outs and all the other campaigns are as they were.
pub spec fn State.differs_only_in(self, was: State, name: Name) -> Bool {
  @terms == was.terms and identical(@opt_outs, was.opt_outs) and every other: Name {
    other == name or identical(@campaigns.row(other), was.campaigns.row(other))
  }
}

// Adds a campaign, or replaces the one that has its name.
pub fn State.put_campaign(edit self, campaign: Campaign) {
  claim if (old self).is_valid() and (old self).may_put(campaign) {
    @is_valid() and @may_follow(old self) and @records_changes_since(old self)
  }

  claim @differs_only_in(old self, campaign.name)
  claim if succeeds { identical(@saved_campaign(campaign.name), some(campaign)) }

  spec was = self
  previous = @campaigns.get(campaign.name)
  if previous == campaign { return }
  if not campaign.has_distinct_days() { fail Refusal.bad_days }
  if previous is none and @campaigns.size() >= max_campaigns { fail Refusal.board_full }
  if campaign.days.size > @terms.limit { fail Refusal.too_many_days }

  previous_audience = previous?.audience else campaign.audience
  affected = @customers_where(customer => {
    previous_audience.matches(customer) or campaign.audience.matches(customer)
  })

  volumes_before = @volumes()
  @retally(:subtract, affected)
  @campaigns.put(campaign.name, campaign)
  if previous is none { @tallies.insert(campaign.name, Tally.new()) }
  prove if was.is_valid() and was.may_put(campaign) { @has_one_order() }
  @retally(:add, affected)
  prove if was.is_valid() and was.may_put(campaign) {
    is_taken_out_and_put_back(was, self, affected, affected)
  }

  @next_revision()
  @record_shifts(volumes_before)
  @changed_at.put(campaign.name, @revision)
  proof if was.is_valid() and was.may_put(campaign) {
    edit_keeps_valid(was, self, campaign.name, affected)
    edit_is_recorded(was, self, campaign.name)
  }
}

pub fn State.remove_campaign(edit self, name: Name) {
  claim if (old self).is_valid() { @is_valid() and @records_changes_since(old self) }
  claim if (old self).saved_campaign(name)?.is_final() != true { @may_follow(old self) }
  claim @differs_only_in(old self, name) and @saved_campaign(name) is none
  claim if (old self).is_valid() and (old self).saved_campaign(name)?.is_final() != true {
    every each: Name { @locked_days(each) == (old self).locked_days(each) }
  }

  spec was = self
  audience = @campaign(name).audience
  affected = @customers_where(customer => audience.matches(customer))
  volumes_before = @volumes()
  @retally(:subtract, affected)
  @campaigns.remove(name)
  @tallies.remove(name)
  @retally(:add, affected)
  prove if was.is_valid() { is_taken_out_and_put_back(was, self, affected, affected) }
  @locks.remove(name)
  @next_revision()
  @record_shifts(volumes_before)
  @changed_at.remove(name)
  proof if was.is_valid() {
    edit_keeps_valid(was, self, name, affected)
    edit_is_recorded(was, self, name)
  }
}

pub fn State.lock(edit self, name: Name, day: Day) {
  claim if (old self).is_valid() and (old self).may_lock(name, day) {
    @is_valid() and @may_follow(old self) and @records_changes_since(old self)
  }

  claim every each: Name {
    every other: Day {
      @locked_days(each).has(other)
        == ((old self).locked_days(each).has(other) or (each == name and other == day))
    }
  }

  claim every each: Name { @last_changed(each) == (old self).last_changed(each) }

  spec was = self
  var locked = @locked_days(name)
  if locked.has(day) { return }
  locked.add(day)
  @locks.put(name, locked)
  @next_revision()
  proof if was.is_valid() and was.may_lock(name, day) { lock_keeps_valid(was, self, name, day) }
}

fn State.next_revision(edit self) {
  if @recorded_since is none { @recorded_since = @revision }
  @revision += 1
}

fn State.volumes(self) -> Map<Name, Volume> {
  claim every name: Name { result.get(name) == @saved_tally(name)?.volume() }

  var volumes = Map<Name, Volume>()
  for name in @tallies.all().keys() { volumes[name] = @tally(name).volume() }

  volumes
}

// Marks each campaign whose volume differs from `before` as changed at this revision.
fn State.record_shifts(edit self, before: Map<Name, Volume>) {
  claim identical(self, State { ..old self, changed_at: @changed_at })
  claim every name: Name {
    has_shifted = @saved_tally(name) is some(saved) and before.get(name) != saved.volume()
    @changed_at.row(name) == if has_shifted { @revision } else { (old @changed_at).row(name) }
  }

  for name, volume in @volumes() {
    if before.get(name) != volume { @changed_at.put(name, @revision) }
  }
}

fn State.retally(edit self, direction: Direction, affected: [Customer]) {
  claim identical(self, State { ..old self, tallies: @tallies })
  claim if (old self).has_one_order() {
    every name: Name { is_retallied(old self, self, name, direction, affected) }
  }

  spec was = self
  lineup = @lineup()
  proof if was.has_one_order() { week_lists_the_table(was) }
  for rank, found in counts.count(lineup, affected) {
    invariant if was.has_one_order() {
      every at in 0..rank {
        is_retallied(was, self, lineup.campaigns[at].name, direction, affected)
      }
    }

    invariant every other: Name {
      (any at in 0..rank { lineup.campaigns[at].name == other })
        or identical(@tallies.row(other), was.tallies.row(other))
    }

    proof week.matches_bound_the_rest(lineup.week(), lineup.campaigns[rank], affected)
    if found.matches == 0 { continue }
    name = lineup.campaigns[rank].name
    var tally = @tally(name)
    tally.apply(direction, found, lineup.rivals_of(rank))
    @tallies.put(name, tally)
  }
}

spec fn is_retallied(
  was: State,
  now: State,
  name: Name,
  direction: Direction,
  affected: [Customer],
) -> Bool {
  (now.tallies.row(name) is none) == (was.tallies.row(name) is none) and every heading: Heading {
    now.saved_count(name, heading)
      == was.saved_count(name, heading) + direction.signed(was.recount(name, heading, affected))
  }
}

// Notes who made the change that led to this revision, and what it was.
pub fn State.add_to_history(edit self, line: Str) {
  claim if (old self).is_valid() { @is_valid() and @may_follow(old self) }

  @history.insert(@revision, line)
  @history.remove(@revision - max_history)
}
