// Checks a board that was loaded from disk, which a release with other rules may have saved. Edits
// only adjust the tallies, so a number that starts wrong would stay wrong.
part of state

// Returns whether today's customers, matching and draws agree with the saved lists and numbers.
pub fn State.passes_audit(self) -> Bool {
  // A board that this release saved is never turned away.
  claim if @is_valid() { result }

  lineup = @lineup()
  everyone = @customers_where(_ => true)
  for rank, found in counts.count(lineup, everyone) {
    saved = lineup.campaigns[rank]
    var recounted = Tally.new()
    recounted.apply(:add, found, lineup.rivals_of(rank))
    if not recounted.has_same_numbers(@tally(saved.name)) { return false }
    if not is_roster_plausible(saved, everyone) { return false }
  }

  true
}

// A recount takes a roster's word, so the roster needs a check of its own.
fn is_roster_plausible(saved: Campaign, everyone: [Customer]) -> Bool {
  roster = saved.roster else return true
  everyone.all(customer => match roster.outcomes[customer.id] {
    :unmatched => not saved.audience.matches(customer)
    :recipient | :recipient_on(_) =>
      saved.audience.matches(customer) and not saved.holds_out(customer.id)
    :opted_out | :held_out | :lost_to(_) | :clash_with(_) => saved.audience.matches(customer)
  })
}
