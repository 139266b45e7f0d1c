// Keeping the tallies true without counting everyone again. An opt-out or a change to a campaign
// takes the customers that it affects out of the tallies, as they were placed before it, and then
// puts them back in. Customers are placed independently, so nobody else's outcomes can change.
part of state

fn State.retally(edit self, direction: Direction, affected: [Customer]) {
  claim identical(self, State { ..old self, tallies: @tallies })
  claim if (old self).has_one_order() {
    every name: Name { is_retallied(old self, self, name, direction, affected) }
  }

  spec was = self
  lineup = @lineup()
  proof if was.has_one_order() { week_lists_the_table(was) }
  for rank, found in counts.count(lineup, affected) {
    invariant if was.has_one_order() {
      every at in 0..rank {
        is_retallied(was, self, lineup.campaigns[at].name, direction, affected)
      }
    }

    invariant every other: Name {
      (any at in 0..rank { lineup.campaigns[at].name == other })
        or identical(@tallies.row(other), was.tallies.row(other))
    }

    proof week.matches_bound_the_rest(lineup.week(), lineup.campaigns[rank], affected)
    if found.matches == 0 { continue }
    name = lineup.campaigns[rank].name
    var tally = @tally(name)
    tally.apply(direction, found, lineup.rivals_of(rank))
    @tallies.put(name, tally)
  }
}

spec fn is_retallied(
  was: State,
  now: State,
  name: Name,
  direction: Direction,
  affected: [Customer],
) -> Bool {
  (now.tallies.row(name) is none) == (was.tallies.row(name) is none) and every heading: Heading {
    now.saved_count(name, heading)
      == was.saved_count(name, heading) + direction.signed(was.recount(name, heading, affected))
  }
}
