import ./lineup { Lineup }
import ./samples { draft, first_customers }

const rivals: List<Name> = ["gold", "silver", "all"]

// The counts of a campaign that comes after two others, for the first `size` customers.
fn last_counts(size: Size) -> Counts {
  lineup = Lineup(1, 100, [
    draft("gold", 3, who: "tier=gold"),
    draft("silver", 2, who: "tier=silver"),
    draft("all", 1),
  ])

  counts.count(lineup, first_customers(size))[2]
}

test "a tally names each rival, with the one that took the most first" {
  var tally = Tally {}
  tally.apply(:add, last_counts(1_000), rivals)
  expect tally.matches == 1_000 and tally.opted_out == 40
  expect tally.losses() is [("silver", from_silver), ("gold", from_gold)]
    and tally.recipients + tally.held_out + from_silver + from_gold == 960
}

test "taking out the customers that were put in leaves no trace" {
  var tally = Tally {}
  tally.apply(:add, last_counts(300), rivals)
  tally.apply(:subtract, last_counts(300), rivals)
  expect tally == Tally {}
}
