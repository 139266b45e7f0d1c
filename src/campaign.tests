import ./samples { draft }

fn group_of(campaign: Campaign) -> List<Int> {
  List.filled_by(10_000, id => id).filter(id => campaign.holds_out(id))
}

test "a comparison group is about the size that was asked for" {
  percent = each(1, 10, 50, 99)
  size = group_of(Campaign { ..draft("spring", 50), holdout: percent }).size
  expect (size - 100 * percent).abs() < 150
}

test "two campaigns' comparison groups overlap no more than by chance" {
  shoes = draft("shoes", 50)
  shared = group_of(draft("spring", 50)).count(id => shoes.holds_out(id))
  expect 60 < shared < 140
}

// Saved counts are about these very groups, so a release mustn't change the draw.
test "a comparison group stays the same" {
  group = group_of(draft("spring", 50))
  expect group[..4] == [17, 24, 36, 37]
}

test "a campaign with the same name gets a fresh comparison group in another week" {
  next_week = Campaign { ..draft("spring", 50), holdout_seed: holdout_seed(2, "spring") }
  shared = group_of(draft("spring", 50)).count(id => next_week.holds_out(id))
  expect 60 < shared < 140
}

// ## Moving

// Its first two customers are mailed on these days, and the third was lost by a clash.
fn finalized_sale(own: Days, backup: List<Day>, first: [Day], second: [Day]) -> Campaign {
  outcomes: List<Outcome> = [
    :recipient_on(DaySet.of(first)),
    :recipient_on(DaySet.of(second)),
    :clash_with(0),
  ]
  roster = Roster { finalized_at: 3, outcomes, rivals: ["vip", "sale"] }
  Campaign { ..draft("sale", 50, own), backup, roster: Frozen.of(roster) }
}

fn sale() -> Campaign {
  finalized_sale([:tue, :thu], [:sat, :wed], [:tue, :thu], [:thu, :sat])
}

test "a campaign's own days stay in week order when one is moved" {
  expect sale().moved(:tue, :sun)
    == finalized_sale([:thu, :sun], [:sat, :wed], [:thu, :sun], [:thu, :sat])
  expect sale().moved(:thu, :mon)
    == finalized_sale([:mon, :tue], [:sat, :wed], [:mon, :tue], [:mon, :sat])
}

test "a backup day keeps its position when it's moved, even if it has no messages" {
  expect sale().moved(:sat, :sun)
    == finalized_sale([:tue, :thu], [:sun, :wed], [:tue, :thu], [:thu, :sun])
  expect sale().moved(:wed, :mon)
    == finalized_sale([:tue, :thu], [:sat, :mon], [:tue, :thu], [:thu, :sat])
}

test "nothing but one whole move counts as a move" {
  moved = sale().moved(:tue, :sun)
  expect moved.is_one_move_from(sale())

  other = each(
    sale(),
    moved.moved(:sat, :fri),
    Campaign { ..moved, priority: 51 },
    Campaign { ..moved, backup: [:wed, :sat] },
    Campaign { ..moved, roster: sale().roster },
    Campaign { ..moved, roster: none },
    finalized_sale([:thu, :sun], [:sat, :wed], [:thu, :sun], [:thu, :sun]),
  )
  expect not other.is_one_move_from(sale())
}
