import ./samples { draft }

fn group_of(campaign: Campaign) -> List<Int> {
  List.filled_by(10_000, id => id).filter(id => campaign.holds_out(id))
}

test "a comparison group is about the size that was asked for" {
  percent = each(1, 10, 50, 99)
  size = group_of(Campaign { ..draft("spring", 50), holdout: percent }).size
  expect (size - 100 * percent).abs() < 150
}

test "two campaigns' comparison groups overlap no more than by chance" {
  shoes = draft("shoes", 50)
  shared = group_of(draft("spring", 50)).count(id => shoes.holds_out(id))
  expect 60 < shared < 140
}

// Saved counts are about these very groups, so a release mustn't change the draw.
test "a comparison group stays the same" {
  group = group_of(draft("spring", 50))
  expect group[..4] == [17, 24, 36, 37]
}

test "a campaign with the same name gets a fresh comparison group in another week" {
  next_week = Campaign { ..draft("spring", 50), holdout_seed: holdout_seed(2, "spring") }
  shared = group_of(draft("spring", 50)).count(id => next_week.holds_out(id))
  expect 60 < shared < 140
}
