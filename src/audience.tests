fn parsed(text: Str) -> Audience { parse(text.words().list()) }

const dana = Customer {
  id: 0,
  age: 30,
  orders: 4,
  spend: 500,
  idle: 12,
  region: :west,
  tier: :silver,
  interest: :toys,
  has_opted_out: false,
}

test "a customer matches if they meet every condition" {
  text = each(
    "everyone",
    "age=30",
    "age=30..",
    "age=..30",
    "orders=4 spend=500 idle=12",
    "region=north,west",
    "tier=silver interest=toys",
    "spend=..99999999",
  )
  expect parsed(text).matches(dana)
}

test "one condition that isn't met is enough to rule a customer out" {
  text = each(
    "age=31..",
    "age=..29",
    "age=30 orders=5",
    "spend=501..",
    "idle=0..11",
    "region=north,east",
    "age=30 tier=gold",
    "interest=home",
  )
  expect not parsed(text).matches(dana)
}

expect parsed("") fails :bad_condition
expect parsed("age") fails :bad_condition
expect parsed("height=2") fails :bad_condition
expect parsed("everyone age=3") fails :bad_condition
expect parsed("age=20.. age=..30") fails :repeated
expect parsed("age=") fails :bad_range
expect parsed("age=-1") fails :bad_range
expect parsed("age=40..30") fails :bad_range
expect parsed("age=99999999999999999999") fails :bad_range
expect parsed("region=") fails :bad_choice
expect parsed("region=gold") fails :bad_choice

expect parsed("tier=gold,silver idle=0..9 age=3..3").conditions()
  == "age=3 idle=..9 tier=silver,gold"

expect parsed("age=0.. tier=gold,silver,basic").conditions() == "everyone"

test "an audience reads back as it was written" (
  low: u8,
  width: u8?,
  regions: [Region],
  tier: Tier,
) {
  high = if width is some(more) { "{Int(low) + more}" } else { "" }
  region_names = (regions + [Region.east]).map(region => region.name).join(",")
  audience = parsed("spend={low}..{high} region={region_names} tier={tier.name}")
  expect parsed(audience.conditions()) == audience
}
