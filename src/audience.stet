// The conditions that a customer has to meet to match a campaign, and how they're written:
//
//     age=30..45 spend=500.. region=north,west
import ./customers { Customer, Interest, Region, Tier }
import ./refusal { Refusal }

// A range that includes both ends.
pub data Span { low: Int = 0, high: Int = Int.max_value() }

// Each array says which of a category's cases are allowed, by their position.
pub data Audience {
  age: Span = Span {},
  orders: Span = Span {},
  spend: Span = Span {},
  idle: Span = Span {},
  regions: [Bool; 5] = [true; 5],
  tiers: [Bool; 3] = [true; 3],
  interests: [Bool; 6] = [true; 6],
}

fn Span.has(self, value: Int) -> Bool { (@low <= value) & (value <= @high) }

// This uses `&` because it runs for every customer and campaign, and branches on it would be
// unpredictable.
pub fn Audience.matches(self, customer: Customer) -> Bool {
  @age.has(customer.age)
    & @orders.has(customer.orders)
    & @spend.has(customer.spend)
    & @idle.has(customer.idle)
    & @regions[Int(customer.region)]
    & @tiers[Int(customer.tier)]
    & @interests[Int(customer.interest)]
}

// ## Reading

pub fn parse(conditions: [Str]) -> Audience {
  if conditions is ["everyone"] { return Audience {} }
  if conditions.is_empty() { fail Refusal.bad_condition }

  var audience = Audience {}, seen = List<Str>()
  for condition in conditions {
    (attribute, rest) = condition.cut('=')
    value = rest else fail Refusal.bad_condition
    if seen.has(attribute) { fail Refusal.repeated }
    seen.push(attribute)

    match attribute {
      "age" => audience.age = parse_span(value)
      "orders" => audience.orders = parse_span(value)
      "spend" => audience.spend = parse_span(value)
      "idle" => audience.idle = parse_span(value)
      "region" => parse_choice(value, Region.all.map(it => it.name), edit audience.regions)
      "tier" => parse_choice(value, Tier.all.map(it => it.name), edit audience.tiers)
      "interest" => parse_choice(value, Interest.all.map(it => it.name), edit audience.interests)
      else => fail Refusal.bad_condition
    }
  }

  audience
}

fn parse_span(text: Str) -> Span {
  (low, rest) = text.cut_text("..")
  high = rest else return Span { low: parse_bound(text), high: parse_bound(text) }
  var span = Span {}
  if not low.is_empty() { span.low = parse_bound(low) }
  if not high.is_empty() { span.high = parse_bound(high) }
  if span.low > span.high { fail Refusal.bad_range }
  span
}

fn parse_bound(text: Str) -> Int { text.parse_digits(10) else fail Refusal.bad_range }

fn parse_choice(text: Str, names: [Str], edit allowed: [Bool]) {
  allowed.fill(false)
  for name in text.split(',') {
    position = names.find(name) else fail Refusal.bad_choice
    allowed[position] = true
  }
}

// ## Writing

// Returns the conditions in the form that `parse` reads, leaving out those that everyone meets.
pub fn Audience.conditions(self) -> Text {
  conditions = [
    span_condition("age", @age),
    span_condition("orders", @orders),
    span_condition("spend", @spend),
    span_condition("idle", @idle),
    choice_condition("region", Region.all.map(it => it.name), @regions),
    choice_condition("tier", Tier.all.map(it => it.name), @tiers),
    choice_condition("interest", Interest.all.map(it => it.name), @interests),
  ].filter_map(condition => condition)

  if conditions.is_empty() { "everyone" } else { conditions.join(" ") }
}

fn span_condition(attribute: Str, span: Span) -> Text? {
  whole = Span {}
  if span == whole { return none }
  if span.low == span.high { return "{attribute}={span.low}" }
  low = if span.low == whole.low { "" } else { "{span.low}" }
  high = if span.high == whole.high { "" } else { "{span.high}" }
  "{attribute}={low}..{high}"
}

fn choice_condition(attribute: Str, names: [Str], allowed: [Bool]) -> Text? {
  if not allowed.has(false) { return none }
  var chosen = List<Str>()
  for position, name in names {
    if allowed[position] { chosen.push(name) }
  }

  "{attribute}={chosen.join(",")}"
}
