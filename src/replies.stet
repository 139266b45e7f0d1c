// The text that clients are sent.
import ./campaign { Campaign }
import ./customers { Customer }
import ./days { Day, DaySet }
import ./names { Name }
import ./outcome { Outcome }
import ./tally { Tally }
import ./terms { no_daily_limit, Terms }

pub fn terms_line(terms: Terms) -> Text {
  daily = if terms.daily < no_daily_limit { " daily={terms.daily}" } else { "" }
  "week {terms.week} customers={terms.customers} limit={terms.limit}{daily}\n"
}

pub fn campaign_line(campaign: Campaign, locked: DaySet) -> Text {
  backup = if campaign.backup.is_empty() { "" } else { " backup={day_names(campaign.backup)}" }
  locks = if locked.size() == 0 { "" } else { " locked={day_names(locked.in_week_order())}" }
  days = "days={day_names(campaign.days)}{backup}{locks}"
  settings = "{days} priority={campaign.priority} holdout={campaign.holdout}"
  stage = if campaign.is_final() { "final" } else { "draft" }
  "campaign {campaign.name} {campaign.owner} {stage} {settings} {campaign.audience.conditions()}\n"
}

fn day_names(days: [Day]) -> Text { days.map(day => day.name).join(",") }

// All of a campaign's `tally`, `lost` and `sends` lines.
pub fn tally_lines(campaign: Campaign, tally: Tally) -> Text {
  name = campaign.name
  losses = tally.losses()
  lost = losses.sum(((_, count)) => count)
  excluded = "opted_out={tally.opted_out} held_out={tally.held_out} lost={lost}"
  var lines = "tally {name} matches={tally.matches} recipients={tally.recipients} {excluded}\n"
  for (rival, count) in losses {
    clash = if tally.clashes.get(rival) is some(clashes) { " clash={clashes}" } else { "" }
    lines.add("lost {name} to {rival} {count}{clash}\n")
  }

  lines + sends_line(campaign, tally)
}

// It's empty unless the campaign has backup days.
pub fn sends_line(campaign: Campaign, tally: Tally) -> Text {
  if campaign.backup.is_empty() { return "" }
  sends = campaign.usable_days().in_week_order().map(day => "{day.name}={tally.sends[Int(day)]}")
  "sends {campaign.name} {sends.join(" ")}\n"
}

pub fn customer_line(customer: Customer) -> Text {
  Customer { id, age, orders, spend, idle, region, tier, interest, has_opted_out } = customer
  numbers = "age={age} orders={orders} spend={spend} idle={idle}"
  categories = "region={region.name} tier={tier.name} interest={interest.name}"
  "customer {id} {numbers} {categories} opted_out={if has_opted_out { "yes" } else { "no" }}\n"
}

// Says what a campaign does about a customer. Returns none if they don't match it.
pub fn match_line(name: Str, id: Int, outcome: Outcome, rivals: [Name]) -> Text? {
  words: Text = match outcome {
    :unmatched => return none
    :recipient => "recipient"
    :recipient_on(days) => "recipient on {day_names(days.in_week_order())}"
    :opted_out => "opted_out"
    :held_out => "held_out"
    :lost_to(rival) => "lost to {rivals[rival]}"
    :clash_with(rival) => "lost to {rivals[rival]} clash"
  }

  "match {name} {id} {words}\n"
}
