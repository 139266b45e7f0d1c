// What a marketer asks to have set on a campaign, and how that's written:
//
//     days=tue,fri backup=sat,wed priority=70 holdout=5 age=30..45 region=north
import ./audience { Audience }
import ./campaign { Campaign, Holdout }
import ./customers { CustomerId }
import ./days { Day, Days }
import ./refusal { Refusal }

// What's left out stays as it is, so edits to different settings never undo each other.
pub data Choices {
  days: Days? = none,
  backup: List<Day>? = none,
  priority: Size? = none,
  holdout: Holdout? = none,
  audience: Audience? = none,
}

pub fn Choices.applied_to(self, campaign: Campaign) -> Campaign {
  // **The comparison group.** No edit draws it again. Raising the percentage only adds customers,
  // lowering it only removes some, and any other edit leaves the group as it was.
  claim every id: CustomerId {
    if result.holdout >= campaign.holdout and campaign.holds_out(id) { result.holds_out(id) }
  }

  claim every id: CustomerId {
    if result.holdout <= campaign.holdout and result.holds_out(id) { campaign.holds_out(id) }
  }

  claim if @holdout is none { result.holdout == campaign.holdout }

  Campaign {
    ..campaign,
    days: @days else campaign.days,
    backup: @backup else campaign.backup,
    priority: @priority else campaign.priority,
    holdout: @holdout else campaign.holdout,
    audience: @audience else campaign.audience,
  }
}

// The words that aren't settings are conditions, which together make up the whole audience.
pub fn parse(words: [Str]) -> Choices {
  var choices = Choices {}, conditions = List<Str>()
  for word in words {
    match word.cut('=') {
      ("days", some(value)) => set_once(edit choices.days, parse_days(value))
      ("backup", some(value)) => set_once(edit choices.backup, parse_backup(value))
      ("priority", some(value)) => set_once(edit choices.priority, parse_priority(value))
      ("holdout", some(value)) => set_once(edit choices.holdout, parse_holdout(value))
      else => conditions.push(word)
    }
  }

  if not conditions.is_empty() { choices.audience = audience.parse(conditions) }
  choices
}

fn set_once<T: Owned>(edit setting: T?, take value: T) {
  if setting is not none { fail Refusal.repeated }
  setting = value
}

fn parse_days(text: Str) -> Days {
  names = text.split(',').list()
  if names.any(name => Day.from_name(name) is none) { fail Refusal.bad_days }
  Days(Day.all.filter(day => names.has(day.name)))
}

// Unlike a campaign's own days, these keep their order, and can't be repeated.
fn parse_backup(text: Str) -> List<Day> {
  var backup = List<Day>()
  if text == "none" { return backup }
  for name in text.split(',') {
    day = Day.from_name(name) else fail Refusal.bad_days
    if backup.has(day) { fail Refusal.bad_days }
    backup.push(day)
  }

  backup
}

fn parse_priority(text: Str) -> Size {
  number = text.parse_digits(10) else fail Refusal.bad_priority
  Size.of(number) else fail Refusal.bad_priority
}

fn parse_holdout(text: Str) -> Holdout {
  number = text.parse_digits(10) else fail Refusal.bad_holdout
  Holdout.of(number) else fail Refusal.bad_holdout
}
