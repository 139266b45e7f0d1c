import ./days { Day, Days, DaySet }
import ./samples { draft, first_customers, reachable }

fn names_in_order(campaigns: List<Campaign>) -> Text {
  Lineup(3, 100, campaigns).campaigns.map(campaign => campaign.name).join(" ")
}

fn outcomes_for(limit: Limit, campaigns: List<Campaign>) -> List<Outcome> {
  Lineup(limit, 100, campaigns).place(reachable(campaigns))
}

test "the higher priority picks first, then the earlier day, and then the older campaign" {
  expect names_in_order([draft("low", 1), draft("high", 2, [:sun])]) == "high low"
  expect names_in_order([draft("late", 1, [:tue]), draft("early", 1, [:mon, :sun])]) == "early late"
  expect names_in_order([Campaign { ..draft("new", 1), created_at: 9 }, draft("old", 1)])
    == "old new"
}

test "a customer is lost to the rival that took their last message" {
  campaigns = [draft("a", 4), draft("b", 3), draft("c", 2), draft("d", 1)]
  expect outcomes_for(2, campaigns) == [:recipient, :recipient, :lost_to(1), :lost_to(1)]
}

test "a campaign needs room for all of its days, and a smaller one may fit after it" {
  campaigns = [
    draft("a", 4, [:mon, :tue]),
    draft("b", 3, [:wed, :thu]),
    draft("c", 2),
    draft("d", 1),
  ]
  expect outcomes_for(3, campaigns) == [:recipient, :lost_to(0), :recipient, :lost_to(2)]
}

test "a campaign that a customer doesn't match takes none of their room" {
  expect outcomes_for(1, [draft("kids", 2, who: "age=..17"), draft("all", 1)])
    == [:unmatched, :recipient]
}

test "a customer who's held out of one campaign is free for the next" {
  (first, second) = (draft("first", 2), draft("second", 1))
  customer = first_customers(200).first_where(it => {
    first.holds_out(it.id) and not second.holds_out(it.id) and not it.has_opted_out
  }) else panic("nobody is held out")

  expect Lineup(1, 100, [first, second]).place(customer) == [:held_out, :recipient]
}

test "opting out comes before every other reason" {
  lineup = Lineup(1, 100, [draft("a", 2), draft("b", 1)])
  for customer in first_customers(50) {
    expect lineup.place(Customer { ..customer, has_opted_out: true }) == [:opted_out, :opted_out]
  }
}

fn outcomes_with_daily(daily: Limit, campaigns: List<Campaign>) -> List<Outcome> {
  Lineup(9, daily, campaigns).place(reachable(campaigns))
}

test "a clash names the rival that filled one of the days first, whichever day that was" {
  campaigns = [draft("a", 3, [:fri]), draft("b", 2, [:mon]), draft("c", 1, [:mon, :fri])]
  expect outcomes_with_daily(1, campaigns) == [:recipient, :recipient, :clash_with(0)]
}

test "a campaign that clashes takes none of its days" {
  campaigns = [draft("a", 3, [:fri]), draft("b", 2, [:mon, :fri]), draft("c", 1, [:mon])]
  expect outcomes_with_daily(1, campaigns) == [:recipient, :clash_with(0), :recipient]
}

fn with_backup(name: Name, priority: Size, days: Days, backup: List<Day>) -> Campaign {
  Campaign { ..draft(name, priority, days), backup }
}

fn on(days: [Day]) -> Outcome { :recipient_on(DaySet.of(days)) }

test "a draft keeps its open days, and takes its first open backup days for the rest" {
  campaigns = [
    draft("a", 3, [:mon, :tue, :sat]),
    with_backup("b", 2, [:mon, :tue, :thu], [:sun, :sat, :wed, :fri]),
    with_backup("c", 1, [:wed], [:sun, :fri]),
  ]
  expect outcomes_with_daily(1, campaigns) == [:recipient, on([:wed, :thu, :sun]), on([:fri])]
}

test "a clash names the rival that first left too few of the own and backup days together" {
  campaigns = [
    draft("a", 5, [:mon]),
    draft("b", 4, [:sun]),
    draft("c", 3, [:wed]),
    draft("d", 2, [:tue]),
    with_backup("e", 1, [:mon, :tue], [:wed]),
  ]
  expect outcomes_with_daily(1, campaigns)[4] == :clash_with(2)
}
