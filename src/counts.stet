// Counts what each campaign in a lineup does about some customers.
import ./campaign { Campaign }
import ./customers { Customer }
import ./days { Day }
import ./lineup { Lineup }
import ./names { Name }
import ./outcome { Heading, max_campaigns, Outcome }

part proofs/counts

pub type Counts {
  pub readonly matches: Int = 0,
  pub readonly recipients: Int = 0,
  pub readonly opted_out: Int = 0,
  pub readonly held_out: Int = 0,
  pub readonly lost: List<Int> = List.filled(max_campaigns, 0),     // By the rival's rank.
  pub readonly clashes: List<Int> = List.filled(max_campaigns, 0),  // Those of `lost` that clashed.
  pub readonly sends: [Int; 7] = [0; 7],                            // By day.
}
  claim @lost.size == max_campaigns and @clashes.size == max_campaigns
  claim @matches == @recipients + @opted_out + @held_out + @lost.sum()

// `rivals` has the name for each rank.
pub spec fn Counts.under(self, heading: Heading, rivals: [Name]) -> Int {
  match heading {
    :matches => @matches
    :recipients => @recipients
    :opted_out => @opted_out
    :held_out => @held_out
    :lost_to(rival) => lost_to(rival, @lost, rivals, max_campaigns)
    :clashes_with(rival) => lost_to(rival, @clashes, rivals, max_campaigns)
    :sends(day) => @sends[Int(day)]
  }
}

// Adds up the losses at those of the first `ranks` that have this rival's name.
pub spec fn lost_to(rival: Name, lost: [Int], rivals: [Name], ranks: Int) -> Int {
  range_list(0, ranks)
    .sum(rank => if rivals.get(rank) == rival { lost.get(rank) else 0 } else { 0 })
}

fn Counts.record(edit self, outcome: Outcome) {
  match outcome {
    :unmatched => return
    :recipient => @recipients += 1
    :recipient_on(days) => {
      @recipients += 1
      for day in Day.all { @sends[Int(day)] += Int(days.has(day)) }
    }
    :opted_out => @opted_out += 1
    :held_out => @held_out += 1
    :lost_to(rival) => @lost[rival] += 1
    :clash_with(rival) => {
      @lost[rival] += 1
      @clashes[rival] += 1
    }
  }

  @matches += 1
}

// Whether `counts` has the numbers that the plain rules give for these customers.
pub spec fn is_recount(
  counts: Counts,
  lineup: Lineup,
  campaign: Campaign,
  customers: [Customer],
) -> Bool {
  every heading: Heading {
    counts.under(heading, lineup.names_for(campaign))
      == lineup.week().recount(campaign, heading, customers)
  }
}

// Returns each campaign's counts, by rank.
pub fn count(lineup: Lineup, customers: [Customer]) -> List<Counts> {
  claim result.size == lineup.campaigns.size
  claim if lineup.week().is_in_order() {
    every rank, found in result { is_recount(found, lineup, lineup.campaigns[rank], customers) }
  }

  var counts = List.filled(lineup.campaigns.size, Counts {})
  for done, customer in customers {
    invariant if lineup.week().is_in_order() {
      every rank, found in counts {
        is_recount(found, lineup, lineup.campaigns[rank], customers[..done])
      }
    }

    spec before = counts
    outcomes = lineup.place(customer)
    record_each(edit counts, outcomes)
    proof if lineup.week().is_in_order() {
      prove every rank in 0..counts.size {
        is_recount(counts[rank], lineup, lineup.campaigns[rank], customers[..done + 1])
      } by {
        one_more_by_name(
          counts[rank],
          before[rank],
          outcomes[rank],
          lineup.names_for(lineup.campaigns[rank]),
        )
      }
    }
  }

  counts
}

fn record_each(edit counts: [Counts], outcomes: [Outcome]) {
  require counts.size == outcomes.size

  claim every rank, outcome in outcomes { is_one_more(counts[rank], (old counts)[rank], outcome) }

  for rank, outcome in outcomes { counts[rank].record(outcome) }
}

spec fn is_one_more(now: Counts, was: Counts, outcome: Outcome) -> Bool {
  now.matches == was.matches + Int(outcome is not :unmatched)
    and now.recipients == was.recipients + Int(outcome.is_recipient())
    and now.opted_out == was.opted_out + Int(outcome is :opted_out)
    and now.held_out == was.held_out + Int(outcome is :held_out)
    and now.lost.size == was.lost.size
    and every rival, lost in now.lost {
      lost == was.lost[rival] + Int(outcome.rival() is some(winner) and winner == rival)
    }
    and now.clashes.size == was.clashes.size
    and every rival, clashes in now.clashes {
      clashes == was.clashes[rival] + Int(outcome is :clash_with(winner) and winner == rival)
    }
    and every day: Day {
      now.sends[Int(day)]
        == was.sends[Int(day)] + Int(outcome is :recipient_on(days) and days.has(day))
    }
}
