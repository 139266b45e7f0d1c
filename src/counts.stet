// Counts what each campaign in a lineup does about some customers.
import ./customers { Customer }
import ./lineup { Lineup }
import ./outcome { max_campaigns, Outcome }

pub type Counts {
  pub readonly matches: Int = 0,
  pub readonly recipients: Int = 0,
  pub readonly opted_out: Int = 0,
  pub readonly held_out: Int = 0,
  pub readonly lost: List<Int> = List.filled(max_campaigns, 0),  // By the rival's rank.
}
  claim @lost.size == max_campaigns
  claim @matches == @recipients + @opted_out + @held_out + @lost.sum()

fn Counts.record(edit self, outcome: Outcome) {
  match outcome {
    :unmatched => return
    :recipient => @recipients += 1
    :opted_out => @opted_out += 1
    :held_out => @held_out += 1
    :lost_to(rival) => @lost[rival] += 1
  }

  @matches += 1
}

// Whether `counts` has each of these outcomes under the right heading, and nothing else.
pub spec fn is_count_of(counts: Counts, outcomes: [Outcome]) -> Bool {
  counts.matches == outcomes.count(outcome => outcome is not :unmatched)
    and counts.recipients == outcomes.count(outcome => outcome is :recipient)
    and counts.opted_out == outcomes.count(outcome => outcome is :opted_out)
    and counts.held_out == outcomes.count(outcome => outcome is :held_out)
    and every rival, lost in counts.lost {
      lost == outcomes.count(outcome => outcome is :lost_to(winner) and winner == rival)
    }
}

// What the campaign at `rank` does about each of these customers.
pub spec fn outcomes_at(lineup: Lineup, rank: Int, customers: [Customer]) -> [Outcome] {
  customers.map(customer => lineup.place(customer).get(rank) else :unmatched)
}

// Returns each campaign's counts, by rank.
pub fn count(lineup: Lineup, customers: [Customer]) -> List<Counts> {
  claim result.size == lineup.campaigns.size
  claim every rank, found in result { is_count_of(found, outcomes_at(lineup, rank, customers)) }

  var counts = List.filled(lineup.campaigns.size, Counts {})
  for done, customer in customers {
    invariant counts.size == lineup.campaigns.size
    invariant every rank, found in counts {
      is_count_of(found, outcomes_at(lineup, rank, customers[..done]))
    }

    record_each(edit counts, lineup.place(customer))
  }

  counts
}

fn record_each(edit counts: [Counts], outcomes: [Outcome]) {
  require counts.size == outcomes.size

  claim every rank, outcome in outcomes { is_one_more(counts[rank], (old counts)[rank], outcome) }

  for rank, outcome in outcomes { counts[rank].record(outcome) }
}

spec fn is_one_more(now: Counts, was: Counts, outcome: Outcome) -> Bool {
  now.matches == was.matches + Int(outcome is not :unmatched)
    and now.recipients == was.recipients + Int(outcome is :recipient)
    and now.opted_out == was.opted_out + Int(outcome is :opted_out)
    and now.held_out == was.held_out + Int(outcome is :held_out)
    and now.lost.size == was.lost.size
    and every rival, lost in now.lost {
      lost == was.lost[rival] + Int(outcome is :lost_to(winner) and winner == rival)
    }
}
