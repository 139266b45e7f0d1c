// Counts what each campaign in a lineup does about some customers.
import ./customers { Customer }
import ./lineup { Lineup }
import ./outcome { max_campaigns, Outcome }

pub type Counts {
  pub readonly matches: Int = 0,
  pub readonly recipients: Int = 0,
  pub readonly opted_out: Int = 0,
  pub readonly held_out: Int = 0,
  pub readonly lost: List<Int> = List.filled(max_campaigns, 0),  // By the rival's rank.
}
  claim @lost.size == max_campaigns
  claim @matches == @recipients + @opted_out + @held_out + @lost.sum()

fn Counts.record(edit self, outcome: Outcome) {
  match outcome {
    :unmatched => return
    :recipient => @recipients += 1
    :opted_out => @opted_out += 1
    :held_out => @held_out += 1
    :lost_to(rival) => @lost[rival] += 1
  }

  @matches += 1
}

// Returns each campaign's counts, by rank.
pub fn count(lineup: Lineup, customers: [Customer]) -> List<Counts> {
  claim result.size == lineup.campaigns.size

  var counts = List.filled(lineup.campaigns.size, Counts {})
  for customer in customers {
    for rank, outcome in lineup.place(customer) { counts[rank].record(outcome) }
  }

  counts
}
