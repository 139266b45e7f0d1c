// The numbers that the board shows for a campaign. They name its rivals, since ranks change.
import server/store
import ./campaign { Campaign }
import ./counts { Counts, lost_to }
import ./days { Day }
import ./names { Name }
import ./outcome { Group, Heading }

pub type Tally {
  pub readonly matches: Int = 0,
  pub readonly recipients: Int = 0,
  pub readonly opted_out: Int = 0,
  pub readonly held_out: Int = 0,
  pub readonly lost: Map<Name, Int> = Map(),     // Only rivals who took somebody are listed.
  pub readonly clashes: Map<Name, Int> = Map(),  // How many of those losses were clashes, if any.

  // The messages on each day, if the campaign has backup days. If not, these stay 0, as they are in
  // an earlier release's tallies, and each of its own days has a message for every recipient.
  pub readonly sends: [Int; 7] = [0; 7],
}
  // **The sum.** The matches equal the recipients plus the listed exclusions.
  claim @matches == @recipients + @opted_out + @held_out + @lost.values().sum()

pub Tally is store.Row

pub fn Tally.new() -> Tally { Tally {} }

pub spec fn Tally.under(self, heading: Heading) -> Int {
  match heading {
    :matches => @matches
    :recipients => @recipients
    :opted_out => @opted_out
    :held_out => @held_out
    :lost_to(rival) => @lost.get(rival) else 0
    :clashes_with(rival) => @clashes.get(rival) else 0
    :sends(day) => @sends[Int(day)]
  }
}

pub spec fn Tally.size_of(self, group: Group, campaign: Campaign) -> Int {
  match group {
    :recipients => @recipients
    :opted_out => @opted_out
    :held_out => @held_out
    :lost => @lost.values().sum()
    :mailed_on(day) if not campaign.backup.is_empty() => @sends[Int(day)]
    :mailed_on(day) => if campaign.days.has(day) { @recipients } else { 0 }
  }
}

// The numbers that `finalize` goes by. With the campaign's settings, they give its messages on each
// day.
pub data Volume { recipients: Int, sends: [Int; 7] }

pub fn Tally.volume(self) -> Volume { Volume { recipients: @recipients, sends: @sends } }

pub fn Tally.has_same_numbers(self, other: Tally) -> Bool {
  claim result == every heading: Heading { @under(heading) == other.under(heading) }

  proof if every heading: Heading { @under(heading) == other.under(heading) } {
    prove @under(:matches) == other.under(:matches)
    prove @under(:recipients) == other.under(:recipients)
    prove @under(:opted_out) == other.under(:opted_out)
    prove @under(:held_out) == other.under(:held_out)
    prove every rival: Name { @under(:lost_to(rival)) == other.under(:lost_to(rival)) }
    prove every rival: Name {
      @under(:clashes_with(rival)) == other.under(:clashes_with(rival))
    }

    prove every day: Day { @under(:sends(day)) == other.under(:sends(day)) }
  }

  @matches == other.matches
    and @recipients == other.recipients
    and @opted_out == other.opted_out
    and @held_out == other.held_out
    and are_same_losses(@lost, other.lost)
    and are_same_losses(@clashes, other.clashes)
    and Day.all.all(day => @sends[Int(day)] == other.sends[Int(day)])
}

fn are_same_losses(one: Map<Name, Int>, other: Map<Name, Int>) -> Bool {
  one.all((rival, count) => count == (other.get(rival) else 0))
    and other.all((rival, count) => count == (one.get(rival) else 0))
}

// Whether some customers are being put into a tally, or taken out of it.
pub table Direction | sign: Int {
  add               | 1
  subtract          | -1
}

pub spec fn Direction.signed(self, count: Int) -> Int {
  if self is :add { count } else { -count }
}

// `rivals` has the name for each rank in `counts`.
pub fn Tally.apply(edit self, direction: Direction, counts: Counts, rivals: [Name]) {
  claim every heading: Heading {
    @under(heading) == (old self).under(heading) + direction.signed(counts.under(heading, rivals))
  }

  sign = direction.sign
  apply_losses(edit @lost, direction, counts.lost, rivals)
  apply_losses(edit @clashes, direction, counts.clashes, rivals)
  @matches += sign * counts.matches
  @recipients += sign * counts.recipients
  @opted_out += sign * counts.opted_out
  @held_out += sign * counts.held_out
  for day, sends in counts.sends { @sends[day] += sign * sends }
}

fn apply_losses(
  edit by_name: Map<Name, Int>,
  direction: Direction,
  by_rank: [Int],
  rivals: [Name],
) {
  claim by_name.values().sum() == (old by_name).values().sum() + direction.signed(by_rank.sum())
  claim every rival: Name {
    (by_name.get(rival) else 0)
      == ((old by_name).get(rival) else 0)
        + direction.signed(lost_to(rival, by_rank, rivals, by_rank.size))
  }

  for rank, lost in by_rank {
    invariant by_name.values().sum()
      == (old by_name).values().sum() + direction.signed(by_rank[..rank].sum())

    if lost != 0 { add_loss(edit by_name, rivals[rank], direction.sign * lost) }
  }
}

fn add_loss(edit lost: Map<Name, Int>, rival: Name, change: Int) {
  claim lost.values().sum() == (old lost).values().sum() + change
  claim every name: Name {
    (lost.get(name) else 0)
      == ((old lost).get(name) else 0) + if name == rival { change } else { 0 }
  }

  total = (lost.get(rival) else 0) + change
  if total == 0 { lost.swap_remove(rival) } else { lost[rival] = total }
}

// Returns each rival and how many it took, with the largest first.
pub fn Tally.losses(self) -> List<(Name, Int)> {
  @lost.map((rival, count) => (rival, count)).sorted_by(((rival, count)) => (-count, rival[..]))
}
