// The numbers that the board shows for a campaign. They name its rivals, since ranks change.
import server/store
import ./counts { Counts, lost_to }
import ./names { Name }
import ./outcome { Group, Heading }

pub type Tally {
  pub readonly matches: Int = 0,
  pub readonly recipients: Int = 0,
  pub readonly opted_out: Int = 0,
  pub readonly held_out: Int = 0,
  pub readonly lost: Map<Name, Int> = Map(),  // Only rivals who took somebody are listed.
}
  // **The sum.** The matches equal the recipients plus the listed exclusions.
  claim @matches == @recipients + @opted_out + @held_out + @lost.values().sum()

pub Tally is store.Row

pub fn Tally.new() -> Tally { Tally {} }

pub spec fn Tally.under(self, heading: Heading) -> Int {
  match heading {
    :matches => @matches
    :recipients => @recipients
    :opted_out => @opted_out
    :held_out => @held_out
    :lost_to(rival) => @lost.get(rival) else 0
  }
}

pub spec fn Tally.size_of(self, group: Group) -> Int {
  match group {
    :recipients => @recipients
    :opted_out => @opted_out
    :held_out => @held_out
    :lost => @lost.values().sum()
  }
}

pub fn Tally.has_same_numbers(self, other: Tally) -> Bool {
  claim result == every heading: Heading { @under(heading) == other.under(heading) }

  proof if every heading: Heading { @under(heading) == other.under(heading) } {
    prove @under(:matches) == other.under(:matches)
    prove @under(:recipients) == other.under(:recipients)
    prove @under(:opted_out) == other.under(:opted_out)
    prove @under(:held_out) == other.under(:held_out)
    prove every rival: Name { @under(:lost_to(rival)) == other.under(:lost_to(rival)) }
  }

  @matches == other.matches
    and @recipients == other.recipients
    and @opted_out == other.opted_out
    and @held_out == other.held_out
    and @lost.all((rival, count) => count == (other.lost.get(rival) else 0))
    and other.lost.all((rival, count) => count == (@lost.get(rival) else 0))
}

// Whether some customers are being put into a tally, or taken out of it.
pub table Direction | sign: Int {
  add               | 1
  subtract          | -1
}

pub spec fn Direction.signed(self, count: Int) -> Int {
  if self is :add { count } else { -count }
}

// `rivals` has the name for each rank in `counts`.
pub fn Tally.apply(edit self, direction: Direction, counts: Counts, rivals: [Name]) {
  claim every heading: Heading {
    @under(heading) == (old self).under(heading) + direction.signed(counts.under(heading, rivals))
  }

  sign = direction.sign
  for rank, lost in counts.lost {
    invariant @lost.values().sum() == (old @lost).values().sum() + sign * counts.lost[..rank].sum()
    invariant every rival: Name {
      (@lost.get(rival) else 0)
        == ((old @lost).get(rival) else 0)
          + direction.signed(lost_to(rival, counts.lost, rivals, rank))
    }

    if lost != 0 { add_loss(edit @lost, rivals[rank], sign * lost) }
  }

  @matches += sign * counts.matches
  @recipients += sign * counts.recipients
  @opted_out += sign * counts.opted_out
  @held_out += sign * counts.held_out
}

fn add_loss(edit lost: Map<Name, Int>, rival: Name, change: Int) {
  claim lost.values().sum() == (old lost).values().sum() + change
  claim every name: Name {
    (lost.get(name) else 0)
      == ((old lost).get(name) else 0) + if name == rival { change } else { 0 }
  }

  total = (lost.get(rival) else 0) + change
  if total == 0 { lost.swap_remove(rival) } else { lost[rival] = total }
}

// Returns each rival and how many it took, with the largest first.
pub fn Tally.losses(self) -> List<(Name, Int)> {
  @lost.map((rival, count) => (rival, count)).sorted_by(((rival, count)) => (-count, rival[..]))
}
