// What's saved, and the rules that every change to it has to follow.
import bitset { BitSet }
import server/saved_state
import server/store
import ./campaign { Campaign, customer_moves_along, move_keeps_the_rest }
import ./counts
import ./customers { Customer, CustomerId }
import ./days { Day, DaySet }
import ./lineup { Lineup }
import ./names { Name }
import ./outcome { Group, Heading, max_campaigns, Verdict }
import ./refusal { Refusal }
import ./tally { Direction, Tally, Volume }
import ./terms { StartRefusal, Terms }
import ./week { Week }

part state/audit, state/changing, state/reading, state/retallying, state/staleness, state/starting
part promises
part proofs/state/changing, proofs/state/lists, proofs/state/locks, proofs/state/mailer
part proofs/state/order, proofs/state/retallying, proofs/state/rosters, proofs/state/staleness

const max_history = 100

data OptOut {}

pub type State {
  pub readonly terms: Terms = Terms {},
  pub readonly revision: Int = 0,  // How many changes there have been.
  campaigns: store.Table<Name, Campaign> = store.Table(),
  tallies: store.Table<Name, Tally> = store.Table(),
  opt_outs: store.Table<CustomerId, OptOut> = store.Table(),
  history: store.Table<Int, Text> = store.Table(),  // The latest changes, by revision.

  // Each campaign's locked days. They aren't in its row, which would save its whole roster again.
  locks: store.Table<Name, DaySet> = store.Table(),

  // Read these through `last_changed`.
  changed_at: store.Table<Name, Int> = store.Table(),
  // The revision that the board had before `changed_at` was first kept.
  recorded_since: Int? = none,
}

pub State is store.Tables { recorded_since as "dated_since" }

pub const database = saved_state.Database<State>.new()

pub fn State.new() -> State {
  claim result.is_valid()

  State {}
}

pub State is saved_state.Stored {
  fn rules(before: State, after: State, edit tx: saved_state.Tx) {
    // These never run. Every change that the server can make has to prove them.
    if not tx.skips_proof {
      proved require if before.is_valid() { after.is_valid_after(before) }

      // A later week gets its opt-outs from a board that was in use, and never from a new folder.
      proved require if before.is_blank() { after.terms.week == before.terms.week }
    }

    opt_outs_stay = after.opt_outs.all_old_rows(before.opt_outs, _ => false)
    tx.guard_rule("an opt-out is never forgotten", opt_outs_stay)

    if after.terms.week > before.terms.week {
      tx.guard_rule("a week starts with no campaigns", after.campaigns.size() == 0)
      return
    }

    finalized_stay = after.campaigns.all_changes(before.campaigns, (_, was, now) => {
      earlier = was else return true
      not earlier.is_final() or (now is some(later) and later.is_one_move_from(earlier))
    })

    tx.guard_rule("a finalized campaign is never removed, or changed but by a move", finalized_stay)

    new_opt_outs = after.opt_outs.size() - before.opt_outs.size()
    recipients_stay = after.tallies.all_changes(before.tallies, (name, was, now) => {
      is_final = after.campaigns.get(name)?.is_final() else false
      not is_final or (was?.recipients else 0) - (now?.recipients else 0) <= new_opt_outs
    })

    tx.guard_rule("a finalized campaign only loses recipients who opt out", recipients_stay)

    rosters_fit = after.campaigns.all_changes(before.campaigns, (_, _, now) => {
      not (now?.is_final() else false) or after.all_reservations_fit()
    })

    tx.guard_rule("the finalized campaigns keep every customer within the limit", rosters_fit)
  }
}

fn State.all_reservations_fit(self) -> Bool {
  lineup = @lineup()
  every id in 0..@terms.customers { lineup.reservations_fit(id) }
}
