// What's true of every State that the server can reach. A new one is valid, `State.rules` has every
// change prove that it stays so, and the promises to marketers and customers follow from that.
part of state

pub spec fn State.is_valid(self) -> Bool {
  opaque
  @has_one_order() and @has_sound_campaigns() and @has_room_for_rosters()
}

// Each campaign is saved under its own name, and no two were created or finalized at one revision.
pub spec fn State.has_one_order(self) -> Bool { has_no_ties(@campaigns) }

spec fn has_no_ties(campaigns: store.Table<Name, Campaign>) -> Bool {
  every name: Name {
    if campaigns.row(name) is some(one) {
      one.name == name and every rival: Name {
        if rival != name and campaigns.row(rival) is some(other) { are_dated_apart(one, other) }
      }
    }
  }
}

spec fn are_dated_apart(one: Campaign, other: Campaign) -> Bool {
  one.created_at != other.created_at
    and (one.roster is none or one.roster?.finalized_at != other.roster?.finalized_at)
}

spec fn State.has_sound_campaigns(self) -> Bool {
  every name: Name {
    if @campaigns.row(name) is some(found) {
      found.is_dated_before(@revision) and found.has_true_roster(@terms.customers)
    }
  }
}

spec fn State.has_room_for_rosters(self) -> Bool {
  every id in 0..@terms.customers { @week().reserved(id) <= @terms.limit }
}

// Whether `put_campaign` keeps the State valid. The campaign has to be new, or replace a draft.
pub spec fn State.may_put(self, campaign: Campaign) -> Bool {
  is_next_version = match @saved_campaign(campaign.name) {
    none => campaign.created_at == @revision
    some(was) => not was.is_final() and campaign.created_at == was.created_at
  }

  roster = campaign.roster else return is_next_version
  is_next_version
    and roster.finalized_at == @revision
    and campaign.has_true_roster(@terms.customers)
    and every id in 0..@terms.customers {
      @week().reserved(id) + campaign.reserved(id) <= @terms.limit
    }
}

// ## The promises

// **The limit.** No customer gets more messages in the week than the limit.
pub proof fn nobody_exceeds_the_limit(state: State, id: CustomerId) {
  require state.is_valid(), id < state.terms.customers

  claim state.week().messages_to(state.known_customer(id)) <= state.terms.limit

  week_lists_the_table(state)
  week.stays_within_limit(state.week(), state.known_customer(id))
}
