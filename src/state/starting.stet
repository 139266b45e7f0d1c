// Starting a week, or giving one that has no campaigns other terms.
part of state

// Whether the board is as it would be in a new folder.
fn State.is_blank(self) -> Bool { @revision == 0 and @terms == Terms {} }

// Within a week the tallies depend on the terms, so those can't change once there's a campaign.
// `after` is the week that the owner means to end, which a later week needs.
pub fn State.check_terms(self, wanted: Terms, after: Size?) {
  if wanted.week < @terms.week { fail StartRefusal.week_over }
  if wanted.week == @terms.week and @campaigns.size() > 0 { fail StartRefusal.week_in_progress }
  if wanted.week > @terms.week and @is_blank() { fail StartRefusal.blank_board }
  if wanted.week > @terms.week and after != @terms.week { fail StartRefusal.week_not_named }
}

// A later week starts with no campaigns.
pub fn State.set_terms(edit self, wanted: Terms, after: Size? = none) {
  claim if succeeds { @is_valid_after(old self) }

  // **Ending a week.** No campaign is cleared, not even a draft, unless `after` names its week.
  claim every name: Name {
    after == (old @terms).week or identical(@saved_campaign(name), (old self).saved_campaign(name))
  }

  @check_terms(wanted, after)
  @campaigns.clear()
  @tallies.clear()
  @locks.clear()
  @changed_at.clear()
  @terms = wanted
}
