// Why an edit makes just the right campaigns stale.
part of state

proof fn edit_is_recorded(was: State, now: State, changed: Name) {
  require was.is_valid(), now.revision == was.revision + 1, now.differs_only_in(was, changed)
  require not identical(now.saved_campaign(changed), was.saved_campaign(changed))
  require now.is_valid()
  require now.saved_campaign(changed) is none or now.last_changed(changed) == now.revision
  require every name: Name {
    if name != changed and now.saved_tally(name) is some(saved) {
      has_shifted = was.saved_tally(name)?.volume() != saved.volume()
      now.last_changed(name) == if has_shifted { now.revision } else { was.last_changed(name) }
    }
  }

  claim now.records_changes_since(was)

  prove now.everyone() == was.everyone()
}
