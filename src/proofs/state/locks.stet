// Why only a finalized campaign's own and backup days are ever locked.
part of state

spec fn has_no_new_locks(was: State, now: State) -> Bool {
  every name: Name {
    now.locks.row(name) is none
      or (now.locks.row(name) == was.locks.row(name)
        and (was.campaigns.row(name) is none or now.campaigns.row(name) is not none))
  }
}

proof fn edit_keeps_locks_sound(was: State, now: State, changed: Name) {
  require was.is_valid(), has_no_new_locks(was, now)
  require now.campaigns.differs_only_at(was.campaigns, changed)
  require if now.campaigns.row(changed) is some(next) { next.name == changed and was.may_put(next) }

  claim now.has_sound_locks()

  prove was.has_sound_locks()
}

proof fn lock_keeps_valid(was: State, now: State, name: Name, day: Day) {
  require was.is_valid(), was.may_lock(name, day), now.revision == was.revision + 1
  require identical(now, State {
    ..was,
    locks: now.locks,
    revision: now.revision,
    recorded_since: now.recorded_since,
  })

  require now.locks.differs_only_at(was.locks, name)
  require every each: Day {
    now.locked_days(name).has(each) == (each == day or was.locked_days(name).has(each))
  }

  claim now.is_valid()
  claim every each: Name { now.leaves_alone(was, each) }

  prove was.has_true_tallies(), was.has_days_for_rosters(), was.has_sound_locks()
  prove every id: CustomerId { now.known_customer(id) == was.known_customer(id) }
  prove now.everyone() == was.everyone()
  prove now.has_days_for_rosters(), now.has_true_tallies(), now.has_sound_locks()
}
