// Revisions, and the record of each campaign's last change, by which `finalize` knows a stale one.
part of state

// The revision at which a campaign was created, or last had its settings, its number of
// recipients or its number of messages on a day changed, other than by an opt-out. An earlier
// release didn't record that, so its campaigns count as changed at the last revision that it saved.
pub fn State.last_changed(self, name: Name) -> Int {
  @changed_at.get(name) else @recorded_since else @revision
}

fn State.next_revision(edit self) {
  if @recorded_since is none { @recorded_since = @revision }
  @revision += 1
}

fn State.volumes(self) -> Map<Name, Volume> {
  claim every name: Name { result.get(name) == @saved_tally(name)?.volume() }

  var volumes = Map<Name, Volume>()
  for name in @tallies.all().keys() { volumes[name] = @tally(name).volume() }

  volumes
}

// Marks each campaign whose volume differs from `before` as changed at this revision.
fn State.record_shifts(edit self, before: Map<Name, Volume>) {
  claim identical(self, State { ..old self, changed_at: @changed_at })
  claim every name: Name {
    has_shifted = @saved_tally(name) is some(saved) and before.get(name) != saved.volume()
    @changed_at.row(name) == if has_shifted { @revision } else { (old @changed_at).row(name) }
  }

  for name, volume in @volumes() {
    if before.get(name) != volume { @changed_at.put(name, @revision) }
  }
}
