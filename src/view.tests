import ./changes
import ./protocol
import ./terms { Terms }

fn small_state() -> State {
  var state = State.new()
  state.set_terms(Terms { customers: 200, limit: 1 })
  state
}

fn change(edit state: State, request: Str) {
  :change(change) = protocol.parse(request.bytes) else panic("not a change")
  _ = changes.run(edit state, "ann", change, request)
}

test "an update leaves out the campaigns that haven't changed" {
  var state = small_state(), view = View.new()
  change(edit state, "create gold tier=gold")
  change(edit state, "create silver tier=silver")
  expect view.catch_up(state) is some(first) and first.ends_with("\norder gold silver\nend\n")
  expect view.catch_up(state) is none

  change(edit state, "edit gold priority=51")
  expect view.catch_up(state) == """
    update 3
    change 3 ann edit gold priority=51
    campaign gold ann draft days=mon priority=51 holdout=10 tier=gold
    end

    """

  change(edit state, "delete gold")
  expect view.catch_up(state)
    == "update 4\nchange 4 ann delete gold\ndeleted gold\norder silver\nend\n"
}

test "a watcher who has fallen far behind gets one update, with the latest hundred changes" {
  var state = small_state(), view = View.new()
  change(edit state, "create spring everyone")
  _ = view.catch_up(state)
  for priority in 1..=150 { change(edit state, "edit spring priority={priority}") }

  update = view.catch_up(state) else ""
  expect update.starts_with("update 151\nchange 52 ann edit spring priority=51\n")
  expect update.lines().size == 1 + 100 + 1 + 1
}

test "a watcher gets all of a campaign's numbers when just its `sends` line differs" {
  var state = small_state(), view = View.new()
  change(edit state, "create kids age=..17")
  _ = view.catch_up(state)

  tally = "tally kids matches=0 recipients=0 opted_out=0 held_out=0 lost=0\n"
  for (backup, numbers) in [
    ("wed", "{tally}sends kids mon=0 wed=0\n"),
    ("fri,thu", "{tally}sends kids mon=0 thu=0 fri=0\n"),
    ("thu,fri", ""),
    ("none", "{tally}"),
  ] {
    change(edit state, "edit kids backup={backup}")
    expect view.catch_up(state) is some(update) and update.ends_with(" age=..17\n{numbers}end\n")
  }
}
