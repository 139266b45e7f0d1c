import ./samples { draft }
import ./terms { Terms }

// Customers 0 to 29, whom `second` mostly loses to `first`.
fn two_campaigns() -> State {
  var state = State.new()
  state.set_terms(Terms { customers: 30, limit: 1 })
  state.put_campaign(draft("first", 2))
  state.put_campaign(draft("second", 1))
  state
}

test "a list's pages, of any size, join up to make the whole list" {
  var state = two_campaigns()
  state.lock("first", :mon)
  (name, group, reason) = each(
    (Name("second"), Group.lost, " lost to first"),
    (Name("first"), Group.mailed_on(:mon), " recipient"),
  )

  whole = list_page(state, name, group, 0, 30).lines().map(line => "{line}")
  expect whole.size > 20 and whole[0].ends_with(reason)

  size = each(1, 7, whole.size - 1)
  var joined = List<Text>(), from = 0
  loop {
    page = list_page(state, name, group, from, size)
    lines = page.lines().map(line => "{line}")
    ["ok", "3", "next", next] = lines[lines.size - 1].words().list() else {
      expect lines.size > 1
      expect joined + lines == whole
      return
    }

    expect lines.size == size + 1
    joined.extend(lines[..size])
    from = next.to_int() else panic("not a number")
  }
}

expect run(two_campaigns(), :list("third", :lost, 0)) fails :no_campaign
expect run(two_campaigns(), :list("first", :recipients, 30)) == "ok 2\n"
