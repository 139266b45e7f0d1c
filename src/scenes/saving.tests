// What's confirmed and what's kept when the disk is slow or fails, or the server crashes.
import server/scenarios { power_loss, set_disk_fault, start, wait, write_bytes }
import ./boards { create_rivals }
import ./harness { receive, send, sign_in, with_server }

with scenarios

test "an opt-out survives a power failure" {
  with_server(() => {
    expect send("ann", "optout 7") == "ok 1"
    power_loss()
    start([])
    sign_in("after", "ann")
    expect send("after", "optout 7") == "ok 1 unchanged"
  })
}

test "a change that can't be saved isn't confirmed" {
  with_server(() => {
    set_disk_fault(:full)
    expect send("ann", "optout 7").starts_with("error not_saved")
    set_disk_fault(:ok)
    expect send("ann", "optout 7") == "ok 1"
  })
}

test "nobody is told of an opt-out before it's on disk, even by `unchanged`" {
  with_server(() => {
    sign_in("screen", "ann")
    _ = send("screen", "watch")
    set_disk_fault(:slow(5s))
    for marketer in ["ann", "bo"] {
      expect write_bytes(marketer, "optout 7\n", 500ms).bytes().is_empty()
    }

    expect receive("screen") == ""
    expect send("screen", "customer 7").ends_with("opted_out=no\nok 0")

    wait(20s)
    expect receive("ann") == "ok 1"
    expect receive("bo") == "ok 1 unchanged"
    expect receive("screen") == "update 1\nchange 1 ann optout 7\nend"
  })
}

// This runs many times, each with a different fault inside `simulate`: a crash, a power loss, a
// full disk or a failed sync, at each write and sync in turn.
test "whatever fails, a change is kept whole or not at all, and a confirmed one is kept" {
  with_server(() => {
    create_rivals()
    before = send("ann", "board")
    (request, after) = each(
      ("edit spring priority=70", "lost vip to spring 17"),
      ("finalize spring 2", "campaign spring ann final"),
      ("optout 7", "opted_out=6"),
    )

    reply = simulate(() => send("ann", request))

    sign_in("reader", "bo")
    board = send("reader", "board")
    was_saved = board.contains(after) and board.ends_with("ok 3")
    was_dropped = board == before and not reply.starts_with("ok")
    expect if reply.starts_with("error not_saved") { was_dropped } else { was_saved or was_dropped }
  })
}
