// The `lock` command, and the day lists that it hands to the mailer.
import server/scenarios { set_disk_fault, wait, write_bytes }
import ./boards { create_tuesday_rivals, finalize_news }
import ./harness {
  answer, board_lines, lock, members_of, page_of, race, receive, recipients_of, restart, send,
  sign_in, with_flags, with_server,
}

with scenarios

// ## Locking a day

test "a lock is shown to watchers, and saved until the week ends" {
  with_flags("--customers 3000 --limit 1", () => {
    finalize_news("tue")
    _ = send("bo", "watch")
    expect send("ann", "lock news tue") == "ok 3"
    expect send("ann", "lock news tue") == "ok 3 unchanged"
    expect receive("bo") == """
      update 3
      change 3 ann lock news tue
      campaign news ann final days=tue locked=tue priority=50 holdout=10 everyone
      end
      """

    restart("")
    expect send("ann", "lock news tue") == "ok 3 unchanged"

    restart("--week 2 --after 1")
    expect send("ann", "create news everyone days=tue") == "ok 4"
    expect board_lines("ann", "campaign").contains(" days=tue priority=50 ")
  })
}

test "a lock that's refused says why, and changes nothing" {
  with_flags("--customers 3000 --limit 1", () => {
    expect send("ann", "create news everyone days=tue") == "ok 1"
    for day in ["tue", "wed"] {
      expect answer("ann", "lock news {day}") == "error not_final"
      expect answer("bo", "lock news {day}") == "error not_yours"
    }

    expect send("ann", "finalize news 1") == "ok 2"
    board = send("ann", "board")
    for (marketer, request, code) in [
      ("ann", "lock nope tue", "no_campaign"),
      ("bo", "lock news tue", "not_yours"),
      ("ann", "lock news wed", "bad_days"),
      ("ann", "lock news tue,wed", "bad_days"),
      ("ann", "lock nope someday", "bad_days"),
      ("ann", "lock News someday", "bad_name"),
      ("ann", "lock news", "bad_arguments"),
      ("ann", "lock news tue wed", "bad_arguments"),
    ] {
      expect answer(marketer, request) == "error {code}"
      expect send("ann", "board") == board
    }
  })
}

test "a move from a locked day is refused after bad_days, and before day_full" {
  with_flags("--customers 1000 --daily 1", () => {
    for (marketer, request, reply) in [
      ("bo", "create tiny days=fri age=18..19", "ok 1"),
      ("bo", "finalize tiny 1", "ok 2"),
      ("ann", "create news everyone days=tue", "ok 3"),
      ("ann", "finalize news 3", "ok 4"),
      ("ann", "move news tue fri", "error day_full"),
      ("ann", "lock news tue", "ok 5"),
      ("ann", "move news tue fri", "error locked"),
      ("ann", "move news tue tue", "error bad_days"),
      ("bo", "move news tue sat", "error not_yours"),
      ("bo", "move tiny fri sat", "ok 6"),
    ] {
      expect answer(marketer, request) == reply
    }
  })
}

// ## Day lists

test "a day's list has those whom the campaign mails on that day" {
  with_flags("--customers 1000 --daily 1", () => {
    create_tuesday_rivals()
    expect send("ann", "edit news backup=fri,wed") == "ok 3"
    expect send("ann", "finalize news 3") == "ok 4"
    expect send("bo", "finalize vip 3") == "ok 5"
    for day in ["fri", "wed"] { lock("ann", "news", day) }
    lock("bo", "vip", "tue")

    friday = send("ann", "list news fri")
    expect friday.starts_with("match news 9 recipient on fri\n") and friday.lines().size == 231 + 1
    expect send("ann", "list news fri 10") == friday.lines()[1..].join("\n")
    expect send("ann", "list news wed") == "ok 8"
    expect answer("ann", "list news sun") == "error not_locked"

    tuesday = send("ann", "list vip tue")
    expect tuesday.starts_with("match vip 9 recipient\n") and tuesday.lines().size == 250 + 1
    expect answer("ann", "list news friday") == "error bad_group"
  })
}

test "the mailer gets no list for a day that a rival or a move could still change" {
  with_flags("--customers 3000 --limit 1", () => {
    expect send("ann", "create news everyone days=tue") == "ok 1"
    expect page_of("ann", "list news tue") == (0, "error not_locked")
    expect page_of("ann", "list news recipients") == (1_000, "ok 1 next 1146")

    expect send("ann", "finalize news 1") == "ok 2"
    for list in ["tue", "tue 1146", "tue 3000", "sun"] {
      expect answer("ann", "list news {list}") == "error not_locked"
    }

    expect send("ann", "list news tue").contains(" lock ")
    expect answer("ann", "list nope tue") == "error no_campaign"
  })
}

test "each day is locked by itself, and its list then only changes by opt-outs" {
  with_flags("--customers 1000 --daily 1", () => {
    expect send("bo", "create vip days=tue priority=90 tier=silver,gold") == "ok 1"
    expect send("ann", "create news everyone days=tue backup=fri,wed") == "ok 2"
    expect send("ann", "finalize news 2") == "ok 3"
    expect send("ann", "lock news wed") == "ok 4"
    expect send("ann", "list news wed") == "ok 4"

    expect send("ann", "lock news tue") == "ok 5"
    expect send("ann", "move news fri mon") == "ok 6"
    expect board_lines("ann", "campaign news")
      .contains(" days=tue backup=mon,wed locked=tue,wed priority=50 ")
    expect page_of("ann", "list news tue") == (643, "ok 6")
    expect answer("ann", "list news mon") == "error not_locked"

    expect send("ann", "lock news mon") == "ok 7"
    expect page_of("ann", "list news mon") == (231, "ok 7")
    expect send("ann", "optout 9") == "ok 8"
    expect page_of("ann", "list news mon") == (230, "ok 8")
    expect send("ann", "list news mon").starts_with("match news 12 recipient on mon\n")
    expect send("bo", "finalize vip 1") == "ok 9"
  })
}

test "a day that the mailer has copied out can't be moved, and so sent twice" {
  with_flags("--customers 3000 --limit 1", () => {
    finalize_news("tue")
    expect send("ann", "lock news tue") == "ok 3"
    expect [0, 1146, 2288].sum(from => page_of("bo", "list news tue {from}").0) == 2_615

    expect answer("ann", "move news tue fri") == "error locked"
    expect answer("ann", "lock news fri") == "error bad_days"
  })
}

test "a move between two pages doesn't end a day's list early" {
  with_flags("--customers 3000 --limit 1", () => {
    finalize_news("tue")
    expect send("ann", "lock news tue") == "ok 3"
    expect page_of("bo", "list news tue") == (1_000, "ok 3 next 1146")

    first_try = answer("ann", "move news tue fri")
    restart("")
    second_try = answer("ann", "move news tue fri")
    expect page_of("ann", "list news tue 1146") == (1_000, "ok 3 next 2288")
    expect page_of("ann", "list news tue 2288") == (615, "ok 3")
    expect first_try == "error locked" and second_try == "error locked"
  })
}

// ## Races and failures

test "when a lock, a move and the mailer race, the mailer gets the whole list or none" {
  with_server(() => {
    finalize_news("tue")
    sign_in("ann-at-home", "ann")
    replies = race([
      ("ann", "lock news tue"),
      ("ann-at-home", "move news tue fri"),
      ("bo", "list news tue"),
    ])

    if board_lines("ann", "campaign").contains(" days=tue locked=tue ") {
      expect replies[..2] == ["ok 3", "error locked"]
      expect replies[2] == "error not_locked" or replies[2] == send("ann", "list news recipients")
    } else {
      expect replies == ["error bad_days", "ok 3", "error not_locked"]
    }
  })
}

test "the mailer gets no list until its lock is on disk" {
  with_server(() => {
    finalize_news("tue")
    set_disk_fault(:slow(5s))
    expect write_bytes("ann", "lock news tue\n", 500ms).bytes().is_empty()
    expect answer("bo", "list news tue") == "error not_locked"

    wait(20s)
    expect receive("ann") == "ok 3"
    expect members_of("news", "tue") == recipients_of("news")
  })
}

test "whatever fails, a lock is kept once it has been confirmed or its list has been shown" {
  with_server(() => {
    finalize_news("tue")
    (reply, page) = simulate(() => (send("ann", "lock news tue"), send("bo", "list news tue")))

    sign_in("after", "ann")
    is_locked = board_lines("after", "campaign").contains(" locked=tue ")
    if reply.starts_with("ok") or page.starts_with("match") { expect is_locked }
    if reply.starts_with("error not_saved") { expect not is_locked }
    expect answer("after", "move news tue fri") == if is_locked { "error locked" } else { "ok 3" }
  })
}
