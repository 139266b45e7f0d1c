// The `move` command. What a watcher sees of one is in older_boards.tests.
import server/scenarios { close }
import ./boards { create_sale_and_rivals, finalize_news }
import ./harness {
  answer, board_lines, finalize_as_it_stands, hand_over, numbers_of, race, receive, recipients_of,
  restart, send, sign_in, with_flags,
}

with scenarios

// News has 643 messages on Tuesday. The other 231 were on Friday, and are now on Saturday.
fn move_backup_day() {
  expect send("bo", "create vip days=tue priority=90 tier=silver,gold") == "ok 1"
  expect send("ann", "create news everyone days=tue backup=fri,wed") == "ok 2"
  expect send("ann", "finalize news 2") == "ok 3"
  expect send("ann", "move news fri sat") == "ok 4"
}

// Ann's news is on Tuesday, and shares some recipients with Bo's vip on Friday.
fn finalize_rivals_days_apart() {
  expect send("ann", "create news everyone days=tue") == "ok 1"
  expect send("bo", "create vip tier=gold days=fri") == "ok 2"
  expect send("ann", "finalize news 2") == "ok 3"
  expect send("bo", "finalize vip 2") == "ok 4"
}

// ## What it changes

test "a backup day can be moved, and no day can be moved onto one" {
  with_flags("--customers 1000 --daily 1", () => {
    move_backup_day()
    expect board_lines("ann", "campaign news").contains(" final days=tue backup=sat,wed ")
    expect numbers_of("news") == """
      tally news matches=1000 recipients=874 opted_out=40 held_out=86 lost=0
      sends news tue=643 wed=0 sat=231
      """
    expect send("ann", "customer 9").contains("\nmatch news 9 recipient on sat\n")
    expect answer("ann", "move news tue wed") == "error bad_days"
  })
}

test "drafts are reassigned around each move, and an opt-out stays out" {
  with_flags("--customers 1000 --daily 1", () => {
    move_backup_day()
    expect send("bo", "create north days=thu priority=99 region=north") == "ok 5"
    expect board_lines("bo", "tally north").contains(" recipients=178 ")
    sign_in("screen", "bo")
    _ = send("screen", "watch")

    expect send("ann", "move news tue thu") == "ok 6"
    update = receive("screen")
    for line in [
      "sends news wed=0 thu=643 sat=231",
      "tally north matches=207 recipients=61 opted_out=11 held_out=18 lost=117",
      "lost north to news 117 clash=117",
      "shift north -117",
    ] {
      expect update.lines().has(line)
    }

    expect not update.contains("shift news")
    expect answer("bo", "finalize north 5") == "error stale"

    expect send("ann", "optout 9") == "ok 7"
    expect send("ann", "move news sat mon") == "ok 8"
    expect send("ann", "move news thu tue") == "ok 9"
    expect board_lines("ann", "campaign news").contains(" days=tue backup=mon,wed ")
    expect board_lines("ann", "tally news").contains(" recipients=873 ")
    expect board_lines("ann", "sends") == "sends news mon=230 tue=643 wed=0"
    expect board_lines("ann", "tally north").contains(" recipients=178 ")
    expect send("ann", "customer 9").contains("\nmatch news 9 opted_out\n")
  })
}

test "a move keeps the listed losses, and each recipient's other days" {
  with_flags("--customers 1000 --daily 1 --limit 4", () => {
    create_sale_and_rivals()
    expect send("ann", "finalize sale 3") == "ok 4"
    expect send("ann", "customer 9").contains("\nmatch sale 9 recipient on thu,sat\n")

    expect send("ann", "move sale thu sun") == "ok 5"
    expect numbers_of("sale") == """
      tally sale matches=1000 recipients=829 opted_out=40 held_out=87 lost=44
      lost sale to north 44 clash=44
      sends sale tue=646 sat=304 sun=708
      """
    expect send("ann", "customer 9").contains("\nmatch sale 9 recipient on sat,sun\n")
  })
}

// ## Refusals

test "a move that's refused says why, and changes nothing" {
  with_flags("--customers 1000", () => {
    finalize_news("tue,thu")
    expect send("ann", "move news tue fri") == "ok 3"
    expect send("ann", "create late everyone") == "ok 4"
    board = send("ann", "board")

    for (marketer, request, code) in [
      ("ann", "move late mon tue", "not_final"),
      ("ann", "move late tue mon", "not_final"),
      ("bo", "move late mon tue", "not_yours"),
      ("bo", "move news fri sat", "not_yours"),
      ("ann", "move nope mon tue", "no_campaign"),
      ("ann", "move news tue sat", "bad_days"),
      ("ann", "move news fri thu", "bad_days"),
      ("ann", "move news fri fri", "bad_days"),
      ("ann", "move news fri sat,sun", "bad_days"),
      ("ann", "move news friday sat", "bad_days"),
      ("ann", "move news fri", "bad_arguments"),
      ("ann", "move news fri sat sun", "bad_arguments"),
      ("ann", "edit news days=sat", "finalized"),
      ("ann", "delete news", "finalized"),
      ("ann", "finalize news 4", "finalized"),
    ] {
      expect answer(marketer, request) == "error {code}"
      expect send("ann", "board") == board
    }

    expect send("ann", "move late mon tue").contains(" edit ")
  })
}

test "a move is refused for as long as it would put even one customer over the daily limit" {
  with_flags("--customers 200 --daily 1", () => {
    finalize_rivals_days_apart()
    (owner, request) = each(("ann", "move news tue fri"), ("bo", "move vip fri tue"))
    news = recipients_of("news")
    in_both = recipients_of("vip").filter(id => news.has(id))
    expect in_both.size > 1

    for id in in_both {
      board = send("ann", "board")
      expect answer(owner, request) == "error day_full"
      expect send("ann", "board") == board
      expect send("ann", "optout {id}").starts_with("ok ")
    }

    expect send(owner, request) == "ok {5 + in_both.size}"
    board = send("ann", "board")
    restart("")
    expect send("ann", "board") == board
  })
}

test "a move may share a day with a finalized rival, up to the daily limit" {
  with_flags("--customers 200 --daily 2", () => {
    finalize_rivals_days_apart()
    expect send("bo", "create late everyone days=sun") == "ok 5"
    expect send("bo", "finalize late 5") == "ok 6"
    expect send("ann", "move news tue fri") == "ok 7"
    expect answer("bo", "move late sun fri") == "error day_full"
  })
}

test "a full day only stops a move if it's full for someone whose message would move" {
  with_flags("--customers 1000 --daily 1", () => {
    move_backup_day()
    expect send("bo", "create basic tier=basic days=sun") == "ok 5"
    expect send("bo", "finalize basic 5") == "ok 6"
    expect answer("ann", "move news tue sun") == "error day_full"

    // Saturday has only vip's customers, and Wednesday has nobody.
    expect send("ann", "move news {each("sat", "wed")} sun") == "ok 7"
  })
}

// ## Races and failures

test "when two owners move to the same day at once, just one of them gets it" {
  with_flags("--customers 200 --daily 1", () => {
    finalize_rivals_days_apart()
    replies = race([("ann", "move news tue sat"), ("bo", "move vip fri sat")])

    expect replies.sorted() == ["error day_full", "ok 5"]
    for at, (owner, name) in [("ann", "news"), ("bo", "vip")] {
      saturday = hand_over(owner, name, "sat")
      expect saturday == if replies[at] == "ok 5" { recipients_of(name) } else { [] }
    }
  })
}

test "a move and a rival's finalize can't both take a day" {
  with_flags("--customers 200 --daily 1", () => {
    finalize_news("tue,thu")
    expect send("bo", "create vip tier=gold days=fri") == "ok 3"
    replies = race([("ann", "move news tue fri"), ("bo", "finalize vip 3")])

    moved = hand_over("ann", "news", "fri")
    expect replies
      == if moved.is_empty() { ["error day_full", "ok 4"] } else { ["ok 4", "error stale"] }
    if not moved.is_empty() { finalize_as_it_stands("bo", "vip") }
    expect not hand_over("bo", "vip", "fri").any(id => moved.has(id))
  })
}

test "whatever fails, a move is kept whole or not at all, and a confirmed one is kept" {
  with_flags("--customers 200 --daily 1", () => {
    move_backup_day()
    before = send("ann", "board")
    tuesday = send("ann", "list news recipients").lines().filter_map(line => {
      line.strip_suffix(" recipient on tue")?.trim_prefix("match news ").to_int()
    })

    reply = simulate(() => send("ann", "move news tue thu"))

    close("ann")
    sign_in("ann", "ann")
    board = send("ann", "board")
    lists = (hand_over("ann", "news", "tue"), hand_over("ann", "news", "thu"))
    was_saved = board.contains(" days=thu ")
      and board.contains(" thu={tuesday.size} ")
      and lists == ([], tuesday)
    was_dropped = board == before and lists == (tuesday, []) and not reply.starts_with("ok")
    expect if reply.starts_with("error not_saved") { was_dropped } else { was_saved or was_dropped }
  })
}
