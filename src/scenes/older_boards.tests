// Opening the boards that earlier releases saved. Each one's log has its padding cut off.
import server/scenarios
import ./boards { finalize_news }
import ./harness {
  answer, board_lines, lock, page_of, receive, recipients_of, restart, send, with_saved_board,
}

with scenarios

// The last release whose `finalize` needed no revision wrote these files, after Ann's
// `create spring region=north` and Bo's `create sun region=south`.
const before_finalize_rev: [(Str, [u8])] = embed "../testdata/before-finalize-rev/"

test "an earlier release's drafts count as last changed at the revision that it saved" {
  with_saved_board(before_finalize_rev, "--customers 1000 --limit 1", () => {
    expect send("ann", "board") == """
      week 1 customers=1000 limit=1
      campaign spring ann draft days=mon priority=50 holdout=10 region=north
      tally spring matches=207 recipients=178 opted_out=11 held_out=18 lost=0
      campaign sun bo draft days=mon priority=50 holdout=10 region=south
      tally sun matches=195 recipients=161 opted_out=6 held_out=28 lost=0
      ok 2
      """

    expect answer("ann", "finalize spring 1") == "error stale"
    expect answer("ann", "optout 0") == "ok 3"
    if each(false, true) { restart("") }
    expect answer("ann", "finalize spring 1") == "error stale"
    expect answer("ann", "finalize spring 2") == "ok 4"
    expect answer("bo", "finalize sun 2") == "ok 5"
  })
}

// The last release that had only a weekly limit wrote these files, after Bo's
// `create vip days=tue priority=90 tier=silver,gold`, and Ann's `create news everyone days=tue,thu`
// and `finalize news 2`.
const before_daily_limit: [(Str, [u8])] = embed "../testdata/before-daily-limit/"

test "a board from before the daily limit opens with the same lists and stale revisions" {
  with_saved_board(before_daily_limit, "", () => {
    expect send("ann", "board") == """
      week 1 customers=1000 limit=3
      campaign news ann final days=tue,thu priority=50 holdout=10 everyone
      tally news matches=1000 recipients=874 opted_out=40 held_out=86 lost=0
      campaign vip bo draft days=tue priority=90 holdout=10 tier=silver,gold
      tally vip matches=291 recipients=250 opted_out=10 held_out=31 lost=0
      ok 3
      """

    expect recipients_of("news").size == 874
    expect answer("bo", "finalize vip 0") == "error stale"
    expect answer("bo", "finalize vip 1") == "ok 4"
    expect send("ann", "create late everyone days=tue backup=wed") == "ok 5"
    expect board_lines("ann", "sends late").ends_with(" wed=0")
    for day in ["tue", "thu"] {
      lock("ann", "news", day)
      expect send("ann", "list news {day}") == send("ann", "list news recipients")
    }
  })
}

// The last release that had no `move` wrote these files, after `finalize_news("tue,thu")`.
const before_move: [(Str, [u8])] = embed "../testdata/before-move/"

test "a move is shown to watchers and saved, even on a board from before there were moves" {
  is_old_board = each(false, true)
  with_saved_board(if is_old_board { before_move } else { [] }, "--customers 1000", () => {
    if not is_old_board { finalize_news("tue,thu") }
    recipients = recipients_of("news")
    expect recipients.size == 874
    _ = send("bo", "watch")

    expect send("ann", "move news tue fri") == "ok 3"
    expect receive("bo") == """
      update 3
      change 3 ann move news tue fri
      campaign news ann final days=thu,fri priority=50 holdout=10 everyone
      end
      """

    board = send("ann", "board")
    if each(false, true) { restart("") }
    expect send("ann", "board") == board
    expect recipients_of("news") == recipients
    expect answer("ann", "list news tue") == "error not_locked"
    for day in ["thu", "fri"] {
      lock("ann", "news", day)
      expect send("ann", "list news {day}") == send("ann", "list news recipients")
    }
  })
}

// The last release that had no `lock` wrote these files, after `finalize_news("tue,thu")` and
// `move news tue fri`.
const before_lock: [(Str, [u8])] = embed "../testdata/before-lock/"

test "a board from before there were locks opens with no day locked" {
  with_saved_board(before_lock, "", () => {
    expect send("ann", "board") == """
      week 1 customers=1000 limit=3
      campaign news ann final days=thu,fri priority=50 holdout=10 everyone
      tally news matches=1000 recipients=874 opted_out=40 held_out=86 lost=0
      ok 3
      """

    expect answer("ann", "list news fri") == "error not_locked"
    expect send("ann", "lock news fri") == "ok 4"
    expect page_of("ann", "list news fri") == (874, "ok 4")
    expect send("ann", "list news fri") == send("ann", "list news recipients")
    expect answer("ann", "list news thu") == "error not_locked"
  })
}
