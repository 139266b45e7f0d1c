// The `finalize` command.
import server/scenarios
import ./boards { create_rivals }
import ./harness {
  answer, board_lines, finalize_as_it_stands, numbers_of, race, recipients_of, restart, send,
  sign_in, with_flags, with_server,
}

with scenarios

// ## What it fixes

test "a finalized campaign keeps its recipients, whatever its rivals do" {
  with_server(() => {
    create_rivals()
    tally = board_lines("ann", "tally spring")
    expect send("ann", "finalize spring 2") == "ok 3"
    expect board_lines("ann", "tally spring") == tally
    expect board_lines("ann", "tally vip").contains(" recipients=17 ")

    for request in ["edit vip everyone priority=1000", "finalize vip 4", "create x everyone"] {
      expect send("bo", request).starts_with("ok")
      expect board_lines("ann", "tally spring") == tally
    }

    request = each("edit spring priority=1", "delete spring", "finalize spring 6")
    expect send("ann", request).starts_with("error finalized")
  })
}

test "a finalized campaign still names a rival that has been deleted" {
  with_server(() => {
    create_rivals()
    expect send("ann", "finalize spring 2") == "ok 3"
    expect send("bo", "delete vip") == "ok 4"
    expect board_lines("ann", "lost") == "lost spring to vip 17"
  })
}

test "a finalized campaign keeps its losses to a rival whose name is used again" {
  with_flags("--customers 1000 --limit 1", () => {
    expect send("bo", "create vip tier=gold priority=90") == "ok 1"
    expect send("ann", "create news everyone") == "ok 2"
    expect send("ann", "finalize news 2") == "ok 3"
    expect send("bo", "delete vip") == "ok 4"
    expect send("bo", "create vip everyone priority=90") == "ok 5"
    expect board_lines("ann", "lost") == "lost news to vip 75\nlost vip to news 712"

    expect send("ann", "optout 9") == "ok 6"
    expect numbers_of("news") == """
      tally news matches=1000 recipients=799 opted_out=41 held_out=86 lost=74
      lost news to vip 74
      """
    expect board_lines("ann", "tally vip")
      == "tally vip matches=1000 recipients=151 opted_out=41 held_out=96 lost=712"
  })
}

// ## Stale revisions

test "a rival that comes and goes can't leave a campaign finalized with numbers nobody saw" {
  with_flags("--customers 1000 --limit 1", () => {
    expect answer("ann", "create spring region=north") == "ok 1"
    expect board_lines("ann", "tally spring").contains(" recipients=178 ")
    expect answer("bo", "create blast everyone priority=90 holdout=1") == "ok 2"
    expect answer("ann", "finalize spring") == "error bad_arguments"
    expect answer("ann", "finalize spring 1") == "error stale"

    expect answer("bo", "delete blast") == "ok 3"
    for seen in [1, 2, 4] {
      expect answer("ann", "finalize spring {seen}") == "error stale"
    }

    expect answer("ann", "finalize spring 3") == "ok 4"
    expect board_lines("ann", "tally spring").contains(" recipients=178 ")
  })
}

test "opt-outs, unrelated changes and a restart don't stop a marketer from finalizing" {
  with_flags("--customers 1000 --limit 1", () => {
    expect answer("ann", "create spring region=north") == "ok 1"
    expect answer("bo", "create sun region=south priority=90") == "ok 2"
    expect answer("bo", "create late everyone priority=10") == "ok 3"
    expect answer("bo", "optout 0") == "ok 4"
    for edits in 1..=120 {
      expect answer("bo", "edit sun priority={90 + edits}") == "ok {4 + edits}"
    }

    restart("")
    expect answer("ann", "finalize spring 1") == "ok 125"
    expect board_lines("ann", "tally spring")
      == "tally spring matches=207 recipients=177 opted_out=12 held_out=18 lost=0"
  })
}

test "a revision from before a campaign was created or edited is stale" {
  with_flags("--customers 1000 --limit 1", () => {
    expect answer("ann", "create spring region=north") == "ok 1"
    expect answer("ann", "finalize spring 0") == "error stale"
    expect answer("ann", "edit spring days=fri") == "ok 2"
    expect answer("ann", "finalize spring 1") == "error stale"
    expect board_lines("ann", "tally spring").contains(" recipients=178 ")

    expect answer("ann", "delete spring") == "ok 3"
    expect answer("ann", "finalize spring 9") == "error no_campaign"
    expect answer("ann", "create spring region=north days=fri") == "ok 4"
    expect answer("ann", "finalize spring 2") == "error stale"
    expect answer("bo", "finalize spring 2") == "error not_yours"

    expect answer("ann", "edit spring days=fri") == "ok 4 unchanged"
    expect answer("ann", "finalize spring 4") == "ok 5"
    expect answer("ann", "finalize spring 0") == "error finalized"
  })
}

// ## Races

test "a marketer can insist on the numbers that they saw, even if a rival edits at that moment" {
  with_server(() => {
    create_rivals()
    replies = race([("ann", "finalize spring 2"), ("bo", "edit vip everyone")])

    has_all = board_lines("ann", "tally spring").contains(" recipients=162 ")
    expect if has_all { replies == ["ok 3", "ok 4"] } else { replies[0] == "error stale" }
  })
}

test "rivals who finalize during an edit and an opt-out share nobody, and mail no opt-out" {
  with_server(() => {
    create_rivals()
    leaver = recipients_of("vip")[0]
    for connection in ["ann-at-home", "help-desk"] { sign_in(connection, "ann") }
    replies = race([
      ("ann", "finalize spring 2"),
      ("bo", "finalize vip 2"),
      ("help-desk", "optout {leaver}"),
      ("ann-at-home", "edit spring priority=70"),
    ])

    was_edited = board_lines("bo", "campaign spring").contains(" priority=70 ")
    has_vip_lost = board_lines("bo", "lost vip") != ""
    expect replies[0].starts_with(if was_edited { "error stale" } else { "ok " })
    expect replies[1].starts_with(if has_vip_lost { "error stale" } else { "ok " })
    expect replies[2].starts_with("ok ")
    expect replies[3].starts_with(if was_edited { "ok " } else { "error finalized" })

    if was_edited { finalize_as_it_stands("ann", "spring") }
    if has_vip_lost { finalize_as_it_stands("bo", "vip") }

    mailed = recipients_of("spring") + recipients_of("vip")
    expect Set.of(mailed).size == mailed.size and not mailed.has(leaver)
    expect mailed.size == 162 + 17 - 1
  })
}
