// Creating, editing and deleting campaigns.
import server/scenarios { start }
import ./boards { create_rivals }
import ./harness { answer, board_lines, race, send, sign_in, stop, with_flags, with_server }

with scenarios

test "the board shows who lost how many to whom" {
  with_server(() => {
    create_rivals()
    expect send("ann", "board") == """
      week 1 customers=200 limit=1
      campaign vip bo draft days=thu priority=60 holdout=10 tier=gold
      tally vip matches=20 recipients=17 opted_out=1 held_out=2 lost=0
      campaign spring ann draft days=mon priority=50 holdout=10 everyone
      tally spring matches=200 recipients=162 opted_out=5 held_out=16 lost=17
      lost spring to vip 17
      ok 2
      """
  })
}

test "a campaign that can't be created changes nothing" {
  with_server(() => {
    expect send("ann", "create spring everyone") == "ok 1"
    board = send("ann", "board")
    (request, code) = each(
      ("create spring tier=gold", "name_taken"),
      ("create Vip everyone", "bad_name"),
      ("create vip", "bad_arguments"),
      ("create vip priority=1", "bad_condition"),
      ("create vip everyone days=mon,tue", "too_many_days"),
    )
    expect send("bo", request).starts_with("error {code} ")
    expect send("bo", "board") == board
  })
}

test "a name has up to 40 plain characters, and a revision is a whole number below 2^63" {
  with_flags("--customers 1000", () => {
    expect answer("ann", "create a.b everyone") == "error bad_name"
    expect answer("ann", "create {"a".repeat(41)} everyone") == "error bad_name"
    expect answer("ann", "create {"a".repeat(40)} everyone") == "ok 1"
    expect answer("ann", "create 0-_ everyone") == "ok 2"

    expect answer("ann", "finalize 0-_ 9223372036854775807") == "error stale"
    for arguments in ["0-_ 9223372036854775808", "0-_ -1", "nope x"] {
      expect answer("ann", "finalize {arguments}") == "error bad_arguments"
    }

    expect answer("ann", "finalize 0-_ 2") == "ok 3"
  })
}

test "a full board refuses only a new campaign, and a create's refusals come in order" {
  with_flags("--customers 1000 --limit 1", () => {
    for number in 0..100 {
      expect send("ann", "create c{number} age=30") == "ok {number + 1}"
    }

    for (request, reply) in [
      ("create c0 everyone backup=mon", "error name_taken"),
      ("create x priority=1 backup=mon", "error bad_condition"),
      ("create x everyone days=mon,tue backup=mon", "error bad_days"),
      ("create x everyone days=mon,tue", "error board_full"),
      ("edit c0 priority=1", "ok 101"),
      ("delete c1", "ok 102"),
      ("create x everyone days=mon,tue", "error too_many_days"),
      ("create x everyone", "ok 103"),
    ] {
      expect answer("ann", request) == reply
    }
  })
}

test "an edit to priority, days or conditions moves customers between campaigns" {
  with_server(() => {
    create_rivals()

    // The priorities now tie, and Monday comes before Thursday.
    expect send("ann", "edit spring priority=60") == "ok 3"
    expect board_lines("bo", "lost") == "lost vip to spring 17"

    expect send("ann", "edit spring days=fri") == "ok 4"
    expect board_lines("bo", "lost") == "lost spring to vip 17"

    expect send("ann", "edit spring tier=basic,silver") == "ok 5"
    expect board_lines("bo", "lost") == ""
    expect send("ann", "edit spring days=fri") == "ok 5 unchanged"
  })
}

test "deleting a campaign gives its customers back" {
  with_server(() => {
    create_rivals()
    expect send("bo", "delete vip") == "ok 3"
    expect board_lines("ann", "tally")
      == "tally spring matches=200 recipients=179 opted_out=5 held_out=16 lost=0"
    expect send("bo", "delete vip").starts_with("error no_campaign")
  })
}

test "only its owner may change a campaign" {
  with_server(() => {
    create_rivals()
    expect send("ann", each("edit vip priority=0", "delete vip")).starts_with("error not_yours")
    expect board_lines("ann", "lost") == "lost spring to vip 17"
  })
}

test "a campaign stays its owner's when they're taken out of TOKENS, or get a new token" {
  with_flags("--customers 1000", () => {
    expect send("bo", "create sale everyone") == "ok 1"
    board = send("ann", "board")
    stop()

    start(["TOKENS=ann:token-of-ann-0123456789"])
    expect answer("bo", "login token-of-bo-0123456789") == "error bad_token"
    sign_in("ann", "ann")
    expect send("ann", "board") == board
    expect answer("ann", "delete sale") == "error not_yours"
    stop()

    start(["TOKENS=ann:token-of-ann-0123456789,bo:new-token-of-bo-0123456789"])
    expect answer("stranger", "login token-of-bo-0123456789") == "error bad_token"
    expect answer("bo", "login new-token-of-bo-0123456789") == "ok bo"
    expect answer("bo", "delete sale") == "ok 2"
  })
}

// ## Races

test "edits that are made at the same time all take effect" {
  with_server(() => {
    create_rivals()
    sign_in("ann-at-home", "ann")
    replies = race([
      ("ann", "edit spring priority=70"),
      ("ann-at-home", "edit spring days=sat"),
      ("bo", "edit vip priority=70"),
    ])

    expect replies.sorted() == ["ok 3", "ok 4", "ok 5"]
    expect board_lines("bo", "campaign spring")
      == "campaign spring ann draft days=sat priority=70 holdout=10 everyone"
    expect board_lines("bo", "lost") == "lost spring to vip 17"
  })
}

test "when two marketers want the same name at once, one gets it" {
  with_server(() => {
    replies = race([("ann", "create x age=40"), ("bo", "create x age=40")])
    expect replies.sorted() == ["error name_taken", "ok 1"]
    expect send("bo", "create x age=40") == "error name_taken a campaign already has that name"
  })
}
