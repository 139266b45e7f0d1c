// These tests run the real main on a simulated network, disk and clock.
import server/scenarios {
  listen_at, run_command, set_disk_fault, start, start_command, stored_rows, wait, write_bytes,
}
import ./campaign { Campaign }
import ./lineup { Lineup }
import ./samples { draft, first_customers }
import ./scenes/boards { create_rivals, create_tuesday_rivals, finalize_news }
import ./scenes/harness {
  answer, board_lines, lock, members_of, page_of, race, receive, recipients_of, refused_start,
  restart, send, sign_in, start_and_sign_in, stop, tokens, usual_address, with_flags, with_server,
  without_server,
}

with scenarios

test "the limit can only change along with the week" {
  with_server(() => {
    create_rivals()
    expect send("ann", "finalize spring 2") == "ok 3"
    expect send("ann", "optout 7") == "ok 4"
    stop()
    expect refused_start("--limit 2").exit_code == 2

    start_and_sign_in("--limit 2 --week 2 --after 1")
    expect send("ann", "board") == "week 2 customers=200 limit=2\nok 4"
    expect send("ann", "optout 7") == "ok 4 unchanged"
  })
}

test "a start on a port that's in use doesn't erase the week" {
  with_flags("--customers 1000", () => {
    expect send("ann", "create news everyone") == "ok 1"
    expect send("ann", "finalize news 1") == "ok 2"
    board = send("ann", "board")
    expect board.starts_with("week 1 customers=1000 limit=3\ncampaign news ann final ")
    stop()

    listen_at("another program", 7000)
    expect refused_start("--week 2 --after 1 --limit 5", "127.0.0.1:7000").exit_code == 1

    start_and_sign_in("")
    expect send("ann", "board") == board
    restart("--week 2 --after 1 --limit 5")
    expect send("ann", "board") == "week 2 customers=1000 limit=5\nok 2"
  })
}

table Obstacle    | address: Str           | exit_code: Int | variables: Str {
  port_in_use     | "127.0.0.1:7000"       | 1              | ""
  unknown_host    | "nowhere.invalid:8090" | 1              | ""
  full_disk       | usual_address          | 1              | ""
  bad_tokens      | usual_address          | 2              | "TOKENS=Ann:token-of-ann-0123456789"
  already_running | usual_address          | 3              | ""
}

test "whatever stops a start, and whatever it asked for, nothing that's saved changes" {
  with_flags("--customers 200", () => {
    restart("--week 2 --after 1")
    expect send("ann", "optout 7") == "ok 1"
    has_campaign = each(false, true)
    if has_campaign { expect send("ann", "create news everyone") == "ok 2" }
    (flags, is_refused) = each(
      ("--week 3 --after 2", false),
      ("--week 3 --after 2 --limit 5 --customers 50", false),
      ("--limit 5", has_campaign),
      ("--daily 1", has_campaign),
      ("--customers 50", has_campaign),
      ("--week 1", true),
      ("--week 3", true),
    )

    obstacle = each(Obstacle.all)
    if obstacle is not :already_running { stop() }
    saved = stored_rows()
    if obstacle is :port_in_use { listen_at("another program", 7000) }
    if obstacle is :full_disk { set_disk_fault(:full, optional: is_refused) }

    // Refused flags are reported ahead of a failure to listen or to save.
    expect refused_start(flags, obstacle.address, obstacle.variables).exit_code
      == if is_refused and obstacle.exit_code == 1 { 2 } else { obstacle.exit_code }
    expect stored_rows() == saved
  })
}

test "a marketer who connects while a new week is being saved isn't answered until it is" {
  with_server(() => {
    create_rivals()
    stop()
    set_disk_fault(:slow(5s))
    _ = start_command("--listen {usual_address} --week 2 --after 1")

    requests = "login token-of-ann-0123456789\nboard\n"
    while write_bytes("ann", requests, 1s).end is :refused { wait(100ms) }
    wait(10s)
    expect receive("ann") == "ok ann\nweek 2 customers=200 limit=1\nok 2"
  })
}

test "whichever sync fails, a start either begins the new week or leaves the old one" {
  with_server(() => {
    create_rivals()
    stop()
    saved = stored_rows()
    set_disk_fault(:error_after(each(0..40)), optional: true)

    server = start_command("--listen {usual_address} --week 2 --after 1")
    if server.wait_for_exit(20s) is some(code) {
      expect code == 1 and server.stdout() == "" and stored_rows() == saved
    } else {
      sign_in("ann", "ann")
      expect send("ann", "board") == "week 2 customers=200 limit=1\nok 2"
    }
  })
}

// A rule that an earlier release had differently.
type OldRule = wider_match | narrower_match | other_draw

// Finalizes a campaign for the gold tier, as a release with that rule would have.
fn finalized_under(rule: OldRule) -> Campaign {
  vip = draft("vip", 1, who: "tier=gold")
  as_it_was = match rule {
    :wider_match => draft("vip", 1, who: "spend=900..")
    :narrower_match => draft("vip", 1, who: "spend=1500..")
    :other_draw => Campaign { ..vip, holdout_seed: 0 }
  }

  roster = Lineup(3, 100, [as_it_was]).roster_for(0, first_customers(200), 0)
  Campaign { ..vip, roster: Frozen.of(roster) }
}

// Without arguments, this saves a board as the earlier release. With them, it's today's server.
fn either_release(rule: OldRule) -> u8 {
  if not Env.args().is_empty() { return main() }
  save_board(finalized_under(rule)) catch _ { return 1 }
  0
}

fn save_board(finalized: Campaign) {
  with saved_state.Store = database.open_in("data", saved_state.Options {}) {
    database.change(rules.no_caller(), (state, _) => {
      state.set_terms(Terms { customers: 200 })
      state.put_campaign(finalized)
      state.opt_out(7)
    })
  }
}

test "a board that was saved under other rules isn't served, but a new week can follow it" {
  rule = each(OldRule.all)
  scenarios.run(() => either_release(rule), autostart: false, settings: [tokens], () => {
    expect run_command("").exit_code == 0
    expect refused_start("").exit_code == 4

    start_and_sign_in("--week 2 --after 1")
    expect send("ann", "optout 7") == "ok 2 unchanged"
  })
}

// ## The daily limit

test "the daily limit is checked, remembered, and can only change along with the week" {
  with_flags("--customers 1000 --daily 1", () => {
    create_tuesday_rivals()
    stop()
    flags = each("--daily 2", "--week 2 --after 1 --daily 0", "--week 2 --after 1 --daily 101")
    expect refused_start("{flags}").exit_code == 2

    start_and_sign_in("")
    expect board_lines("ann", "week") == "week 1 customers=1000 limit=3 daily=1"
    restart("--week 2 --after 1")
    expect send("ann", "board") == "week 2 customers=1000 limit=3 daily=1\nok 2"
    restart("--daily 100")
    expect send("ann", "board") == "week 2 customers=1000 limit=3\nok 2"
  })
}

// ## Backup days

test "a day's list has those whom the campaign mails on that day" {
  with_flags("--customers 1000 --daily 1", () => {
    create_tuesday_rivals()
    expect send("ann", "edit news backup=fri,wed") == "ok 3"
    expect send("ann", "finalize news 3") == "ok 4"
    expect send("bo", "finalize vip 3") == "ok 5"
    for day in ["fri", "wed"] { lock("ann", "news", day) }
    lock("bo", "vip", "tue")

    friday = send("ann", "list news fri")
    expect friday.starts_with("match news 9 recipient on fri\n") and friday.lines().size == 231 + 1
    expect send("ann", "list news fri 10") == friday.lines()[1..].join("\n")
    expect send("ann", "list news wed") == "ok 8"
    expect answer("ann", "list news sun") == "error not_locked"

    tuesday = send("ann", "list vip tue")
    expect tuesday.starts_with("match vip 9 recipient\n") and tuesday.lines().size == 250 + 1
    expect answer("ann", "list news friday") == "error bad_group"
  })
}

// ## Starting a week

test "a later week on a mistyped folder doesn't forget an opt-out" {
  with_flags("--customers 1000", () => {
    expect send("ann", "optout 9") == "ok 1"
    stop()
    for after in ["", "", "--after 1"] {
      expect refused_start("--data dtaa --customers 1000 --week 2 {after}").exit_code == 2
    }

    expect refused_start("--week 2").exit_code == 2
    start_and_sign_in("--week 2 --after 1")
    expect send("ann", "create news everyone") == "ok 2"
    expect send("ann", "customer 9").ends_with("\nmatch news 9 opted_out\nok 2")
  })
}

test "no later week is served from a new folder, whatever its flags, or was tried there before" {
  without_server(() => {
    listen_at("another program", 7000)
    if each(false, true) {
      start_and_sign_in("")
      expect answer("ann", "delete news") == "error no_campaign"
      stop()
    }

    if each(false, true) {
      expect refused_start("--customers 1000", "127.0.0.1:7000").exit_code == 1
    }

    flags = "--week {each(2, 20)} {each("", "--customers 1000", "--limit 1", "--daily 1")}"
    for after in ["", "--after 1", "--after 1"] {
      expect refused_start("{flags} {after}").exit_code == 2
    }

    start_and_sign_in("")
    expect send("ann", "board") == "week 1 customers=100000 limit=3\nok 0"
  })
}

test "a board is blank until it has had one change, or any flag has been saved" {
  with_flags("", () => {
    stop()
    refused = refused_start("--week 2 --after 1")
    expect refused.exit_code == 2 and refused.stderr.contains(" blank board")

    (flags, rest) = each(
      ("", "limit=3\nok 1"),
      ("--customers 1000", "limit=3\nok 0"),
      ("--limit 1", "limit=1\nok 0"),
      ("--daily 1", "limit=3 daily=1\nok 0"),
    )

    start_and_sign_in(flags)
    if flags == "" { expect send("ann", "optout 9") == "ok 1" }
    restart("--week 2 --after 1 --customers 500")
    expect send("ann", "board") == "week 2 customers=500 {rest}"
  })
}

test "a mistyped week doesn't clear a finalized campaign" {
  with_flags("--customers 1000", () => {
    expect send("ann", "optout 9") == "ok 1"
    restart("--week 2 --after 1")
    expect send("ann", "create news everyone") == "ok 2"
    expect send("ann", "finalize news 2") == "ok 3"
    board = send("ann", "board")
    expect board.contains("\ncampaign news ann final ") and board.contains(" recipients=845 ")
    stop()

    for (flags, reason) in [
      ("--week 20", "--after has to name the saved week (the saved week is 2)"),
      ("--week 3", "--after has to name the saved week"),
      ("--week 20 --after 1", "--after has to name the saved week"),
      ("--week 20 --after 3", "--after has to name the saved week"),
      ("--week 2 --after 2", "--after 2 needs a --week above 2"),
      ("--week 1", "a later week has been started already"),
      ("--after 1", "--after 1 needs a --week above 1"),
    ] {
      refused = refused_start("{flags}")
      expect refused.exit_code == 2 and refused.stderr.contains(reason)
    }

    for flags in ["--week 2 --after 1", "--week 2", ""] {
      start_and_sign_in(flags)
      expect send("ann", "board") == board
      stop()
    }

    start_and_sign_in("--week 5 --after 2")
    expect send("ann", "board") == "week 5 customers=1000 limit=3\nok 3"
  })
}

test "a week is only cleared by a start that names it, whatever --week and --after are" {
  with_flags("--customers 200", () => {
    restart("--week 3 --after 1")
    finalize_news("tue,thu")
    board = send("ann", "board")
    stop()
    saved = stored_rows()

    week = each("", "--week 0", "--week 2", "--week 3", "--week 4", "--week 30")
    after = each("", "--after 0", "--after 2", "--after 3", "--after 4", "--after 30")
    flags = "{week} {after}"
    match flags.trim() {
      "--week 4 --after 3" | "--week 30 --after 3" => {
        start_and_sign_in(flags)
        expect send("ann", "board") == "{week.trim_prefix("--")} customers=200 limit=3\nok 2"
      }
      "" | "--week 3" | "--week 3 --after 0" | "--week 3 --after 2" => {
        start_and_sign_in(flags)
        expect send("ann", "board") == board
      }
      else => expect refused_start(flags).exit_code == 2 and stored_rows() == saved
    }
  })
}

test "with DATA_THERE set, even a start with no week refuses a mistyped folder" {
  with_server(() => {
    stop()
    for _ in 0..2 {
      expect refused_start("--data dtaa", variables: "DATA_THERE=1").exit_code == 2
    }

    start(["DATA_THERE=1", "--listen", usual_address])
    sign_in("ann", "ann")
  })
}

// ## Handing a day to the mailer

test "a lock that's refused says why, and changes nothing" {
  with_flags("--customers 3000 --limit 1", () => {
    expect send("ann", "create news everyone days=tue") == "ok 1"
    for day in ["tue", "wed"] {
      expect answer("ann", "lock news {day}") == "error not_final"
      expect answer("bo", "lock news {day}") == "error not_yours"
    }

    expect send("ann", "finalize news 1") == "ok 2"
    board = send("ann", "board")
    for (marketer, request, code) in [
      ("ann", "lock nope tue", "no_campaign"),
      ("bo", "lock news tue", "not_yours"),
      ("ann", "lock news wed", "bad_days"),
      ("ann", "lock news tue,wed", "bad_days"),
      ("ann", "lock nope someday", "bad_days"),
      ("ann", "lock News someday", "bad_name"),
      ("ann", "lock news", "bad_arguments"),
      ("ann", "lock news tue wed", "bad_arguments"),
    ] {
      expect answer(marketer, request) == "error {code}"
      expect send("ann", "board") == board
    }
  })
}

test "a lock is shown to watchers, and saved until the week ends" {
  with_flags("--customers 3000 --limit 1", () => {
    finalize_news("tue")
    _ = send("bo", "watch")
    expect send("ann", "lock news tue") == "ok 3"
    expect send("ann", "lock news tue") == "ok 3 unchanged"
    expect receive("bo") == """
      update 3
      change 3 ann lock news tue
      campaign news ann final days=tue locked=tue priority=50 holdout=10 everyone
      end
      """

    restart("")
    expect send("ann", "lock news tue") == "ok 3 unchanged"

    restart("--week 2 --after 1")
    expect send("ann", "create news everyone days=tue") == "ok 4"
    expect board_lines("ann", "campaign").contains(" days=tue priority=50 ")
  })
}

test "a day that the mailer has copied out can't be moved, and so sent twice" {
  with_flags("--customers 3000 --limit 1", () => {
    finalize_news("tue")
    expect send("ann", "lock news tue") == "ok 3"
    expect [0, 1146, 2288].sum(from => page_of("bo", "list news tue {from}").0) == 2_615

    expect answer("ann", "move news tue fri") == "error locked"
    expect answer("ann", "lock news fri") == "error bad_days"
  })
}

test "a move between two pages doesn't end a day's list early" {
  with_flags("--customers 3000 --limit 1", () => {
    finalize_news("tue")
    expect send("ann", "lock news tue") == "ok 3"
    expect page_of("bo", "list news tue") == (1_000, "ok 3 next 1146")

    first_try = answer("ann", "move news tue fri")
    restart("")
    second_try = answer("ann", "move news tue fri")
    expect page_of("ann", "list news tue 1146") == (1_000, "ok 3 next 2288")
    expect page_of("ann", "list news tue 2288") == (615, "ok 3")
    expect first_try == "error locked" and second_try == "error locked"
  })
}

test "the mailer gets no list for a day that a rival or a move could still change" {
  with_flags("--customers 3000 --limit 1", () => {
    expect send("ann", "create news everyone days=tue") == "ok 1"
    expect page_of("ann", "list news tue") == (0, "error not_locked")
    expect page_of("ann", "list news recipients") == (1_000, "ok 1 next 1146")

    expect send("ann", "finalize news 1") == "ok 2"
    for list in ["tue", "tue 1146", "tue 3000", "sun"] {
      expect answer("ann", "list news {list}") == "error not_locked"
    }

    expect send("ann", "list news tue").contains(" lock ")
    expect answer("ann", "list nope tue") == "error no_campaign"
  })
}

test "a move from a locked day is refused after bad_days, and before day_full" {
  with_flags("--customers 1000 --daily 1", () => {
    for (marketer, request, reply) in [
      ("bo", "create tiny days=fri age=18..19", "ok 1"),
      ("bo", "finalize tiny 1", "ok 2"),
      ("ann", "create news everyone days=tue", "ok 3"),
      ("ann", "finalize news 3", "ok 4"),
      ("ann", "move news tue fri", "error day_full"),
      ("ann", "lock news tue", "ok 5"),
      ("ann", "move news tue fri", "error locked"),
      ("ann", "move news tue tue", "error bad_days"),
      ("bo", "move news tue sat", "error not_yours"),
      ("bo", "move tiny fri sat", "ok 6"),
    ] {
      expect answer(marketer, request) == reply
    }
  })
}

test "each day is locked by itself, and its list then only changes by opt-outs" {
  with_flags("--customers 1000 --daily 1", () => {
    expect send("bo", "create vip days=tue priority=90 tier=silver,gold") == "ok 1"
    expect send("ann", "create news everyone days=tue backup=fri,wed") == "ok 2"
    expect send("ann", "finalize news 2") == "ok 3"
    expect send("ann", "lock news wed") == "ok 4"
    expect send("ann", "list news wed") == "ok 4"

    expect send("ann", "lock news tue") == "ok 5"
    expect send("ann", "move news fri mon") == "ok 6"
    expect board_lines("ann", "campaign news")
      .contains(" days=tue backup=mon,wed locked=tue,wed priority=50 ")
    expect page_of("ann", "list news tue") == (643, "ok 6")
    expect answer("ann", "list news mon") == "error not_locked"

    expect send("ann", "lock news mon") == "ok 7"
    expect page_of("ann", "list news mon") == (231, "ok 7")
    expect send("ann", "optout 9") == "ok 8"
    expect page_of("ann", "list news mon") == (230, "ok 8")
    expect send("ann", "list news mon").starts_with("match news 12 recipient on mon\n")
    expect send("bo", "finalize vip 1") == "ok 9"
  })
}

test "when a lock, a move and the mailer race, the mailer gets the whole list or none" {
  with_server(() => {
    finalize_news("tue")
    sign_in("ann-at-home", "ann")
    replies = race([
      ("ann", "lock news tue"),
      ("ann-at-home", "move news tue fri"),
      ("bo", "list news tue"),
    ])

    if board_lines("ann", "campaign").contains(" days=tue locked=tue ") {
      expect replies[..2] == ["ok 3", "error locked"]
      expect replies[2] == "error not_locked" or replies[2] == send("ann", "list news recipients")
    } else {
      expect replies == ["error bad_days", "ok 3", "error not_locked"]
    }
  })
}

test "the mailer gets no list until its lock is on disk" {
  with_server(() => {
    finalize_news("tue")
    set_disk_fault(:slow(5s))
    expect write_bytes("ann", "lock news tue\n", 500ms).bytes().is_empty()
    expect answer("bo", "list news tue") == "error not_locked"

    wait(20s)
    expect receive("ann") == "ok 3"
    expect members_of("news", "tue") == recipients_of("news")
  })
}

test "whatever fails, a lock is kept once it has been confirmed or its list has been shown" {
  with_server(() => {
    finalize_news("tue")
    (reply, page) = simulate(() => (send("ann", "lock news tue"), send("bo", "list news tue")))

    sign_in("after", "ann")
    is_locked = board_lines("after", "campaign").contains(" locked=tue ")
    if reply.starts_with("ok") or page.starts_with("match") { expect is_locked }
    if reply.starts_with("error not_saved") { expect not is_locked }
    expect answer("after", "move news tue fri") == if is_locked { "error locked" } else { "ok 3" }
  })
}
