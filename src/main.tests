// Starting the server, and starting a week. The scenes for its commands are in scenes/.
import server/scenarios {
  listen_at, run_command, set_disk_fault, start, start_command, stored_rows, wait, write_bytes,
}
import ./campaign { Campaign }
import ./lineup { Lineup }
import ./samples { draft, first_customers }
import ./scenes/boards { create_rivals, create_tuesday_rivals, finalize_news }
import ./scenes/harness {
  answer, board_lines, receive, refused_start, restart, send, sign_in, start_and_sign_in, stop,
  tokens, usual_address, with_flags, with_server, without_server,
}

with scenarios

// ## The limits

test "the limit can only change along with the week" {
  with_server(() => {
    create_rivals()
    expect send("ann", "finalize spring 2") == "ok 3"
    expect send("ann", "optout 7") == "ok 4"
    stop()
    expect refused_start("--limit 2").exit_code == 2

    start_and_sign_in("--limit 2 --week 2 --after 1")
    expect send("ann", "board") == "week 2 customers=200 limit=2\nok 4"
    expect send("ann", "optout 7") == "ok 4 unchanged"
  })
}

test "the daily limit is checked, remembered, and can only change along with the week" {
  with_flags("--customers 1000 --daily 1", () => {
    create_tuesday_rivals()
    stop()
    flags = each("--daily 2", "--week 2 --after 1 --daily 0", "--week 2 --after 1 --daily 101")
    expect refused_start("{flags}").exit_code == 2

    start_and_sign_in("")
    expect board_lines("ann", "week") == "week 1 customers=1000 limit=3 daily=1"
    restart("--week 2 --after 1")
    expect send("ann", "board") == "week 2 customers=1000 limit=3 daily=1\nok 2"
    restart("--daily 100")
    expect send("ann", "board") == "week 2 customers=1000 limit=3\nok 2"
  })
}

// ## Naming the week that ends

test "a mistyped week doesn't clear a finalized campaign" {
  with_flags("--customers 1000", () => {
    expect send("ann", "optout 9") == "ok 1"
    restart("--week 2 --after 1")
    expect send("ann", "create news everyone") == "ok 2"
    expect send("ann", "finalize news 2") == "ok 3"
    board = send("ann", "board")
    expect board.contains("\ncampaign news ann final ") and board.contains(" recipients=845 ")
    stop()

    for (flags, reason) in [
      ("--week 20", "--after has to name the saved week (the saved week is 2)"),
      ("--week 3", "--after has to name the saved week"),
      ("--week 20 --after 1", "--after has to name the saved week"),
      ("--week 20 --after 3", "--after has to name the saved week"),
      ("--week 2 --after 2", "--after 2 needs a --week above 2"),
      ("--week 1", "a later week has been started already"),
      ("--after 1", "--after 1 needs a --week above 1"),
    ] {
      refused = refused_start("{flags}")
      expect refused.exit_code == 2 and refused.stderr.contains(reason)
    }

    for flags in ["--week 2 --after 1", "--week 2", ""] {
      start_and_sign_in(flags)
      expect send("ann", "board") == board
      stop()
    }

    start_and_sign_in("--week 5 --after 2")
    expect send("ann", "board") == "week 5 customers=1000 limit=3\nok 3"
  })
}

test "a week is only cleared by a start that names it, whatever --week and --after are" {
  with_flags("--customers 200", () => {
    restart("--week 3 --after 1")
    finalize_news("tue,thu")
    board = send("ann", "board")
    stop()
    saved = stored_rows()

    week = each("", "--week 0", "--week 2", "--week 3", "--week 4", "--week 30")
    after = each("", "--after 0", "--after 2", "--after 3", "--after 4", "--after 30")
    flags = "{week} {after}"
    match flags.trim() {
      "--week 4 --after 3" | "--week 30 --after 3" => {
        start_and_sign_in(flags)
        expect send("ann", "board") == "{week.trim_prefix("--")} customers=200 limit=3\nok 2"
      }
      "" | "--week 3" | "--week 3 --after 0" | "--week 3 --after 2" => {
        start_and_sign_in(flags)
        expect send("ann", "board") == board
      }
      else => expect refused_start(flags).exit_code == 2 and stored_rows() == saved
    }
  })
}

// ## A wrong folder

test "a later week on a mistyped folder doesn't forget an opt-out" {
  with_flags("--customers 1000", () => {
    expect send("ann", "optout 9") == "ok 1"
    stop()
    for after in ["", "", "--after 1"] {
      expect refused_start("--data dtaa --customers 1000 --week 2 {after}").exit_code == 2
    }

    expect refused_start("--week 2").exit_code == 2
    start_and_sign_in("--week 2 --after 1")
    expect send("ann", "create news everyone") == "ok 2"
    expect send("ann", "customer 9").ends_with("\nmatch news 9 opted_out\nok 2")
  })
}

test "no later week is served from a new folder, whatever its flags, or was tried there before" {
  without_server(() => {
    listen_at("another program", 7000)
    if each(false, true) {
      start_and_sign_in("")
      expect answer("ann", "delete news") == "error no_campaign"
      stop()
    }

    if each(false, true) {
      expect refused_start("--customers 1000", "127.0.0.1:7000").exit_code == 1
    }

    flags = "--week {each(2, 20)} {each("", "--customers 1000", "--limit 1", "--daily 1")}"
    for after in ["", "--after 1", "--after 1"] {
      expect refused_start("{flags} {after}").exit_code == 2
    }

    start_and_sign_in("")
    expect send("ann", "board") == "week 1 customers=100000 limit=3\nok 0"
  })
}

test "a board is blank until it has had one change, or any flag has been saved" {
  with_flags("", () => {
    stop()
    refused = refused_start("--week 2 --after 1")
    expect refused.exit_code == 2 and refused.stderr.contains(" blank board")

    (flags, rest) = each(
      ("", "limit=3\nok 1"),
      ("--customers 1000", "limit=3\nok 0"),
      ("--limit 1", "limit=1\nok 0"),
      ("--daily 1", "limit=3 daily=1\nok 0"),
    )

    start_and_sign_in(flags)
    if flags == "" { expect send("ann", "optout 9") == "ok 1" }
    restart("--week 2 --after 1 --customers 500")
    expect send("ann", "board") == "week 2 customers=500 {rest}"
  })
}

test "with DATA_THERE set, even a start with no week refuses a mistyped folder" {
  with_server(() => {
    stop()
    for _ in 0..2 {
      expect refused_start("--data dtaa", variables: "DATA_THERE=1").exit_code == 2
    }

    start(["DATA_THERE=1", "--listen", usual_address])
    sign_in("ann", "ann")
  })
}

// ## A start that fails or is slow

test "a start on a port that's in use doesn't erase the week" {
  with_flags("--customers 1000", () => {
    expect send("ann", "create news everyone") == "ok 1"
    expect send("ann", "finalize news 1") == "ok 2"
    board = send("ann", "board")
    expect board.starts_with("week 1 customers=1000 limit=3\ncampaign news ann final ")
    stop()

    listen_at("another program", 7000)
    expect refused_start("--week 2 --after 1 --limit 5", "127.0.0.1:7000").exit_code == 1

    start_and_sign_in("")
    expect send("ann", "board") == board
    restart("--week 2 --after 1 --limit 5")
    expect send("ann", "board") == "week 2 customers=1000 limit=5\nok 2"
  })
}

table Obstacle    | address: Str           | exit_code: Int | variables: Str {
  port_in_use     | "127.0.0.1:7000"       | 1              | ""
  unknown_host    | "nowhere.invalid:8090" | 1              | ""
  full_disk       | usual_address          | 1              | ""
  bad_tokens      | usual_address          | 2              | "TOKENS=Ann:token-of-ann-0123456789"
  already_running | usual_address          | 3              | ""
}

test "whatever stops a start, and whatever it asked for, nothing that's saved changes" {
  with_flags("--customers 200", () => {
    restart("--week 2 --after 1")
    expect send("ann", "optout 7") == "ok 1"
    has_campaign = each(false, true)
    if has_campaign { expect send("ann", "create news everyone") == "ok 2" }
    (flags, is_refused) = each(
      ("--week 3 --after 2", false),
      ("--week 3 --after 2 --limit 5 --customers 50", false),
      ("--limit 5", has_campaign),
      ("--daily 1", has_campaign),
      ("--customers 50", has_campaign),
      ("--week 1", true),
      ("--week 3", true),
    )

    obstacle = each(Obstacle.all)
    if obstacle is not :already_running { stop() }
    saved = stored_rows()
    if obstacle is :port_in_use { listen_at("another program", 7000) }
    if obstacle is :full_disk { set_disk_fault(:full, optional: is_refused) }

    // Refused flags are reported ahead of a failure to listen or to save.
    expect refused_start(flags, obstacle.address, obstacle.variables).exit_code
      == if is_refused and obstacle.exit_code == 1 { 2 } else { obstacle.exit_code }
    expect stored_rows() == saved
  })
}

test "whichever sync fails, a start either begins the new week or leaves the old one" {
  with_server(() => {
    create_rivals()
    stop()
    saved = stored_rows()
    set_disk_fault(:error_after(each(0..40)), optional: true)

    server = start_command("--listen {usual_address} --week 2 --after 1")
    if server.wait_for_exit(20s) is some(code) {
      expect code == 1 and server.stdout() == "" and stored_rows() == saved
    } else {
      sign_in("ann", "ann")
      expect send("ann", "board") == "week 2 customers=200 limit=1\nok 2"
    }
  })
}

test "a marketer who connects while a new week is being saved isn't answered until it is" {
  with_server(() => {
    create_rivals()
    stop()
    set_disk_fault(:slow(5s))
    _ = start_command("--listen {usual_address} --week 2 --after 1")

    requests = "login token-of-ann-0123456789\nboard\n"
    while write_bytes("ann", requests, 1s).end is :refused { wait(100ms) }
    wait(10s)
    expect receive("ann") == "ok ann\nweek 2 customers=200 limit=1\nok 2"
  })
}

// ## A board that was saved under other rules

// A rule that an earlier release had differently.
type OldRule = wider_match | narrower_match | other_draw

// Finalizes a campaign for the gold tier, as a release with that rule would have.
fn finalized_under(rule: OldRule) -> Campaign {
  vip = draft("vip", 1, who: "tier=gold")
  as_it_was = match rule {
    :wider_match => draft("vip", 1, who: "spend=900..")
    :narrower_match => draft("vip", 1, who: "spend=1500..")
    :other_draw => Campaign { ..vip, holdout_seed: 0 }
  }

  roster = Lineup(3, 100, [as_it_was]).roster_for(0, first_customers(200), 0)
  Campaign { ..vip, roster: Frozen.of(roster) }
}

// Without arguments, this saves a board as the earlier release. With them, it's today's server.
fn either_release(rule: OldRule) -> u8 {
  if not Env.args().is_empty() { return main() }
  save_board(finalized_under(rule)) catch _ { return 1 }
  0
}

fn save_board(finalized: Campaign) {
  with saved_state.Store = database.open_in("data", saved_state.Options {}) {
    database.change(rules.no_caller(), (state, _) => {
      state.set_terms(Terms { customers: 200 })
      state.put_campaign(finalized)
      state.opt_out(7)
    })
  }
}

test "a board that was saved under other rules isn't served, but a new week can follow it" {
  rule = each(OldRule.all)
  scenarios.run(() => either_release(rule), autostart: false, settings: [tokens], () => {
    expect run_command("").exit_code == 0
    expect refused_start("").exit_code == 4

    start_and_sign_in("--week 2 --after 1")
    expect send("ann", "optout 7") == "ok 2 unchanged"
  })
}
