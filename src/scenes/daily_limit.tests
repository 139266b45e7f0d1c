// The daily limit, and the backup days that win back the customers whom it would cost.
import server/scenarios
import ./boards { create_sale_and_rivals, create_tuesday_rivals }
import ./harness {
  answer, board_lines, finalize_as_it_stands, hand_over, numbers_of, race, refused_start, restart,
  send, start_and_sign_in, stop, with_flags,
}

with scenarios

// ## Clashes

test "a customer whose day is full is lost by a clash" {
  with_flags("--customers 1000 --daily 1", () => {
    create_tuesday_rivals()
    expect send("ann", "board") == """
      week 1 customers=1000 limit=3 daily=1
      campaign vip bo draft days=tue priority=90 holdout=10 tier=silver,gold
      tally vip matches=291 recipients=250 opted_out=10 held_out=31 lost=0
      campaign news ann draft days=tue priority=50 holdout=10 everyone
      tally news matches=1000 recipients=643 opted_out=40 held_out=86 lost=231
      lost news to vip 231 clash=231
      ok 2
      """
    expect send("ann", "customer 9")
      .ends_with("\nmatch vip 9 recipient\nmatch news 9 lost to vip clash\nok 2")
  })
}

test "a clash names the rival whose message reached the daily limit" {
  with_flags("--customers 1000 --daily 2", () => {
    for (name, recipients) in [("a", 853), ("b", 841), ("c", 190)] {
      expect send("ann", "create {name} everyone days=tue").starts_with("ok ")
      expect board_lines("ann", "tally {name}").contains(" recipients={recipients} ")
    }

    expect board_lines("ann", "lost") == "lost c to b 679 clash=679"
  })
}

test "the weekly limit comes before a clash" {
  with_flags("--customers 1000 --daily 1 --limit 3", () => {
    create_sale_and_rivals()
    expect numbers_of("sale") == """
      tally sale matches=1000 recipients=829 opted_out=40 held_out=87 lost=44
      lost sale to north 44
      sends sale tue=646 thu=708 sat=304
      """
    expect send("ann", "customer 27").ends_with("\nmatch sale 27 lost to north\nok 3")
  })
}

// ## Backup days

test "backup days win back the customers whose day is full" {
  with_flags("--customers 1000 --daily 1", () => {
    create_tuesday_rivals()
    expect send("ann", "edit news backup=fri,wed") == "ok 3"
    expect board_lines("ann", "campaign news")
      == "campaign news ann draft days=tue backup=fri,wed priority=50 holdout=10 everyone"
    expect board_lines("ann", "tally news").contains(" recipients=874 ")
    expect send("ann", "customer 9").ends_with("\nmatch news 9 recipient on fri\nok 3")

    for choices in ["backup=tue", "days=fri", "backup=wed,wed", "backup="] {
      expect answer("ann", "edit news {choices}") == "error bad_days"
    }

    expect answer("ann", "create other everyone backup=mon") == "error bad_days"
    expect send("ann", "edit news backup=fri,wed") == "ok 3 unchanged"
    expect send("ann", "edit news days=fri backup=tue") == "ok 4"
    expect send("ann", "edit news days=tue backup=none") == "ok 5"
    expect board_lines("ann", "lost") == "lost news to vip 231 clash=231"
  })
}

test "each full day needs a backup day of its own" {
  with_flags("--customers 1000 --daily 1 --limit 4", () => {
    create_sale_and_rivals()
    expect numbers_of("sale") == """
      tally sale matches=1000 recipients=829 opted_out=40 held_out=87 lost=44
      lost sale to north 44 clash=44
      sends sale tue=646 thu=708 sat=304
      """

    expect send("ann", "edit sale backup=sat,mon") == "ok 4"
    expect numbers_of("sale") == """
      tally sale matches=1000 recipients=873 opted_out=40 held_out=87 lost=0
      sends sale mon=44 tue=646 thu=708 sat=348
      """
    expect send("ann", "customer 27").ends_with("\nmatch sale 27 recipient on mon,sat\nok 4")
  })
}

// ## Finalizing

// Bo's north pushes 41 of news's backup messages from Friday to Wednesday.
fn displace_backup_messages() {
  create_tuesday_rivals()
  expect send("ann", "edit news backup=fri,wed") == "ok 3"
  expect send("bo", "create north days=fri priority=70 region=north") == "ok 4"
}

test "a revision is stale once messages have moved to another day, even if they moved back" {
  with_flags("--customers 1000 --daily 1", () => {
    displace_backup_messages()
    expect answer("ann", "finalize news 3") == "error stale"

    expect send("bo", "delete north") == "ok 5"
    expect board_lines("ann", "sends") == "sends news tue=643 wed=0 fri=231"
    for seen in [3, 4] {
      expect answer("ann", "finalize news {seen}") == "error stale"
    }

    expect send("bo", "optout 9") == "ok 6"
    expect send("ann", "finalize news 5") == "ok 7"
  })
}

test "finalizing fixes each recipient's days, and only an opt-out takes them off a day's list" {
  with_flags("--customers 1000 --daily 1", () => {
    displace_backup_messages()
    expect send("ann", "finalize news 4") == "ok 5"
    expect board_lines("ann", "sends") == "sends news tue=643 wed=41 fri=190"
    expect board_lines("ann", "tally vip").contains(" recipients=250 ")
    expect board_lines("ann", "tally north").contains(" recipients=178 ")

    expect send("bo", "delete vip") == "ok 6"
    expect send("bo", "edit north days=tue priority=99") == "ok 7"
    expect board_lines("ann", "sends") == "sends news tue=643 wed=41 fri=190"
    expect numbers_of("north") == """
      tally north matches=207 recipients=61 opted_out=11 held_out=18 lost=117
      lost north to news 117 clash=117
      """

    expect send("bo", "optout 9") == "ok 8"
    restart("")
    expect board_lines("ann", "week").ends_with(" daily=1")
    expect board_lines("ann", "tally news").contains(" recipients=873 ")
    expect board_lines("ann", "sends") == "sends news tue=643 wed=41 fri=189"
    friday = hand_over("ann", "news", "fri")
    expect friday.size == 189 and not friday.has(9)

    stop()
    expect refused_start("--daily 2").exit_code == 2
    start_and_sign_in("--week 2 --after 1 --daily 100")
    expect send("ann", "board") == "week 2 customers=1000 limit=3\nok 9"
  })
}

test "a finalized campaign's clashes stay clashes once its rival has gone" {
  with_flags("--customers 1000 --daily 1", () => {
    create_tuesday_rivals()
    expect send("ann", "finalize news 2") == "ok 3"
    expect send("bo", "delete vip") == "ok 4"
    restart("")
    expect board_lines("ann", "lost") == "lost news to vip 231 clash=231"
    expect send("ann", "list news lost").starts_with("match news 9 lost to vip clash\n")
  })
}

test "a rival who takes a backup day during a finalize shares nobody on that day" {
  with_flags("--customers 200 --daily 1", () => {
    create_tuesday_rivals()
    expect send("ann", "edit news backup=fri,wed") == "ok 3"
    seen = board_lines("ann", "sends")

    replies =
      race([("ann", "finalize news 3"), ("bo", "create blast everyone days=fri priority=70")])

    was_displaced = board_lines("ann", "sends") != seen
    expect replies == if was_displaced { ["error stale", "ok 4"] } else { ["ok 4", "ok 5"] }
    if was_displaced { finalize_as_it_stands("ann", "news") }
    finalize_as_it_stands("bo", "blast")
    blasted = hand_over("bo", "blast", "fri")
    expect not hand_over("ann", "news", "fri").any(id => blasted.has(id))
  })
}
