// Looking customers up, and opting them out.
import server/scenarios
import ./boards { create_rivals }
import ./harness { answer, board_lines, restart, send, with_flags, with_server }

with scenarios

// ## Reading

test "an audience can be sized up without a campaign" {
  with_server(() => {
    expect send("ann", "count everyone") == "ok 200"
    expect send("ann", "count age=..17") == "ok 0"
    expect send("ann", "count age=9..1").starts_with("error bad_range")
  })
}

test "a customer's details show their opt-out" {
  with_server(() => {
    expect send("ann", "customer 7").ends_with("opted_out=no\nok 0")
    expect send("ann", "optout 7") == "ok 1"
    expect send("ann", "customer 7").ends_with("opted_out=yes\nok 1")
    expect send("ann", "customer 199").starts_with("customer 199 age=")

    request = each("customer 200", "optout 1000000", "optout -1", "optout 99999999999999999999")
    expect send("ann", request) == "error no_customer no customer has that number"
  })
}

test "a full page only names the next one if the list has more customers" {
  with_flags("--customers 1147", () => {
    expect send("ann", "create news everyone") == "ok 1"
    page = send("ann", "list news recipients").lines()
    expect page[1_000..] == ["ok 1 next 1146"]

    expect send("ann", "optout 1146") == "ok 2"
    expect send("ann", "list news recipients").lines() == page[..1_000] + ["ok 2"]
    for from in [1_146, 999_999] { expect send("ann", "list news recipients {from}") == "ok 2" }

    expect answer("ann", "list news recipients 1000000") == "error no_customer"
    expect answer("ann", "list nope all") == "error bad_group"
  })
}

// ## Opting out

test "opting out takes a customer off even a finalized campaign's list" {
  with_server(() => {
    create_rivals()
    expect send("bo", "finalize vip 2") == "ok 3"
    recipients = send("ann", "list vip recipients").lines()
    expect recipients.size == 17 + 1
    ["match", "vip", id, "recipient"] = recipients[0].words().list() else panic("not a match")
    expect send("ann", "customer {id}").contains("\nmatch vip {id} recipient\n")

    expect send("ann", "optout {id}") == "ok 4"
    expect send("ann", "list vip recipients").lines() == recipients[1..17] + ["ok 4"]
    expect send("ann", "customer {id}")
      .ends_with("\nmatch vip {id} opted_out\nmatch spring {id} opted_out\nok 4")
    expect board_lines("ann", "tally vip")
      == "tally vip matches=20 recipients=16 opted_out=2 held_out=2 lost=0"
  })
}

test "a customer who opts out while the list is shorter isn't mailed when it grows again" {
  with_flags("--customers 1000", () => {
    restart("--week 2 --after 1 --customers 500")
    for (request, reply) in [
      ("create news everyone", "ok 1"),
      ("optout 700", "ok 2"),
      ("optout 700", "ok 2 unchanged"),
      ("optout 705", "ok 2 unchanged"),  // They opted out from the start.
      ("optout 999999", "ok 3"),
      ("optout 1000000", "error no_customer no customer has that number"),
      ("customer 700", "error no_customer no customer has that number"),
    ] {
      expect send("ann", request) == reply
      expect board_lines("ann", "tally")
        == "tally news matches=500 recipients=433 opted_out=19 held_out=48 lost=0"
    }

    restart("--week 3 --after 2 --customers 1000")
    expect send("ann", "create news everyone") == "ok 4"
    expect board_lines("ann", "tally")
      == "tally news matches=1000 recipients=864 opted_out=41 held_out=95 lost=0"
    expect send("ann", "customer 700").ends_with(" opted_out=yes\nmatch news 700 opted_out\nok 4")
  })
}
