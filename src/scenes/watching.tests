// The updates that a watcher is sent.
import server/scenarios { checkpoint, send_sigterm, wait }
import ./boards { create_rivals, create_tuesday_rivals }
import ./harness { board_lines, race, receive, send, sign_in, with_flags, with_server }

with scenarios

test "a watcher is shown at once what a rival's edit took" {
  with_server(() => {
    expect send("ann", "create spring everyone") == "ok 1"
    expect send("ann", "watch") == """
      ok
      update 1
      campaign spring ann draft days=mon priority=50 holdout=10 everyone
      tally spring matches=200 recipients=179 opted_out=5 held_out=16 lost=0
      order spring
      end
      """

    wait(5m)
    expect send("bo", "create  vip\ttier=gold priority=60") == "ok 2"
    expect receive("ann") == """
      update 2
      change 2 bo create vip tier=gold priority=60
      campaign vip bo draft days=mon priority=60 holdout=10 tier=gold
      tally vip matches=20 recipients=17 opted_out=1 held_out=2 lost=0
      tally spring matches=200 recipients=162 opted_out=5 held_out=16 lost=17
      lost spring to vip 17
      shift spring -17
      order vip spring
      end
      """

    expect send("ann", "unwatch") == "ok"
    expect send("bo", "delete vip") == "ok 3"
    expect receive("ann") == ""
  })
}

test "a watcher is shown messages that move to another day, even if no recipient is lost" {
  with_flags("--customers 1000 --daily 1", () => {
    create_tuesday_rivals()
    sign_in("screen", "ann")
    _ = send("screen", "watch")

    expect send("ann", "edit news backup=fri,wed") == "ok 3"
    expect receive("screen") == """
      update 3
      change 3 ann edit news backup=fri,wed
      campaign news ann draft days=tue backup=fri,wed priority=50 holdout=10 everyone
      tally news matches=1000 recipients=874 opted_out=40 held_out=86 lost=0
      sends news tue=643 wed=0 fri=231
      shift news +231
      end
      """

    expect send("bo", "create north days=fri priority=70 region=north") == "ok 4"
    expect receive("screen") == """
      update 4
      change 4 bo create north days=fri priority=70 region=north
      campaign north bo draft days=fri priority=70 holdout=10 region=north
      tally north matches=207 recipients=178 opted_out=11 held_out=18 lost=0
      tally news matches=1000 recipients=874 opted_out=40 held_out=86 lost=0
      sends news tue=643 wed=41 fri=190
      order vip north news
      end
      """
  })
}

test "each `watch` sends the whole board, and later updates have just what has changed" {
  with_flags("--customers 1000", () => {
    expect send("ann", "unwatch") == "ok"
    expect send("ann", "create news everyone") == "ok 1"
    for _ in 0..2 {
      expect send("ann", "watch") == """
        ok
        update 1
        campaign news ann draft days=mon priority=50 holdout=10 everyone
        tally news matches=1000 recipients=874 opted_out=40 held_out=86 lost=0
        order news
        end
        """
    }

    expect send("ann", "edit news priority=50") == "ok 1 unchanged"
    expect receive("ann") == ""
    expect send("ann", "delete news")
      == "ok 2\nupdate 2\nchange 2 ann delete news\ndeleted news\nend"
    expect send("bo", "optout 5000") == "ok 3"
    expect receive("ann") == "update 3\nchange 3 bo optout 5000\nend"
  })
}

test "a watcher hears of every edit that's made at the same time, and ends up with the board" {
  with_server(() => {
    create_rivals()
    sign_in("screen", "ann")
    first = send("screen", "watch")
    _ = race([("ann", "edit spring age=..50"), ("bo", "edit vip everyone")])

    pushed = "{first}\n{receive("screen")}"
    expect pushed.count("\nchange ") == 2
    for start in ["tally spring", "lost spring", "tally vip"] {
      expect pushed.lines().last_where(line => line.starts_with(start)) == board_lines("bo", start)
    }
  })
}

test "a shutdown doesn't wait for a watcher" {
  with_server(() => {
    expect send("ann", "watch") == "ok\nupdate 0\nend"
    since = checkpoint()
    send_sigterm()
    expect since.exit_codes() == [0]
    expect checkpoint().at - since.at < 1000
  })
}
