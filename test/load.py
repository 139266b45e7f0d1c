#!/usr/bin/env python3
"""Runs the built server on real sockets, with the longest list and the most campaigns.

The test runner sets PROGRAM and PORT.
"""
import os
import socket
import subprocess
import threading
import time
from collections import Counter
from concurrent.futures import ThreadPoolExecutor

CUSTOMERS = 1_000_000
CAMPAIGNS = 100
LIMIT = 3
WATCHERS = 50
MARKETERS = ["ann", "bo", "cy", "di"]
DAYS = ["mon", "tue", "wed", "thu", "fri", "sat", "sun"]
PORT = int(os.environ["PORT"])


def token_of(marketer):
    return f"token-of-{marketer}-0123456789"


def start_server(*flags):
    address = f"127.0.0.1:{PORT}"
    server = subprocess.Popen(
        [os.environ["PROGRAM"], "--listen", address, "--customers", str(CUSTOMERS), *flags],
        env={**os.environ, "TOKENS": ",".join(f"{name}:{token_of(name)}" for name in MARKETERS)},
        stdout=subprocess.PIPE,
    )
    assert server.stdout.readline().startswith(b"listening"), "the server didn't start"
    return server


class Client:
    def __init__(self, marketer):
        self.stream = socket.create_connection(("127.0.0.1", PORT), timeout=120).makefile("rw")
        self.ask(f"login {token_of(marketer)}")

    def read_through(self, *last_words):
        """Returns lines as lists of words, up to the first that starts with one of these."""
        lines = []
        while not lines or lines[-1][0] not in last_words:
            line = self.stream.readline()
            assert line, "the server closed the connection"
            lines.append(line.split())
        return lines

    def ask(self, request, expected="ok"):
        self.stream.write(request + "\n")
        self.stream.flush()
        lines = self.read_through("ok", "error")
        assert " ".join(lines[-1]).startswith(expected), (request, lines[-1])
        return lines

    def timed(self, request):
        began = time.monotonic()
        self.ask(request)
        print(f"{time.monotonic() - began:6.3f} s  {request}")

    def members(self, campaign, group, ending=""):
        ids, start = [], 0
        while True:
            *matches, last = self.ask(f"list {campaign} {group} {start}")
            ids += [int(match[2]) for match in matches if match[-1].endswith(ending)]
            if "next" not in last:
                return ids
            start = last[-1]


def apply_lines(tallies, lines):
    """Keeps each campaign's counts and losses up to date, as a client's screen would."""
    for kind, *words in lines:
        if kind == "tally":
            counts = {key: int(value) for key, value in (word.split("=") for word in words[1:])}
            tallies[words[0]] = (counts, {})
        elif kind == "lost":
            tallies[words[0]][1][words[2]] = int(words[3])
        elif kind == "deleted":
            del tallies[words[0]]
    for counts, losses in tallies.values():
        listed = counts["recipients"] + counts["opted_out"] + counts["held_out"]
        assert counts["matches"] == listed + sum(losses.values()), (counts, losses)
    return tallies


def create_share(marketer, numbers):
    client = Client(marketer)
    for n in numbers:
        audience = f"age={20 + n % 55}..{24 + n % 55}"
        client.ask(f"create c{n} priority={n % 13} days={DAYS[n % 7]} {audience}")


def fill_board():
    """Has every marketer create campaigns at once, until there's room for just one more."""
    shares = [
        threading.Thread(target=create_share, args=(name, range(i, CAMPAIGNS - 1, len(MARKETERS))))
        for i, name in enumerate(MARKETERS)
    ]
    for share in shares:
        share.start()
    for share in shares:
        share.join()


def check_long_read_blocks_nobody(ann):
    """Bo asks for an empty list, which means placing every customer, and Ann carries on."""
    bo = Client("bo")
    answered = 0
    with ThreadPoolExecutor() as pool:
        listing = pool.submit(bo.ask, "list all lost")
        time.sleep(0.02)  # This lets Bo's request begin first.
        while not listing.done():
            ann.ask("customer 0")
            answered += 1
    assert len(listing.result()) == 1, "the list wasn't empty"
    assert answered >= 10, f"Ann only got {answered} replies while Bo's list was worked out"


def check_week():
    """Returns the board as it was left."""
    watchers = [Client("bo") for _ in range(WATCHERS)]
    for watcher in watchers:
        watcher.ask("watch")  # They read nothing until the end, which mustn't hold anyone up.

    fill_board()
    ann = Client("ann")
    ann.timed("create all everyone priority=6")
    ann.ask("create extra everyone", "error board_full")
    ann.timed("edit c0 priority=99")
    ann.timed("edit all priority=12")
    check_long_read_blocks_nobody(ann)
    seen = ann.ask("board")[-1][1]
    ann.timed(f"finalize all {seen}")

    recipients = ann.members("all", "recipients")
    ann.timed("edit c4 everyone priority=1000 days=mon,tue,wed")
    ann.timed(f"optout {recipients[0]}")
    ann.timed("count everyone")
    ann.timed("list c4 lost")
    ann.timed("delete c8")
    assert ann.members("all", "recipients") == recipients[1:]
    assert not set(ann.members("c4", "recipients")) & set(recipients), "someone got four messages"

    board = ann.ask("board")
    tallies = apply_lines({}, board)
    assert len(tallies) == CAMPAIGNS - 1
    assert tallies["all"][0]["recipients"] == len(recipients) - 1

    for watcher in watchers:
        shown, revision = {}, None
        while revision != board[-1][1]:
            update = watcher.read_through("end")
            revision = update[0][1]
            apply_lines(shown, update)
        assert shown == tallies
    return board


def check_daily_limit():
    """Fills a week that allows one message a day."""
    fill_board()
    ann = Client("ann")
    ann.timed("create all everyone days=mon,tue backup=sun,sat,fri,thu,wed priority=9")
    seen = ann.ask("board")[-1][1]
    ann.timed(f"finalize all {seen}")
    ann.timed("edit c4 everyone priority=1000 days=mon")

    ann.ask("list all mon", "error not_locked")
    for day in DAYS:
        ann.timed(f"lock all {day}")
    board = ann.ask("board")
    by_day = {day: ann.members("all", day) for day in DAYS}
    assert ["sends", "all", *(f"{day}={len(by_day[day])}" for day in DAYS)] in board
    assert by_day["sun"], "no backup day was used"

    messages = Counter(customer for day in DAYS for customer in by_day[day])
    assert messages == dict.fromkeys(ann.members("all", "recipients"), 2)
    rivals = set(ann.members("c4", "recipients"))
    assert rivals and not rivals & set(by_day["mon"]), "someone got two messages on Monday"


def check_move():
    """Goes on in that week, and returns the board as it was left."""
    ann = Client("ann")
    seen = ann.ask("edit c4 backup=thu")[-1][1]
    ann.ask(f"finalize c4 {seen}")
    monday = ann.members("c4", "recipients", ending="mon")

    ann.ask("move c4 mon sun", "error day_full")
    ann.timed("move c4 mon wed")
    ann.timed("lock c4 wed")
    ann.ask("move c4 wed mon", "error locked")
    assert monday and ann.members("c4", "wed") == monday
    return ann.ask("board")


def main():
    server = start_server()
    try:
        board = check_week()
        server.kill()
        server.wait()

        server = start_server()
        assert Client("cy").ask("board") == board, "the board changed in a crash"
        server.terminate()
        assert server.wait(20) == 0, "the server didn't stop cleanly"

        server = start_server("--week", "2", "--after", "1", "--daily", "1")
        check_daily_limit()
        board = check_move()
        server.kill()
        server.wait()

        server = start_server()
        assert Client("cy").ask("board") == board, "the days changed in a crash"
    finally:
        server.kill()


main()
