// Runs the real main on a simulated network, disk and clock, and talks to it as a client would.
import server/scenarios { close, send_sigterm, start, write_bytes }
import ../main

// ## Starting and stopping

pub const tokens = "TOKENS=ann:token-of-ann-0123456789,bo:token-of-bo-0123456789"

// Runs `scenario` on an empty disk, with no server running yet.
pub fn without_server(scenario: fn()) {
  scenarios.run(main.main, autostart: false, settings: [tokens], scenario)
}

// Runs `scenario` with a connection named ann and one named bo, each signed in as that marketer.
pub fn with_flags(flags: Str, scenario: fn()) {
  without_server(() => {
    start_and_sign_in(flags)
    scenario()
  })
}

pub fn with_server(scenario: fn()) { with_flags("--customers 200 --limit 1", scenario) }

pub fn start_and_sign_in(flags: Str) {
  start("--listen 127.0.0.1:8090 {flags}".words().map(word => "{word}"))
  for marketer in ["ann", "bo"] { sign_in(marketer, marketer) }
}

pub fn stop() {
  for marketer in ["ann", "bo"] { close(marketer) }
  send_sigterm()
}

pub fn restart(flags: Str) {
  stop()
  start_and_sign_in(flags)
}

// ## Requests

pub fn sign_in(connection: Str, marketer: Str) {
  expect send(connection, "login token-of-{marketer}-0123456789") == "ok {marketer}"
}

// Sends a request on the named connection, which stays open. Returns the reply, which is empty if
// there wasn't one.
pub fn send(connection: Str, request: Str) -> Text {
  write_bytes(connection, "{request}\n", 10s).bytes().utf8_lossy().trim_end()
}

// Sends a request, and returns the reply without any error's explanation.
pub fn answer(connection: Str, request: Str) -> Text {
  reply = send(connection, request)
  if reply.words().list() is ["error", code, ..] { "error {code}" } else { reply }
}

// Returns what has arrived on a connection since it was last used.
pub fn receive(connection: Str) -> Text {
  write_bytes(connection, "", 1s).bytes().utf8_lossy().trim_end()
}

// ## Reading the board

// Returns the lines of the board that start with `start`.
pub fn board_lines(connection: Str, start: Str) -> Text {
  send(connection, "board").lines().filter(line => line.starts_with(start)).join("\n")
}

// Returns the lines that the board has under a campaign's own.
pub fn numbers_of(campaign: Str) -> Text {
  lines = send("ann", "board").lines().filter(line => line.words().get(1) == campaign)
  lines[1..].join("\n")
}

pub fn members_of(campaign: Str, group: Str) -> List<Int> {
  lines = send("ann", "list {campaign} {group}").lines().map(line => "{line}")
  expect lines.last()?.starts_with("ok ") == true
  lines.filter_map(line => line.words().get(2)?.to_int())
}

pub fn recipients_of(campaign: Str) -> List<Int> { members_of(campaign, "recipients") }

// Returns how many customers a page of a list has, and its last line.
pub fn page_of(marketer: Str, request: Str) -> (Int, Text) {
  lines = answer(marketer, request).lines()
  (lines.size - 1, lines[lines.size - 1])
}

// ## Changing it

pub fn finalize_as_it_stands(owner: Str, campaign: Str) {
  revision = board_lines(owner, "ok ")
  expect send(owner, "finalize {campaign} {revision.trim_prefix("ok ")}").starts_with("ok ")
}

pub fn lock(owner: Str, campaign: Str, day: Str) {
  expect send(owner, "lock {campaign} {day}").starts_with("ok ")
}

// Locks a finalized campaign's day and returns its list, which is empty if it hasn't that day.
pub fn hand_over(owner: Str, campaign: Str, day: Str) -> List<Int> {
  if answer(owner, "lock {campaign} {day}") == "error bad_days" { return [] }
  members_of(campaign, day)
}
