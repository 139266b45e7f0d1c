// Runs the real main on a simulated network, disk and clock, and talks to it as a client would.
import tasks
import server/scenarios {
  close, CommandResult, run_command, send_sigterm, start, write_bytes, write_file,
}
import ../main

// ## Starting and stopping

pub const usual_address = "127.0.0.1:8090"
pub const tokens = "TOKENS=ann:token-of-ann-0123456789,bo:token-of-bo-0123456789"

// Runs `scenario` on an empty disk, with no server running yet.
pub fn without_server(scenario: fn()) {
  scenarios.run(main.main, autostart: false, settings: [tokens], scenario)
}

// Runs `scenario` with a connection named ann and one named bo, each signed in as that marketer.
pub fn with_flags(flags: Str, scenario: fn()) { with_saved_board([], flags, scenario) }

pub fn with_server(scenario: fn()) { with_flags("--customers 200 --limit 1", scenario) }

// The same as `with_flags`, on a folder that has these files already.
pub fn with_saved_board(files: [(Str, [u8])], flags: Str, scenario: fn()) {
  without_server(() => {
    for (name, contents) in files { write_file("data/{name}", contents) }
    start_and_sign_in(flags)
    scenario()
  })
}

pub fn start_and_sign_in(flags: Str) {
  start("--listen {usual_address} {flags}".words().map(word => "{word}"))
  for marketer in ["ann", "bo"] { sign_in(marketer, marketer) }
}

pub fn stop() {
  for marketer in ["ann", "bo"] { close(marketer) }
  send_sigterm()
}

pub fn restart(flags: Str) {
  stop()
  start_and_sign_in(flags)
}

// Runs a start that's expected to exit before it listens. `variables` are written as NAME=value.
pub fn refused_start(
  flags: Str,
  address: Str = usual_address,
  variables: Str = "",
) -> CommandResult {
  run_command("{variables} --listen {address} {flags}")
}

// ## Requests

pub fn sign_in(connection: Str, marketer: Str) {
  expect send(connection, "login token-of-{marketer}-0123456789") == "ok {marketer}"
}

// Sends a request on the named connection, which stays open. Returns the reply, which is empty if
// there wasn't one.
pub fn send(connection: Str, request: Str) -> Text {
  write_bytes(connection, "{request}\n", 10s).bytes().utf8_lossy().trim_end()
}

// Sends a request, and returns the reply without any error's explanation.
pub fn answer(connection: Str, request: Str) -> Text {
  reply = send(connection, request)
  if reply.words().list() is ["error", code, ..] { "error {code}" } else { reply }
}

// Returns what has arrived on a connection since it was last used.
pub fn receive(connection: Str) -> Text {
  write_bytes(connection, "", 1s).bytes().utf8_lossy().trim_end()
}

// Sends a request on each connection at once, and returns the answers in the order of the requests.
// The test runs many times, to try the different orders in which they could arrive.
pub fn race(requests: [(Text, Text)]) -> List<Text> {
  simulate(only: [], () => tasks.map(requests, ((who, request)) => answer(who, request)))
}

// ## Reading the board

// Returns the lines of the board that start with `start`.
pub fn board_lines(connection: Str, start: Str) -> Text {
  send(connection, "board").lines().filter(line => line.starts_with(start)).join("\n")
}

// Returns the lines that the board has under a campaign's own.
pub fn numbers_of(campaign: Str) -> Text {
  lines = send("ann", "board").lines().filter(line => line.words().get(1) == campaign)
  lines[1..].join("\n")
}

pub fn members_of(campaign: Str, group: Str) -> List<Int> {
  lines = send("ann", "list {campaign} {group}").lines().map(line => "{line}")
  expect lines.last()?.starts_with("ok ") == true
  lines.filter_map(line => line.words().get(2)?.to_int())
}

pub fn recipients_of(campaign: Str) -> List<Int> { members_of(campaign, "recipients") }

// Returns how many customers a page of a list has, and its last line.
pub fn page_of(marketer: Str, request: Str) -> (Int, Text) {
  lines = answer(marketer, request).lines()
  (lines.size - 1, lines[lines.size - 1])
}

// ## Changing it

pub fn finalize_as_it_stands(owner: Str, campaign: Str) {
  revision = board_lines(owner, "ok ")
  expect send(owner, "finalize {campaign} {revision.trim_prefix("ok ")}").starts_with("ok ")
}

pub fn lock(owner: Str, campaign: Str, day: Str) {
  expect send(owner, "lock {campaign} {day}").starts_with("ok ")
}

// Locks a finalized campaign's day and returns its list, which is empty if it hasn't that day.
pub fn hand_over(owner: Str, campaign: Str, day: Str) -> List<Int> {
  if answer(owner, "lock {campaign} {day}") == "error bad_days" { return [] }
  members_of(campaign, day)
}
