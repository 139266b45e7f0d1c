// Signing in, and how a connection's lines are read and answered.
import server/scenarios { write_bytes }
import ./harness { send, with_flags, with_server }

with scenarios

test "a stranger is turned away before any command runs" {
  with_server(() => {
    (first_line, code) = each(("optout 7", "login_first"), ("login guess", "bad_token"))
    reply = write_bytes("stranger", "{first_line}\noptout 7\n", 1s)
    expect reply.bytes().starts_with("error {code} ")
    expect reply.is_closed()
    expect send("ann", "optout 7") == "ok 1"
  })
}

test "a line that isn't a command closes the connection, and later lines aren't run" {
  with_server(() => {
    line = each(
      copy "EHLO".bytes,
      copy "BOARD".bytes,
      copy "login token-of-bo-0123456789".bytes,
      concat(["count ", [0xFF]]),
    )

    reply = write_bytes("bo", concat([line, "\noptout 9\n"]), 1s)
    expect reply.bytes() == "error unknown_command that isn't a command\n"
    expect reply.is_closed()
    expect send("ann", "optout 9") == "ok 1"
  })
}

test "a blank line is ignored, and one that's too long closes the connection" {
  with_server(() => {
    expect send("ann", "\r\noptout 7\r") == "ok 1"
    expect send("ann", "x".repeat(1_025)) == "error too_long a line may have 1024 bytes"
  })
}

test "a line may have 1,024 bytes before its newline" {
  with_flags("--customers 1000", () => {
    expect send("ann", "count everyone".pad_end(1_024)) == "ok 1000"
  })
}

test "half a line closes the connection after 30 s, but silence between lines doesn't" {
  with_flags("--customers 1000", () => {
    early = write_bytes("ann", "optout 9", 29s)
    expect early.bytes().is_empty() and not early.is_closed()
    late = write_bytes("ann", "", 2s)
    expect late.bytes().is_empty() and late.is_closed()
    expect send("bo", "optout 9") == "ok 1"
  })
}

test "reads and changes that are sent together are answered in order" {
  with_server(() => {
    expect send("ann", "count everyone\noptout 7\nboard\noptout 8")
      == "ok 200\nok 1\nweek 1 customers=200 limit=1\nok 1\nok 2"
  })
}
