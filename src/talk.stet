// Handles one connection. An edit is confirmed only once it's on disk.
import error
import net
import server/auth_throttle
import server/config
import server/listener
import server/rules
import ./changes
import ./names { Name }
import ./protocol
import ./queries
import ./refusal { Refusal }
import ./state { database }
import ./view { View }

const max_line_size = 1_024

pub const options: listener.Options = listener.Options {
  request_read_timeout: 30s,
  shutdown_timeout: 4s,
  memory_per_connection: 2 << 20,  // A watcher keeps every campaign's losses to every rival.
}

pub fn handle_connection(edit connection: listener.Connection, tokens: config.Tokens) {
  connection.mark_idle()
  first_line = connection.read_line(max_line_size)
  marketer = sign_in(connection.socket, first_line, tokens) catch reason {
    return connection.send(reason.reply())
  }

  connection.send("ok {marketer}\n")
  connection.idle_timeout = forever  // TCP keepalive drops a marketer who has gone.
  serve_marketer(edit connection, marketer)
}

fn serve_marketer(edit connection: listener.Connection, marketer: Name) {
  var view: View? = none  // It's none unless the marketer is watching.
  loop {
    line = next_line(edit connection, edit view)
    if line.trim().is_empty() { continue }

    connection.flush()  // Earlier replies mustn't be held back while this request is saved.
    reply = respond(marketer, line, edit view) catch e {
      match e {
        // The client may be speaking another protocol, so its later lines mustn't run as commands.
        Refusal(:unknown_command) => return connection.send(Refusal.unknown_command.reply())
        Refusal(reason) => reason.reply()
        error.Error(failure) => explain_failed_save(failure)
      }
    }

    connection.send(reply)
  }
}

// Waits for the next request, and meanwhile pushes updates to a watcher.
fn next_line(edit connection: listener.Connection, edit view: View?) -> List<u8> {
  edit shown = view else {
    connection.mark_idle()
    return connection.read_line(max_line_size)
  }

  loop {
    if shown.catch_up(database.state()) is some(update) { connection.send(update) }

    seen = shown.revision
    news = database.watch(state => seen != state.revision) catch e {
      Log.line("can't watch the board: {e}")
      fail listener.EndReason.aborted
    }

    connection.mark_idle()
    return connection.read_line_or(max_line_size, news.key, () => news.is_due()) else continue
  }
}

fn sign_in(socket: net.Conn, line: [u8], tokens: config.Tokens) -> Name {
  match auth_throttle.verify_token_text(socket, protocol.parse_login(line), tokens) {
    :valid(name) => Name.of(name) else panic("main checked the names")
    :invalid => fail Refusal.bad_token
    :try_later => fail Refusal.throttled
  }
}

fn respond(marketer: Name, line: [u8], edit view: View?) -> Text {
  match protocol.parse(line) {
    :query(query) => queries.run_aside(database.state(), query)
    :change(change) => {
      database.change(rules.no_caller(), (state, _) => {
        changes.run(edit state, marketer, change, line.utf8_lossy())
      })
    }
    :watch => {
      view = View.new()
      "ok\n"
    }
    :unwatch => {
      view = none
      "ok\n"
    }
  }
}

fn explain_failed_save(failure: error.Error) -> Text {
  Log.line("can't save a change: {failure}")
  if failure.had_no_effect() {
    "error not_saved nothing was changed, so try again later\n"
  } else {
    "error unconfirmed the change may or may not have been saved\n"
  }
}

pub fn send_goodbye(socket: net.Conn, reason: listener.EndReason) {
  match reason {
    :full => _ = Net.write(socket, "error busy the server has too many connections\n")
    :too_long => _ = Net.write(socket, "error too_long a line may have {max_line_size} bytes\n")
    :draining | :idle | :stopped(_) | :closed | :aborted => {}
  }
}
