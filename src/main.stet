// board --listen HOST:PORT [--data DIR] [--customers N]
//
// The Campaign Audience Board. README.md describes its protocol.
import cli
import net
import system
import tasks
import server/listener
import server/rules
import server/saved_state
import ./customers { ListSize }
import ./state { database }
import ./talk
import ./terms { Terms }

data Options is cli.Cli {
  listen: net.Address,   // where marketers connect
  data: cli.File?,       // the folder that holds the board (data by default)
  customers: ListSize?,  // how many customers the list has (100,000 at first)
}

// A flag that's left out keeps its saved value.
fn apply_terms(options: Options) {
  saved = database.state().terms
  wanted = Terms { customers: options.customers else saved.customers }
  if wanted == saved { return }
  database.change(rules.no_caller(), (state, _) => state.set_terms(wanted))
}

fn run_listener(address: net.Address) {
  has_listened = listener.serve(
    address.host,
    address.port,
    talk.options,
    port => Console.line("listening on {address.line_with_port(port)}"),
    connection => talk.handle_connection(edit connection),
    talk.send_goodbye,
  )
  if not has_listened { tasks.quit(1) }
}

// The exit code is 2 for a bad setting, 3 if the data is in use, 4 if it's damaged, and 1 for any
// other failure.
fn main() {
  system.private_file_modes()
  options = cli.read<Options>("board")
  folder: Path = options.data?.path() else "data"
  with saved_state.Store = database.open_in(folder, saved_state.Options {}) {
    apply_terms(options)
    database.upkeep().run(() => run_listener(options.listen))
  }
}
