// board --listen HOST:PORT [--data DIR] [--customers N] [--limit N] [--daily N]
//   [--week N [--after N]]
//
// The Campaign Audience Board. TOKENS lists the marketers, as in `ann:TOKEN,bo:TOKEN`. README.md
// describes the protocol.
import cli
import error
import net
import system
import tasks
import server/config
import server/listener
import server/rules
import server/saved_state
import ./changes
import ./customers { ListSize }
import ./names { Name }
import ./queries
import ./state { database, State }
import ./talk
import ./terms { Limit, Terms }

// Going through the customers can take seconds, and mustn't keep the other marketers waiting. A
// query is run aside, the store pauses a change regularly, and the audit is over before anyone
// connects.
claim never uses customers.make_up except [queries.run_aside, changes.run, audit_board]

// A start that fails before it listens changes nothing that's saved.
claim before saved_state.Database.change(_, _, _) { Net.listen returned :ok(_) }

// Together, the next two say that a week only ends in a start that names it with --after. Until
// then, `may_follow` keeps its finalized campaigns.
claim before State.rules(was, now, _) {
  now.terms.week == was.terms.week or State.set_terms(after: some(was.terms.week)) called
}

claim before State.set_terms(_, _, named) {
  any cli.read<Options>(_, _, _, _, _) returned options { options.after == named }
}

data Options is cli.Cli {
  listen: net.Address,  // where marketers connect
  data: cli.File?,  // the folder that holds the board (data by default)
  customers: ListSize?,  // how many customers the list has (100,000 at first)
  limit: Limit?,  // how many messages a customer may get in a week (3 at first)
  daily: Limit?,  // how many messages a customer may get on one day (100 at first)
  week: Size?,  // a later week than the saved one clears the campaigns, and keeps the opt-outs
  after: Size?,  // the saved week, which a later --week has to name
}

fn read_options() -> Options {
  options = cli.read<Options>("board")
  if options.after is some(after) and not (options.week is some(week) and week > after) {
    fail config.exit_error(2, "--after {after} needs a --week above {after}")
  }

  options
}

// Returns the terms that the flags ask for, or none if those are saved already. A flag that's left
// out keeps its saved value.
fn new_terms(options: Options) -> Terms? {
  saved = database.state().terms
  wanted = Terms {
    week: options.week else saved.week,
    customers: options.customers else saved.customers,
    limit: options.limit else saved.limit,
    daily: options.daily else saved.daily,
  }

  if wanted == saved { return none }
  database.state().check_terms(wanted, options.after) catch reason {
    fail config.exit_error(2, "{reason.explanation} (the saved week is {saved.week})")
  }

  wanted
}

fn save_terms_or_quit(terms: Terms, after: Size?) {
  database.change(rules.no_caller(), (state, _) => state.set_terms(terms, after)) catch e {
    error.Error(failure) = e else panic("new_terms checked them")
    Log.line("can't save the week, limits and list size: {failure}")
    tasks.quit(failure.exit_code())
  }
}

fn audit_board() {
  if database.state().passes_audit() { return }
  fail config.exit_error(
    4,
    "the saved board doesn't agree with a recount, so run the release that saved it, or a later --week with --after",
  )
}

fn read_tokens() -> config.Tokens {
  tokens = config.tokens_from_env("TOKENS")
  if tokens.names().any(name => Name.of(name) is none) {
    fail config.exit_error(2, "a name in TOKENS has to be 1 to 40 of a-z, 0-9, - and _")
  }

  tokens
}

// Saves any new terms once it has the port, and before it accepts a connection.
fn run_listener(options: Options, tokens: config.Tokens, terms: Terms?) {
  address = options.listen
  has_listened = listener.serve(
    address.host,
    address.port,
    talk.options,
    port => {
      if terms is some(wanted) { save_terms_or_quit(wanted, options.after) }
      Console.line("listening on {address.line_with_port(port)}")
    },
    connection => talk.handle_connection(edit connection, tokens),
    talk.send_goodbye,
  )
  if not has_listened { tasks.quit(1) }
}

// The exit code is 2 for a bad setting, 3 if the data is in use, 4 if it's damaged or fails its
// audit, and 1 for any other failure.
fn main() {
  system.private_file_modes()
  options = read_options()
  tokens = read_tokens()
  folder: Path = options.data?.path() else "data"
  with saved_state.Store = database.open_in(folder, saved_state.Options {}) {
    terms = new_terms(options)
    if terms is none { audit_board() }  // New terms leave no campaigns to recount.
    database.upkeep().run(() => run_listener(options, tokens, terms))
  }
}
