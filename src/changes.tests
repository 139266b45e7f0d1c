// Compares the board with a slow model that's written from README.md's rules. The model starts from
// nothing for every answer, and shares only the customer list and the comparison groups' draw.
import random
import server/saved_state
import ./customers { Customer, ListSize }
import ./queries
import ./samples
import ./terms { Limit, Terms }
import ./view { View }

// A campaign's number. A run folds these into as many names as it wants.
type Who = Int where 0 <= it <= 100
type Marketer = ann | bo

table Target | conditions: Str {
  everyone   | "everyone"
  young      | "age=..50"
  loyal      | "tier=silver,gold"
  old_west   | "age=45.. region=west,north"
}

fn Target.covers(self, customer: Customer) -> Bool {
  match self {
    :everyone => true
    :young => customer.age <= 50
    :loyal => customer.tier is not :basic
    :old_west => customer.age >= 45 and customer.region is :west | :north
  }
}

table When    | days: Str | first: Int | messages: Int {
  early       | "mon"     | 0          | 1
  late        | "fri"     | 4          | 1
  twice       | "tue,fri" | 1          | 2
  twice_early | "mon,tue" | 0          | 2
}

table Backup  | days: Str {
  no_backup   | "none"
  wed         | "wed"
  tue         | "tue"
  fri_wed     | "fri,wed"
  sat_mon_wed | "sat,mon,wed"
}

table Daily | limit: Limit {
  unlimited | 100
  one       | 1
  two       | 2
}

const week_days: List<Text> = ["mon", "tue", "wed", "thu", "fri", "sat", "sun"]

fn days_in(words: Str) -> List<Text> {
  if words == "none" { [] } else { words.split(',').map(day => "{day}") }
}

fn in_week_order(days: [Text]) -> List<Text> { week_days.filter(day => days.has(day)) }

type Level = Int where 0 <= it <= 2
type Lag = Int where -1 <= it <= 8    // -1 is a revision that the board hasn't reached.
type Member = Int where 0 <= it < 45  // Some weeks' lists are shorter than this.
data Setup { target: Target, when: When, backup: Backup, priority: Level, holds_out_half: Bool }

// `put` creates a campaign or edits all of it, and the next five edit one setting.
type Action =
  | put(Setup)
  | aim(Target)
  | send_on(When)
  | back_up(Backup)
  | rank(Level)
  | hold_out(half: Bool)
  | delete
  | finalize(changes_ago: Lag)
  | finalize_blindly
  | move(from: Day, to: Day)
  | lock(Day)

type Step =
  | act(Marketer, Who, Action)
  | opt_out(Member)
  | next_week(more_messages: Level, last_customer: Member, daily: Daily)

fn percent(is_half: Bool) -> campaign.Holdout {
  if is_half { 50 } else { 10 }
}

// Each list, and how its customers' verdicts begin.
const groups: List<(Text, Text)> = [
  ("recipients", "rec"),
  ("opted_out", "opt"),
  ("held_out", "held"),
  ("lost", "lost"),
]

// ## The model

// `fixed` has the verdict for each customer at the time that the campaign was finalized. Neither
// it nor `setup` changes after that, so both are read through the `moves` that have been made
// since.
data Plan {
  name: Name,
  owner: Marketer,
  setup: Setup,
  fixed: List<Text>? = none,
  moves: List<(Day, Day)> = [],
  locked: List<Text> = [],
}

fn Plan.after_moves(self, days: Str) -> List<Text> {
  var words = "{days}"
  for (from, to) in @moves { words = words.replace(from.name, to.name) }

  days_in(words)
}

fn Plan.own_days(self) -> List<Text> { in_week_order(@after_moves(@setup.when.days)) }

fn Plan.backup_days(self) -> List<Text> { @after_moves(@setup.backup.days) }

fn Plan.verdict_after_moves(self, verdict: Str) -> Text {
  days = verdict.strip_prefix("recipient on ") else return verdict
  "recipient on {in_week_order(@after_moves(days)).join(",")}"
}

// Each draft's week, settings, number of recipients and messages on each day at a revision, and
// whether an opt-out led to it.
data Snapshot { drafts: Map<Name, (Size, Setup, Int, List<Int>)> = Map(), is_opt_out: Bool = false }

// The drafts are in the order of their creation, and the finals in that of their finalizing.
data Model {
  terms: Terms,
  revision: Int = 0,
  drafts: List<Plan> = [],
  finals: List<Plan> = [],
  opted_out: List<Int> = [],
  snapshots: List<Snapshot> = [Snapshot {}],  // By revision.
}

fn Model.in_order(self) -> List<Plan> {
  @finals + @drafts.sorted_by(plan => (-plan.setup.priority, plan.setup.when.first))
}

fn Model.has_opted_out(self, id: CustomerId) -> Bool {
  customers.make_up(id).has_opted_out or @opted_out.has(id)
}

// Returns the words that `list` has for each customer, or "" if they don't match. `earlier` has
// those of the first `plans`, and this is for the next one.
fn Model.next_verdicts(self, plans: [Plan], earlier: [List<Text>]) -> List<Text> {
  plan = plans[earlier.size]
  draw = Campaign {
    ..samples.draft(plan.name, 0),
    holdout_seed: campaign.holdout_seed(@terms.week, plan.name),
    holdout: percent(plan.setup.holds_out_half),
  }

  List.filled_by(@terms.customers, id => {
    if not plan.setup.target.covers(customers.make_up(id)) { return "" }
    if @has_opted_out(id) { return "opted_out" }
    if plan.fixed is some(verdicts) { return plan.verdict_after_moves(verdicts[id]) }
    if draw.holds_out(id) { return "held_out" }

    var room = Int(@terms.limit)
    for at, theirs in earlier {
      if is_recipient(theirs[id]) { room -= plans[at].setup.when.messages }
      if room < plan.setup.when.messages { return "lost to {plans[at].name}" }
    }

    own = days_in(plan.setup.when.days)
    var spare = days_in(plan.setup.backup.days)
    var booked = List<Text>()  // The day of each message so far.
    for at, theirs in earlier {
      booked.extend(plans[at].days_of(theirs[id]))
      if (own + spare).count(day => not @is_full(day, booked)) < own.size {
        return "lost to {plans[at].name} clash"
      }
    }

    if spare.is_empty() { return "recipient" }
    spare.retain(day => not @is_full(day, booked))
    var taken = List<Text>()
    for day in own {
      taken.push(if @is_full(day, booked) { spare.remove(0) } else { day })
    }

    "recipient on {in_week_order(taken).join(",")}"
  })
}

fn Model.is_full(self, day: Str, booked: [Text]) -> Bool {
  booked.count(other => other == day) >= @terms.daily
}

// The days on which a customer who has this verdict is mailed.
fn Plan.days_of(self, verdict: Str) -> List<Text> {
  if verdict.strip_prefix("recipient on ") is some(days) { return days_in(days) }
  if verdict == "recipient" { @own_days() } else { [] }
}

fn is_recipient(verdict: Str) -> Bool { verdict.starts_with("recipient") }

fn Model.check_days(self, setup: Setup) {
  own = days_in(setup.when.days)
  if days_in(setup.backup.days).any(day => own.has(day)) { fail Refusal.bad_days }
  if setup.when.messages > @terms.limit { fail Refusal.too_many_days }
}

// By campaign, in the order of their picks, and then by customer.
fn Model.verdicts(self) -> List<List<Text>> {
  plans = @in_order()
  var verdicts = List<List<Text>>()
  for _ in plans { verdicts.push(@next_verdicts(plans, verdicts)) }

  verdicts
}

fn Model.snapshot(self, is_opt_out: Bool) -> Snapshot {
  plans = @in_order()
  var snapshot = Snapshot { is_opt_out }
  for rank, verdicts in @verdicts() {
    if plans[rank].fixed is not none { continue }
    recipients = verdicts.count(verdict => is_recipient(verdict))
    messages = week_days.map(day => plans[rank].messages_on(day, verdicts))
    snapshot.drafts[plans[rank].name] = (@terms.week, plans[rank].setup, recipients, messages)
  }

  snapshot
}

fn Model.is_stale(self, name: Name, seen: Int) -> Bool {
  for later in seen + 1..=@revision {
    has_changed = @snapshots[later].drafts.get(name) != @snapshots[later - 1].drafts.get(name)
    if has_changed and not @snapshots[later].is_opt_out { return true }
  }

  seen > @revision
}

fn Model.act(edit self, marketer: Marketer, name: Name, action: Action) {
  if action is :finalize_blindly { fail Refusal.bad_arguments }
  rank = @in_order().find_where(plan => plan.name == name) else {
    :put(setup) = action else fail Refusal.no_campaign
    @check_days(setup)
    return @drafts.push(Plan { name, owner: marketer, setup })
  }

  if @in_order()[rank].owner != marketer { fail Refusal.not_yours }
  if action is :move(from, to) { return @move(name, from, to) }
  if action is :lock(day) { return @lock(name, day) }
  at = @drafts.find_where(plan => plan.name == name) else fail Refusal.finalized
  var setup = @drafts[at].setup
  match action {
    :put(wanted) => setup = wanted
    :aim(target) => setup.target = target
    :send_on(when) => setup.when = when
    :back_up(backup) => setup.backup = backup
    :rank(priority) => setup.priority = priority
    :hold_out(half) => setup.holds_out_half = half
    :delete => return @drafts.retain(plan => plan.name != name)
    :finalize_blindly | :move(_, _) | :lock(_) => panic("that was handled above")
    :finalize(changes_ago) => {
      if @is_stale(name, max(@revision - changes_ago, 0)) { fail Refusal.stale }
      fixed = @verdicts()[rank]
      return @finals.push(Plan { ..@drafts.remove(at), fixed })
    }
  }

  @check_days(setup)
  @drafts[at].setup = setup
}

// Tries the move, and keeps it unless anyone then gets too many messages on a day.
fn Model.move(edit self, name: Name, from: Day, to: Day) {
  at = @finals.find_where(plan => plan.name == name) else fail Refusal.not_final
  usable = @finals[at].own_days() + @finals[at].backup_days()
  if not usable.has(from.name) or usable.has(to.name) { fail Refusal.bad_move }
  if @finals[at].locked.has(from.name) { fail Refusal.locked }

  var tried = copy self
  tried.finals[at].moves.push((from, to))
  if not tried.keeps_daily_limit() { fail Refusal.day_full }
  @finals = tried.finals
}

fn Model.lock(edit self, name: Name, day: Day) {
  edit plan = @finals.first_where(each => each.name == name) else fail Refusal.lock_of_draft
  if not (plan.own_days() + plan.backup_days()).has(day.name) { fail Refusal.bad_lock }
  plan.locked.push_unique(day.name)
}

fn Model.keeps_daily_limit(self) -> Bool {
  plans = @in_order()
  var messages = Map<(Int, Text), Int>()
  for rank, verdicts in @verdicts() {
    for id, verdict in verdicts {
      for day in plans[rank].days_of(verdict) { messages.increment((id, day)) }
    }
  }

  messages.all((_, count) => count <= @terms.daily)
}

fn Model.opt_out(edit self, id: Member) {
  if not @has_opted_out(id) { @opted_out.push(id) }
}

// Makes a change, and returns the reply that it should get.
fn Model.reply_to(edit self, change: fn(edit Model) fails Refusal) -> Text {
  before = copy self
  change(edit self) catch reason { return reason.reply() }
  if self == before { return "ok {@revision} unchanged\n" }
  @revision += 1
  @snapshots.push(@snapshot(is_opt_out: @opted_out != before.opted_out))
  "ok {@revision}\n"
}

fn Model.board(self) -> Text {
  plans = @in_order()
  var lines = ""
  for rank, verdicts in @verdicts() {
    lines += plans[rank].line() + tally_lines(plans[rank].name, verdicts)
    lines += plans[rank].sends_line(verdicts)
  }

  lines
}

fn Plan.line(self) -> Text {
  Setup { target, priority, holds_out_half, .. } = @setup
  stage = if @fixed is none { "draft" } else { "final" }
  days = "days={@own_days().join(",")} backup={@backup_days().join(",")}".trim_suffix(" backup=")
  locked = " locked={in_week_order(@locked).join(",")}".trim_suffix(" locked=")
  settings = "{days}{locked} priority={priority} holdout={percent(holds_out_half)}"

  // The board has its own order.
  conditions = target.conditions.replace("west,north", "north,west")
  "campaign {@name} {@owner.name} {stage} {settings} {conditions}\n"
}

fn tally_lines(name: Name, verdicts: [Text]) -> Text {
  var lines = "tally {name} matches={verdicts.count(verdict => verdict != "")}"
  for (group, word) in groups {
    lines.add(" {group}={verdicts.count(verdict => verdict.starts_with(word))}")
  }

  for (fewer, rival) in losses_in(verdicts).map((rival, lost) => (-lost, rival)).sorted() {
    lines.add("\nlost {name} to {rival} {-fewer}")
    clashes = verdicts.count(verdict => verdict == "lost to {rival} clash")
    if clashes > 0 { lines.add(" clash={clashes}") }
  }

  lines + "\n"
}

fn Plan.messages_on(self, day: Text, verdicts: [Text]) -> Int {
  verdicts.count(verdict => @days_of(verdict).has(day))
}

fn Plan.sends_line(self, verdicts: [Text]) -> Text {
  if @setup.backup is :no_backup { return "" }
  usable = @own_days() + @backup_days()
  var line = "sends {@name}"
  for day in week_days {
    if usable.has(day) { line.add(" {day}={@messages_on(day, verdicts)}") }
  }

  line + "\n"
}

// ## A watcher's screen

// What a client can piece together from its updates, by README.md's description of them.
data Screen {
  view: View = View.new(),
  order: List<Text> = [],
  settings: Map<Text, Text> = Map(),
  numbers: Map<Text, Text> = Map(),
}

fn Screen.catch_up(edit self, state: State) {
  update = @view.catch_up(state) else return
  for line in update.lines() {
    words = line.words().list()
    match words {
      ["campaign", name, ..] => @settings[name] = "{line}\n"
      ["tally", name, ..] => @numbers[name] = "{line}\n"
      ["lost" | "sends", name, ..] => @numbers[name].add("{line}\n")
      ["deleted", name] => {
        @order.retain(each => each != name)
        @settings.swap_remove(name)
        @numbers.swap_remove(name)
      }
      ["order", ..] => @order = words[1..].map(name => "{name}")
      else => expect words[0] is "update" | "change" | "shift" | "end"
    }
  }
}

fn Screen.board(self) -> Text {
  expect @settings.size == @order.size
  @order.map(name => @settings[name] + @numbers[name]).join("")
}

// ## The mailer

// Copies out every day list that the board will give it. It knows nothing of drafts, moves or
// locks.
data Mailer { lists: Map<(Name, Text), List<CustomerId>> = Map() }

fn Mailer.copy_out_new_lists(edit self, state: State) {
  for each in state.lineup().campaigns {
    for day in week_days {
      if not @lists.has((each.name, day)) and day_list(state, each.name, day) is some(ids) {
        @lists[(each.name, day)] = ids
      }
    }
  }
}

fn day_list(state: State, name: Name, day: Str) -> List<CustomerId>? {
  reply = ask(state, "list {name} {day}") catch :not_locked { return none }
  reply.lines().filter_map(line => CustomerId.of(try line.words().get(2)?.to_int()))
}

fn Mailer.expect_not_misled(self, state: State, model: Model) {
  var inboxes = List.filled(model.terms.customers, List<Text>())
  for (name, day), ids in @lists {
    expect day_list(state, name, day) == ids.filter(id => not model.has_opted_out(id))
    for id in ids { inboxes[id].push(day) }
  }

  expect_within_limits(inboxes, model.terms)
}

// Each customer's inbox has the day of each of their messages.
fn expect_within_limits(inboxes: [List<Text>], terms: Terms) {
  for inbox in inboxes {
    expect inbox.size <= terms.limit
    expect inbox.all(day => inbox.count(other => other == day) <= terms.daily)
  }
}

// ## The comparison

fn request_for(state: State, name: Name, action: Action) -> Text {
  match action {
    :put(Setup { target, when, backup, priority, holds_out_half }) => {
      verb = if state.has_campaign(name) { "edit" } else { "create" }
      settings = "days={when.days} priority={priority} holdout={percent(holds_out_half)}"
      "{verb} {name} {settings} backup={backup.days} {target.conditions}"
    }
    :aim(target) => "edit {name} {target.conditions}"
    :send_on(when) => "edit {name} days={when.days}"
    :back_up(backup) => "edit {name} backup={backup.days}"
    :rank(priority) => "edit {name} priority={priority}"
    :hold_out(half) => "edit {name} holdout={percent(half)}"
    :delete => "delete {name}"
    :finalize(changes_ago) => "finalize {name} {max(state.revision - changes_ago, 0)}"
    :finalize_blindly => "finalize {name}"
    :move(from, to) => "move {name} {from.name} {to.name}"
    :lock(day) => "lock {name} {day.name}"
  }
}

fn send(edit state: State, marketer: Marketer, request: Str) -> Text {
  parsed = protocol.parse(request.bytes) catch reason { return reason.reply() }
  :change(change) = parsed else panic("not a change")
  run(edit state, Name(marketer.name), change, request) catch reason { reason.reply() }
}

fn ask(state: State, request: Str) -> Text {
  :query(query) = protocol.parse(request.bytes) else panic("not a query")
  queries.run(state, query)
}

// Returns a line for each recipient of each campaign, with their days, which finalizing mustn't
// change.
fn mailings(state: State) -> Set<Text> {
  var lines = Set<Text>()
  for each in state.lineup().campaigns {
    for line in ask(state, "list {each.name} recipients").lines() {
      if line.starts_with("match") { lines.add(line) }
    }
  }

  lines
}

// The real board and the model, side by side.
data Trial {
  state: State,
  model: Model,
  names: Int,
  mailer: Mailer = Mailer {},
  screens: List<Screen> = [Screen {}, Screen {}],
}

fn Trial.new(terms: Terms, names: Int) -> Trial {
  var state = State.new()
  state.set_terms(Terms { ..terms, week: 1 })  // A blank board refuses a later week.
  state.set_terms(terms, after: 1)
  Trial { state, model: Model { terms }, names }
}

fn Trial.take_step(edit self, step: Step) {
  before = copy @state
  match step {
    :act(marketer, who, action) => {
      name = Name("c{who % @names}")
      reply = send(edit @state, marketer, request_for(@state, name, action))
      expect reply == @model.reply_to(model => model.act(marketer, name, action))
      if action is :finalize(_) { expect mailings(@state) == mailings(before) }
    }
    :opt_out(id) =>
      expect send(edit @state, :bo, "optout {id}") == @model.reply_to(model => model.opt_out(id))
    :next_week(more_messages, last_customer, daily) => {
      terms = Terms {
        week: @model.terms.week + 1,
        customers: last_customer + 1,
        limit: more_messages + 1,
        daily: daily.limit,
      }

      @state.set_terms(terms, after: @model.terms.week)
      @model = Model { ..@model, terms, drafts: [], finals: [] }
      @mailer = Mailer {}
      @screens = [Screen {}, Screen {}]  // A new week takes a restart, so watchers connect again.
    }
  }

  // The store's own checks have to let every fair change through.
  var tx = saved_state.fake_tx("", Moment.epoch())
  saved_state.run_rules(before, @state, edit tx)
  expect tx.broken_rule is none
}

fn expect_campaign_agrees(state: State, plan: Plan, verdicts: [Text]) {
  name = plan.name
  tally = state.tally(name)
  expect tally.matches == verdicts.count(verdict => verdict != "")
  expect tally.recipients == verdicts.count(verdict => is_recipient(verdict))
  expect tally.opted_out == verdicts.count(verdict => verdict == "opted_out")
  expect tally.held_out == verdicts.count(verdict => verdict == "held_out")
  expect tally.lost == losses_in(verdicts)

  for (group, word) in groups {
    expect_list(state, name, group, verdicts, verdict => verdict.starts_with(word))
  }

  // A copy of the board has every day locked, so that each day's customers can be compared.
  var all_locked = copy state
  for day in Day.all {
    expect (day_list(state, name, day.name) is not none) == plan.locked.has(day.name)
    all_locked.lock(name, day)
    expect_list(
      all_locked,
      name,
      day.name,
      verdicts,
      verdict => plan.days_of(verdict).has(day.name),
    )
  }
}

fn expect_list(state: State, name: Name, group: Str, verdicts: [Text], is_listed: fn(Str) -> Bool) {
  var expected = ""
  for id, verdict in verdicts {
    if is_listed(verdict) { expected.add("match {name} {id} {verdict}\n") }
  }

  expect ask(state, "list {name} {group}") == expected + "ok {state.revision}\n"
}

fn losses_in(verdicts: [Text]) -> Map<Name, Int> {
  var losses = Map<Name, Int>()
  for verdict in verdicts {
    if verdict.strip_prefix("lost to ") is some(rival) {
      losses.increment(Name(rival.trim_suffix(" clash")))
    }
  }

  losses
}

fn Trial.expect_agreement(edit self) {
  plans = @model.in_order()
  expect @state.lineup().campaigns.map(each => each.name) == plans.map(plan => plan.name)

  var inboxes = List.filled(@model.terms.customers, List<Text>())
  for rank, verdicts in @model.verdicts() {
    expect_campaign_agrees(@state, plans[rank], verdicts)
    for id, verdict in verdicts {
      days = plans[rank].days_of(verdict)
      expect days.size == if is_recipient(verdict) { plans[rank].setup.when.messages } else { 0 }
      inboxes[id].extend(days)
    }
  }

  expect_within_limits(inboxes, @model.terms)
  @mailer.copy_out_new_lists(@state)
  @mailer.expect_not_misled(@state, @model)

  expect @state.passes_audit()
  @expect_board_shown()
  @expect_customer_explained(@model.revision % @model.terms.customers)
  for draft in @model.drafts.first_items(5) { @expect_stale_revisions_refused(draft) }
}

// Tries to finalize the draft at every revision, each time on a copy of the board.
fn Trial.expect_stale_revisions_refused(self, draft: Plan) {
  accepted = "ok {@model.revision + 1}\n"
  for seen in 0..=@model.revision + 1 {
    var state = copy @state
    expect send(edit state, draft.owner, "finalize {draft.name} {seen}")
      == if @model.is_stale(draft.name, seen) { Refusal.stale.reply() } else { accepted }
  }
}

// One watcher gets an update after each change, and the other falls behind.
fn Trial.expect_board_shown(edit self) {
  board = @model.board()
  terms = @model.terms
  heading = "week {terms.week} customers={terms.customers} limit={terms.limit}"
  daily = if terms.daily == 100 { "" } else { " daily={terms.daily}" }
  expect ask(@state, "board") == "{heading}{daily}\n{board}ok {@model.revision}\n"

  for at, interval in [1, 5] {
    if @model.revision % interval != 0 { continue }
    @screens[at].catch_up(@state)
    expect @screens[at].board() == board
  }
}

fn Trial.expect_customer_explained(self, id: CustomerId) {
  plans = @model.in_order()
  var expected = " opted_out={if @model.has_opted_out(id) { "yes" } else { "no" }}\n"
  for rank, verdicts in @model.verdicts() {
    if verdicts[id] != "" {
      expected.add("match {plans[rank].name} {id} {verdicts[id]}\n")
    }
  }

  expect ask(@state, "customer {id}").ends_with("{expected}ok {@model.revision}\n")
}

fn Trial.follow(edit self, steps: [Step]) {
  for step in steps {
    @take_step(step)
    @expect_agreement()
  }
}

test "the board agrees with the model after any steps" (
  limit: Level,
  daily: Daily,
  steps: List<Step>,
) {
  var trial = Trial(Terms { customers: 40, limit: limit + 1, daily: daily.limit }, 5)
  trial.follow(steps)
}

test "an earlier week's revision is stale, even if the campaign is created again just as it was" {
  setup = Setup {
    target: :everyone,
    when: :early,
    backup: :no_backup,
    priority: 0,
    holds_out_half: false,
  }

  var trial = Trial(Terms { week: 14, customers: 41, limit: 1 }, 5)
  trial.follow([:act(:ann, 0, :put(setup))])
  recipients = trial.state.tally("c0").recipients

  for _ in 0..3 { trial.follow([:next_week(0, 43, :unlimited)]) }
  trial.follow([:act(:ann, 0, :put(setup))])
  expect trial.state.tally("c0").recipients == recipients
  expect send(edit trial.state, :ann, "finalize c0 1") == Refusal.stale.reply()
}

// Generated lists are mostly short, so these runs make sure that the board fills up. The list
// shrinks and then grows again, which mustn't lose the opt-outs at its end.
test "the board agrees with the model through three busy weeks" {
  var rng = random.new(each(0..12))
  daily = each(Daily.all)
  var trial = Trial(Terms { customers: 40, limit: Limit(1 + rng.below(3)), daily: daily.limit }, 5)
  trial.follow(List.filled_by(60, _ => random_step(edit rng, 5)))
  for last_customer in [9, 44] {
    trial.follow([:next_week(Level(rng.below(3)), Member(last_customer), daily)])
    trial.follow(List.filled_by(20, _ => random_step(edit rng, 5)))
  }
}

test "the board agrees with the model when it has a hundred campaigns" {
  set_time_limit(120s)
  (limit, daily) = each((3, 100), (60, 100), (9, 2))
  var rng = random.new(limit)
  var trial = Trial(Terms { customers: 130, limit: Limit(limit), daily: Limit(daily) }, 100)
  while trial.model.drafts.size < 100 {  // Some setups' backup days are refused.
    who = Who(trial.model.drafts.size)
    trial.take_step(:act(usual_owner(who), who, :put(random_setup(edit rng))))
  }

  for _ in 0..4 {
    for _ in 0..15 { trial.take_step(random_step(edit rng, 100)) }

    trial.expect_agreement()
  }
}

// Few generated steps move or lock a campaign that's finalized, so these runs do little else.
test "the board agrees with the model as finalized campaigns are moved about and locked" {
  var rng = random.new(each(0..4))
  daily = each(Daily.all)
  var trial = Trial(Terms { customers: 12, limit: 8, daily: daily.limit }, 8)
  while trial.model.drafts.size < 8 {
    who = Who(trial.model.drafts.size)
    trial.take_step(:act(usual_owner(who), who, :put(random_setup(edit rng))))
  }

  for who in 0..5 { trial.take_step(:act(usual_owner(who), who, :finalize(0))) }

  for _ in 0..8 {
    trial.follow(List.filled_by(10, _ => random_move(edit rng, 6)))
    trial.follow(List.filled_by(3, _ => random_lock(edit rng, 6)))
    trial.follow([:opt_out(Member(rng.below(12)))])
  }

  expect trial.model.finals.any(plan => plan.moves.size > 1)
  expect trial.model.finals.any(plan => not plan.locked.is_empty())
}

fn random_move(edit rng: random.Rng, names: Int) -> Step {
  who = Who(rng.below(names))
  :act(usual_owner(who), who, :move(Day.all[rng.below(7)], Day.all[rng.below(7)]))
}

fn random_lock(edit rng: random.Rng, names: Int) -> Step {
  who = Who(rng.below(names))
  :act(usual_owner(who), who, :lock(Day.all[rng.below(7)]))
}

fn usual_owner(who: Int) -> Marketer { Marketer.all[who % 2] }

fn random_setup(edit rng: random.Rng) -> Setup {
  Setup {
    target: Target.all[rng.below(Target.all.size)],
    when: When.all[rng.below(When.all.size)],
    backup: Backup.all[rng.below(Backup.all.size)],
    priority: Level(rng.below(3)),
    holds_out_half: rng.chance(0.2),
  }
}

fn random_step(edit rng: random.Rng, names: Int) -> Step {
  if rng.chance(0.1) { return :opt_out(Member(rng.below(45))) }

  who = Who(rng.below(names))
  marketer = usual_owner(if rng.chance(0.1) { who + 1 } else { who })
  setup = random_setup(edit rng)
  :act(marketer, who, match rng.below(18) {
    0 => :finalize(0)
    1 => :finalize(Lag(rng.below(5) - 1))
    2 | 3 => :delete
    4 => :aim(setup.target)
    5 => :send_on(setup.when)
    6 => :rank(setup.priority)
    7 => :hold_out(rng.chance(0.5))
    8 => :back_up(setup.backup)
    else => :put(setup)
  })
}
