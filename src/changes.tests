// Compares the board with a slow model that's written from README.md's rules. The model starts from
// nothing for every answer, and shares only the customer list and the comparison groups' draw.
import random
import server/saved_state
import ./customers { Customer, ListSize }
import ./queries
import ./samples
import ./terms { Limit, Terms }
import ./view { View }

// A campaign's number. A run folds these into as many names as it wants.
type Who = Int where 0 <= it <= 100
type Marketer = ann | bo

table Target | conditions: Str {
  everyone   | "everyone"
  young      | "age=..50"
  loyal      | "tier=silver,gold"
  old_west   | "age=45.. region=west,north"
}

fn Target.covers(self, customer: Customer) -> Bool {
  match self {
    :everyone => true
    :young => customer.age <= 50
    :loyal => customer.tier is not :basic
    :old_west => customer.age >= 45 and customer.region is :west | :north
  }
}

table When    | days: List<Day> {
  early       | [:mon]
  late        | [:fri]
  twice       | [:tue, :fri]
  twice_early | [:mon, :tue]
}

table Backup  | days: List<Day> {
  no_backup   | []
  wed         | [:wed]
  tue         | [:tue]
  fri_wed     | [:fri, :wed]
  sat_mon_wed | [:sat, :mon, :wed]
}

table Daily | limit: Limit {
  unlimited | 100
  one       | 1
  two       | 2
}

type Level = Int where 0 <= it <= 2
type Lag = Int where -1 <= it <= 8    // -1 is a revision that the board hasn't reached.
type Member = Int where 0 <= it < 45  // Some weeks' lists are shorter than this.
data Setup { target: Target, when: When, backup: Backup, priority: Level, holds_out_half: Bool }

// `put` creates a campaign or edits all of it, and the next five edit one setting.
type Action =
  | put(Setup)
  | aim(Target)
  | send_on(When)
  | back_up(Backup)
  | rank(Level)
  | hold_out(half: Bool)
  | delete
  | finalize(changes_ago: Lag)
  | finalize_blindly
  | move(from: Day, to: Day)
  | lock(Day)

type Step =
  | act(Marketer, Who, Action)
  | opt_out(Member)
  | next_week(more_messages: Level, last_customer: Member, daily: Daily)

fn percent(is_half: Bool) -> campaign.Holdout {
  if is_half { 50 } else { 10 }
}

fn in_week_order(days: [Day]) -> List<Day> { Day.all.filter(day => days.has(day)) }

fn written(days: [Day]) -> Text {
  if days.is_empty() { "none" } else { days.map(day => day.name).join(",") }
}

// ## The model

// What a campaign does about a customer. A recipient's days are in week order.
type Fate = unmatched | recipient(List<Day>) | opted_out | held_out | lost(Name, is_clash: Bool)

const groups: List<Text> = ["recipients", "opted_out", "held_out", "lost"]

fn Fate.is_in(self, group: Str) -> Bool {
  match self {
    :unmatched => false
    :recipient(_) => group == "recipients"
    :opted_out => group == "opted_out"
    :held_out => group == "held_out"
    :lost(_, _) => group == "lost"
  }
}

// The days on which the customer is mailed.
fn Fate.days(self) -> List<Day> {
  if self is :recipient(days) { days } else { [] }
}

fn messages_on(day: Day, fates: [Fate]) -> Int { fates.count(fate => fate.days().has(day)) }

fn losses_in(fates: [Fate]) -> Map<Name, Int> {
  var losses = Map<Name, Int>()
  for fate in fates {
    if fate is :lost(rival, _) { losses.increment(rival) }
  }

  losses
}

data Settings {
  target: Target,
  days: List<Day>,
  backup: List<Day>,
  priority: Level,
  holdout: campaign.Holdout,
}

fn Setup.settings(self) -> Settings {
  Settings {
    target: @target,
    days: @when.days,
    backup: @backup.days,
    priority: @priority,
    holdout: percent(@holds_out_half),
  }
}

// `fixed` has each customer's fate as it was finalized, with any moves since then.
data Plan {
  name: Name,
  owner: Marketer,
  settings: Settings,
  fixed: List<Fate>? = none,
  locked: List<Day> = [],
  times_moved: Int = 0,
}

fn Plan.usable_days(self) -> List<Day> { in_week_order(@settings.days + @settings.backup) }

fn Plan.move(edit self, from: Day, to: Day) {
  @times_moved += 1
  @settings.days = in_week_order(with_day_moved(@settings.days, from, to))
  @settings.backup = with_day_moved(@settings.backup, from, to)
  edit fates = @fixed else panic("only a finalized campaign is moved")
  for edit fate in fates {
    if fate is :recipient(days) {
      fate = :recipient(in_week_order(with_day_moved(days, from, to)))
    }
  }
}

fn with_day_moved(days: [Day], from: Day, to: Day) -> List<Day> {
  days.map(day => if day == from { to } else { day })
}

// Each draft's week, settings, number of recipients and messages on each day at a revision, and
// whether an opt-out led to it.
data Snapshot {
  drafts: Map<Name, (Size, Settings, Int, List<Int>)> = Map(),
  is_opt_out: Bool = false,
}

// The drafts are in the order of their creation, and the finals in that of their finalizing.
data Model {
  terms: Terms,
  revision: Int = 0,
  drafts: List<Plan> = [],
  finals: List<Plan> = [],
  opted_out: List<Int> = [],
  snapshots: List<Snapshot> = [Snapshot {}],  // By revision.
}

fn Model.in_order(self) -> List<Plan> {
  @finals + @drafts.sorted_by(plan => (-plan.settings.priority, Int(plan.settings.days[0])))
}

fn Model.has_opted_out(self, id: CustomerId) -> Bool {
  customers.make_up(id).has_opted_out or @opted_out.has(id)
}

// `earlier` has each customer's fate under the first `plans`. Returns those under the next one.
fn Model.next_fates(self, plans: [Plan], earlier: [List<Fate>]) -> List<Fate> {
  plan = plans[earlier.size]
  Settings { target, days, backup, holdout, .. } = plan.settings
  usable = plan.usable_days()
  draw = Campaign {
    ..samples.draft(plan.name, 0),
    holdout_seed: campaign.holdout_seed(@terms.week, plan.name),
    holdout,
  }

  List.filled_by(@terms.customers, id => {
    if not target.covers(customers.make_up(id)) { return :unmatched }
    if @has_opted_out(id) { return :opted_out }
    if plan.fixed is some(fates) { return fates[id] }
    if draw.holds_out(id) { return :held_out }

    var room = Int(@terms.limit)
    for at, theirs in earlier {
      if theirs[id] is :recipient(sent) { room -= sent.size }
      if room < days.size { return :lost(plans[at].name, false) }
    }

    var booked = List<Day>()  // The day of each message so far.
    for at, theirs in earlier {
      booked.extend(theirs[id].days())
      if usable.count(day => not @is_full(day, booked)) < days.size {
        return :lost(plans[at].name, true)
      }
    }

    var spare = backup.filter(day => not @is_full(day, booked)), taken = List<Day>()
    for day in days {
      taken.push(if @is_full(day, booked) { spare.remove(0) } else { day })
    }

    :recipient(in_week_order(taken))
  })
}

fn Model.is_full(self, day: Day, booked: [Day]) -> Bool {
  booked.count(other => other == day) >= @terms.daily
}

// By campaign, in the order of their picks, and then by customer.
fn Model.fates(self) -> List<List<Fate>> {
  plans = @in_order()
  var fates = List<List<Fate>>()
  for _ in plans { fates.push(@next_fates(plans, fates)) }

  fates
}

fn Model.snapshot(self, is_opt_out: Bool) -> Snapshot {
  plans = @in_order()
  var snapshot = Snapshot { is_opt_out }
  for rank, fates in @fates() {
    if plans[rank].fixed is not none { continue }
    recipients = fates.count(fate => fate is :recipient(_))
    messages = Day.all.map(day => messages_on(day, fates))
    snapshot.drafts[plans[rank].name] = (@terms.week, plans[rank].settings, recipients, messages)
  }

  snapshot
}

fn Model.is_stale(self, name: Name, seen: Int) -> Bool {
  for later in seen + 1..=@revision {
    has_changed = @snapshots[later].drafts.get(name) != @snapshots[later - 1].drafts.get(name)
    if has_changed and not @snapshots[later].is_opt_out { return true }
  }

  seen > @revision
}

fn Model.act(edit self, marketer: Marketer, name: Name, action: Action) {
  match action {
    :put(setup) if not @in_order().any(plan => plan.name == name) => {
      @check_days(setup.settings())
      @drafts.push(Plan { name, owner: marketer, settings: setup.settings() })
    }
    :put(setup) => @revise(marketer, name, _ => setup.settings())
    :aim(target) => @revise(marketer, name, was => Settings { ..was, target })
    :send_on(when) => @revise(marketer, name, was => Settings { ..was, days: when.days })
    :back_up(backup) => @revise(marketer, name, was => Settings { ..was, backup: backup.days })
    :rank(priority) => @revise(marketer, name, was => Settings { ..was, priority })
    :hold_out(half) => @revise(marketer, name, was => Settings { ..was, holdout: percent(half) })
    :delete => _ = @drafts.remove(@find_draft(marketer, name))
    :finalize(changes_ago) => @finalize(marketer, name, max(@revision - changes_ago, 0))
    :finalize_blindly => fail Refusal.bad_arguments
    :move(from, to) => @move(marketer, name, from, to)
    :lock(day) => @lock(marketer, name, day)
  }
}

fn Model.check_owner(self, marketer: Marketer, name: Name) {
  plans = @in_order()
  found = plans.first_where(plan => plan.name == name) else fail Refusal.no_campaign
  if found.owner != marketer { fail Refusal.not_yours }
}

// Returns where the marketer's campaign is in `drafts`.
fn Model.find_draft(self, marketer: Marketer, name: Name) -> Int {
  @check_owner(marketer, name)
  @drafts.find_where(plan => plan.name == name) else fail Refusal.finalized
}

fn Model.check_days(self, settings: Settings) {
  if settings.backup.any(day => settings.days.has(day)) { fail Refusal.bad_days }
  if settings.days.size > @terms.limit { fail Refusal.too_many_days }
}

fn Model.revise(edit self, marketer: Marketer, name: Name, revised: fn(Settings) -> Settings) {
  at = @find_draft(marketer, name)
  settings = revised(@drafts[at].settings)
  @check_days(settings)
  @drafts[at].settings = settings
}

fn Model.finalize(edit self, marketer: Marketer, name: Name, seen: Int) {
  at = @find_draft(marketer, name)
  if @is_stale(name, seen) { fail Refusal.stale }
  rank = @in_order().find_where(plan => plan.name == name) else panic("every draft has a rank")
  fixed = @fates()[rank]
  @finals.push(Plan { ..@drafts.remove(at), fixed })
}

// Tries the move, and keeps it unless anyone then gets too many messages on a day.
fn Model.move(edit self, marketer: Marketer, name: Name, from: Day, to: Day) {
  @check_owner(marketer, name)
  at = @finals.find_where(plan => plan.name == name) else fail Refusal.move_of_draft
  usable = @finals[at].usable_days()
  if not usable.has(from) or usable.has(to) { fail Refusal.bad_move_days }
  if @finals[at].locked.has(from) { fail Refusal.locked }

  var tried = copy self
  tried.finals[at].move(from, to)
  if not tried.keeps_daily_limit() { fail Refusal.day_full }
  @finals = tried.finals
}

fn Model.lock(edit self, marketer: Marketer, name: Name, day: Day) {
  @check_owner(marketer, name)
  edit plan = @finals.first_where(each => each.name == name) else fail Refusal.lock_of_draft
  if not plan.usable_days().has(day) { fail Refusal.bad_lock_day }
  plan.locked.push_unique(day)
}

fn Model.keeps_daily_limit(self) -> Bool {
  var messages = Map<(Int, Day), Int>()
  for fates in @fates() {
    for id, fate in fates {
      for day in fate.days() { messages.increment((id, day)) }
    }
  }

  messages.all((_, count) => count <= @terms.daily)
}

fn Model.opt_out(edit self, id: Member) {
  if not @has_opted_out(id) { @opted_out.push(id) }
}

// Makes a change, and returns the reply that it should get.
fn Model.reply_to(edit self, change: fn(edit Model) fails Refusal) -> Text {
  before = copy self
  change(edit self) catch reason { return reason.reply() }
  if self == before { return "ok {@revision} unchanged\n" }
  @revision += 1
  @snapshots.push(@snapshot(is_opt_out: @opted_out != before.opted_out))
  "ok {@revision}\n"
}

// ## What the model would reply

fn Model.board(self) -> Text {
  plans = @in_order()
  var lines = ""
  for rank, fates in @fates() {
    lines += plans[rank].line() + tally_lines(plans[rank].name, fates)
    lines += plans[rank].sends_line(fates)
  }

  lines
}

fn Plan.line(self) -> Text {
  Settings { target, days, backup, priority, holdout } = @settings
  stage = if @fixed is none { "draft" } else { "final" }
  var line = "campaign {@name} {@owner.name} {stage} days={written(days)}"
  if not backup.is_empty() { line.add(" backup={written(backup)}") }
  if not @locked.is_empty() { line.add(" locked={written(in_week_order(@locked))}") }

  // The board has its own order.
  conditions = target.conditions.replace("west,north", "north,west")
  "{line} priority={priority} holdout={holdout} {conditions}\n"
}

fn tally_lines(name: Name, fates: [Fate]) -> Text {
  var lines = "tally {name} matches={fates.count(fate => fate is not :unmatched)}"
  for group in groups {
    lines.add(" {group}={fates.count(fate => fate.is_in(group))}")
  }

  for (fewer, rival) in losses_in(fates).map((rival, lost) => (-lost, rival)).sorted() {
    lines.add("\nlost {name} to {rival} {-fewer}")
    clashes = fates.count(fate => fate == :lost(rival, true))
    if clashes > 0 { lines.add(" clash={clashes}") }
  }

  lines + "\n"
}

fn Plan.sends_line(self, fates: [Fate]) -> Text {
  if @settings.backup.is_empty() { return "" }
  var line = "sends {@name}"
  for day in @usable_days() { line.add(" {day.name}={messages_on(day, fates)}") }

  line + "\n"
}

// It's empty for a customer who doesn't match.
fn Plan.match_line(self, id: Int, fate: Fate) -> Text {
  words: Text = match fate {
    :unmatched => return ""
    :recipient(_) if @settings.backup.is_empty() => "recipient"
    :recipient(days) => "recipient on {written(days)}"
    :opted_out => "opted_out"
    :held_out => "held_out"
    :lost(rival, false) => "lost to {rival}"
    :lost(rival, true) => "lost to {rival} clash"
  }

  "match {@name} {id} {words}\n"
}

// ## A watcher's screen

// What a client can piece together from its updates, by README.md's description of them.
data Screen {
  view: View = View.new(),
  order: List<Text> = [],
  settings: Map<Text, Text> = Map(),
  numbers: Map<Text, Text> = Map(),
}

fn Screen.catch_up(edit self, state: State) {
  update = @view.catch_up(state) else return
  for line in update.lines() {
    words = line.words().list()
    match words {
      ["campaign", name, ..] => @settings[name] = "{line}\n"
      ["tally", name, ..] => @numbers[name] = "{line}\n"
      ["lost" | "sends", name, ..] => @numbers[name].add("{line}\n")
      ["deleted", name] => {
        @order.retain(each => each != name)
        @settings.swap_remove(name)
        @numbers.swap_remove(name)
      }
      ["order", ..] => @order = words[1..].map(name => "{name}")
      else => expect words[0] is "update" | "change" | "shift" | "end"
    }
  }
}

fn Screen.board(self) -> Text {
  expect @settings.size == @order.size
  @order.map(name => @settings[name] + @numbers[name]).join("")
}

// ## The mailer

// Copies out every day list that the board will give it. It knows nothing of drafts, moves or
// locks.
data Mailer { lists: Map<(Name, Day), List<CustomerId>> = Map() }

fn Mailer.copy_out_new_lists(edit self, state: State) {
  for each in state.lineup().campaigns {
    for day in Day.all {
      if not @lists.has((each.name, day)) and day_list(state, each.name, day) is some(ids) {
        @lists[(each.name, day)] = ids
      }
    }
  }
}

fn day_list(state: State, name: Name, day: Day) -> List<CustomerId>? {
  reply = ask(state, "list {name} {day.name}") catch :not_locked { return none }
  reply.lines().filter_map(line => CustomerId.of(try line.words().get(2)?.to_int()))
}

fn Mailer.expect_not_misled(self, state: State, model: Model) {
  var inboxes = List.filled(model.terms.customers, List<Day>())
  for (name, day), ids in @lists {
    expect day_list(state, name, day) == ids.filter(id => not model.has_opted_out(id))
    for id in ids { inboxes[id].push(day) }
  }

  expect_within_limits(inboxes, model.terms)
}

// Each customer's inbox has the day of each of their messages.
fn expect_within_limits(inboxes: [List<Day>], terms: Terms) {
  for inbox in inboxes {
    expect inbox.size <= terms.limit
    expect inbox.all(day => inbox.count(other => other == day) <= terms.daily)
  }
}

// ## The comparison

fn request_for(state: State, name: Name, action: Action) -> Text {
  match action {
    :put(Setup { target, when, backup, priority, holds_out_half }) => {
      verb = if state.has_campaign(name) { "edit" } else { "create" }
      settings = "days={written(when.days)} priority={priority} holdout={percent(holds_out_half)}"
      "{verb} {name} {settings} backup={written(backup.days)} {target.conditions}"
    }
    :aim(target) => "edit {name} {target.conditions}"
    :send_on(when) => "edit {name} days={written(when.days)}"
    :back_up(backup) => "edit {name} backup={written(backup.days)}"
    :rank(priority) => "edit {name} priority={priority}"
    :hold_out(half) => "edit {name} holdout={percent(half)}"
    :delete => "delete {name}"
    :finalize(changes_ago) => "finalize {name} {max(state.revision - changes_ago, 0)}"
    :finalize_blindly => "finalize {name}"
    :move(from, to) => "move {name} {from.name} {to.name}"
    :lock(day) => "lock {name} {day.name}"
  }
}

fn send(edit state: State, marketer: Marketer, request: Str) -> Text {
  parsed = protocol.parse(request.bytes) catch reason { return reason.reply() }
  :change(change) = parsed else panic("not a change")
  run(edit state, Name(marketer.name), change, request) catch reason { reason.reply() }
}

fn ask(state: State, request: Str) -> Text {
  :query(query) = protocol.parse(request.bytes) else panic("not a query")
  queries.run(state, query)
}

// Returns a line for each recipient of each campaign, with their days, which finalizing mustn't
// change.
fn mailings(state: State) -> Set<Text> {
  var lines = Set<Text>()
  for each in state.lineup().campaigns {
    for line in ask(state, "list {each.name} recipients").lines() {
      if line.starts_with("match") { lines.add(line) }
    }
  }

  lines
}

// The real board and the model, side by side.
data Trial {
  state: State,
  model: Model,
  names: Int,
  mailer: Mailer = Mailer {},
  screens: List<Screen> = [Screen {}, Screen {}],
}

fn Trial.new(terms: Terms, names: Int) -> Trial {
  var state = State.new()
  state.set_terms(Terms { ..terms, week: 1 })  // A blank board refuses a later week.
  state.set_terms(terms, after: 1)
  Trial { state, model: Model { terms }, names }
}

fn Trial.take_step(edit self, step: Step) {
  before = copy @state
  match step {
    :act(marketer, who, action) => {
      name = Name("c{who % @names}")
      reply = send(edit @state, marketer, request_for(@state, name, action))
      expect reply == @model.reply_to(model => model.act(marketer, name, action))
      if action is :finalize(_) { expect mailings(@state) == mailings(before) }
    }
    :opt_out(id) =>
      expect send(edit @state, :bo, "optout {id}") == @model.reply_to(model => model.opt_out(id))
    :next_week(more_messages, last_customer, daily) => {
      terms = Terms {
        week: @model.terms.week + 1,
        customers: last_customer + 1,
        limit: more_messages + 1,
        daily: daily.limit,
      }

      @state.set_terms(terms, after: @model.terms.week)
      @model = Model { ..@model, terms, drafts: [], finals: [] }
      @mailer = Mailer {}
      @screens = [Screen {}, Screen {}]  // A new week takes a restart, so watchers connect again.
    }
  }

  // The store's own checks have to let every fair change through.
  var tx = saved_state.fake_tx("", Moment.epoch())
  saved_state.run_rules(before, @state, edit tx)
  expect tx.broken_rule is none
}

fn expect_campaign_agrees(state: State, plan: Plan, fates: [Fate]) {
  tally = state.tally(plan.name)
  expect tally.matches == fates.count(fate => fate is not :unmatched)
  expect tally.recipients == fates.count(fate => fate is :recipient(_))
  expect tally.opted_out == fates.count(fate => fate is :opted_out)
  expect tally.held_out == fates.count(fate => fate is :held_out)
  expect tally.lost == losses_in(fates)

  for group in groups {
    expect_list(state, plan, group, fates, fate => fate.is_in(group))
  }

  // A copy of the board has every day locked, so that each day's customers can be compared.
  var all_locked = copy state
  for day in Day.all {
    expect (day_list(state, plan.name, day) is not none) == plan.locked.has(day)
    all_locked.lock(plan.name, day)
    expect_list(all_locked, plan, day.name, fates, fate => fate.days().has(day))
  }
}

fn expect_list(state: State, plan: Plan, group: Str, fates: [Fate], is_listed: fn(Fate) -> Bool) {
  var expected = ""
  for id, fate in fates {
    if is_listed(fate) { expected.add(plan.match_line(id, fate)) }
  }

  expect ask(state, "list {plan.name} {group}") == expected + "ok {state.revision}\n"
}

fn Trial.expect_agreement(edit self) {
  plans = @model.in_order()
  expect @state.lineup().campaigns.map(each => each.name) == plans.map(plan => plan.name)

  var inboxes = List.filled(@model.terms.customers, List<Day>())
  for rank, fates in @model.fates() {
    expect_campaign_agrees(@state, plans[rank], fates)
    for id, fate in fates {
      days = fate.days()
      expect days.size == if fate is :recipient(_) { plans[rank].settings.days.size } else { 0 }
      inboxes[id].extend(days)
    }
  }

  expect_within_limits(inboxes, @model.terms)
  @mailer.copy_out_new_lists(@state)
  @mailer.expect_not_misled(@state, @model)

  expect @state.passes_audit()
  @expect_board_shown()
  @expect_customer_explained(@model.revision % @model.terms.customers)
  for draft in @model.drafts.first_items(5) { @expect_stale_revisions_refused(draft) }
}

// Tries to finalize the draft at every revision, each time on a copy of the board.
fn Trial.expect_stale_revisions_refused(self, draft: Plan) {
  accepted = "ok {@model.revision + 1}\n"
  for seen in 0..=@model.revision + 1 {
    var state = copy @state
    expect send(edit state, draft.owner, "finalize {draft.name} {seen}")
      == if @model.is_stale(draft.name, seen) { Refusal.stale.reply() } else { accepted }
  }
}

// One watcher gets an update after each change, and the other falls behind.
fn Trial.expect_board_shown(edit self) {
  board = @model.board()
  terms = @model.terms
  heading = "week {terms.week} customers={terms.customers} limit={terms.limit}"
  daily = if terms.daily == 100 { "" } else { " daily={terms.daily}" }
  expect ask(@state, "board") == "{heading}{daily}\n{board}ok {@model.revision}\n"

  for at, interval in [1, 5] {
    if @model.revision % interval != 0 { continue }
    @screens[at].catch_up(@state)
    expect @screens[at].board() == board
  }
}

fn Trial.expect_customer_explained(self, id: CustomerId) {
  plans = @model.in_order()
  var expected = " opted_out={if @model.has_opted_out(id) { "yes" } else { "no" }}\n"
  for rank, fates in @model.fates() { expected.add(plans[rank].match_line(id, fates[id])) }

  expect ask(@state, "customer {id}").ends_with("{expected}ok {@model.revision}\n")
}

fn Trial.follow(edit self, steps: [Step]) {
  for step in steps {
    @take_step(step)
    @expect_agreement()
  }
}

// ## Random steps

// Each kind of step, and how often it's drawn compared with the others.
table Kind      | weight: Size {
  put           | 9
  aim           | 1
  send_on       | 1
  back_up       | 1
  rank          | 1
  hold_out      | 1
  delete        | 2
  finalize      | 1
  finalize_late | 1
  move          | 2
  lock          | 1
  opt_out       | 2
}

fn random_step(edit rng: random.Rng, names: Int, kinds: [Kind] = Kind.all) -> Step {
  who = Who(rng.below(names))
  marketer = usual_owner(if rng.chance(0.1) { who + 1 } else { who })
  action: Action = match pick(edit rng, kinds.flat_map(kind => List.filled(kind.weight, kind))) {
    :put => :put(random_setup(edit rng))
    :aim => :aim(pick(edit rng, Target.all))
    :send_on => :send_on(pick(edit rng, When.all))
    :back_up => :back_up(pick(edit rng, Backup.all))
    :rank => :rank(Level(rng.below(3)))
    :hold_out => :hold_out(rng.chance(0.5))
    :delete => :delete
    :finalize => :finalize(0)
    :finalize_late => :finalize(Lag(rng.below(5) - 1))
    :move => :move(pick(edit rng, Day.all), pick(edit rng, Day.all))
    :lock => :lock(pick(edit rng, Day.all))
    :opt_out => return :opt_out(Member(rng.below(45)))
  }

  :act(marketer, who, action)
}

fn random_setup(edit rng: random.Rng) -> Setup {
  Setup {
    target: pick(edit rng, Target.all),
    when: pick(edit rng, When.all),
    backup: pick(edit rng, Backup.all),
    priority: Level(rng.below(3)),
    holds_out_half: rng.chance(0.2),
  }
}

fn pick<T: Plain>(edit rng: random.Rng, choices: [T]) -> T { choices[rng.below(choices.size)] }

fn usual_owner(who: Int) -> Marketer { Marketer.all[who % 2] }

// Creates a draft under each of the trial's names.
fn Trial.fill_with_drafts(edit self, edit rng: random.Rng) {
  while @model.drafts.size < @names {  // Some setups' backup days are refused.
    who = Who(@model.drafts.size)
    @take_step(:act(usual_owner(who), who, :put(random_setup(edit rng))))
  }
}

// ## The tests

test "the board agrees with the model after any steps" (
  limit: Level,
  daily: Daily,
  steps: List<Step>,
) {
  var trial = Trial(Terms { customers: 40, limit: limit + 1, daily: daily.limit }, 5)
  trial.follow(steps)
}

test "an earlier week's revision is stale, even if the campaign is created again just as it was" {
  setup = Setup {
    target: :everyone,
    when: :early,
    backup: :no_backup,
    priority: 0,
    holds_out_half: false,
  }

  var trial = Trial(Terms { week: 14, customers: 41, limit: 1 }, 5)
  trial.follow([:act(:ann, 0, :put(setup))])
  recipients = trial.state.tally("c0").recipients

  for _ in 0..3 { trial.follow([:next_week(0, 43, :unlimited)]) }
  trial.follow([:act(:ann, 0, :put(setup))])
  expect trial.state.tally("c0").recipients == recipients
  expect send(edit trial.state, :ann, "finalize c0 1") == Refusal.stale.reply()
}

// Generated lists are mostly short, so these runs make sure that the board fills up. The list
// shrinks and then grows again, which mustn't lose the opt-outs at its end.
test "the board agrees with the model through three busy weeks" {
  var rng = random.new(each(0..12))
  daily = each(Daily.all)
  var trial = Trial(Terms { customers: 40, limit: Limit(1 + rng.below(3)), daily: daily.limit }, 5)
  trial.follow(List.filled_by(70, _ => random_step(edit rng, 5)))
  for last_customer in [9, 44] {
    trial.follow([:next_week(Level(rng.below(3)), Member(last_customer), daily)])
    trial.follow(List.filled_by(25, _ => random_step(edit rng, 5)))
  }
}

test "the board agrees with the model when it has a hundred campaigns" {
  set_time_limit(120s)
  (limit, daily) = each((3, 100), (60, 100), (9, 2))
  var rng = random.new(limit)
  var trial = Trial(Terms { customers: 130, limit: Limit(limit), daily: Limit(daily) }, 100)
  trial.fill_with_drafts(edit rng)
  for _ in 0..4 {
    for _ in 0..18 { trial.take_step(random_step(edit rng, 100)) }

    trial.expect_agreement()
  }
}

// Few generated steps move or lock a campaign that's finalized, so these runs do little else.
test "the board agrees with the model as finalized campaigns are moved about and locked" {
  var rng = random.new(each(0..4))
  daily = each(Daily.all)
  var trial = Trial(Terms { customers: 12, limit: 8, daily: daily.limit }, 8)
  trial.fill_with_drafts(edit rng)
  for who in 0..5 { trial.take_step(:act(usual_owner(who), who, :finalize(0))) }

  for _ in 0..8 {
    trial.follow(List.filled_by(14, _ => random_step(edit rng, 6, [:move])))
    trial.follow(List.filled_by(4, _ => random_step(edit rng, 6, [:lock])))
    trial.follow([:opt_out(Member(rng.below(12)))])
  }

  expect trial.model.finals.any(plan => plan.times_moved > 1)
  expect trial.model.finals.any(plan => not plan.locked.is_empty())
}
