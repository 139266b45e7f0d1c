// Compares the board with a slow model that's written from README.md's rules. The model starts from
// nothing for every answer, and shares only the customer list and the comparison groups' draw.
import random
import ./customers { Customer }
import ./queries
import ./samples
import ./terms { Limit, Terms }

const list_size = 40

type Who = a | b | c | d | e

table Target | conditions: Str {
  everyone   | "everyone"
  young      | "age=..50"
  loyal      | "tier=silver,gold"
  old_west   | "age=45.. region=west,north"
}

fn Target.covers(self, customer: Customer) -> Bool {
  match self {
    :everyone => true
    :young => customer.age <= 50
    :loyal => customer.tier is not :basic
    :old_west => customer.age >= 45 and customer.region is :west | :north
  }
}

table When | days: Str | first: Int | messages: Int {
  early    | "mon"     | 0          | 1
  late     | "fri"     | 4          | 1
  twice    | "tue,fri" | 1          | 2
}

type Level = Int where 0 <= it <= 2
type Member = Int where 0 <= it < list_size
data Setup { target: Target, when: When, priority: Level, holds_out_half: Bool }
type Step = put(Who, Setup) | delete(Who) | finalize(Who) | opt_out(Member)

fn Setup.holdout(self) -> campaign.Holdout {
  if @holds_out_half { 50 } else { 10 }
}

// ## The model

// `fixed` has the verdict for each customer at the time that the campaign was finalized.
data Plan { name: Name, setup: Setup, fixed: List<Text>? = none }

// The drafts are in the order of their creation, and the finals in that of their finalizing.
data Model {
  limit: Int,
  drafts: List<Plan> = [],
  finals: List<Plan> = [],
  opted_out: List<Int> = [],
}

fn Model.in_order(self) -> List<Plan> {
  @finals + @drafts.sorted_by(plan => (-plan.setup.priority, plan.setup.when.first))
}

// Returns the words that `list` has for this campaign and customer, or "" if they don't match.
fn Model.verdict(self, plan: Plan, id: Member) -> Text {
  customer = customers.make_up(id)
  if not plan.setup.target.covers(customer) { return "" }
  if customer.has_opted_out or @opted_out.has(id) { return "opted_out" }
  if plan.fixed is some(verdicts) { return verdicts[id] }
  if Campaign { ..samples.draft(plan.name, 0), holdout: plan.setup.holdout() }.holds_out(id) {
    return "held_out"
  }

  var room = @limit
  for rival in @in_order() {
    if rival.name == plan.name { break }
    if @verdict(rival, id) == "recipient" { room -= rival.setup.when.messages }
    if room < plan.setup.when.messages { return "lost to {rival.name}" }
  }

  "recipient"
}

fn Model.verdicts(self, plan: Plan) -> List<Text> {
  List.filled_by(list_size, id => @verdict(plan, Member(id)))
}

// Returns false if the step should be refused.
fn Model.apply(edit self, step: Step) -> Bool {
  match step {
    :put(who, setup) => {
      if setup.when.messages > @limit or @finals.any(plan => plan.name == who.name) { return false }
      match @drafts.find_where(plan => plan.name == who.name) {
        some(at) => @drafts[at].setup = setup
        none => @drafts.push(Plan { name: Name(who.name), setup })
      }
    }
    :delete(who) => {
      at = @drafts.find_where(plan => plan.name == who.name) else return false
      _ = @drafts.remove(at)
    }
    :finalize(who) => {
      at = @drafts.find_where(plan => plan.name == who.name) else return false
      fixed = @verdicts(@drafts[at])
      @finals.push(Plan { ..@drafts.remove(at), fixed })
    }
    :opt_out(id) => @opted_out.push(id)
  }

  true
}

// ## The comparison

fn request_for(state: State, step: Step) -> Text {
  match step {
    :put(who, setup) => {
      verb = if state.has_campaign(Name(who.name)) { "edit" } else { "create" }
      settings = "days={setup.when.days} priority={setup.priority} holdout={setup.holdout()}"
      "{verb} {who.name} {settings} {setup.target.conditions}"
    }
    :delete(who) => "delete {who.name}"
    :finalize(who) => "finalize {who.name}"
    :opt_out(id) => "optout {id}"
  }
}

// Returns the reply, or none if the request was refused.
fn send(edit state: State, request: Str) -> Text? {
  {
    match protocol.parse(request.bytes) {
      :query(query) => queries.run(state, query)
      :change(change) => run(edit state, "ann", change, request)
      :watch | :unwatch => panic("only a connection can watch")
    }
  } catch _ {
    none
  }
}

fn expect_campaign_agrees(edit state: State, name: Name, verdicts: [Text]) {
  tally = state.tally(name)
  expect tally.matches == verdicts.count(verdict => verdict != "")
  expect tally.recipients == verdicts.count(verdict => verdict == "recipient")
  expect tally.opted_out == verdicts.count(verdict => verdict == "opted_out")
  expect tally.held_out == verdicts.count(verdict => verdict == "held_out")
  for rival in Who.all {
    lost = verdicts.count(verdict => verdict == "lost to {rival.name}")
    expect tally.lost.get(Name(rival.name)) == if lost == 0 { none } else { some(lost) }
  }

  for (group, word) in [
    ("recipients", "rec"),
    ("opted_out", "opt"),
    ("held_out", "held"),
    ("lost", "lost"),
  ] {
    var expected = ""
    for id, verdict in verdicts {
      if verdict.starts_with(word) { expected.add("match {name} {id} {verdict}\n") }
    }

    expect send(edit state, "list {name} {group}") == expected + "ok {state.revision}\n"
  }
}

fn expect_agreement(limit: Limit, steps: [Step]) {
  var state = State.new(), model = Model { limit }
  state.set_terms(Terms { customers: list_size, limit })
  for step in steps {
    was_accepted = send(edit state, request_for(state, step)) is not none
    expect was_accepted == model.apply(step)

    plans = model.in_order()
    expect state.lineup().campaigns.map(each => each.name) == plans.map(plan => plan.name)
    var messages = List.filled(list_size, 0)
    for plan in plans {
      verdicts = model.verdicts(plan)
      expect_campaign_agrees(edit state, plan.name, verdicts)
      for id, verdict in verdicts {
        if verdict == "recipient" { messages[id] += plan.setup.when.messages }
      }
    }

    expect messages.all(count => count <= limit)
  }
}

test "the board agrees with the model after any steps" (limit: Level, steps: List<Step>) {
  expect_agreement(limit + 1, steps)
}

// Generated lists are mostly short, so these runs make sure that the board fills up.
test "the board agrees with the model through a busy week" {
  var rng = random.new(each(0..12))
  steps = List.filled_by(40, _ => random_step(edit rng))
  expect_agreement(Limit(1 + rng.below(3)), steps)
}

fn random_step(edit rng: random.Rng) -> Step {
  who = Who.all[rng.below(Who.all.size)]
  match rng.below(10) {
    0 => :finalize(who)
    1 => :delete(who)
    2 => :opt_out(Member(rng.below(list_size)))
    else => :put(who, Setup {
      target: Target.all[rng.below(Target.all.size)],
      when: When.all[rng.below(When.all.size)],
      priority: Level(rng.below(3)),
      holds_out_half: rng.chance(0.2),
    })
  }
}
