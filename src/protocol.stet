// Parses a line into a request. README.md lists the commands.
import ./audience { Audience }
import ./choices { Choices }
import ./customers { CustomerId }
import ./days { Day }
import ./names { Name }
import ./outcome { Group }
import ./refusal { Refusal }

pub type Request = query(Query) | change(Change) | watch | unwatch

pub type Query =
  | board
  | customer(CustomerId)
  | count(Audience)
  | list(Name, Group, from: CustomerId)

pub type Change =
  | create(Name, Choices)
  | revise(Name, Choices)
  | delete(Name)
  | finalize(Name, seen: Int)
  | move(Name, from: Day, to: Day)
  | lock(Name, Day)
  | opt_out(CustomerId)

// Returns the token from a connection's first line.
pub fn parse_login(line: [u8]) -> Text {
  text = line.utf8() else fail Refusal.login_first
  ["login", token] = text.words().list() else fail Refusal.login_first
  token
}

pub fn parse(line: [u8]) -> Request {
  text = line.utf8() else fail Refusal.unknown_command
  words = text.words().list()
  match words {
    ["board"] => :query(:board)
    ["customer", id] => :query(:customer(parse_customer_id(id)))
    ["count", ..] => :query(:count(audience.parse(words[1..])))
    ["list", name, group] => :query(:list(parse_name(name), parse_group(group), 0))
    ["list", name, group, from] =>
      :query(:list(parse_name(name), parse_group(group), parse_customer_id(from)))
    ["create", name, _, ..] => :change(:create(parse_name(name), choices.parse(words[2..])))
    ["edit", name, _, ..] => :change(:revise(parse_name(name), choices.parse(words[2..])))
    ["delete", name] => :change(:delete(parse_name(name)))
    ["finalize", name, seen] => :change(:finalize(parse_name(name), parse_number(seen)))
    ["move", name, from, to] => :change(
      :move(parse_name(name), parse_day(from, :bad_move_days), parse_day(to, :bad_move_days))
    )
    ["lock", name, day] => :change(:lock(parse_name(name), parse_day(day, :bad_lock_day)))
    ["optout", id] => :change(:opt_out(parse_customer_id(id)))
    ["watch"] => :watch
    ["unwatch"] => :unwatch
    [word, ..] if is_command(word) => fail Refusal.bad_arguments
    else => fail Refusal.unknown_command
  }
}

fn is_command(word: Str) -> Bool {
  word is "board" | "customer" | "count" | "list" | "create" | "edit" | "delete" | "finalize"
    | "move" | "lock" | "optout" | "watch" | "unwatch"
}

fn parse_name(word: Str) -> Name { Name.of(word) else fail Refusal.bad_name }

fn parse_day(word: Str, otherwise: Refusal) -> Day { Day.from_name(word) else fail otherwise }

fn parse_group(word: Str) -> Group {
  match word {
    "recipients" => :recipients
    "opted_out" => :opted_out
    "held_out" => :held_out
    "lost" => :lost
    else => :mailed_on(Day.from_name(word) else fail Refusal.bad_group)
  }
}

fn parse_number(word: Str) -> Int { word.parse_digits(10) else fail Refusal.bad_arguments }

fn parse_customer_id(word: Str) -> CustomerId {
  number = word.parse_digits(10) else fail Refusal.no_customer
  CustomerId.of(number) else fail Refusal.no_customer
}
