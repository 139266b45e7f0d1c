// Parses a line into a request. README.md lists the commands.
import ./audience { Audience }
import ./customers { CustomerId }
import ./refusal { Refusal }

pub type Request = customer(CustomerId) | count(Audience) | opt_out(CustomerId)

// Returns the token from a connection's first line.
pub fn parse_login(line: [u8]) -> Text {
  text = line.utf8() else fail Refusal.login_first
  ["login", token] = text.words().list() else fail Refusal.login_first
  token
}

pub fn parse(line: [u8]) -> Request {
  text = line.utf8() else fail Refusal.unknown_command
  words = text.words().list()
  match words {
    ["customer", id] => :customer(parse_customer_id(id))
    ["count", ..] => :count(audience.parse(words[1..]))
    ["optout", id] => :opt_out(parse_customer_id(id))
    [word, ..] if is_command(word) => fail Refusal.bad_arguments
    else => fail Refusal.unknown_command
  }
}

fn is_command(word: Str) -> Bool { word is "customer" | "count" | "optout" }

fn parse_customer_id(word: Str) -> CustomerId {
  number = word.parse_digits(10) else fail Refusal.no_customer
  CustomerId.of(number) else fail Refusal.no_customer
}
