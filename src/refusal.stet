// Why a request was refused. The client is sent the case's name and its explanation.
pub table Refusal | explanation: Str {
  login_first     | "the first line has to be: login TOKEN"
  bad_token       | "no marketer has that token"
  throttled       | "there have been too many wrong tokens, so try again later"
  unknown_command | "that isn't a command"
  bad_arguments   | "that command takes other arguments"
  no_customer     | "no customer has that number"
  bad_condition   | "write everyone, or conditions on age, orders, spend, idle, region, tier or interest"
  bad_range       | "write a range as 30, 30..45, 30.. or ..45"
  bad_choice      | "that isn't a region, tier or interest that customers have"
  repeated        | "the same thing was given twice"
}

pub fn Refusal.reply(self) -> Text { "error {@name} {@explanation}\n" }
