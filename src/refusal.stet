// Why a request was refused. The client is sent the case's name and its explanation.
pub table Refusal | explanation: Str {
  login_first     | "the first line has to be: login TOKEN"
  bad_token       | "no marketer has that token"
  throttled       | "there have been too many wrong tokens, so try again later"
  unknown_command | "that isn't a command"
  bad_arguments   | "that command takes other arguments"
  no_customer     | "no customer has that number"
}

pub fn Refusal.reply(self) -> Text { "error {@name} {@explanation}\n" }
