// Why a request was refused. The client is sent the case's name and its explanation.
pub table Refusal | explanation: Str {
  unknown_command | "that isn't a command"
  bad_arguments   | "that command takes other arguments"
  no_customer     | "no customer has that number"
}

pub fn Refusal.reply(self) -> Text { "error {@name} {@explanation}\n" }
