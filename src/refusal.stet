// Why a request was refused. The client is sent the code and the explanation, and some reasons
// share a code. README.md lists the codes for users, along with talk.stet's for a save or a
// connection that fails.
pub table Refusal | code: Literal     | explanation: Literal {
  login_first     | "login_first"     | "the first line has to be: login TOKEN"
  bad_token       | "bad_token"       | "no marketer has that token"
  throttled       | "throttled"       | "there have been too many wrong tokens, so try again later"
  unknown_command | "unknown_command" | "that isn't a command"
  bad_arguments   | "bad_arguments"   | "that command takes other arguments"
  no_customer     | "no_customer"     | "no customer has that number"
  bad_condition   | "bad_condition"   | "write everyone, or conditions on age, orders, spend, idle, region, tier or interest"
  bad_range       | "bad_range"       | "write a range as 30, 30..45, 30.. or ..45"
  bad_choice      | "bad_choice"      | "that isn't a region, tier or interest that customers have"
  repeated        | "repeated"        | "the same thing was given twice"
  bad_name        | "bad_name"        | "a name is 1 to 40 of a-z, 0-9, - and _"
  bad_days        | "bad_days"        | "write days as tue or mon,thu, with no backup day repeated or among the sending days"
  bad_move_days   | "bad_days"        | "move one day, such as tue, that the campaign has in days or backup, to one that it hasn't"
  bad_lock_day    | "bad_days"        | "lock one day, such as tue, that the campaign has in days or backup"
  bad_priority    | "bad_priority"    | "a priority is a whole number, from 0 up"
  bad_holdout     | "bad_holdout"     | "a holdout is a percentage from 1 to 99"
  too_many_days   | "too_many_days"   | "that's more sending days than the weekly limit"
  name_taken      | "name_taken"      | "a campaign already has that name"
  board_full      | "board_full"      | "the week has no room for another campaign"
  no_campaign     | "no_campaign"     | "no campaign has that name"
  not_yours       | "not_yours"       | "only its owner may change a campaign"
  finalized       | "finalized"       | "a finalized campaign can't change, except that move can put it on another day"
  move_of_draft   | "not_final"       | "only a finalized campaign can be moved, so use edit to change a draft's days"
  lock_of_draft   | "not_final"       | "only a finalized campaign's days can be locked, so finalize it first"
  locked          | "locked"          | "that day is locked for the mailer, so it can't be moved"
  day_full        | "day_full"        | "finalized campaigns already reach the daily limit on that day for someone who'd be moved"
  stale           | "stale"           | "the campaign has changed since that revision, or the board hasn't reached it"
  bad_group       | "bad_group"       | "the lists are recipients, opted_out, held_out, lost and mon to sun"
  not_locked      | "not_locked"      | "a day has no list until the campaign is finalized and its owner sends: lock NAME DAY"
  interrupted     | "interrupted"     | "the server is stopping, so try again later"
}

pub fn Refusal.reply(self) -> Text { "error {@code} {@explanation}\n" }
