// Why a request was refused. The client is sent its code and its explanation.
pub table Refusal  | explanation: Literal {
  login_first      | "the first line has to be: login TOKEN"
  bad_token        | "no marketer has that token"
  throttled        | "there have been too many wrong tokens, so try again later"
  unknown_command  | "that isn't a command"
  bad_arguments    | "that command takes other arguments"
  no_customer      | "no customer has that number"
  bad_condition    | "write everyone, or conditions on age, orders, spend, idle, region, tier or interest"
  bad_range        | "write a range as 30, 30..45, 30.. or ..45"
  bad_choice       | "that isn't a region, tier or interest that customers have"
  repeated         | "the same thing was given twice"
  bad_name         | "a name is 1 to 40 of a-z, 0-9, - and _"
  bad_days         | "write days as tue or mon,thu, with no backup day repeated or among the sending days"
  bad_move         | "move one day, such as tue, that the campaign has in days or backup, to one that it hasn't"
  bad_lock         | "lock one day, such as tue, that the campaign has in days or backup"
  bad_priority     | "a priority is a whole number, from 0 up"
  bad_holdout      | "a holdout is a percentage from 1 to 99"
  too_many_days    | "that's more sending days than the weekly limit"
  name_taken       | "a campaign already has that name"
  board_full       | "the week has no room for another campaign"
  week_over        | "a later week has been started already"
  week_in_progress | "the limits and the list can't change in a week that has campaigns"
  blank_board      | "a later week can't follow a blank board, which has no opt-outs, so check --data"
  week_not_named   | "a later week clears every campaign, so --after has to name the saved week"
  no_campaign      | "no campaign has that name"
  not_yours        | "only its owner may change a campaign"
  finalized        | "a finalized campaign can't change, except that move can put it on another day"
  not_final        | "only a finalized campaign can be moved, so use edit to change a draft's days"
  lock_of_draft    | "only a finalized campaign's days can be locked, so finalize it first"
  locked           | "that day is locked for the mailer, so it can't be moved"
  day_full         | "finalized campaigns already reach the daily limit on that day for someone who'd be moved"
  stale            | "the campaign has changed since that revision, or the board hasn't reached it"
  bad_group        | "the lists are recipients, opted_out, held_out, lost and mon to sun"
  not_locked       | "a day has no list until the campaign is finalized and its owner sends: lock NAME DAY"
  interrupted      | "the server is stopping, so try again later"
}

pub fn Refusal.reply(self) -> Text { "error {@code()} {@explanation}\n" }

// Some commands share a code, but need their own explanations.
fn Refusal.code(self) -> Str {
  match self {
    :bad_move | :bad_lock => Refusal.bad_days.name
    :lock_of_draft => Refusal.not_final.name
    else => @name
  }
}
