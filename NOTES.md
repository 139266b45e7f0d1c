# Notes

## Rules that must always hold
1. No customer gets more messages in the week than the weekly limit, or on one day than the daily limit, from drafts and finalized campaigns together.
2. An opt-out is never refused for anyone who could be on a list, and is never forgotten. They're never a recipient afterwards, in any week, even of a finalized campaign.
3. A campaign's matches equal its recipients plus its listed exclusions, exactly.
4. Finalizing moves nobody's messages. Once I finalize my campaign, nobody's edit or move takes a recipient from it, and only my own `move` of it puts one of its messages on another day.
5. My comparison group never gets my mailing, and no edit moves a customer between the group and the recipients, unless I change its percentage.
6. My draft only loses a customer who has no room left for it, in the week or on its own and backup days, and the rival that's named really has that customer.
7. An edit that was confirmed is kept, and what I'm shown is the whole board at one moment.
8. My campaign is only finalized with the settings, the number of recipients and the number of messages on each day that it had at the revision I gave, less any recipients who have opted out since. Changes that left those alone never stop me.
9. A start that fails before it listens changes nothing that's saved.
10. Once my days are all locked, each recipient is on exactly as many of my day lists as I have `days`, nobody else is on any, and `sends` gives those lists' sizes.
11. A move keeps every one of my recipients, and changes none of my messages but those on FROM.
12. A move is made whole or not at all. One that's refused, for any reason, says why and changes nothing.
13. Only I can move my campaign, or lock one of its days.
14. A week's campaigns are only cleared by a start that names that week with `--after`.
15. Once anyone has been shown a page of a day list, that list only changes by opt-outs for the rest of the week.
16. All the day lists that the board hands out in a week, taken together, keep every customer within the weekly and daily limits.

## Other rules that a user would notice
- Only its owner may edit, delete or finalize a campaign. Any marketer may see everything, and record an opt-out.
- If an owner edits one setting from two connections, the later edit wins.
- A name is 1 to 40 of a-z, 0-9, `-` and `_`. A holdout is 1 to 99 percent, so every campaign has one.
- A backup day is checked against the `days` that the campaign would have after the change, including the default of mon. So one edit may swap a sending day with a backup day. That `bad_days` comes before `board_full` and `too_many_days`.
- A backup message takes its day like any other, so it may cost a campaign that picks later its own day.
- A campaign can't have more sending days than the weekly limit, since it could reach nobody.
- A customer gets all of a campaign's messages or none, so a later campaign with fewer days may fit where an earlier one didn't.
- A held-out customer uses none of their limit for that campaign, so a rival may mail them.
- The comparison group is drawn by week and campaign name, so deleting a campaign and creating it again gives the same group.
- A finalized campaign never gains recipients, and can't be reopened.
- A `move` or `lock` with a word that isn't a day gets `bad_days` before the campaign is looked up, as an `edit` does.
- The board doesn't know what day it is, so it lets an owner move messages to a day that has passed, or from one that was never locked.
- `finalize` goes by the numbers of recipients and of messages on each day, so a rival's edit that takes as many as it gives back on each day doesn't make it stale.
- A REV that isn't a whole number below 2^63 gets `bad_arguments`.
- In a board that was saved before `finalize` needed REV, every draft counts as last changed at that board's saved revision. After the first change to it, the release that saved it can no longer open it.
- Once a board has had a daily limit or a backup day, don't count on going back: a release from before those exits with 2 or 4, even after the backup day is cleared.
- A release from before `lock` exits with 2 on a board that has a locked day.
- A finalized campaign's losses name its rivals as they were then, even if one is later edited, moved or deleted, or its name is used again.
- A campaign picks earlier once it's finalized, so another draft's losses may be listed under a different rival, and its clashes may become losses to the weekly limit.
- An opt-out for someone who's off this week's list is a change like any other, but it moves no tally, and `customer` still gives `no_customer` for them.
- About 4% of the made-up customers have opted out from the start.
- Each page of a list is from the revision that it names, so a draft's list is only whole if those agree.
- When a campaign's backup days are cleared, watchers get its `tally` and `lost` lines again, which tells them that its `sends` line has gone.
- A watcher who falls behind gets one update for all that they missed, which names at most the latest 100 changes.
- A failed sign-in, a line that's too long or a word that isn't a command closes the connection. A blank line after sign-in is ignored, and a marketer who has signed in may stay silent for any time between lines. Half a line closes the connection after 30 s, with no reply.
- A read that a shutdown cuts short gets `error interrupted`.
- A past week's lists aren't kept, so copy out the recipients and the comparison group before giving a later `--week`.
- A start on a new folder creates a blank board there, even if it's then refused a later week. Remove that folder, or `DATA_THERE=1` will accept it.
- Starting a new week leaves the revision as it was, so a client that reconnects has to compare the week too.
