# Notes

## Rules that must always hold
1. **The limits.** No customer gets more messages in the week than the weekly limit, or on one day than the daily limit. That holds of drafts and finalized campaigns together, and of all the day lists that the board hands out in a week.
2. **Opting out.** An opt-out is never refused for anyone who could be on a list, and is never forgotten. That customer is never a recipient afterwards, in any week, even of a finalized campaign.
3. **The sums.** A campaign's matches equal its recipients plus its listed exclusions, exactly. Once its days are all locked, each recipient is on exactly as many of its day lists as it has `days`, nobody else is on any, and `sends` gives those lists' sizes.
4. **The comparison group.** It never gets its campaign's mailing, and no edit takes a customer between the group and the recipients, unless the owner changes its percentage.
5. **Drafts.** A draft only loses a customer who has no room left for it, in the week or on its own and backup days, and the rival that's named really has that customer.
6. **Finalizing.** A campaign is only finalized with the settings, the number of recipients and the number of messages on each day that it had at the revision its owner gave, less any recipients who have opted out since. Changes that left those alone never stop it. Finalizing changes nobody's messages, and afterwards nobody's edit or move takes a recipient from the campaign.
7. **Moving.** Only its owner's `move` of a finalized campaign puts one of its messages on another day. A move keeps every recipient, and changes none of that campaign's messages but those on FROM. It's made whole or not at all, and one that's refused, for any reason, says why and changes nothing.
8. **Locking.** Only its owner can lock one of a campaign's days. Once anyone has been shown a page of a day list, that list only changes by opt-outs for the rest of the week.
9. **Saving.** A change that was confirmed is kept, and what a marketer is shown is the whole board at one moment.
10. **Starting.** A start that fails before it listens changes nothing that's saved. A week's campaigns are only cleared by a start that names that week with `--after`.

## Other rules that a user would notice

### Campaigns
- Any marketer may see everything, and record an opt-out.
- A campaign belongs to its owner's name, so it stays theirs if they're taken out of TOKENS or given a new token.
- If an owner edits one setting from two connections, the later edit wins.
- A backup day is checked against the `days` that the campaign would have after the change, including the default of mon. So one edit may swap a sending day with a backup day.
- Once a `create` has been parsed, its refusals come in this order: `name_taken`, `bad_condition` for no audience, `bad_days`, `board_full` and `too_many_days`.

### Customers
- A customer gets all of a campaign's messages or none, so a later campaign with fewer days may fit where an earlier one didn't.
- A held-out customer uses none of their limit for that campaign, so a rival may mail them.
- The comparison group is drawn by week and campaign name, so deleting a campaign and creating it again gives the same group.
- An opt-out for someone who's off this week's list is a change like any other, but it alters no tally.
- About 4% of the made-up customers have opted out from the start.

### Finalized campaigns
- A finalized campaign's losses name its rivals as they were then, even if one is later edited, moved or deleted, or its name is used again.
- A campaign picks earlier once it's finalized, so another draft's losses may be listed under a different rival, and its clashes may become losses to the weekly limit.
- A request is parsed before its campaign is looked up, so a word that isn't a day gets `bad_days` even if there's no such campaign.
- The board doesn't know what day it is, so it lets an owner move messages to a day that has passed, or from one that was never locked.

### Connections
- A blank line after sign-in is ignored, and a marketer who has signed in may stay silent for any time between lines. Half a line closes the connection after 30 s, with no reply.
- Each page of a list is from the revision that it names, so a draft's list is only whole if those agree.
- When a campaign's backup days are cleared, watchers get its `tally` and `lost` lines again, which tells them that its `sends` line has gone.
- A watcher who falls behind gets one update for all that they missed, which names at most the latest 100 changes.

### Weeks and releases
- A past week's lists aren't kept, so copy out the recipients and the comparison group before giving a later `--week`.
- A new week doesn't raise the revision, so a client that reconnects has to compare the week too.
- A start on a new folder creates a blank board there, even if it's then refused a later week. Remove that folder, or `DATA_THERE=1` will accept it.
- In a board that was saved before `finalize` needed REV, every draft counts as last changed at that board's saved revision.
- An older release may not open a board that today's has changed. One from before `finalize` needed REV can't after any change. One from before the daily limit and backup days exits with 2 or 4 once the board has had either, even after the backup day is cleared. One from before `lock` exits with 2 if a day is locked.
