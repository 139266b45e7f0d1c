# Reviews

## 2027-01-08, after `move` was added (735be88)
**No bug was found.**

### For the owner to decide
Each of these was seen in the built server, and could hurt a marketer or a customer. The worst come first. README.md or NOTES.md already allows 1 to 8.
1. **A mailing that has gone out can be moved, and so sent twice.** With `--customers 3000 --limit 1`, finalize `news everyone days=tue`, and copy out `list news tue`. After `move news tue fri`, Friday's list has the same 2,615 customers. Should there be a way to mark a day as sent?
2. **A draft has day lists for the mailer, but can still lose those customers.** With `--customers 1000 --limit 1`, the draft `news everyone days=tue` lists 874. After Bo's `create sale everyone days=fri priority=90`, 796 of them are on sale's Friday list. If news was sent, they're over the limit. Should a day list say that it's a draft's?
3. **A mistyped `--week` erases the week for good.** `--week 20`, meant as 2, cleared a finalized campaign and its comparison group. `--week 2` then exits with 2. Should past weeks' lists be kept, or a jump be confirmed?
4. **A move between two pages cuts a day list short.** In 1, the first page ends `ok 2 next 1146`. After the move, `list news tue 1146` gives just `ok 3`, like a last page. A mailer that doesn't compare revisions sends to 1,000 on Tuesday, and to them again on Friday. Should `list` take a REV, and refuse a stale one?
5. **`day_full` can block a large move because of a tiny rival.** With `--customers 1000 --daily 1`, Bo's finalized `tiny days=fri age=18..19` has 2 recipients, and stops news's 874 from moving to Friday. The refusal names neither the rival nor the number. This is NOTES.md's open question.
6. **`finalize` can fix other people than those who were listed.** With `--customers 1000 --limit 1`, send `create news everyone`, and Bo's `create vip priority=90 age=30` and `edit vip age=31`. `finalize news 2` is accepted, though 9 of its 865 recipients differ from revision 2's. Should that be stale?
7. **An opt-out after a mailing hides which group the customer was in.** They show only as `opted_out`, so measuring the effect needs lists that were copied out at sending time. Should the board keep that?
8. **Nobody can remove the draft of a marketer who has left.** With Bo out of TOKENS, his draft stays on the board, and Ann's `delete sale` gets `not_yours`. The way round is a new token in his name. Is that enough?
9. **An opt-out can fail when memory is short.** With 1,000,000 customers, 98 finalized campaigns and `STET_MEMORY=280M`, the server started, but `optout`, `count`, `edit` and `move` each reset the connection with no reply. The log said why, and with 320M they worked. README.md gives the 240 MB that's used. Should it also say how much to allow?

### What was tried
- **The rules.** 132,800 random requests, over 664 weeks with various limits and restarts, were compared with a separate model. The replies, board, lists, `customer` and a watcher's updates agreed each time. That included 4,812 moves, 112 `day_full` refusals, REVs at each edge, and campaigns named `ok`, `end` and `error`.
- **Input.** Odd ranges, huge numbers, tabs, bad UTF-8, lines of 1,024 and 1,025 bytes, a line cut short, 3,000 requests sent at once, strangers, and bad flags and TOKENS.
- **Races.** Eight connections made 71,610 changes through 60 kills and shutdowns. No confirmed revision or opt-out was lost, and both limits held.
- **Size.** 1,000,000 customers and 100 campaigns, with 12 moves and 20 long reads at once, and a shutdown during moves. Also 200 moves of one campaign, and opting out all 1,000,000. Single requests took what README.md says. An opt-out waited 38 s behind the 12 moves. With 8 or more long reads at once on 4 cores, a short read sometimes waited, for up to 2.3 s.
- **Saved data.** The three older boards, a folder reached by a link, two servers on one folder, and each file removed, cut short, altered or replaced while in use.

These come from the server library, and aren't counted as bugs:
- A log that's cut short after a kill opens at an earlier revision, with a warning. After a clean stop it's refused.
- If the data folder is renamed while in use, changes go on being saved in the renamed one. A copy that's put in its place doesn't get them, and nothing warns of that.
- A watcher who leaves updates backed up for 60 s without reading is disconnected.

## 2027-01-08, a second look at the same code (c672cc1)
**No bug was found.** The nine questions above are still open.

### For the owner to decide
Each of these was seen in the built server. The worst come first.
1. **A start on the wrong folder makes recipients of those who opted out.** With `--customers 1000`, send `optout 9` and stop. Start with `--customers 1000 --week 2` and a mistyped `--data`. After `create news everyone`, customer 9 is a recipient. The log warns that there was no data, but a new week's board is empty anyway, so marketers may not notice. The server library refuses such a start if `DATA_THERE=1` is set. Should README.md say to set it?
2. **A finalized campaign that's called off keeps its customers all week.** With `--customers 1000`, Ann's draft `news everyone days=tue` has 874 recipients. Bo finalizes `oops everyone days=mon,wed,fri priority=51 holdout=1`, which leaves her 12. Even Bo can't give them back, since his `delete oops` gets `error finalized`. That's as the tickets ask. Should an owner be able to cancel one?
3. **A change that got no reply can still land after you've looked.** README.md says to look at the board after no reply. With 1,000,000 customers and 100 campaigns, send `finalize` and hang up. On another connection, `board` showed a draft for over 3 s, and then a finalized campaign, which can't be undone. Should README.md warn of that?
4. **A rival's whole mailing can be another campaign's comparison group.** With `--customers 1000 --limit 1`, send `create news everyone`, and Bo's `create sale everyone priority=10`. Sale's 77 recipients are all among news's 86 held out. So news is really measured against sale, and its tally doesn't show that. NOTES.md allows it. Should the board say how many of a comparison group a rival mails?

### Two slips in NOTES.md
Neither loses saved data.
- It says that a release from before backup days exits with 2 on a board that has had one. After `create news everyone backup=fri` is finalized, that release (a1722af) exits with 4, the code for damaged data. Today's release still opens the board unchanged.
- It says that a marketer who has signed in may stay silent for any time. That's only so between lines. After `optout 9` with no newline, the connection closes in 30 s with no reply, and 9 isn't opted out.

### What was tried
- **Other releases.** Three older ones were built, and boards were passed forward and back between them and today's, after kills and clean stops. A failed start by today's left each able to open its own board.
- **Failing writes during races.** Eight connections made 34,860 changes while a limit on file size came and went, and 408 more got `not_saved`. Every `board` reply, two watchers' updates and the board after a kill all agreed with a replay of just the confirmed changes.
- **Comparison groups.** Thirty groups, over three weeks and 100,000 customers, showed no bias in size, in any attribute, or in their overlap with one another.
- **Conditions.** 300 random audiences were counted separately from the `customer` lines. Each `campaign` line's choices, sent back as an edit, gave `unchanged`.
- **Connections.** Fifteen minutes of silence, CRLF, batches followed by a half-close or a bad command, an update in the middle of a request, 15,000 watchers who came and went, and 300 silent strangers on a server with room for 80.
- **The widest board.** It had 100 names of 40 characters and a `board` reply of 4,970 lines. With 300 watchers, 200 opt-outs took 1 s.
- **The largest board.** Four kills while its log was being rewritten, a new week with little memory or failing writes, and a core that was shared with ten busy programs. With `STET_MEMORY=320M`, 20 `count everyone` requests during a finalize were all reset, so the 320M in question 9 above is too little for a team. With 512M they worked.
