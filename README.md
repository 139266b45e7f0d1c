# Campaign Audience Board
A TCP server that shows email marketers, live, how their edits take recipients from one another's campaigns under shared weekly and daily limits on messages. The customers are made up, and no mail is sent.

    stet build
    TOKENS=ann:ann-secret-0123456789,bo:bo-secret-0123456789 tmp/main --listen 127.0.0.1:7000 --limit 2

TOKENS lists the marketers. Give each a random token of 16 bytes or more. The connection isn't encrypted, so use a tunnel to reach it from another machine.

| Flag | Sets | At first |
|-|-|-|
| `--data DIR` | The folder that the board is saved in | data |
| `--limit N` | How many messages a customer may get in the week, up to 100 | 3 |
| `--daily N` | How many messages a customer may get on one day, up to 100, which never binds | 100 |
| `--customers N` | The size of the list, up to 1,000,000 | 100,000 |
| `--week N` | The week. A later one **clears every campaign**, and keeps the opt-outs | 1 |
| `--after N` | The saved week, which a later `--week` has to name | |

The limits, the list's size and the week are remembered. Once a week has campaigns, its limits and list can't change. New values are saved once the server has its port, and before it prints `listening` or answers anyone, so a start that fails before it listens changes nothing.

To go from week 1 to week 2, start with `--week 2 --after 1`. `--after` always needs a `--week` above it. If that week is the saved one already, it's an ordinary restart, so the same command can be run again. A start that breaks these rules exits with 2, and says why.

**Set `DATA_THERE=1` after the first start.** The server then refuses a folder that has no board. Without that, a start for week 1, or with no `--week`, on the wrong folder still looks like a first start, and has none of your opt-outs. A later week is refused there, with exit code 2, for as long as that board is blank: at revision 0, with the week, limits and list size that it has at first.

The server recounts the saved board as it starts, and exits with 4 if they disagree. That happens if a new release has other customers or rules, so finish the week with the old release, or start a later week.

Connect with any client that sends lines, such as nc. Ann sends the lines marked `>`, and then Bo, on another connection, creates a rival:

    > login ann-secret-0123456789
    ok ann
    > create spring days=tue,fri age=25..45
    ok 1
    > watch
    ok
    update 1
    campaign spring ann draft days=tue,fri priority=50 holdout=10 age=25..45
    tally spring matches=31405 recipients=27195 opted_out=1199 held_out=3011 lost=0
    order spring
    end
    update 2
    change 2 bo create vip priority=80 days=thu tier=silver,gold
    campaign vip bo draft days=thu priority=80 holdout=10 tier=silver,gold
    tally vip matches=29090 recipients=25095 opted_out=1133 held_out=2862 lost=0
    tally spring matches=31405 recipients=20020 opted_out=1199 held_out=3011 lost=7175
    lost spring to vip 7175
    shift spring -7175
    order vip spring
    end

## Who gets a customer
Finalized campaigns pick first, in the order in which they were finalized. Drafts follow, highest priority first. A tie goes to the earlier first sending day, and then to the older campaign. A customer who matches a draft goes under the first of these that applies:
1. **opted_out.** They have opted out.
2. **held_out.** They're in the campaign's comparison group. To measure the effect, compare it with the recipients and the lost together, since rivals would have taken some of the group too.
3. **lost.** Their week has no room left for a message on each of the campaign's days. They're listed under the rival whose messages first left too little room.
4. **lost, by a clash.** Fewer of its own and backup days are open than it has `days`. A day is open until the earlier picks reach the daily limit on it, backup messages included. They're listed under the rival whose messages first left too few open.
5. **recipients.** They get a message on each of its own days that's open, and on its first open backup days in place of the others.

Finalizing fixes those four lists as they stand, with each recipient's days and which losses were clashes. After that, only an opt-out moves anyone between the lists, and only its owner's `move` changes a recipient's days.

## The protocol
A request is one line, of up to 1,024 bytes. A reply's last line begins with `ok`, or is `error CODE explanation` (src/refusal.stet has the requests' codes). REV is the board's revision, which goes up by one with each change.

| Request | Does | Reply |
|-|-|-|
| `login TOKEN` | Signs in, and has to come first | `ok NAME` |
| `create NAME CHOICES` | Adds a draft, which needs an audience. A week has room for 100 campaigns | `ok REV` |
| `edit NAME CHOICES` | Changes just what's given. Conditions replace the whole audience | `ok REV` |
| `delete NAME` | Removes a draft | `ok REV` |
| `finalize NAME REV` | Finalizes a draft for good, if it's still as you saw it at that revision | `ok REV` |
| `move NAME FROM TO` | Puts all of a finalized campaign's messages for the day FROM on the day TO | `ok REV` |
| `lock NAME DAY` | Locks one of a finalized campaign's days for good, so that the mailer can list it | `ok REV` |
| `optout ID` | Opts a customer out for good. They're numbered from 0 to 999,999, and needn't be on this week's list | `ok REV` |
| `board` | Shows every campaign, in the order of their picks | `week`, `campaign`, `tally`, `lost` and `sends` lines, and `ok REV` |
| `list NAME GROUP [FROM]` | Lists up to 1,000 of its `recipients`, `opted_out`, `held_out` or `lost` | `match` lines, and `ok REV` or `ok REV next FROM` |
| `list NAME DAY [FROM]` | Lists up to 1,000 of those whom it mails on a locked day, for the mailer | The same |
| `customer ID` | Shows a customer, and what each campaign does about them | `customer` and `match` lines, and `ok REV` |
| `count CONDITIONS` | Sizes up an audience | `ok MATCHES` |
| `watch`, `unwatch` | Starts or stops updates | `ok` |

A change is confirmed once it's on disk, and one that alters nothing gets `ok REV unchanged`. After `error not_saved` nothing has changed. After `error unconfirmed`, or no reply, look at the board. A change that got no reply may still land seconds after you've looked.

**`finalize` gets `error stale`** if REV is later than the board's revision, or if a change after REV created the campaign, changed its settings, or changed its number of recipients or of messages on any day, other than by an opt-out. That holds even if a later change put things back, and nothing else makes it stale. `no_campaign`, `not_yours` and `finalized` come first.

**`move`** may go to an earlier or a later day, any number of times. TO takes FROM's place in `days`, which stays in week order, or at the same position in `backup`. The campaign keeps its four lists, its listed losses and its place in the order of picks, and drafts are reassigned around it. Its refusals come in this order:
1. `no_campaign`, `not_yours`, and `not_final` for a draft, whose days you can `edit`.
2. `bad_days`, unless FROM is one of its own or backup days, even one with no messages, and TO is neither.
3. `locked`, if FROM is locked. Its other days can still move.
4. `day_full`, if finalized campaigns already reach the daily limit on TO for anyone whom it mails on FROM.

**`lock`** hands a day to the mailer. Until then, `list NAME DAY` gets `error not_locked`, as it does for a draft or a day that the campaign doesn't have. Afterwards, that list only changes by opt-outs. The `campaign` line shows any locked days in week order, as in `days=tue backup=mon,wed locked=tue,wed priority=50`. Its refusals come in this order:
1. `no_campaign`, `not_yours`, and `not_final` for a draft.
2. `bad_days`, unless DAY is one of its own or backup days, even one with no messages.

**Choices** are `days=tue,fri` (mon by default), `backup=sat,wed` (`none`), `priority=80` (50), `holdout=5` (10, in percent) and conditions, in any order. **Conditions** are `everyone`, or any of these, which a customer has to meet all of:
- `age`, `orders` and `spend` (in the last year, in dollars) and `idle` (days since the last order) take a range that includes its ends: `age=30`, `age=30..45`, `spend=500..` or `idle=..90`.
- `region` (north, south, east, west, central), `tier` (basic, silver, gold) and `interest` (apparel, shoes, home, beauty, outdoor, toys) take alternatives: `region=north,west`.

**Backup days** are in order of preference, and add no messages. One that's repeated, or is also among the campaign's `days`, gets `error bad_days`. With `--customers 1000 --daily 1` and a rival on Tuesday, `board` and `customer 9` show the clashes that other days could win back:

    tally news matches=1000 recipients=643 opted_out=40 held_out=86 lost=231
    lost news to vip 231 clash=231
    match news 9 lost to vip clash

After `edit news backup=fri,wed`, they show the messages on each day, and the recipient's days. Only a campaign with backup days has those:

    tally news matches=1000 recipients=874 opted_out=40 held_out=86 lost=0
    sends news tue=643 wed=0 fri=231
    match news 9 recipient on fri

**An update** runs from `update REV` to `end`, and never comes in the middle of a reply. The first has every campaign, and later ones have only what differs. A `tally` line and any `lost` and `sends` lines under it replace all of that campaign's numbers, and `shift` is the change in its recipients. `change` says who did what, `deleted NAME` that a campaign has gone, and `order` who picks first.

## What's proved
These hold of the saved board after any sequence of commands and new weeks. A command that's added later has to keep them too (src/promises.stet).
- No customer gets more messages than the weekly limit, or more on one day than the daily limit, from drafts and finalized campaigns together.
- A customer who has opted out is never a recipient, even of a finalized campaign, and no change undoes an opt-out.
- Each customer in a campaign's audience is on just one of its four lists, and nobody else is.
- Each recipient is on as many of a campaign's day lists as it has `days`, counting those that aren't locked yet, and only on those of its own or backup days. Nobody else is on any.
- Every saved number equals a full recount, including the losses to each rival and the clashes among them. So a tally has the sizes of those four lists, which add up to its matches, and `sends` has those of the day lists.
- During its week a finalized campaign is never removed, and only changes by a whole move of one of its days. A customer only moves between its four lists by opting out, which also takes them off its day lists.
- Once `list` gives a day's list, it does so for the rest of the week, with the same customers, less those who have opted out.
- All the day lists that `list` gives in a week, at whatever times, together keep each customer within the weekly and daily limits.
- A campaign never mails its own comparison group, and no edit draws the group again.
- The board records each campaign's last change, which `finalize` goes by. Creating it counts as a change, as do new settings and a new number of recipients or of messages on a day. Opt-outs don't count.

These hold of today's commands, once a request has been parsed:
- Campaigns pick in the order that "Who gets a customer" gives, ties included. A draft gets every matching customer who hasn't opted out, isn't held out, and has room in the week and enough open days. It keeps its own days that are open, and takes open backup days in its order of preference.
- When a draft loses a customer, the rival that's named does mail them. It's the one whose messages first left too little room in the week, or for a clash, too few open days. A finalized campaign keeps the rivals that it named as a draft.
- `optout` is accepted for anyone who could be on a list, even if they're off this week's, and opts out just that customer.
- `finalize` fixes the campaign's settings and its four lists just as they stood, and no other command finalizes one. It moves nobody's messages, whether they're that campaign's or a rival's.
- A draft's owner can finalize it with any REV from its last change up to the board's revision. Any other REV is stale.
- `move` keeps the campaign's four lists, its listed losses, its other settings and its place in the order. Its messages on FROM are then all on TO, and its others are as they were. No other command changes a finalized campaign's days, and nor does a move of a rival.
- `move` is refused for just the reasons that "The protocol" lists, in that order, and a refused move changes nothing.
- `lock` locks just the day that it names, and no other command locks or unlocks one. It changes no tally, and makes no draft stale. It's refused for just the reasons that "The protocol" lists, in that order, and a refused lock changes nothing.
- `list` gives a day's list just when that day is locked. A page of `list` has just the group's or the day's customers from FROM to where the next page starts, each with the right reason.
- No command edits, deletes, finalizes or moves another marketer's campaign.
- A command that changes anything raises the revision by one.
- A draft's comparison group doesn't depend on its rivals. Of the customers who match and haven't opted out, only a new percentage changes who's held out: a higher one only adds to the group, and a lower one only removes.

These hold of a start:
- It makes no change to the board before it has its port.
- It only clears a campaign, or changes the week, if `--after` names the saved week.
- It never takes a blank board to a later week.

**Where the proofs stop:**
- The board doesn't know what has been sent. A customer can really get more than the limits allow if you mail from `list NAME recipients`, or send a day's list twice.
- They're about one folder. A wrong one that isn't blank, such as an old copy, is taken for the right one.
- A board that was saved before `lock` opens with no day locked, so lock any day that the mailer already has.
- An `optout`, `finalize`, `move` or `lock` that the rules accept can still fail to be saved, as in a shutdown, or when disk or memory runs short. A panic isn't ruled out either. Only `ok` means that it's done.
- They cover the board's numbers and lists, but not the replies and updates that are written from them.
- They start from an empty board, so they don't cover one that a release with other rules saved.
- They trust Stet's store to keep what it's given, and to discard a refused change.

**Checked on every change.** A change is also refused if it would break one of these:
- The finalized campaigns together are within the weekly limit.
- An opt-out is never removed.
- A week starts with no campaigns.
- During its week a finalized campaign only changes by one whole move, and its count only falls by opt-outs.

**Checked at every start:** the saved numbers equal a full recount, and each finalized campaign's lists have just the customers who match it, with none of its comparison group among the recipients. It's proved that this never turns away a board that this release saved. That it notices a wrong one is only tested.

**Only tested:**
- Against a plain model, with two owners, several weeks and up to 100 campaigns: which creates, edits and deletes are accepted, that they set what was asked, that a campaign belongs to whoever created it, that the checks on every change never refuse a good one, the text of replies, and that a watcher's updates add up to the board.
- By examples: parsing, that the flags set the limits, which starts are accepted, which customers match a condition, the size of a comparison group, sign-in, and opening boards that were saved before `lock`, before `move`, before the daily limit, or before `finalize` needed REV.
- By simulation: simultaneous changes, surviving crashes and disk faults, the exit code and saved data after a failed start, and that nobody is answered before a new week is saved. test/load.py runs the built server at its largest size, and sees that a long read holds up nobody else.

## Speed
An edit reassigns only the customers who match the campaign's old or new audience. Other changes, opt-outs included, wait their turn behind it. Reads and updates carry on meanwhile, and a long read holds up nobody else.

With 100,000 customers and 20 campaigns, an edit that affects everyone took 0.05 s. With 1,000,000 and 100 campaigns that all match everyone, it took 2.5 to 4.5 s, finalizing took up to 6 s, a page of a list up to 1.6 s, and starting up to 2.5 s. The server used 230 MB with all of them finalized.

At that size with `--limit 100 --daily 10` and six backup days each, an edit took 4.7 s, finalizing 6.7 s, a page of a list up to 2 s, and starting up to 3.5 s. With all of them finalized, the server used 240 MB, and 600 MB of disk.

With 1,000,000 customers and 100 finalized campaigns that all match everyone and have backup days, a move took up to 3.7 s, and a lock up to 0.02 s.

At full size, allow `STET_MEMORY=512M`. With 280M, requests were seen to reset their connections.
