# Campaign Audience Board
A retailer's marketers plan the week's emails against one list of customers, and each customer may only get a few. So one marketer's campaign can take recipients from another's. This TCP server shares the customers out under weekly and daily limits, and shows the marketers, live, how many they have lost to each rival. Once a campaign is settled, it gives the mailer (whoever sends the mail) a list for each day. The customers are made up, and the server itself sends no mail.

## A first campaign
Build the server and start it, with two marketers, 1,000 customers and a limit of one message a week. It saves the board in the folder data, and this example needs that folder to be new.

    stet build
    export TOKENS=ann:ann-secret-0123456789,bo:bo-secret-0123456789
    tmp/main --listen 127.0.0.1:7000 --customers 1000 --limit 1

In a second terminal, connect as Ann with `nc 127.0.0.1 7000`, or any other client that sends lines. Type what follows each `>`. She signs in, drafts a campaign and watches the board:

    > login ann-secret-0123456789
    ok ann
    > create spring days=tue age=25..45
    ok 1
    > watch
    ok
    update 1
    campaign spring ann draft days=tue priority=50 holdout=10 age=25..45
    tally spring matches=301 recipients=261 opted_out=11 held_out=29 lost=0
    order spring
    end

Of the 301 customers who match, 11 have opted out, and 29 are held out as a comparison group. In a third terminal, connect as Bo, and create a rival with a higher priority:

    > login bo-secret-0123456789
    ok bo
    > create vip days=thu priority=80 tier=silver,gold
    ok 2

Ann is shown at once that it has taken 72 of her recipients:

    update 2
    change 2 bo create vip days=thu priority=80 tier=silver,gold
    campaign vip bo draft days=thu priority=80 holdout=10 tier=silver,gold
    tally vip matches=291 recipients=250 opted_out=10 held_out=31 lost=0
    tally spring matches=301 recipients=189 opted_out=11 held_out=29 lost=72
    lost spring to vip 72
    shift spring -72
    order vip spring
    end

She finalizes her campaign, so that no rival can take the other 189. To do so she names the revision of the board whose numbers she accepts, which is now 2. Then she locks Tuesday, which hands that day to the mailer:

    > unwatch
    ok
    > finalize spring 2
    ok 3
    > lock spring tue
    ok 4

The mailer, or anyone else who has signed in, can now read Tuesday's list. Most of its 189 customers are left out here:

    > list spring tue
    match spring 4 recipient
    match spring 8 recipient
    ...
    match spring 998 recipient
    ok 4

## Who gets a customer
Finalized campaigns pick first, in the order in which they were finalized. Drafts follow, highest priority first. A tie goes to the earlier first sending day, and then to the older campaign. A customer who matches a draft goes under the first of these that applies:
1. **opted_out.** They have opted out.
2. **held_out.** They're in the campaign's comparison group. To measure the effect, compare it with the recipients and the lost together, since rivals would have taken some of the group too.
3. **lost.** Their week has no room left for a message on each of the campaign's days. They're listed under the rival whose messages first left too little room.
4. **lost, by a clash.** Fewer of its own and backup days are open than it has `days`. A day is open until the earlier picks reach the daily limit on it, backup messages included. They're listed under the rival whose messages first left too few open.
5. **recipients.** They get a message on each of its own days that's open, and on its first open backup days in place of the others.

Finalizing fixes those four lists as they stand, with each recipient's days and which losses were clashes. After that, only an opt-out moves anyone between the lists, and only its owner's `move` changes a recipient's days.

## The protocol
A request is one line, of up to 1,024 bytes. A reply's last line begins with `ok`, or is `error CODE explanation`. REV is the board's revision, which goes up by one with each change.

| Request | Does | Reply |
|-|-|-|
| `login TOKEN` | Signs in, and has to come first | `ok NAME` |
| `create NAME CHOICES` | Adds a draft, which needs an audience. A week has room for 100 campaigns | `ok REV` |
| `edit NAME CHOICES` | Changes just what's given. Conditions replace the whole audience | `ok REV` |
| `delete NAME` | Removes a draft | `ok REV` |
| `finalize NAME REV` | Finalizes a draft for good, if it's still as you saw it at that revision | `ok REV` |
| `move NAME FROM TO` | Puts all of a finalized campaign's messages for the day FROM on the day TO | `ok REV` |
| `lock NAME DAY` | Locks one of a finalized campaign's days for good, so that the mailer can list it | `ok REV` |
| `optout ID` | Opts a customer out for good. They're numbered from 0 to 999,999, and needn't be on this week's list | `ok REV` |
| `board` | Shows every campaign, in the order of their picks | `week`, `campaign`, `tally`, `lost` and `sends` lines, and `ok REV` |
| `list NAME GROUP [FROM]` | Lists up to 1,000 of its `recipients`, `opted_out`, `held_out` or `lost` | `match` lines, and `ok REV` or `ok REV next FROM` |
| `list NAME DAY [FROM]` | Lists up to 1,000 of those whom it mails on a locked day, for the mailer | The same |
| `customer ID` | Shows a customer, and what each campaign does about them | `customer` and `match` lines, and `ok REV` |
| `count CONDITIONS` | Sizes up an audience | `ok MATCHES` |
| `watch`, `unwatch` | Starts or stops updates | `ok` |

A change is confirmed once it's on disk, and one that alters nothing gets `ok REV unchanged`. After `error not_saved` nothing has changed. After `error unconfirmed`, or no reply, look at the board. A change that got no reply may still land seconds after you've looked.

### Choices and conditions
CHOICES are settings and conditions, in any order. The settings are written as in `days=tue,fri backup=sat,wed priority=80 holdout=5`. By default a campaign is sent on Monday, has no backup days, has priority 50, and holds out 10 percent of its audience as its comparison group.

CONDITIONS are `everyone`, or any of these, which a customer has to meet all of:
- `age`, `orders` and `spend` (in the last year, in dollars) and `idle` (days since the last order) take a range that includes its ends: `age=30`, `age=30..45`, `spend=500..` or `idle=..90`.
- `region` (north, south, east, west, central), `tier` (basic, silver, gold) and `interest` (apparel, shoes, home, beauty, outdoor, toys) take alternatives: `region=north,west`.

Backup days are used for a customer whose sending day is full. They're in order of preference, and add no messages. `backup=none` clears them. One that's repeated, or is also among the campaign's `days`, gets `error bad_days`. With `--customers 1000 --daily 1` and a rival on Tuesday, `board` and `customer 9` show the clashes that other days could win back:

    tally news matches=1000 recipients=643 opted_out=40 held_out=86 lost=231
    lost news to vip 231 clash=231
    match news 9 lost to vip clash

After `edit news backup=fri,wed`, they show the messages on each day, and the recipient's days. Only a campaign with backup days has those:

    tally news matches=1000 recipients=874 opted_out=40 held_out=86 lost=0
    sends news tue=643 wed=0 fri=231
    match news 9 recipient on fri

### Finalizing
`finalize` gets `error stale` if REV is later than the board's revision, or if a change after REV created the campaign, changed its settings, or changed its number of recipients or of messages on any day, other than by an opt-out. That holds even if a later change put things back, and nothing else makes it stale. `no_campaign`, `not_yours` and `finalized` come first.

### Moving
`move` may go to an earlier or a later day, any number of times. TO takes FROM's place in `days`, which stays in week order, or at the same position in `backup`. The campaign keeps its four lists, its listed losses and its place in the order of picks, and drafts are reassigned around it. Its refusals come in this order:
1. `no_campaign`, `not_yours`, and `not_final` for a draft, whose days you can `edit`.
2. `bad_days`, unless FROM is one of its own or backup days, even one with no messages, and TO is neither.
3. `locked`, if FROM is locked. Its other days can still move.
4. `day_full`, if finalized campaigns already reach the daily limit on TO for anyone whom it mails on FROM.

### Locking
`lock` hands a day to the mailer. Until then, `list NAME DAY` gets `error not_locked`, as it does for a draft or a day that the campaign doesn't have. Afterwards, that list only changes by opt-outs. The `campaign` line shows any locked days in week order, as in `days=tue backup=mon,wed locked=tue,wed priority=50`. Its refusals come in this order:
1. `no_campaign`, `not_yours`, and `not_final` for a draft.
2. `bad_days`, unless DAY is one of its own or backup days, even one with no messages.

### Updates
An update runs from `update REV` to `end`, and never comes in the middle of a reply. The first has every campaign, and later ones have only what differs. A `tally` line and any `lost` and `sends` lines under it replace all of that campaign's numbers, and `shift` is the change in its recipients. `change` says who did what, `deleted NAME` that a campaign has gone, and `order` who picks first.

### Error codes
| Code | What it means |
|-|-|
| `bad_arguments` | The command has too few or too many arguments, or REV isn't a whole number below 2^63. |
| `bad_name` | The name isn't 1 to 40 of a-z, 0-9, `-` and `_`. |
| `bad_condition` | The audience is missing, or a word is neither a setting nor a condition. |
| `bad_range` | A range can't be read, or ends before it begins. |
| `bad_choice` | There's no such region, tier or interest. |
| `bad_priority` | The priority isn't a whole number from 0 up, or is too large to hold. |
| `bad_holdout` | The holdout isn't a whole number from 1 to 99. |
| `bad_days` | A word isn't a day, a backup day is repeated or is a sending day, or `move` or `lock` can't use that day. |
| `bad_group` | `list` was given neither one of the four groups nor a day. |
| `repeated` | A setting or a condition was given twice. |
| `no_customer` | That isn't a number from 0 to 999,999, or `customer` was asked for one who's off this week's list. |
| `no_campaign` | No campaign has that name. |
| `name_taken` | A campaign already has that name. |
| `board_full` | The week already has 100 campaigns. |
| `too_many_days` | The campaign would have more sending days than the weekly limit, so it could reach nobody. |
| `not_yours` | Only its owner may edit, delete, finalize, move or lock a campaign. |
| `finalized` | A finalized campaign can't be edited, deleted or finalized again. |
| `not_final` | A draft can't be moved or locked. |
| `stale` | The draft has changed since REV, or the board hasn't reached REV. |
| `locked` | A locked day can't be moved. |
| `day_full` | The move would put someone over the daily limit. |
| `not_locked` | That day has no list until it's locked. |
| `not_saved` | The change couldn't be saved, and nothing has changed. |
| `unconfirmed` | The change may or may not have been saved. |
| `interrupted` | A read was cut short, as by a shutdown, so try again later. |

After one of these, the server also closes the connection:

| Code | What it means |
|-|-|
| `login_first` | The first line wasn't `login TOKEN`. |
| `bad_token` | No marketer has that token. |
| `throttled` | There have been too many wrong tokens, so try again later. |
| `unknown_command` | The line isn't a command. That includes a second `login`, and a line that isn't UTF-8. |
| `too_long` | The line has more than 1,024 bytes. |
| `busy` | The server has too many connections. |

## Running the server
TOKENS lists the marketers. Give each a random token of 16 bytes or more. The connection isn't encrypted, so use a tunnel to reach it from another machine. `--listen HOST:PORT` is required, and these flags are optional:

| Flag | Sets | At first |
|-|-|-|
| `--data DIR` | The folder that the board is saved in | data |
| `--limit N` | How many messages a customer may get in the week, up to 100 | 3 |
| `--daily N` | How many messages a customer may get on one day, up to 100, which never binds | 100 |
| `--customers N` | The size of the list, up to 1,000,000 | 100,000 |
| `--week N` | The week. A later one **clears every campaign**, and keeps the opt-outs | 1 |
| `--after N` | The saved week, which a later `--week` has to name | |

The limits, the list's size and the week are remembered. Once a week has campaigns, its limits and list can't change. New values are saved once the server has its port, and before it prints `listening` or answers anyone, so a start that fails before it listens changes nothing.

To go from week 1 to week 2, start with `--week 2 --after 1`. `--after` always needs a `--week` above it. If that week is the saved one already, it's an ordinary restart, so the same command can be run again. A start that breaks these rules exits with 2, and says why.

**Set `DATA_THERE=1` after the first start.** The server then refuses a folder that has no board. Without that, a start for week 1, or with no `--week`, on the wrong folder still looks like a first start, and has none of your opt-outs. A later week is refused there, with exit code 2, for as long as that board is blank: at revision 0, with the week, limits and list size that it has at first.

The server recounts the saved board as it starts, and exits with 4 if they disagree. That happens if a new release has other customers or rules, so finish the week with the old release, or start a later week.

A start also exits with 2 for any other bad setting, with 3 if the data folder is in use, with 4 if it's damaged, and with 1 for any other failure.

## What's proved, and what's only tested
Stet's prover shows that the rules under "Proved" hold for every input, with the exceptions under "Where the proofs stop". To check the proofs and run the tests:

    stet prove --thorough
    stet test --thorough --scripts

### Proved of every saved board
These hold after any sequence of commands and new weeks. A command that's added later has to keep them too (src/promises.stet).

**Customers**
- No customer gets more messages than the weekly limit, or more on one day than the daily limit, from drafts and finalized campaigns together.
- A customer who has opted out is never a recipient, even of a finalized campaign, and no change undoes an opt-out.
- A campaign never mails its own comparison group, and no edit draws the group again.

**Numbers and lists**
- Each customer in a campaign's audience is on just one of its four lists, and nobody else is.
- Each recipient is on as many of a campaign's day lists as it has `days`, counting those that aren't locked yet, and only on those of its own or backup days. Nobody else is on any.
- Every saved number equals a full recount, including the losses to each rival and the clashes among them. So a tally has the sizes of those four lists, which add up to its matches, and `sends` has those of the day lists.

**Finalized campaigns and the mailer**
- The board records each campaign's last change, which `finalize` goes by. Creating it counts as a change, as do new settings and a new number of recipients or of messages on a day. Opt-outs don't count.
- During its week a finalized campaign is never removed, and only changes by a whole move of one of its days. A customer only moves between its four lists by opting out, which also takes them off its day lists.
- Once `list` gives a day's list, it does so for the rest of the week, with the same customers, less those who have opted out.
- All the day lists that `list` gives in a week, at whatever times, together keep each customer within the weekly and daily limits.

### Proved of today's commands
These hold once a request has been parsed.

**Drafts**
- Campaigns pick in the order that "Who gets a customer" gives, ties included. A draft gets every matching customer who hasn't opted out, isn't held out, and has room in the week and enough open days. It keeps its own days that are open, and takes open backup days in its order of preference.
- When a draft loses a customer, the rival that's named does mail them. It's the one whose messages first left too little room in the week, or for a clash, too few open days. A finalized campaign keeps the rivals that it named as a draft.
- A draft's comparison group doesn't depend on its rivals. Of the customers who match and haven't opted out, only a new percentage changes who's held out: a higher one only adds to the group, and a lower one only removes.

**Finalizing**
- `finalize` fixes the campaign's settings and its four lists just as they stood, and no other command finalizes one. It changes nobody's messages, whether they're that campaign's or a rival's.
- A draft's owner can finalize it with any REV from its last change up to the board's revision. Any other REV is stale.

**Moving, locking and listing**
- `move` keeps the campaign's four lists, its listed losses, its other settings and its place in the order. Its messages on FROM are then all on TO, and its others are as they were. No other command changes a finalized campaign's days, and nor does a move of a rival.
- `move` is refused for just the reasons that "Moving" lists, in that order, and a refused move changes nothing.
- `lock` locks just the day that it names, and no other command locks or unlocks one. It changes no tally, and makes no draft stale. It's refused for just the reasons that "Locking" lists, in that order, and a refused lock changes nothing.
- `list` gives a day's list just when that day is locked. A page of `list` has just the group's or the day's customers from FROM to where the next page starts, each with the right reason.

**Owners, opt-outs and revisions**
- No command edits, deletes, finalizes or moves another marketer's campaign.
- `optout` is accepted for anyone who could be on a list, even if they're off this week's, and opts out just that customer.
- A command that changes anything raises the revision by one.

### Proved of a start
- It makes no change to the board before it has its port.
- It only clears a campaign, or changes the week, if `--after` names the saved week.
- It never takes a blank board to a later week.

### Where the proofs stop
- They cover the board's numbers and lists, but not the replies and updates that are written from them.
- They trust Stet's store to keep what it's given, and to discard a refused change.
- They start from an empty board, so they don't cover one that a release with other rules saved.
- They're about one folder. A wrong one that isn't blank, such as an old copy, is taken for the right one.
- An `optout`, `finalize`, `move` or `lock` that the rules accept can still fail to be saved, as in a shutdown, or when disk or memory runs short. A panic isn't ruled out either. Only `ok` means that it's done.
- The board doesn't know what has been sent. A customer can really get more than the limits allow if you mail from `list NAME recipients`, or send a day's list twice.
- A board that was saved before `lock` opens with no day locked, so lock any day that the mailer already has.

### Checked as the server runs
Every change is also checked, and is refused if it would break one of these:
- The finalized campaigns together are within the weekly limit.
- An opt-out is never removed.
- A week starts with no campaigns.
- During its week a finalized campaign only changes by one whole move, and its count only falls by opt-outs.

Before it serves a saved board, a start checks that the saved numbers equal a full recount, and that each finalized campaign's lists have just the customers who match it, with none of its comparison group among the recipients. It's proved that this never turns away a board that this release saved. That it notices a wrong one is only tested.

### Only tested
- **The board is compared with a plain model,** with two owners, several weeks and up to 100 campaigns. That tests which creates, edits and deletes are accepted, that they set what was asked, and that a campaign belongs to whoever created it. It also tests that the checks on every change never refuse a good one, the text of replies, and that a watcher's updates add up to the board.
- **Examples** test parsing, sign-in, that the flags set the limits, which starts are accepted, which customers match a condition, and the size of a comparison group. They also open boards that were saved before `lock`, before `move`, before the daily limit, and before `finalize` needed REV.
- **Simulations** test simultaneous changes, surviving crashes and disk faults, the exit code and saved data after a failed start, and that nobody is answered before a new week is saved.
- **test/load.py** runs the built server at its largest size, and sees that a long read holds up nobody else.

## Speed and memory
An edit reassigns only the customers who match the campaign's old or new audience. Other changes, opt-outs included, wait their turn behind it. Reads and updates carry on meanwhile, and a long read holds up nobody else.

With 100,000 customers and 20 campaigns, an edit that affects everyone took 0.05 s. The table is for the full size, which is 1,000,000 customers and 100 campaigns that all match everyone.

| | With a weekly limit alone | With `--limit 100 --daily 10` and six backup days each |
|-|-|-|
| An edit | 2.5 to 4.5 s | 4.7 s |
| Finalizing | up to 6 s | 6.7 s |
| A page of a list | up to 1.6 s | up to 2 s |
| Starting | up to 2.5 s | up to 3.5 s |
| Space, with every campaign finalized | 230 MB of memory | 240 MB of memory, and 600 MB of disk |

At that size, with every campaign finalized and given backup days, a move took up to 3.7 s, and a lock up to 0.02 s.

**At full size, allow `STET_MEMORY=512M`.** That environment variable limits the server's memory. With 280M, requests were seen to reset their connections.
