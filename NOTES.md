# Notes

## Open questions
- **Is there a daily limit too?** SPEC.md only gives a weekly one, so two campaigns may reach a customer on the same day. Days matter in two ways: each sending day is one message against the weekly limit, and the earlier day wins a tie in priority.
- **Is the comparison group chosen before or after rivals take their share?** Before, since that's what keeps it stable. So it has to be compared with the campaign's recipients and lost customers together, and not with the recipients alone.
- **May a finalized campaign gain recipients, or be reopened?** Neither, since its list may already have gone to whoever sends the mail.

## Rules that must always hold
1. No customer gets more messages in the week than the limit.
2. Nobody who has opted out is a recipient, even of a finalized campaign, and an opt-out is never forgotten.
3. A campaign's matches equal its recipients plus its listed exclusions, exactly.
4. Once I finalize my campaign, nobody's edit takes a recipient from it.
5. My comparison group never gets my mailing, and no edit moves a customer between the group and the recipients, unless I change its percentage.
6. I only lose a customer who has no room left for my campaign, and the rival that's named really has that customer.
7. An edit that was confirmed is kept, and what I'm shown is the whole board at one moment.
