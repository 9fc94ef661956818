# Reviews

## 2027-01-08, of 50c7f02

One bug. Lines are given as from, event, to. Each count is of first attempts through the built server,
unless it says otherwise.

### Bug: an excused scenario lets a shop pass that always fails without it

**Input.** A flow starts in created. Its required lines are created settle paid, and paid refund
refunded. Its optional lines are paid dispute disputed, and disputed deny paid. A shop is right until a
deny has moved an order. After that it answers `paid` to the refund that should move the order, which is
required, and `disputed` to a deny that should, which is optional. Staff add the scenario settle,
dispute, deny, dispute, deny, or publish the flow with it.

**Right answer.** `failed`, on settle, dispute, deny, refund, as it is without the scenario. README.md
says that a sequence's right answers "spare the shop nothing", and are sent again. NOTES.md says so of
optional ones too, "since an order that tests one can show harm to a required one" (rules 11 and 18).
The shop got the scenario's first deny right. No owner would want one more scenario, or one more fault
in the shop, to turn a certain fail into a certain pass.

**What it did.**

| Scenario | The shop's faults | Of 100 attempts |
|-|-|-|
| none | both | 100 failed |
| added, or published with the flow | both | **100 passed** |
| published with the flow | the refund alone | 100 failed |

In the pass that I read, the scenario is `excused` with `at` 5, and all 11 required transitions are
`correct`. No order that covers new ground has a deny while disputed, so none has a refund after one.

**It also hides the ticket's double booking.** Take the ticket's refund flow, with the optional line
paid settle paid. Once an order has had a settle while paid, a shop answers `paid` to the finish_refund
that should move it, and `error` to another settle while paid. It failed 100 of 100 with no scenario,
and with settle, settle, start_refund. With settle, settle, settle it passed 100 of 100.

### For the owner to decide

README.md or NOTES.md names each of these gaps, so they aren't counted as bugs. Each can hurt a user.
The payment flow is the ticket's.

1. **One chance slip can erase a real failure's retest.** At the payment flow, a shop was caught on a
   second recall in 23 of 50 attempts. It also answered `timeout`, just once, in the next replay. That
   left settled, recall as the only failure and the only retest. With nothing mended, 12 of the 23 passed
   their next attempt. Rule 15 reads as if that can't happen. Should a replaced failure be retested too?
2. **A shop can shed a required failure by getting more wrong.** At the bug's flow with no scenario, a
   shop with the refund fault failed. It then also answered `paid` to every dispute of a paid order, and
   passed, which cleared the retest for good. An earlier ticket asks for this pass.
3. **An added scenario misses attempts that had started** (the open question in NOTES.md). Staff added
   "second recall" just after a start, before any answer. A shop with that fault passed 27 of 50, with no
   sequences. Attempts never expire, and no report says that the flow has a scenario that a pass lacks.
4. **A double booking that shows late can always pass.** At the payment flow, a shop whose repeated
   settled spoils a later refund_failed passed 100 of 100. So did one that breaks on a third settled in a
   row. Staff have to think of these as scenarios.
5. **One stray start takes away a pass.** The passed attempt became `superseded` at once.

### What else I tried, and found right

- About 6,000 attempts at random flows, by shops with faults, slips and abandoned attempts, and with
  scenarios added between them. Verdicts, coverage, failures and retests matched a separate model, and
  superseded attempts kept their sequences.
- Adding a scenario as each kind of caller and as demoted staff, with broken bodies and odd names, and
  with an `Idempotency-Key` repeated or reused. Of 300 racing adds, 99 got 201, and all outlasted a kill.
- Another shop's ids and page cursors, eight answers or starts at once, and a kill with a notice waiting.
  With its journal cut short, the server refuses to start and says why. README.md's example runs.
- A 50 by 50 flow with 1,225 moves and 100 scenarios. It passed in 95,798 notices, in 22 MB, and no answer
  took 70 ms. A shop that slipped on 2% of its answers at such a flow was still in its scenarios after
  110,000 notices, where I stopped it.
- The largest description is accepted with accented or emoji names sent as escapes. With control
  characters it's 4.9 MB and gets 413, which I doubt that anyone will meet.
