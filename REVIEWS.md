# Reviews

## 2027-01-08, of 50c7f02

One bug. Lines are given as from, event, to. Each count is of first attempts through the built server,
unless it says otherwise.

### Bug: an excused scenario lets a shop pass that always fails without it

**Input.** A flow starts in created. Its required lines are created settle paid, and paid refund
refunded. Its optional lines are paid dispute disputed, and disputed deny paid. A shop is right until a
deny has moved an order. After that it answers `paid` to the refund that should move the order, which is
required, and `disputed` to a deny that should, which is optional. Staff add the scenario settle,
dispute, deny, dispute, deny, or publish the flow with it.

**Right answer.** `failed`, on settle, dispute, deny, refund, as it is without the scenario. README.md
says that a sequence's right answers "spare the shop nothing", and are sent again. NOTES.md says so of
optional ones too, "since an order that tests one can show harm to a required one" (rules 11 and 18).
The shop got the scenario's first deny right. No owner would want one more scenario, or one more fault
in the shop, to turn a certain fail into a certain pass.

**What it did.**

| Scenario | The shop's faults | Of 100 attempts |
|-|-|-|
| none | both | 100 failed |
| added, or published with the flow | both | **100 passed** |
| published with the flow | the refund alone | 100 failed |

In the pass that I read, the scenario is `excused` with `at` 5, and all 11 required transitions are
`correct`. No order that covers new ground has a deny while disputed, so none has a refund after one.

**It also hides the ticket's double booking.** Take the ticket's refund flow, with the optional line
paid settle paid. Once an order has had a settle while paid, a shop answers `paid` to the finish_refund
that should move it, and `error` to another settle while paid. It failed 100 of 100 with no scenario,
and with settle, settle, start_refund. With settle, settle, settle it passed 100 of 100.

### For the owner to decide

README.md or NOTES.md names each of these gaps, so they aren't counted as bugs. Each can hurt a user.
The payment flow is the ticket's.

1. **One chance slip can erase a real failure's retest.** At the payment flow, a shop was caught on a
   second recall in 23 of 50 attempts. It also answered `timeout`, just once, in the next replay. That
   left settled, recall as the only failure and the only retest. With nothing mended, 12 of the 23 passed
   their next attempt. Rule 15 reads as if that can't happen. Should a replaced failure be retested too?
2. **A shop can shed a required failure by getting more wrong.** At the bug's flow with no scenario, a
   shop with the refund fault failed. It then also answered `paid` to every dispute of a paid order, and
   passed, which cleared the retest for good. An earlier ticket asks for this pass.
3. **An added scenario misses attempts that had started** (the open question in NOTES.md). Staff added
   "second recall" just after a start, before any answer. A shop with that fault passed 27 of 50, with no
   sequences. Attempts never expire, and no report says that the flow has a scenario that a pass lacks.
4. **A double booking that shows late can always pass.** At the payment flow, a shop whose repeated
   settled spoils a later refund_failed passed 100 of 100. So did one that breaks on a third settled in a
   row. Staff have to think of these as scenarios.
5. **One stray start takes away a pass.** The passed attempt became `superseded` at once.

### What else I tried, and found right

- About 6,000 attempts at random flows, by shops with faults, slips and abandoned attempts, and with
  scenarios added between them. Verdicts, coverage, failures and retests matched a separate model, and
  superseded attempts kept their sequences.
- Adding a scenario as each kind of caller and as demoted staff, with broken bodies and odd names, and
  with an `Idempotency-Key` repeated or reused. Of 300 racing adds, 99 got 201, and all outlasted a kill.
- Another shop's ids and page cursors, eight answers or starts at once, and a kill with a notice waiting.
  With its journal cut short, the server refuses to start and says why. README.md's example runs.
- A 50 by 50 flow with 1,225 moves and 100 scenarios. It passed in 95,798 notices, in 22 MB, and no answer
  took 70 ms. A shop that slipped on 2% of its answers at such a flow was still in its scenarios after
  110,000 notices, where I stopped it.
- The largest description is accepted with accented or emoji names sent as escapes. With control
  characters it's 4.9 MB and gets 413, which I doubt that anyone will meet.

## 2027-01-08, of 886b893, a second look

The code is the same as above, so that bug is still open. There's one more. Lines and counts are as above.

### Bug: an optional line hides a double booking, with no scenario at all

**Input.** A flow starts in created. Its required lines are created settle paid, and paid refund refunded.
It has the optional line paid settle paid. Once an order has had a settle while paid, a shop answers
`paid` to the refund that should move it, which is required. Staff also give the flow optional dispute
lines, as in the table. There are no scenarios or retests.

**Right answer.** `failed`, on settle, settle, refund, as it is without the dispute lines. Rule 11 in
NOTES.md says that an optional transition "never lets a shop pass by hiding harm that the required ones
would show". README.md lists that as tested "in flows with one required way through", and this is one.
A shop shouldn't pass because it skips an optional feature, where the same shop with that feature fails.

**What it did.**

| Further optional lines | At a dispute of a paid order, the shop | Of 100 attempts |
|-|-|-|
| none | | 100 failed |
| paid dispute disputed; disputed deny paid | is right | 100 failed |
| the same two | always answers `paid` | **100 passed** |
| paid dispute disputed | is right | **100 passed** |

In the passes that I read, every required transition is `correct`. The only order with a settle while paid
went straight on to a dispute, so no refund of a paid order came after it. With the repeated settle
required, the shop of the third row failed 100 of 100.

It also happens at the ticket's refund flow, with the optional lines paid settle paid, and refunding
start_refund refunding. The shop of case 6 failed 100 of 100. When it also answered `error` to every
start_refund of a refunding order, it passed 100 of 100.

README.md does say that a pass leaves out "a pair with an optional transition in it or before it". If the
owner means that to cover these, then rule 11 and README.md's line about its test promise too much. They'd
be true only of harm that a required notice does.

### For the owner to decide

README.md names each of these gaps or costs. They go on from the five above.

6. **Ordinary bugs at the payment flow pass every time.** Each of these shops passed 50 of 50:
   - It answers `pending` to a late pending, if the order was paid by way of pending. That's pending,
     settled, pending, the plainest late repeat, and it wasn't sent.
   - It drops a recall of an order that was paid by way of pending.
   - It answers `paid_late` to the first refund_failed of an order that was paid late.
   - It answers `error` when the same ignored notice comes twice in a row.

   README.md says that such a shop "may pass before it's ever caught", as each attempt is shuffled afresh.
   Shuffling caught none of these, so staff have to write them as scenarios.
7. **A double booking that shows only straight after the repeat mostly passes.** At the payment flow, a shop
   dropped a refund_started that came straight after a repeated settled. It passed 40 of 50. Rule 12 reads
   as if it couldn't.
8. **One chance slip can make an attempt twenty times as long.** At a chain of 50 states with 50 events, a
   correct shop took 5,048 notices. One that answered `timeout` just once, at the first order's 98th notice,
   took 103,338, though it had already failed. The report was those 98 events, `fully_shortened`.

### What else I tried, and found right

- Upgrades from data saved by the programs of 47e60ea, 93d06b7 and fd57bee, with about 1,800 attempts
  stopped at random points. Reports and waiting notices were unchanged, running attempts ended with the
  right verdict, and later retests matched a separate model, also where a scenario had been added.
- Null, mistyped, misspelled and repeated fields, names with NUL, quotes or combining accents, a flow of one
  state, publishing what `GET /flows/:id` gave, odd limits and cursors, and paging failures one at a time.
- Raising or lowering roles out of rank, joining with a role or a name like the admin's, and staff demoted
  halfway through sending a scenario. That slow request held nobody up, and got 403.
- A second server on the same data, also through a link, refuses to start. With the data folder replaced
  while in use, writes got 503, and none was saved.
- 50 by 50 flows with up to 2,500 moves, and shops with up to 2,350 failures and as many retests. No request
  of theirs took 70 ms. At such a flow the list of shops comes three to a page, and paging got all 20.

Two things that I don't count as bugs. A flow of 50 states, in which most events send an order back to the
start, took 165,368 notices, where README.md says that the largest takes about 100,000. And a shop that sent
an `Idempotency-Key` with every answer there got 429 `too_many` after 100,000, which is the server library's
limit for a day. It finished without keys. README.md doesn't mention that limit.
