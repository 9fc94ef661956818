# Notes

## Open questions about the spec
None.

## Rules that must always hold
They're worded from a shop's side. README.md explains their terms, and says what checks each.

1. My shop passes only when it has answered every required transition correctly in its current
   attempt. No right answer carries over from an earlier attempt, and one wrong answer on a required
   transition fails the attempt, so guessing again doesn't help.
2. My shop passes only if, in its current attempt, every scenario and retest was sent to it as listed,
   and is `correct` or `excused`.
3. My shop never passes if a required notice that it should ignore always spoils a required move out of
   that state, even with other ignored notices between the two. Nor does it pass if it always gets a
   required immediate repeat of a required move wrong.
   - Harm that shows only when the move comes straight after the ignored notice may pass.
   - An attempt that was started before a pass had to cover pairs is judged by its transitions alone.
4. Neither an optional transition nor a sequence lets my shop pass by hiding harm that the required
   transitions would show. Right or excused answers in a scenario or retest never take the place of
   anything that the attempt would otherwise have to test. My shop never passes if an optional notice
   that it gets right, in any order, always spoils a move on the only required way from there to an end.
   - A follow-up is given up once orders that cover new ground have failed twice on the optional
     transition, or on some transition of every way to it.
   - An attempt from an older release needn't have follow-ups, and keeps the ground that it had counted.
5. Starting again never gets rid of a failure on a required transition. For each wrong state that my shop
   reported there, the shortest order is retested, and is never dropped for one with a different state.
   While my shop answers those events as it did then, it can't pass.
   - A pass clears every retest, even one that it excused.
   - An attempt that was started before there were retests has none, and still clears them if it passes.
   - For an attempt that was started before wrong states were kept, the retests are the failures that it
     reports, and only those wrong states that it has been given since.
6. Every attempt comes to an end, and a shop that gets every required transition right passes.
7. A failure that a reviewer sees, however much it was shortened, is a sequence that my shop was really
   sent and really got wrong. No wrong answer is lost: its transition keeps that failure, or one as short.
8. A failure isn't called fully shortened while one of its replays is still to be tried.
   - A replay that's cut short counts as tried, so a chance slip can leave a needless event in it.
9. If I fetch again before I answer, I get the same notice.
10. My answer counts once, and only for the notice that I meant it for. It's judged by what staff wrote,
    on the event that my shop was shown and the state that it sent.
11. No other shop sees my attempts, and nobody else answers for me.
12. Only staff or an admin publish a flow or add a scenario, and a refused request changes nothing. A
    flow never changes under my attempt, which has the scenarios that the flow had as it started.
13. A scenario that got 201 is never lost, and a flow never has more than 100, or two with one name.
14. No developer starts an attempt unless staff have admitted them, and only staff or an admin can
    change that.
    - A start that's repeated with its `Idempotency-Key` gets its first reply even after admission is
      withdrawn, and starts nothing.

## Other rules
Flows
- A flow has at most 50 states and 50 events. A name has 1 to 64 bytes, and its case matters.
- A flow is refused if a state can't be reached, if nothing is required, or if a line is required
  but can only be reached through an optional one.
- To change a flow, other than by adding a scenario, staff publish a new one. Passes at the old one
  don't count for it.

Answers
- Nobody vouches for an answer: the service can't tell whether it came from the shop's real software.
- A reported state that the flow doesn't have is a wrong answer. One that's empty or over 64 bytes
  gets 400, and the notice goes on waiting.
- An answer to a replay counts like any other, unless the attempt has scenarios or retests. There a
  right one shows in the coverage, but its ground is sent again, as theirs is.

The choice of orders
- Retests go shortest first, with ties in the order of the flow's `events`, and then scenarios as listed.
- A wrong state's retest is the attempt's shortest order that got that answer, or the earliest of those
  that tie, even if it was never the reported failure.
- Replays remove the longest runs first, and end on the transition that failed.
- Required transitions are tested first, in orders that take no optional one.
- Only an optional transition that ends in a state with a required move is followed up. The order goes to
  the nearest state that has none, or makes just one move if there's no such state. Ignored notices may come
  between. If a wrong optional answer ends that order, another tries again.
- Orders that cover new ground avoid a failed transition until there's no other way on. If it then
  fails again, what lies beyond it stays untested. If it first failed in a scenario or retest, such
  orders have to fail on it twice. A pair isn't tested once its second transition has failed.
- Orders that cover new ground take no notice of a wrong optional answer in a scenario, a retest or any
  replay. They still test that transition, go through it, and have to fail on it twice.
- An attempt follows nothing more up once a required transition has failed, so harm that only a
  follow-up would show waits for a later attempt.

Members and their data
- Names may look alike, so staff admit a shop by the id that it gives them.
- Staff may set any member's admission, even one of their own rank or above.
- A shop has at most 10,000 attempts at one flow. The next gets 409 `too_many_attempts`.
- Paging through a running attempt's failures can miss one that's shortened meanwhile.
- Nothing expires, apart from sessions and idempotency keys, and nothing can be deleted.
