# Notes

## Open questions about the spec
None.

## Rules that must always hold
1. My shop passes only when it has answered every required transition correctly in its current
   attempt. No right answer carries over from an earlier attempt, and guessing again doesn't help.
2. A failure that a reviewer sees, however much it was shortened, is a sequence that my shop was
   really sent and really got wrong.
3. If I fetch again before I answer, I get the same notice.
4. My answer counts once, and only for the notice that I meant it for.
5. Every attempt comes to an end, and a shop that gets every required transition right passes.
6. No other shop sees my attempts, and nobody else answers for me.
7. Only the provider's staff describe an order, and a description never changes under an attempt. An
   attempt has the scenarios that its flow had as it started.
8. My shop is judged by what staff wrote, on the event that it was shown and the state that it sent.
9. No wrong answer is lost: its transition keeps that failure, or one as short.
10. A failure isn't called fully shortened while one of its replays is still to be tried.
11. An optional transition never lets a shop pass by hiding harm that the required ones would show.
12. A shop never passes if a required notice that it should ignore always spoils the required move that
    follows, or if it always gets a required immediate repeat of a required move wrong.
13. No developer starts an attempt unless staff have admitted them, and only staff or an admin can
    change that.
14. My shop passes only if, in its current attempt, every scenario and retest was sent to it as listed,
    and is `correct` or `excused`.
15. Starting again never gets rid of a failure on a required transition. For each wrong state that my shop
    reported there, the shortest order is retested. While it answers those events as it did then, it
    can't pass.
16. Only staff or an admin add a scenario, and a refused request changes nothing.
17. A scenario that got 201 is never lost, and a flow never has more than 100, or two with one name.
18. Right or excused answers in a scenario or retest never take the place of anything that an attempt
    would otherwise have to test.
19. A shop never passes if an optional notice that it gets right always spoils a move on the only
    required way from there to an end, whatever its scenarios and retests.
20. A failure's retest is never dropped for one in which the shop reported a different state.

## Other rules
- A pair of a state and an event that staff don't list leaves the order as it is. It's required, unless
  it can only be reached through an optional line.
- One wrong answer on a required transition fails the attempt.
- A repeat is the same event under a new notice id.
- Nobody vouches for an answer: the service can't tell whether it came from the shop's real software.
- Names may look alike, so staff admit a shop by the id that it gives them.
- A replay that's cut short counts as tried, so a chance slip can leave a needless event in a failure
  that's `fully_shortened`.
- A flow has at most 50 states and 50 events. A name has 1 to 64 bytes, and its case matters.
- A flow is refused if a state can't be reached, if nothing is required, or if a line is required
  but can only be reached through an optional one.
- To change a flow, other than by adding a scenario, staff publish a new one. Passes at the old one
  don't count for it.
- A reported state that the flow doesn't have is a wrong answer. One that's empty or over 64 bytes
  gets 400, and the notice goes on waiting.
- Paging through a running attempt's failures can miss one that's shortened meanwhile.
- An answer to a replay counts like any other, unless the attempt has scenarios or retests. There a
  right one shows in the coverage, but its ground is sent again, as theirs is.
- A wrong answer on an optional transition is shortened and reported, but doesn't stop a pass.
- Orders that cover new ground avoid a failed transition until there's no other way on. If it then
  fails again, what lies beyond it stays untested. If it first failed in a scenario or retest, such
  orders have to fail on it twice. A pair isn't tested once its second transition has failed.
- Orders that cover new ground take no notice of a wrong optional answer in a scenario, a retest or any
  replay. They still test that transition, go through it, and have to fail on it twice.
- An optional transition is followed up if the shop got it right in any order, even a sequence or a
  replay. It's given up once orders that cover new ground have failed twice on it, or on some transition
  of every way to it. Rule 19 doesn't apply then, or to an attempt that was started before it.
- An attempt follows nothing more up once a required transition has failed, so harm that only a
  follow-up would show waits for a later attempt.
- Ground that a running attempt had counted before there was rule 18 isn't sent again.
- A sequence's failure is shortened before the next sequence is sent.
- An attempt that was started before rule 20 retests the failures that it reports, and only those other
  wrong states that it has been given since.
- A pass clears every retest, even one that it excused.
- An attempt that was started before there were retests has none, and clears the earlier failures if it
  passes. Rule 15 doesn't apply to it.
- An attempt that was started before a pass had to cover pairs is judged by its transitions alone,
  whether it had ended or was still running. Rule 12 doesn't apply to it.
- Staff may set any member's admission, even one of their own rank or above.
- A start that's repeated with its `Idempotency-Key` gets its first reply even after admission is
  withdrawn, and starts nothing.
- A shop has at most 10,000 attempts at one flow. The next gets 409 `too_many_attempts`.
- Nothing expires, apart from sessions and idempotency keys, and nothing can be deleted.
