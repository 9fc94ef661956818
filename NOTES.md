# Notes

## Open questions about the spec
- **Which transitions are required?** The spec doesn't say who decides. Here every pair of a state
  and an event is a transition, and a pair that staff don't list must leave the order as it is.
  Those pairs are the late, repeated and early notices, so they're required too, unless staff list
  them as optional.
- **Does a right answer make up for a wrong one?** Read loosely, the spec would let a shop guess
  until it's right. Here one wrong answer on a required transition fails the attempt.
- **Is a repeated notice the same event, or the same message?** Here it's the same event under a new
  id, so the staff's description alone says what's right. Spotting a repeat by its id isn't tested.
- **Who vouches for an answer?** Nobody. Developers can read the description, and the service can't
  tell whether an answer came from the shop's real software.

## Rules that must always hold
1. My shop passes only when it has answered every required transition correctly in its current
   attempt. Nothing carries over from an earlier attempt, and guessing again doesn't help.
2. A failure that a reviewer sees, however much it was shortened, is a sequence that my shop was
   really sent and really got wrong.
3. If I fetch again before I answer, I get the same notice.
4. My answer counts once, and only for the notice that I meant it for.
5. Every attempt comes to an end, and a shop that gets every required transition right passes.
6. No other shop sees my attempts, and nobody else answers for me.
7. Only the provider's staff describe an order, and a description never changes under an attempt.
