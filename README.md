# Payment Integration Proving Ground

An HTTP service that checks whether a shop copes with late, repeated and reordered payment notices.

The provider's staff publish a **flow**: an order's states, and the events that move it. A shop's
developer starts an **attempt**, fetches one pretend notice at a time, and reports the state that the
shop's order ends up in. The service steers toward untested transitions. After a wrong answer it
replays the sequence on new orders with events removed, and keeps the shortest that the shop really
got wrong. Each attempt also sends the **scenarios** that staff gave the flow, and **retests** of the
shop's earlier failures. A reviewer sees the verdict, the coverage, the failures and those sequences.

## Running it

    stet build
    ADMIN_NAME=root ADMIN_PASSWORD='a long password' tmp/main

It listens on `HOST` and `PORT` (127.0.0.1 and 8080), and keeps its data in the folder `DATA` (data).
In another shell, publish a flow as the admin:

```sh
api() { curl -s "127.0.0.1:8080$2" -H "Authorization: Bearer $1" ${3:+--json "$3"} ${4:+-X "$4"}; }
field() { grep -o "\"$1\":\"[^\"]*" | head -1 | cut -d'"' -f4; }

root=$(curl -s 127.0.0.1:8080/login --json '{"name":"root","password":"a long password"}' | field token)
flow=$(api $root /flows '{
  "name": "instant payment",
  "states": ["created", "paid", "refunded"],
  "events": ["settle", "refund"],
  "initial": "created",
  "transitions": [
    {"from": "created", "event": "settle", "to": "paid"},
    {"from": "paid", "event": "refund", "to": "refunded"}
  ],
  "scenarios": [{"name": "early refund", "events": ["refund", "settle", "refund"]}]
}' | field id)
```

Then join as a shop, have the admin admit it, and get the first notice wrong. It's the scenario's
refund, which comes before the payment. Starting again then brings that failure back as a retest.

```sh
joined=$(curl -s 127.0.0.1:8080/join --json '{"name":"teashop","password":"a long password"}')
shop=$(echo "$joined" | field token)
api $root /members/$(echo "$joined" | field id)/admission '{"admitted":true}' PUT
attempt=$(api $shop /flows/$flow/attempts '{}' | field id)
notice=$(api $shop /attempts/$attempt/notice | field id)
api $shop /attempts/$attempt/answers '{"notice":"'$notice'","state":"refunded"}'
# {"correct":false,"expected":"created","verdict":"running"}
api $root /attempts/$attempt/failures
api $root /attempts/$attempt/sequences
api $root /attempts/$(api $shop /flows/$flow/attempts '{}' | field id)/sequences
```

Staff can add a scenario later. Attempts that start from then on send it.

```sh
api $root /flows/$flow/scenarios '{"name":"paid twice","events":["settle","settle","refund"]}'
```

## How an attempt goes

- **Every pair of a state and an event is a transition.** One that the flow doesn't list has to leave
  the order as it is. All are required, except those listed with `"required": false` and those that
  can only be reached through one.
- **A notice has an `id`, an `order` and an `event`.** An order that the shop hasn't seen starts in the
  flow's initial state. Keep fetching and answering until `notice` is null.
- **Sequences come first,** each as one order with exactly its events, up to the first wrong answer.
  Retests go shortest first, with ties in the order of the flow's `events`, and then scenarios as listed.
  Replays may come between. A flow has up to 100 scenarios, with different names and 1 to 50 events.
- **An attempt has the scenarios that its flow had as it started.** Adding one changes no attempt that's
  running or has ended, and takes away no pass. An attempt's `newer_scenarios` counts those that its flow
  has gained since, so a reviewer can see that a pass lacks them. Scenarios can't be edited or removed.
- **A retest is a failure on a required transition** from any of the shop's attempts at the flow since
  its last pass, even an abandoned one. It's in every attempt until one passes. Each different wrong
  state that the shop reported on a transition has one: the attempt's shortest order that got that answer,
  or the earliest of those that tie, even if it was never the reported failure. **So a chance slip that
  reports the same state as a bug can still replace that bug's retest,** if it comes in a shorter order.
- **A sequence is `untested` until its order ends.** It's then `correct`, `wrong` if the wrong answer was
  on a required transition, or `excused` if that was optional. Its right and excused answers show in the
  coverage, but spare the shop nothing. The orders that follow cover new ground, as the next points say,
  and send those transitions and pairs again.
- **Untested notices that an order should ignore come before one that moves it.** It goes on to the
  nearest final state, if there is one, so that hidden harm such as a double booking can show. A wrong
  answer ends the order.
- **Required transitions are tested first,** in orders that take no optional one.
- **An optional transition that the shop gets right is followed up,** if it ends in a state with a
  required move. An order takes it, and goes on by required moves alone to the nearest state that has
  none, or makes just one if there's no such state. Ignored notices may come between. If a wrong optional
  answer ends that order, another tries again, until the shop has twice failed that transition or every
  way to it. **Where there are several required ways on, just one is tried.**
- **Replays remove a run of events, the longest first,** and end on the transition that failed. A
  failure is `fully_shortened` only once every such replay has been sent, up to its end or its first
  wrong answer, and none gave a shorter failure on that transition. Removing two separate runs at once,
  or sending a replay again that was cut short, might still give one.
- **The verdict** is `running` until the last notice is answered. It's then `passed` if every required
  transition and pair was answered, and never wrongly, and otherwise `failed`. Starting another attempt
  at the flow makes it `superseded`, even if it had passed.

## What a pass covers

A shop that passes was sent every scenario and retest in that attempt, and each is `correct` or
`excused`. An excused one stopped at an optional transition, so the rest of it wasn't sent.

A **move** is a transition that changes the order's state, and any other is **ignored**. A shop that
passes has also correctly answered every required transition, and these **pairs** of them, outside its
scenarios and retests. Each pair came in an order that had taken only required transitions:
- Each move out of a state after each ignored transition of that state. The order stays in the state
  between the two, but may get other notices to ignore.
- Each move followed at once by the same event again, whether that's ignored or another move.

A wrong answer in a pair counts against its own transition. A flow with ten states, ten events and 16
moves takes about 200 notices. One with 50 states and 50 events can take hundreds of thousands, and the
service sets no limit. Where most events send an order back to the start, a correct shop took about
165,000 with those lines required, and 246,000 with them optional. Shortening adds to that. At worst a
failure never comes back, and after 49 ignored notices that takes about 1,200 replays.

A pass leaves out the bugs below, unless a scenario or a retest has them. **Staff must write such
scenarios.** Each attempt shuffles some of its notices, but more attempts can't be relied on to catch
these. A shop that mishandles pending, settled, pending passed 50 attempts of 50.
- A bug that needs three or more particular notices, or a particular way into a state.
- Two ignored notices together, even the same one twice, and two moves by different events.
- Harm from an ignored notice that shows only if the move comes straight after it, or that another
  ignored notice undoes.
- Harm that spares the next move and shows later. An order goes on to a final state by just one way,
  and a sequence's order stops at its last event.
- A pair with an optional transition in it or before it, apart from that transition's follow-up. So harm
  from an optional notice can pass if it spares the one required way on that's tried, or if the notice
  leaves the order in a state with no required move.
- The same notice id sent twice, and bugs that need several orders at once or a delay.

An attempt that was started before pairs were required is judged by its transitions alone. One that was
started before there were sequences has none, but its failures are retested in later attempts. One that
had counted a sequence's ground, before that was sent again, keeps what it had counted. One that was
started before there were follow-ups needn't have them, or send again what it had excused.

## The API

Send the token from `/join` or `/login` as a bearer token. Anyone may join, as a `developer`, whose
account stands for one shop. A `reviewer` also reads every shop's attempts, `staff` also publish flows,
add scenarios, admit shops and give roles, and an `admin` can also demote staff.

A developer can read flows at once, but starts attempts only while staff have admitted the account.
Withdrawing that stops new attempts and nothing else. Reviewers and above need no admission, and a change
of role leaves the setting as it is. Data from before admission existed opens with nobody admitted.

| Route | What it does |
|-|-|
| `POST /join`, `POST /login` | Takes `name` and `password`, and returns the member's `id` and a `token` |
| `POST /logout` | Ends the session |
| `PUT /members/:id/role` | Staff give a lower-ranked member a `role`, up to their own |
| `PUT /members/:id/admission` | Staff set whether a member is `admitted`, and get that back with its `id` and `name` |
| `POST /flows` | Staff publish a flow, with any `scenarios` |
| `POST /flows/:id/scenarios` | Staff add a scenario after the flow's others, as `name` and `events`, and get it back with 201. The refusals, in order, are 403, 404, 400 with the `field`, and 409 `too_many_scenarios` if the flow has 100 |
| `GET /flows`, `GET /flows/:id` | Lists the flows, or shows one with all of its transitions and scenarios |
| `POST /flows/:id/attempts` | Starts the caller's next attempt. A developer who isn't admitted gets 403 `not_admitted` |
| `GET /attempts/:id/notice` | The waiting `notice`, and the `verdict` |
| `POST /attempts/:id/answers` | Takes the `notice`'s id and the order's `state`. Any notice but the waiting one gets 409 `not_waiting` |
| `GET /attempts/:id` | The verdict, and how many transitions are correct, wrong and untested. `sequences` counts their four results, and `newer_scenarios` the scenarios that its flow has gained since it started. The two lists of attempts show the same |
| `GET /attempts/:id/coverage` | The result for each transition |
| `GET /attempts/:id/failures` | The shortest failure on each transition, shortest first |
| `GET /attempts/:id/sequences` | Each sequence's `kind`, `events` and `result`, in the order of sending. A scenario has its `name`, and a retest the earliest `attempt` that has its failure. One that's wrong or excused has its `order`, the state `reported`, and `at`, the place of that answer from 1 |
| `GET /flows/:id/shops` | Each shop's current attempt |
| `GET /flows/:id/shops/:shop_id/attempts` | All of one shop's attempts, newest first |
| `GET /healthz` | Whether the server is ready |

A list has `items`. All but the coverage come in pages of at most `?limit=` (50, up to 200): pass
`next` as `?from=` until it's null. To retry a write and get its first reply again, send an
`Idempotency-Key` header. Keys last a day, and a member may have 100,000 at a time. After that, an answer
or any other write with a new key gets 429 `too_many`, so a shop can reach the limit in one attempt at a
large flow. An answer is safe to retry without a key, since a second one gets 409 `not_waiting`.

## What's proved, and what's tested

The proofs trust the library's store, sign-in, routing and JSON. They're about calls that return, so
they don't rule out a panic, which fails one request and saves nothing. Most are about the functions that
the routes call. That a route hands on the right caller and values, and refuses nothing more, is only
tested, except where a point below says otherwise.

A transition's **mark** is its result so far in an attempt: untested, correct or wrong.

**Proved**
- **A flow is what staff wrote** (description.stet). Only their lines move an order. A transition is
  required exactly when an order can be put through it without an optional line, and at least one is.
  The scenarios have the names and events that were given, in that order. The route saves that flow, and
  it changes only by gaining scenarios.
- **A scenario is added as written** (state.stet, description.stet). If its name and length are within
  the limits, it's added exactly when the caller is staff or an admin, and the flow exists, has its
  events, has fewer than 100 scenarios and has none of that name. It goes at the end, and nothing else
  changes. A refusal changes nothing. No flow is published with over 100, or with two of one name.
- **Adding one leaves attempts alone** (interference.stet). Each keeps its sequences and its verdict.
- **A right or excused answer in a sequence spares the shop nothing** (attempt.stet). Each transition and
  pair that had to be tested before that answer still has to be. The same goes for a wrong optional answer
  in a replay. A shop passes a new attempt only by getting each required transition and pair right in an
  order that isn't a sequence. That those orders go on to a final state, even through an excused
  transition, and that right answers in a sequence's replays spare nothing either, is only tested.
- **A pass is earned** (records.stet, attempt.stet). A fetch, an answer's reply or `GET /attempts/:id`
  says `passed` exactly when the attempt is the shop's latest at that flow, it has ended, every required
  transition is marked correct, and every pair that it needs is covered. A new attempt starts with
  everything untested. An answer marks only the transition that it was about, as correct only if it's
  right and no earlier answer there was wrong. A reply that's repeated for an `Idempotency-Key` has the
  verdict as it was the first time.
- **So is a fail** (attempt.stet). An attempt fails only if the shop got a required transition wrong. It
  gets to a pass or a fail only when every failure is fully shortened and every transition has been
  answered, apart from those behind one that the shop got wrong more than once.
- **No pair is left to luck** (pairs.stet, attempt.stet). A new attempt starts with no pair covered. It
  covers one only by a right answer to its second notice, in an order that has taken only required
  transitions. So a shop that always gets some pair wrong never passes a new attempt.
- **An optional transition is followed up** (attempt.stet, follow_ups.stet). Say that a shop gets one
  right, and it ends in a state with a required move. The shop then passes a new attempt only by getting
  a whole order right that isn't a sequence or a replay, takes that transition, and goes on by required
  moves to a state that has none. If they lead to no such state, one move is enough. The exception is a
  shop that has more than once got that transition wrong, or some transition of every way to it. That the
  state is the nearest is only tested.
- **A pass needs every sequence** (attempt.stet, records.stet). An attempt's sequences are its retests
  and then all the scenarios that its flow had as it started. Each in turn gets an order with just its
  events, and its result comes from the answer that ends that order. An attempt passes only if each is
  correct or excused. A wrong answer in a sequence is never itself the reason that transitions beyond it
  stay untested.
- **Starting again drops no reported failure on a required transition** (retests.stet, records.stet,
  attempt.stet). Unless the shop's last attempt at the flow passed, a new one retests those failures of
  that attempt, and all of its retests. It also retests the shortest failure for each other wrong state
  that the shop reported on such a transition. A shop can't pass while it gets a retest right up to its
  last event, and that one wrong. But a shop that isn't mended may still pass in two ways. A failure isn't
  retested if a shorter one has the same wrong state, even by a chance slip. And a retest is excused if
  the shop first gets an optional transition in it wrong. Finding the failures of attempts further back,
  if they were saved before there were retests, is only tested.
- **What's shown and sent is what's judged** (records.stet, attempt_routes.stet). A notice has the
  event that its answer is judged on, and the route judges the state that the request gave. An answer is
  taken exactly when it's the shop's own and names the waiting notice. A second answer to that notice,
  straight after it, is refused.
- **A failure really happened** (state.stet, reports.stet). It has exactly the events that its order
  had been sent, and the wrong state that the shop reported, and so does a report made from it. Every
  wrong answer's failure is kept, unless the attempt has one as short on that transition. Only a shorter
  one replaces it.
- **The coverage shows the marks** (reports.stet). A coverage report has every transition of the flow,
  by name, with its own mark.
- **A failure is `fully_shortened` only once each of its replays has been sent** (shortening.stet,
  attempt.stet). Nothing but a wrong answer cuts a replay short, and the failure that's being shortened
  is the one that's reported. This is proved of each answer, and not of an attempt's whole history.
- **Fetching again returns the same notice** (interference.stet), at any point of an order or a replay.
  No publishing, adding, admitting, withdrawing, starting or answering changes it, apart from the shop's
  own answer to that notice or its new attempt at that flow.
- **Shops are kept apart** (access.stet, interference.stet). Only a shop changes its attempts, and only
  its current ones. Only it, or a reviewer or above, can read its attempts and failures. Nothing that it
  does changes what another shop gets by asking for an attempt, even the wording of a refusal.

**Proved for every route, and also checked on every change** (state.stet)
- A developer starts an attempt only while admitted, and only staff or an admin change who is admitted.
- A published flow changes only as staff or an admin add one scenario at its end, under a new name and
  up to 100.
- An attempt changes only by one answer to its waiting notice. A wrong mark comes with its failure, and
  is never undone. Only a new attempt becomes the shop's current one.
- A sequence gets one result, as its order ends. A shop's retests change only as it starts an attempt.
- The failure that's kept for a wrong state gives way only to a shorter one with the same state.

These checks can't see the shop's answer, so it's the proofs above that tie a mark to it. Two things are
proved of a store that starts empty, and aren't checked on data that's loaded: that attempts end only
when they're done, and that the failure being shortened is the one that's saved.

**Checked on every change, and tested:** only staff publish a flow.

**Only tested**
- That a good description is accepted, and that an admitted shop can start an attempt.
- That the admission route sets what it was asked to, and that a change of role leaves that alone.
- That a scenario's name and length are held to their limits, which refusal a faulty request gets, and
  that a flow shows its scenarios as they were saved.
- That data from before pairs, admission, sequences and follow-ups opens, with its verdicts and waiting
  notices.
- That retests are nothing but each wrong state's shortest failure, from each attempt since the last pass,
  each once, in order and with its earliest attempt, and that a superseded attempt still lists its own.
  Plain models check that.
- That a report gives each sequence its own kind, name and result.
- That every attempt comes to an end, that orders are awkward and take short ways, and that the longest
  runs are removed first. Pretend shops with known bugs test that, with generated flows and random slips.
- That attempts are short: at most 400 notices at one flow of ten states, ten events and 16 moves, with
  or without a few optional lines, or 450 with three short scenarios.
- That each order is aimed at untested ground or a follow-up, or replays a real failure with events
  removed, in attempts without sequences.
- That an optional transition can't hide harm to a required one, in flows with one required way through,
  and that no scenario can, whether it takes one or stops early. The harm may come from a required notice
  or an optional one. For an optional one, the generated shops also get some optional answers wrong.
- That no order's or notice's id comes back later, and that attempts are shuffled afresh.
- That notices, answers and added scenarios hold up through races, crashes and a failing disk.
- The tallies, `newer_scenarios`, and which rows each list or report is made from. One test plays shops
  that slip at random, and compares the failures, the coverage and the verdict with what the shop saw.
- That handlers look rows up for the real caller, and that no list gives away another shop's attempts.
