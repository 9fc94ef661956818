# Payment Integration Proving Ground

A payments provider tells a shop about each order by sending it notices, and those can come late, twice
or out of order. This HTTP service checks that a shop's software copes with that before it goes live.

The provider's staff publish a **flow**, which lists an order's states and the events that move it. A
shop's developer starts an **attempt** at that flow, fetches one pretend notice at a time, and reports the
state that the shop's order ends up in. The service chooses the notices to reach what's still untested.
When the shop gets one wrong, the service looks for a shorter series of notices that it also gets wrong.
A reviewer then sees the verdict, what was covered, and the shortest failures.

## Try it

Build and start the server. It listens on `HOST` and `PORT` (127.0.0.1 and 8080), and keeps its data in
the folder `DATA` (data).

    stet build
    ADMIN_NAME=root ADMIN_PASSWORD='a long password' tmp/main

Run the rest in another shell, which needs curl. First the admin publishes a flow, in which an order is
paid and then refunded. A shop joins, and the admin admits it.

```sh
# Takes a token, a path, and then any body and method.
api() { curl -s -w '\n' "127.0.0.1:8080$2" -H "Authorization: Bearer $1" ${3:+--json "$3"} ${4:+-X "$4"}; }
field() { grep -o "\"$1\":\"[^\"]*" | head -1 | cut -d'"' -f4; }

root=$(curl -s 127.0.0.1:8080/login --json '{"name":"root","password":"a long password"}' | field token)
flow=$(api $root /flows '{
  "name": "instant payment",
  "states": ["created", "paid", "refunded"],
  "events": ["settle", "refund"],
  "initial": "created",
  "transitions": [
    {"from": "created", "event": "settle", "to": "paid"},
    {"from": "paid", "event": "refund", "to": "refunded"}
  ]
}' | field id)

joined=$(curl -s 127.0.0.1:8080/join --json '{"name":"teashop","password":"a long password"}')
shop=$(echo "$joined" | field token)
api $root /members/$(echo "$joined" | field id)/admission '{"admitted":true}' PUT
```

This is the loop that a shop's developer has to write. It fetches a notice, gives its event to the shop,
and reports the order's state, until `notice` is null. An order that the shop hasn't seen starts in the
flow's initial state. This pretend shop has a bug: it books a repeated settlement twice, so that one
refund no longer covers the order.

```sh
handle() {  # This stands for the shop's own software.
  case "$state $1" in
    "created settle") state=paid; booked=1 ;;
    "paid settle") if [ $has_bug = yes ]; then booked=$((booked + 1)); fi ;;
    "paid refund") booked=$((booked - 1)); if [ $booked = 0 ]; then state=refunded; fi ;;
  esac
}

play() {
  attempt=$(api $shop /flows/$flow/attempts '{}' | field id)
  while true; do
    fetched=$(api $shop /attempts/$attempt/notice)
    notice=$(echo "$fetched" | field id)
    if [ -z "$notice" ]; then break; fi

    order=$(echo "$fetched" | field order)
    if [ "$order" != "$last_order" ]; then last_order=$order; state=created; fi
    handle $(echo "$fetched" | field event)
    api $shop /attempts/$attempt/answers '{"notice":"'$notice'","state":"'$state'"}' >/dev/null
  done

  echo "$fetched"
}

has_bug=yes; play
# {"notice":null,"verdict":"failed"}
```

A reviewer, here the admin, reads the failure. It has been shortened to the three events that show the bug.

```sh
api $root /attempts/$attempt/failures
# {"items":[{"transition":{"from":"paid","event":"refund","to":"refunded","required":true},"order":"…",
#   "events":["settle","settle","refund"],"reported":"paid","fully_shortened":true}],"next":null}
```

Staff can add a sequence of their own for every later attempt to send. The mended shop is sent its old
failure, then that sequence, and then everything else again, and it passes.

```sh
api $root /flows/$flow/scenarios '{"name":"early refund","events":["refund","settle","refund"]}'
has_bug=no; play
# {"notice":null,"verdict":"passed"}
```

## What an attempt tests

A **transition** is an event that arrives in a state. It's a **move** if it changes the order's state, and
otherwise it's **ignored**. Every combination that the flow doesn't list has to be ignored. All
transitions are **required**, except those listed with `"required": false` and those that can only be
reached through one. Those are **optional**: a wrong answer there is shortened and reported, but doesn't
stop a pass.

A shop can get each transition right by itself and still be harmed by one, as in the example. So it's also
tested on two kinds of **pair** of required transitions, in orders that have taken no optional one:
- Each move out of a state comes after each ignored transition of that state. The order stays in the state
  between the two, but may get other notices to ignore.
- Each move is followed at once by the same event again, under a new notice id.

A wrong answer in a pair counts against its own transition. The transitions and pairs that an attempt still
has to test are its **new ground**.

An attempt sends one order at a time, and a wrong answer ends the order. There are three kinds of order.

**Sequences** come first. Each is an order with exactly the events of a scenario or a retest.
- A **scenario** is written by staff. A flow has up to 100, with different names and 1 to 50 events, and
  they can't be edited or removed. An attempt has those that its flow had as it started, so adding one
  takes away no pass. The attempt's `newer_scenarios` counts those that it lacks.
- A **retest** is one of the shop's failures on a required transition, from any attempt at the flow since
  its last pass, even an abandoned one. Each wrong state that the shop reported there has its own.
- A sequence is `untested` until its order ends. It's then `correct`, `wrong` if the shop got a required
  transition wrong, or `excused` if it got an optional one wrong. Its right and excused answers show in the
  coverage, but their ground is sent again.

**Replays** shorten a failure, before any other order is sent. Each is the failure with one run of its
events removed. A failure is `fully_shortened` once no such replay is left to try, though removing two
separate runs might still give a shorter one.

**Orders that cover new ground** come last. Each sends notices to ignore before the one that moves it, and
then goes on to the nearest final state, so that hidden harm can show. An optional transition that the shop
gets right is also **followed up**: an order takes it, and goes on to an end by required moves alone.

The **verdict** is `running` until the last notice is answered, and then `passed` or `failed`. Starting
another attempt at the flow makes it `superseded`, even if it had passed.

A flow with ten states, ten events and 16 moves takes about 200 notices. One with 50 states and 50 events
can take hundreds of thousands, and shortening adds to that. The service sets no limit.

## What a pass covers

A shop that passes has answered every required transition and pair correctly outside its sequences, and has
never got a required transition wrong in that attempt. It was also sent every scenario and retest, and each
is `correct` or `excused`. An excused one stopped at an optional transition, so the rest of it wasn't sent.

A pass leaves out the bugs below, unless a scenario or a retest has them. **Staff must write such
scenarios.** Each attempt shuffles some of its notices, but more attempts can't be relied on to catch these.
A shop that mishandles pending, settled, pending passed 50 attempts of 50.
- A bug that needs three or more particular notices, or a particular way into a state.
- A bug that needs two ignored notices together, even the same one twice, or two moves by different events.
- Harm from an ignored notice that shows only if the move comes straight after it, or that another ignored
  notice undoes.
- Harm that spares the next move and shows later. An order goes on to a final state by just one way, and a
  sequence's order stops at its last event.
- A pair with an optional transition in it or before it, apart from that transition's follow-up. A
  follow-up tries just one required way on. So harm from an optional notice can pass if it spares that way,
  or if the notice leaves the order in a state with no required move.
- A bug that needs the same notice id twice, several orders at once, or a delay.

A shop that was caught and isn't mended may still pass later, in two ways. A chance slip replaces the bug's
retest if it reports the same state in a shorter order. And a retest is excused if the shop first gets an
optional transition in it wrong.

## The API

Send the token from `/join` or `/login` as a bearer token. Anyone may join, as a `developer`, whose
account stands for one shop. A `reviewer` also reads every shop's attempts. `staff` also publish flows,
add scenarios, admit shops and give roles, and an `admin` can also demote staff.

A developer can read flows at once, but starts attempts only while staff have admitted the account.
Withdrawing that stops new attempts and nothing else. Reviewers and above need no admission, and a change
of role leaves the setting as it is.

| Route | What it does |
|-|-|
| `POST /join`, `POST /login` | Takes `name` and `password`, and returns the member's `id` and a `token` |
| `POST /logout` | Ends the session |
| `PUT /members/:id/role` | Staff give a lower-ranked member a `role`, up to their own |
| `PUT /members/:id/admission` | Staff set whether a member is `admitted`, and get that back with its `id` and `name` |
| `POST /flows` | Staff publish a flow, with any `scenarios` |
| `POST /flows/:id/scenarios` | Staff add a scenario after the flow's others, as `name` and `events`, and get it back with 201. The refusals, in order, are 403, 404, 400 with the `field`, and 409 `too_many_scenarios` if the flow has 100 |
| `GET /flows`, `GET /flows/:id` | Lists the flows, or shows one with all of its transitions and scenarios |
| `POST /flows/:id/attempts` | Starts the caller's next attempt. A developer who isn't admitted gets 403 `not_admitted` |
| `GET /attempts/:id/notice` | The waiting `notice`, and the `verdict` |
| `POST /attempts/:id/answers` | Takes the `notice`'s id and the order's `state`. Any notice but the waiting one gets 409 `not_waiting` |
| `GET /attempts/:id` | The verdict, and how many transitions are correct, wrong and untested. `sequences` counts their four results, and `newer_scenarios` the scenarios that its flow has gained since it started. The two lists of attempts show the same |
| `GET /attempts/:id/coverage` | The result for each transition |
| `GET /attempts/:id/failures` | The shortest failure on each transition, shortest first |
| `GET /attempts/:id/sequences` | Each sequence's `kind`, `events` and `result`, in the order of sending. A scenario has its `name`, and a retest the earliest `attempt` that has its failure. One that's wrong or excused has its `order`, the state `reported`, and `at`, the place of that answer from 1 |
| `GET /flows/:id/shops` | Each shop's current attempt |
| `GET /flows/:id/shops/:shop_id/attempts` | All of one shop's attempts, newest first |
| `GET /healthz` | Whether the server is ready |

A list has `items`. All but the coverage come in pages of at most `?limit=` (50, up to 200): pass
`next` as `?from=` until it's null. To retry a write and get its first reply again, send an
`Idempotency-Key` header. Keys last a day, and a member may have 100,000 at a time. After that, an answer
or any other write with a new key gets 429 `too_many`, so a shop can reach the limit in one attempt at a
large flow. An answer is safe to retry without a key, since a second one gets 409 `not_waiting`.

## What's proved, and what's tested

The proofs trust the library's store, sign-in, routing and JSON. They're about calls that return, so they
don't rule out a panic, which fails one request and saves nothing. Most are about the functions that the
routes call. That a route hands on the right caller and values, and refuses nothing more, is only tested,
except where a point below says otherwise. The files that are named are in src/.

### Proved

- **A flow is what staff wrote** (description.stet). Only their lines move an order, and a transition is
  required exactly when an order can be put through it without an optional line. The route saves that flow,
  with its scenarios as given.
- **A scenario is added as written** (state.stet, interference.stet), exactly when staff or an admin give it
  to a flow that has its events, has room and has none of its name. Every attempt keeps its sequences and
  its verdict, and a refusal changes nothing.
- **What's shown and sent is what's judged** (records.stet, attempt_routes.stet). A notice has the event
  that its answer is judged on, and the route judges the state that the request gave. An answer is taken
  exactly when it's the shop's own and names the waiting notice. A second answer to that notice, straight
  after it, is refused.
- **Fetching again returns the same notice** (interference.stet). Nothing changes it but the shop's own
  answer to it, or the shop's new attempt at that flow.
- **A pass is earned** (records.stet, fairness.stet). A fetch, an answer's reply or `GET /attempts/:id` says
  `passed` exactly when the attempt is the shop's latest at that flow, it has ended, every required
  transition is correct, and every pair that it needs is covered. A new attempt starts with everything
  untested. An answer changes only its own transition, which is correct only if no answer there was wrong.
  A reply that's repeated for an `Idempotency-Key` has the verdict as it was the first time.
- **So is a fail** (attempt.stet, attempt_proofs.stet). An attempt fails only if the shop got a required
  transition wrong. It ends only when every failure is fully shortened and every transition has been
  answered, apart from those behind one that the shop got wrong more than once.
- **Neither luck nor a sequence spares a shop anything** (attempt_proofs.stet, fairness.stet). A shop passes
  a new attempt only by getting each required transition and pair right in an order that isn't a sequence.
  A right or excused answer in a sequence leaves as much to be tested as before, and so does a wrong
  optional answer in a replay.
- **A pass needs every sequence** (attempt_proofs.stet, records.stet). An attempt's sequences are its
  retests and then all the scenarios that its flow had as it started. Each in turn gets an order with just
  its events, and its result comes from the answer that ends that order. An attempt passes only if each is
  correct or excused. A wrong answer in a sequence is never itself the reason that transitions beyond it
  stay untested.
- **An optional transition is followed up** (attempt_proofs.stet). Say that a shop gets one right, and it
  ends in a state with a required move. The shop then passes a new attempt only by getting a whole order
  right that covers new ground, takes that transition, and goes on by required moves to a state that has
  none. If they lead to no such state, one move is enough. The exception is a shop that has more than once
  got that transition wrong, or some transition of every way to it.
- **Starting again drops no failure on a required transition** (retests.stet, records.stet,
  attempt_proofs.stet). Unless the shop's last attempt passed, a new one has all of that attempt's retests,
  and its shortest failure for each wrong state on a required transition. A shop can't pass while it gets
  a retest right up to its last event, and that one wrong.
- **A failure really happened** (state.stet, reports.stet). It has exactly the events that its order had
  been sent, and the state that the shop reported, and so does a report made from it. Every wrong answer's
  failure is kept, unless the attempt has one as short on that transition. Only a shorter one replaces it.
- **A failure is `fully_shortened` only once each of its replays has been sent** (shortening.stet,
  fairness.stet). Nothing but a wrong answer cuts a replay short, and the failure that's being shortened is
  the one that's reported. This is proved of each answer, and not of an attempt's whole history.
- **The coverage is complete** (reports.stet). It has every transition of the flow, with its own result.
- **Shops are kept apart** (access.stet, interference.stet). Only a shop changes its attempts, and only its
  current ones. Only it, or a reviewer or above, can read its attempts and failures. Nothing that it does
  changes what another shop gets by asking for an attempt, even the wording of a refusal.

### Proved for every route, and also checked on every change

These are the store's rules, in state.stet.
- A developer starts an attempt only while admitted, and only staff or an admin change who is admitted.
- A published flow changes only as staff or an admin add one scenario at its end, under a new name and up
  to 100.
- An attempt changes only by one answer to its waiting notice. A transition that's wrong has its failure,
  and stays wrong. Only a new attempt becomes the shop's current one.
- A sequence gets one result, as its order ends. A shop's retests change only as it starts an attempt.
- The failure that's kept for a wrong state gives way only to a shorter one with the same state.

These checks can't see the shop's answer, so it's the proofs above that tie a result to it. That only staff
publish a flow is checked on every change and tested, but isn't proved. Two things are proved of a store
that starts empty, and aren't checked on data that's loaded: that attempts end only when they're done, and
that the failure being shortened is the one that's saved.

### Only tested

Most of these tests play pretend shops with known bugs or random slips, often at generated flows.
- A good description is accepted, and its scenarios are shown as saved. A scenario's name and length are
  held to their limits, and a faulty request gets the right refusal.
- An admitted shop can start an attempt. The admission route sets what it was asked to, and a change of
  role leaves that alone.
- Every attempt comes to an end. At one flow of ten states, ten events and 16 moves it takes at most 400
  notices, with or without a few optional lines, or 450 with three short scenarios.
- Orders are awkward, take short ways and go on to a final state, even through an excused transition. A
  follow-up goes to the nearest end, and replays remove the longest runs first. In attempts without
  sequences, each order is aimed at new ground or a follow-up, or replays a real failure.
- Neither an optional transition nor a scenario can hide harm to a required one, in flows with one required
  way through. The harm may come from a required notice or an optional one. Right answers in a sequence's
  replays spare the shop nothing.
- Retests are nothing but each wrong state's shortest failure since the last pass, each once, in order and
  with its earliest attempt. A superseded attempt still lists its own.
- The tallies and `newer_scenarios` are right, each sequence is reported with its own kind, name and result,
  and each list is made from the right rows.
- No order's or notice's id comes back later, and attempts are shuffled afresh.
- Notices, answers and added scenarios hold up through races, crashes and a failing disk.
- Handlers look rows up for the real caller, and no list gives away another shop's attempts.

## Data from older releases

The service opens data that any earlier release saved, with its verdicts and waiting notices. **Going back
to an older release needs a backup from before the upgrade,** because that release refuses data with fields
that it doesn't know. What was saved after the backup is then lost.

An old attempt goes by what it had, so its pass may cover less than a new one's.

| If it dates from before | Then |
|-|-|
| pairs were required | The attempt is judged by its transitions alone, whether it had ended or was still running. |
| shops were admitted | Nobody is admitted, so staff have to admit each shop before it starts another attempt. |
| scenarios and retests | The attempt has none. Its failures are retested in later attempts, and if it passes, it clears the earlier ones. |
| a sequence's ground was sent again | The attempt keeps the ground that it had counted. |
| follow-ups | The attempt needn't have them, or send again what it had excused. |
| wrong states were kept | The attempt's retests are the failures that it reports, and only those wrong states that it has been given since. |

Opening old data is only tested, by the upgrade scripts in test/. So is finding the failures of attempts
before the last one, if they were saved before there were retests.
