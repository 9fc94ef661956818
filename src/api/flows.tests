// Publishing and reading flows, and adding scenarios to them.
import json
import tasks
import server/scenarios { TestClient, anonymous, power_loss, start, stored_rows }
import ../description { Description }
import ../flow { Name }
import ../main { with_server }
import ../samples { decline_loop_json, one_step_refund, scenario, ten_states, two_step_refund }
import ../shops { described_state, drops_second_recall, second_recall }
import ./client {
  add_scenario, appoint, begin, join, log_in, order_lines, play, publish, publish_with,
  sequence_lines, sign_up,
}

with scenarios

fn scenario_json(name: Str, event: Str, count: Size) -> Text {
  json.object().put("name", name).put("events", List.filled(count, copy event)).finish()
}

fn scenario_names(flow: Str) -> List<Text> {
  json.decode<Description>(log_in("root").get(flow).body).scenarios.map(it => "{it.name}")
}

// ## Publishing and reading

test "only staff may publish a flow" {
  with_server(() => {
    expect anonymous().post("/flows", decline_loop_json).status() == 401
    expect sign_up("ann").post("/flows", decline_loop_json).status() == 403
    expect appoint("rae", "reviewer").post("/flows", decline_loop_json).status() == 403
    expect appoint("sam", "staff").post("/flows", decline_loop_json).status() == 201
  })
}

test "a developer finds a flow, and reads all of its transitions" {
  with_server(() => {
    (flow, ann) = (publish(), join("ann").0)
    expect flow == "/flows/{ann.get("/flows").text_at("items.0.id")}"
    expect ann.get(flow).int_at("transitions.size") == 25
    expect ann.get("/flows/unknown").status() == 404
  })
}

test "a faulty description is refused, and the reply says where" {
  with_server(() => {
    reply =
      log_in("root").post("/flows", decline_loop_json.replace(`"to": "paid"`, `"to": "payed"`))
    expect reply.status() == 400 and reply.text_at("field") == "transitions[1].to"
  })
}

test "a flow with an unknown field or too long a name isn't listed, and the newest comes first" {
  with_server(() => {
    (earlier, root, sound) = (publish(), log_in("root"), json.encode(one_step_refund()))
    faulty = [
      (
        sound.replace(`"paid","required":true`, `"paid","requierd":false`),
        "transitions[0].requierd",
      ),
      (sound.replace("any", "é".repeat(33)), "name"),
    ]

    for (body, field) in faulty {
      reply = root.post("/flows", body)
      expect reply.status() == 400 and reply.text_at("field") == field
    }

    expect root.post("/flows", sound.replace("any", "é".repeat(32))).status() == 201
    flows = root.get("/flows")
    expect flows.int_at("items.size") == 2 and flows.text_at("items.0.name") == "é".repeat(32)
    expect "/flows/{flows.text_at("items.1.id")}" == earlier
  })
}

test "a flow shows its scenarios as they were given, or an empty list" {
  with_server(() => {
    (ann, listed) = (join("ann").0, [scenario("b", "recall settled"), scenario("a", "expired")])
    expect ann.get(publish_with(ten_states(), listed)).json_at("scenarios")
      == `[{"name":"b","events":["recall","settled"]},{"name":"a","events":["expired"]}]`
    expect ann.get(publish()).json_at("scenarios") == "[]"
  })
}

test "a flow with a faulty scenario is refused, and isn't saved" {
  sound = scenario_json("a", "settle", 1)
  (listed, field) = each(
    (List.filled_by(101, at => scenario_json("{at}", "settle", 1)).join(","), "scenarios"),
    ("{sound},{sound}", "scenarios[1].name"),
    (scenario_json("", "settle", 1), "scenarios[0].name"),
    (scenario_json("x".repeat(65), "settle", 1), "scenarios[0].name"),
    (scenario_json("a", "settle", 0), "scenarios[0].events"),
    (scenario_json("a", "settle", 51), "scenarios[0].events"),
    ("{sound},{scenario_json("b", "pay", 1)}", "scenarios[1].events[0]"),
  )

  with_server(() => {
    root = log_in("root")
    reply = root.post(
      "/flows",
      decline_loop_json.replace(`"initial"`, "\"scenarios\": [{listed}], \"initial\""),
    )
    expect reply.status() == 400 and reply.text_at("field") == field
    expect root.get("/flows").int_at("items.size") == 0
  })
}

// ## Adding a scenario

test "an added scenario outlasts a restart, and is sent, judged and reported like any other" {
  with_server(() => {
    (flow, ann, bo) = (publish_with(ten_states(), []), sign_up("ann"), sign_up("bo"))
    reply = add_scenario(appoint("sam", "staff"), flow, "second recall", second_recall)
    written = `{"name":"second recall","events":["settled","recall","recall_denied","recall"]}`
    expect reply.status() == 201 and reply.body == written
    power_loss()
    start([])
    expect ann.get(flow).json_at("scenarios") == "[{written}]"

    faulty = begin(ann, flow)
    expect order_lines(play(ann, faulty, drops_second_recall)).values()[0] == second_recall
    expect ann.get(faulty).text_at("verdict") == "failed"
    expect sequence_lines(ann, faulty) == ["scenario wrong at 4: {second_recall}"]
    expect ann.get("{faulty}/sequences").text_at("items.0.reported") == "paid"

    sound = begin(bo, flow)
    _ = play(bo, sound, sent => described_state(ten_states(), sent))
    expect bo.get(sound).text_at("verdict") == "passed"
    expect bo.get(sound).json_at("sequences") == `{"correct":1,"wrong":0,"excused":0,"untested":0}`
  })
}

// Publishes a flow with the scenario m, to which staff add z and then the admin adds a.
fn publish_and_add_two(sam: TestClient) -> Text {
  flow = publish_with(two_step_refund(), [scenario("m", "settle")])
  expect add_scenario(sam, flow, "z", "finish_refund settle").status() == 201
  expect add_scenario(log_in("root"), flow, "a", "start_refund").status() == 201
  flow
}

test "added scenarios follow the others, at that flow alone" {
  with_server(() => {
    other = publish_with(two_step_refund(), [scenario("m", "settle")])
    (flow, ann) = (publish_and_add_two(appoint("sam", "staff")), sign_up("ann"))
    expect scenario_names(flow) == ["m", "z", "a"] and scenario_names(other) == ["m"]

    seen = play(ann, begin(ann, flow), sent => described_state(two_step_refund(), sent))
    expect order_lines(seen).values()[..3] == ["settle", "finish_refund settle", "start_refund"]
  })
}

test "a scenario is refused for its caller, then its flow and then its fields, and isn't saved" {
  with_server(() => {
    (ann, rae, sam) = (sign_up("ann"), appoint("rae", "reviewer"), appoint("sam", "staff"))
    (flow, sound) = (publish_and_add_two(sam), scenario_json("new", "settle", 1))
    faulty = [
      (scenario_json("m", "settle", 1), "name"),
      (scenario_json("z", "settle", 1), "name"),
      (scenario_json("", "settle", 1), "name"),
      (scenario_json("x".repeat(65), "settle", 1), "name"),
      (scenario_json("new", "settle", 0), "events"),
      (scenario_json("new", "settle", 51), "events"),
      (json.encode(scenario("new", "settle recall")), "events[1]"),
    ]

    rows = stored_rows()
    for body in [sound] + faulty.map(it => it.0) {
      for path in ["{flow}/scenarios", "/flows/unknown/scenarios"] {
        expect anonymous().post(path, body).status() == 401
        for other in [ann, rae] { expect other.post(path, body).status() == 403 }
      }

      expect sam.post("/flows/unknown/scenarios", body).status() == 404
    }

    for (body, field) in faulty {
      reply = sam.post("{flow}/scenarios", body)
      expect reply.status() == 400 and reply.text_at("field") == field
    }

    expect stored_rows() == rows and scenario_names(flow) == ["m", "z", "a"]
    expect add_scenario(sam, flow, "M", "settle").status() == 201
  })
}

test "a repeat adds nothing, and of eight scenarios at once only one takes the last place" {
  with_server(() => {
    flow = publish_with(two_step_refund(), List.filled_by(98, at => scenario("{at}", "settle")))
    sam = appoint("sam", "staff")
    keyed = sam.with_header("idempotency-key", "key")
    (first, repeat) =
      (add_scenario(keyed, flow, "new", "settle"), add_scenario(keyed, flow, "new", "settle"))
    expect first.status() == 201 and repeat.status() == 201 and repeat.body == first.body
    expect scenario_names(flow).size == 99

    replies = simulate(only: [], () => {
      tasks.map_index(8, at => add_scenario(sam, flow, "racer {at}", "settle"))
    })

    expect scenario_names(flow)[99..]
      == replies.filter(it => it.status() == 201).map(it => it.text_at("name"))
    expect replies.count(it => it.status() == 409 and it.text_at("error") == "too_many_scenarios")
      == 7

    // A faulty scenario gets its 400 even at a full flow.
    expect add_scenario(sam, flow, "new", "settle").text_at("field") == "name"
    expect add_scenario(sam, flow, "late", "recall").text_at("field") == "events[0]"
  })
}

test "of scenarios that race with each other and a start, none is lost or shares a name" {
  with_server(() => {
    (flow, ann, root) = (publish_with(two_step_refund(), []), sign_up("ann"), log_in("root"))
    names: List<Name> = ["a", "b", "a"]
    (statuses, attempt) = simulate(only: [], () => {
      tasks.all(
        () => tasks.map_index(3, at => add_scenario(root, flow, names[at], "settle").status()),
        () => begin(ann, flow),
      )
    })

    expect statuses.sorted() == [201, 201, 400] and scenario_names(flow).sorted() == ["a", "b"]
    count = ann.get(attempt).int_at("sequences.untested")
    _ = play(ann, attempt, sent => described_state(two_step_refund(), sent))
    expect sequence_lines(ann, attempt) == List.filled(count, "scenario correct: settle")
  })
}

test "whatever fails, a scenario that got 201 is kept, and a retry adds it just once" {
  with_server(() => {
    flow = publish_with(two_step_refund(), [])
    keyed = log_in("root").with_header("idempotency-key", "key")
    reply = simulate(() => add_scenario(keyed, flow, "new", "settle"))
    power_loss()
    start([])
    if reply.end is :status(201) { expect scenario_names(flow) == ["new"] }

    expect add_scenario(keyed, flow, "new", "settle").status() == 201
    expect scenario_names(flow) == ["new"]
  })
}
