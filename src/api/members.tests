// Roles, and which shops may start attempts.
import json
import tasks
import server/scenarios { anonymous, power_loss, start, stored_rows }
import ../main { with_server }
import ./client {
  appoint, begin, expect_not_admitted, join, log_in, publish, set_admission, set_role, verdict_with,
}

with scenarios

test "only staff give roles, and none above their own" {
  with_server(() => {
    id = anonymous().post("/join", "name=ann&password=ann+password", :form).text_at("id")
    sam = appoint("sam", "staff")
    expect set_role(log_in("ann"), id, "reviewer") == 403
    expect set_role(appoint("rae", "reviewer"), id, "reviewer") == 403
    expect set_role(sam, id, "admin") == 403
    expect set_role(sam, "nobody", "reviewer") == 404
    expect set_role(sam, id, "reviewer") == 204
  })
}

test "a stranger can't start an attempt, whatever the flow" {
  with_server(() => {
    (flow, stranger) = (publish(), join("teashop").0)
    rows = stored_rows()
    for path in [flow, "/flows/unknown"] { expect_not_admitted(stranger, path) }
    expect stored_rows() == rows
    expect log_in("root").get("{flow}/shops").int_at("items.size") == 0
  })
}

test "only staff admit a shop, and a reviewer needs no admission" {
  with_server(() => {
    (flow, (shop, id)) = (publish(), join("teashop"))
    (rae, sam) = (appoint("rae", "reviewer"), appoint("sam", "staff"))
    expect set_admission(anonymous(), id, true).status() == 401
    for other in [shop, rae] { expect set_admission(other, id, true).status() == 403 }
    expect sam.put("/members/{id}/admission", `{}`).status() == 400
    expect set_admission(sam, id, false).json_at("admitted") == "false"
    expect_not_admitted(shop, flow)

    for _ in 0..2 {
      reply = set_admission(sam, id, true)
      expect reply.status() == 200
      expect reply.body
        == json.object().put("id", id).put("name", "teashop").put("admitted", true).finish()
    }

    for member in [shop, rae] { expect member.get(begin(member, flow)).int_at("number") == 1 }
    expect set_admission(sam, "nobody", true).status() == 404
  })
}

test "withdrawing admission only stops new attempts" {
  with_server(() => {
    (flow, (shop, id), sam) = (publish(), join("teashop"), appoint("sam", "staff"))
    _ = set_admission(sam, id, true)
    keyed = shop.with_header("idempotency-key", "key")
    attempt = begin(keyed, flow)
    fetched = shop.get("{attempt}/notice")
    expect set_admission(sam, id, false).status() == 200
    power_loss()
    start([])

    expect_not_admitted(shop, flow)
    expect shop.get("{attempt}/notice").body == fetched.body
    expect verdict_with(shop, attempt, :no_bug) == "passed"
    expect_not_admitted(shop, flow)
    expect begin(keyed, flow) == attempt
    expect shop.get(attempt).text_at("verdict") == "passed"
    for path in ["/coverage", "/failures"] { expect shop.get(attempt + path).status() == 200 }
  })
}

test "admission is kept whatever happens to the member's role" {
  admitted = each(true, false)
  with_server(() => {
    (flow, (ann, id), root) = (publish(), join("ann"), log_in("root"))
    _ = set_admission(root, id, not admitted)
    expect set_role(root, id, "staff") == 204
    expect set_admission(appoint("sam", "staff"), id, admitted).json_at("admitted") == "{admitted}"
    expect ann.post("{flow}/attempts", "").status() == 201

    for role in ["developer", "reviewer", "developer"] { expect set_role(root, id, role) == 204 }
    expect ann.post("{flow}/attempts", "").status() == if admitted { 201 } else { 403 }
  })
}

test "a start that races with a withdrawal is saved whole or refused, and none follows it" {
  with_server(() => {
    (flow, (ann, id), root) = (publish(), join("ann"), log_in("root"))
    _ = set_admission(root, id, true)
    (started, withdrawn) = simulate(only: [], () => {
      tasks.all(() => ann.post("{flow}/attempts", ""), () => set_admission(root, id, false))
    })

    expect withdrawn.status() == 200
    expect (started.status(), root.get("{flow}/shops").int_at("items.size")) is (201, 1) | (403, 0)
    expect_not_admitted(ann, flow)
  })
}
