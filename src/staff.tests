import keys { KeyChecks }
import tasks
import server/scenarios { anonymous }
import ./helpers { admin, hire, with_server }

with scenarios
with Keys, KeyChecks = helpers.fake_keys()

test "only the admin adds staff" {
  with_server(() => {
    body = `{"name":"Bea","role":"billing"}`
    expect anonymous().post("/staff", body).status() == 401
    expect helpers.with_token("guess", "not the admin's token").post("/staff", body).status() == 401
    expect admin().post("/staff", body).body == `{"id":1,"name":"Bea","role":"billing"}`
    expect admin().post("/staff", `{"name":"Al","role":"admin"}`).status() == 400
  })
}

test "staff can't manage staff" {
  with_server(() => {
    for member in [hire("Bea", "billing"), hire("Max", "marketer")] {
      expect member.post("/staff", `{"name":"Al","role":"billing"}`).status() == 403
      expect member.get("/staff").status() == 403
      expect member.post("/staff/1/token", "").status() == 403
      expect member.delete("/staff/1/token").status() == 403
    }

    expect admin().get("/staff").text_at("items.1.name") == "Max"
  })
}

test "a token stops working once it's replaced or revoked" {
  with_server(() => {
    (bea, max) = (hire("Bea", "billing"), hire("Max", "marketer"))
    expect admin().post("/staff/1/token", "").status() == 201
    expect bea.get("/staff").status() == 401 and max.get("/staff").status() == 403

    expect admin().delete("/staff/2/token").status() == 204
    expect max.get("/staff").status() == 401
    expect admin().post("/staff/3/token", "").status() == 404
  })
}

test "a purchase whose body arrives after its sender's token was revoked is refused" {
  with_server(() => {
    helpers.set_plan()
    _ = helpers.add_chain(["Ann", "Bo"])
    bea = hire("Bea", "billing").with_slow_body(2s)
    (late, revoked) = tasks.all(
      () => bea.post("/purchases", `{"reference":"p1","buyer_id":2,"amount_cents":10000}`),
      () => {
        scenarios.wait(500ms)
        admin().delete("/staff/1/token")
      },
    )

    expect revoked.status() == 204 and late.status() == 401
    expect admin().get("/purchases/1").status() == 404
  })
}

test "a write that's sent again under a new token isn't done twice" {
  with_server(() => {
    bea = hire("Bea", "billing")
    first = bea.with_header("idempotency-key", "ann").post("/customers", `{"name":"Ann"}`)
    renewed = helpers.with_token("Bea", admin().post("/staff/1/token", "").text_at("token"))
    again = renewed.with_header("idempotency-key", "ann").post("/customers", `{"name":"Ann"}`)
    expect first.status() == 201 and again.body == first.body
  })
}

test "a repeat whose body arrives after its sender's token has ended gets 401" {
  ending = each("DELETE", "POST")
  (path, body) = each(
    ("/customers", `{"name":"Di"}`),
    ("/purchases", `{"reference":"p1","buyer_id":2,"amount_cents":10000}`),
  )

  with_server(() => {
    helpers.set_plan()
    _ = helpers.add_chain(["Ann", "Bo"])
    bea = hire("Bea", "billing").with_header("idempotency-key", "once")
    first = bea.post(path, body)
    expect first.status() == 201 and bea.with_slow_body(2s).post(path, body).body == first.body

    (late, _) = tasks.all(
      () => bea.with_slow_body(2s).post(path, body),
      () => {
        scenarios.wait(500ms)
        admin().call(ending, "/staff/1/token", "")
      },
    )

    expect late.status() == 401
    expect admin().get("/customers").int_at("items.size")
      == if path == "/customers" { 3 } else { 2 }
  })
}
