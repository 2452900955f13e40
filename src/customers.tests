import keys { KeyChecks }
import tasks
import server/scenarios
import ./helpers { add_chain, enroll, admin, hire, move_under, with_server }

with scenarios
with Keys, KeyChecks = helpers.fake_keys()

test "billing staff record who invited whom, and who is active" {
  with_server(() => {
    bea = hire("Bea", "billing")
    ann = bea.post("/customers", `{"name":"Ann"}`)
    expect ann.body
      == `{"id":1,"name":"Ann","referrer_id":null,"is_active":true,"payouts_paused":false}`
    expect bea.post("/customers", `{"name":"Bo","referrer_id":1}`).status() == 201
    expect bea.put("/customers/2/active", `{"is_active":false}`).status() == 200
    expect bea.get("/customers/2").body
      == `{"id":2,"name":"Bo","referrer_id":1,"is_active":false,"payouts_paused":false}`
    expect bea.get("/customers").int_at("items.size") == 2

    expect bea.get("/customers/3").status() == 404
    expect bea.put("/customers/3/active", `{"is_active":false}`).status() == 404
    expect hire("Max", "marketer").post("/customers", `{"name":"Cy"}`).status() == 403
  })
}

test "billing staff pause a customer's payouts, and lift the pause" {
  with_server(() => {
    _ = add_chain(["Ann", "Bo"])
    (bea, path) = (hire("Bea", "billing"), "/customers/1/payouts-paused")
    paused = bea.put(path, `{"payouts_paused":true}`)
    expect paused.json_at("payouts_paused") == "true" and paused.json_at("is_active") == "true"
    expect bea.get("/customers/1").body == paused.body
    expect helpers.as_customer("Ann", 1).get("/me").body == paused.body
    expect bea.get("/customers/2").json_at("payouts_paused") == "false"

    expect bea.put(path, `{}`).status() == 400
    expect bea.put("/customers/3/payouts-paused", `{"payouts_paused":true}`).status() == 404
    expect bea.put(path, `{"payouts_paused":false}`).json_at("payouts_paused") == "false"
  })
}

test "a new customer can't name the id that they're about to get as their referrer" {
  with_server(() => {
    refused = admin().post("/customers", `{"name":"Ann","referrer_id":1}`)
    expect refused.status() == 422 and refused.text_at("code") == "unknown_customer"
  })
}

test "a referrer can be changed or removed" {
  with_server(() => {
    (ann, bo) = (enroll("Ann"), enroll("Bo"))
    expect move_under(ann, bo).int_at("referrer_id") == bo
    expect admin().put("/customers/{ann}/referrer", `{}`).status() == 400
    expect move_under(ann, 99).status() == 422 and move_under(99, ann).status() == 404
    expect move_under(ann, none).json_at("referrer_id") == "null"
    expect move_under(bo, ann).status() == 200
  })
}

test "nobody becomes their own referrer, at any depth" {
  with_server(() => {
    chain = add_chain(["Ann", "Bo", "Cy", "Di", "Ed"])
    helpers.set_active(chain[2], false)  // An inactive customer is still a link.
    for at, id in chain {
      for below in chain[at..] { expect move_under(id, below).status() == 409 }
    }

    expect admin().get("/customers/{chain[0]}").json_at("referrer_id") == "null"
    expect move_under(chain[4], chain[0]).status() == 200
  })
}

test "changes that would only make a loop together can't all be saved" {
  with_server(() => {
    chains = [add_chain(["Ann", "Bo"]), add_chain(["Cy", "Di"]), add_chain(["Ed", "Flo"])]
    statuses = simulate(only: [], () => {
      tasks.map_index(3, at => move_under(chains[at][0], chains[(at + 1) % 3][1]).status())
    })

    expect statuses.sorted() == [200, 200, 409]
  })
}

test "a customer's token tells them their own id" {
  with_server(() => {
    _ = add_chain(["Ann", "Bo"])
    expect helpers.as_customer("Bo", 2).get("/me").body == admin().get("/customers/2").body
    expect hire("Bea", "billing").get("/me").status() == 403  // Her id as staff is also Ann's.
  })
}
