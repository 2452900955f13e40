import keys { KeyChecks }
import server/scenarios
import ./helpers { admin, hire, with_server }

with scenarios
with Keys, KeyChecks = helpers.fake_keys()

test "billing staff record who invited whom, and who is active" {
  with_server(() => {
    bea = hire("Bea", "billing")
    ann = bea.post("/customers", `{"name":"Ann"}`)
    expect ann.body == `{"id":1,"name":"Ann","referrer_id":null,"is_active":true}`
    expect bea.post("/customers", `{"name":"Bo","referrer_id":1}`).status() == 201
    expect bea.put("/customers/2/active", `{"is_active":false}`).status() == 200
    expect bea.get("/customers/2").body == `{"id":2,"name":"Bo","referrer_id":1,"is_active":false}`
    expect bea.get("/customers").int_at("items.size") == 2

    expect bea.get("/customers/3").status() == 404
    expect bea.put("/customers/3/active", `{"is_active":false}`).status() == 404
    expect hire("Max", "marketer").post("/customers", `{"name":"Cy"}`).status() == 403
  })
}

test "a new customer can't name the id that they're about to get as their referrer" {
  with_server(() => {
    refused = admin().post("/customers", `{"name":"Ann","referrer_id":1}`)
    expect refused.status() == 422 and refused.text_at("code") == "unknown_customer"
  })
}
