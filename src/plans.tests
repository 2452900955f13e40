import keys { KeyChecks }
import server/scenarios
import ./helpers { admin, hire, usual_terms, with_server }

with scenarios
with Keys, KeyChecks = helpers.fake_keys()

test "marketers set plans, and any staff see them, newest first" {
  with_server(() => {
    (max, bea) = (hire("Max", "marketer"), hire("Bea", "billing"))
    expect max.post("/plans", json.encode(usual_terms)).status() == 201
    expect max.post("/plans", json.encode(Terms { ..usual_terms, pool_bps: 500 })).status() == 201
    expect bea.post("/plans", json.encode(usual_terms)).status() == 403

    listed = bea.get("/plans")
    expect listed.int_at("items.size") == 2 and listed.int_at("items.0.terms.pool_bps") == 500
    expect listed.json_at("items.1.terms") == json.encode(usual_terms)
  })
}

test "a plan whose rewards grow or overflow the pool is refused" {
  with_server(() => {
    for (good, bad, field) in [
      ("[5000,3000,2000]", "[2000,3000]", "level_bps"),
      ("[5000,3000,2000]", "[5000,3000,2001]", "level_bps"),
      (`"pool_bps":1000`, `"pool_bps":10001`, "pool_bps"),
      (`"monthly_cap_cents":10000`, `"monthly_cap_cents":-1`, "monthly_cap_cents"),
      (`"max_pool_cents":5000`, `"max_pool_cents":50.5`, "max_pool_cents"),
    ] {
      refused = admin().post("/plans", json.encode(usual_terms).replace(good, bad))
      expect refused.status() == 400 and refused.text_at("field") == field
    }
  })
}
