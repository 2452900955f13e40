import keys { KeyChecks }
import server/scenarios { anonymous }
import ./helpers { admin, hire, with_server }

with scenarios
with Keys, KeyChecks = helpers.fake_keys()

test "only the admin adds staff" {
  with_server(() => {
    body = `{"name":"Bea","role":"billing"}`
    expect anonymous().post("/staff", body).status() == 401
    expect helpers.with_token("guess", "not the admin's token").post("/staff", body).status() == 401
    expect admin().post("/staff", body).body == `{"id":1,"name":"Bea","role":"billing"}`
    expect admin().post("/staff", `{"name":"Al","role":"admin"}`).status() == 400
  })
}

test "staff can't manage staff" {
  with_server(() => {
    for member in [hire("Bea", "billing"), hire("Max", "marketer")] {
      expect member.post("/staff", `{"name":"Al","role":"billing"}`).status() == 403
      expect member.get("/staff").status() == 403
      expect member.post("/staff/1/token", "").status() == 403
      expect member.delete("/staff/1/token").status() == 403
    }

    expect admin().get("/staff").text_at("items.1.name") == "Max"
  })
}
