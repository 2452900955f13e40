import keys { KeyChecks }
import server/scenarios { anonymous }
import ./helpers { admin, with_server }

with scenarios
with Keys, KeyChecks = helpers.fake_keys()

test "only the admin adds staff" {
  with_server(() => {
    body = `{"name":"Bea","role":"billing"}`
    expect anonymous().post("/staff", body).status() == 401
    expect helpers.with_token("guess", "not the admin's token").post("/staff", body).status() == 401
    expect admin().post("/staff", body).body == `{"id":1,"name":"Bea","role":"billing"}`
    expect admin().post("/staff", `{"name":"Al","role":"admin"}`).status() == 400
  })
}
