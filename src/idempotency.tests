// What an `idempotency-key` header does.
import keys { KeyChecks }
import server/scenarios
import ./helpers { admin, ann, bo, hire, paid, released_at_once, with_purchase, with_server }

with scenarios
with Keys, KeyChecks = helpers.fake_keys()

const di: Str = `{"name":"Di"}`

test "a key belongs to one caller, and to one request" {
  with_purchase(released_at_once, () => {
    bea = hire("Bea", "billing").with_header("idempotency-key", "k")
    dee = hire("Dee", "billing").with_header("idempotency-key", "k")
    expect [bea, dee, bea].map(member => member.post("/customers", di).int_at("id")) == [4, 5, 4]

    refused = bea.post("/customers", `{"name":"Ed"}`)
    expect refused.status() == 409 and refused.text_at("code") == "key_reused"
    expect admin().get("/customers").int_at("items.size") == 5
  })
}

test "runs go by their references, and ignore a key" {
  with_purchase(released_at_once, () => {
    bea = hire("Bea", "billing").with_header("idempotency-key", "run")
    expect paid(bea.post("/payout-runs", `{"reference":"a","minimum_cents":400}`)) == [(bo, 1, 500)]
    expect paid(bea.post("/payout-runs", `{"reference":"b","minimum_cents":1}`)) == [(ann, 1, 300)]
  })
}

test "a key lasts about a day" {
  with_server(() => {
    sender = admin().with_header("idempotency-key", "k")
    expect sender.post("/customers", di).int_at("id") == 1
    scenarios.move_clock(23h)
    expect sender.post("/customers", di).int_at("id") == 1
    scenarios.move_clock(2h)
    expect sender.post("/customers", di).int_at("id") == 2
  })
}

test "a write that's sent again under a new token isn't done twice" {
  with_server(() => {
    bea = hire("Bea", "billing")
    first = bea.with_header("idempotency-key", "ann").post("/customers", `{"name":"Ann"}`)
    renewed = helpers.with_token("Bea", admin().post("/staff/1/token", "").text_at("token"))
    again = renewed.with_header("idempotency-key", "ann").post("/customers", `{"name":"Ann"}`)
    expect first.status() == 201 and again.body == first.body
  })
}
