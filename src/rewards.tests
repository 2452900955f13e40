const usual = Terms {
  pool_bps: 1000,
  max_pool_cents: 5000,
  level_bps: [5000, 3000, 2000],
  monthly_cap_cents: 10_000,
  refund_days: 30,
}

test "the pool is a part of the price, rounded down and capped" {
  expect usual.pool(10_000) == 1000
  expect usual.pool(19) == 1 and usual.pool(9) == 0
  expect usual.pool(max_cents) == 5000
}

test "an inactive customer doesn't use up a level" {
  chain = [1, 2, 3, 4, 5, 6].map(id => Referrer { id, is_active: id != 1 and id != 3 })
  expect usual.earners(chain).map(earner => earner.id) == [2, 4, 5]
  expect usual.earners(chain[..1]).is_empty() and usual.earners([]).is_empty()
}

test "each level's share is rounded down, and nobody gets what's left" {
  expect usual.split(1000, [0, 0, 0]) == [500, 300, 200]
  expect usual.split(9, [0, 0, 0]) == [4, 2, 1]
  expect usual.split(1000, [0]) == [500]
}

test "the cap cuts one level's reward, and leaves the others alone" {
  expect usual.split(1000, [9900, 10_000, 0]) == [100, 0, 200]
  expect usual.split(1000, [25_000]) == [0]  // The cap was lowered during the month.
}

test "shares have to shrink, and fit in the pool" {
  for shares in ["[]", "[3000,3000]", "[2000,3000]", "[6000,4001]", "[5000,-1]"] {
    expect json.try_decode<LevelShares>(shares) is none
  }

  expect json.try_decode<LevelShares>("[6000,4000]") is not none
}

test "a refund takes back its part of a reward, rounded up" {
  expect reversal(500, 10_000, 0, 10_000) == 500
  expect reversal(500, 10_000, 0, 2500) == 125
  expect reversal(500, 10_000, 0, 1) == 1
  expect reversal(max_cents, max_cents, 1, max_cents - 1) == max_cents - 1
}

test "rounding doesn't pile up over many refunds" {
  expect [reversal(10, 300, 0, 100), reversal(10, 300, 100, 100), reversal(10, 300, 200, 100)]
    == [4, 3, 3]
  expect reversal(500, 10_000, 1, 1) == 0
}
