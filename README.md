# Referral Reward Chains

An HTTP service on Postgres that shares a capped reward up the chain of customers who invited a buyer, and reverses exactly those rewards after a refund. Billing staff post purchases and refunds, marketers set the rates and see which invitations paid off, and customers get monthly statements. NOTES.md has the rules, and the choices that SPEC.md left open.

## Run it
Build it with `stet release`. It needs Postgres 14 or later, and creates its tables when it starts. Several copies can share one database.

    export ADMIN_TOKEN=$(openssl rand -hex 16)
    export DATABASE_URL=postgres://localhost/referrals
    out/main &
    URL=http://127.0.0.1:8080

HOST and PORT change the address, and HOSTS lists the names that it answers to. Now Ann invites Bo, who invites Cy, who pays $100 and gets a quarter of it back:

```sh
call() { route=$1; shift; curl -fsS "$URL$route" -H "Authorization: Bearer $ADMIN_TOKEN" "$@"; echo; }

call /plans --json '{"pool_bps": 1000, "max_pool_cents": 5000, "level_bps": [5000, 3000, 2000],
                     "monthly_cap_cents": 10000, "refund_days": 30}'
call /customers --json '{"name": "Ann"}'
call /customers --json '{"name": "Bo", "referrer_id": 1}'
call /customers --json '{"name": "Cy", "referrer_id": 2}'
call /purchases --json '{"reference": "invoice-1", "buyer_id": 3, "amount_cents": 10000}'
call /purchases/1/refunds --json '{"reference": "credit-1", "amount_cents": 2500}'
call /customers/2/statements/$(date -u +%Y-%m)
call /reports/invitations
```

The pool is 10% of the purchase, so Bo gets $5 and Ann $3. The refund takes back $1.25 and $0.75, and the rest is held for 30 days.

## Routes
Send a token as `Authorization: Bearer …`. The admin can also do all that billing staff and marketers can.

| Route | Who | What it takes or gives |
|-|-|-|
| `POST /staff`, `GET /staff` | admin | `name`, and a `role` of `billing` or `marketer` |
| `POST`, `DELETE /staff/:id/token` | admin | Gives a new `token` in place of the last, or revokes it |
| `POST /customers` | billing | `name`, and perhaps a `referrer_id` |
| `GET /customers`, `GET /customers/:id` | billing | |
| `PUT /customers/:id/referrer` | billing | `referrer_id`, or null for nobody. A loop gets 409 |
| `PUT /customers/:id/active` | billing | `is_active` |
| `POST /customers/:id/token` | billing | Gives the customer a new `token` in place of the last |
| `POST /purchases` | billing | `reference`, `buyer_id` and `amount_cents`. Gives the rewards |
| `POST /purchases/:id/refunds` | billing | `reference` and `amount_cents`. Gives the reversals |
| `GET /purchases/:id`, `GET /purchases/:id/refunds` | billing | |
| `POST /plans` | marketers | The terms below, for purchases from now on |
| `GET /plans` | any staff | Newest first, so the first is in force |
| `GET /reports/invitations?from=&to=` | marketers | Original invitations, most lasting revenue first. The optional dates pick the purchases |
| `GET /me` | customers | Their own record, with their id |
| `GET /customers/:id/statements/2027-03` | that customer, billing | The month's opening and closing balances, held and released, and its lines |
| `GET /healthz` | anyone | |

| A plan's terms | |
|-|-|
| `pool_bps`, `max_pool_cents` | The pool is this part of a purchase, in hundredths of a percent, up to this limit |
| `level_bps` | Each level's share of the pool, nearest referrer first. Each is less than the one before, and they add up to at most 10000 |
| `monthly_cap_cents` | The most that one customer earns in a month |
| `refund_days` | How long rewards are held |

A `reference` is the billing system's own id. Sending one again gives the same purchase or refund, or 409 if the details differ. To retry another write safely, send an `idempotency-key` header. A list, or a statement's lines, comes in pages of up to 200: pass its `next` as `?after=`. An error is `{"error": "…"}`, often with a `code` or a `field`.

## What's proved, checked and tested
**Proved,** for every input to the arithmetic in src/rewards.stet, which also can't overflow:
- A pool is the plan's part of the price, up to its limit. Each level gets its share, rounded down and cut to the room under the cap, and the rewards never add up to more than the pool.
- The levels go to the nearest active customers of the chain, in order. Reading the chain is only tested.
- No reward takes a customer past the cap. Adding up what they've already earned that month is only tested.
- However a refund is split up, a reward loses the refunded part of itself, rounded up to a cent. It never loses more than was awarded, and a full refund takes it all.

**Checked by the database** at each commit (src/database.stet):
- The saved rewards fit their purchase's pool, and carry its release time.
- Refunds don't exceed their purchase, a reward's customer and amount can't be changed, and its reversals match the refunds to the cent.
- Nobody is their own referrer, and no reference is used twice.

**Only tested:** statements, including when they show a reward as released; the report; who may call what; and the behavior under races, crashes and retries. The tests compare random histories with a plain model. The scripts in test/, which need Python, psql and curl, race two real copies of the server, and try a chain of 100,000 customers and a month of 50,000 rewards.
