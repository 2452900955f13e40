# Referral Reward Chains

This is an HTTP service for a subscription business that thanks its customers for the people they bring in. When someone pays, it shares a capped reward up the chain of customers who invited them. It holds those rewards until the refund period ends, takes back exactly those rewards after a refund, and then works out what to pay each customer. It keeps its data in Postgres, and the bank moves the money.

Billing staff post purchases and refunds, and pay out the rewards. Marketers set the rates, and see which invitations paid off. Customers get monthly statements. NOTES.md has the rules, and the choices that SPEC.md left open.

## Try it
You need Stet, Postgres 14 or later, openssl, and curl 7.82 or later. Run `stet build` at the top of the project, and then run these commands there, in one shell. The first ones start the server on a new, empty database, unless you've set `DATABASE_URL`, and wait until it answers.

```sh
export ADMIN_TOKEN=$(openssl rand -hex 16)
DATA=$(mktemp -d) kit/bin/with-database tmp/main > server.log 2>&1 &
URL=http://127.0.0.1:${PORT:-8080}
curl -fs --retry 60 --retry-delay 1 --retry-connrefused -o /dev/null "$URL/healthz"

call() { route=$1; shift; curl -fsS "$URL$route" -H "Authorization: Bearer $ADMIN_TOKEN" "$@"; echo; }
```

Now set a plan. Ann invites Bo, who invites Cy, who pays $100 and gets a quarter of it back.

```sh
call /plans --json '{"pool_bps": 1000, "max_pool_cents": 5000, "level_bps": [5000, 3000, 2000],
                     "monthly_cap_cents": 10000, "refund_days": 30}'
call /customers --json '{"name": "Ann"}'
call /customers --json '{"name": "Bo", "referrer_id": 1}'
call /customers --json '{"name": "Cy", "referrer_id": 2}'
call /purchases --json '{"reference": "invoice-1", "buyer_id": 3, "amount_cents": 10000}'
call /purchases/1/refunds --json '{"reference": "credit-1", "amount_cents": 2500}'
call /customers/2/statements/$(date -u +%Y-%m)
call /reports/invitations
```

The pool is 10% of the purchase, so Bo gets $5 and Ann $3. The refund takes back $1.25 and $0.75, and the rest is held for 30 days. To pay someone today, set a plan with no refund period, have Cy pay again, and start a payout run.

```sh
call /plans --json '{"pool_bps": 1000, "max_pool_cents": 5000, "level_bps": [5000, 3000, 2000],
                     "monthly_cap_cents": 10000, "refund_days": 0}'
call /purchases --json '{"reference": "invoice-2", "buyer_id": 3, "amount_cents": 10000}'
call /payout-runs --json '{"reference": "first-run", "minimum_cents": 100}'
call /payout-runs/1/payouts
call /balances
kill $!
```

The run pays Ann $3 and Bo $5, and its list of payouts is what the bank should send. The balances show that $6 from the first purchase is still held. The last command stops the server.

## Run it for real
`stet release` builds out/main. Set `DATABASE_URL` to your database's URL, and `ADMIN_TOKEN` to a secret of at least 16 bytes, without which the server won't start. It creates its tables when it starts, and several copies can share one database. `HOST` and `PORT` change its address, and `HOSTS` lists the names that it answers to.

## Routes
Send a token as `Authorization: Bearer …`. The admin can also do all that billing staff and marketers can.

| Route | Who | What it takes or gives |
|-|-|-|
| `POST /staff`, `GET /staff` | admin | `name`, and a `role` of `billing` or `marketer` |
| `POST`, `DELETE /staff/:id/token` | admin | Gives a new `token` in place of the last, or revokes it |
| `POST /customers` | billing | `name`, and perhaps a `referrer_id` |
| `GET /customers`, `GET /customers/:id` | billing | |
| `PUT /customers/:id/referrer` | billing | `referrer_id`, or null for nobody. A loop gets 409 |
| `PUT /customers/:id/active` | billing | `is_active` |
| `PUT /customers/:id/payouts-paused` | billing | `payouts_paused`. Runs pass over a paused customer |
| `POST /customers/:id/token` | billing | Gives the customer a new `token` in place of the last |
| `POST /purchases` | billing | `reference`, `buyer_id` and `amount_cents`. Gives the rewards |
| `POST /purchases/:id/refunds` | billing | `reference` and `amount_cents`. Gives the reversals |
| `GET /purchases/:id`, `GET /purchases/:id/refunds` | billing | |
| `POST /payout-runs` | billing | `reference` and `minimum_cents`. Pays everyone who is owed at least that, and gives the `payout_count` and `total_cents` |
| `POST /customers/:id/settle` | billing | `reference`. Clears that customer's account with one payout, however small, and gives a run with their `customer_id`. It's 409 `cannot_settle` if they're paused, have rewards that are still held, or aren't owed anything |
| `GET /payout-runs` | billing | Runs and settlements, newest first |
| `GET /payout-runs/:id/payouts` | billing | What the bank should send, in order of customer |
| `POST /payouts/:id/return` | billing | Records that the bank sent it back, so that it's owed again, which can't be undone. It takes the payout's `id`, and not the `number` in a statement. To be sure of it, send its `customer_id`, its `cents` or both. If either differs, it's 409 `wrong_payout` and nothing changes |
| `GET /balances` | billing | The `customers` who have something held or owed, or a debt, and the totals of all three |
| `POST /plans` | marketers | The terms below, for purchases from now on |
| `GET /plans` | any staff | Newest first, so the first is in force |
| `GET /reports/invitations?from=&to=` | marketers | Original invitations, most lasting revenue first. The optional dates pick the purchases |
| `GET /me` | customers | Their own record, with their id and whether their payouts are paused |
| `GET /customers/:id/statements/2027-03` | that customer, billing | The month's opening and closing balances, held, released and owed, its totals and its lines |
| `GET /healthz` | anyone | |

| A plan's terms | |
|-|-|
| `pool_bps`, `max_pool_cents` | The pool is this part of a purchase, in hundredths of a percent, up to this limit |
| `level_bps` | Each level's share of the pool, nearest referrer first. Each is less than the one before, and they add up to at most 10000 |
| `monthly_cap_cents` | The most that one customer earns in a month |
| `refund_days` | How long rewards are held |

A `reference` is the billing system's own id. Sending one again gives the same purchase, refund or run, or 409 if the details differ. Runs and settlements share their references, and go by those alone. To retry another write safely, send an `idempotency-key` header. A key lasts about a day: one was honored after 23 hours, and not after 25. It belongs to whoever sent it, and gets 409 `key_reused` with a different request.

A list, or a statement's lines, comes in pages of up to 200: pass its `next` as `?after=`. An error is `{"error": "…"}`, often with a `code` or a `field`.

## Speed and limits
- A customer may get any number of rewards that fits under the cap. But each purchase adds up its earners' rewards for the month, so it takes about 7 ms at first, 40 ms after 50,000 and 140 ms after 200,000. Purchases with an earner in common take turns.
- A run, and each page of the balances, adds up every reward ever made. A run that pays 50,000 customers takes about 2.5 s, or 4.5 s with a million rewards. A page takes about 0.2 s, or 1.6 s. A page has 30 s like any request, and a run has 30 s for each of its statements once it has its turn.
- A server has room for about 3 waiting runs and settlements for each MiB of its memory limit. Any more get 503 if none comes free in 30 s. Those that are waiting when it stops get 504, and can be sent again. Between them they use one of its connections to the database, so keep `SQL_POOL` at 4 or more for other requests to go on.

## What's proved, and what's only tested
The arithmetic is proved. For any amounts, a purchase's rewards fit inside its pool and under each customer's cap, a refund takes back its share of those rewards and no more, and a statement's figures add up.

Everything that reads or writes the database is only tested. That includes finding the figures that go into that arithmetic, and all of paying out, the balances, the report and who may see what. The main test runs random histories on the server and on a plain model of it, and compares every answer.

As a last defense, the database itself refuses a reward or a payout that's too large, a loop of referrers, and changes to past records. That's checked on every write, and isn't proved.

The rest of this page has the details. A number in parentheses is that of a rule in NOTES.md.

### Proved
- A pool is the plan's part of the price, rounded down, up to its limit. The rewards for a purchase never add up to more than its pool (1).
- The levels go to the nearest active customers above the buyer, in order. Each gets its share of the pool, rounded down, or what's left under that customer's monthly cap if that's less (4).
- However a refund is split up, a reward loses the refunded part of itself, rounded up to a cent. It never loses more than was awarded, and a full refund takes it all (2).
- Working out a pool, a reward or a reversal never overflows.
- A purchase's original invitation is the top link of the buyer's chain.
- No cent appears or vanishes between a statement's opening and closing balances. What it shows as owed is the released balance, less the payouts, plus the returns.

These proofs start from the plan, the chain, a month's earnings, the earlier refunds and the sum of each kind of line in a statement. Reading those, and saving the results, is only tested.

### Checked by the database
Whichever program writes, the rules in src/schema/ make sure of the following.
- A purchase is dated now, and has the pool and the refund period of the plan in force. Its rewards fit in that pool, and are released when that period ends (1, 5).
- A reward is added with its purchase, and goes to the active customer at its level, who isn't the buyer. It's within that level's share and the monthly cap (4).
- Refunds don't exceed their purchase, and a reward's reversals add up to its refunded part (2).
- Nobody is their own referrer (3), and no reference is used twice (6).
- A payout isn't more than its customer was owed at its time, even if it's marked as returned. It doesn't take what a later run has paid, or share its number with another (9). A settlement pays only its own customer (10).
- Whoever adds a run or a payout takes a turn, and a refund is dated after any run that it was too late for (9).
- No customer, plan, purchase, reward, refund, reversal, run or payout is deleted. Only a customer can be changed, apart from the running totals of refunds, a run's true count and total, and one return of each payout.

Another program has to add rewards in a serializable transaction, and payouts in one at **read committed**, or they're refused. What was owed goes by dates, as in a statement. So if its run is dated no later than a refund, that counts as a late refund, and leaves a debt.

The checks guard against giving too much, and miss some other mistakes.
- They don't notice a reward that's too small or left out, a wrong original invitation, or which refund a reversal is listed under. Nor do they notice a refund that's dated before its purchase, which makes the statements in between show a negative balance.
- They don't notice a payout that's too small, left out, under its run's minimum, made to a paused customer or added to an earlier run. Nor do they notice a settlement that leaves something in the account, or check the count and total that a new run is added with.
- The plan, the chain and the cap are checked as a row is added, so rows from before those checks existed weren't put through them.
- They don't stop a writer who sets out to get round them. One can pass the cap, for example, by marking rewards as reversed for part of a transaction. The tables' owner can also switch them off, as loading past purchases requires.

### Only tested
`stet test` runs these, and `stet prove` runs the proofs.
- The model is compared on each purchase, refund, run and settlement, and on the balances, every month's statement and the report. The clock is set back in some histories.
- Releases (5), and the ends of months and days, are tried at the very moment and a microsecond before it.
- Statements are read down line by line, to see that none shows a payout of more than was owed (9). Refunds and runs are stopped partway to overtake each other, and another program adds random payouts among the server's writes.
- A settlement (10) is tried with one cent still held, on both sides of a release, and while a refund is stopped partway.
- A return (11) is tried with each mix of a right, wrong or missing customer and sum.
- Each role tries each route (7). Customers with equal rewards and payouts get the same statements, cursors included, whoever bought and whichever runs paid them. No reply to a customer changes with a purchase and a run that were only for someone else.
- Each role's token is ended while its requests are being sent, and during a run (8). Each write is also tried with a used, an unused and a blank idempotency key.
- Every other route is called while 700 runs and settlements wait for 45 s (12).
- Purchases race each other, refunds, and changes of referrer, activity and plan. Runs and settlements race each other, purchases, refunds, returns and pauses. Purchases, refunds, runs, settlements and returns are also sent again after crashes (6). Only a sample of the possible timings and faults is tried.

`stet test --scripts` also runs the scripts in test/ on the built server, and needs Python, psql, curl and openssl. They run the example above, and race two real copies of the server. They try a chain of 100,000 customers, a month of 50,000 rewards, settlements under load, and a run that pays 50,000 customers while purchases and refunds are being posted. They also have psql try to pay twice at each isolation level. slow/month_end.py, which is run by hand, has up to 800 settlements wait for a run over a million rewards.
