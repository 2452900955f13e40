# Referral Reward Chains

An HTTP service on Postgres that shares a capped reward up the chain of customers who invited a buyer, and reverses exactly those rewards after a refund. Billing staff post purchases and refunds and pay out released rewards, marketers set the rates and see which invitations paid off, and customers get monthly statements. NOTES.md has the rules, and the choices that SPEC.md left open.

## Run it
Build it with `stet release`. It needs Postgres 14 or later, and creates its tables when it starts. Several copies can share one database.

    export ADMIN_TOKEN=$(openssl rand -hex 16)
    export DATABASE_URL=postgres://localhost/referrals
    out/main &
    URL=http://127.0.0.1:8080

HOST and PORT change the address, and HOSTS lists the names that it answers to. Now Ann invites Bo, who invites Cy, who pays $100 and gets a quarter of it back:

```sh
call() { route=$1; shift; curl -fsS "$URL$route" -H "Authorization: Bearer $ADMIN_TOKEN" "$@"; echo; }

call /plans --json '{"pool_bps": 1000, "max_pool_cents": 5000, "level_bps": [5000, 3000, 2000],
                     "monthly_cap_cents": 10000, "refund_days": 30}'
call /customers --json '{"name": "Ann"}'
call /customers --json '{"name": "Bo", "referrer_id": 1}'
call /customers --json '{"name": "Cy", "referrer_id": 2}'
call /purchases --json '{"reference": "invoice-1", "buyer_id": 3, "amount_cents": 10000}'
call /purchases/1/refunds --json '{"reference": "credit-1", "amount_cents": 2500}'
call /customers/2/statements/$(date -u +%Y-%m)
call /reports/invitations
```

The pool is 10% of the purchase, so Bo gets $5 and Ann $3. The refund takes back $1.25 and $0.75, and the rest is held for 30 days.

## Routes
Send a token as `Authorization: Bearer …`. The admin can also do all that billing staff and marketers can.

| Route | Who | What it takes or gives |
|-|-|-|
| `POST /staff`, `GET /staff` | admin | `name`, and a `role` of `billing` or `marketer` |
| `POST`, `DELETE /staff/:id/token` | admin | Gives a new `token` in place of the last, or revokes it |
| `POST /customers` | billing | `name`, and perhaps a `referrer_id` |
| `GET /customers`, `GET /customers/:id` | billing | |
| `PUT /customers/:id/referrer` | billing | `referrer_id`, or null for nobody. A loop gets 409 |
| `PUT /customers/:id/active` | billing | `is_active` |
| `PUT /customers/:id/payouts-paused` | billing | `payouts_paused`. Runs pass over a paused customer |
| `POST /customers/:id/token` | billing | Gives the customer a new `token` in place of the last |
| `POST /purchases` | billing | `reference`, `buyer_id` and `amount_cents`. Gives the rewards |
| `POST /purchases/:id/refunds` | billing | `reference` and `amount_cents`. Gives the reversals |
| `GET /purchases/:id`, `GET /purchases/:id/refunds` | billing | |
| `POST /payout-runs` | billing | `reference` and `minimum_cents`. Pays everyone who is owed at least that, and gives the `payout_count` and `total_cents` |
| `POST /customers/:id/settle` | billing | `reference`. Clears that customer's account with one payout, however small, and gives a run with their `customer_id`. It's 409 `cannot_settle` if they're paused, have rewards that are still held, or aren't owed anything |
| `GET /payout-runs` | billing | Runs and settlements, newest first |
| `GET /payout-runs/:id/payouts` | billing | What the bank should send, in order of customer |
| `POST /payouts/:id/return` | billing | Records that the bank sent it back, so that it's owed again. It takes the payout's `id`, and not the `number` in a statement. To be sure of it, send its `customer_id`, its `cents` or both. If either differs, it's 409 `wrong_payout` and nothing changes |
| `GET /balances` | billing | The `customers` who have something held or owed, or a debt, and the totals of all three |
| `POST /plans` | marketers | The terms below, for purchases from now on |
| `GET /plans` | any staff | Newest first, so the first is in force |
| `GET /reports/invitations?from=&to=` | marketers | Original invitations, most lasting revenue first. The optional dates pick the purchases |
| `GET /me` | customers | Their own record, with their id |
| `GET /customers/:id/statements/2027-03` | that customer, billing | The month's opening and closing balances, held, released and owed, its totals and its lines |
| `GET /healthz` | anyone | |

| A plan's terms | |
|-|-|
| `pool_bps`, `max_pool_cents` | The pool is this part of a purchase, in hundredths of a percent, up to this limit |
| `level_bps` | Each level's share of the pool, nearest referrer first. Each is less than the one before, and they add up to at most 10000 |
| `monthly_cap_cents` | The most that one customer earns in a month |
| `refund_days` | How long rewards are held |

A `reference` is the billing system's own id. Sending one again gives the same purchase, refund or run, or 409 if the details differ. Runs and settlements share their references, and go by those alone. To retry another write safely, send an `idempotency-key` header. A list, or a statement's lines, comes in pages of up to 200: pass its `next` as `?after=`. An error is `{"error": "…"}`, often with a `code` or a `field`.

## Speed and limits
- A customer may get any number of rewards that fits under the cap. But each purchase adds up its earners' rewards for the month, so it takes about 7 ms at first, 40 ms after 50,000 and 140 ms after 200,000. Purchases with an earner in common take turns.
- A run, and each page of the balances, adds up every reward ever made. A run that pays 50,000 customers takes about 2.5 s, or 4.5 s with a million rewards. A page takes about 0.2 s, or 1.6 s. A page has 30 s like any request, and a run has 30 s for each of its statements once it has its turn.
- A server has room for about 3 waiting runs and settlements for each MiB of its memory limit. Any more get 503 if none comes free in 30 s. Those that are waiting when it stops get 504, and can be sent again. Between them they use one of its connections to the database, so keep `SQL_POOL` at 4 or more for other requests to go on.

## What's proved, checked and tested
The numbers are those of the rules in NOTES.md.

### Proved
The proofs cover the calculations below. They don't cover reading the plan, the chain, a month's earnings, earlier refunds or a statement's lines from the database, or saving the results. So each numbered rule is proved only in part, and the next two sections cover the rest.
- A pool is the plan's part of the price, rounded down, up to its limit. The rewards for a purchase never add up to more than its pool (1).
- The levels go to the nearest active customers above the buyer, in order (4).
- Each level gets its share of the pool, rounded down, or what's left under that customer's monthly cap if that's less (4).
- However a refund is split up, a reward loses the refunded part of itself, rounded up to a cent. It never loses more than was awarded, and a full refund takes it all (2).
- A purchase's original invitation is the top link of the buyer's chain.
- No cent appears or vanishes between a statement's opening and closing balances. What it shows as owed is the released balance, less the payouts, plus the returns. These figures and the month's totals are worked out from the sum of each kind of line, and those sums are only tested.

Working out a pool, a reward or a reversal is also proved never to overflow (src/rewards.stet).

Nothing is proved about payout runs, settlements, `GET /balances` or the report's figures, which are worked out in SQL.

### Checked by the database
It refuses these at run time, whichever program writes (src/schema/):
- Rewards that add up to more than their pool, or a pool that isn't what the plan in force gives (1).
- Refunds that exceed their purchase, or a reward whose reversals don't add up to its refunded part (2).
- A customer who is their own referrer (3).
- A reward to the buyer, to an inactive customer, or to anyone but the customer at that level of the chain. A reward above its level's share, past the monthly cap, or added after its purchase (4).
- A backdated purchase, a refund period that isn't the plan's, or a reward with another release time (5).
- A reference that's used twice (6).
- A payout of more than its customer was owed at its time, even if it's marked as returned, or one that's added to an earlier run and takes what a later run has paid. A second payout with the same number (9).
- A payout from a transaction at any isolation level but **read committed** (9).
- A settlement that pays anyone but its customer (10).
- Any change to a saved plan, purchase, reward, refund, reversal, run or payout, apart from the running totals of refunds, a run's true count and total, and one return of each payout. Deleting one of those, or a customer.

It also makes whoever adds a run or a payout take turns, and dates a refund after any run that it was too late for (9).

Where that stops:
- The checks against the plan, the chain and the cap are made as a row is added, so rows from before those checks existed weren't put through them.
- It doesn't notice a reward that's too small or left out, a wrong original invitation, a refund's date, or which refund a reversal is listed under. A refund that another program dates before its purchase makes the statements in between show a negative balance.
- It doesn't notice a payout that's too small, left out, under its run's minimum or to a paused customer, or one that another program adds to an earlier run. Nor does it notice a settlement that leaves something in the account, or check the count and total that a new run is added with.
- The checks catch mistakes, and not a writer who sets out to get round them. One can pass the cap, for example, by marking rewards as reversed for part of a transaction.
- What was owed goes by dates, as in a statement. So if another program's run is dated no later than a refund, that counts as a late refund, and leaves a debt.
- Another program has to add rewards in a serializable transaction, and payouts in one at read committed. The tables' owner can switch the checks off, as loading past purchases requires.

### Only tested
- **Exact answers.** Random histories are compared with a plain model: each purchase's rewards and levels, each refund's reversals, each run's payouts, each settlement or its refusal, the balances, every month's whole statement, and the report's columns, order and dates. The clock is set back in some of them.
- **When a reward shows as released (5).** Statements, refunds and the report are tried at the very moment, and a microsecond before it. So are the ends of months and days.
- **That no statement shows a payout of more than was owed (9).** The statements of those histories are read down line by line. Refunds are also stopped partway while a run overtakes them, and the other way round. Another program also adds random payouts among the server's writes.
- **That a settlement clears its account (10).** It's tried with one cent still held, a microsecond before the release and at it, and while a refund is stopped partway.
- **That a return changes only the payout that it describes (11).** Each mix of a right, wrong or missing customer and sum is tried on payouts that share one or the other.
- **Who may call what, and what a customer can learn (7).** Customers with equal rewards and payouts get the same statements, cursors included, whoever bought, for how much, and whichever runs paid them. No route's reply to a customer changes with a purchase and a run that were only for someone else.
- **That an ended token stops working (8).** Each role tries each of its routes while its token is replaced or revoked, both as the body is being sent and during a run. Each write is also tried with a used, an unused and a blank idempotency key.
- **That only runs and settlements wait for a run (12).** Every other route is called while 700 of them wait for 45 s.
- **Races, crashes and retries (6).** Purchases race each other, refunds, and changes of referrer, activity and plan. Runs and settlements race each other, purchases, refunds, returns and pauses. A sample of the possible timings and faults is tried.

The scripts in test/, which need Python, psql and curl, race two real copies of the server, and try a chain of 100,000 customers, a month of 50,000 rewards, and a run that pays 50,000 customers while purchases and refunds are being posted. They also settle accounts under load, and one with 50,000 rewards, and have psql try to pay twice at each isolation level. slow/month_end.py, which is run by hand, has up to 800 settlements wait for a run over a million rewards.
