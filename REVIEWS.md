# Reviews

## 2027-01-06, at e6bd13e
One bug, which delays requests. I found no lost data, no cent paid twice, and no way to see or change what isn't one's own.

### What I tried
All of this was on the built server and Postgres 15. Large histories were loaded by SQL.
- Every route as a stranger, a customer, a marketer and billing staff. Odd references and amounts, bad cursors, the years 0 and 9999, and reused references and idempotency keys.
- 24 callers on two servers, with about 19,000 purchases, refunds, runs, settlements, returns and changes to 12 customers. One server was killed three times. Afterwards the receipts, runs, balances and paged statements agreed to the cent, no pool or cap was passed, and no payout was more than was owed.
- Runs that pay 50,000 customers, with stale table statistics, with a million rewards, and among purchases and refunds. They took 1.3 to 6.8 s. A run that was killed partway paid nothing, and paid once when it was sent again.

### Bug: settlements that wait for a run hold up purchases, refunds, statements and pauses
- **Input.** One server with the default settings has 50,000 customers with 20 released rewards each. Post a run with a minimum of 1,000. After 0.2 s, send 13 settlements at once, for customers who are owed less than that. After another 0.2 s, post a purchase and a refund, read a statement, and send `PUT /customers/:id/payouts-paused`, all for other customers.
- **Right answer.** Those four are answered while the run is at work. NOTES.md says "Runs take turns. Everything else goes on during a run". A batch of settlements is a likely use, since the ticket has 73 customers to settle.
- **What it did.** All four waited until the run ended, and took about 3.15 s each. Without the settlements they took at most 0.05 s. It's the same with 73 settlements, 14 copies of one settlement, or 14 repeats of the run itself. With one reward for each customer, the wait was 1.3 s. All four succeeded in the end.

### For the owner to decide
NOTES.md allows each of these, so they aren't counted as bugs. I saw each one, and each could hurt someone.
1. **One held cent stops a settlement.** Bo was inactive, owed 500, and had 1 cent held. He got 409 `cannot_settle`, with a date 30 days away. This is the open question in NOTES.md.
2. **A pause or a revoked token doesn't stop a payout that's under way.** A pause got 200 about 4 s before a run ended, and the run still paid that customer 9,500. A member of staff's token was revoked while their settlement waited for that run, and it was paid 4 s later. Neither reply warns of it, which matters if fraud is suspected.
3. **A run made while the clock is fast misdates all that follow it.** To stand in for one, I added an empty run by SQL, dated a year ahead. Ann's settlement of 225 and a late refund were then dated 2028 too. Her statement and the balances went on showing her as owed 225, while settling her again said that there's nothing to pay. No route puts that right.
4. **With a refund period of 0 days, a statement can show a settlement that didn't clear the account.** In the race above, 213 of 562 settlements left something owed at their line. Releases and returns from the 0.1 s before each one account for that. The money stays owed, and needs another payout.
5. **A late refund leaves a settled customer in debt.** Bo was settled for 500, a quarter of the purchase was refunded, and he was back in the balances at -125. He has left, so nothing will clear it.

I also saw two limits that the owner has already accepted. A buyer who filled a referrer's cap and was refunded cost them the reward for a purchase in between. A customer's token still worked after the token of the member of staff who issued it was revoked.

## 2027-01-06, second review, at bbe2f94
Two small bugs. One needs another program to write to the database, and the other is a wrong status. Through the routes alone, I found no wrong sum, no lost data, and no way to see or change what isn't one's own. The code hasn't changed, so the bug above still stands.

### What I tried
I looked where the first review didn't, on the built server and Postgres 15. Large histories were loaded by SQL.
- The edges of a plan, misspelled and doubled JSON fields, broken text, the report's dates, and another customer's statement with one's own id in the query or the body.
- 1.5 million purchases over 25 months, with stale and fresh statistics. The report and the balances took up to 1.5 s, and a statement for a customer with 500,000 rewards up to 2.3 s.
- Up to 32 callers posting purchases for one referrer, among refunds and changes of token, referrer and plan. Also 140 levels with 16 callers, and a database that grows from nearly empty. Every request succeeded. With 200,000 rewards in that referrer's month, the slowest purchase waited 17 s, and other referrers' didn't wait.
- 1,600 writes, each sent until it succeeded, while the link to the database was cut 1,638 times. Each counted once, and the runs paid the exact total.
- A dump and a restore, after which the statements, runs, balances and report were the same.
- An upgrade from 2e018a3 while that build was busy. Two of the old build's 3,000 refunds got 500 as the migrations ran, and saved nothing. The money added up.
- About 35 direct writes to the database, against what README.md says that it refuses or misses.

### Bug 1: the database lets another program pay more than was owed
- **Input.** Use README.md's example with a refund period of 0 days, and stop after the purchase, so that Bo is owed 500. Send this from psql. While it sleeps, refund the whole purchase through the server, and then post a run with a minimum of 1, which pays nobody.

      begin isolation level serializable;
      select pg_sleep(2);
      insert into payout_run (reference, minimum_cents, posted_at) values ('other', 1, now());
      insert into payout (run_id, paid_at, customer_id, number, cents)
        select id, posted_at, 2, 1, 500 from payout_run where reference = 'other';
      commit;

- **Right answer.** The payout is refused. README.md says that the database refuses "a payout of more than its customer was owed at its time", "whichever program writes". This writer isn't dodging a check: it pays what it saw was owed, at the isolation level that README.md asks for with rewards.
- **What it did.** It committed. Bo's statement reads awarded 500, released 500, reversed 500 and then paid 500, and he's owed -500.
- **Two more inputs that it accepts.** If the server settles a customer for 500 during the sleep, a payout numbered 2 pays the same 500 again, at serializable or repeatable read. Read committed refuses that one. And with no overlap, a payout of 1,000,000 to a customer with no rewards is accepted if its `returned_at` equals its `paid_at`.

### Bug 2: an ended token gets 409, and not 401, if its request is a repeat
- **Input.** A member of billing staff sends `POST /customers` with `{"name":"Di"}` and an `idempotency-key`, and gets 201. They send it again, but hold back the body. The admin revokes or replaces their token, and then the body arrives.
- **Right answer.** 401. Rule 8 in NOTES.md says so, "even for a request that was still being sent".
- **What it did.** 409 `already_done`. Nothing was saved, and the first reply wasn't shown again. With an unused key or another body, it's 401.

### For the owner to decide
I saw each of these, and NOTES.md or README.md allows each.
1. **A return of the wrong payout can't be undone, and the next run pays it again.** `POST /payouts/1/return` returned Bo's 499, though its body, which is ignored, named another customer and sum. The next run paid him 499 again. The slip is an easy one, since a statement shows a payout's `number` and this route takes its `id`.
2. **Another program can add a payout to a finished run.** I added 100 for a paused customer to an empty run. Its count and total stayed 0, while its list for the bank had the payout. A new run with a count of 7, a total of 777 and no payouts is accepted too.
3. **A purchase that another program saves without rewards never gets them.** Posting it through the server afterwards gave 201 with no rewards. And a refund that another program backdated left a statement with -1,250 held.
4. **A partial refund can cost more than the smaller purchase would have.** A purchase of 100,000 reached the pool's limit and earned 2,500. Refunding half took back 1,250, though a purchase of 50,000 earns the whole 2,500. At the other end, a refund of 1 cent took a cent from each of two levels.

I also saw a limit that the owner has already accepted: an invitation that rose between two pages of the report was on neither.
