# Reviews

## 2027-01-06, at e6bd13e
One bug, which delays requests. I found no lost data, no cent paid twice, and no way to see or change what isn't one's own.

### What I tried
All of this was on the built server and Postgres 15. Large histories were loaded by SQL.
- Every route as a stranger, a customer, a marketer and billing staff. Odd references and amounts, bad cursors, the years 0 and 9999, and reused references and idempotency keys.
- 24 callers on two servers, with about 19,000 purchases, refunds, runs, settlements, returns and changes to 12 customers. One server was killed three times. Afterwards the receipts, runs, balances and paged statements agreed to the cent, no pool or cap was passed, and no payout was more than was owed.
- Runs that pay 50,000 customers, with stale table statistics, with a million rewards, and among purchases and refunds. They took 1.3 to 6.8 s. A run that was killed partway paid nothing, and paid once when it was sent again.

### Bug: settlements that wait for a run hold up purchases, refunds, statements and pauses
- **Input.** One server with the default settings has 50,000 customers with 20 released rewards each. Post a run with a minimum of 1,000. After 0.2 s, send 13 settlements at once, for customers who are owed less than that. After another 0.2 s, post a purchase and a refund, read a statement, and send `PUT /customers/:id/payouts-paused`, all for other customers.
- **Right answer.** Those four are answered while the run is at work. NOTES.md says "Runs take turns. Everything else goes on during a run". A batch of settlements is a likely use, since the ticket has 73 customers to settle.
- **What it did.** All four waited until the run ended, and took about 3.15 s each. Without the settlements they took at most 0.05 s. It's the same with 73 settlements, 14 copies of one settlement, or 14 repeats of the run itself. With one reward for each customer, the wait was 1.3 s. All four succeeded in the end.

### For the owner to decide
NOTES.md allows each of these, so they aren't counted as bugs. I saw each one, and each could hurt someone.
1. **One held cent stops a settlement.** Bo was inactive, owed 500, and had 1 cent held. He got 409 `cannot_settle`, with a date 30 days away. This is the open question in NOTES.md.
2. **A pause or a revoked token doesn't stop a payout that's under way.** A pause got 200 about 4 s before a run ended, and the run still paid that customer 9,500. A member of staff's token was revoked while their settlement waited for that run, and it was paid 4 s later. Neither reply warns of it, which matters if fraud is suspected.
3. **A run made while the clock is fast misdates all that follow it.** To stand in for one, I added an empty run by SQL, dated a year ahead. Ann's settlement of 225 and a late refund were then dated 2028 too. Her statement and the balances went on showing her as owed 225, while settling her again said that there's nothing to pay. No route puts that right.
4. **With a refund period of 0 days, a statement can show a settlement that didn't clear the account.** In the race above, 213 of 562 settlements left something owed at their line. Releases and returns from the 0.1 s before each one account for that. The money stays owed, and needs another payout.
5. **A late refund leaves a settled customer in debt.** Bo was settled for 500, a quarter of the purchase was refunded, and he was back in the balances at -125. He has left, so nothing will clear it.

I also saw two limits that the owner has already accepted. A buyer who filled a referrer's cap and was refunded cost them the reward for a purchase in between. A customer's token still worked after the token of the member of staff who issued it was revoked.
