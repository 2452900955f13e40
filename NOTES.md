# Notes

## Open questions
None.

## What must always hold
1. The rewards for a purchase never add up to more than its pool, in whole cents.
2. A refund takes back what was really awarded, from those who got it, however the chain or the rates have changed. A full refund takes back every cent, and no refund takes more.
3. Nobody is their own referrer, at any depth.
4. Nobody is awarded anything while inactive, past their monthly cap, or for their own purchase.
5. No reward is released before its purchase's refund period ends.
6. A purchase, a refund, a payout run or a return counts once, however often it's sent. Each is saved whole or not at all.
7. A customer sees only their own rewards and payouts, and can't count anyone else's. Only billing staff post money or pay it out, and only marketers set rates, apart from the admin, who can do both.
8. A token that's been replaced or revoked gets 401, even for a request or a repeat that was still being sent, or a run or a settlement that was waiting for its turn.
9. No cent is paid twice, and no payout is more than its customer's statement shows that they were owed at that moment, however runs, refunds and returns overlap or are sent again, and whichever program writes the payout.
10. A settlement clears its customer's account, and pays nobody else.
11. Sending a settlement again pays nothing more.
12. A return never changes a payout other than the one that its body describes.
13. Only runs and settlements wait for a run, however many of them there are.

## Other rules
- There's one currency. An amount in a plan, a purchase or a refund is at most 100,000,000,000 cents, a refund period at most 3,650 days, and a name or a reference at most 200 characters.
- Days and months are in UTC.
- A purchase, a refund or a run is dated when it's posted, and can't be backdated. A purchase uses the plan, the chain and the active customers of that moment.
- A purchase that overlaps a change of plan, referrer or activity may count as coming before it, even if the change is answered first. So may a request that's already at work in the database when its token ends. A run or a settlement is at work once it has its turn.
- A purchase is refused with 409 until there's a plan. To pause rewards, set a plan whose `pool_bps` is 0.
- An inactive customer doesn't use up a level, so their share goes to the next active customer up the chain.
- What a monthly cap cuts off goes to nobody. It isn't passed up the chain or carried into the next month.
- A reversal makes room under the cap of its purchase's month, but only for later purchases. Rewards that the cap had already cut aren't topped up. A payout makes no room.
- A refund may come after the refund period. Its reversals then come out of rewards that were already released, and perhaps paid.
- The cents that rounding leaves in a pool, and the shares of levels that nobody fills, stay with the business. A reward of 0 cents isn't recorded.
- The cap is that of the plan in force, and counts all that the customer has earned that month under any plan. Lowering it takes nothing back.
- A reward is released at the very moment that the refund period ends, and a refund at that moment comes after the release.
- A new plan doesn't change when earlier rewards are released.
- An inactive customer keeps the rewards that they have, and can still read statements. Their own purchases still reward those above them.
- Changing a customer's referrer moves everyone below them too, for later purchases only.
- A statement doesn't say who bought or for how much, and shows nothing that hasn't happened yet. A reversal is in the month of its refund.
- A statement's `reward_id` counts that customer's own rewards from 1. Billing staff see it as the reward's `number` in a purchase.
- An original invitation is the top link of the buyer's chain on the day of the purchase: the invitation made by someone whom nobody invited.
- Lasting revenue is the purchases whose refund period has ended, less their refunds.
- The report leaves out purchases by customers whom nobody invited, and its `buyers` includes those who were refunded in full. Ties go to the invitation with more pending revenue.
- No customer, purchase, reward, refund, plan, run or payout can be deleted. Only a customer can be edited, and a payout marked as returned.

### Payouts
- A customer is owed their released balance, less their payouts that haven't been returned. Held rewards never count, and rewards that were released before there were payouts count as unpaid.
- A late refund can take what's owed below zero, and no other balance can be. Later releases clear that debt before anything more is paid. Nothing collects it or writes it off.
- A run gives each customer who is owed at least its minimum one payout of all that they're owed, even if they're inactive. It passes over a paused customer, who still earns and is still owed.
- Customers see that their payouts are paused, in `GET /me`.
- A returned payout is owed again from that moment. Its run's count and total stay as they were. A return can't be undone.
- A return's `customer_id` or `cents` can't be null, which gets 400. A body that can't be read gets 400 even if there's no such payout.
- A payout doesn't lower a statement's `released_cents`. A payout's `number` counts that customer's own from 1.
- Lines with the same time come in this order: awards, releases, payouts by number with each one's return after it, and reversals.
- Runs take turns. One waits for as long as those ahead of it take, even if its sender hangs up, and may not be served in the order that it was sent.
- Everything else goes on during a run, and a purchase, a return or a pause that overlaps one may count as coming after it, even if it's answered first. So after pausing a customer, check any run that was already at work.
- A refund that comes too late for a run is never dated before it, unless its rewards were still held at that run. If it would be, because they overlap or the clock was set back, it's dated a microsecond after the run.
- If the clock is set back, a run isn't dated before the last run, or a return before its payout. A run still deducts every refund and payout, and doesn't pay a release or a return that's now in the future. Like statements, `GET /balances` leaves out whatever is dated later than the present.

### Settlements
- A settlement is a run, so it takes its turn with the others, and the rules above on overlaps and dates apply to it.
- It's refused while the customer is paused, has any cent held, or is owed nothing or less. A held reward that's been reversed in full doesn't count.
- A customer with held rewards waits to be settled, and the refusal says until when. An active customer whose invitees keep buying may always have something held, so make them inactive first.
- Sending it again gives the same run, even if the customer has since been paused, earned more or had the payout returned. An unknown customer gets 404, even with a used reference.
- It doesn't close the account. A later reward, refund or return puts the customer back in the balances.
- A return or a release that's later than the settlement's start, through an overlap or a clock that was set back, counts as held. But a return, or a reward with no refund period, that's also later than the settlement's `posted_at` just comes after it. The balances may list a settled customer until the clock reaches the dates of the settlement and the refunds that it deducted.

### Known limits
- A statement shows each reward's time, level and cents. So someone who invited one person can tell who bought, and someone who knows the rates can estimate the price.
- A buyer who fills a referrer's cap and is then refunded costs them the rewards for every purchase in between.
- A partial refund goes by proportion, even if the purchase reached the pool's limit. So it can leave less than the smaller purchase would have earned.
- A run that's made while the clock is fast dates later runs in the future too, until the clock catches up. The balances and statements don't show their payouts until then.
- A customer's token doesn't end when the member of staff who issued it leaves. Someone who kept a copy can read that customer's statements until it's replaced, and nothing records who issued it.
- Each page of the report ranks the invitations afresh, so one that rises past the pages already read is left out, and one that falls may be shown twice.
- A customer may get any number of rewards that fits under the cap. But each purchase adds up its earners' rewards for the month, so it takes about 7 ms at first, 40 ms after 50,000 and 140 ms after 200,000. Purchases with an earner in common take turns.
- A run, and each page of the balances, adds up every reward ever made. A page has 30 s like any request, and a run has 30 s for each of its statements once it has its turn. A run that pays 50,000 customers takes about 2.5 s, or 4.5 s with a million rewards. A page takes about 0.2 s, or 1.6 s.
- A server has room for about 3 waiting runs and settlements for each MiB of its memory limit. Any more get 503 if none comes free in 30 s. Those that are waiting when it stops get 504, and can be sent again. Between them they use one of its connections to the database, so rule 13 needs a `SQL_POOL` of at least 4.
