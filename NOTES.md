# Notes

## What must always hold
1. The rewards for a purchase never add up to more than its pool, in whole cents.
2. A refund takes back what was really awarded, from those who got it, however the chain or the rates have changed. A full refund takes back every cent, and no refund takes more.
3. Nobody is their own referrer, at any depth.
4. Nobody is awarded anything while inactive, past their monthly cap, or for their own purchase.
5. No reward is released before its purchase's refund period ends.
6. A purchase, a refund, a payout run, a settlement or a return counts once, however often it's sent. Each is saved whole or not at all.
7. A customer sees only their own rewards and payouts, and can't count anyone else's. Only billing staff post money or pay it out, and only marketers set rates, apart from the admin, who can do both.
8. A token that's been replaced or revoked gets 401, even for a request or a repeat that was still being sent, or a run or a settlement that was waiting for its turn.
9. No cent is paid twice, and no payout is more than its customer's statement shows that they were owed at that moment, however runs, refunds and returns overlap or are sent again, and whichever program writes the payout.
10. A settlement clears its customer's account, and pays nobody else.
11. A return never changes a payout other than the one that its body describes.
12. Only runs and settlements wait for a run, however many of them there are.

## Other rules
- There's one currency. An amount in a plan, a purchase or a refund is at most 100,000,000,000 cents, a refund period at most 3,650 days, and a name or a reference at most 200 characters.
- Days and months are in UTC.
- A customer's token doesn't end when the member of staff who issued it leaves. Someone who kept a copy can read that customer's statements until it's replaced, and nothing records who issued it.

### Rewards
- A purchase is refused with 409 until there's a plan. To pause rewards, set a plan whose `pool_bps` is 0.
- A purchase uses the plan, the chain and the active customers of the moment that it's posted. Changing a customer's referrer moves everyone below them too.
- An inactive customer doesn't use up a level, so their share goes to the next active customer up the chain. They keep the rewards that they have, are still paid, and can still read statements. Their own purchases still reward those above them.
- The cap is that of the plan in force, and counts all that the customer has earned that month under any plan. Lowering it takes nothing back.
- The business keeps what a cap cuts off, the cents that rounding leaves in a pool, and the shares of levels that nobody fills. None of it is passed up the chain or carried into the next month. A reward of 0 cents isn't recorded.
- Only a reversal makes room under a cap. The room is in its purchase's month, and rewards that the cap had already cut aren't topped up. So a buyer who fills a referrer's cap and is then refunded costs them the rewards for every purchase in between.
- A reward is released at the very moment that its purchase's refund period ends, whatever later plans say. A refund at that moment comes after the release.
- A partial refund goes by proportion, even if the purchase reached the pool's limit. So it can leave less than the smaller purchase would have earned.

### Payouts
- A customer is owed their released balance, less their payouts that haven't been returned. Held rewards never count.
- A refund may come after the refund period, and reverse rewards that were released and perhaps paid. That can take what's owed below zero, and no other balance can be. Later releases clear the debt before anything more is paid. Nothing collects it or writes it off.
- A run makes one payout for each customer that it pays, of all that they're owed. A paused customer still earns and is still owed.
- A returned payout is owed again from that moment. Its run's count and total stay as they were.
- A return's `customer_id` or `cents` can't be null, which gets 400. A body that can't be read gets 400 even if there's no such payout.

### Settlements
- A customer with any cent held waits to be settled, and the refusal says until when. A held reward that's been reversed in full doesn't count. An active customer whose invitees keep buying may always have something held, so make them inactive first.
- A repeat gives the same run, even if the customer has since been paused, earned more or had the payout returned. An unknown customer gets 404, even with a used reference.
- A settlement doesn't close the account. A later reward, refund or return puts the customer back in the balances.

### Statements and the report
- A statement doesn't say who bought or for how much. But it shows each reward's time, level and cents, so someone who invited one person can tell who bought, and someone who knows the rates can estimate the price.
- A statement's `reward_id` and `payout_number` count that customer's own rewards and payouts from 1. Billing staff see each as its `number`.
- A reversal is in the month of its refund. Lines with the same time come in this order: awards, releases, payouts by number with each one's return after it, and reversals.
- An original invitation is the top link of the buyer's chain on the day of the purchase: the invitation made by someone whom nobody invited.
- Lasting revenue is the purchases whose refund period has ended, less their refunds.
- The report leaves out purchases by customers whom nobody invited, and its `buyers` includes those who were refunded in full. Ties go to the invitation with more pending revenue.
- Each page of the report ranks the invitations afresh, so one that rises past the pages already read is left out, and one that falls may be shown twice.

### Writes that overlap, and a clock that's set back
A settlement is a run, so what these say of a run holds for a settlement too.
- Runs take turns. One waits for as long as those ahead of it take, even if its sender hangs up, and may not be served in the order that it was sent.
- Work that's under way may miss a change, and count as coming before it, even if the change is answered first. A purchase may miss a change of plan, referrer or activity. A run that has its turn may miss a purchase, a return or a pause, so after pausing a customer, check any run that was at work. Any request that's at work in the database may miss the end of its token.
- A purchase, a refund, a run or a return is dated when it's posted, and can't be backdated. If the clock is set back, a refund still isn't dated before its purchase, a run before the last run, or a return before its payout. So a run that's made while the clock is fast dates later runs in the future too.
- A refund that comes too late for a run is never dated before it, unless its rewards were still held at that run. If it would be, it's dated a microsecond after the run.
- Statements and the balances leave out whatever is dated in the future. A run deducts every refund and payout whatever its date, and doesn't pay a release or a return that's in the future. So the balances may list a customer who has been paid or settled, until the clock catches up.
- A return or a release that's later than a settlement's start counts as held. But a return, or a reward with no refund period, that's also later than the settlement's `posted_at` just comes after it.
