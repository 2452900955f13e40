# Notes

## Open questions
SPEC.md doesn't settle these. Each has the answer that the program gives today.

- **May a refund come after the refund period?** Yes. The money has gone back to the buyer either way, so the refund is recorded, and its reversals come out of rewards that were already released.
- **Who gets an inactive customer's share?** The next active customer up the chain. An inactive customer doesn't use up a level.
- **Who gets what a monthly cap cuts off?** Nobody. It isn't passed up the chain or carried into the next month.
- **Does a reversal make room under the cap again?** Yes, in the month of the purchase, but only for later purchases. Rewards that the cap had already cut aren't topped up. So a buyer who fills a referrer's cap and is then refunded costs them the rewards for every purchase in between.
- **What is an "original invitation"?** The top link of the buyer's chain on the day of the purchase: the invitation made by someone whom nobody invited.
- **What is "lasting revenue"?** Purchases whose refund period has ended, less their refunds.
- **May a customer work something out from their own rewards?** Yes. A statement shows each reward's time, level and cents. So someone who invited one person can tell who bought, and someone who knows the rates can estimate the price.
- **How are rewards paid out?** They aren't, here. Paying a statement's released balance is another system's job. A late refund can still lower that balance, so that system has to be able to recover what it has paid.
- **Should a customer's token end when the member of staff who issued it leaves?** No, since that would lock out the customers. But someone who kept a copy can read that customer's statements until it's replaced, and nothing records who issued it.
- **Should the report's pages be of one moment?** They aren't. Each page ranks the invitations afresh, so one that rises past the pages already read is left out, and one that falls may be shown twice.
- **How many rewards may one customer get in a month?** Any number that fits under the cap. But each purchase adds up its earners' rewards for the month, so it takes about 7 ms at first, 40 ms after 50,000 and 140 ms after 200,000. Purchases with an earner in common take turns.

## What must always hold
1. The rewards for a purchase never add up to more than its pool, in whole cents.
2. A refund takes back what was really awarded, from those who got it, however the chain or the rates have changed. A full refund takes back every cent, and no refund takes more.
3. Nobody is their own referrer, at any depth.
4. Nobody is awarded anything while inactive, past their monthly cap, or for their own purchase.
5. No reward is released before its purchase's refund period ends.
6. A purchase or a refund counts once, however often it's sent.
7. A customer sees only their own rewards, and can't count anyone else's. Only billing staff post money, and only marketers set rates, apart from the admin, who can do both.
8. A token that's been replaced or revoked gets 401, even for a request that was still being sent.

## Other rules
- There's one currency. An amount is at most 100,000,000,000 cents, a refund period at most 3,650 days, and a name or a reference at most 200 characters.
- Days and months are in UTC.
- A purchase or a refund is dated when it's posted, and can't be backdated. A purchase uses the plan, the chain and the active customers of that moment.
- A purchase that overlaps a change of plan, referrer or activity may count as coming before it, even if the change is answered first. So may a request that's already at work in the database when its token ends.
- A purchase is refused with 409 until there's a plan. To pause rewards, set a plan whose `pool_bps` is 0.
- The cents that rounding leaves in a pool, and the shares of levels that nobody fills, stay with the business. A reward of 0 cents isn't recorded.
- The cap is that of the plan in force, and counts all that the customer has earned that month under any plan. Lowering it takes nothing back.
- A reward is released at the very moment that the refund period ends, and a refund at that moment comes after the release.
- A new plan doesn't change when earlier rewards are released.
- An inactive customer keeps the rewards that they have, and can still read statements. Their own purchases still reward those above them.
- Changing a customer's referrer moves everyone below them too, for later purchases only.
- A statement doesn't say who bought or for how much, and shows nothing that hasn't happened yet. A reversal is in the month of its refund.
- A statement's `reward_id` counts that customer's own rewards from 1. Billing staff see it as the reward's `number` in a purchase.
- The report leaves out purchases by customers whom nobody invited, and its `buyers` includes those who were refunded in full. Ties go to the invitation with more pending revenue.
- No customer, purchase, reward, refund or plan can be deleted, and only a customer can be edited.
