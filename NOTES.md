# Notes

## Open questions
SPEC.md doesn't settle these. Each has the answer that the program gives today.

- **May a refund come after the refund period?** Yes. The money has gone back to the buyer either way, so the refund is recorded, and its reversals come out of rewards that were already released.
- **Who gets an inactive customer's share?** The next active customer up the chain. An inactive customer doesn't use up a level.
- **Who gets what a monthly cap cuts off?** Nobody. It isn't passed up the chain or carried into the next month.
- **Does a reversal make room under the cap again?** Yes, in the month of the purchase. Otherwise a buyer could use up a referrer's cap by buying and refunding. Rewards that the cap had already cut aren't topped up.
- **What is an "original invitation"?** The top link of the buyer's chain on the day of the purchase: the invitation made by someone whom nobody invited.
- **What is "lasting revenue"?** Purchases whose refund period has ended, less their refunds.
- **How are rewards paid out?** They aren't, here. A statement's released balance is all that the customer has earned for good, and paying it is another system's job.

## What must always hold
1. The rewards for a purchase never add up to more than its pool, in whole cents.
2. A refund takes back what was really awarded, from those who got it, however the chain or the rates have changed. A full refund takes back every cent, and no refund takes more.
3. Nobody is their own referrer, at any depth.
4. Nobody is awarded anything while inactive, or past their monthly cap.
5. No reward is released before its purchase's refund period ends.
6. A purchase or a refund counts once, however often it's sent.
7. A customer sees only their own rewards. Only billing staff post money, and only marketers set rates, apart from the admin, who can do both.
