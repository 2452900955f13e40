# Referral Reward Chains

An HTTP service on Postgres that shares a capped reward up the chain of customers who invited a buyer, and reverses those rewards after a refund. SPEC.md is the brief, and NOTES.md has the rules.
