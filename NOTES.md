# Notes

## Open questions
- **Is an estimate within the tolerance enough?** It is for now, with no margin for the luck of the draw. So a very small required sample proves little, and choosing its size is left to the supervisor.
- **Should one bad department stop a store that passes as a whole?** It doesn't for now. It's listed to recount, and the client sees its error.
- **Are shelf totals pieces or money?** They're taken as whole units, and every unit weighs the same.
- **Can counters' own timings be trusted?** Speed comes from the `seconds` that they submit, and nothing checks those.
- **Should standings be live?** They are, and show a counter no other names. But one who polls them can see which row moves when a colleague finishes a shelf, and so work out whose it is. Showing only earlier nights would stop that, though not in a very small crew.
- **May counters see which shelves were drawn?** They can, once their figures are final, so they could restock one to match before it's recounted. The alternative is to show `to_recount` only to auditors and supervisors.
- **May auditors know that a department was restarted?** They do, which tells them that its first count was over the tolerance, though no figure.
- **Should recounts on suspicion flag a department?** They don't, however much they find. It can't then be restarted, and the client sees only how far the corrected total has moved. The alternative is to list it to recount, with no effect on the estimate.
- **Will an accepted store ever have to be erased?** Postgres refuses that, unless its rules are dropped first.

## Rules that must always hold
1. Overcounts and undercounts never cancel out in an error figure.
2. A recount made on suspicion corrects the totals, and never enters the random estimate.
3. Each department's random recounts weigh as much as the shelves that they stand for.
4. A store isn't accepted while a shelf is uncounted, a department has fewer sampled shelves than required, or the estimated error is over the tolerance.
5. Nobody chooses which shelves are sampled, and an auditor never sees the figure that they're checking.
6. Once a store is accepted, its figures never change.
7. A client sees only their own stores, and no reply tells a counter whose the other standings are.
8. Nothing that auditors send can leave a store too large to summarize or accept.

## Other rules
- One server has one crew, and all of its members see every store's layout. An account has one role for good.
- A request that began before its token was revoked may still finish, unless its body took more than a few seconds to arrive.
- An account may have 100 requests open on a server. Any more get 429.
- A store's layout, required samples and tolerance can't be changed. If they're wrong, set out a new stocktake.
- A store has 1 to 200 departments and up to 20,000 shelves, whose labels are unique in it. A shelf has up to 1,000,000 units, and takes 1 to 86,400 seconds.
- Labels are compared exactly, so "A1", "a1" and "A1 " are three shelves. A layout's JSON may take 12 MiB.
- A tolerance is from 0 to 99.99%, in hundredths. An error of exactly the tolerance passes.
- A kind of goods is named in lower-case letters, digits and hyphens. Goods are similar if that name is the same.
- A count is final, and only an auditor's recount corrects it. A shelf has one random recount at most, and any number on suspicion.
- Exactly the required number of shelves is drawn, so a sample can't be added to until it passes.
- A shelf that was recounted on suspicion can still be drawn. It then needs a random recount too, which is compared with the counter's own figure.
- A recount on suspicion doesn't replace a random one in the estimate, even if the random one was a slip. Restarting the department does.
- A store has no estimate until every department has a random recount. It's provisional until every sample is complete.
- If the random recounts find no units at all, an error is taken as a share of one unit, so any error is over the tolerance.
- A department can be restarted only while it's listed to recount. Its earlier counts and recounts then leave the store's figures, and stay in the standings.
- A counter's speed is their shelves' corrected units per hour, rounded down. Their error comes from their shelves' random recounts, with no weights.
- The overall rank goes by the sum of the ranks for speed and accuracy, and the more accurate counter wins a tie. Counters whose two figures are the same share a rank.
- In their own view of the standings, a counter comes before anyone whose work is exactly level with theirs.
- A counter has no rank until one of their shelves has had a random recount.
- Standings go by when a count was submitted, and include stores that haven't been accepted.
- A server works out four standings at once, and one for each account. A request that has waited 20 seconds for its turn gets 429 `busy`.
