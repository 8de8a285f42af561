# Notes

## Open questions
- **How should the supervisor's list of counts show a shelf that has millions of recounts?** Only one from before the limit of 20 can. The list shows every recount, so the page with that shelf answers 507, though the store can be summarized and accepted. The alternatives are to show just a shelf's latest recounts, or to page them.

## Rules that must always hold
1. Overcounts and undercounts never cancel out in an error figure.
2. A recount made on suspicion corrects the totals, and never enters the random estimate.
3. Each department's random recounts weigh as much as the shelves that they stand for.
4. A store isn't accepted while a shelf is uncounted, a department has fewer sampled shelves than required, or the estimated error is over the tolerance.
5. Nobody chooses which shelves are sampled, and an auditor never sees the figure that they're checking.
6. Once a store is accepted, its figures never change.
7. A client sees only their own stores, and no reply tells a counter whose the other standings are.
8. Nothing that auditors send can leave a store too large to summarize or accept.
9. A counter's list of shelves is the same whichever were drawn, and no other reply tells them which are still to be recounted.
10. Errors that were found never cancel each other out, and those found on suspicion never change an estimate or an obstacle.

## Other rules
- One server has one crew, and all of its members see every store's layout. An account has one role for good.
- A request that began before its token was revoked may still finish, unless its body took more than a few seconds to arrive.
- An account may have 100 requests open on a server. Any more get 429.
- A store's layout, required samples and tolerance can't be changed. If they're wrong, set out a new stocktake.
- A store has 1 to 200 departments and up to 20,000 shelves, whose labels are unique in it. A shelf has up to 1,000,000 units, and takes 1 to 86,400 seconds.
- Totals are whole units and not money, and every unit weighs the same.
- Labels are compared exactly, so "A1", "a1" and "A1 " are three shelves. A layout's JSON may take 12 MiB.
- A tolerance is from 0 to 99.99%, in hundredths. An error of exactly the tolerance passes.
- Acceptance goes by the estimate, with no margin for the luck of the draw. The supervisor chooses how large a sample is enough.
- One bad department doesn't stop a store that passes as a whole. It's listed to recount, and the client sees its error.
- A kind of goods is named in lower-case letters, digits and hyphens. Goods are similar if that name is the same.
- A count is final, and only an auditor's recount corrects it. A shelf has one random recount at most.
- A recount on suspicion is a repeat if the count's latest recount is also on suspicion, by the same auditor, with the same units. A repeat adds nothing, and answers 201 with that recount's `id`.
- A count may have 20 recounts on suspicion. Another that isn't a repeat gets 409 `too_many_recounts`. Every other refusal comes before both rules.
- That limit never stops a random recount, and after a restart each new count has its own 20. Recounts that were stored before there was a limit all stay, and count toward it.
- To a counter every counted shelf is `done`, so `status=to_recount` gives them an empty list. They do see each department's required sample, so they know if that's all of its shelves.
- Exactly the required number of shelves is drawn, so a sample can't be added to until it passes.
- A shelf that was recounted on suspicion can still be drawn. It then needs a random recount too, which is compared with the counter's own figure.
- A recount on suspicion doesn't replace a random one in the estimate, even if the random one was a slip. Restarting the department does.
- A store has no estimate until every department has a random recount. It's provisional until every sample is complete.
- If the random recounts find no units at all, an error is taken as a share of one unit, so any error is over the tolerance.
- A department's `found_error_units` is the sum, over its current counts, of the distance between the counter's figure and the shelf's corrected total. It has no weights, and a store's is the sum of its departments'.
- Once its whole sample is in, a department is listed to recount if its estimate is over the tolerance, or its `found_error_units` is more than the tolerance's share of its `corrected_units`.
- That list goes by the larger of `found_error_units` and the estimate's `error_units`, most first, with ties in the layout's order.
- A department can be restarted only while it's listed to recount. Its earlier counts and recounts then leave the store's figures, and stay in the standings.
- The crew may know that a department was restarted.
- An accepted store is never erased.
- A counter's speed is their shelves' corrected units per hour, rounded down. It goes by the `seconds` that they report, which nothing checks. Their error comes from their shelves' random recounts, with no weights.
- The overall rank goes by the sum of the ranks for speed and accuracy, and the more accurate counter wins a tie. Counters whose two figures are the same share a rank.
- In their own view of the standings, a counter comes before anyone whose work is exactly level with theirs.
- A counter has no rank until one of their shelves has had a random recount.
- Standings go by when a count was submitted, and include stores that haven't been accepted.
- Standings are live, though a counter who polls them can see which row moves when a colleague finishes a shelf.
- A server works out four standings at once, and one for each account. A request that has waited 20 seconds for its turn gets 429 `busy`.
