# Notes

## Rules that must always hold
1. Overcounts and undercounts never cancel out in an error figure.
2. A recount made on suspicion corrects the totals, and never enters the random estimate.
3. Each department's random recounts weigh as much as the shelves that they stand for.
4. A store isn't accepted while a shelf is uncounted, a department has fewer sampled shelves than required, or the estimated error is over the tolerance.
5. Nobody chooses which shelves are sampled, and an auditor never sees the figure that they're checking.
6. Once a store is accepted, its figures never change.
7. A client sees only the stores that are theirs now, and no reply tells a counter whose the other standings are.
8. Nothing that auditors send can leave a store too large to summarize or accept.
9. A counter's list of shelves is the same whichever were drawn, and no other reply tells them which are still to be recounted.
10. Errors that were found never cancel each other out. Those found on suspicion never change an estimate, and decide no obstacle but `found_too_much`.
11. A store with a margin is never accepted while its estimate plus that margin is over the tolerance, and recounts on suspicion never change the margin.
12. Nobody chooses a widening's extra shelves, and it never drops or repeats a random recount.
13. A crew is never stuck: a fully counted and sampled store can be accepted, can be widened to draw at least one more shelf, or has a department to recount.
14. A counter's amendment never changes a figure that an auditor has been sent to check, or has checked.
15. Only the counter who submitted a count can amend it, and the supervisor can always see what they first submitted.
16. No store is accepted while its found errors are over its tolerance, and such a store has a department to recount once it's fully counted and sampled.
17. A store's summary counts every restart, and each restart doubles its department's required sample, up to all of its shelves.
18. Only the auditor who made a random recount can amend it, and no amendment hides what they first sent.
19. No recount lifts a counter's speed above what their own figures give.

## Other rules
- One server has one crew, and all of its members see every store's layout. An account has one role for good.
- A request that began before its token was revoked may still finish, unless its body took more than a few seconds to arrive.
- An account may have 100 requests open on a server. Any more get 429.
- A store's layout, tolerance and `with_margin` can't be changed, and its required samples only by a widening or a restart. If they're wrong, set out a new stocktake.
- A store's client can be changed until it's accepted, and no record is kept of who it was before. Naming the present one again answers 204.
- A store has 1 to 200 departments and up to 20,000 shelves, whose labels are unique in it. A shelf has up to 1,000,000 units, and takes 1 to 86,400 seconds.
- Totals are whole units and not money, and every unit weighs the same.
- Labels are compared exactly, so "A1", "a1" and "A1 " are three shelves. A layout's JSON may take 12 MiB.
- A tolerance is from 0 to 99.99%, in hundredths. An error of exactly the tolerance passes.
- Without `with_margin`, acceptance allows nothing for the luck of the draw, and the supervisor chooses how large a sample is enough. It's false if left out, and for stores that were set out before there were margins.
- With it, a layout gets 400 if a department of more than one shelf requires a sample of 1.
- `margin` is null without `with_margin`, and while any sample is short. A store that has `over_tolerance` or `found_too_much` still shows it.
- `found_too_much` is only ever a store's one obstacle, where it would otherwise be acceptable or `unproven`. Found errors of exactly the tolerance's share pass, and any in a store with no units is too much.
- An accepted store has no obstacles, even if it was accepted before there was `found_too_much`.
- `unproven` is only ever a store's one obstacle. An `upper_percent` of exactly the tolerance passes.
- The departments to recount don't go by the margin, so an `unproven` store may have some or none.
- One bad department doesn't stop a store that passes as a whole. It's listed to recount, and the client sees its error.
- A kind of goods is named in lower-case letters, digits and hyphens. Goods are similar if that name is the same.
- A count can be amended any number of times, until it has a recount or its department's sample is drawn. After that only an auditor's recount corrects it. A shelf has one random recount at most.
- A count's amended figure is the counter's own in every total, estimate and standing, and the slip is no error. The count keeps its `seconds`, its time and its place in the list of counts.
- After the refusals for a role, bad input, an accepted store and an unknown shelf, an amendment of a count gets 409 `not_counted`, `not_your_count` or `too_late`, in that order. So does one that sends the figure that the count already has.
- `too_late` doesn't give its reason, though before the draw a counter can tell from it that their shelf was recounted on suspicion.
- A count's `first_units` is the first figure of a shelf's current count, so a restart begins it afresh. Figures between the first and the latest aren't kept, for a count or a recount.
- After the refusals for a role, bad input, an accepted store and an unknown shelf, an amendment of a recount gets 409 `not_your_recount`, even if the shelf isn't counted, and then `too_late`.
- It's too late to amend a recount once its shelf has a later one, or its auditor has in that store. That may be of either kind, and in a department that has since been restarted. A repeat, a refused recount, an amendment and a recount in another store don't count.
- An amended recount keeps its time and its place among its count's recounts. A recount on suspicion can't be amended, since another one corrects it.
- A recount on suspicion is a repeat if the count's latest recount is also on suspicion, by the same auditor, with the same units. A repeat adds nothing, and answers 201 with that recount's `id`.
- A count may have 20 recounts on suspicion. Another that isn't a repeat gets 409 `too_many_recounts`. Every other refusal comes before both rules.
- That limit never stops a random recount, and after a restart each new count has its own 20. Recounts that were stored before there was a limit all stay, and count toward it.
- To a counter every counted shelf is `done`, so `status=to_recount` gives them an empty list. They do see each department's required sample, so they know if that's all of its shelves.
- The supervisor's list of counts shows every recount, so a page answers 507 if one of its shelves has millions. Only a shelf from before the limit of 20 can, and its store can still be summarized and accepted.
- Exactly the required number of shelves is drawn. Only an `unproven` store can be widened, so an estimated or found error that's over the tolerance can't be sampled away.
- Widening an accepted store gets 409 `already_accepted`, and any other that isn't `unproven` 409 `no_widening_needed`.
- Each shelf that a department hasn't yet drawn has the same chance in a widening, suspected or not. The extra recounts are random ones like any other, in the estimate and the standings.
- Every reply and every rule goes by the widened `required_sample`, so a department that was listed to recount isn't while its wider sample is short.
- A restart doubles `required_sample` as it stands, widened or not. It neither adds to `widenings` nor resets it.
- Restarts from before they were shown are counted in `restarts`, and have doubled nothing.
- A shelf that was recounted on suspicion can still be drawn. It then needs a random recount too, which is compared with the counter's own figure.
- A recount on suspicion doesn't replace a random one in the estimate, even if the random one was a slip. Once it's too late to amend that slip, only a restart takes it out of the estimate, and it stays in the counter's standing.
- A store has no estimate until every department has a random recount. It's provisional until every sample is complete.
- If the random recounts find no units at all, an error is taken as a share of one unit, so any error is over the tolerance.
- A department's `found_error_units` is the sum, over its current counts, of the distance between the counter's figure and the shelf's corrected total. It has no weights, and a store's is the sum of its departments'.
- Once its whole sample is in, a department is listed to recount if its estimate is over the tolerance, or its `found_error_units` is more than the tolerance's share of its `corrected_units`.
- That list goes by the larger of `found_error_units` and the estimate's `error_units`, most first, with ties in the layout's order.
- A department can be restarted only while it's listed to recount. Its earlier counts and recounts then leave the store's figures, and stay in the standings.
- The crew may know that a department was restarted, or a store widened.
- An accepted store is never erased.
- A counter's speed is their units per hour, rounded down, with each shelf as the smaller of their figure and its corrected total, in past work too. It goes by the `seconds` that they report, which nothing checks. Their error comes from their shelves' random recounts, with no weights.
- The overall rank goes by the sum of the ranks for speed and accuracy, and the more accurate counter wins a tie. Counters whose two figures are the same share a rank.
- In their own view of the standings, a counter comes before anyone whose work is exactly level with theirs.
- A counter has no rank until one of their shelves has had a random recount.
- Standings go by when a count was submitted, and include stores that haven't been accepted.
- Standings are live, though a counter who polls them can see which row moves when a colleague finishes a shelf.
- A server works out four standings at once, and one for each account. A request that has waited 20 seconds for its turn gets 429 `busy`.
