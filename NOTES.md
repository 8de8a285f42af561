# Notes

## Rules that must always hold
1. Overcounts and undercounts never cancel out, in an estimated error or a found one. A recount on suspicion corrects the totals, but never changes an estimate or a margin, and decides no obstacle but `found_too_much`.
2. Each department's random recounts weigh as much as the shelves that they stand for.
3. A store isn't accepted while a shelf is uncounted, a sample is short, or the tolerance doesn't cover both its found errors and its estimate plus any margin. Yet a crew is never stuck: a fully counted and sampled store that's refused can be widened by at least one shelf if it's `unproven`, and otherwise has a department to recount.
4. Nobody chooses which shelves are drawn, at first or in a widening, and a widening never drops or repeats a random recount.
5. An auditor never sees the figure that they're checking. No reply tells a counter which shelves are still to be recounted, or whose the other standings are. A client sees only the stores that are theirs now.
6. Once a store is accepted, its figures never change, and it's never erased.
7. Nothing that auditors send can leave a store too large to summarize or accept.
8. Only whoever sent a count or a random recount can amend it, and the supervisor can always see what they first sent. A counter never amends a figure that an auditor has been sent to check, or has checked.
9. A store's summary counts every restart, and each restart doubles its department's required sample, up to all of its shelves.
10. No recount lifts a counter's speed above what their own figures give.

## Other rules

### Accounts
- One server has one crew, and all of its members see every store's layout. They may know that a department was restarted, or a store widened. An account has one role for good.
- A request that began before its token was revoked may still finish, unless its body took more than a few seconds to arrive.
- An account may have 100 requests open on a server. Any more get 429.

### Setting out a store
- A store has 1 to 200 departments and up to 20,000 shelves, and its layout's JSON may take 12 MiB.
- A shelf's label is unique in its store. Labels are compared exactly, so "A1", "a1" and "A1 " are three shelves.
- A kind of goods is named in lower-case letters, digits and hyphens. Goods are similar if that name is the same.
- A tolerance is from 0 to 99.99%, in hundredths. `with_margin` is false unless it was asked for.
- A store's layout, tolerance and `with_margin` can't be changed, and its required samples only by a widening or a restart. If they're wrong, set out a new stocktake.
- No record is kept of a store's earlier client. Naming the present one again answers 204.

### Counts and recounts
- A shelf has up to 1,000,000 units, and takes 1 to 86,400 seconds. Totals are whole units and not money, and every unit weighs the same.
- Exactly the required number of shelves is drawn. Counters see that number, so they know if it's all of a department's shelves.
- A shelf has one random recount at most. One that was recounted on suspicion is as likely as any other to be drawn, at first or in a widening, and its random recount is still compared with the counter's own figure.
- A recount on suspicion is a repeat if the count's latest recount is also on suspicion, by the same auditor, with the same units. It answers 201 with that recount's `id`.
- Once a count has 20 or more on suspicion, another that isn't a repeat gets 409 `too_many_recounts`. Every other refusal comes before both rules.
- A shelf from before that limit may have millions of recounts. Its page of the list of counts then answers 507.

### Amendments
- The refusals for a role, bad input, an accepted store and an unknown shelf come first. Then a count gets 409 `not_counted`, `not_your_count` or `too_late`, in that order, even if the figure is the one that it has. A recount gets `not_your_recount`, even if the shelf isn't counted, and then `too_late`.
- A draw makes it too late for every count in its department, drawn or not. `too_late` doesn't give its reason, though before the draw a counter can tell from it that their shelf was recounted on suspicion.
- The later recount that makes it too late for an auditor may be of either kind, and in a department that has since been restarted. A repeat, a refused recount and an amendment don't count.
- An amendment changes only the units, so a count or a recount still goes by when it was first sent. Figures between the first and the latest aren't kept, and a restart begins `first_units` afresh.
- A recount on suspicion can't be amended, since another one corrects it.
- Once it's too late to amend a slip in a random recount, only a restart takes it out of the estimate, and it stays in the counter's standing.

### Judging a store
- An estimate, a found error or an `upper_percent` of exactly the tolerance passes.
- If the random recounts find no units at all, an error is taken as a share of one unit, so any is over the tolerance. So is any found error where the corrected total is 0.
- A store has no estimate until every department has a random recount. While any sample is short, the estimate is provisional and `margin` is null, as it always is without `with_margin`.
- `found_too_much` and `unproven` are only ever a store's one obstacle, and `found_too_much` comes first. An accepted store has no obstacles, even if today's rules would refuse it.
- One bad department doesn't stop a store that passes as a whole. It's listed to recount, and the client sees its error.
- The departments to recount are ordered by the larger of `found_error_units` and the estimate's `error_units`, with ties in the layout's order. An `unproven` store may have some or none.
- Every reply and every rule goes by `required_sample` as it stands. So a restart doubles a widened one, and a department that was listed to recount isn't while its wider sample is short.
- A restart takes its department's counts and recounts out of the store's figures. They stay in the standings, and `widenings` still counts the store's earlier widenings.
- An old store's `restarts` includes those from before a restart doubled the sample.

### Standings
- A counter's speed is their units per hour, rounded down, with each shelf as the smaller of their figure and its corrected total. Their error comes from their shelves' random recounts, with no weights, and is rounded up.
- The overall rank goes by the sum of the ranks for speed and accuracy, and the more accurate counter wins a tie. Counters whose two figures are the same share a rank.
- The best come first. In their own view, a counter comes before anyone whose work is exactly level with theirs.
- A counter has no rank, and comes last, until one of their shelves has had a random recount.
- Standings go by when a count was submitted, and include stores that haven't been accepted. They're live, so a counter who polls them can see which row moves when a colleague finishes a shelf, and when a random recount has been made.
- A server works out four standings at once, and one for each account. A request that has waited 20 seconds for its turn gets 429 `busy`.
