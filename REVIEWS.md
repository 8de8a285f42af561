# Reviews

## 2027-01-07, at 96a0697: no bug found

### What was tried
All of it was over HTTP, on two copies of the built server that shared one database.
- 500 random stores and 95,000 writes, against a separate model in exact fractions: counts,
  amendments, recounts, restarts, widenings and acceptance, with 0 to 1,000,000 units a shelf and
  tolerances of 0 to 99.99%. Each status and refusal agreed, as did the summaries, the lists, and
  the counters' speeds and errors.
- Odd labels, dates, numbers, repeated fields and cursors. A stranger, another client and each role
  on a store's routes. An idempotency key used again by another account, route or store.
- 200 races of two amendments with a draw and a recount, and 200 of an acceptance with a restart and
  a summary. Another program's write that was under way during an acceptance was refused.
- Killing both servers amid 2,000 counts, and then sending them all again under their keys. None was
  lost or stored twice, and each department drew one sample.
- Stores of 20,000 shelves, in 200 departments and in one, from layout through widening to
  acceptance, with Postgres's statistics out of date. The slowest request that was timed was a
  widening, at 2.8 s. Standings over a year's 2.9 million counts took 1 s.

### For the owner to decide
README.md or NOTES.md allows each of these, but each could hurt someone. Every tolerance is 2%.

1. **A store can be accepted with errors that are known to be far over its tolerance.** 100 shelves
   were counted as 100, and a sample of 50 agreed. Recounts on suspicion then found 50 on each of 40
   other shelves. The summary had `found_error_units` 2000 beside `corrected_units` 8000, which is
   25%. It also had an estimate of 0%, an `upper_percent` of 1% and no obstacle, and the store was
   accepted for good. SPEC.md keeps those recounts out of the estimate, but should they hold up
   acceptance?
2. **A department's last count can't be amended, so the ticket's slip still happens there.** With 99
   shelves right and the last typed as 1000 for 100, the amendment got 409 `too_late` at once. After
   an auditor's recount `found_error_units` was 900, and the department was listed to recount. The
   last count also ends amendments for every shelf that it didn't draw. This is the open question in
   NOTES.md.
3. **An auditor's typing slip is charged to the counter, and can't be undone.** Three shelves were
   rightly counted as 100, and one random recount was typed as 1000. Sending 100 then got 409
   `already_sampled`. A recount on suspicion mended the total, but the store stayed `over_tolerance`
   at 75%, and the counter's `error_percent` was 75. Only counting the department again clears the
   store, and the standings keep the error even then.
4. **The margin can miss one large slip.** One of 100 shelves of 100 was counted as 1000, so the
   store was 9% out. With a margin, and half of the shelves sampled, it was accepted in 21 of 40
   tries.
5. **A small department can be far out in an accepted store.** One with an estimate of 100% passed
   beside a large, correct one, since the store's was 0.5%.
6. **A counter chooses their own speed.** Reporting 1 second for a shelf of 100 gave 360,000 units an
   hour, and first place over an equally accurate colleague. An honest slip in `seconds` can't be
   amended either.

## 2027-01-08, at 04b976c: no bug found

### What was tried
This looked where the review above didn't. It used the built server over HTTP, and loaded the largest
data by SQL.
- Upgrading databases that the builds at b8e23e7 and 11d5a71 had written, with the old server still
  running. Figures, tokens and an idempotency key carried over, a half-counted store was finished,
  and the build from before margins couldn't accept an `unproven` store.
- Cutting database connections 1,190 times during 100 stores, each with an amendment, a restart, a
  widening and an acceptance, and retrying under keys. Nothing was lost or done twice. Freezing one of
  two busy servers held up that store's writes for 30 s, and lost none that had been answered 201.
- The ranks in 200 standings against a separate model, with ties and restarts, and each counter's own
  view of them. Counts a minute either side of 1, 30 and 366 days old.
- 184 acceptances at the lowest tolerance that passes, or 0.01% below it, with and without a margin,
  in up to 200 departments. Postgres's rules refused none that the server allowed.
- A store of 20,000 shelves after Postgres had planned for empty or tiny tables, and after a year of
  7.3 million counts. Standings over all of those took 12 s, and nothing else over 3 s. Drawing 1,000
  shelves beside an old count with 2 million recounts took 0.1 s.
- 3,000 counters on one store, 300 at a time. Another store's counts waited under 1 s.
- 40 requests at once under one key, 20 replacements of one token at once, a repeat with a revoked
  token, labels such as `NULL` and `{a,b}`, `truncate` after an acceptance, and README.md's walkthroughs.

### For the owner to decide
The documents allow these too, and the six above still stand. Every tolerance is 2%, with no margin.

7. **Restarts can redraw a sample until it passes, and the client isn't told.** 20 shelves were counted
   as 100, though four had 50, so the store was 11% out. Four were sampled. Whenever that failed, the
   department was restarted and the same figures were sent again. All 40 such stores were accepted,
   14 at once and the rest after one to nine restarts. The summary after nine had an estimate of 0%,
   `found_error_units` 0, the wrong total and no sign of a restart. Should it count restarts, as it
   does widenings?
8. **A late resend can undo a correction,** if it has no `Idempotency-Key`. A shelf counted as 100 was
   recounted on suspicion as 1000, and then at random as 100. The same auditor's 1000 came again, as
   from a stuck scanner, and wasn't a repeat. The store of 200 units was accepted with
   `corrected_units` 1100. Likewise, an old count that came again after a restart became the new one,
   and the colleague who really counted the shelf again got `already_counted`.
9. **A store set out for the wrong client can't be withdrawn.** With a wrong `client_id`, that client
   could read its summary, and the right one got 404. Setting it out again left the first one
   visible, and Ann's standing had five shelves for the store's three.
10. **Mistakes found on suspicion cost a counter nothing.** Ann and Bob each counted 100 shelves as 100,
    in the same time. All of Bob's were sampled, and right. Two of Ann's were, and 40 others were found
    on suspicion to have 200. Ann ranked first, with 0% error and 8,400 units an hour to his 6,000,
    since the units that she missed count toward her speed.
11. **A counter can tell that their shelf is suspected.** Before the draw, sending its figure again as
    an amendment went from 204 to 409 `too_late` once an auditor had recounted it. The counter could
    then tidy that shelf to match, before any random recount.
