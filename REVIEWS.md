# Reviews

## 2027-01-07, at 96a0697: no bug found

### What was tried
All of it was over HTTP, on two copies of the built server that shared one database.
- 500 random stores and 95,000 writes, against a separate model in exact fractions: counts,
  amendments, recounts, restarts, widenings and acceptance, with 0 to 1,000,000 units a shelf and
  tolerances of 0 to 99.99%. Each status and refusal agreed, as did the summaries, the lists, and
  the counters' speeds and errors.
- Odd labels, dates, numbers, repeated fields and cursors. A stranger, another client and each role
  on a store's routes. An idempotency key used again by another account, route or store.
- 200 races of two amendments with a draw and a recount, and 200 of an acceptance with a restart and
  a summary. Another program's write that was under way during an acceptance was refused.
- Killing both servers amid 2,000 counts, and then sending them all again under their keys. None was
  lost or stored twice, and each department drew one sample.
- Stores of 20,000 shelves, in 200 departments and in one, from layout through widening to
  acceptance, with Postgres's statistics out of date. The slowest request that was timed was a
  widening, at 2.8 s. Standings over a year's 2.9 million counts took 1 s.

### For the owner to decide
README.md or NOTES.md allows each of these, but each could hurt someone. Every tolerance is 2%.

1. **A store can be accepted with errors that are known to be far over its tolerance.** 100 shelves
   were counted as 100, and a sample of 50 agreed. Recounts on suspicion then found 50 on each of 40
   other shelves. The summary had `found_error_units` 2000 beside `corrected_units` 8000, which is
   25%. It also had an estimate of 0%, an `upper_percent` of 1% and no obstacle, and the store was
   accepted for good. SPEC.md keeps those recounts out of the estimate, but should they hold up
   acceptance?
2. **A department's last count can't be amended, so the ticket's slip still happens there.** With 99
   shelves right and the last typed as 1000 for 100, the amendment got 409 `too_late` at once. After
   an auditor's recount `found_error_units` was 900, and the department was listed to recount. The
   last count also ends amendments for every shelf that it didn't draw. This is the open question in
   NOTES.md.
3. **An auditor's typing slip is charged to the counter, and can't be undone.** Three shelves were
   rightly counted as 100, and one random recount was typed as 1000. Sending 100 then got 409
   `already_sampled`. A recount on suspicion mended the total, but the store stayed `over_tolerance`
   at 75%, and the counter's `error_percent` was 75. Only counting the department again clears the
   store, and the standings keep the error even then.
4. **The margin can miss one large slip.** One of 100 shelves of 100 was counted as 1000, so the
   store was 9% out. With a margin, and half of the shelves sampled, it was accepted in 21 of 40
   tries.
5. **A small department can be far out in an accepted store.** One with an estimate of 100% passed
   beside a large, correct one, since the store's was 0.5%.
6. **A counter chooses their own speed.** Reporting 1 second for a shelf of 100 gave 360,000 units an
   hour, and first place over an equally accurate colleague. An honest slip in `seconds` can't be
   amended either.
