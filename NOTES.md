# Notes

## Rules that must always hold
1. Overcounts and undercounts never cancel out in an error figure.
2. A recount made on suspicion corrects the totals, and never enters the random estimate.
3. Each department's random recounts weigh as much as the shelves that they stand for.
4. A store isn't accepted while a shelf is uncounted, a department has fewer sampled shelves than required, or the estimated error is over the tolerance.
5. Nobody chooses which shelves are sampled, and an auditor never sees the figure that they're checking.
6. Once a store is accepted, its figures never change.
7. A client sees only their own stores, and a counter never learns whose the other standings are.
