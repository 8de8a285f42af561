# Stocktake

An HTTP service for a traveling stocktaking crew, with its data in Postgres. It estimates a store's
counting error from random recounts, decides whether the count can be accepted, and ranks counters
on speed and accuracy. Speed goes by the seconds that counters report, which nothing checks, and
each shelf adds the smaller of the counter's figure and its corrected total. NOTES.md has the open
questions and the finer rules.

1. A **supervisor** sets out the store's departments and shelves, how many shelves each department
   must have sampled, the error that the client tolerates, and whether it needs a margin.
2. **Counters** submit each shelf's total, and may amend a slip. A department's last count draws its
   random sample, which they aren't shown.
3. **Auditors** recount the drawn shelves, and any that they suspect, without seeing the first count.
   They may amend a slip in a random recount.
4. The supervisor restarts departments that are over the tolerance, which doubles their samples,
   widens the samples of a store that's unproven, or accepts the store. The **client** reads the
   summary, which counts every restart and widening.

A random recount stands for `shelves / sampled shelves` of its department. With those weights,

    error_percent = 100 × Σ weight × |counted − recounted| / Σ weight × recounted

Recounts on suspicion stay out of that. What recounts of both kinds have corrected is shown beside
it, with no weights:

    found_error_units = Σ |counted − corrected|

If a department's is more than the tolerance's share of its `corrected_units`, it's sent back. If
the whole store's is, it can't be accepted or widened, however well its sample agrees. Its obstacle
is then `found_too_much`, unless it's unfinished or `over_tolerance`.

## Amending a count

A counter can amend their own count, as often as they like, **until that shelf is recounted on
suspicion or its department's last shelf is counted.** That last count draws the sample, so it can't
be amended itself. From then on every shelf in the department is `too_late`, drawn or not, since a
difference would give the sample away. After a restart, the new counts can be amended.

The new figure is the counter's own in every total, estimate and standing, and the slip is no error.
The supervisor's list of counts keeps the figure that was first submitted, as `first_units`.

## Amending a recount

An auditor can amend their own random recount, as often as they like, **until that shelf has a later
recount, or they add a later one in that store.** So a slip has to be put right before they move on.
The new figure replaces the old one in every total, estimate, margin and standing. Each recount in
the supervisor's list of counts has its `first_units` too.

## The margin

A small sample can be lucky, so a layout may have `"with_margin": true`. Each department then has to
require two recounts or more, unless it has one shelf. Say that a department has N shelves, and that
its n random recounts found U units, with errors that add up to E and whose squares add up to Q.

    spread = N × (N − n) × (n × Q − E²) / (n² × (n − 1))
    gap    = (N − n) × U / n²

Both are 0 if n = N. The gap allows for a bad shelf that the sample missed. Once every sample is in,
the summary's `margin` has two figures, each rounded up:

    units         = √(4 × Σ spread + (the largest gap)²)
    upper_percent = 100 × (error_units + units) / Σ weight × recounted

A store with no other obstacle is `unproven` if `upper_percent` is over the tolerance. A supervisor
can then widen it, which doubles each department's `required_sample`, up to all of its shelves, and
draws the extra shelves at random.

**The margin is an allowance, and no guarantee.** A store that passes can still be further out than
its tolerance, as when a few shelves that weren't drawn hold most of the error.

## Running it

`stet build` writes the server to tmp/main. It needs `ADMIN_TOKEN`, of 16 bytes or more, and
Postgres 14 or later in `DATABASE_URL`. It listens on `HOST` and `PORT`, or 127.0.0.1:8080. To try
it on a development database:

```sh
export ADMIN_TOKEN=$(openssl rand -hex 16)
kit/bin/with-database tmp/main &
```

Once it says that it's ready, count a store of two shelves:

```sh
call() { token=$1 path=$2; shift 2; curl -s "127.0.0.1:8080$path" -H "Authorization: Bearer $token" "$@"; echo; }
token() { call "$ADMIN_TOKEN" "/accounts/$1/token" -X POST | cut -d'"' -f4; }

for role in client counter auditor supervisor; do
  call "$ADMIN_TOKEN" /accounts --json "{\"name\": \"A $role\", \"role\": \"$role\"}"
done
client=$(token 2) counter=$(token 3) auditor=$(token 4) supervisor=$(token 5)

call "$supervisor" /stocktakes --json '{"store": "High Street", "day": "2027-03-01", "client_id": 2,
  "tolerance_percent": 1.5,
  "departments": [{"name": "Tins", "goods": "grocery", "required_sample": 2, "shelves": ["A1", "A2"]}]}'
call "$counter" /stocktakes/1/counts --json '{"shelf": "A1", "units": 1011, "seconds": 90}'
call "$counter" /stocktakes/1/amendments --json '{"shelf": "A1", "units": 101}'
call "$counter" /stocktakes/1/counts --json '{"shelf": "A2", "units": 99, "seconds": 110}'
call "$auditor" '/stocktakes/1/shelves?status=to_recount'
call "$auditor" /stocktakes/1/recounts --json '{"shelf": "A1", "kind": "random", "units": 100}'
call "$auditor" /stocktakes/1/recounts --json '{"shelf": "A2", "kind": "random", "units": 100}'
call "$supervisor" /stocktakes/1/acceptance -X POST
call "$client" /stocktakes/1/summary    # The total was right, and the error is still 1.00%.
call "$counter" /standings/grocery
```

Then widen a store of eight shelves, on which every count is right:

```sh
audit() {
  for shelf in $(call "$auditor" '/stocktakes/2/shelves?status=to_recount' | grep -o 'B[1-8]'); do
    call "$auditor" /stocktakes/2/recounts --json "{\"shelf\": \"$shelf\", \"kind\": \"random\", \"units\": 100}"
  done
}

call "$supervisor" /stocktakes --json '{"store": "Mill Lane", "day": "2027-03-02", "client_id": 2,
  "tolerance_percent": 12.5, "with_margin": true,
  "departments": [{"name": "Jars", "goods": "grocery", "required_sample": 2,
    "shelves": ["B1", "B2", "B3", "B4", "B5", "B6", "B7", "B8"]}]}'
for n in 1 2 3 4 5 6 7 8; do
  call "$counter" /stocktakes/2/counts --json "{\"shelf\": \"B$n\", \"units\": 100, \"seconds\": 90}"
done
audit
call "$client" /stocktakes/2/summary                 # No error, but a margin of 300 units, or 37.50%.
call "$supervisor" /stocktakes/2/acceptance -X POST  # 409 unproven
call "$supervisor" /stocktakes/2/widening -X POST    # It now requires four, and two more are drawn.
audit
call "$client" /stocktakes/2/summary                 # The margin is down to 100 units, or 12.50%.
call "$supervisor" /stocktakes/2/acceptance -X POST
```

## Routes

The admin can do all that a supervisor can. The crew is everyone but clients.

| Route | Who | What |
|-|-|-|
| `POST /accounts` | admin | Adds an account, with a `name` and a `role` |
| `POST`, `DELETE /accounts/:id/token` | admin | Replaces or revokes its token |
| `GET /accounts` | supervisor | Lists the accounts |
| `POST /stocktakes` | supervisor | Sets out a store, `with_margin` or not |
| `POST /stocktakes/:id/client` | supervisor | Gives an open store to another `client_id`, so the old client no longer sees it. An id that isn't a client's gets 400 |
| `GET /stocktakes`, `/stocktakes/:id` | crew, its client | Lists the stores, or shows one's departments |
| `GET /stocktakes/:id/shelves` | crew | Lists shelves, by `department_id` or by `status`: `to_count`, `to_recount` or `done`. To a counter, every counted shelf is `done` |
| `POST /stocktakes/:id/counts` | counter | Submits a shelf's total |
| `POST /stocktakes/:id/amendments` | counter | Gives their own count of a `shelf` new `units`, or answers 409 `not_counted`, `not_your_count` or `too_late` |
| `POST /stocktakes/:id/recounts` | auditor | Submits a recount, whose `kind` is `random` or `suspicion`. A count may have 20 on suspicion, and a repeat of its latest adds nothing |
| `POST /stocktakes/:id/recount-amendments` | auditor | Gives their own random recount of a `shelf` new `units`, or answers 409 `not_your_recount` or `too_late` |
| `GET /stocktakes/:id/counts` | supervisor | Lists each shelf's count and recounts, each with its `first_units`, and its corrected total |
| `GET /stocktakes/:id/departments-to-recount` | supervisor | Lists those whose estimated or found error is over the tolerance, with the most miscounted units first |
| `POST /stocktakes/:id/departments/:department_id/restart` | supervisor | Has one of those counted and sampled afresh. It adds one to its `restarts`, and doubles its `required_sample`, up to all of its shelves |
| `POST /stocktakes/:id/widening` | supervisor | Doubles an `unproven` store's samples. An accepted store gets 409 `already_accepted`, and any other 409 `no_widening_needed` |
| `GET /stocktakes/:id/summary` | supervisor, its client | Shows the totals, the found errors, the estimates, the `margin`, the numbers of `widenings` and `restarts`, and any `obstacles`: `uncounted_shelves`, `short_sample`, `over_tolerance`, `found_too_much` or `unproven` |
| `POST /stocktakes/:id/acceptance` | supervisor | Accepts the count for good, or answers 409 with the first obstacle as its `code` |
| `GET /standings`, `/standings/:goods` | counter, supervisor | Lists kinds of goods, or ranks one's counters, over the last 30 `days` (1 to 366) |
| `GET /healthz` | anyone | Says whether the server is up |

A long list has a `next`, to pass as `after`. A write can be retried safely under an
`Idempotency-Key` header, except on a token. Asking for one always makes a new one, and revoking
always ends the account's current one, even if that was issued after the first try.

**A late resend without an `Idempotency-Key` counts as new.** So a stuck scanner's old recount or
amendment can undo a later one, and its old count can take a shelf that has been restarted.

**A restart takes a department's found errors out of the store's figures.** The same wrong figures
can then be sent again and pass, unless those shelves are drawn or suspected again.

**An accepted store's client can't be changed,** so check it before you accept. A wrong client would
keep seeing that store for good.

## What's proved, and what's only tested

The proofs cover what's worked out and decided from the rows that the database returns. Finding the
right rows, storing a decision, and passing figures on to a reply are only tested. Nor do the proofs
rule out a panic, which fails that request.

**Proved about the figures:**
- In a store's figures, each department gets its own counts, and each count its own recounts, with
  none lost or repeated.
- A shelf's total is its latest recount of either kind. Only that one and its random one affect a
  store's figures.
- Recounts on suspicion never change a department's sample, or a store's estimate or margin. All
  that they can do to its obstacles is put `found_too_much` in place of `unproven` or of none, or
  take it away.
- Overcounts and undercounts add up, in both a department's sampled error and its found error.
- A found error is zero before any recount, and the store's is the sum of its departments'.
- A store's `restarts` is the sum of its departments'. Counting those is only tested.
- The estimate, of a store or of one department, is the exact weighted figure, rounded up once. A
  store's is at least the sum of the errors in its samples, and is zero only if there are none.
- The margin's two figures are those of the formulas above. `upper_percent` is never below
  `error_percent`, and once every shelf is sampled the margin is 0 units and the two are equal.

**Proved about the decisions:**
- An open store is acceptable exactly when every shelf is counted, every department has its required
  random recounts, and the tolerance covers the estimate, the found errors, and `upper_percent` if it
  has a margin. Each of the first three that fails is listed as an obstacle, in that order. If none
  does, the first of the other two that fails is listed, as `found_too_much` or `unproven`. The
  summary has that verdict, or no obstacles once the store is accepted, and each department's totals.
- When a supervisor asks, an open store is accepted exactly when it's acceptable, and widened exactly
  when it's `unproven`. So a store whose estimate or found error is over the tolerance is never
  widened.
- A widening asks for a draw that doubles each sample, up to all of the department's shelves.
- A draw picks as many different shelves as the sample lacks, none of them drawn before, and is given
  a fresh random seed. That a department's last count starts its draw, and that each draw is carried
  out, are only tested.
- A department is listed to recount exactly when its whole sample is in, and either its estimate or
  its found error is over the tolerance. The list is ordered by the larger of those two in units,
  most first, and then by id.
- Only a listed department can be restarted, and a restart asks for twice its sample, up to all of
  its shelves. That each listed one can be restarted is only tested.
- A fully counted and sampled store can be accepted, can be widened to require at least one more
  shelf, or has a department to recount. This relies on refusing a layout that has a margin and
  samples just one of a department's several shelves, which is only tested.
- If such a store's found errors are over the tolerance, it always has a department to recount.
- A count can be amended exactly when it's the caller's own, and no recount of it and no drawn shelf
  in its department was found. Finding those, and keeping `first_units`, are only tested.
- A random recount can be amended exactly when it's the caller's own, and no later recount was found.
  Finding the later ones of that shelf or by that auditor, and keeping `first_units`, are only tested.
- Accepting, widening and restarting lock the store before they read its figures. Amending locks it
  before looking for a draw or a recount.

**Proved about the standings:**
- A counter's speed is rounded down and their error up. Each counter is listed once, with their own
  figures and ranks, best first.
- The overall rank goes by the sum of the ranks for speed and accuracy, and accuracy wins a tie. It's
  shared only by counters whose two figures are the same. A counter who is better on one, and no
  worse on the other, ranks higher.

**Checked at run time,** by Postgres, whichever route or program writes. It refuses:
- a random recount of a shelf that wasn't drawn
- a change to a count's figure once it's drawn or recounted, or one that loses its first figure
- a change to a recount's figure unless it's random and its shelf's latest, or one that loses its
  first figure
- an acceptance while a shelf is uncounted, a sample is short, the found errors are over the
  tolerance, or the estimate is, with its margin if the store has one
- any change to an accepted store, or to its departments, shelves, counts or recounts
- a shelf, count or recount that's filed under another store than its parent's

It goes by the rows as they stand. Until a store is accepted, only this server keeps its tolerance,
`with_margin`, required samples, draw and `seconds` from being edited, a count or a recount from
being deleted, anyone but its sender from amending one, and an auditor from amending a recount once
they've added another.

**Only tested:**
- The SQL. That includes each counter's sums of errors and units, which the standings work
  out apart from the proved code. src/main.tests compares the two over generated nights, and checks
  that no recount lifts a counter's speed above what their own figures give.
- That the draw is fair. Every two of five counts come up about as often over 100,000 seeds. So do
  two of five shelves over 600 draws on the server, whenever they were counted and whether or not
  they were suspected, and a large department's sample is spread evenly. A slight bias in the SQL
  around the draw would pass, such as a shelf that's drawn 45% of the time and not 40%.
  A widening's draw is tested over 100,000 seeds too, and over 40 departments on the server.
- That a widening keeps the earlier draw and its recounts.
- That no reply to an auditor depends on a counter's figures, and none to a counter on whose the
  other standings are. Every route is called in two worlds that differ only in that, and has to
  answer the same. This leaves out timing, and what a supervisor's decision gives away: anyone in
  the crew can see that a store was accepted or widened, or a department restarted. It also leaves
  out what a counter can work out by watching the standings change as colleagues work.
- That no reply to a counter depends on which shelves are still to be recounted, in the same way.
  That includes the replies to amendments. The standings are live, so they do show when a random
  recount has been made.
- Repeats, and the limit of 20 recounts on suspicion. Only one route can add a recount, and Postgres
  doesn't keep that limit for other programs.
- That a store's figures and the standings take a few rows for each shelf, however many recounts are
  stored.
- That requests for standings take turns, and leave room for other requests.
- Who may see and do what, even after a change of client.
- Retries and simultaneous requests.

test/night.py compares two copies of the built server with a model in exact fractions, and
test/crowd.py floods one with requests for standings. test/runaway.py accepts a store that has 2
million recounts stored and the largest store with 20 on every shelf, and widens, restarts and amends
stores of that size. slow/ has more scripts for the largest store.
