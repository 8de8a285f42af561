# Stocktake

A traveling crew counts a different store every night, and has to prove its accuracy before it
leaves. This HTTP service estimates the store's counting error from random recounts, decides whether
the count can be accepted, and ranks the counters on speed and accuracy. Its data is in Postgres.

1. A **supervisor** sets out the store's departments and shelves, how many shelves each department
   must have sampled, and the error that the client tolerates.
2. **Counters** submit each shelf's total. A department's last count draws its random sample, which
   they aren't shown.
3. **Auditors** recount the drawn shelves, and any that they suspect, without seeing the first count.
4. The supervisor has poor departments counted again, and accepts the store once it passes. The
   **client** reads the summary.

## Counting a first store

Build the server, and start it on a development database:

```sh
stet build
export ADMIN_TOKEN=$(openssl rand -hex 16)
kit/bin/with-database tmp/main &
```

Once it says that it's ready, hire a crew, and count and accept a store of two shelves:

```sh
call() { token=$1 path=$2; shift 2; curl -s "127.0.0.1:8080$path" -H "Authorization: Bearer $token" "$@"; echo; }
token() { call "$ADMIN_TOKEN" "/accounts/$1/token" -X POST | cut -d'"' -f4; }

for role in client counter auditor supervisor; do
  call "$ADMIN_TOKEN" /accounts --json "{\"name\": \"A $role\", \"role\": \"$role\"}"
done
client=$(token 2) counter=$(token 3) auditor=$(token 4) supervisor=$(token 5)

call "$supervisor" /stocktakes --json '{"store": "High Street", "day": "2027-03-01", "client_id": 2,
  "tolerance_percent": 1.5,
  "departments": [{"name": "Tins", "goods": "grocery", "required_sample": 2, "shelves": ["A1", "A2"]}]}'
call "$counter" /stocktakes/1/counts --json '{"shelf": "A1", "units": 101, "seconds": 90}'
call "$counter" /stocktakes/1/counts --json '{"shelf": "A2", "units": 99, "seconds": 110}'
call "$auditor" '/stocktakes/1/shelves?status=to_recount'
call "$auditor" /stocktakes/1/recounts --json '{"shelf": "A1", "kind": "random", "units": 100}'
call "$auditor" /stocktakes/1/recounts --json '{"shelf": "A2", "kind": "random", "units": 100}'
call "$supervisor" /stocktakes/1/acceptance -X POST
call "$client" /stocktakes/1/summary
call "$counter" /standings/grocery
```

The total of 200 was right, but the summary shows an `error_percent` of 1.00, because one shelf's
overcount never makes up for another's undercount. That's within the tolerance, so the store passed.

To run it for real, give tmp/main an `ADMIN_TOKEN` of 16 bytes or more, and Postgres 14 or later in
`DATABASE_URL`. It listens on `HOST` and `PORT`, or 127.0.0.1:8080.

## How a store is judged

A store can be accepted once every shelf is counted, every department has its required sample, and
both its estimated error and its found error are within the tolerance.

**The estimated error** comes from the random recounts alone. Each has a weight of
`shelves / sampled shelves` in its department.

    error_percent = 100 × Σ weight × |counted − recounted| / Σ weight × recounted

**The found error** is what recounts of both kinds have corrected, with no weights. A shelf's
corrected total is its latest recount, and the tolerance is taken as a share of `corrected_units`.

    found_error_units = Σ |counted − corrected|

Once its whole sample is in, a department is listed to recount if either of its own errors is over
the tolerance. The supervisor can then restart it, to have every shelf counted again.

### Asking for a margin

A small sample can be lucky, so a layout may have `"with_margin": true`. Each department then has to
require two recounts or more, unless it has one shelf. Say that a department has N shelves, and that
its n random recounts found U units, with errors that add up to E and whose squares add up to Q.

    spread = N × (N − n) × (n × Q − E²) / (n² × (n − 1))
    gap    = (N − n) × U / n²

Both are 0 if n = N. The gap allows for a bad shelf that the sample missed. Once every sample is in,
the summary's `margin` has two figures, each rounded up:

    units         = √(4 × Σ spread + (the largest gap)²)
    upper_percent = 100 × (error_units + units) / Σ weight × recounted

A store with no other obstacle is `unproven` if `upper_percent` is over the tolerance. A supervisor
can then widen it, which doubles each department's `required_sample`, up to all of its shelves, and
draws the extra shelves at random. This goes on from the example above, with a store of eight shelves
on which every count is right:

```sh
audit() {
  for shelf in $(call "$auditor" '/stocktakes/2/shelves?status=to_recount' | grep -o 'B[1-8]'); do
    call "$auditor" /stocktakes/2/recounts --json "{\"shelf\": \"$shelf\", \"kind\": \"random\", \"units\": 100}"
  done
}

call "$supervisor" /stocktakes --json '{"store": "Mill Lane", "day": "2027-03-02", "client_id": 2,
  "tolerance_percent": 12.5, "with_margin": true,
  "departments": [{"name": "Jars", "goods": "grocery", "required_sample": 2,
    "shelves": ["B1", "B2", "B3", "B4", "B5", "B6", "B7", "B8"]}]}'
for n in 1 2 3 4 5 6 7 8; do
  call "$counter" /stocktakes/2/counts --json "{\"shelf\": \"B$n\", \"units\": 100, \"seconds\": 90}"
done
audit
call "$client" /stocktakes/2/summary                 # No error, but a margin of 300 units, or 37.50%.
call "$supervisor" /stocktakes/2/acceptance -X POST  # 409 unproven
call "$supervisor" /stocktakes/2/widening -X POST    # It now requires four, and two more are drawn.
audit
call "$client" /stocktakes/2/summary                 # The margin is down to 100 units, or 12.50%.
call "$supervisor" /stocktakes/2/acceptance -X POST
```

## Amending a slip

A counter can amend their own count until that shelf is recounted on suspicion or its department's
last shelf is counted. That last count draws the sample, so it can't be amended itself. An auditor
can amend their own random recount until that shelf has a later recount, or they add a later one in
that store.

Until then, either can be amended any number of times. The new figure replaces the old one in every
total, estimate, margin and standing, so the slip is no error. The supervisor's list of counts keeps
the figure that was first sent, as `first_units`.

## Routes

The admin can do all that a supervisor can. The crew is everyone but clients.

| Route | Who | What |
|-|-|-|
| `POST /accounts` | admin | Adds an account, with a `name` and a `role` |
| `POST`, `DELETE /accounts/:id/token` | admin | Replaces or revokes its token |
| `GET /accounts` | supervisor | Lists the accounts |
| `POST /stocktakes` | supervisor | Sets out a store, `with_margin` or not |
| `POST /stocktakes/:id/client` | supervisor | Gives an open store to another `client_id`, so the old client no longer sees it. An id that isn't a client's gets 400 |
| `GET /stocktakes`, `/stocktakes/:id` | crew, its client | Lists the stores, or shows one's departments |
| `GET /stocktakes/:id/shelves` | crew | Lists shelves, by `department_id` or by `status`: `to_count`, `to_recount` or `done`. To a counter, every counted shelf is `done` |
| `POST /stocktakes/:id/counts` | counter | Submits a shelf's total |
| `POST /stocktakes/:id/amendments` | counter | Gives their own count of a `shelf` new `units`, or answers 409 `not_counted`, `not_your_count` or `too_late` |
| `POST /stocktakes/:id/recounts` | auditor | Submits a recount, whose `kind` is `random` or `suspicion`. A count may have 20 on suspicion, and a repeat of its latest adds nothing |
| `POST /stocktakes/:id/recount-amendments` | auditor | Gives their own random recount of a `shelf` new `units`, or answers 409 `not_your_recount` or `too_late` |
| `GET /stocktakes/:id/counts` | supervisor | Lists each shelf's count and recounts, each with its `first_units`, and its corrected total |
| `GET /stocktakes/:id/departments-to-recount` | supervisor | Lists those whose estimated or found error is over the tolerance, with the most miscounted units first |
| `POST /stocktakes/:id/departments/:department_id/restart` | supervisor | Has one of those counted and sampled afresh. It adds one to its `restarts`, and doubles its `required_sample`, up to all of its shelves |
| `POST /stocktakes/:id/widening` | supervisor | Doubles an `unproven` store's samples. An accepted store gets 409 `already_accepted`, and any other 409 `no_widening_needed` |
| `GET /stocktakes/:id/summary` | supervisor, its client | Shows the totals, the found errors, the estimates, the `margin`, the numbers of `widenings` and `restarts`, and any `obstacles`: `uncounted_shelves`, `short_sample`, `over_tolerance`, `found_too_much` or `unproven` |
| `POST /stocktakes/:id/acceptance` | supervisor | Accepts the count for good, or answers 409 with the first obstacle as its `code` |
| `GET /standings`, `/standings/:goods` | counter, supervisor | Lists kinds of goods, or ranks one's counters, over the last 30 `days` (1 to 366) |
| `GET /healthz` | anyone | Says whether the server is up |

A long list has a `next`, to pass as `after`. A write can be retried safely under an
`Idempotency-Key` header, except on a token. Asking for one always makes a new one, and revoking
always ends the account's current one, even if that was issued after the first try.

## What to watch for

- **A restart takes a department's found errors out of the store's figures.** The same wrong figures
  can then be sent again and pass, unless those shelves are drawn or suspected again.
- **The margin is an allowance, and no guarantee.** A store that passes can still be further out than
  its tolerance, as when a few shelves that weren't drawn hold most of the error.
- **A late resend without an `Idempotency-Key` counts as new.** So a stuck scanner's old recount or
  amendment can undo a later one, and its old count can take a shelf that has been restarted.
- **An accepted store's client can't be changed,** so check it before you accept. A wrong client would
  keep seeing that store for good.
- **A counter's speed goes by the seconds that they report,** which nothing checks.

## What's proved, and what's only tested

`stet prove` checks the proofs, and `stet test --scripts` runs the tests. The proofs cover what's
worked out and decided from the rows that the database returns. They don't rule out a panic, which
fails that request.

**These are proved:**
- Each department gets just its own counts. Each count gets just its own recounts, in order, both in
  a store's figures and in the list of counts, and its total is the latest of them.
- The estimate, the found error and the margin are exactly those of the formulas above, rounded up.
  Overcounts and undercounts never cancel out, and recounts on suspicion never change an estimate or
  a margin.
- When a supervisor asks, an open store is accepted exactly when it passes as described above, with
  its margin if it has one, and is widened exactly when it's `unproven`. Its summary shows the same
  verdict.
- The departments to recount are exactly those described above, with the most miscounted units first,
  and no other can be restarted.
- A widening or a restart asks for twice the sample, up to all of the shelves. A draw picks as many
  new shelves as the sample lacks, from a fresh random seed.
- A fully counted and sampled store can be accepted, can be widened by at least one shelf, or has a
  department to recount. This relies on the check of a margin's layout, which is only tested.
- A count or a random recount can be amended exactly when it's the caller's own, and nothing that
  makes it too late was found. Finding that draw or later recount is only tested.
- Accepting, widening, restarting and amending lock the store before they read what they go by.
- Each counter is listed once in the standings, with their own figures. One who is better on speed or
  accuracy, and no worse on the other, ranks higher.

**Postgres checks these on every write,** whichever program sends it:
- A store is only accepted if it passes, and nothing in it changes afterward.
- Only a drawn shelf has a random recount, and no row is filed under another store than its parent's.
- An amendment never loses the first figure. It never changes a count that's drawn or recounted, or a
  recount unless that's random and its shelf's latest.

Postgres goes by the rows as they stand. Until a store is accepted, another program could still edit
its tolerance, margin, samples or seconds, delete a count or a recount, or amend someone else's.

**These are only tested:**
- The SQL finds the right rows and stores each decision, and the replies pass the figures on. That
  includes starting a draw, counting restarts and adding up each counter's work. Generated nights
  compare it with the proved code, and test/night.py compares it with a model in exact fractions.
- The draw is fair. A slight bias in its SQL would pass, such as drawing a shelf 45% of the time and
  not 40%.
- Each role sees and does only what it should. No reply shows an auditor a counter's figures, or shows
  a counter which shelves are still to be recounted or whose the other standings are. The tests leave
  out timing, and what can be worked out from a supervisor's decisions or from watching the standings.
- Retries, repeats and simultaneous requests are safe, and a count is held to 20 recounts on suspicion.
- The largest stores work, even beside millions of recounts, and requests for standings leave room for
  others. The scripts in slow/ try more of this, and are run by hand.

NOTES.md has the rules that must always hold, and the finer ones.
