#!/usr/bin/env python3
"""A crew counts a store through two copies of the built server at once, and amends some slips. The
summary and the standings are compared with a plain model in exact fractions. A second store has a
margin, and is widened until it passes.

Arguments: how many departments the store has, and how many shelves each has.
"""
import math, random, sys
from concurrent.futures import ThreadPoolExecutor
from fractions import Fraction

from harness import call, hire, running_server, timed

rng = random.Random(1)


def at_once(work, items):
    with ThreadPoolExecutor(8) as pool:
        list(pool.map(work, items))


def labels(account, path):
    page = timed(account, path)
    found = page["items"]
    while page.get("next"):
        page = call(account, f"{path}&after={page['next']}")
        found += page["items"]
    return [shelf["label"] for shelf in found]


def percent(error, units):
    return Fraction(math.ceil(Fraction(error) / units * 10_000), 100)


def model(departments, drawn, counted, actual):
    """The estimate and the margin, in the words of README.md."""
    error = units = spreads = largest_gap = 0
    for department in departments:
        sample = drawn.intersection(department["shelves"])
        assert len(sample) == department["required_sample"]
        errors = [abs(counted[shelf] - actual[shelf]) for shelf in sample]
        N, n, U = len(department["shelves"]), len(sample), sum(actual[shelf] for shelf in sample)
        E, Q = sum(errors), sum(each**2 for each in errors)
        error += Fraction(N, n) * E
        units += Fraction(N, n) * U
        if 1 < n < N:  # A store that has a sample of one has no margin, unless that's the only shelf.
            spreads += Fraction(N * (N - n) * (n * Q - E**2), n**2 * (n - 1))
            largest_gap = max(largest_gap, Fraction((N - n) * U, n**2))
    target = 4 * spreads + largest_gap**2
    margin = math.isqrt(math.floor(target))
    margin += margin**2 < target
    return (
        {"error_units": math.ceil(error), "error_percent": percent(error, units)},
        {"units": margin, "upper_percent": percent(math.ceil(error) + margin, units)})


def layout(client_id, departments):
    return {
        "store": "High Street", "day": "2027-03-01", "client_id": client_id, "tolerance_percent": 50,
        "departments": [
            {"name": f"D{i}", "goods": "grocery", "shelves": shelves, "required_sample": rng.randint(1, len(shelves))}
            for i, shelves in enumerate(departments)],
    }


def longest(number, length):
    """Each of its characters takes 12 bytes as a JSON escape, which is the most that any does."""
    return chr(0x20000 + number) * length


def check_largest_layout(supervisor, client_id):
    departments = [[longest(100 * d + s, 40) for s in range(100)] for d in range(200)]
    plan = layout(client_id, departments) | {"store": longest(0, 100)}
    for number, department in enumerate(plan["departments"]):
        department.update(name=longest(number, 100), goods="g" * 40)
    added = timed(supervisor, "/stocktakes", plan, indent=4)
    assert len(labels(supervisor, f"/stocktakes/{added['id']}/shelves?status=to_count")) == 20_000
    departments[0].append("one too many")
    call(supervisor, "/stocktakes", layout(client_id, departments), 400)

    # As many labels as a body can hold are refused too, and don't run the request out of memory.
    crowded = layout(client_id, [["a"]])
    crowded["departments"][0]["shelves"] *= 3_145_000
    call(supervisor, "/stocktakes", crowded, 400, separators=(",", ":"))


def check_a_night(supervisor, client, with_margin, department_count, shelf_count):
    auditor = hire("al", "auditor")
    counters = [hire(f"counter {i}", "counter") for i in range(5)]
    departments = [[f"{d}-{s}" for s in range(shelf_count)] for d in range(department_count)]
    plan = layout(client.id, departments)
    if with_margin:
        plan.update(with_margin=True, tolerance_percent=0.1)
        for department in plan["departments"]:
            department.update(goods="toys", required_sample=min(rng.randint(2, 9), shelf_count))
    path = f"/stocktakes/{call(supervisor, '/stocktakes', plan)['id']}"

    actual = {shelf: rng.randint(1000, 999_000) for shelves in departments for shelf in shelves}
    # With a margin, no shelf is out by more than the tolerance, so some widening has to pass.
    most = {shelf: units // 1000 if with_margin else 1000 for shelf, units in actual.items()}
    counted = {shelf: units + rng.randint(-most[shelf], most[shelf]) for shelf, units in actual.items()}
    counter = {shelf: rng.choice(counters) for shelf in actual}
    suspected = rng.sample(list(actual), len(actual) // 5)

    def recount(kind):
        return lambda shelf: call(auditor, f"{path}/recounts", {"shelf": shelf, "kind": kind, "units": actual[shelf]})

    def submit(shelf):
        call(counter[shelf], f"{path}/counts", {"shelf": shelf, "units": first[shelf], "seconds": 90})
        if shelf in slips:
            amend(shelf, counted[shelf], 204)

    def amend(shelf, units, status):
        return call(counter[shelf], f"{path}/amendments", {"shelf": shelf, "units": units}, status)

    # Each department's last shelf is held back, since its count ends amendments.
    last = {shelves[-1] for shelves in departments}
    slips = {shelf for shelf in actual if shelf not in last and rng.random() < 0.1}
    first = counted | {shelf: counted[shelf] // 10 for shelf in slips}
    at_once(submit, [shelf for shelf in actual if shelf not in last])
    at_once(submit, last)
    for shelves in departments:
        assert amend(rng.choice(shelves), 0, 409)["code"] == "too_late"
    at_once(recount("suspicion"), suspected)
    assert timed(supervisor, f"{path}/acceptance", {}, 409)["code"] == "short_sample"
    drawn = set(labels(auditor, f"{path}/shelves?status=to_recount"))
    at_once(recount("random"), drawn)

    widenings = 0
    estimate, margin = model(plan["departments"], drawn, counted, actual)
    while with_margin and margin["upper_percent"] > Fraction("0.1"):
        summary = timed(client, f"{path}/summary")
        assert (summary["estimate"], summary["margin"], summary["obstacles"]) == (estimate, margin, ["unproven"])
        timed(supervisor, f"{path}/widening", {}, 204)
        widenings += 1
        for department in plan["departments"]:
            department["required_sample"] = min(2 * department["required_sample"], shelf_count)
        extra = labels(auditor, f"{path}/shelves?status=to_recount")
        assert extra and drawn.isdisjoint(extra)
        at_once(recount("random"), extra)
        drawn.update(extra)
        estimate, margin = model(plan["departments"], drawn, counted, actual)
    assert timed(supervisor, f"{path}/widening", {}, 409)["code"] == "no_widening_needed"
    corrected = counted | {shelf: actual[shelf] for shelf in drawn.union(suspected)}

    assert timed(supervisor, f"{path}/departments-to-recount")["items"] == []
    for item in timed(supervisor, f"{path}/counts")["items"]:
        assert (item["first_units"], item["counted_units"]) == (first[item["shelf"]], counted[item["shelf"]])
    timed(supervisor, f"{path}/acceptance", {}, 204)
    summary = timed(client, f"{path}/summary")
    assert summary["estimate"] == estimate
    assert summary["margin"] == (margin if with_margin else None) and summary["widenings"] == widenings
    assert summary["counted_units"] == sum(counted.values())
    assert summary["corrected_units"] == sum(corrected.values())
    assert summary["found_error_units"] == sum(abs(counted[shelf] - corrected[shelf]) for shelf in actual)

    standings = timed(supervisor, f"/standings/{plan['departments'][0]['goods']}")["items"]
    assert len(standings) == len(counters)
    for standing in standings:
        shelves = [shelf for shelf in actual if counter[shelf].id == standing["counter_id"]]
        sample = drawn.intersection(shelves)
        credited = sum(min(counted[shelf], corrected[shelf]) for shelf in shelves)
        assert standing["units_per_hour"] == credited * 3600 // (90 * len(shelves))
        assert standing["error_percent"] == percent(
            sum(abs(counted[shelf] - actual[shelf]) for shelf in sample), sum(actual[shelf] for shelf in sample))


with running_server(copies=2):
    supervisor, client = hire("sue", "supervisor"), hire("acme", "client")
    check_largest_layout(supervisor, client.id)
    for with_margin in [False, True]:
        check_a_night(supervisor, client, with_margin, *map(int, sys.argv[1:] or [20, 23]))
