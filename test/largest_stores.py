#!/usr/bin/env python3
"""Stores of 20,000 shelves are accepted, widened, amended, given to another client and restarted, in a
database that also has a stuck scanner's millions of recounts.
"""
from fractions import Fraction

from harness import ADMIN, hire, running_server, skip_without_psql, timed
from stores import add_runaway_store, add_sampled_store, add_suspicions, recount_drawn_shelves, run_sql, set_out_store


def check_acceptance(auditor):
    """Every shelf has the 20 recounts on suspicion that the limit allows."""
    store = add_sampled_store(200, 100)
    path = f"/stocktakes/{store}"
    add_suspicions(store, auditor, f"""
        select id, 130 - n from generate_series(1, 20) n, shelf_count where stocktake_id = {store} order by n""")
    assert timed(ADMIN, f"{path}/summary")["corrected_units"] == 20_000 * 110
    listed = timed(ADMIN, f"{path}/departments-to-recount")["items"]
    assert [(each["name"], each["found_error_units"]) for each in listed] == [(f"D{n}", 1000) for n in range(1, 201)]
    assert len(timed(ADMIN, f"{path}/counts?limit=1000")["items"][999]["recounts"]) == 20

    # What's been found is 10 in 110, or just over 9.09%.
    run_sql(f"update stocktake set tolerance_percent = 9.09 where id = {store}")
    assert timed(ADMIN, f"{path}/acceptance", {}, 409)["code"] == "found_too_much"
    run_sql(f"update stocktake set tolerance_percent = 9.1 where id = {store}")
    timed(ADMIN, f"{path}/acceptance", {}, 204)


def check_widening(auditor, departments, shelves):
    """Half of the shelves are sampled, so a widening draws the most that one can."""
    store = add_sampled_store(departments, shelves, sampled=shelves // 2, with_margin=True)
    path = f"/stocktakes/{store}"
    add_suspicions(store, auditor, f"""
        select id, n from generate_series(99, 100) n, shelf_count where stocktake_id = {store} order by n""")
    assert timed(ADMIN, f"{path}/summary")["margin"] == {"units": 100, "upper_percent": Fraction("0.01")}
    assert timed(ADMIN, f"{path}/acceptance", {}, 409)["code"] == "unproven"
    timed(ADMIN, f"{path}/widening", {}, 204)
    assert timed(ADMIN, f"{path}/summary")["obstacles"] == ["short_sample"]

    recount_drawn_shelves(store)
    assert timed(ADMIN, f"{path}/summary")["margin"] == {"units": 0, "upper_percent": 0}
    timed(ADMIN, f"{path}/acceptance", {}, 204)


def check_amendment(counter):
    """All but one of a department's 20,000 shelves are counted, so none is drawn yet."""
    store = set_out_store(1, 20_000)
    path = f"/stocktakes/{store}"
    run_sql(f"""
        insert into shelf_count (stocktake_id, department_id, shelf_id, counter_id, units, seconds)
          select stocktake_id, department_id, id, {counter.id}, 100, 60 from shelf
          where stocktake_id = {store} and label <> 'D1-20000' order by id""")
    for units in [0, 1_000_000]:  # before Postgres has statistics, and after
        timed(counter, f"{path}/amendments", {"shelf": "D1-1", "units": units}, 204)
        first = timed(ADMIN, f"{path}/counts?limit=1000")["items"][0]
        assert (first["shelf"], first["counted_units"], first["first_units"]) == ("D1-1", units, 100)
        run_sql("analyze shelf_count, recount")
    timed(counter, f"{path}/counts", {"shelf": "D1-20000", "units": 100, "seconds": 60})
    assert timed(counter, f"{path}/amendments", {"shelf": "D1-1", "units": 100}, 409)["code"] == "too_late"


def check_restart(auditor, store):
    """The store's one department, whose sample is three shelves, is found to be far out."""
    path = f"/stocktakes/{store}"
    add_suspicions(store, auditor, f"select id, 130 from shelf_count where stocktake_id = {store}")
    [listed] = timed(ADMIN, f"{path}/departments-to-recount")["items"]
    timed(ADMIN, f"{path}/departments/{listed['id']}/restart", {}, 204)
    summary = timed(ADMIN, f"{path}/summary")
    assert (summary["restarts"], summary["departments"][0]["required_sample"]) == (1, 6)


def check_change_of_client(client, store):
    timed(ADMIN, f"/stocktakes/{store}/client", {"client_id": client.id}, 204)
    assert timed(ADMIN, f"/stocktakes/{store}/summary")["client_id"] == client.id


skip_without_psql()
with running_server():
    al, ann, acme = hire("al", "auditor"), hire("ann", "counter"), hire("acme", "client")
    add_runaway_store(al)
    run_sql("analyze shelf_count, recount")

    check_acceptance(al)
    check_widening(al, 200, 100)
    check_widening(al, 1, 20_000)
    check_amendment(ann)
    one_department = add_sampled_store(1, 20_000, sampled=3)
    check_change_of_client(acme, one_department)
    check_restart(al, one_department)
