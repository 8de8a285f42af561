#!/usr/bin/env python3
"""A store is summarized and accepted, however many recounts it has: the most that the limit allows,
or the millions that a looping scanner could store before there was one. The largest stores
are widened, restarted and amended too, beside all of those recounts.
"""
import subprocess
from fractions import Fraction

from harness import ADMIN, PSQL, hire, running_server, skip_without_psql, timed


def run_sql(statements):
    subprocess.run([*PSQL, "-c", statements], check=True)


def add_store(id, departments, shelves, suspicions, sampled=1, with_margin=False):
    """Each shelf is counted as 100, and each department's first `sampled` have a random recount of 100.
    `suspicions` selects a count's id and the units of each recount on suspicion, oldest first.

    Those go around the table's rules and foreign keys, which would take minutes over so many.
    """
    run_sql(f"""
        insert into stocktake (store, day, client_id, tolerance_percent, with_margin)
          values ('High Street', current_date, 1, {0 if with_margin else 1}, {with_margin});
        insert into department (stocktake_id, name, goods, shelves, required_sample)
          select {id}, 'D' || n, 'grocery', {shelves}, {sampled} from generate_series(1, {departments}) n;
        insert into shelf (stocktake_id, department_id, label)
          select stocktake_id, id, name || '-' || n from department, generate_series(1, {shelves}) n
          where stocktake_id = {id} order by id, n;
        insert into shelf_count (stocktake_id, department_id, shelf_id, counter_id, units, seconds, is_drawn)
          select stocktake_id, department_id, id, 1, 100, 60, split_part(label, '-', 2)::int <= {sampled} from shelf
          where stocktake_id = {id} order by id;
        insert into recount (stocktake_id, count_id, auditor_id, kind, units)
          select {id}, id, 1, 'random', 100 from shelf_count where stocktake_id = {id} and is_drawn""")
    run_sql(f"""
        do $$ declare keys pg_constraint[]; definitions text[]; begin
          select array_agg(key), array_agg(pg_get_constraintdef(oid)) into keys, definitions
            from pg_constraint key where conrelid = 'recount'::regclass and contype = 'f';
          for i in 1..cardinality(keys) loop
            execute format('alter table recount drop constraint %I', keys[i].conname);
          end loop;
          alter table recount disable trigger user;
          insert into recount (stocktake_id, auditor_id, kind, count_id, units)
            select {id}, 2, 'suspicion', * from ({suspicions}) found;
          alter table recount enable trigger user;
          for i in 1..cardinality(keys) loop
            execute format('alter table recount add constraint %I %s', keys[i].conname, definitions[i]);
          end loop;
        end $$""")


def check_stuck_scanner(auditor, colleague):
    add_store(1, 20, 100, "select 1, 95 from generate_series(1, 2000000)")
    run_sql(f"update recount set auditor_id = {colleague.id} where count_id = 1901")
    for _ in ["before Postgres has statistics", "and after"]:
        summary = timed(ADMIN, "/stocktakes/1/summary")
        assert summary["corrected_units"] == 199_995 and summary["estimate"]["error_units"] == 0
        assert timed(ADMIN, "/stocktakes/1/departments-to-recount")["items"] == []
        assert timed(ADMIN, "/standings/grocery")["items"][0]["units_per_hour"] == 5999

        recount = {"shelf": "D1-1", "kind": "suspicion", "units": 95}
        assert timed(auditor, "/stocktakes/1/recounts", recount, 201)["id"] == 2_000_020
        assert timed(auditor, "/stocktakes/1/recounts", recount | {"units": 96}, 409)["code"] == "too_many_recounts"
        timed(auditor, "/stocktakes/1/recounts", recount | {"shelf": "D1-2", "units": 100}, 201)

        # All of the scanner's recounts came after this one, though none is of its shelf or by its auditor.
        for units in [0, 100]:
            timed(colleague, "/stocktakes/1/recount-amendments", {"shelf": "D20-1", "units": units}, 204)
        run_sql("analyze shelf_count, recount")
    timed(ADMIN, "/stocktakes/1/acceptance", {}, 204)


def check_largest_store():
    add_store(2, 200, 100, """
        select id, 130 - n from generate_series(1, 20) n, shelf_count where stocktake_id = 2 order by n""")
    assert timed(ADMIN, "/stocktakes/2/summary")["corrected_units"] == 20_000 * 110
    listed = timed(ADMIN, "/stocktakes/2/departments-to-recount")["items"]
    assert [(each["name"], each["found_error_units"]) for each in listed] == [(f"D{n}", 1000) for n in range(1, 201)]
    assert len(timed(ADMIN, "/stocktakes/2/counts?limit=1000")["items"][999]["recounts"]) == 20

    # What's been found is 10 in 110, or just over 9.09%.
    run_sql("update stocktake set tolerance_percent = 9.09 where id = 2")
    assert timed(ADMIN, "/stocktakes/2/acceptance", {}, 409)["code"] == "found_too_much"
    run_sql("update stocktake set tolerance_percent = 9.1 where id = 2")
    timed(ADMIN, "/stocktakes/2/acceptance", {}, 204)


def check_largest_widening(id, departments, shelves):
    """Half of the shelves are sampled, so a widening draws the most that one can."""
    path = f"/stocktakes/{id}"
    suspicions = f"select id, n from generate_series(99, 100) n, shelf_count where stocktake_id = {id} order by n"
    add_store(id, departments, shelves, suspicions, sampled=shelves // 2, with_margin=True)
    assert timed(ADMIN, f"{path}/summary")["margin"] == {"units": 100, "upper_percent": Fraction("0.01")}
    assert timed(ADMIN, f"{path}/acceptance", {}, 409)["code"] == "unproven"
    timed(ADMIN, f"{path}/widening", {}, 204)
    assert timed(ADMIN, f"{path}/summary")["obstacles"] == ["short_sample"]

    run_sql(f"""
        insert into recount (stocktake_id, count_id, auditor_id, kind, units)
          select {id}, id, 1, 'random', 100 from shelf_count where stocktake_id = {id} and is_drawn
          on conflict do nothing""")
    assert timed(ADMIN, f"{path}/summary")["margin"] == {"units": 0, "upper_percent": 0}
    timed(ADMIN, f"{path}/acceptance", {}, 204)


def check_largest_amendment(id, counter):
    """All but one of a department's 20,000 shelves are counted, so none is drawn yet."""
    path = f"/stocktakes/{id}"
    run_sql(f"""
        insert into stocktake (store, day, client_id, tolerance_percent) values ('High Street', current_date, 1, 1);
        insert into department (stocktake_id, name, goods, shelves, required_sample)
          values ({id}, 'D', 'grocery', 20000, 1);
        insert into shelf (stocktake_id, department_id, label)
          select stocktake_id, id, name || n from department, generate_series(1, 20000) n
          where stocktake_id = {id} order by n;
        insert into shelf_count (stocktake_id, department_id, shelf_id, counter_id, units, seconds)
          select stocktake_id, department_id, id, {counter.id}, 100, 60 from shelf
          where stocktake_id = {id} and label <> 'D20000' order by id""")
    for units in [0, 1_000_000]:  # before Postgres has statistics, and after
        timed(counter, f"{path}/amendments", {"shelf": "D1", "units": units}, 204)
        first = timed(ADMIN, f"{path}/counts?limit=1000")["items"][0]
        assert (first["shelf"], first["counted_units"], first["first_units"]) == ("D1", units, 100)
        run_sql("analyze shelf_count, recount")
    timed(counter, f"{path}/counts", {"shelf": "D20000", "units": 100, "seconds": 60}, 201)
    assert timed(counter, f"{path}/amendments", {"shelf": "D1", "units": 100}, 409)["code"] == "too_late"


def check_largest_restart(id):
    """A department of 20,000 shelves is found to be far out, in a store that has the wrong client."""
    path = f"/stocktakes/{id}"
    add_store(id, 1, 20_000, f"select id, 130 from shelf_count where stocktake_id = {id}", sampled=3)
    client_id = timed(ADMIN, "/accounts", {"name": "acme", "role": "client"}, 201)["id"]
    timed(ADMIN, f"{path}/client", {"client_id": client_id}, 204)
    [listed] = timed(ADMIN, f"{path}/departments-to-recount")["items"]
    timed(ADMIN, f"{path}/departments/{listed['id']}/restart", {}, 204)
    summary = timed(ADMIN, f"{path}/summary")
    assert (summary["client_id"], summary["restarts"], summary["departments"][0]["required_sample"]) == (client_id, 1, 6)


skip_without_psql()
with running_server():
    al, bo, ann = hire("al", "auditor"), hire("bo", "auditor"), hire("ann", "counter")
    check_stuck_scanner(al, bo)
    check_largest_store()
    check_largest_widening(3, 200, 100)
    check_largest_widening(4, 1, 20_000)
    check_largest_amendment(5, ann)
    check_largest_restart(6)
