#!/usr/bin/env python3
"""A store is still summarized, recounted and accepted with the millions of recounts that a stuck
scanner could store before there was a limit.
"""
from harness import ADMIN, hire, running_server, skip_without_psql, timed
from stores import add_runaway_store, count_id, run_sql


def check_stuck_scanner(auditor, colleague):
    store = add_runaway_store(auditor)
    path, scanners_last = f"/stocktakes/{store}", int(run_sql("select max(id) from recount"))
    run_sql(f"update recount set auditor_id = {colleague.id} where count_id = {count_id(store, 'D20-1')}")
    for _ in ["before Postgres has statistics", "and after"]:
        summary = timed(ADMIN, f"{path}/summary")
        assert summary["corrected_units"] == 199_995 and summary["estimate"]["error_units"] == 0
        assert timed(ADMIN, f"{path}/departments-to-recount")["items"] == []
        assert timed(ADMIN, "/standings/grocery")["items"][0]["units_per_hour"] == 5999

        recount = {"shelf": "D1-1", "kind": "suspicion", "units": 95}
        assert timed(auditor, f"{path}/recounts", recount)["id"] == scanners_last
        assert timed(auditor, f"{path}/recounts", recount | {"units": 96}, 409)["code"] == "too_many_recounts"
        timed(auditor, f"{path}/recounts", recount | {"shelf": "D1-2", "units": 100})

        # All of the scanner's recounts came after this one, though none is of its shelf or by its auditor.
        for units in [0, 100]:
            timed(colleague, f"{path}/recount-amendments", {"shelf": "D20-1", "units": units}, 204)
        run_sql("analyze shelf_count, recount")
    timed(ADMIN, f"{path}/acceptance", {}, 204)


skip_without_psql()
with running_server():
    check_stuck_scanner(hire("al", "auditor"), hire("bo", "auditor"))
