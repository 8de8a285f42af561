"""Adds large stores by SQL, far more quickly than the routes could. This isn't a script itself."""
import subprocess

from harness import ADMIN, PSQL

RUNAWAY_RECOUNTS = 2_000_000


def run_sql(statements):
    return subprocess.run([*PSQL, "-c", statements], check=True, stdout=subprocess.PIPE, text=True).stdout


def set_out_store(departments, shelves, sampled=1, with_margin=False):
    """Returns the store's id. Its shelves are D1-1, D1-2 and so on, and its tolerance is 1%, or 0 with a margin."""
    store = int(run_sql(f"""
        insert into stocktake (store, day, client_id, tolerance_percent, with_margin)
          values ('High Street', current_date, {ADMIN.id}, {0 if with_margin else 1}, {with_margin}) returning id"""))
    run_sql(f"""
        insert into department (stocktake_id, name, goods, shelves, required_sample)
          select {store}, 'D' || n, 'grocery', {shelves}, {sampled} from generate_series(1, {departments}) n;
        insert into shelf (stocktake_id, department_id, label)
          select stocktake_id, id, name || '-' || n from department, generate_series(1, {shelves}) n
          where stocktake_id = {store} order by id, n""")
    return store


def add_sampled_store(departments, shelves, sampled=1, with_margin=False):
    """Each shelf is counted as 100, and each department's first `sampled` are drawn and recounted."""
    store = set_out_store(departments, shelves, sampled, with_margin)
    run_sql(f"""
        insert into shelf_count (stocktake_id, department_id, shelf_id, counter_id, units, seconds, is_drawn)
          select stocktake_id, department_id, id, {ADMIN.id}, 100, 60, split_part(label, '-', 2)::int <= {sampled}
          from shelf where stocktake_id = {store} order by id""")
    recount_drawn_shelves(store)
    return store


def recount_drawn_shelves(store):
    """Each one that has no random recount yet gets one of 100."""
    run_sql(f"""
        insert into recount (stocktake_id, count_id, auditor_id, kind, units)
          select {store}, id, {ADMIN.id}, 'random', 100 from shelf_count where stocktake_id = {store} and is_drawn
          on conflict do nothing""")


def add_suspicions(store, auditor, query):
    """`query` selects a count's id and the units of each recount on suspicion, oldest first.

    They go around the table's rules and foreign keys, which would take minutes over so many.
    """
    run_sql(f"""
        do $$ declare keys pg_constraint[]; definitions text[]; begin
          select array_agg(key), array_agg(pg_get_constraintdef(oid)) into keys, definitions
            from pg_constraint key where conrelid = 'recount'::regclass and contype = 'f';
          for i in 1..cardinality(keys) loop
            execute format('alter table recount drop constraint %I', keys[i].conname);
          end loop;
          alter table recount disable trigger user;
          insert into recount (stocktake_id, auditor_id, kind, count_id, units)
            select {store}, {auditor.id}, 'suspicion', * from ({query}) found;
          alter table recount enable trigger user;
          for i in 1..cardinality(keys) loop
            execute format('alter table recount add constraint %I %s', keys[i].conname, definitions[i]);
          end loop;
        end $$""")


def count_id(store, label):
    return int(run_sql(f"""
        select id from shelf_count
          where shelf_id = (select id from shelf where stocktake_id = {store} and label = '{label}')"""))


def add_runaway_store(auditor):
    """The auditor's scanner has looped, and sent 95 for D1-1 again and again. The store has 2,000 shelves."""
    store = add_sampled_store(20, 100)
    add_suspicions(store, auditor, f"select {count_id(store, 'D1-1')}, 95 from generate_series(1, {RUNAWAY_RECOUNTS})")
    return store
