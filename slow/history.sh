#!/bin/sh
# Reads and accepts a store of 20,000 shelves, after 60 nights of others. Postgres has no statistics
# on tonight's rows yet, which once made the list of shelves time out. It needs psql, the built
# server in PROGRAM, an empty database in DATABASE_URL, and a free PORT.
set -e
export ADMIN_TOKEN=the-admin-token-for-this-script
"$PROGRAM" &
trap "kill $!" EXIT

run_sql() { psql -q -v ON_ERROR_STOP=1 "$DATABASE_URL" -c "$1"; }

call() {
  curl -fsS --max-time 5 -o /dev/null -w "%{time_total} s  $2\n" -X "$1" \
    -H "Authorization: Bearer $ADMIN_TOKEN" "127.0.0.1:$PORT$2"
}

# Adds nights $1 to $2, each with 20 departments of $3 shelves that are counted and sampled.
add_nights() {
  run_sql "
    insert into stocktake (store, day, client_id, tolerance_percent)
      select 'High Street', current_date, 1, 2 from generate_series($1, $2);
    insert into department (stocktake_id, name, goods, shelves, required_sample)
      select night, 'D' || d, 'goods-' || d % 5, $3, $3 / 10
      from generate_series($1, $2) night, generate_series(1, 20) d order by night;
    insert into shelf (stocktake_id, department_id, label)
      select stocktake_id, id, name || '-' || n from department, generate_series(1, $3) n
      where stocktake_id >= $1 order by id;
    insert into shelf_count (stocktake_id, department_id, shelf_id, counter_id, units, seconds, is_drawn)
      select stocktake_id, department_id, id, 2 + id % 50, 100 + id % 3, 60, id % 10 = 0
      from shelf where stocktake_id >= $1;
    insert into recount (stocktake_id, count_id, auditor_id, kind, units)
      select stocktake_id, id, 1, 'random', 100 from shelf_count where is_drawn and stocktake_id >= $1"
}

curl -fs --retry 30 --retry-delay 1 --retry-connrefused -o /dev/null "127.0.0.1:$PORT/healthz"
run_sql "insert into account (name, role) select 'counter ' || n, 'counter' from generate_series(1, 50) n"
for table in department shelf shelf_count recount; do
  run_sql "alter table $table set (autovacuum_enabled = off)"
done

add_nights 1 60 400
run_sql "analyze stocktake, department, shelf, shelf_count, recount"
add_nights 61 61 1000

for path in shelves "shelves?status=to_count" "shelves?status=to_recount" counts summary; do
  call GET "/stocktakes/61/$path"
done
call GET /standings
call GET /standings/goods-1
call POST /stocktakes/61/acceptance
