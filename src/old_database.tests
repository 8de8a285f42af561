// Helpers for the tests that start today's server on rows that an older one wrote.
import sql
import server/db { Schema }
import server/test_db
import ./database
import ./estimate { Percent }
import ./main

// How many migrations an older server had run. `before_found_too_much` is also from before restarts
// were shown and recounts could be amended, since the three came together.
pub table Version         | migrations: Size {
  before_margins          | 37
  before_count_amendments | 40
  before_found_too_much   | 43
}

pub fn with_old_database(version: Version, rows: [Sql], scene: fn()) {
  test_db.run(main.main, database.Migrations.steps[..version.migrations], inserts: rows, scene)
}

// Store 1 is open and store 2 is accepted. Each has one department, whose shelves were counted as
// 100, and again after each restart. Each time A3 and A5 were drawn, and their recounts agreed,
// except that they found 50 before a restart. `before_acceptance` can add to that, or change it.
pub fn old_stores(
  shelves: Int = 8,
  tolerance: Percent = 12.5,
  restarts: Int = 0,
  before_acceptance: [Sql] = [],
) -> List<Sql> {
  var rows: List<Sql> = [
    """
      insert into stocktake (store, day, client_id, tolerance_percent)
      select 'High Street', '2027-01-01', 1, {tolerance} from generate_series(1, 2)
      """,
    """
      insert into department (stocktake_id, name, goods, shelves, required_sample)
      select id, 'A', 'grocery', {shelves}, 2 from stocktake order by id
      """,
    """
      insert into shelf (stocktake_id, department_id, label)
      select stocktake_id, id, 'A' || n from department, generate_series(1, {shelves}) n
      """,
    """
      insert into shelf_count
        (stocktake_id, department_id, shelf_id, counter_id, units, seconds, is_drawn, is_superseded)
      select stocktake_id, department_id, id, 1, 100, 60, label in ('A3', 'A5'), round < {restarts}
      from shelf, generate_series(0, {restarts}) round order by round, id
      """,
    """
      insert into recount (stocktake_id, count_id, auditor_id, kind, units)
      select stocktake_id, id, 1, 'random', case when is_superseded then 50 else 100 end
      from shelf_count where is_drawn
      """,
  ]
  rows.extend(before_acceptance)
  rows.push("update stocktake set accepted_at = now() where id = 2")
  rows
}
