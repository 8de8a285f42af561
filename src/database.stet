// The tables.
import server/db
import server/db_rules
import server/idempotency_sql

// These are part of steps that have run, so they can't be edited either.
const adds_to_open_store: Literal =
  "(select accepted_at is null from stocktake where id = new.stocktake_id)"

const changes_open_store: Literal = """
  new.stocktake_id = old.stocktake_id
    and (select accepted_at is null from stocktake where id = old.stocktake_id)
  """

const deletes_from_open_store: Literal =
  "(select accepted_at is null from stocktake where id = old.stocktake_id)"

pub type Migrations {}

// At startup the server runs any of these that it hasn't run before. To change a table, add a step
// at the end, and never edit one that has run.
pub Migrations is db.Schema {
  steps = [
    db.app_id("734816028c96bd9a"),
    idempotency_sql.create_table,
    db.step(
      "create_account",
      """
        create table account (
          id bigserial primary key,
          name text not null,
          role text not null,
          token_hash bytea unique);
        insert into account (name, role) values ('admin', 'admin')
        """,
    ),
    db.step(
      "create_stocktake",
      """
        create table stocktake (
          id bigserial primary key,
          store text not null,
          day date not null,
          client_id bigint not null references account,
          tolerance_percent numeric(4, 2) not null check (tolerance_percent >= 0));
        create index stocktake_by_client on stocktake (client_id, id);

        create table department (
          id bigserial primary key,
          stocktake_id bigint not null references stocktake,
          name text not null,
          goods text not null,
          shelves integer not null,
          required_sample integer not null check (required_sample between 1 and shelves),
          unique (stocktake_id, name));

        create table shelf (
          id bigserial primary key,
          stocktake_id bigint not null references stocktake,
          department_id bigint not null references department,
          label text not null,
          unique (stocktake_id, label));
        create index shelf_by_stocktake on shelf (stocktake_id, id)
        """,
    ),
    db.step(
      "create_shelf_count",
      """
        create table shelf_count (
          id bigserial primary key,
          stocktake_id bigint not null references stocktake,
          department_id bigint not null references department,
          shelf_id bigint not null references shelf,
          counter_id bigint not null references account,
          units integer not null check (units >= 0),
          seconds integer not null check (seconds > 0),
          counted_at timestamptz not null default now(),
          is_drawn boolean not null default false,
          is_superseded boolean not null default false);
        create unique index counted_once on shelf_count (shelf_id) where not is_superseded;
        create index count_by_stocktake on shelf_count (stocktake_id, id);
        create index count_by_department on shelf_count (department_id)
        """,
    ),
    db.step(
      "create_recount",
      """
        create table recount (
          id bigserial primary key,
          stocktake_id bigint not null references stocktake,
          count_id bigint not null references shelf_count,
          auditor_id bigint not null references account,
          kind text not null check (kind in ('random', 'suspicion')),
          units integer not null check (units >= 0),
          recounted_at timestamptz not null default now());
        create unique index sampled_once on recount (count_id) where kind = 'random';
        create index recount_by_count on recount (count_id, id);
        create index recount_by_stocktake on recount (stocktake_id, id)
        """,
    ),
    db_rules.on_insert(
      "only_drawn_shelves_are_sampled",
      "recount",
      "new.kind = 'suspicion' or (select is_drawn from shelf_count where id = new.count_id)",
    ),
    db.step(
      "add_acceptance",
      """
        alter table stocktake
          add accepted_at timestamptz,
          add accepted_by bigint references account
        """,
    ),
    db_rules.on_update("acceptance_is_final", "stocktake", "old.accepted_at is null"),
    db_rules.on_update(
      "accepted_with_every_sample",
      "stocktake",
      """
        new.accepted_at is null or not exists (
          select 1 from department
          where department.stocktake_id = new.id and department.required_sample > (
            select count(*) from shelf_count join recount on recount.count_id = shelf_count.id
            where shelf_count.department_id = department.id and not shelf_count.is_superseded
              and recount.kind = 'random'))
        """,
    ),
    db.step("index_counts_by_time", "create index count_by_time on shelf_count (counted_at)"),
    db_rules.on_update(
      "accepted_with_every_count",
      "stocktake",
      """
        new.accepted_at is null or not exists (
          select 1 from department
          where department.stocktake_id = new.id and department.shelves > (
            select count(*) from shelf_count
            where shelf_count.department_id = department.id and not shelf_count.is_superseded))
        """,
    ).ignorable(),

    // This adds up how far each department's weighted error is above what's tolerated. It's exact:
    // the sample sizes multiply to 100^200 at most, so a sum that isn't zero shows in 450 places,
    // and the remainders of dividing to 500 don't.
    db_rules.on_update(
      "accepted_within_tolerance",
      "stocktake",
      """
        new.accepted_at is null or 0 >= (
          select round(sum(sample.excess::numeric(1000, 500) / sample.size), 450) from (
            select count(*) as size, department.shelves * sum(
              100 * abs(shelf_count.units - recount.units) - new.tolerance_percent * recount.units
            ) as excess
            from department
            join shelf_count on shelf_count.department_id = department.id
            join recount on recount.count_id = shelf_count.id
            where department.stocktake_id = new.id and not shelf_count.is_superseded
              and recount.kind = 'random'
            group by department.id) sample)
        """,
    ).ignorable(),

    // An accepted store's rows are final, even for a write that doesn't go through `access.lock`.
    // Its counts refer to its shelves and departments, which keeps those from being deleted.
    db_rules.on_insert("department_added_while_open", "department", adds_to_open_store).ignorable(),
    db_rules.on_update("department_changed_while_open", "department", changes_open_store)
      .ignorable(),
    db_rules.on_insert("shelf_added_while_open", "shelf", adds_to_open_store).ignorable(),
    db_rules.on_update("shelf_changed_while_open", "shelf", changes_open_store).ignorable(),
    db_rules.on_insert("count_added_while_open", "shelf_count", adds_to_open_store).ignorable(),
    db_rules.on_update("count_changed_while_open", "shelf_count", changes_open_store).ignorable(),
    db_rules.on_delete("count_deleted_while_open", "shelf_count", deletes_from_open_store)
      .ignorable(),
    db_rules.on_insert("recount_added_while_open", "recount", adds_to_open_store).ignorable(),
    db_rules.on_update("recount_changed_while_open", "recount", changes_open_store).ignorable(),
    db_rules.on_delete("recount_deleted_while_open", "recount", deletes_from_open_store)
      .ignorable(),

    // The rules about acceptance watch updates, so a store's row mustn't be replaced either.
    db_rules.on_insert("stocktake_begins_open", "stocktake", "new.accepted_at is null").ignorable(),
    db_rules.on_delete("stocktake_deleted_while_open", "stocktake", "old.accepted_at is null")
      .ignorable(),

    // The rules find a row's store by its `stocktake_id`, so that has to be its parent's.
    db.step(
      "key_departments_by_store",
      "create unique index concurrently if not exists department_key on department (id, stocktake_id)",
    ),
    db.step(
      "key_shelves_by_store",
      """
        create unique index concurrently if not exists shelf_key
        on shelf (id, department_id, stocktake_id)
        """,
    ),
    db.step(
      "key_counts_by_store",
      "create unique index concurrently if not exists count_key on shelf_count (id, stocktake_id)",
    ),
    db.step(
      "add_shelf_in_its_store",
      """
        alter table shelf add constraint shelf_in_its_store
        foreign key (department_id, stocktake_id) references department (id, stocktake_id) not valid
        """,
    ).ignorable(),
    db.step(
      "add_count_in_its_store",
      """
        alter table shelf_count add constraint count_in_its_store
        foreign key (shelf_id, department_id, stocktake_id)
        references shelf (id, department_id, stocktake_id) not valid
        """,
    ).ignorable(),
    db.step(
      "add_recount_in_its_store",
      """
        alter table recount add constraint recount_in_its_store
        foreign key (count_id, stocktake_id) references shelf_count (id, stocktake_id) not valid
        """,
    ).ignorable(),
    db.step(
      "validate_rows_in_their_stores",
      """
        alter table shelf validate constraint shelf_in_its_store;
        alter table shelf_count validate constraint count_in_its_store;
        alter table recount validate constraint recount_in_its_store
        """,
    ).ignorable(),

    // accepted_with_every_count goes by how many shelves were set out, and this by those there are.
    db_rules.on_update(
      "accepted_with_every_shelf",
      "stocktake",
      """
        new.accepted_at is null or (select count(*) from shelf where stocktake_id = new.id)
          = (select count(*) from shelf_count where stocktake_id = new.id and not is_superseded)
        """,
    ).ignorable(),
    db_rules.always(
      "random_recounts_are_of_drawn_shelves",
      "recount",
      "kind = 'suspicion' or (select is_drawn from shelf_count where id = recount.count_id)",
    ).ignorable(),
    db_rules.drop("only_drawn_shelves_are_sampled").ignorable(),

    // This has no join, which Postgres may plan as a scan of all recounts for each department.
    db_rules.on_update(
      "accepted_with_whole_samples",
      "stocktake",
      """
        new.accepted_at is null or not exists (
          select 1 from department
          where department.stocktake_id = new.id and department.required_sample > (
            select count(*) from shelf_count
            where shelf_count.department_id = department.id and not shelf_count.is_superseded
              and 0 < (
                select count(*) from recount
                where recount.count_id = shelf_count.id and recount.kind = 'random')))
        """,
    ).ignorable(),
    db_rules.drop("accepted_with_every_sample").ignorable(),
    db.step(
      "add_with_margin",
      "alter table stocktake add with_margin boolean not null default false",
    ),

    // `room` is the most whole units that a margin could have, and `target` is what their square
    // has to reach. It's exact: sample sizes add up to 20,000 at most, so their least common
    // multiple is under 10^205, and these sums' denominators are under 10^640. A difference that
    // isn't zero shows in 650 places, and the remainders of dividing to 700 don't.
    db_rules.on_update(
      "accepted_within_margin",
      "stocktake",
      """
        new.accepted_at is null or not new.with_margin or (
          select store.room >= 0 and round(store.room * store.room - store.target, 650) >= 0 from (
            select
              floor(round(new.tolerance_percent / 100
                  * greatest(sum(sample.shelves * sample.units / sample.size), 1), 650))
                - ceil(round(sum(sample.shelves * sample.error / sample.size), 650)) as room,
              4 * sum(sample.shelves * sample.unsampled * sample.scatter
                  / (sample.size * sample.size * greatest(sample.size - 1, 1)))
                + max(power(sample.unsampled * sample.units, 2) / power(sample.size, 4)) as target
            from (
              select department.shelves, count(*)::numeric(1000, 700) as size,
                department.shelves - count(*) as unsampled,
                sum(recount.units::numeric) as units,
                sum(abs(shelf_count.units - recount.units)::numeric) as error,
                count(*) * sum(power((shelf_count.units - recount.units)::numeric, 2))
                  - power(sum(abs(shelf_count.units - recount.units)::numeric), 2) as scatter
              from department
              join shelf_count on shelf_count.department_id = department.id
              join recount on recount.count_id = shelf_count.id
              where department.stocktake_id = new.id and not shelf_count.is_superseded
                and recount.kind = 'random'
              group by department.id) sample) store)
        """,
    ).ignorable(),
    db.step("add_widenings", "alter table stocktake add widenings integer not null default 0"),

    // It's null until a count is amended. An accepted store's rows couldn't be filled in.
    db.step("add_first_units", "alter table shelf_count add first_units integer"),
    db_rules.on_update(
      "count_keeps_its_first_figure",
      "shelf_count",
      "coalesce(new.first_units, new.units) = coalesce(old.first_units, old.units)",
    ).ignorable(),
    db_rules.on_update(
      "count_is_amended_before_its_audit",
      "shelf_count",
      """
        new.units = old.units
          or (not old.is_drawn and not exists (select 1 from recount where count_id = old.id))
        """,
    ).ignorable(),

    // A count's latest recount is found as `access.newest_first` finds it, and for the same reason.
    db_rules.on_update(
      "accepted_within_found_errors",
      "stocktake",
      """
        new.accepted_at is null or 0 >= (
          select sum(100 * abs(shelf_count.units - coalesce(latest.units, shelf_count.units))
            - new.tolerance_percent * coalesce(latest.units, shelf_count.units))
          from shelf_count left join lateral (
            select recount.units from recount
            where recount.count_id between shelf_count.id and shelf_count.id
            order by recount.count_id desc, recount.id desc limit 1) latest on true
          where shelf_count.stocktake_id = new.id and not shelf_count.is_superseded)
        """,
    ).ignorable(),

    // As a count's is, it's null until the recount is amended.
    db.step("add_recount_first_units", "alter table recount add first_units integer"),
    db_rules.on_update(
      "recount_keeps_its_first_figure",
      "recount",
      "coalesce(new.first_units, new.units) = coalesce(old.first_units, old.units)",
    ).ignorable(),
    db_rules.on_update(
      "recount_is_amended_while_latest",
      "recount",
      """
        new.units = old.units or (old.kind = 'random' and not exists (
          select 1 from recount later where later.count_id = old.count_id and later.id > old.id))
        """,
    ).ignorable(),
  ]
}
