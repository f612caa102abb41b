// The tables.
import server/db
import server/idempotency_sql

pub type Migrations {}

// At startup the server runs any of these that it hasn't run before. To change a table, add a step
// at the end, and never edit one that has run.
pub Migrations is db.Schema {
  steps = [
    db.app_id("6e0e5ecab90c313a"),
    idempotency_sql.create_table,
    db.step(
      "create_account",
      """
        create table account (
          id bigserial primary key,
          name text not null,
          role text not null,
          token_hash bytea unique);
        insert into account (name, role) values ('admin', 'estimator')
        """,
    ),
    db.step(
      "create_paper",
      "create table paper (id bigserial primary key, name text not null unique)",
    ),
    db.step(
      "create_machine",
      """
        create table machine (
          id bigserial primary key,
          name text not null unique,
          setup bigint not null check (setup >= 0),
          running_percent numeric(7, 4) not null check (running_percent >= 0))
        """,
    ),
    db.step(
      "create_job",
      """
        create table job (
          id bigserial primary key,
          name text not null,
          quantity bigint not null check (quantity > 0),
          layout jsonb not null);
        create table entry (
          id bigserial primary key,
          job_id bigint not null references job,
          section text not null,
          sheets bigint not null check (sheets >= 0),
          recorded_by bigint not null references account,
          recorded_at timestamptz not null default now());
        create index entry_by_job on entry (job_id, id)
        """,
    ),
    db.step(
      "add_pallets",
      """
        alter table entry
          alter section drop not null,
          alter sheets drop not null,
          add step bigint check (step > 0),
          add good bigint check (good >= 0),
          add spoiled bigint check (spoiled >= 0),
          add ends_run boolean,
          add constraint paper_or_pallet check (
            (num_nonnulls(section, sheets), num_nonnulls(step, good, spoiled, ends_run))
            in ((2, 0), (0, 4)))
        """,
    ),
    db.step(
      "create_run",
      """
        create table run (
          last_entry bigint primary key references entry,
          job_id bigint not null references job,
          machine_id bigint not null references machine,
          paper_id bigint not null references paper,
          good bigint not null check (good > 0),
          spoiled bigint not null check (spoiled >= 0));
        create index run_by_job on run (job_id);
        create index run_by_pairing on run (machine_id, paper_id, last_entry)
        """,
    ),
    db.step(
      "add_corrections",
      """
        alter table entry
          add corrected_by bigint references account,
          add corrected_at timestamptz
        """,
    ),
    db.step(
      "add_closing",
      """
        alter table job add is_closed boolean not null default false;
        create index job_by_closed on job (is_closed, id)
        """,
    ),
    db.step(
      "add_safety",
      "alter table job add safety bigint not null default 0 check (safety between 0 and 100)",
    ),
  ]
}
