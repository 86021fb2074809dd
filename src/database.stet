// The tables. `stet test` checks every statement in the program against them.
import server/db
import server/idempotency_sql

pub type Migrations {}

// At startup the server runs any of these that it hasn't run before. To change a table, add a step
// at the end, and never edit one that has run. For a rule that spans rows, such as a total, add a
// step from server/db_rules (`stet doc SQL-RULES.checked`).
pub Migrations is db.Schema {
  steps = [
    // Another app has another id, so neither starts on the other's database. Only change it if you
    // copy this project to begin a new app.
    db.app_id("02ca919d9c1d109b"),
    idempotency_sql.create_table,
    db.step(
      "create_account",
      """
        create table account (
          id bigserial primary key,
          name text not null,
          role text not null check (role in ('student', 'tutor')),
          token_hash bytea unique)
        """,
    ),
    db.step(
      "create_pack",
      """
        create table pack (
          id bigserial primary key,
          student_id bigint not null references account,
          issued_at timestamptz not null,
          expires_at timestamptz not null,
          unique (student_id, id));
        create table credit (
          id bigserial primary key,
          pack_id bigint not null,
          student_id bigint not null,
          expires_at timestamptz not null,
          foreign key (student_id, pack_id) references pack (student_id, id),
          unique (student_id, id));
        create index credit_by_pack on credit (pack_id)
        """,
    ),
    // An id is compared as a range of one number, so that the constraint needs no extension.
    db.step(
      "create_slot",
      """
        create table slot (
          id bigserial primary key,
          tutor_id bigint not null references account,
          starts_at timestamptz not null,
          ends_at timestamptz not null check (ends_at > starts_at),
          is_withdrawn boolean not null default false,
          constraint tutor_in_one_place exclude using gist (
            int8range(tutor_id, tutor_id, '[]') with &&,
            tstzrange(starts_at, ends_at) with &&) where (not is_withdrawn));
        create index slot_by_start on slot (starts_at, id);
        create index slot_by_tutor on slot (tutor_id, starts_at, id)
        """,
    ),
  ]
}
