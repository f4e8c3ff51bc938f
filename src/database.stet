// The tables. `stet test` checks every statement in the program against them.
import server/db
import server/db_rules
import server/idempotency_sql

pub type Migrations {}

// At startup the server runs any of these that it hasn't run before. To change a table, add a step
// at the end, and never edit one that has run. For a rule that spans rows, such as a total, add a
// step from server/db_rules (`stet doc SQL-RULES.checked`).
pub Migrations is db.Schema {
  steps = [
    // Another app has another id, so neither starts on the other's database. Only change it if you
    // copy this project to begin a new app.
    db.app_id("e91fe8768cecc137"),
    idempotency_sql.create_table,
    db.step(
      "create_account",
      """
        create table account (
          id bigserial primary key,
          name text not null,
          role text not null check (role in ('therapist', 'engineer', 'admin')),
          token_hash bytea unique);
        insert into account (name, role) values ('admin', 'admin')
        """,
    ),
    db.step(
      "create_stage",
      """
        create table stage (
          id bigserial primary key,
          name text not null unique,
          version bigint not null default 1,
          adjustment jsonb not null)
        """,
    ),
    db.step(
      "create_setup",
      """
        create table setup (
          id bigserial primary key,
          therapist_id bigint not null references account,
          design jsonb not null);
        create index setup_by_therapist on setup (therapist_id, id)
        """,
    ),
    // A design names its stages inside its JSON, where a foreign key can't protect them.
    db_rules.on_delete("stage_is_kept", "stage", "false"),
    // `setup_id` has no foreign key, since a publication outlasts its draft unchanged.
    db.step(
      "create_publication",
      """
        create table publication (
          id bigserial primary key,
          setup_id bigint not null,
          published_at timestamptz not null default now(),
          assembly jsonb not null)
        """,
    ),
    db_rules.on_update("publication_is_final", "publication", "false"),
    db_rules.on_delete("publication_is_kept", "publication", "false"),
  ]
}
