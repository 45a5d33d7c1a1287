// The tables.
import server/db

pub type Migrations {}

// At startup the server runs any of these that it hasn't run before. To change a table, add a step
// at the end, and never edit one that has run.
pub Migrations is db.Schema {
  steps = [
    db.app_id("dfe5439374a99e8c"),
    db.step(
      "create_member",
      """
        create table member (
          id bigserial primary key,
          name text not null,
          name_key text not null unique,
          job text not null check (job in ('actor', 'director', 'stage_manager')),
          token_hash bytea unique);
        insert into member (name, name_key, job) values ('admin', 'admin', 'stage_manager')
        """,
    ),
  ]
}
