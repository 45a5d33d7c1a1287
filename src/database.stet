// The tables.
import server/db

pub type Migrations {}

// At startup the server runs any of these that it hasn't run before. To change a table, add a step
// at the end, and never edit one that has run.
pub Migrations is db.Schema {
  steps = [
    db.app_id("dfe5439374a99e8c"),
    db.step(
      "create_member",
      """
        create table member (
          id bigserial primary key,
          name text not null,
          name_key text not null unique,
          job text not null check (job in ('actor', 'director', 'stage_manager')),
          token_hash bytea unique);
        insert into member (name, name_key, job) values ('admin', 'admin', 'stage_manager')
        """,
    ),
    db.step(
      "create_play",
      """
        create table play (
          id bigserial primary key,
          title text not null,
          title_key text not null unique);
        create table role (
          id bigserial primary key,
          play_id bigint not null references play on delete cascade,
          position int not null,
          name text not null,
          languages text[] not null,
          change_seconds int not null check (change_seconds between 0 and 86400),
          unique (play_id, id));
        create table scene (
          play_id bigint not null references play on delete cascade,
          position int not null,
          name text not null,
          seconds int not null check (seconds between 0 and 86400),
          primary key (play_id, position));
        create table appearance (
          play_id bigint not null,
          scene_position int not null,
          role_id bigint not null,
          primary key (play_id, scene_position, role_id),
          foreign key (play_id, scene_position) references scene on delete cascade,
          foreign key (play_id, role_id) references role (play_id, id) on delete cascade);
        create index appearance_by_role on appearance (role_id)
        """,
    ),
    db.step(
      "create_reports",
      """
        create table part (
          member_id bigint not null references member on delete cascade,
          role_id bigint not null references role on delete cascade,
          primary key (member_id, role_id));
        create index part_by_role on part (role_id, member_id);
        create table travel_date (
          member_id bigint not null references member on delete cascade,
          day date not null,
          primary key (member_id, day));
        create index travel_date_by_day on travel_date (day, member_id)
        """,
    ),
    db.step(
      "create_stop",
      """
        create table stop (
          id bigserial primary key,
          place text not null,
          place_key text not null,
          day date not null,
          unique (day, place_key))
        """,
    ),
    db.step("add_play_version", "alter table play add column version bigint not null default 1"),
    db.step(
      "create_confirmed_role",
      """
        create table confirmed_role (
          stop_id bigint not null references stop on delete cascade,
          role_id bigint not null references role on delete cascade,
          member_id bigint not null references member on delete cascade,
          primary key (stop_id, role_id));
        create index confirmed_role_by_role on confirmed_role (role_id);
        create index confirmed_role_by_member on confirmed_role (member_id, stop_id)
        """,
    ),
    db.step(
      "add_stop_max_interval",
      """
        alter table stop
          add column max_interval_seconds int check (max_interval_seconds between 0 and 86400)
        """,
    ),
    db.step(
      "create_last_cast_request",
      """
        create table last_cast_request (
          stop_id bigint not null references stop on delete cascade,
          play_id bigint not null references play on delete cascade,
          arrived_at timestamptz not null,
          primary key (stop_id, play_id));
        create index last_cast_request_by_play on last_cast_request (play_id)
        """,
    ),
  ]
}
