// The tables. Every statement in the program is checked against them.
import server/api_keys_sql
import server/db
import server/idempotency_sql
import server/members_sql
import server/session_sql

pub type Migrations {}

// At startup the server runs any of these that it hasn't run before. To change a table, add a step
// at the end, and never edit one that has run.
pub Migrations is db.Schema {
  steps = [
    // Another app has another id, so neither starts on the other's database.
    db.app_id("fcff4ca1eb57b6e2"),
    // The collation makes names sort by their bytes, whatever the database's locale is.
    db.step(
      "create_target",
      """
        create table target (
          service text collate "C" not null,
          host text collate "C" not null,
          port integer not null check (port between 1 and 65535),
          priority integer not null check (priority between 0 and 65535),
          weight integer not null check (weight between 0 and 65535),
          primary key (service, host, port))
        """,
    ),
    idempotency_sql.create_table,
    members_sql.create_table,
    session_sql.create_table,
    // The zone has one row. Any statement that writes targets advances it in the same transaction,
    // and holds its lock until the commit, so versions are committed in order.
    db.step(
      "create_zone",
      """
        create table zone (
          is_only boolean primary key default true check (is_only),
          version bigint not null default 0,
          stamp uuid not null default gen_random_uuid());
        insert into zone default values;
        create function advance_zone() returns trigger language plpgsql as $$
          begin
            update zone set version = version + 1, stamp = gen_random_uuid();
            return null;
          end $$;
        create trigger advance_zone before insert or update or delete or truncate on target
          for each statement execute function advance_zone()
        """,
    ),
    api_keys_sql.create_table,
    db.step(
      "create_machine",
      """
        create table machine (
          id bigserial primary key,
          name text collate "C" not null unique,
          services text[] not null)
        """,
    ),
    db.step(
      "add_target_machine",
      """
        alter table target add column machine_id bigint references machine;
        create index target_by_machine on target (machine_id)
        """,
    ),
    // `key_id` is the key that the machine's next one replaces. An older build leaves it null.
    db.step(
      "add_machine_key",
      """
        alter table machine add column key_id text references st_key on delete set null;
        update machine set key_id = st_key.id from st_key
        where st_key.holder = 'tenant:device:' || machine.id
        """,
    ).ignorable(),
    // Its one row has the role of the last admin to be added. An older build gives all of its
    // admins the role 1, so the first one after them gets 2.
    db.step(
      "create_latest_admin",
      """
        create table latest_admin (
          is_only boolean primary key default true check (is_only),
          role bigint not null);
        insert into latest_admin (role) values (1)
        """,
    ).ignorable(),
    // Leases have a table of their own, since any write to `target` makes a version. A foreign key
    // would refuse a `truncate target`, so triggers end a lease when its target goes. `execute`
    // plans afresh, as a statement may have deleted one target or all of them.
    db.step(
      "create_lease",
      """
        create table lease (
          service text collate "C" not null,
          host text collate "C" not null,
          port integer not null,
          machine_id bigint not null,
          seconds integer not null check (seconds between 2 and 86400),
          started_at timestamptz not null,
          primary key (service, host, port));
        create function end_leases() returns trigger language plpgsql as $$
          begin
            if tg_op = 'TRUNCATE' then
              delete from lease;
            elsif tg_op = 'DELETE' then
              execute 'delete from lease using gone where (lease.service, lease.host, lease.port)
                = (gone.service, gone.host, gone.port)';
            else
              delete from lease where (service, host, port) = (old.service, old.host, old.port);
            end if;
            return null;
          end $$;
        create trigger end_leases_on_truncate after truncate on target
          for each statement execute function end_leases();
        create trigger end_leases_on_delete after delete on target referencing old table as gone
          for each statement execute function end_leases();
        create trigger end_leases_on_update after update on target for each row
          when ((old.service, old.host, old.port, old.machine_id)
            is distinct from (new.service, new.host, new.port, new.machine_id))
          execute function end_leases()
        """,
    ),
    // Each machine has one row, which is all that its renewals write. With a foreign key, they'd
    // wait for an unfinished change to `machine`.
    db.step(
      "create_heartbeat",
      """
        create table heartbeat (machine_id bigint primary key, renewed_at timestamptz);
        create function add_heartbeat() returns trigger language plpgsql as $$
          begin
            insert into heartbeat (machine_id) values (new.id) on conflict do nothing;
            return null;
          end $$;
        create trigger add_heartbeat after insert on machine
          for each row execute function add_heartbeat();
        insert into heartbeat (machine_id) select id from machine
        """,
    ),
    // Its one row says when a copy of the server was last up, and when the last outage ended. Until
    // it's analyzed, Postgres plans each join with it as if it had thousands.
    db.step(
      "create_uptime",
      """
        create table uptime (
          is_only boolean primary key default true check (is_only),
          seen_at timestamptz not null default now(),
          resumed_at timestamptz not null default now());
        insert into uptime default values;
        analyze uptime
        """,
    ),
  ]
}
