// The tables, and the settings for people's accounts.
import server/api_keys_sql
import server/db
import server/db_rules
import server/idempotency_sql
import server/members_sql
import server/session_sql

pub const accounts = members_sql.Accounts {}

pub type Migrations {}

// At startup the server runs any of these that it hasn't run before. To change a table, add a step
// at the end, and never edit one that has run.
pub Migrations is db.Schema {
  steps = [
    db.app_id("65cf019d847a15fd"),
    idempotency_sql.create_table,
    members_sql.create_table,
    session_sql.create_table,
    db.step(
      "create_tenant",
      "create table tenant (id bigserial primary key, name text not null unique)",
    ),
    api_keys_sql.create_table,
    db.step(
      "create_host",
      "create table host (id bigserial primary key, name text not null unique)",
    ),
    db.step(
      "create_container",
      """
        create table container (
          id bigserial primary key,
          host_id bigint not null references host,
          tenant_id bigint not null references tenant,
          name text not null,
          id_map jsonb not null,
          unique (host_id, name),
          unique (host_id, tenant_id, id));
        create index container_by_tenant on container (tenant_id, id)
        """,
    ),
    // As in Linux, a container's mappings are written once.
    db_rules.on_update("container_is_final", "container", "false"),
    db_rules.always(
      "container_quota",
      "host",
      "(select count(*) from container where host_id = host.id) <= 10000",
      message: "a host can have at most 10,000 containers",
    ),
    db.step(
      "create_volume",
      """
        create table volume (
          id bigserial primary key,
          host_id bigint not null references host,
          name text not null,
          unique (host_id, name),
          unique (host_id, id))
        """,
    ),
    db_rules.always(
      "volume_quota",
      "host",
      "(select count(*) from volume where host_id = host.id) <= 10000",
      message: "a host can have at most 10,000 volumes",
    ),
  ]
}
