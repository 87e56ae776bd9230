// The tables, and the settings for people's accounts.
import server/api_keys_sql
import server/db
import server/db_group
import server/db_rules
import server/idempotency_sql
import server/members_sql
import server/session_sql

pub const accounts = members_sql.Accounts {}

pub type Migrations {}

// At startup the server runs any of these that it hasn't run before. To change a table, add a step
// at the end, and never edit one that has run.
pub Migrations is db.Schema {
  steps = [
    db.app_id("65cf019d847a15fd"),
    idempotency_sql.create_table,
    members_sql.create_table,
    session_sql.create_table,
    db.step(
      "create_tenant",
      "create table tenant (id bigserial primary key, name text not null unique)",
    ),
    api_keys_sql.create_table,
    db.step(
      "create_host",
      "create table host (id bigserial primary key, name text not null unique)",
    ),
    db.step(
      "create_container",
      """
        create table container (
          id bigserial primary key,
          host_id bigint not null references host,
          tenant_id bigint not null references tenant,
          name text not null,
          id_map jsonb not null,
          unique (host_id, name),
          unique (host_id, tenant_id, id));
        create index container_by_tenant on container (tenant_id, id)
        """,
    ),
    db_rules.on_update("container_is_final", "container", "false"),
    db_rules.always(
      "container_quota",
      "host",
      "(select count(*) from container where host_id = host.id) <= 10000",
      message: "a host can have at most 10,000 containers",
    ),
    db.step(
      "create_volume",
      """
        create table volume (
          id bigserial primary key,
          host_id bigint not null references host,
          name text not null,
          unique (host_id, name),
          unique (host_id, id))
        """,
    ),
    db_rules.always(
      "volume_quota",
      "host",
      "(select count(*) from volume where host_id = host.id) <= 10000",
      message: "a host can have at most 10,000 volumes",
    ),
    db_group.create_table,
    // An attachment has a copy of its container's tenant and mappings, so that a volume's own rows
    // are all that its rules need. The keys and the two rules below keep that copy true.
    db.step(
      "create_attachment",
      """
        create table attachment (
          volume_id bigint not null,
          container_id bigint not null,
          host_id bigint not null,
          tenant_id bigint not null,
          id_map jsonb not null,
          primary key (volume_id, container_id),
          foreign key (host_id, volume_id) references volume (host_id, id),
          foreign key (host_id, tenant_id, container_id)
            references container (host_id, tenant_id, id));
        create index attachment_by_container on attachment (container_id);
        create index attachment_by_host on attachment (host_id, volume_id, container_id);
        create index attachment_by_tenant on attachment (tenant_id, volume_id, container_id)
        """,
    ),
    db_rules.on_insert(
      "attachment_has_its_mappings",
      "attachment",
      "new.id_map = (select id_map from container where container.id = new.container_id)",
    ),
    db_rules.on_update("attachment_is_final", "attachment", "false"),
    db.step(
      "create_tenant_admin",
      """
        create table tenant_admin (
          member_id text primary key references st_member on delete cascade,
          tenant_id bigint not null references tenant);
        create index admin_by_tenant on tenant_admin (tenant_id, member_id)
        """,
    ),
    // A grant is its tenants', and outlasts the admin in recorded_by, so that has no foreign key.
    db.step(
      "create_sharing_grant",
      """
        create table sharing_grant (
          id bigserial primary key,
          volume_id bigint not null references volume on delete cascade,
          tenant_id bigint not null references tenant,
          other_tenant_id bigint not null references tenant,
          recorded_by text not null,
          recorded_at timestamptz not null default now(),
          check (tenant_id <> other_tenant_id));
        create unique index one_grant_for_a_pair on sharing_grant
          (volume_id, least(tenant_id, other_tenant_id), greatest(tenant_id, other_tenant_id));
        create index grant_by_tenant on sharing_grant (tenant_id, id);
        create index grant_by_other_tenant on sharing_grant (other_tenant_id, id)
        """,
    ),
    // The grants that are already stored count as accepted, by nobody. An older build would take
    // every later one for accepted too, so it mustn't start.
    db.step(
      "add_grant_acceptance",
      """
        alter table sharing_grant
          add column accepted boolean not null default true,
          add column accepted_by text,
          add column accepted_at timestamptz;
        alter table sharing_grant alter column accepted set default false
        """,
    ).block_rollback(),
    // A leftover outlasts its container, so it has no key to that. An older build would ignore
    // leftovers and leave none, so it mustn't start.
    db.step(
      "create_leftover",
      """
        create table leftover (
          id bigserial primary key,
          volume_id bigint not null,
          host_id bigint not null,
          tenant_id bigint not null references tenant,
          id_map jsonb not null,
          left_at timestamptz not null default now(),
          foreign key (host_id, volume_id) references volume (host_id, id) on delete cascade);
        create index leftover_by_volume on leftover (volume_id, id);
        create index leftover_by_host on leftover (host_id, id);
        create index leftover_by_tenant on leftover (tenant_id, id)
        """,
    ).block_rollback(),
    db_rules.on_update("leftover_is_final", "leftover", "false"),
    // A container's mappings can now be replaced, but only along with its attachments' copies.
    db_rules.on_update(
      "container_changes_only_mappings",
      "container",
      "new.id = old.id and new.host_id = old.host_id and new.tenant_id = old.tenant_id and new.name = old.name",
    ),
    db_rules.on_update(
      "container_matches_its_attachments",
      "container",
      "not exists (select 1 from attachment where container_id = new.id and id_map <> new.id_map)",
    ),
    db_rules.drop("container_is_final"),
    db_rules.on_update(
      "attachment_follows_its_container",
      "attachment",
      """
        new.volume_id = old.volume_id and new.container_id = old.container_id
          and new.id_map = (select id_map from container where container.id = new.container_id)
        """,
    ),
    db_rules.drop("attachment_is_final"),
    // A change of mappings finds each volume's rows by their host too.
    db.step(
      "create_grant_on_host",
      """
        create view grant_on_host as select volume.host_id, sharing_grant.*
          from sharing_grant join volume on volume.id = sharing_grant.volume_id
        """,
    ),
    db.step(
      "index_leftover_by_host_and_volume",
      """
        create index concurrently if not exists leftover_by_host_and_volume
          on leftover (host_id, volume_id, id)
        """,
    ),
    // This outlasts the operator that it names, so it has no foreign key.
    db.step("add_admin_added_by", "alter table tenant_admin add column added_by text"),
  ]
}
