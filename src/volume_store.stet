// The only way to change a volume's attachments, grants and leftovers. It loads them, holds the
// change to the claims in src/volume_rules.stet, and saves them. src/locks.stet explains the locks.
import server/db { Tx }
import server/db_group
import server/http
import ./access { Admin, Host, Operator }
import ./id_map { IdMap }
import ./refusals
import ./remap_size
import ./sharing { Refusal, Volume }
import ./volume_rules

// For the routes that change a volume, since a full volume takes more than the usual CPU time. The
// largest attach computes for about 3 seconds, and has to succeed on a slower machine too.
pub const limits = http.Options { cpu: 15s }

fn tables_of(edit volume: Volume, edit tables: db_group.Tables) {
  tables.required_row("volume (id)", edit volume.location)
  tables.rows("attachment (volume_id, container_id)", edit volume.attached)
  tables.rows("sharing_grant (volume_id, id)", edit volume.grants)
  tables.rows("leftover (volume_id, id)", edit volume.leftovers)
}

// The same rows, for a change to many volumes, under one lock for their host.
fn tables_by_host(edit volume: Volume, edit tables: db_group.Tables) {
  tables.lock_by(["host_id"])
  tables.required_row("volume (host_id, id)", edit volume.location)
  tables.rows("attachment (host_id, volume_id, container_id)", edit volume.attached)
  tables.rows("grant_on_host (host_id, volume_id, id)", edit volume.grants)
  tables.rows("leftover (host_id, volume_id, id)", edit volume.leftovers)
}

// ## Changing a volume
// Each of these locks the volume, changes it and saves it, or else saves nothing. It returns what
// `change` returns, and the volume as it's now stored.

pub fn update_as_operator<T: Owned>(
  edit tx: Tx,
  _: Operator,
  volume_id: Int,
  change: pure fn(edit Volume) -> T fails Refusal,
) -> (T, Volume) {
  update(edit tx, volume_id, volume => volume_rules.keep_operator_rules(edit volume, change))
}

// `change` is handed the admin, since its proof knows nothing of the values that it captures.
pub fn update_as_admin<T: Owned>(
  edit tx: Tx,
  admin: Admin,
  volume_id: Int,
  change: pure fn(edit Volume, Admin) -> T fails Refusal,
) -> (T, Volume) {
  update(edit tx, volume_id, volume => volume_rules.keep_admin_rules(edit volume, admin, change))
}

pub fn update_as_host<T: Owned>(
  edit tx: Tx,
  host: Host,
  volume_id: Int,
  change: pure fn(edit Volume, Host) -> T fails Refusal,
) -> (T, Volume) {
  update(edit tx, volume_id, volume => volume_rules.keep_host_rules(edit volume, host, change))
}

fn update<T: Owned>(
  edit tx: Tx,
  volume_id: Int,
  change: pure fn(edit Volume) -> T fails Refusal,
) -> (T, Volume) {
  access.lock_volume_to_change(edit tx, volume_id)
  key = db_group.key(["{volume_id}"])
  db_group.update(edit tx, key, Volume {}, tables_of, Volume.is_safe, volume => {
    volume_rules.keep_rules(edit volume, change) catch refusal { fail refusals.explain(refusal) }
  })
}

// Gives a container new mappings on all of its volumes, or else fails. The caller has to have
// locked the container, and to save the same mappings in its own row.
pub fn remap_as_host(edit tx: Tx, host: Host, container_id: Int, ids: IdMap) {
  volume_ids = access.lock_volumes_to_remap(edit tx, host, container_id)
  remap_size.require_within_limit(edit tx, host, volume_ids, ids)

  // As this adds thousands of leftovers, Postgres may start workers for each small read, and so
  // take twice as long or more.
  _ = tx.execute_one<Text>("select set_config('max_parallel_workers_per_gather', '0', true)")
  _ = db_group.update_each(
    edit tx,
    volume_ids,
    Volume {},
    (volume, groups, id) => {
      groups.add(db_group.key(["{host.id}", "{id}"]), edit volume, tables_by_host, Volume.is_safe)
    },
    (volume, id) => {
      volume_rules.keep_rules(
        edit volume,
        same => same.remap(container_id, host.id, ids),
      ) catch refusal {
        fail refusals.explain(refusal, prefix: "volume {id}: ")
      }
    },
  )
}
