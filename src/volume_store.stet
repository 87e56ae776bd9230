// The only way to change a volume's attachments, grants and leftovers.
import error
import server/db { Tx }
import server/db_group
import server/http
import server/row
import ./access { Admin, Host, Operator }
import ./id_map { IdMap }
import ./refusals
import ./sharing { Container, Grant, Refusal, Volume }

// For the routes that change a volume, since a full volume takes more than the usual CPU time. The
// largest attach computes for about 3 seconds, and has to succeed on a slower machine too.
pub const limits = http.Options { cpu: 15s }

// A change of mappings keeps all of the container's volumes locked while it loads and checks each,
// and most changes give up after waiting for 30 seconds. Checking this many mappings takes up to
// 17, and any two volumes have fewer.
const max_remap_size = 500_000

// A grant counts as this many mappings, since it may be looked at for each pair of attachments.
const grant_size = 10

fn tables_of(edit volume: Volume, edit tables: db_group.Tables) {
  tables.required_row("volume (id)", edit volume.location)
  tables.rows("attachment (volume_id, container_id)", edit volume.attached)
  tables.rows("sharing_grant (volume_id, id)", edit volume.grants)
  tables.rows("leftover (volume_id, id)", edit volume.leftovers)
}

// The same rows, for a change to many volumes. A volume's own group lock may be shared with other
// hosts' volumes, so taking thousands would hold those up, and this takes one for the host instead.
// It's the lock on the volume's row that makes the two kinds of change wait for each other.
fn tables_by_host(edit volume: Volume, edit tables: db_group.Tables) {
  tables.lock_by(["host_id"])
  tables.required_row("volume (host_id, id)", edit volume.location)
  tables.rows("attachment (host_id, volume_id, container_id)", edit volume.attached)
  tables.rows("grant_on_host (host_id, volume_id, id)", edit volume.grants)
  tables.rows("leftover (host_id, volume_id, id)", edit volume.leftovers)
}

// ## The rules
// These are proved for every change that the program passes to this module, so a new route that
// could break one isn't released.

fn keep_rules<T: Owned>(edit volume: Volume, change: pure fn(edit Volume) -> T fails Refusal) -> T {
  spec before = old volume
  claim if succeeds and sharing.all_may_share(before) { sharing.all_may_share(volume) }
  claim if succeeds and sharing.is_safe_with_leftovers(before) {
    sharing.is_safe_with_leftovers(volume)
  }

  // Nothing new comes to own another tenant's files without their grant, even on an unsafe volume.
  claim every id, container in volume.attached {
    every files: Container {
      if succeeds
          and before.attached.get(id) != some(container)
          and sharing.remembers(before, files) {
        sharing.may_share(before, container, files)
      }
    }
  }

  // The attachments and leftovers together don't grow past their limit.
  claim if succeeds {
    sharing.room_taken(volume) <= max(sharing.room_taken(before), 512)
  }

  // A volume stays on its host, and gains only that host's containers.
  claim if succeeds { volume.location == before.location }
  claim every id, container in volume.attached {
    if succeeds {
      before.attached.get(id) == some(container) or container.host_id == before.location.host_id
    }
  }

  change(edit volume)
}

fn keep_operator_rules<T: Owned>(
  edit volume: Volume,
  change: pure fn(edit Volume) -> T fails Refusal,
) -> T {
  claim if succeeds { identical(volume.grants, (old volume).grants) }
  claim if succeeds { sharing.leftovers_follow_detaches(old volume, volume) }
  claim if succeeds { sharing.forgets_no_files(old volume, volume) }

  change(edit volume)
}

fn keep_admin_rules<T: Owned>(
  edit volume: Volume,
  admin: Admin,
  change: pure fn(edit Volume, Admin) -> T fails Refusal,
) -> T {
  spec before = old volume

  // An admin attaches nothing.
  claim every id, container in volume.attached {
    if succeeds { before.attached.get(id) == some(container) }
  }

  // They record grants only in their own name, and never as accepted.
  claim every id, grant in volume.grants {
    if succeeds and not before.grants.has(id) {
      grant.tenant_id == admin.tenant_id and grant.recorded_by == admin.id and not grant.accepted
    }
  }

  // They take away only those that name their tenant.
  claim every id, grant in before.grants {
    if succeeds and not volume.grants.has(id) {
      grant.tenant_id == admin.tenant_id or grant.other_tenant_id == admin.tenant_id
    }
  }

  // They edit one only to accept it, in their own name, if another tenant recorded it for theirs.
  claim every id, grant in before.grants {
    if succeeds and volume.grants.get(id) is some(edited) and edited != grant {
      not grant.accepted
        and grant.tenant_id != admin.tenant_id
        and grant.other_tenant_id == admin.tenant_id
        and edited == Grant {
          ..grant,
          accepted: true,
          accepted_by: admin.id,
          accepted_at: edited.accepted_at,
        }
    }
  }

  // So they can't allow any sharing alone. Another tenant has to have asked theirs for it.
  claim every a: Int {
    every b: Int {
      if succeeds and sharing.is_granted(volume, a, b) and not sharing.is_granted(before, a, b) {
        any _, asked in before.grants {
          sharing.names_pair(asked, a, b)
            and asked.tenant_id != admin.tenant_id
            and asked.other_tenant_id == admin.tenant_id
        }
      }
    }
  }

  // A container is detached exactly if it relied on a grant that they took away.
  claim every id, container in before.attached {
    if succeeds {
      volume.attached.has(id) == every grant_id, grant in before.grants {
        volume.grants.has(grant_id) or not sharing.relies_on(before, container, grant)
      }
    }
  }

  // Those leave leftovers, and an admin has no way to get rid of anyone's.
  claim if succeeds { sharing.leftovers_follow_detaches(before, volume) }
  claim if succeeds { sharing.forgets_no_files(before, volume) }

  change(edit volume, admin)
}

fn keep_host_rules<T: Owned>(
  edit volume: Volume,
  host: Host,
  change: pure fn(edit Volume, Host) -> T fails Refusal,
) -> T {
  spec before = old volume

  // A host changes only its own volumes, and only by taking leftovers away.
  claim if succeeds { host.id == before.location.host_id }
  claim if succeeds {
    identical(volume, Volume { ..before, leftovers: volume.leftovers })
  }

  claim every id, left in volume.leftovers {
    if succeeds { before.leftovers.get(id) == some(left) }
  }

  change(edit volume, host)
}

// ## Changing a volume
// Each of these locks the volume, changes it and saves it, or else saves nothing. It returns what
// `change` returns, and the volume as it's now stored.

pub fn update_as_operator<T: Owned>(
  edit tx: Tx,
  _: Operator,
  volume_id: Int,
  change: pure fn(edit Volume) -> T fails Refusal,
) -> (T, Volume) {
  update(edit tx, volume_id, volume => keep_operator_rules(edit volume, change))
}

// `change` is handed the admin, since its proof knows nothing of the values that it captures.
pub fn update_as_admin<T: Owned>(
  edit tx: Tx,
  admin: Admin,
  volume_id: Int,
  change: pure fn(edit Volume, Admin) -> T fails Refusal,
) -> (T, Volume) {
  update(edit tx, volume_id, volume => keep_admin_rules(edit volume, admin, change))
}

pub fn update_as_host<T: Owned>(
  edit tx: Tx,
  host: Host,
  volume_id: Int,
  change: pure fn(edit Volume, Host) -> T fails Refusal,
) -> (T, Volume) {
  update(edit tx, volume_id, volume => keep_host_rules(edit volume, host, change))
}

fn update<T: Owned>(
  edit tx: Tx,
  volume_id: Int,
  change: pure fn(edit Volume) -> T fails Refusal,
) -> (T, Volume) {
  // A removal and a change of mappings don't take this group's lock.
  access.lock_volume(edit tx, volume_id)
  key = db_group.key(["{volume_id}"])
  db_group.update(edit tx, key, Volume {}, tables_of, Volume.is_safe, volume => {
    keep_rules(edit volume, change) catch refusal { fail refusals.explain(refusal) }
  })
}

// Gives a container new mappings on all of its volumes, or else fails. The caller has to have
// locked the container, and to save the same mappings in its own row.
pub fn remap_as_host(edit tx: Tx, host: Host, container_id: Int, ids: IdMap) {
  // Those at other copies wait here, and not for the host's group lock with their volumes locked.
  tx.execute(
    "select pg_advisory_xact_lock(hashtextextended(current_schema() || ' remap', {host.id}))"
  )
  volume_ids = access.lock_volumes_of(edit tx, host, container_id)
  check_remap_size(edit tx, host, volume_ids, ids)

  // As this adds thousands of leftovers, Postgres may start workers for each small read, and so
  // take twice as long or more.
  _ = tx.execute_one<Text>("select set_config('max_parallel_workers_per_gather', '0', true)")
  _ = db_group.update_each(
    edit tx,
    volume_ids,
    Volume {},
    (volume, groups, id) => {
      groups.add(db_group.key(["{host.id}", "{id}"]), edit volume, tables_by_host, Volume.is_safe)
    },
    (volume, id) => {
      keep_rules(edit volume, same => same.remap(container_id, host.id, ids)) catch refusal {
        fail refusals.explain(refusal, prefix: "volume {id}: ")
      }
    },
  )
}

// This counts a few volumes at a time, since even counting them all could take too long.
fn check_remap_size(edit tx: Tx, host: Host, volume_ids: [Int], ids: IdMap) {
  var size = volume_ids.size * ids.mappings.size
  for chunk in volume_ids.chunks(20) {
    attachments = access.own_attachments(host).where("volume_id = any({chunk})")
    leftovers = access.own_leftovers(host).where("volume_id = any({chunk})")
    grants = access.own_grants(host).where("volume_id = any({chunk})")
    size += row.required(tx.one<Int>("""
      select (select coalesce(sum(jsonb_array_length(id_map->'mappings')), 0) from {attachments})
        + (select coalesce(sum(jsonb_array_length(id_map->'mappings')), 0) from {leftovers})
        + (select count(*) from {grants}) * {grant_size}
      """))
    if size > max_remap_size {
      fail error.conflict(
        "this container's volumes have too much to check in one change, so have it detached from some, or clear their leftovers",
        code: "too_much_to_check",
      )
    }
  }
}
