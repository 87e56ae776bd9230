// The locks that a change to a container or a volume takes. Each is held until the transaction
// ends, and a change takes those that it needs in this order, to avoid deadlocks.
//
// 1. The containers' rows. An attach shares the lock, and a change of mappings or a removal has it
//    alone. So an attach that's under way is seen by those, and a later one gets the new mappings
//    or finds no container.
// 2. The host's turn to change mappings. It's the same as the turn that src/changes.stet gives a
//    host, but across copies. Without it, one at another copy would wait at 4 with its volumes
//    locked, and hold up their other changes.
// 3. The volumes' rows, by ascending id. Every change to a volume takes this one, and so does its
//    removal, so it's what makes them take turns.
// 4. The lock that db_group takes to load and save a volume, in src/volume_store.stet. That's the
//    volume's own, except in a change of mappings, which takes one for the whole host. A volume's
//    own may be shared with other hosts' volumes, so taking thousands would hold those up.
//
//   An attach:                        1       3  4
//   A change of mappings:             1   2   3  4
//   Any other change to a volume:             3  4
//   A container's removal:            1
//   A volume's removal:                       3
//
// Before any of these, a host's change has locked its key, by `lock_host`.
part of access

// ## 1. Containers

// Reads those of the containers that exist.
pub fn lock_containers_to_attach<R: sql.Row + Owned>(
  edit tx: Tx,
  _: Operator,
  ids: [Int],
) -> List<R> {
  tx.all<R>("select * from {Containers.rows()} where id = any({ids}) order by id for share")
}

// This isn't `find_for_update`, whose lock is weaker. A build from before mappings could be changed
// may still be running, and its attach wouldn't wait for that one.
pub fn lock_container_to_remap<R: sql.Row + Owned>(edit tx: Tx, host: Host, id: Int) -> R {
  error.found(tx.one<R>("select * from {own_containers(host)} where id = {id} for update"))
}

pub fn lock_container_to_remove(edit tx: Tx, host: Host, id: Int) {
  _ = error.found(tx.one<Int>("select id from {own_containers(host)} where id = {id} for update"))
}

// ## 2 and 3. A host's turn, and volumes

// Takes the host's turn, locks the volumes that a container is attached to, and returns their ids.
// The caller has to have locked the container, so that it can't gain any.
pub fn lock_volumes_to_remap(edit tx: Tx, host: Host, container_id: Int) -> List<Int> {
  tx.execute(
    "select pg_advisory_xact_lock(hashtextextended(current_schema() || ' remap', {host.id}))"
  )

  attachments = own_attachments(host).where("container_id = {container_id}")
  volumes = own_volumes(host).where("id in (select attachment.volume_id from {attachments})")
  _ = tx.all<Int>("select id from {volumes} order by id for no key update")

  // It may have been detached from some while this waited for them.
  tx.all<Int>("select volume_id from {attachments} order by volume_id")
}

// If the volume's removal came first, this is 404.
pub fn lock_volume_to_change(edit tx: Tx, id: Int) {
  _ = error.found(tx.one<Int>("select id from {Volumes.rows()} where id = {id} for no key update"))
}

pub fn lock_volume_to_remove(edit tx: Tx, host: Host, id: Int) {
  _ = error.found(tx.one<Int>("select id from {own_volumes(host)} where id = {id} for update"))
}
