// Hosts register the volumes that they hold.
import error
import json { Json }
import sql { Row }
import server/db { Page, Tx }
import server/http { Created, SignedIn }
import server/row_ids { Id }
import server/verbs { Verbs }
import ./access { Host, Volumes }
import ./api { Name }
import ./changes
import ./queries { Paging, Removal }
import ./refusals

pub fn add_routes(edit router: http.Router<Text>) {
  changes.add(edit router, "POST /volumes", register)
  changes.add(edit router, "DELETE /volumes/:id", unregister)
  router.with(access.for_viewers, group => group.read("GET /volumes", list))
}

data NewVolume is Json { name: Name }
data VolumeView is Json, Row { id: Id<Volumes>, host_id: Int, name: Text }

fn register(host: Host, edit tx: Tx, new: NewVolume) -> Created<VolumeView> {
  volume = tx.execute_one<VolumeView>("""
    insert into {access.own_volumes(host)} (host_id, name) values ({host.id}, {new.name})
    on conflict (host_id, name) do nothing returning *
    """)
    else fail error.conflict("this host has a volume of that name", code: "name_taken")
  Created(volume)
}

fn unregister(host: Host, edit tx: Tx, id: Int, removal: Removal) {
  access.lock_volume_to_remove(edit tx, host, id)

  attachments = access.own_attachments(host).where("volume_id = {id}")
  if tx.one<Int>("select volume_id from {attachments} limit 1") is not none {
    fail error.conflict("an operator has to detach it first", code: "attached")
  }

  leftovers = access.own_leftovers(host).where("volume_id = {id}")
  leftover_ids = tx.all<Int>("select id from {leftovers} order by id")
  if not leftover_ids.is_empty() and removal.files_gone != "true" {
    fail refusals.files_remain(
      "this volume has leftovers, so clear them, or send files_gone=true if its files are gone",
      leftover_ids,
    )
  }

  tx.must_change("delete from {access.own_volumes(host)} where id = {id}")
}

fn list(caller: SignedIn<Text>, paging: Paging) -> Page<VolumeView> {
  db.page<VolumeView>(access.visible_volumes(access.viewer(caller)), "id", paging.page())
}
