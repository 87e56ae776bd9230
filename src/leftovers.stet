// A detached container's files stay on the volume, under its host IDs. A leftover records that,
// until the host says that it has dealt with them.
import error
import json { Json }
import sql { Row }
import server/db { Page, Tx }
import server/http { SignedIn }
import server/verbs { Verbs }
import ./access { Host }
import ./changes
import ./id_map { IdMap, Mapping }
import ./queries { ByVolume, Paging }
import ./volume_store

pub fn add_routes(edit router: http.Router<Text>) {
  router.with(volume_store.limits, group => {
    changes.add(edit group, "DELETE /volumes/:id/leftovers/:leftover_id", clear)
  })

  router.with(access.for_viewers, group => group.read("GET /leftovers", list))
}

// This looks for the leftover first, so that a host can't hold the lock of a stranger's volume.
fn clear(host: Host, edit tx: Tx, id: Int, leftover_id: Int) {
  leftovers = access.own_leftovers(host).where("volume_id = {id}")
  _ = error.found(tx.one<Int>("select id from {leftovers} where id = {leftover_id}"))
  _ = volume_store.update_as_host(edit tx, host, id, (volume, by) => {
    volume.clear_leftover(leftover_id, by.id)
  })
}

data Leftover is Row {
  id: Int,
  volume_id: Int,
  tenant_id: Int,
  id_map: json.AsText<IdMap>,
  left_at: Moment,
}

data LeftoverView is Json {
  id: Int,
  volume_id: Int,
  tenant_id: Int,
  mappings: List<Mapping>,
  left_at: Moment,
}

fn Leftover.view(self) -> LeftoverView {
  LeftoverView {
    id: @id,
    volume_id: @volume_id,
    tenant_id: @tenant_id,
    mappings: @id_map.value.mappings,
    left_at: @left_at,
  }
}

fn list(caller: SignedIn<Text>, filter: ByVolume, paging: Paging) -> Page<LeftoverView> {
  var rows = access.visible_leftovers(access.viewer(caller))
  if filter.volume_id is some(id) { rows = rows.where("volume_id = {id}") }
  page = db.page<Leftover>(rows, "id", paging.page())
  Page { items: page.items.map(leftover => leftover.view()), next: page.next }
}
