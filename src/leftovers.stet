// A detached container's files stay on the volume, under its host IDs. A leftover records that.
import json { Json }
import sql { Row }
import server/db { Page }
import server/http { SignedIn }
import server/verbs { Verbs }
import ./access
import ./api { Paging }
import ./id_map { IdMap, Mapping }

pub fn add_routes(edit router: http.Router<Text>) {
  router.with(access.for_viewers, group => group.read("GET /leftovers", list))
}

data Leftover is Row {
  id: Int,
  volume_id: Int,
  tenant_id: Int,
  id_map: json.AsText<IdMap>,
  left_at: Moment,
}

data LeftoverView is Json {
  id: Int,
  volume_id: Int,
  tenant_id: Int,
  mappings: List<Mapping>,
  left_at: Moment,
}

fn Leftover.view(self) -> LeftoverView {
  LeftoverView {
    id: @id,
    volume_id: @volume_id,
    tenant_id: @tenant_id,
    mappings: @id_map.value.mappings,
    left_at: @left_at,
  }
}

data Filter is http.Query { volume_id: Int? = none }

fn list(caller: SignedIn<Text>, filter: Filter, paging: Paging) -> Page<LeftoverView> {
  var rows = access.visible_leftovers(access.viewer(caller))
  if filter.volume_id is some(id) { rows = rows.where("volume_id = {id}") }
  page = db.page<Leftover>(rows, "id", paging.page())
  Page { items: page.items.map(leftover => leftover.view()), next: page.next }
}
