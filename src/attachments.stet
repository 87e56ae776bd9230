// Operators attach volumes to containers, and hosts read what they may mount.
import error
import json { Json }
import sql { Row }
import server/db { Page, Tx }
import server/http { SignedIn }
import server/verbs { Verbs }
import ./access { Operator }
import ./queries { ByVolumeAndContainer, Paging }
import ./sharing { Footprint }
import ./volume_store

pub fn add_routes(edit router: http.Router<Text>) {
  router.with(volume_store.limits, group => {
    group.change("POST /volumes/:id/attachments", attach)
    group.change("DELETE /volumes/:id/attachments/:container_id", detach)
  })

  router.with(access.for_viewers, group => group.read("GET /attachments", list))
}

type ContainerIds = List<Int> where 1 <= it.size <= sharing.max_attachments

data NewAttachments is Json { container_ids: ContainerIds }
data Attached is Json { volume_id: Int, container_ids: List<Int> }
data Registered is Row { id: Int, container: Footprint }

// Attaches all of the containers or none, and replies with all that the volume now has.
fn attach(operator: Operator, edit tx: Tx, id: Int, new: NewAttachments) -> Attached {
  found = access.lock_containers_to_attach<Registered>(edit tx, operator, new.container_ids)
  if new.container_ids.first_where(wanted => not found.any(row => row.id == wanted))
      is some(missing) {
    fail error.bad_request("there's no container {missing}", code: "unknown_container")
  }

  containers = Map.of(found, row => (row.id, row.container))
  (_, saved) =
    volume_store.update_as_operator(edit tx, operator, id, volume => volume.attach_all(containers))
  Attached { volume_id: id, container_ids: saved.attached.keys() }
}

fn detach(operator: Operator, edit tx: Tx, id: Int, container_id: Int) {
  _ = volume_store.update_as_operator(edit tx, operator, id, volume => volume.detach(container_id))
}

data AttachmentView is Json, Row { volume_id: Int, container_id: Int, tenant_id: Int }
data ListedVolume is Row { volume_id: Int }

// This pages by volume, and reads all of a volume's rows in one statement. If they came from two
// moments, a host could be told to mount it in containers that were never safe together.
fn list(
  caller: SignedIn<Text>,
  filter: ByVolumeAndContainer,
  paging: Paging,
) -> Page<AttachmentView> {
  var rows = access.visible_attachments(access.viewer(caller))
  if filter.volume_id is some(id) { rows = rows.where("volume_id = {id}") }
  if filter.container_id is some(id) { rows = rows.where("container_id = {id}") }

  volumes: sql.Rows<ListedVolume> = "select distinct volume_id from {rows}"
  page = db.page<ListedVolume>(volumes, "volume_id", paging.page())
  ids = page.items.map(volume => volume.volume_id)
  items = db.all<AttachmentView>("""
    select volume_id, container_id, tenant_id from {rows}
    where volume_id = any({ids}) order by volume_id, container_id
    """)
  Page { items, next: page.next }
}
