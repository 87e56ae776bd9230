// Tenant admins record, accept and revoke the grants that let two tenants share host IDs on a
// volume.
import error
import json { Json }
import maps
import sql { Row }
import server/db { Page, Tx }
import server/http { Created, SignedIn }
import server/row
import server/row_ids { Id }
import server/verbs { Verbs }
import ./access { Admin, Grants }
import ./changes
import ./queries { ByVolume, Paging }
import ./sharing { Grant }
import ./volume_store

pub fn add_routes(edit router: http.Router<Text>) {
  router.with(volume_store.limits, group => {
    changes.add(edit group, "POST /volumes/:id/grants", record)
    changes.add(edit group, "POST /volumes/:id/grants/:grant_id/accept", accept)

    // A revocation may have to wait for a slow change from each other tenant at each copy, and
    // that mustn't make it fail.
    group.with(http.Options { time_limit: 10m }, revoking => {
      changes.add(edit revoking, "DELETE /volumes/:id/grants/:grant_id", revoke, is_urgent: true)
    })
  })

  router.with(access.for_viewers, group => group.read("GET /grants", list))
}

data NewGrant is Json { other_tenant_id: Int }

data GrantView is Json, Row {
  id: Id<Grants>,
  volume_id: Int,
  tenant_id: Int,
  other_tenant_id: Int,
  recorded_by: Text,
  recorded_at: Moment,
  accepted: Bool,
  accepted_by: Text?,
  accepted_at: Moment?,
}

fn record(admin: Admin, edit tx: Tx, id: Int, new: NewGrant) -> Created<GrantView> {
  if not access.may_grant(edit tx, admin, id) { fail error.not_found() }
  access.check_tenant_exists(edit tx, new.other_tenant_id)
  (_, saved) = volume_store.update_as_admin(edit tx, admin, id, (volume, by) => {
    grant = Grant {
      tenant_id: by.tenant_id,
      other_tenant_id: new.other_tenant_id,
      recorded_by: by.id,
    }

    volume.record_grant(grant)
  })

  grants = access.visible_grants(admin.as_viewer())
  Created(row.required(tx.find<GrantView>(grants, maps.last_key(saved.grants))))
}

// A route calls this before it changes a grant, so that an admin can't hold the lock of a
// stranger's volume.
fn find_grant(edit tx: Tx, admin: Admin, volume_id: Int, grant_id: Int) -> GrantView {
  grants = access.visible_grants(admin.as_viewer()).where("volume_id = {volume_id}")
  error.found(tx.find<GrantView>(grants, grant_id))
}

fn accept(admin: Admin, edit tx: Tx, id: Int, grant_id: Int) -> GrantView {
  _ = find_grant(edit tx, admin, id, grant_id)
  now = row.required(tx.one<Moment>("select now()"))  // The clock that recorded_at comes from.
  _ = volume_store.update_as_admin(edit tx, admin, id, (volume, by) => {
    volume.accept_grant(grant_id, by.tenant_id, by.id, now)
  })

  find_grant(edit tx, admin, id, grant_id)
}

fn revoke(admin: Admin, edit tx: Tx, id: Int, grant_id: Int) {
  _ = find_grant(edit tx, admin, id, grant_id)
  _ = volume_store.update_as_admin(edit tx, admin, id, (volume, by) => {
    volume.revoke_grant(grant_id, by.tenant_id)
  })
}

fn list(caller: SignedIn<Text>, filter: ByVolume, paging: Paging) -> Page<GrantView> {
  var rows = access.visible_grants(access.viewer(caller))
  if filter.volume_id is some(id) { rows = rows.where("volume_id = {id}") }
  db.page<GrantView>(rows, "id", paging.page())
}
