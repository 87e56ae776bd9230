// The only way to change a volume's attachments and grants.
import error
import server/db { Tx }
import server/db_group
import server/http
import ./sharing { Refusal, Volume }

// For the routes that call `update`, since a full volume takes more than the usual CPU time.
pub const limits = http.Options { cpu: 5s }

fn tables_of(edit volume: Volume, edit tables: db_group.Tables) {
  tables.required_row("volume (id)", edit volume.location)
  tables.rows("attachment (volume_id, container_id)", edit volume.attached)
  tables.rows("sharing_grant (volume_id, id)", edit volume.grants)
}

// This is proved for every change that the program passes to `update`.
fn keep_rules<T: Owned>(edit volume: Volume, change: pure fn(edit Volume) -> T fails Refusal) -> T {
  claim if succeeds and sharing.all_may_share(old volume) { sharing.all_may_share(volume) }

  change(edit volume)
}

// Locks the volume, changes it and saves it, or else saves nothing. Returns what `change` returns,
// and the volume as it's now stored.
pub fn update<T: Owned>(
  edit tx: Tx,
  volume_id: Int,
  change: pure fn(edit Volume) -> T fails Refusal,
) -> (T, Volume) {
  key = db_group.key(["{volume_id}"])
  db_group.update(edit tx, key, Volume {}, tables_of, Volume.is_safe, volume => {
    keep_rules(edit volume, change) catch refusal { fail explain(refusal) }
  })
}

fn explain(refusal: Refusal) -> error.Error {
  match refusal {
    :other_host(id) =>
      error.conflict("container {id} isn't on the volume's host", code: "other_host")
    :clash(clash) => error.conflict(
      "containers {clash.container_id} and {clash.other_id} both map host ID {clash.shared_id}, and their tenants have no grant for this volume",
      code: "needs_grant",
    )
    :too_many_attachments => error.conflict(
      "a volume can have at most {sharing.max_attachments} attachments",
      code: "too_many_attachments",
    )
    :same_tenant => error.bad_request("a grant is for two different tenants", code: "same_tenant")
    :already_granted =>
      error.conflict("these tenants already have a grant for this volume", code: "already_granted")
    :too_many_grants => error.conflict(
      "a volume can have at most {sharing.max_grants} grants, and {sharing.max_grants_per_tenant} from one tenant",
      code: "too_many_grants",
    )
    :not_attached | :no_such_grant => error.not_found()
  }
}
