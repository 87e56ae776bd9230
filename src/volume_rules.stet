// What any change to a volume may do, and what each role's may. Each function only runs the change
// that it's given, so its claims are proved for every change that a route passes to
// src/volume_store.stet. A new route that could break one isn't released.
import ./access { Admin, Host }
import ./sharing { Footprint, Grant, Refusal, Volume }

// These hold of every change, whoever makes it.
pub fn keep_rules<T: Owned>(
  edit volume: Volume,
  change: pure fn(edit Volume) -> T fails Refusal,
) -> T {
  spec before = old volume
  claim if succeeds and sharing.all_may_share(before) { sharing.all_may_share(volume) }
  claim if succeeds and sharing.is_safe_with_leftovers(before) {
    sharing.is_safe_with_leftovers(volume)
  }

  // Nothing new comes to own another tenant's files without their grant, even on an unsafe volume.
  claim every id, container in volume.attached {
    every files: Footprint {
      if succeeds
          and before.attached.get(id) != some(container)
          and sharing.remembers(before, files) {
        sharing.may_share(before, container, files)
      }
    }
  }

  // The attachments and leftovers together don't grow past their limit.
  claim if succeeds {
    sharing.room_taken(volume) <= max(sharing.room_taken(before), 512)
  }

  // A volume stays on its host, and gains only that host's containers.
  claim if succeeds { volume.location == before.location }
  claim every id, container in volume.attached {
    if succeeds {
      before.attached.get(id) == some(container) or container.host_id == before.location.host_id
    }
  }

  change(edit volume)
}

// An operator leaves the grants alone, and has no way to get rid of anyone's leftovers.
pub fn keep_operator_rules<T: Owned>(
  edit volume: Volume,
  change: pure fn(edit Volume) -> T fails Refusal,
) -> T {
  claim if succeeds { identical(volume.grants, (old volume).grants) }
  claim if succeeds { sharing.leftovers_follow_detaches(old volume, volume) }
  claim if succeeds { sharing.forgets_no_files(old volume, volume) }

  change(edit volume)
}

pub fn keep_admin_rules<T: Owned>(
  edit volume: Volume,
  admin: Admin,
  change: pure fn(edit Volume, Admin) -> T fails Refusal,
) -> T {
  spec before = old volume

  // An admin attaches nothing.
  claim every id, container in volume.attached {
    if succeeds { before.attached.get(id) == some(container) }
  }

  // They record grants only in their own name, and never as accepted.
  claim every id, grant in volume.grants {
    if succeeds and not before.grants.has(id) {
      grant.tenant_id == admin.tenant_id and grant.recorded_by == admin.id and not grant.accepted
    }
  }

  // They take away only those that name their tenant.
  claim every id, grant in before.grants {
    if succeeds and not volume.grants.has(id) {
      grant.tenant_id == admin.tenant_id or grant.other_tenant_id == admin.tenant_id
    }
  }

  // They edit one only to accept it, in their own name, if another tenant recorded it for theirs.
  claim every id, grant in before.grants {
    if succeeds and volume.grants.get(id) is some(edited) and edited != grant {
      not grant.accepted
        and grant.tenant_id != admin.tenant_id
        and grant.other_tenant_id == admin.tenant_id
        and edited == Grant {
          ..grant,
          accepted: true,
          accepted_by: admin.id,
          accepted_at: edited.accepted_at,
        }
    }
  }

  // So they can't allow any sharing alone. Another tenant has to have asked theirs for it.
  claim every a: Int {
    every b: Int {
      if succeeds and sharing.is_granted(volume, a, b) and not sharing.is_granted(before, a, b) {
        any _, asked in before.grants {
          sharing.names_pair(asked, a, b)
            and asked.tenant_id != admin.tenant_id
            and asked.other_tenant_id == admin.tenant_id
        }
      }
    }
  }

  // A container is detached exactly if it relied on a grant that they took away.
  claim every id, container in before.attached {
    if succeeds {
      volume.attached.has(id) == every grant_id, grant in before.grants {
        volume.grants.has(grant_id) or not sharing.relies_on(before, container, grant)
      }
    }
  }

  // Those leave leftovers, and an admin has no way to get rid of anyone's.
  claim if succeeds { sharing.leftovers_follow_detaches(before, volume) }
  claim if succeeds { sharing.forgets_no_files(before, volume) }

  change(edit volume, admin)
}

pub fn keep_host_rules<T: Owned>(
  edit volume: Volume,
  host: Host,
  change: pure fn(edit Volume, Host) -> T fails Refusal,
) -> T {
  spec before = old volume

  // A host changes only its own volumes, and only by taking leftovers away.
  claim if succeeds { host.id == before.location.host_id }
  claim if succeeds {
    identical(volume, Volume { ..before, leftovers: volume.leftovers })
  }

  claim every id, left in volume.leftovers {
    if succeeds { before.leftovers.get(id) == some(left) }
  }

  change(edit volume, host)
}
