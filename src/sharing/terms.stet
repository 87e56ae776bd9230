// The terms that the claims use. These are written from the spec, apart from the code that they
// judge. For the same reason, a claim gives each limit as a number, and not as the code's constant.
part of sharing

// ## Who may share a volume

// The containers are two tenants', and some host ID falls in the ranges of both.
pub spec fn aliases(a: Footprint, b: Footprint) -> Bool {
  a.tenant_id != b.tenant_id and any id: Int {
    a.id_map.value.has_host_id(id) and b.id_map.value.has_host_id(id)
  }
}

pub spec fn names_pair(grant: Grant, a: Int, b: Int) -> Bool {
  (grant.tenant_id, grant.other_tenant_id) == (a, b)
    or (grant.tenant_id, grant.other_tenant_id) == (b, a)
}

spec fn is_recorded(volume: Volume, a: Int, b: Int) -> Bool {
  any _, grant in volume.grants { names_pair(grant, a, b) }
}

pub spec fn is_granted(volume: Volume, a: Int, b: Int) -> Bool {
  any _, grant in volume.grants { names_pair(grant, a, b) and grant.accepted }
}

spec fn count_recorded_by(volume: Volume, tenant_id: Int) -> Int {
  volume.grants.count((_, grant) => grant.tenant_id == tenant_id)
}

pub spec fn may_share(volume: Volume, a: Footprint, b: Footprint) -> Bool {
  not aliases(a, b) or is_granted(volume, a.tenant_id, b.tenant_id)
}

pub spec fn all_may_share(volume: Volume) -> Bool {
  every _, a in volume.attached {
    every _, b in volume.attached { may_share(volume, a, b) }
  }
}

// Each attached container may share the volume with the others, and with each leftover.
pub spec fn is_safe_with_leftovers(volume: Volume) -> Bool {
  all_may_share(volume) and every _, container in volume.attached {
    every _, left in volume.leftovers { may_share(volume, container, left) }
  }
}

spec fn is_needed_for(grant: Grant, a: Footprint, b: Footprint) -> Bool {
  aliases(a, b) and names_pair(grant, a.tenant_id, b.tenant_id)
}

pub spec fn relies_on(volume: Volume, container: Footprint, grant: Grant) -> Bool {
  any _, other in volume.attached { is_needed_for(grant, container, other) }
    or any _, left in volume.leftovers { is_needed_for(grant, container, left) }
}

// ## Whose files are on record

spec fn has_leftover(volume: Volume, container: Footprint) -> Bool {
  any _, left in volume.leftovers { left == container }
}

// The container's files are on record: it's attached, or there's a leftover like it.
pub spec fn remembers(volume: Volume, container: Footprint) -> Bool {
  any _, other in volume.attached { other == container } or has_leftover(volume, container)
}

pub spec fn forgets_no_files(before: Volume, after: Volume) -> Bool {
  every container: Footprint {
    if remembers(before, container) { remembers(after, container) }
  }
}

// One of the tenant's attached containers or leftovers has this host ID.
spec fn remembers_host_id(volume: Volume, tenant_id: Int, id: Int) -> Bool {
  any container: Footprint {
    remembers(volume, container)
      and container.tenant_id == tenant_id
      and container.id_map.value.has_host_id(id)
  }
}

spec fn gives_up_host_id(container: Footprint, ids: IdMap) -> Bool {
  any id: Int {
    container.id_map.value.has_host_id(id) and not ids.has_host_id(id)
  }
}

// ## What a change does to the leftovers

// There's a leftover like this container, under an id that wasn't in use before.
pub spec fn has_new_leftover(before: Volume, after: Volume, container: Footprint) -> Bool {
  any id, left in after.leftovers { not before.leftovers.has(id) and left == container }
}

spec fn each_detach_left_one(before: Volume, after: Volume) -> Bool {
  every id, container in before.attached {
    after.attached.has(id) or has_new_leftover(before, after, container)
  }
}

spec fn older_ones_stay_unless_replaced(before: Volume, after: Volume) -> Bool {
  every id, left in before.leftovers {
    after.leftovers.get(id) == if has_new_leftover(before, after, left) { none } else { some(left) }
  }
}

spec fn was_detached(before: Volume, after: Volume, container: Footprint) -> Bool {
  any id, other in before.attached { other == container and not after.attached.has(id) }
}

// A new leftover is a detached container's, and no other is like it.
spec fn new_ones_are_from_detaches(before: Volume, after: Volume) -> Bool {
  every id, left in after.leftovers {
    before.leftovers.has(id)
      or (was_detached(before, after, left)
        and every other_id, other in after.leftovers { other_id == id or other != left })
  }
}

// The leftovers changed just as they should for the containers that were detached.
pub spec fn leftovers_follow_detaches(before: Volume, after: Volume) -> Bool {
  each_detach_left_one(before, after)
    and older_ones_stay_unless_replaced(before, after)
    and new_ones_are_from_detaches(before, after)
}

// The only new leftover is like this container, and it replaced any older one that was.
spec fn gained_just(before: Volume, after: Volume, container: Footprint) -> Bool {
  older_ones_stay_unless_replaced(before, after) and any new_id, _ in after.leftovers {
    not before.leftovers.has(new_id)
      and after.leftovers.get(new_id) == some(container)
      and every id, _ in after.leftovers { id == new_id or before.leftovers.has(id) }
  }
}

// ## Which containers a volume can take

pub spec fn room_taken(volume: Volume) -> Int { volume.attached.size + volume.leftovers.size }

// A container of `wanted` that isn't attached yet may not share the volume with this leftover.
spec fn is_in_the_way(volume: Volume, left: Footprint, wanted: Map<Int, Footprint>) -> Bool {
  any id, container in wanted {
    not volume.attached.has(id) and not may_share(volume, container, left)
  }
}

// The container is on the volume's host, and may share the volume with each that's attached.
spec fn may_join(volume: Volume, container: Footprint) -> Bool {
  container.host_id == volume.location.host_id
    and every _, other in volume.attached { may_share(volume, container, other) }
}

// Those of `wanted` that aren't attached yet may join the volume, and share it with each other.
spec fn may_all_join(volume: Volume, wanted: Map<Int, Footprint>) -> Bool {
  every a_id, a in wanted {
    volume.attached.has(a_id)
      or (may_join(volume, a)
        and every b_id, b in wanted { volume.attached.has(b_id) or may_share(volume, a, b) })
  }
}

// The container may join the volume, and share it with each leftover.
spec fn may_stay(volume: Volume, container: Footprint) -> Bool {
  may_join(volume, container)
    and every _, left in volume.leftovers { may_share(volume, container, left) }
}

spec fn with_mappings(container: Footprint, host_id: Int, ids: IdMap) -> Footprint {
  Footprint { host_id, tenant_id: container.tenant_id, id_map: json.AsText(ids) }
}
