// Recording, accepting and revoking a grant.
part of sharing

fn Volume.has_room_for_grant_by(self, tenant_id: Int) -> Bool {
  @grants.size < max_grants
    and @grants.count((_, grant) => grant.tenant_id == tenant_id) < max_grants_per_tenant
}

pub fn Volume.record_grant(edit self, grant: Grant) {
  spec before = old self
  claim succeeds
    == (grant.tenant_id != grant.other_tenant_id
      and not is_recorded(before, grant.tenant_id, grant.other_tenant_id)
      and before.grants.size < 1_000
      and count_recorded_by(before, grant.tenant_id) < 100)
  claim if fails { identical(self, before) }

  // The grant is stored once, just as it was given, and the others are kept as they were.
  claim if succeeds { @grants.size == before.grants.size + 1 }
  claim every id, stored in @grants { before.grants.has(id) or stored == grant }
  claim every id, kept in before.grants { @grants.get(id) == some(kept) }

  // It allows nothing until it's accepted, and never anything for another pair.
  claim if succeeds { is_recorded(self, grant.tenant_id, grant.other_tenant_id) }
  claim every a: Int {
    every b: Int {
      (grant.accepted and names_pair(grant, a, b))
        or is_granted(self, a, b) == is_granted(before, a, b)
    }
  }

  claim identical(self, Volume { ..before, grants: @grants })
  claim if all_may_share(before) { all_may_share(self) }
  claim if is_safe_with_leftovers(before) { is_safe_with_leftovers(self) }

  if grant.tenant_id == grant.other_tenant_id { fail Refusal.same_tenant }
  if @has_grant(grant.tenant_id, grant.other_tenant_id) { fail Refusal.already_granted }
  if not @has_room_for_grant_by(grant.tenant_id) { fail Refusal.too_many_grants }
  maps.add(edit @grants, grant)
}

// Accepts a grant for the tenant that didn't record it. Accepting it again does nothing.
pub fn Volume.accept_grant(edit self, grant_id: Int, tenant_id: Int, admin_id: Text, now: Moment) {
  spec before = old self
  claim succeeds
    == (before.grants.get(grant_id) is some(grant)
      and tenant_id == grant.other_tenant_id
      and tenant_id != grant.tenant_id)
  claim if succeeds and before.grants.get(grant_id) is some(grant) and not grant.accepted {
    @grants.get(grant_id)
      == some(Grant { ..grant, accepted: true, accepted_by: admin_id, accepted_at: now })
  } else {
    identical(self, before)
  }

  claim every id: Int { id == grant_id or @grants.get(id) == before.grants.get(id) }
  claim identical(self, Volume { ..before, grants: @grants })
  claim if all_may_share(before) { all_may_share(self) }
  claim if is_safe_with_leftovers(before) { is_safe_with_leftovers(self) }

  grant = @grants.get(grant_id) else fail Refusal.no_such_grant
  if tenant_id == grant.tenant_id { fail Refusal.own_grant }
  if tenant_id != grant.other_tenant_id { fail Refusal.no_such_grant }
  if grant.accepted { return }
  @grants[grant_id] = Grant { ..grant, accepted: true, accepted_by: admin_id, accepted_at: now }
}

// Revokes a grant for one of its two tenants, and detaches both sides of each overlap between them,
// and each container of one that overlaps a leftover of the other's.
pub fn Volume.revoke_grant(edit self, grant_id: Int, tenant_id: Int) {
  spec before = old self
  claim succeeds
    == (before.grants.get(grant_id) is some(grant)
      and (tenant_id == grant.tenant_id or tenant_id == grant.other_tenant_id))
  claim if fails { identical(self, before) } else { not @grants.has(grant_id) }
  claim every id: Int { id == grant_id or @grants.get(id) == before.grants.get(id) }
  claim if succeeds and before.grants.get(grant_id) is some(grant) {
    every id, container in before.attached {
      @attached.has(id) == not relies_on(before, container, grant)
    }
  }

  // Nobody can have another's containers detached by revoking a grant that was never accepted.
  claim if is_safe_with_leftovers(before)
      and before.grants.get(grant_id) is some(grant)
      and not is_granted(before, grant.tenant_id, grant.other_tenant_id) {
    every id, _ in before.attached { @attached.has(id) }
  }

  claim every id, container in @attached { before.attached.get(id) == some(container) }
  claim if succeeds { leftovers_follow_detaches(before, self) }
  claim room_taken(self) <= room_taken(before)
  claim @location == before.location
  claim if all_may_share(before) { all_may_share(self) }
  claim if is_safe_with_leftovers(before) { is_safe_with_leftovers(self) }

  grant = @grants.get(grant_id) else fail Refusal.no_such_grant
  if tenant_id != grant.tenant_id and tenant_id != grant.other_tenant_id {
    fail Refusal.no_such_grant
  }

  spec revoked = grant
  var relying = copy @attached
  relying.retain((_, container) => {
    @attached.any((_, other) => grant.covers_overlap(container, other))
      or @leftovers.any((_, left) => grant.covers_overlap(container, left))
  })

  @detach_all(relying)
  _ = @grants.swap_remove(grant_id)
  prove every a: Int {
    every b: Int {
      names_pair(revoked, a, b) or is_granted(self, a, b) == is_granted(before, a, b)
    }
  }

  prove every id, container in @attached {
    before.attached.get(id) == some(container) and not relies_on(before, container, revoked)
  }

  prove every _, left in @leftovers { remembers(before, left) }
  prove every _, container in @attached {
    every _, other in before.attached {
      if may_share(before, container, other) { may_share(self, container, other) }
    }
  }

  prove every _, container in @attached {
    every _, left in before.leftovers {
      if may_share(before, container, left) { may_share(self, container, left) }
    }
  }
}
