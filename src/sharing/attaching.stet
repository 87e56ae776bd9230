// Attaching containers.
part of sharing

// Attaching a container that's already attached does nothing. This doesn't look at leftovers, since
// `attach_all` has to give the other refusals first.
fn Volume.attach(edit self, container_id: Int, container: Footprint) {
  spec before = old self
  spec is_new = not before.attached.has(container_id)
  claim succeeds == (not is_new or (may_join(before, container) and before.attached.size < 256))
  claim if succeeds and is_new {
    @attached.get(container_id) == some(container) and @attached.size == before.attached.size + 1
  } else {
    identical(self, before)
  }

  claim every id: Int {
    id == container_id or @attached.get(id) == before.attached.get(id)
  }

  claim identical(self, Volume { ..before, attached: @attached })
  claim if all_may_share(before) { all_may_share(self) }

  if @attached.has(container_id) { return }
  if container.host_id != @location.host_id { fail Refusal.other_host(container_id) }
  if @attached.size >= max_attachments { fail Refusal.too_many_attachments }
  for other_id, other in @attached {
    if @ungranted_host_id(container, other) is some(shared_id) {
      is_grant_waiting = @has_grant(container.tenant_id, other.tenant_id)
      fail Refusal.clash(Clash { container_id, other_id, shared_id, is_grant_waiting })
    }
  }

  @attached[container_id] = container
}

// Finds a container of `wanted` that this leftover is in the way of.
fn Volume.clash_with_leftover(
  self,
  wanted: Map<Int, Footprint>,
  leftover_id: Int,
  left: Footprint,
) -> Clash? {
  claim (result is not none) == is_in_the_way(self, left, wanted)
  claim if result is some(clash) { clash.other_id == leftover_id }

  for container_id, container in wanted {
    if not @attached.has(container_id) and @ungranted_host_id(container, left) is some(shared_id) {
      is_grant_waiting = @has_grant(container.tenant_id, left.tenant_id)
      return Clash { container_id, other_id: leftover_id, shared_id, is_grant_waiting }
    }
  }

  none
}

fn Volume.check_leftovers(self, wanted: Map<Int, Footprint>) {
  claim fails == any _, left in @leftovers { is_in_the_way(self, left, wanted) }

  // The refusal lists exactly those leftovers.
  claim if fails Refusal.files_remain(_, ids) {
    every id: Int {
      ids.has(id) == (@leftovers.get(id) is some(left) and is_in_the_way(self, left, wanted))
    }
  }

  clashes = @leftovers.filter_map((id, left) => @clash_with_leftover(wanted, id, left))
  if clashes.first() is some(first) {
    fail Refusal.files_remain(first, leftover_ids: clashes.map(clash => clash.other_id).sorted())
  }
}

// Attaches all of the containers, or none.
pub fn Volume.attach_all(edit self, wanted: Map<Int, Footprint>) {
  spec before = old self
  spec new_count = wanted.count((id, _) => not before.attached.has(id))
  claim succeeds
    == (may_all_join(before, wanted)
      and every _, left in before.leftovers { not is_in_the_way(before, left, wanted) }
      and (new_count == 0 or before.attached.size + new_count <= 256)
      and (new_count == 0 or before.attached.size + before.leftovers.size + new_count <= 512))
  claim if fails { identical(self, before) }
  claim every id: Int {
    if succeeds {
      @attached.get(id)
        == if before.attached.has(id) { before.attached.get(id) } else { wanted.get(id) }
    }
  }

  claim identical(self, Volume { ..before, attached: @attached })
  claim if all_may_share(before) { all_may_share(self) }
  claim if is_safe_with_leftovers(before) { is_safe_with_leftovers(self) }

  var changed = copy self
  for id, container in wanted {
    // What's attached so far is what was there, and the part of `wanted` that has been passed.
    invariant identical(changed, Volume { ..before, attached: changed.attached })
    invariant every other: Int {
      changed.attached.get(other)
        == if before.attached.has(other) or _rest.has(other) {
          before.attached.get(other)
        } else {
          wanted.get(other)
        }
    }

    invariant changed.attached.size
        + _rest.entry_list().count(entry => not before.attached.has(entry.key))
      == before.attached.size + new_count
    invariant changed.attached.size == before.attached.size or changed.attached.size <= 256
    invariant every a_id, a in changed.attached {
      before.attached.has(a_id) or may_join(changed, a)
    }

    changed.attach(id, container)
  }

  @check_leftovers(wanted)
  has_grown = changed.attached.size > @attached.size
  if has_grown and changed.attached.size + @leftovers.size > max_attachments_and_leftovers {
    fail Refusal.too_many_leftovers
  }

  self = changed
}
