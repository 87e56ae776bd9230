// The rules for sharing one volume, on plain values.
import json
import maps
import sql { Row }
import ./id_map { IdMap, dropped_host_id, shared_host_id }

// Every change to a volume compares each pair of its attachments.
pub const max_attachments = 256
pub const max_grants = 1_000

// Attachments count toward this, so that each has room for the leftover that it will become.
pub const max_attachments_and_leftovers = 512

// This keeps one tenant from using up a volume's grants.
pub const max_grants_per_tenant = 100

// Whose files may be on a volume, and under which host IDs. It's all that the rules need to know of
// an attached container, and all that a leftover keeps of one.
pub data Footprint is Row { host_id: Int, tenant_id: Int, id_map: json.AsText<IdMap> }

// Lets two tenants share host IDs on one volume. An admin of `tenant_id` recorded it, and one of
// `other_tenant_id` has to accept it.
pub data Grant is Row {
  tenant_id: Int,
  other_tenant_id: Int,
  recorded_by: Text,
  accepted: Bool = false,
  // A grant that was stored before grants had to be accepted is accepted, and has neither of these.
  accepted_by: Text? = none,
  accepted_at: Moment? = none,
}

pub data Location is Row { host_id: Int = 0 }

pub data Volume {
  location: Location = Location {},
  attached: Map<Int, Footprint> = Map(),  // by the container's id
  grants: Map<Int, Grant> = Map(),
  // What containers left when they were detached or gave up a host ID, by the leftover's own id.
  // They were all on the volume's host, so two are equal if they have the same tenant and mappings.
  leftovers: Map<Int, Footprint> = Map(),
}

// ## The terms that the claims use
// These are written from the spec, apart from the code that they judge. For the same reason, a
// claim gives each limit as a number, and not as the code's constant.

// The containers are two tenants', and some host ID falls in the ranges of both.
pub spec fn aliases(a: Footprint, b: Footprint) -> Bool {
  a.tenant_id != b.tenant_id and any id: Int {
    a.id_map.value.has_host_id(id) and b.id_map.value.has_host_id(id)
  }
}

pub spec fn names_pair(grant: Grant, a: Int, b: Int) -> Bool {
  (grant.tenant_id, grant.other_tenant_id) == (a, b)
    or (grant.tenant_id, grant.other_tenant_id) == (b, a)
}

spec fn is_recorded(volume: Volume, a: Int, b: Int) -> Bool {
  any _, grant in volume.grants { names_pair(grant, a, b) }
}

pub spec fn is_granted(volume: Volume, a: Int, b: Int) -> Bool {
  any _, grant in volume.grants { names_pair(grant, a, b) and grant.accepted }
}

spec fn count_recorded_by(volume: Volume, tenant_id: Int) -> Int {
  volume.grants.count((_, grant) => grant.tenant_id == tenant_id)
}

pub spec fn may_share(volume: Volume, a: Footprint, b: Footprint) -> Bool {
  not aliases(a, b) or is_granted(volume, a.tenant_id, b.tenant_id)
}

pub spec fn all_may_share(volume: Volume) -> Bool {
  every _, a in volume.attached {
    every _, b in volume.attached { may_share(volume, a, b) }
  }
}

// Each attached container may share the volume with the others, and with each leftover.
pub spec fn is_safe_with_leftovers(volume: Volume) -> Bool {
  all_may_share(volume) and every _, container in volume.attached {
    every _, left in volume.leftovers { may_share(volume, container, left) }
  }
}

spec fn is_needed_for(grant: Grant, a: Footprint, b: Footprint) -> Bool {
  aliases(a, b) and names_pair(grant, a.tenant_id, b.tenant_id)
}

pub spec fn relies_on(volume: Volume, container: Footprint, grant: Grant) -> Bool {
  any _, other in volume.attached { is_needed_for(grant, container, other) }
    or any _, left in volume.leftovers { is_needed_for(grant, container, left) }
}

// The container's files are on record: it's attached, or there's a leftover like it.
pub spec fn remembers(volume: Volume, container: Footprint) -> Bool {
  any _, other in volume.attached { other == container }
    or any _, left in volume.leftovers { left == container }
}

pub spec fn forgets_no_files(before: Volume, after: Volume) -> Bool {
  every container: Footprint {
    if remembers(before, container) { remembers(after, container) }
  }
}

// One of the tenant's attached containers or leftovers has this host ID.
spec fn remembers_host_id(volume: Volume, tenant_id: Int, id: Int) -> Bool {
  any container: Footprint {
    remembers(volume, container)
      and container.tenant_id == tenant_id
      and container.id_map.value.has_host_id(id)
  }
}

spec fn gives_up_host_id(container: Footprint, ids: IdMap) -> Bool {
  any id: Int {
    container.id_map.value.has_host_id(id) and not ids.has_host_id(id)
  }
}

spec fn has_leftover(volume: Volume, container: Footprint) -> Bool {
  any _, left in volume.leftovers { left == container }
}

// There's a leftover like this container, under an id that wasn't in use before.
pub spec fn has_new_leftover(before: Volume, after: Volume, container: Footprint) -> Bool {
  any id, left in after.leftovers { not before.leftovers.has(id) and left == container }
}

spec fn each_detach_left_one(before: Volume, after: Volume) -> Bool {
  every id, container in before.attached {
    after.attached.has(id) or has_new_leftover(before, after, container)
  }
}

spec fn older_ones_stay_unless_replaced(before: Volume, after: Volume) -> Bool {
  every id, left in before.leftovers {
    after.leftovers.get(id) == if has_new_leftover(before, after, left) { none } else { some(left) }
  }
}

spec fn was_detached(before: Volume, after: Volume, container: Footprint) -> Bool {
  any id, other in before.attached { other == container and not after.attached.has(id) }
}

// A new leftover is a detached container's, and no other is like it.
spec fn new_ones_are_from_detaches(before: Volume, after: Volume) -> Bool {
  every id, left in after.leftovers {
    before.leftovers.has(id)
      or (was_detached(before, after, left)
        and every other_id, other in after.leftovers { other_id == id or other != left })
  }
}

// The leftovers changed just as they should for the containers that were detached.
pub spec fn leftovers_follow_detaches(before: Volume, after: Volume) -> Bool {
  each_detach_left_one(before, after)
    and older_ones_stay_unless_replaced(before, after)
    and new_ones_are_from_detaches(before, after)
}

// The only new leftover is like this container, and it replaced any older one that was.
spec fn gained_just(before: Volume, after: Volume, container: Footprint) -> Bool {
  older_ones_stay_unless_replaced(before, after) and any new_id, _ in after.leftovers {
    not before.leftovers.has(new_id)
      and after.leftovers.get(new_id) == some(container)
      and every id, _ in after.leftovers { id == new_id or before.leftovers.has(id) }
  }
}

pub spec fn room_taken(volume: Volume) -> Int { volume.attached.size + volume.leftovers.size }

// A container of `wanted` that isn't attached yet may not share the volume with this leftover.
spec fn is_in_the_way(volume: Volume, left: Footprint, wanted: Map<Int, Footprint>) -> Bool {
  any id, container in wanted {
    not volume.attached.has(id) and not may_share(volume, container, left)
  }
}

// The container is on the volume's host, and may share the volume with each that's attached.
spec fn may_join(volume: Volume, container: Footprint) -> Bool {
  container.host_id == volume.location.host_id
    and every _, other in volume.attached { may_share(volume, container, other) }
}

// Those of `wanted` that aren't attached yet may join the volume, and share it with each other.
spec fn may_all_join(volume: Volume, wanted: Map<Int, Footprint>) -> Bool {
  every a_id, a in wanted {
    volume.attached.has(a_id)
      or (may_join(volume, a)
        and every b_id, b in wanted { volume.attached.has(b_id) or may_share(volume, a, b) })
  }
}

// The container may join the volume, and share it with each leftover.
spec fn may_stay(volume: Volume, container: Footprint) -> Bool {
  may_join(volume, container)
    and every _, left in volume.leftovers { may_share(volume, container, left) }
}

spec fn with_mappings(container: Footprint, host_id: Int, ids: IdMap) -> Footprint {
  Footprint { host_id, tenant_id: container.tenant_id, id_map: json.AsText(ids) }
}

// ## Comparing containers

fn Grant.is_for(self, a: Int, b: Int) -> Bool {
  min(@tenant_id, @other_tenant_id) == min(a, b) and max(@tenant_id, @other_tenant_id) == max(a, b)
}

fn Volume.has_grant(self, a: Int, b: Int) -> Bool {
  claim result == is_recorded(self, a, b)

  @grants.any((_, grant) => grant.is_for(a, b))
}

fn Volume.has_accepted_grant(self, a: Int, b: Int) -> Bool {
  claim result == is_granted(self, a, b)

  @grants.any((_, grant) => grant.is_for(a, b) and grant.accepted)
}

fn aliased_host_id(a: Footprint, b: Footprint) -> Int? {
  claim (result is not none) == aliases(a, b)

  if a.tenant_id == b.tenant_id { return none }
  shared_host_id(a.id_map.value, b.id_map.value)
}

fn Grant.covers_overlap(self, a: Footprint, b: Footprint) -> Bool {
  claim result == is_needed_for(self, a, b)

  @is_for(a.tenant_id, b.tenant_id) and aliased_host_id(a, b) is not none
}

// Returns a host ID that keeps these two from sharing the volume, if there is one.
fn Volume.ungranted_host_id(self, a: Footprint, b: Footprint) -> Int? {
  claim (result is none) == may_share(self, a, b)

  host_id = try aliased_host_id(a, b)
  if @has_accepted_grant(a.tenant_id, b.tenant_id) { none } else { host_id }
}

// This leaves out the leftovers. Otherwise no detach could mend a volume that another program has
// left unsafe, since the overlap would stay as a leftover.
pub fn Volume.is_safe(self) -> Bool {
  claim result == all_may_share(self)

  // Comparing the ids leaves one order of each pair, which halves the work.
  @attached.all((a_id, a) => {
    @attached.all((b_id, b) => a_id >= b_id or @ungranted_host_id(a, b) is none)
  })
}

// ## Changes

// `shared_id` is a host ID that both map. The other is an attached container or a leftover.
pub data Clash { container_id: Int, other_id: Int, shared_id: Int, is_grant_waiting: Bool }

pub type Refusal =
  | other_host(Int)
  | clash(Clash)
  | files_remain(Clash, leftover_ids: List<Int>)
  | too_many_attachments
  | too_many_leftovers
  | not_attached
  | same_tenant
  | already_granted
  | too_many_grants
  | no_such_grant
  | own_grant
  | no_such_leftover

// Attaching a container that's already attached does nothing. This doesn't look at leftovers, since
// `attach_all` has to give the other refusals first.
fn Volume.attach(edit self, container_id: Int, container: Footprint) {
  spec before = old self
  spec is_new = not before.attached.has(container_id)
  claim succeeds == (not is_new or (may_join(before, container) and before.attached.size < 256))
  claim if succeeds and is_new {
    @attached.get(container_id) == some(container) and @attached.size == before.attached.size + 1
  } else {
    identical(self, before)
  }

  claim every id: Int {
    id == container_id or @attached.get(id) == before.attached.get(id)
  }

  claim identical(self, Volume { ..before, attached: @attached })
  claim if all_may_share(before) { all_may_share(self) }

  if @attached.has(container_id) { return }
  if container.host_id != @location.host_id { fail Refusal.other_host(container_id) }
  if @attached.size >= max_attachments { fail Refusal.too_many_attachments }
  for other_id, other in @attached {
    if @ungranted_host_id(container, other) is some(shared_id) {
      is_grant_waiting = @has_grant(container.tenant_id, other.tenant_id)
      fail Refusal.clash(Clash { container_id, other_id, shared_id, is_grant_waiting })
    }
  }

  @attached[container_id] = container
}

// Finds a container of `wanted` that this leftover is in the way of.
fn Volume.clash_with_leftover(
  self,
  wanted: Map<Int, Footprint>,
  leftover_id: Int,
  left: Footprint,
) -> Clash? {
  claim (result is not none) == is_in_the_way(self, left, wanted)
  claim if result is some(clash) { clash.other_id == leftover_id }

  for container_id, container in wanted {
    if not @attached.has(container_id) and @ungranted_host_id(container, left) is some(shared_id) {
      is_grant_waiting = @has_grant(container.tenant_id, left.tenant_id)
      return Clash { container_id, other_id: leftover_id, shared_id, is_grant_waiting }
    }
  }

  none
}

fn Volume.check_leftovers(self, wanted: Map<Int, Footprint>) {
  claim fails == any _, left in @leftovers { is_in_the_way(self, left, wanted) }

  // The refusal lists exactly those leftovers.
  claim if fails Refusal.files_remain(_, ids) {
    every id: Int {
      ids.has(id) == (@leftovers.get(id) is some(left) and is_in_the_way(self, left, wanted))
    }
  }

  clashes = @leftovers.filter_map((id, left) => @clash_with_leftover(wanted, id, left))
  if clashes.first() is some(first) {
    fail Refusal.files_remain(first, leftover_ids: clashes.map(clash => clash.other_id).sorted())
  }
}

// Attaches all of the containers, or none.
pub fn Volume.attach_all(edit self, wanted: Map<Int, Footprint>) {
  spec before = old self
  spec new_count = wanted.count((id, _) => not before.attached.has(id))
  claim succeeds
    == (may_all_join(before, wanted)
      and every _, left in before.leftovers { not is_in_the_way(before, left, wanted) }
      and (new_count == 0 or before.attached.size + new_count <= 256)
      and (new_count == 0 or before.attached.size + before.leftovers.size + new_count <= 512))
  claim if fails { identical(self, before) }
  claim every id: Int {
    if succeeds {
      @attached.get(id)
        == if before.attached.has(id) { before.attached.get(id) } else { wanted.get(id) }
    }
  }

  claim identical(self, Volume { ..before, attached: @attached })
  claim if all_may_share(before) { all_may_share(self) }
  claim if is_safe_with_leftovers(before) { is_safe_with_leftovers(self) }

  var changed = copy self
  for id, container in wanted {
    // What's attached so far is what was there, and the part of `wanted` that has been passed.
    invariant identical(changed, Volume { ..before, attached: changed.attached })
    invariant every other: Int {
      changed.attached.get(other)
        == if before.attached.has(other) or _rest.has(other) {
          before.attached.get(other)
        } else {
          wanted.get(other)
        }
    }

    invariant changed.attached.size
        + _rest.entry_list().count(entry => not before.attached.has(entry.key))
      == before.attached.size + new_count
    invariant changed.attached.size == before.attached.size or changed.attached.size <= 256
    invariant every a_id, a in changed.attached {
      before.attached.has(a_id) or may_join(changed, a)
    }

    changed.attach(id, container)
  }

  @check_leftovers(wanted)
  has_grown = changed.attached.size > @attached.size
  if has_grown and changed.attached.size + @leftovers.size > max_attachments_and_leftovers {
    fail Refusal.too_many_leftovers
  }

  self = changed
}

// Each of `leaving` leaves a leftover, in place of any that's the same. The new ones are added
// before the older ones are removed, so that none can take an older one's id.
fn Volume.detach_all(edit self, leaving: Map<Int, Footprint>) {
  proved require every id, container in leaving { @attached.get(id) == some(container) }
  spec before = old self
  claim every id: Int {
    @attached.get(id) == if leaving.has(id) { none } else { before.attached.get(id) }
  }

  claim @attached.size == before.attached.size - leaving.size
  claim leftovers_follow_detaches(before, self)
  claim room_taken(self) <= room_taken(before)
  claim identical(self, Volume { ..before, attached: @attached, leftovers: @leftovers })

  older = Set.of(@leftovers.keys())
  for container_id, container in leaving {
    invariant identical(self, Volume { ..before, attached: @attached, leftovers: @leftovers })
    invariant every id: Int {
      @attached.get(id)
        == if leaving.has(id) and not _rest.has(id) { none } else { before.attached.get(id) }
    }

    invariant every id, left in before.leftovers { @leftovers.get(id) == some(left) }
    invariant every id, each in leaving { _rest.has(id) or has_new_leftover(before, self, each) }
    invariant every id, left in @leftovers {
      before.leftovers.has(id) or any _, each in leaving { each == left }
    }

    invariant every a_id, a in @leftovers {
      every b_id, b in @leftovers {
        before.leftovers.has(a_id) or before.leftovers.has(b_id) or a_id == b_id or a != b
      }
    }

    invariant @attached.size - _rest.size() == before.attached.size - leaving.size
    invariant room_taken(self) <= room_taken(before)

    _ = @attached.swap_remove(container_id)
    if not @leftovers.any((id, left) => not older.has(id) and left == container) {
      maps.add(edit @leftovers, container)
    }
  }

  spec added = self
  @leftovers.retain((id, left) => not older.has(id) or leaving.all((_, each) => each != left))
  prove every id, left in added.leftovers {
    before.leftovers.has(id) or @leftovers.get(id) == some(left)
  }

  prove every id, left in @leftovers { added.leftovers.get(id) == some(left) }
  prove every _, each in leaving { has_new_leftover(before, self, each) }
  prove each_detach_left_one(before, self)
  prove every id, left in before.leftovers {
    @leftovers.has(id) == every _, each in leaving { each != left }
  }

  prove every _, left in before.leftovers {
    has_new_leftover(before, self, left) == any _, each in leaving { each == left }
  }

  prove older_ones_stay_unless_replaced(before, self)
  prove every id, left in @leftovers {
    before.leftovers.has(id) or was_detached(before, self, left)
  }

  prove new_ones_are_from_detaches(before, self)
}

pub fn Volume.detach(edit self, container_id: Int) {
  claim succeeds == (old @attached).has(container_id)
  claim not @attached.has(container_id)
  claim every id: Int {
    id == container_id or @attached.get(id) == (old @attached).get(id)
  }

  claim identical(self, Volume { ..old self, attached: @attached, leftovers: @leftovers })
  claim if fails { identical(self, old self) } else { leftovers_follow_detaches(old self, self) }
  claim if succeeds { @attached.size == (old @attached).size - 1 }
  claim room_taken(self) <= room_taken(old self)
  claim if all_may_share(old self) { all_may_share(self) }
  claim if is_safe_with_leftovers(old self) { is_safe_with_leftovers(self) }

  container = @attached.get(container_id) else fail Refusal.not_attached
  @detach_all(Map.of_pairs([(container_id, container)]))
}

// Detaches a container, with or without a leftover.
fn Volume.take_off(edit self, container_id: Int, container: Footprint, is_leaving_files: Bool) {
  proved require @attached.get(container_id) == some(container)
  spec before = old self
  claim succeeds
  claim @attached.size == before.attached.size - 1 and room_taken(self) <= room_taken(before)
  claim every id: Int {
    @attached.get(id) == if id == container_id { none } else { before.attached.get(id) }
  }

  claim identical(self, Volume { ..before, attached: @attached, leftovers: @leftovers })
  claim if is_leaving_files {
    gained_just(before, self, container)
  } else {
    identical(@leftovers, before.leftovers)
  }

  claim every files: Footprint {
    has_leftover(self, files)
      == (has_leftover(before, files) or (is_leaving_files and files == container))
  }

  claim if all_may_share(before) { all_may_share(self) }
  claim if is_safe_with_leftovers(before) { is_safe_with_leftovers(self) }

  if not is_leaving_files {
    _ = @attached.swap_remove(container_id)
    return
  }

  @detach(container_id)
  prove has_new_leftover(before, self, container)
  prove every id, left in @leftovers { before.leftovers.has(id) or left == container }
  prove every id, left in before.leftovers { left == container or @leftovers.get(id) == some(left) }
}

// `attach_all`, for one container that isn't attached.
fn Volume.attach_afresh(edit self, container_id: Int, container: Footprint) {
  proved require not @attached.has(container_id)
  spec before = old self
  claim succeeds
    == (may_stay(before, container) and before.attached.size < 256 and room_taken(before) < 512)
  claim if succeeds {
    @attached.size == before.attached.size + 1 and every id: Int {
      @attached.get(id)
        == if id == container_id { some(container) } else { before.attached.get(id) }
    }
  }

  claim identical(self, Volume { ..before, attached: @attached })
  claim if all_may_share(before) { all_may_share(self) }
  claim if is_safe_with_leftovers(before) { is_safe_with_leftovers(self) }

  @attach_all(Map.of_pairs([(container_id, container)]))
}

// Gives an attached container new mappings, for its host. They have to pass as if it were attached
// afresh. Its files stay under the old host IDs, so giving up any leaves what a detach would.
pub fn Volume.remap(edit self, container_id: Int, host_id: Int, ids: IdMap) {
  spec before = old self
  spec found = before.attached.get(container_id)
  claim if fails { identical(self, before) }
  claim if succeeds {
    found is some(was)
      and may_stay(before, with_mappings(was, host_id, ids))
      and @attached.get(container_id) == some(with_mappings(was, host_id, ids))
      and room_taken(self) <= 512
  }

  // On a volume that's within its limits, it's otherwise refused only for a leftover's room.
  claim if found is some(was)
      and may_stay(before, with_mappings(was, host_id, ids))
      and before.attached.size <= 256
      and room_taken(before) <= if gives_up_host_id(was, ids) { 511 } else { 512 } {
    succeeds
  }

  claim every id: Int {
    id == container_id or @attached.get(id) == before.attached.get(id)
  }

  claim identical(self, Volume { ..before, attached: @attached, leftovers: @leftovers })
  claim if succeeds and found is some(was) {
    if gives_up_host_id(was, ids) {
      gained_just(before, self, was)
    } else {
      identical(@leftovers, before.leftovers)
    }
  }

  // No tenant's files are forgotten, so none can pass to another tenant without a grant.
  claim every tenant_id: Int {
    every id: Int {
      if remembers_host_id(before, tenant_id, id) { remembers_host_id(self, tenant_id, id) }
    }
  }

  claim if all_may_share(before) { all_may_share(self) }
  claim if is_safe_with_leftovers(before) { is_safe_with_leftovers(self) }

  container = @attached.get(container_id) else fail Refusal.not_attached
  remapped = Footprint { host_id, tenant_id: container.tenant_id, id_map: json.AsText(ids) }

  var changed = copy self
  changed.take_off(
    container_id,
    container,
    is_leaving_files: dropped_host_id(container.id_map.value, ids) is not none,
  )
  spec without = changed
  prove may_stay(without, remapped) == may_stay(before, remapped)

  changed.attach_afresh(container_id, remapped)
  prove every each: Footprint {
    if remembers(before, each) and (each != container or gives_up_host_id(container, ids)) {
      remembers(changed, each)
    }
  }

  prove remembers(changed, remapped)
  self = changed
}

// Clears a leftover for the volume's host.
pub fn Volume.clear_leftover(edit self, leftover_id: Int, host_id: Int) {
  spec before = old self
  claim succeeds == (host_id == before.location.host_id and before.leftovers.has(leftover_id))
  claim if fails { identical(self, before) } else { not @leftovers.has(leftover_id) }
  claim every id: Int {
    id == leftover_id or @leftovers.get(id) == before.leftovers.get(id)
  }

  claim identical(self, Volume { ..before, leftovers: @leftovers })

  if host_id != @location.host_id { fail Refusal.no_such_leftover }
  _ = @leftovers.swap_remove(leftover_id) else fail Refusal.no_such_leftover
}

fn Volume.has_room_for_grant_by(self, tenant_id: Int) -> Bool {
  @grants.size < max_grants
    and @grants.count((_, grant) => grant.tenant_id == tenant_id) < max_grants_per_tenant
}

pub fn Volume.record_grant(edit self, grant: Grant) {
  spec before = old self
  claim succeeds
    == (grant.tenant_id != grant.other_tenant_id
      and not is_recorded(before, grant.tenant_id, grant.other_tenant_id)
      and before.grants.size < 1_000
      and count_recorded_by(before, grant.tenant_id) < 100)
  claim if fails { identical(self, before) }

  // The grant is stored once, just as it was given, and the others are kept as they were.
  claim if succeeds { @grants.size == before.grants.size + 1 }
  claim every id, stored in @grants { before.grants.has(id) or stored == grant }
  claim every id, kept in before.grants { @grants.get(id) == some(kept) }

  // It allows nothing until it's accepted, and never anything for another pair.
  claim if succeeds { is_recorded(self, grant.tenant_id, grant.other_tenant_id) }
  claim every a: Int {
    every b: Int {
      (grant.accepted and names_pair(grant, a, b))
        or is_granted(self, a, b) == is_granted(before, a, b)
    }
  }

  claim identical(self, Volume { ..before, grants: @grants })
  claim if all_may_share(before) { all_may_share(self) }
  claim if is_safe_with_leftovers(before) { is_safe_with_leftovers(self) }

  if grant.tenant_id == grant.other_tenant_id { fail Refusal.same_tenant }
  if @has_grant(grant.tenant_id, grant.other_tenant_id) { fail Refusal.already_granted }
  if not @has_room_for_grant_by(grant.tenant_id) { fail Refusal.too_many_grants }
  maps.add(edit @grants, grant)
}

// Accepts a grant for the tenant that didn't record it. Accepting it again does nothing.
pub fn Volume.accept_grant(edit self, grant_id: Int, tenant_id: Int, admin_id: Text, now: Moment) {
  spec before = old self
  claim succeeds
    == (before.grants.get(grant_id) is some(grant)
      and tenant_id == grant.other_tenant_id
      and tenant_id != grant.tenant_id)
  claim if succeeds and before.grants.get(grant_id) is some(grant) and not grant.accepted {
    @grants.get(grant_id)
      == some(Grant { ..grant, accepted: true, accepted_by: admin_id, accepted_at: now })
  } else {
    identical(self, before)
  }

  claim every id: Int { id == grant_id or @grants.get(id) == before.grants.get(id) }
  claim identical(self, Volume { ..before, grants: @grants })
  claim if all_may_share(before) { all_may_share(self) }
  claim if is_safe_with_leftovers(before) { is_safe_with_leftovers(self) }

  grant = @grants.get(grant_id) else fail Refusal.no_such_grant
  if tenant_id == grant.tenant_id { fail Refusal.own_grant }
  if tenant_id != grant.other_tenant_id { fail Refusal.no_such_grant }
  if grant.accepted { return }
  @grants[grant_id] = Grant { ..grant, accepted: true, accepted_by: admin_id, accepted_at: now }
}

// Revokes a grant for one of its two tenants, and detaches both sides of each overlap between them,
// and each container of one that overlaps a leftover of the other's.
pub fn Volume.revoke_grant(edit self, grant_id: Int, tenant_id: Int) {
  spec before = old self
  claim succeeds
    == (before.grants.get(grant_id) is some(grant)
      and (tenant_id == grant.tenant_id or tenant_id == grant.other_tenant_id))
  claim if fails { identical(self, before) } else { not @grants.has(grant_id) }
  claim every id: Int { id == grant_id or @grants.get(id) == before.grants.get(id) }
  claim if succeeds and before.grants.get(grant_id) is some(grant) {
    every id, container in before.attached {
      @attached.has(id) == not relies_on(before, container, grant)
    }
  }

  // Nobody can have another's containers detached by revoking a grant that was never accepted.
  claim if is_safe_with_leftovers(before)
      and before.grants.get(grant_id) is some(grant)
      and not is_granted(before, grant.tenant_id, grant.other_tenant_id) {
    every id, _ in before.attached { @attached.has(id) }
  }

  claim every id, container in @attached { before.attached.get(id) == some(container) }
  claim if succeeds { leftovers_follow_detaches(before, self) }
  claim room_taken(self) <= room_taken(before)
  claim @location == before.location
  claim if all_may_share(before) { all_may_share(self) }
  claim if is_safe_with_leftovers(before) { is_safe_with_leftovers(self) }

  grant = @grants.get(grant_id) else fail Refusal.no_such_grant
  if tenant_id != grant.tenant_id and tenant_id != grant.other_tenant_id {
    fail Refusal.no_such_grant
  }

  spec revoked = grant
  var relying = copy @attached
  relying.retain((_, container) => {
    @attached.any((_, other) => grant.covers_overlap(container, other))
      or @leftovers.any((_, left) => grant.covers_overlap(container, left))
  })

  @detach_all(relying)
  _ = @grants.swap_remove(grant_id)
  prove every a: Int {
    every b: Int {
      names_pair(revoked, a, b) or is_granted(self, a, b) == is_granted(before, a, b)
    }
  }

  prove every id, container in @attached {
    before.attached.get(id) == some(container) and not relies_on(before, container, revoked)
  }

  prove every _, left in @leftovers { remembers(before, left) }
  prove every _, container in @attached {
    every _, other in before.attached {
      if may_share(before, container, other) { may_share(self, container, other) }
    }
  }

  prove every _, container in @attached {
    every _, left in before.leftovers {
      if may_share(before, container, left) { may_share(self, container, left) }
    }
  }
}
