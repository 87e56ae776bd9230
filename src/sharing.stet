// The rules for sharing one volume, on plain values. Each kind of change has a part in
// src/sharing/, and this file has what they share. The terms that their claims use are in the part
// `terms`.
import json
import maps
import sql { Row }
import ./id_map { IdMap, dropped_host_id, shared_host_id }

part sharing/terms
part sharing/attaching, sharing/detaching, sharing/remapping, sharing/clearing, sharing/granting

// Every change to a volume compares each pair of its attachments.
pub const max_attachments = 256
pub const max_grants = 1_000

// Attachments count toward this, so that each has room for the leftover that it will become.
pub const max_attachments_and_leftovers = 512

// This keeps one tenant from using up a volume's grants.
pub const max_grants_per_tenant = 100

// Whose files may be on a volume, and under which host IDs. It's all that the rules need to know of
// an attached container, and all that a leftover keeps of one.
pub data Footprint is Row { host_id: Int, tenant_id: Int, id_map: json.AsText<IdMap> }

// Lets two tenants share host IDs on one volume. An admin of `tenant_id` recorded it, and one of
// `other_tenant_id` has to accept it.
pub data Grant is Row {
  tenant_id: Int,
  other_tenant_id: Int,
  recorded_by: Text,
  accepted: Bool = false,
  // A grant that was stored before grants had to be accepted is accepted, and has neither of these.
  accepted_by: Text? = none,
  accepted_at: Moment? = none,
}

pub data Location is Row { host_id: Int = 0 }

pub data Volume {
  location: Location = Location {},
  attached: Map<Int, Footprint> = Map(),  // by the container's id
  grants: Map<Int, Grant> = Map(),
  // What containers left when they were detached or gave up a host ID, by the leftover's own id.
  // They were all on the volume's host, so two are equal if they have the same tenant and mappings.
  leftovers: Map<Int, Footprint> = Map(),
}

// ## Why a change is refused

// `shared_id` is a host ID that both map. The other is an attached container or a leftover.
pub data Clash { container_id: Int, other_id: Int, shared_id: Int, is_grant_waiting: Bool }

pub type Refusal =
  | other_host(Int)
  | clash(Clash)
  | files_remain(Clash, leftover_ids: List<Int>)
  | too_many_attachments
  | too_many_leftovers
  | not_attached
  | same_tenant
  | already_granted
  | too_many_grants
  | no_such_grant
  | own_grant
  | no_such_leftover

// ## Comparing footprints

fn Grant.is_for(self, a: Int, b: Int) -> Bool {
  min(@tenant_id, @other_tenant_id) == min(a, b) and max(@tenant_id, @other_tenant_id) == max(a, b)
}

fn Volume.has_grant(self, a: Int, b: Int) -> Bool {
  claim result == is_recorded(self, a, b)

  @grants.any((_, grant) => grant.is_for(a, b))
}

fn Volume.has_accepted_grant(self, a: Int, b: Int) -> Bool {
  claim result == is_granted(self, a, b)

  @grants.any((_, grant) => grant.is_for(a, b) and grant.accepted)
}

fn aliased_host_id(a: Footprint, b: Footprint) -> Int? {
  claim (result is not none) == aliases(a, b)

  if a.tenant_id == b.tenant_id { return none }
  shared_host_id(a.id_map.value, b.id_map.value)
}

fn Grant.covers_overlap(self, a: Footprint, b: Footprint) -> Bool {
  claim result == is_needed_for(self, a, b)

  @is_for(a.tenant_id, b.tenant_id) and aliased_host_id(a, b) is not none
}

// Returns a host ID that keeps these two from sharing the volume, if there is one.
fn Volume.ungranted_host_id(self, a: Footprint, b: Footprint) -> Int? {
  claim (result is none) == may_share(self, a, b)

  host_id = try aliased_host_id(a, b)
  if @has_accepted_grant(a.tenant_id, b.tenant_id) { none } else { host_id }
}

// This leaves out the leftovers. Otherwise no detach could mend a volume that another program has
// left unsafe, since the overlap would stay as a leftover.
pub fn Volume.is_safe(self) -> Bool {
  claim result == all_may_share(self)

  // Comparing the ids leaves one order of each pair, which halves the work.
  @attached.all((a_id, a) => {
    @attached.all((b_id, b) => a_id >= b_id or @ungranted_host_id(a, b) is none)
  })
}
