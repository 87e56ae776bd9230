// How a container's user IDs are remapped to its host's.
import json { Json }

pub const last_id = 4_294_967_295

pub type UserId = Int where 0 <= it <= last_id
pub type Count = Int where 1 <= it <= last_id + 1

// Maps `count` IDs in the container, from `container_start` up, to as many from `host_start` up.
pub data Mapping is Json { container_start: UserId, host_start: UserId, count: Count }

// Linux allows no more in one user namespace.
pub const max_mappings = 340

pub type Mappings = List<Mapping> where it.size <= max_mappings

// An end is the first ID after the range.
fn Mapping.container_end(self) -> Int { @container_start + @count }
fn Mapping.host_end(self) -> Int { @host_start + @count }

spec fn Mapping.has_container_id(self, id: Int) -> Bool {
  @container_start <= id < @container_start + @count
}

spec fn Mapping.has_host_id(self, id: Int) -> Bool { @host_start <= id < @host_start + @count }

fn Mapping.fits(self) -> Bool {
  claim result == (@container_start + @count <= 1 << 32 and @host_start + @count <= 1 << 32)

  max(@container_end(), @host_end()) <= last_id + 1
}

fn overlap_in_container(a: Mapping, b: Mapping) -> Bool {
  claim result == any id: Int { a.has_container_id(id) and b.has_container_id(id) }

  spec first = max(a.container_start, b.container_start)
  prove a.has_container_id(first) or b.has_container_id(first)
  a.container_start < b.container_end() and b.container_start < a.container_end()
}

fn overlap_on_host(a: Mapping, b: Mapping) -> Bool {
  claim result == any id: Int { a.has_host_id(id) and b.has_host_id(id) }

  spec first = max(a.host_start, b.host_start)
  prove a.has_host_id(first) or b.has_host_id(first)
  a.host_start < b.host_end() and b.host_start < a.host_end()
}

// A mapping is named by its position in the list.
pub type Flaw =
  | no_mappings
  | past_last_id(Int)
  | container_overlap(Int, Int)
  | host_overlap(Int, Int)

spec fn is_sound(mappings: [Mapping]) -> Bool {
  mappings.size > 0 and every i in 0..mappings.size {
    mappings[i].fits() and every j in 0..i {
      not overlap_in_container(mappings[j], mappings[i])
        and not overlap_on_host(mappings[j], mappings[i])
    }
  }
}

// An empty list is a flaw because a runtime may take it to mean that IDs aren't remapped. The
// container would then have every host ID, and seem to have none.
fn first_flaw(mappings: [Mapping]) -> Flaw? {
  claim (result is none) == is_sound(mappings)

  if mappings.is_empty() { return :no_mappings }
  for i, mapping in mappings {
    if not mapping.fits() { return :past_last_id(i) }
    for j in 0..i {
      if overlap_in_container(mappings[j], mapping) { return :container_overlap(j, i) }
      if overlap_on_host(mappings[j], mapping) { return :host_overlap(j, i) }
    }
  }

  none
}

// All of one container's mappings. They're in the order of their host IDs, so that two containers
// can be compared in one pass.
pub type IdMap { pub readonly mappings: Mappings }
  claim @mappings.size > 0 and every mapping in @mappings { mapping.fits() }
  claim every i in 0..@mappings.size {
    every j in 0..i {
      @mappings[j].host_end() <= @mappings[i].host_start
        and not overlap_in_container(@mappings[j], @mappings[i])
    }
  }

pub IdMap is Json { is_saved = true }

pub fn IdMap.new(mappings: Mappings) -> IdMap {
  claim succeeds == is_sound(mappings)
  claim if succeeds { is_permutation(result.mappings, mappings) }

  if first_flaw(mappings) is some(flaw) { fail flaw }
  IdMap { mappings: mappings.sorted_by(mapping => mapping.host_start) }
}

// On either side, an ID is in at most one of a container's mappings, and fits in 32 bits.
pub proof fn no_id_is_mapped_twice(ids: IdMap, i: Int, j: Int, id: Int) {
  require 0 <= i < ids.mappings.size and 0 <= j < ids.mappings.size

  spec (a, b) = (ids.mappings[i], ids.mappings[j])
  claim if a.has_container_id(id) and b.has_container_id(id) { i == j }
  claim if a.has_host_id(id) and b.has_host_id(id) { i == j }
  claim if a.has_container_id(id) or a.has_host_id(id) { 0 <= id <= 0xffff_ffff }
}

pub spec fn IdMap.has_host_id(self, id: Int) -> Bool {
  any mapping in @mappings { mapping.has_host_id(id) }
}

// Returns a host ID that both containers map, if there is one.
pub fn shared_host_id(a: IdMap, b: IdMap) -> Int? {
  claim if result is some(id) { a.has_host_id(id) and b.has_host_id(id) }
  claim every id: Int {
    if a.has_host_id(id) and b.has_host_id(id) { result is not none }
  }

  var i = 0, j = 0
  while i < a.mappings.size and j < b.mappings.size {
    // A mapping that has been passed overlaps none of the other container's.
    invariant every x in 0..a.mappings.size {
      every y in 0..b.mappings.size {
        if x < i or y < j { not overlap_on_host(a.mappings[x], b.mappings[y]) }
      }
    }

    (left, right) = (a.mappings[i], b.mappings[j])
    if overlap_on_host(left, right) { return max(left.host_start, right.host_start) }
    if left.host_start < right.host_start { i += 1 } else { j += 1 }
  }

  none
}

// Returns a host ID that `before` maps and `after` doesn't, if there is one.
pub fn dropped_host_id(before: IdMap, after: IdMap) -> Int? {
  claim if result is some(dropped) {
    before.has_host_id(dropped) and not after.has_host_id(dropped)
  }

  claim every other: Int {
    if before.has_host_id(other) and not after.has_host_id(other) { result is not none }
  }

  var i = 0, j = 0, id = 0
  while i < before.mappings.size {
    // No ID below `id` is dropped, and the mappings that have been passed have none from there up.
    invariant every other: Int {
      if other < id and before.has_host_id(other) { after.has_host_id(other) }
    }

    invariant every x in 0..i { before.mappings[x].host_end() <= id }
    invariant every y in 0..j { after.mappings[y].host_end() <= id }

    mapping = before.mappings[i]
    id = max(id, mapping.host_start)
    if id >= mapping.host_end() {
      i += 1
    } else if j < after.mappings.size and after.mappings[j].host_start <= id {
      id = max(id, after.mappings[j].host_end())
      j += 1
    } else {
      return id
    }
  }

  none
}
