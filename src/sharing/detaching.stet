// Detaching containers, which leaves their leftovers.
part of sharing

// Each of `leaving` leaves a leftover, in place of any that's the same. The new ones are added
// before the older ones are removed, so that none can take an older one's id.
fn Volume.detach_all(edit self, leaving: Map<Int, Footprint>) {
  proved require every id, container in leaving { @attached.get(id) == some(container) }
  spec before = old self
  claim every id: Int {
    @attached.get(id) == if leaving.has(id) { none } else { before.attached.get(id) }
  }

  claim @attached.size == before.attached.size - leaving.size
  claim leftovers_follow_detaches(before, self)
  claim room_taken(self) <= room_taken(before)
  claim identical(self, Volume { ..before, attached: @attached, leftovers: @leftovers })

  older = Set.of(@leftovers.keys())
  for container_id, container in leaving {
    invariant identical(self, Volume { ..before, attached: @attached, leftovers: @leftovers })
    invariant every id: Int {
      @attached.get(id)
        == if leaving.has(id) and not _rest.has(id) { none } else { before.attached.get(id) }
    }

    invariant every id, left in before.leftovers { @leftovers.get(id) == some(left) }
    invariant every id, each in leaving { _rest.has(id) or has_new_leftover(before, self, each) }
    invariant every id, left in @leftovers {
      before.leftovers.has(id) or any _, each in leaving { each == left }
    }

    invariant every a_id, a in @leftovers {
      every b_id, b in @leftovers {
        before.leftovers.has(a_id) or before.leftovers.has(b_id) or a_id == b_id or a != b
      }
    }

    invariant @attached.size - _rest.size() == before.attached.size - leaving.size
    invariant room_taken(self) <= room_taken(before)

    _ = @attached.swap_remove(container_id)
    if not @leftovers.any((id, left) => not older.has(id) and left == container) {
      maps.add(edit @leftovers, container)
    }
  }

  spec added = self
  @leftovers.retain((id, left) => not older.has(id) or leaving.all((_, each) => each != left))
  prove every id, left in added.leftovers {
    before.leftovers.has(id) or @leftovers.get(id) == some(left)
  }

  prove every id, left in @leftovers { added.leftovers.get(id) == some(left) }
  prove every _, each in leaving { has_new_leftover(before, self, each) }
  prove each_detach_left_one(before, self)
  prove every id, left in before.leftovers {
    @leftovers.has(id) == every _, each in leaving { each != left }
  }

  prove every _, left in before.leftovers {
    has_new_leftover(before, self, left) == any _, each in leaving { each == left }
  }

  prove older_ones_stay_unless_replaced(before, self)
  prove every id, left in @leftovers {
    before.leftovers.has(id) or was_detached(before, self, left)
  }

  prove new_ones_are_from_detaches(before, self)
}

pub fn Volume.detach(edit self, container_id: Int) {
  claim succeeds == (old @attached).has(container_id)
  claim not @attached.has(container_id)
  claim every id: Int {
    id == container_id or @attached.get(id) == (old @attached).get(id)
  }

  claim identical(self, Volume { ..old self, attached: @attached, leftovers: @leftovers })
  claim if fails { identical(self, old self) } else { leftovers_follow_detaches(old self, self) }
  claim if succeeds { @attached.size == (old @attached).size - 1 }
  claim room_taken(self) <= room_taken(old self)
  claim if all_may_share(old self) { all_may_share(self) }
  claim if is_safe_with_leftovers(old self) { is_safe_with_leftovers(self) }

  container = @attached.get(container_id) else fail Refusal.not_attached
  @detach_all(Map.of_pairs([(container_id, container)]))
}
