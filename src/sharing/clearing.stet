// Clearing a leftover, once the host has dealt with its files.
part of sharing

// Only the volume's host may.
pub fn Volume.clear_leftover(edit self, leftover_id: Int, host_id: Int) {
  spec before = old self
  claim succeeds == (host_id == before.location.host_id and before.leftovers.has(leftover_id))
  claim if fails { identical(self, before) } else { not @leftovers.has(leftover_id) }
  claim every id: Int {
    id == leftover_id or @leftovers.get(id) == before.leftovers.get(id)
  }

  claim identical(self, Volume { ..before, leftovers: @leftovers })

  if host_id != @location.host_id { fail Refusal.no_such_leftover }
  _ = @leftovers.swap_remove(leftover_id) else fail Refusal.no_such_leftover
}
