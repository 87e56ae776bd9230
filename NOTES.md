# Notes

## Rules that must always hold
1. No ID in a container stands for two host IDs, no host ID stands for two of its IDs, and no mapping runs past ID 4294967295.
2. Once my container has a host ID on a volume, no other tenant's container gets that ID there, by an attach or by new mappings, without our grant. That lasts until mine is detached or gives the ID up, and the host has cleared what it left.
3. A grant allows sharing only on its own volume, between its own two tenants, and only once admins of both agreed to that very grant: one recorded it, and the other accepted it. Only one that was stored before grants had to be accepted counts as accepted without that.
4. When a grant is revoked, every attachment that relied on it goes in the same change, and no other does. So two tenants' containers never share both a volume and a host ID without a grant.
5. No other tenant can make my revocation fail by keeping the volume busy.
6. An attach that's safe and has room succeeds.
7. A refused request changes nothing. An attach is done whole or not at all, and so is a change of mappings, on all of the container's volumes at once.
8. A change of mappings never changes a container's id, name or tenant, or what's attached to any volume.
9. A leftover goes only when its host clears it or says that the volume's files are gone, or when a newer one replaces it.
10. Only an operator attaches. Only an admin of one of its two tenants records or revokes a grant, and only an admin of the tenant that didn't record it accepts it.
11. A host sees and changes only what it registered, and nobody else changes its containers' mappings.
12. A key that has been revoked does nothing, and nor does a removed operator. A removal always leaves an operator.
13. A host's change that's repeated within a day is done once, even if its key was replaced.
14. A list of attachments never mixes two moments of one volume, since the mix may not be safe to mount.

## Other rules
These are the ones that neither SPEC.md nor README.md gives.

### Hosts and containers
- A host is trusted about its own containers, and may name any tenant. It's up to the host to unmount what's no longer attached, before it mounts what's new, and to have new mappings accepted before it runs a container with them. It should go by a list that has whole volumes, since lists that are filtered by container may be from different moments.
- A host has one key. A new one ends the last at once, and leaves the host's containers and attachments alone. A key that ends while a slow request is arriving gets 503, in place of 401.
- A container that isn't remapped has to say so, by mapping 4294967296 IDs from 0 to 0.
- To change a container's name or tenant, its host removes it and registers it again.
- New mappings are checked as at registration, before the container is looked for. Those that it already has, in any order, get 200.
- Tenants' names are unique, and so are hosts'. A container's or a volume's is unique on its host. Each has 1 to 253 characters.

### Attachments and leftovers
- Attaching a container that's already attached does nothing.
- Leftovers need no grant with each other.
- A leftover replaces any on its volume with the same tenant and mappings, in whatever order those were registered, and always has a new id.
- A host may clear a leftover while containers are attached. One that's gone or has been replaced, or that's on another volume or another host, gets 404.

### Grants
- A pair of tenants has one grant on a volume, whichever of them records it. An admin needs no container on the host to accept or revoke it.
- An admin who tries to accept their own tenant's grant gets 409 `own_grant`, whether or not it's been accepted. A third tenant's admin gets 404.

### Refusals
- An attach's other refusals come first, then `files_remain`, then `too_many_leftovers`. A change of mappings gets `too_much_to_check` before any other 409, and otherwise the refusal of the first volume by id that has one.
- The words of `needs_grant` name two containers, and those of an attach's or a change of mappings' `files_remain` name a container and a leftover. Both give a host ID that the two share, and say if their grant is waiting to be accepted. `leftover_ids` has every leftover on that volume that's in the way of any container asked for, once each.
- A query parameter that the route doesn't take is refused after any 401, and on an operator's route after any 403.
- A request that loses a race with a removal gets the reply that it would get a moment later.

### People
- An operator sees everything, and an admin their tenant's containers, attachments, grants and leftovers. An admin gets the ids of volumes and tenants from an operator.
- An operator chooses each admin's first password, so is trusted not to act as them.
- An operator who asks to remove an id that isn't an operator's gets 404, and for their own gets 409 `is_self`. If two remove each other at once, exactly one remains.
