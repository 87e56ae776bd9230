# Notes

## Rules that must always hold
1. No ID in a container stands for two host IDs, no host ID stands for two of its IDs, and no mapping runs past ID 4294967295.
2. Another tenant's container never shares both a volume and a host ID with mine, unless there's a grant for exactly that volume and our two tenants, and admins of both agreed to that very grant: one recorded it, and the other accepted it. Only a grant that was stored before grants had to be accepted counts as accepted without that.
3. When a grant is revoked, every attachment that relied on it goes in the same change, and no other does.
4. An attach that's safe and has room succeeds, and one that's refused attaches nothing.
5. Only an admin of one of its two tenants records or revokes a grant, only an admin of the tenant that didn't record it accepts it, and only an operator attaches.
6. A host sees and changes only what it registered, and a key that has been revoked does nothing.
7. A list of attachments never mixes two moments of one volume, since the mix may not be safe to mount.
8. A removed operator can do nothing, and a removal always leaves an operator.
9. Once my container has had a host ID on a volume, no other tenant's container gets that ID there without our accepted grant, by an attach or by new mappings, until mine is detached or gives the ID up, and the host has cleared what it left.
10. A leftover goes only when its host clears it or says that the volume's files are gone, or when a newer one replaces it.
11. A container's mappings are replaced whole or not at all, on all of its volumes at once, and a refused request changes nothing.
12. Only a container's own host changes its mappings, and that never changes its id, name or tenant, or what's attached to any volume.
13. A host's change that's repeated within a day is done once, even if its key was replaced.
14. No other tenant can make my revocation fail by keeping the volume busy.

## Other rules
- A container's name and tenant never change. To change them, its host removes it and registers it again.
- New mappings are checked as at registration, before the container is looked for. Those that it already has, in any order, get 200 and do nothing.
- An attached container's new mappings have to be ones that it could be attached with, on each of its volumes. Otherwise the change gets the 409 that an attach would, `needs_grant` or `files_remain`, for the first such volume by id. Its words name that volume, and its `leftover_ids` are that volume's. Nothing is detached to make way.
- If the new mappings lack a host ID that the old ones had, the old ones become a leftover on each volume that the container is attached to, as if it had been detached. If that would take a volume past 512, the change gets 409 `too_many_leftovers`. A change that keeps every host ID leaves none, and needs no room.
- A change of mappings gets 409 `too_much_to_check`, before any other 409, if it has over 500,000 mappings to check. That counts those of every attachment and leftover on the container's volumes, the new ones once for each volume, and ten for each grant there.
- A container needs at least one mapping. One that isn't remapped has to say so, by mapping 4294967296 IDs from 0 to 0.
- A host is trusted about its own containers, and may name any tenant. The broker only decides, so it's up to the host to unmount what's no longer attached, before it mounts what's new, and to have new mappings accepted before it runs a container with them. It should go by a list that has whole volumes, since lists that are filtered by container may be from different moments.
- Host IDs mean nothing across machines, so a volume attaches only to containers on its own host.
- One tenant's containers may overlap each other freely. Two tenants' need a grant for any host ID that both map, even if it's the same user ID in both containers.
- Only the containers that would be attached to the volume are compared, including those that already are, with each other and with its leftovers. A tenant's other containers don't count.
- Both sides of each overlap between a grant's two tenants rely on it, so revoking it detaches both, whichever was attached first. A container also relies on it if it shares a host ID with a leftover of the other tenant on that volume.
- Each container that's detached, by an operator or a revocation, leaves a leftover on that volume in the same change. That outlasts the container, and stays if it's attached again.
- A leftover replaces any on its volume with the same tenant and mappings, in whatever order those were registered. It always has a new id, so a late request to clear the older one gets 404.
- A container needs an accepted grant to share a host ID with another tenant's leftover. Its own tenant's leftovers need none, and leftovers need none with each other.
- Without that grant an attach gets 409 `files_remain`. Its `leftover_ids` has every leftover that's in the way of any container asked for, once each and ascending. Its words name one such container and leftover and a host ID that they share, and say if their grant is waiting to be accepted.
- An attach's other refusals come first, then `files_remain`, then `too_many_leftovers`.
- Only a volume's host clears a leftover, which changes no attachment or grant, and is allowed while containers are attached. One that's gone, on another volume or on another host gets 404.
- A container that was detached before there were leftovers left none. One that was still attached then leaves one like any other.
- Attaching a container that's already attached does nothing. Recording or accepting a grant attaches nothing.
- A container or a volume can't be removed while it's attached. A volume's grants don't stop its removal, and go with it. A request that loses a race with a removal gets the reply that it would get a moment later.
- A pair of tenants has one grant on a volume, whichever of them records it, and whether or not it's been accepted. It outlasts the admin who recorded it, and its acceptance outlasts the admin who accepted it.
- A grant starts unaccepted, even if it's recorded again after a revocation. An attach that needs it gets 409 `needs_grant`, which says that it's waiting to be accepted.
- Accepting a grant again changes nothing. An admin of the tenant that recorded it gets 409 `own_grant`, whether or not it's been accepted, and a third tenant's gets 404.
- A grant that was stored before grants had to be accepted has no `accepted_by` or `accepted_at`.
- An admin can record a grant only on a host that has one of their tenant's containers, but needs none there to accept one. They can always revoke one that names their tenant, accepted or not.
- An operator sees everything, a host what's on it, and an admin their tenant's containers, attachments, grants and leftovers. An admin can't list volumes or tenants, and gets those ids from an operator.
- A host has one key. A new one ends the last at once, and leaves the host's containers and attachments alone. A key that has ended gets 401, or 503 if it ended while a slow request was arriving.
- An operator is added by starting the broker with a new `OPERATOR_NAME` and `OPERATOR_PASSWORD`. An operator chooses each admin's first password, so is trusted not to act as them.
- An operator removes another by giving their own password. An id that isn't an operator's gets 404, and their own gets 409 `is_self`. If two remove each other at once, exactly one remains.
- A removed operator's sessions end at once, and starting the broker with their name doesn't bring them back. The hosts' keys, admins and attachments that they made go on working.
- A request with a query parameter that its route doesn't take gets any 401 first, and on an operator's route any 403.
- Tenants' names are unique, and so are hosts'. A container's or a volume's is unique on its host. Each has 1 to 253 characters.
- A container has at most 340 mappings, as in Linux. A host has at most 10,000 containers and 10,000 volumes. A volume has at most 256 attachments and 1,000 grants, accepted or not, of which one tenant may record 100.
- An attach that would take a volume's attachments and leftovers together past 512 gets 409 `too_many_leftovers`. A container that's attached again counts beside its own leftover. A detach or a revocation is never refused for room.
