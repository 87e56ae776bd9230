# Notes

## Open questions about the spec
1. **Does an overlap need a grant even if the shared host ID is the same user ID in both containers?** The spec's second paragraph refuses only a host user who "could appear as different users", but its third refuses any host ID that falls in both ranges. The broker follows the third, which is stricter: user 1000 of one tenant isn't user 1000 of another.
2. **Which ranges are "both tenants' ranges"?** The broker compares the containers that would be attached to the volume, including those that already are. A tenant's other containers can't reach the volume, so they don't count.
3. **Is one tenant's admin enough for a grant?** The spec says "a tenant admin", so an admin of either tenant may record it, and an admin of either may revoke it. One tenant can therefore allow the sharing without the other's consent, though it still takes an operator to attach. It can do that on a volume that only the other tenant uses, and again after each revocation, and the operator's attach then succeeds with no warning. If the other tenant revokes, it's detached too (question 4). The alternative is to need both tenants' consent.
4. **Which attachments "relied on" a grant?** The broker detaches both sides of each overlap between the two tenants, whichever was attached first. Otherwise a tenant who revokes could lose the volume while the other kept its files.
5. **Should group IDs be compared too?** The spec speaks only of user IDs, so that's all the broker knows of.
6. **Should a detached container still count?** Its files stay on the volume under its host IDs, but the broker forgets it. Another tenant's container with the same host IDs can then be attached with no grant, and owns those files. The alternative is to remember each volume's past ranges until an operator says that it's been wiped.
7. **Should an operator be able to clear a volume's grants?** Ten tenants on a host can use up a volume's 1,000 grants without being attached to it. Its real users can then record none, and only those grants' own tenants can revoke them.
8. **How is an operator removed?** No route does it, so one who leaves keeps their access until someone edits the database.
9. **Should a detach always work on a volume that another program has left unsafe?** Only a change that makes it safe is saved. If no single change does, as with three tenants who all overlap, each gets 500, and it has to be mended in SQL. Hosts are still shown its attachments.
10. **Should callers have a rate limit?** They have none. Each change to a volume with 256 containers of 340 mappings takes over half a second, and changes take turns. So any admin on its host can delay a revocation there, by about 9 seconds in a trial, and a change that waits for 30 seconds gets 503.

## Rules that must always hold
1. No ID in a container stands for two host IDs, no host ID stands for two of its IDs, and no mapping runs past ID 4294967295.
2. Another tenant's container never shares both a volume and a host ID with mine, unless there's a grant for exactly that volume and our two tenants.
3. When a grant is revoked, every attachment that relied on it goes in the same change, and no other does.
4. An attach that's safe succeeds, and one that's refused attaches nothing.
5. Only an admin of one of its two tenants records or revokes a grant, and only an operator attaches.
6. A host sees and changes only what it registered, and a key that has been revoked does nothing.
7. A list of attachments never mixes two moments of one volume, since the mix may not be safe to mount.

## Other rules
- A container's tenant and mappings never change. To change them, its host removes it and registers it again.
- A container needs at least one mapping. One that isn't remapped has to say so, by mapping 4294967296 IDs from 0 to 0.
- A host is trusted about its own containers, and may name any tenant. The broker only decides, so it's up to the host to unmount what's no longer attached, before it mounts what's new. It should go by a list that has whole volumes, since lists that are filtered by container may be from different moments.
- Host IDs mean nothing across machines, so a volume attaches only to containers on its own host.
- One tenant's containers may overlap each other freely.
- Attaching a container that's already attached does nothing. Recording a grant again after a revocation attaches nothing.
- A container or a volume can't be removed while it's attached. A volume's grants are removed with it. A request that loses a race with a removal may get a 409 with no `code`, in place of its usual refusal.
- A pair of tenants has one grant on a volume, whichever of them records it. It outlasts the admin who recorded it.
- An admin can record a grant only on a host that has one of their tenant's containers, but can always revoke one that names their tenant.
- An operator sees everything, a host what's on it, and an admin their tenant's containers, attachments and grants. An admin can't list volumes or tenants, and gets those ids from an operator.
- A host has one key. A new one ends the last at once, and leaves the host's containers and attachments alone. A key that has ended gets 401, or 503 if it ended while a slow request was arriving.
- An operator is added by starting the broker with a new `OPERATOR_NAME` and `OPERATOR_PASSWORD`, and no route removes one. An operator chooses each admin's first password, so is trusted not to act as them.
- Tenants' names are unique, and so are hosts'. A container's or a volume's is unique on its host. Each has 1 to 253 characters.
- A container has at most 340 mappings, as in Linux. A host has at most 10,000 containers and 10,000 volumes. A volume has at most 256 attachments and 1,000 grants, of which one tenant may record 100.
