# Shared Volume Ownership Broker

An HTTP service, on Postgres, that decides when a volume may be attached to the containers of several tenants. Hosts register their containers, ID mappings and volumes. An operator's attach is refused if two tenants' containers would share a host user ID, unless an admin of one of them has recorded a grant for that volume and pair, and an admin of the other has accepted it. A detached container leaves a *leftover*, which stands for its files and needs the same grant, until the host clears it. A host can change a container's mappings, under the same rules. Hosts read the attachments to learn what they may mount. NOTES.md has the finer rules.

## Running it
`stet build` writes tmp/main. It needs Postgres 14 or later, and adds its own tables. Any number of copies can share a database. To upgrade from a build without leftovers, stop all of its copies first, since they'd ignore leftovers and leave none, and the oldest would take every grant for accepted. That build won't start again afterward.

Earlier builds knew a host's repeats by its key, and this one can't recognize what a host sent to them. Such a change is done again if it's repeated after the upgrade, even with the same key. So let hosts finish their retries first, and don't run the two builds side by side.

    export OPERATOR_NAME=olga OPERATOR_PASSWORD='choose a long password'
    DATABASE_URL=postgres://broker@localhost/broker tmp/main

It listens on 127.0.0.1:8080, unless `HOST` and `PORT` are set. In another shell, with the same two `OPERATOR_` variables:

    call() { curl -s "127.0.0.1:8080$3" -X "$2" -H "Authorization: Bearer $1" ${4:+--json "$4"}; echo; }
    field() { sed "s/.*\"$1\":\"\([^\"]*\)\".*/\1/"; }
    log_in() { curl -s 127.0.0.1:8080/login --json "{\"name\":\"$1\",\"password\":\"$2\"}" | field token; }

    operator=$(log_in "$OPERATOR_NAME" "$OPERATOR_PASSWORD")
    call $operator POST /tenants '{"name":"acme"}'
    call $operator POST /tenants '{"name":"globex"}'
    call $operator POST /tenants/1/admins '{"name":"ann","password":"one just for ann"}'
    call $operator POST /tenants/2/admins '{"name":"gus","password":"one just for gus"}'
    call $operator POST /hosts '{"name":"north"}'
    host=$(call $operator POST /hosts/1/key "{\"password\":\"$OPERATOR_PASSWORD\"}" | field key)

    call $host POST /volumes '{"name":"data"}'
    call $host POST /containers '{"name":"web","tenant_id":1,"mappings":[{"container_start":0,"host_start":100000,"count":65536}]}'
    call $host POST /containers '{"name":"batch","tenant_id":2,"mappings":[{"container_start":0,"host_start":165000,"count":65536}]}'

    call $operator POST /volumes/1/attachments '{"container_ids":[1,2]}'   # refused: needs_grant
    ann=$(log_in ann 'one just for ann')
    call $ann POST /volumes/1/grants '{"other_tenant_id":2}'
    call $(log_in gus 'one just for gus') POST /volumes/1/grants/1/accept
    call $operator POST /volumes/1/attachments '{"container_ids":[1,2]}'   # attached
    call $ann DELETE /volumes/1/grants/1
    call $host GET /attachments                                            # empty again

### Getting a volume back after a revocation
The revocation detached both containers, and each left a leftover. Web can't come back while globex's files are there under host IDs that it maps:

    call $operator POST /volumes/1/attachments '{"container_ids":[1]}'     # refused: files_remain, with leftover_ids [2]
    call $host GET '/leftovers?volume_id=1'                                # leftover 2 has globex's id and batch's mappings

The host unmounts batch, and deletes its files or gives them to another owner. Only then does it clear the leftover:

    call $host DELETE /volumes/1/leftovers/2
    call $operator POST /volumes/1/attachments '{"container_ids":[1]}'     # attached

Acme's own leftover is no obstacle to web. It goes on keeping batch out, even if web is detached again.

### Changing a container's mappings
Before it restarts web with other host IDs, the host sends the whole new list:

    call $host PUT /containers/1/mappings '{"mappings":[{"container_start":0,"host_start":400000,"count":65536}]}'

The reply is the container, which stays attached. On each of its volumes the new mappings are checked as for an attach, and if any volume refuses, nothing changes. The 409 then names that volume, and is `needs_grant`, `files_remain` or `too_many_leftovers`. Web's files are still under its old host IDs. So if it gives up any of those, its old mappings become a leftover on each of its volumes, which the host clears once it has dealt with the files. Only adding host IDs leaves none.

### Removing a volume
A volume's leftovers would go with it, so the host has to clear them first, or say that all of its files are gone:

    call $operator DELETE /volumes/1/attachments/1
    call $host DELETE /volumes/1                                           # refused: files_remain, with all of its leftover_ids
    call $host DELETE '/volumes/1?files_gone=true'                         # removed

`files_gone=false` is like leaving it out, and any other value gets 400. A volume that's attached gets 409 `attached` either way.

### After removing an operator
The hosts' keys that they made and the admins that they added go on working, and they may have kept those keys and passwords. `GET /hosts` gives `key_made_by`, the id of the operator who made each host's current key, and `GET /tenants/:id/admins` gives `added_by`. Both outlast that operator, and only operators see them. `key_made_by` is absent if the host has no key. `added_by` is absent for an admin who was added before the upgrade that brought it, whereas keys from before then do have their maker.

Look for each key and admin whose maker is absent, or is no longer in `GET /operators`. Then:
1. Give each such host a new key, and have it check its containers, mappings, volumes and leftovers.
2. Note each such admin's id, remove them, and add them again with a new password.
3. Have the tenants' admins look in `GET /grants` for those ids, in `recorded_by` and `accepted_by`, and revoke what they didn't agree to.

## Routes
| Caller | Route | Body |
|-|-|-|
| Anyone | `POST /login`, `GET /healthz` | `name`, `password` |
| Operator or admin | `POST /password`, `POST /logout` | `password`, `new_password` |
| Operator | `POST /operators/:id/remove`, `GET /operators` | the caller's `password` |
| Operator | `POST`, `GET /tenants` and `/hosts` | `name` |
| Operator | `POST`, `GET /tenants/:id/admins`, `DELETE /tenants/:id/admins/:admin_id` | `name`, `password` |
| Operator | `POST`, `DELETE /hosts/:id/key` | the operator's `password` |
| Operator | `POST /volumes/:id/attachments`, `DELETE /volumes/:id/attachments/:container_id` | `container_ids` |
| Host | `GET /host` | |
| Host | `POST /containers`, `DELETE /containers/:id` | `name`, `tenant_id`, `mappings` |
| Host | `PUT /containers/:id/mappings` | `mappings` |
| Host | `POST /volumes`, `DELETE /volumes/:id?files_gone=` | `name` |
| Host | `DELETE /volumes/:id/leftovers/:leftover_id` | |
| Admin | `POST /volumes/:id/grants`, `DELETE /volumes/:id/grants/:grant_id` | `other_tenant_id` |
| Admin of the other tenant | `POST /volumes/:id/grants/:grant_id/accept` | |
| Operator or host | `GET /volumes` | |
| Operator, host or admin | `GET /containers`, `/attachments?volume_id=&container_id=`, `/grants?volume_id=` and `/leftovers?volume_id=` | |

The body is that of the row's first `POST` or `PUT`. A list has up to 100 `items`, or fewer with `?limit=`, and a `next` to pass as `?after=` if there are more. For `/attachments` that limit counts volumes, so that all of a volume's attachments come on one page, as they were at one moment. On every route but `/healthz`, a query parameter that the route doesn't take, or an empty filter, gets a 400 that names it, and changes nothing. An empty `after` means the first page. A refusal has an `error` in words, and usually a `code`. One whose code is `files_remain` also has `leftover_ids`, ascending. A change to tenants, hosts, containers, volumes, attachments, grants or leftovers that's repeated within a day with the same `Idempotency-Key` header is done once. A host's counts as a repeat whichever of its keys sends it, though a key that has ended gets 401. The repeat may get the first reply, even if what that attached has since been detached, or the mappings that it shows have since changed.

## Limits
- Only user IDs are compared. The broker knows nothing of group IDs.
- Containers that were detached before the upgrade to leftovers are unknown. Another tenant's container with their host IDs can be attached with no grant, and owns any files that they left.
- A host is trusted when it clears a leftover or sends `files_gone=true`. The broker can't see whether the files are gone.
- A change of mappings gets 409 `too_much_to_check` if it has over 500,000 mappings to check. That counts those of every attachment and leftover on the container's volumes, the new ones once for each volume, and ten for each grant there. It allows any two volumes, five that each have 256 containers of 340 mappings, or all 10,000 for a container of 25 mappings that's alone on them. Past it, the host has to clear leftovers, or an operator to detach the container from some volumes.
- An operator can't clear a volume's grants. Ten tenants on a host can use up a volume's 1,000 without being attached to it. Its real users can then record none, and only those grants' own tenants can revoke them.
- If another program leaves a volume unsafe, only a change that makes it safe is saved. If no single change does, as with three tenants who all overlap, even a detach gets 500, and it has to be mended in SQL. Hosts are still shown its attachments. A detach that does make it safe leaves its leftover as usual, though what stays attached overlaps that.
- Callers have no rate limit.

### Waits
Changes to one volume take turns. Each copy also runs one change at a time for each host, and one for each tenant, whichever of its admins sent it. The rest of theirs queue where they're in nobody else's way, and a revocation goes ahead of its tenant's recordings and acceptances. A change that isn't done in 30 seconds gets 503 and saves nothing, except that a revocation has ten minutes. These waits remain:
- **A revocation waits for one change per copy** from the volume's host, and from each tenant who's changing it, and for whatever those are waiting for. On a volume with 256 containers and 256 leftovers of 340 mappings each, one took 0.7 seconds alone, and about 2 while another tenant kept 16 changes going at each of three copies.
- **The longest such change is a change of mappings** near the limit of `too_much_to_check`, which has taken up to 17 seconds. A host's run one at a time, even across copies.
- **A host or a tenant waits for its own queue,** even on another volume. When 100 containers on the same 200 volumes were all given new host IDs at once, about 40 were saved, and the rest got 503. Quick changes go at a few hundred a second, so a burst of 5,000 registrations all succeeded. A revocation waits for its tenant's earlier revocations, each with waits of its own, and for one of its other changes.
- **Operators' changes aren't queued,** so a revocation waits for all that they've already sent for its volume.
- **All callers share a copy's cores and database connections.** A flood of large lists made that revocation take up to 3 seconds. A change holds a connection while it waits for its volume, so if 14 are waiting at one copy, from as many hosts and tenants or from operators, changes to other volumes wait too. `SQL_POOL`, which is 16 by default, raises that number.
- **Two unrelated volumes or hosts can share a lock by chance,** as about one pair in 16,000 does. Their changes then take turns.

## What's proved
Here an *overlap* is a host ID that two tenants both map on a volume, in an attached container or a leftover.

Of each decision:
- A list of up to 340 mappings is accepted exactly if it isn't empty, no two share an ID on either side, and none runs past the last 32-bit ID. None of them is lost or altered in the process.
- A list of containers is attached exactly if those that are new to the volume are on its host, fit, and have an accepted grant for each overlap, including with each other. They fit if the volume ends with at most 256 attachments, and 512 attachments and leftovers together. They're then all attached, and nothing else changes. A list that's refused changes nothing.
- A detach succeeds exactly if the container is attached. It removes that one container and leaves its leftover, and changes nothing else.
- On each of its volumes, a container gets new mappings only if the volume's host asks, they have an accepted grant for each overlap with another tenant's container or leftover there, and the volume ends with at most 512 attachments and leftovers. A volume that's within its limits allows any such change, if it gives up no host ID or there's room for one more leftover. A volume that refuses is left as it was.
- That change keeps the container's tenant, and leaves the other attachments and the grants alone. The old mappings become a leftover, in place of any that's the same, exactly if they had a host ID that the new ones lack. No other leftover changes, and each host ID that a tenant had on the volume is still on record as theirs.
- A leftover is cleared exactly if it's on the volume and the volume's host asks. That removes the one leftover, and changes nothing else.
- A grant is recorded exactly if it names two tenants who have none on the volume, accepted or not, the volume has fewer than 1,000, and the tenant has recorded fewer than 100 of those. It's stored once, as it was given, and nothing else changes.
- A grant is accepted exactly if it exists and the tenant that didn't record it asks. The first acceptance stores who gave it and when, and changes nothing else. A later one changes nothing.
- A grant is revoked exactly if it exists and one of its two tenants asks. That removes the grant and exactly the attachments that relied on it, for an overlap with the other tenant's container or leftover. They leave their leftovers, and nothing else changes. If the pair had no accepted grant, nothing is detached, unless a container there already lacked a grant that it needed.

Of every attach, detach, grant, acceptance, revocation, clearing and change of mappings:
- If no two tenants' containers shared a host ID on the volume without an accepted grant for that pair, none do afterward. If no container shared one that way with a leftover either, none does afterward.
- A container that's newly attached, or has new mappings, has an accepted grant for each overlap with another tenant's container or leftover that was there.
- The attachments and leftovers together don't grow past 512.
- The volume stays on its host, and gains only that host's containers.

Of each of those but a change of mappings, by who makes it:
- An operator's change leaves the grants alone. A host's only takes leftovers away, from its own volume.
- In an operator's or an admin's, each container that's detached leaves a leftover with its tenant and mappings, and there's then just one like it. No other is added, none is edited, and one goes exactly if a new one replaces it. So they can't make the volume forget anyone's files.
- An admin's attaches nothing, records grants only unaccepted and in their own name and their tenant's, and takes away only grants that name their tenant. It detaches exactly the containers that relied on those.
- An admin's change edits a grant only to accept it, in their own name, and only if another tenant recorded it for theirs. So no admin can allow any sharing alone.

The last two lists also hold of any change that a later route makes through src/volume_store.stet's three `update_as_` functions.

A request that these rules allow can still be refused. A change of mappings may have too much to check, or be refused by another of its volumes. An admin can't record a grant on a host that has none of their containers. And any change can run out of time, or meet a volume that another program has left unsafe.

The proofs are about one volume once it has been loaded, and stop before it's saved. So it's only tested that new mappings reach all of a container's volumes or none. The proofs take as given who the caller is, which tenant an admin speaks for, what a request asked for, and which volumes a container is on. They show that a new leftover has an id that none on the volume had, but it's the database that never uses one again. They don't cover a volume's removal, which takes its grants and leftovers with it, or SQL that writes attachments, grants or leftovers directly. No route has such SQL, but the proofs wouldn't notice one that did.

## What's checked at run time
- At each attach, detach, grant, acceptance, revocation, clearing and change of mappings, that no two tenants' attached containers then share a host ID on the volume without an accepted grant. If another program has left it unsafe, only a change that makes it safe is saved. This check leaves out leftovers, or no detach could mend such a volume.
- Each time a container's or a leftover's mappings are read from the database, that they're still sound.
- By the database, on every write: an attachment has its container's real host, tenant and mappings. Only their mappings are ever edited, and only together. A container or a volume that's attached isn't removed. A leftover has its volume's host, is never edited, and goes with its volume. A pair of tenants has one grant on a volume. A host has at most 10,000 containers and 10,000 volumes.

## What's only tested
- Signing in, who may call each route, and on which hosts an admin may record a grant.
- That a key which has been revoked or replaced reads and changes nothing, even if its request was already under way.
- That each of a host's changes is done once, whichever of its keys repeats it.
- That no host's or tenant's queue holds up a revocation or another host's volumes. The gate tests that on one copy with a slowed database. slow/busy_volume.py, which is run by hand, times it on three copies and a full volume.
- That a removed operator can do nothing, even by a request that was already under way or by a restart with their name, and that a removal always leaves an operator.
- That each host's key and each admin is listed with the operator who made it.
- Which rows each caller's lists and filters show, and that a request changes only the rows that it names.
- That no route ignores a query parameter.
- That a list of attachments shows each volume as it was at one moment, whatever changes between its pages.
- That no reply, even a refusal, tells an outsider a container's name or mappings, a volume's name, or which other tenants a grant is for. How many there are isn't hidden, since ids count up.
- Loading the right rows, and saving a change whole or not at all, even when the server crashes or two copies run. The whole server is also compared with a plain model.
- That only a container's own host changes its mappings, that they change in the container and on all of its volumes or nowhere, and that sending the same ones does nothing.
- That a volume with leftovers is removed only with `files_gone=true`, and that no other removal takes a leftover away.
- The limit on what a change of mappings checks, and that it can replace a leftover on a full volume.
- Which refusal an attach or a change of mappings gets, its words, and the `leftover_ids` in its reply.
- Races: an attach with another attach, a detach, a revocation, or the removal of its container or volume; a clearing with the detach that replaces its leftover; a grant with another grant, or the removal of its volume or admin; an acceptance with another, or with a revocation and a new grant; any change to a volume with the removal of the volume or a container, which has to end as if one had come first; a change of mappings with another, an attach, a detach, a revocation or its container's removal; a host's change with its key's revocation; an operator's change with their removal; and two operators who remove each other. Each is tried at 40 offsets in time, and most in a sample of orders too, which isn't every order.
- That the grants which an older build stored count as accepted, that its volumes start with no leftovers, and that its containers' mappings can be changed.
- The limits on names and on the number of mappings. On a volume that's at all of its limits, with 256 containers and 256 leftovers of 340 mappings each and 1,000 grants, every change succeeds, in three to five seconds. That's slow/crowded_volume.py, which is run by hand. Without the leftovers, a change takes about two. A change of mappings on 10,000 volumes is in slow/many_volumes.py.
