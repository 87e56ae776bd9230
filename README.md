# Shared Volume Ownership Broker

This is an HTTP service for machines that run containers for several customers. It decides when one volume may safely be mounted in the containers of different customers, so that none of them comes to own another's files by accident. The broker only decides, and each machine does its own mounting.

## How it works
A *host* is a machine, and a *tenant* is a customer whose containers run there. Each host signs in with a key of its own, and registers its containers and its volumes.

Every file on a volume is owned by one of the host's user IDs, which is called a *host ID*. A container has user IDs of its own, and a *mapping* says which host IDs a range of them stands for. For example, if 65536 IDs from 0 are mapped to host ID 100000, then the container's root is host ID 100000, and its user 65000 is host ID 165000. If another tenant's container has its root at 165000, that root owns all of this user's files.

So two tenants *overlap* on a volume if both map the same host ID there, even if it's the same user ID in both containers. Only what's on that volume counts, and one tenant's containers may share host IDs freely.

An *operator* is a person who runs the broker, and who *attaches* a volume to containers on its own host. Hosts read the list of attachments to learn what they may mount. An attach that would make two tenants overlap is refused, unless they have a grant.

A *grant* is two tenants' agreement to overlap on one volume. Each tenant has *admins*, who speak for it. An admin of one tenant records the grant, and it allows nothing until an admin of the other has accepted it. Either tenant can revoke it, which detaches the containers on both sides of each of their overlaps.

A detached container's files stay on the volume, so it leaves a *leftover*, which is a record of its tenant and its mappings. Another tenant's container needs a grant to overlap a leftover too, and is detached if that grant is revoked. A leftover stays even if its container is removed or attached again, until the host has dealt with the files and clears it.

NOTES.md has the rules that must always hold, and the finer ones that this page leaves out.

## Trying it
Start the broker with the name and password of its first operator. `stet run` builds it, and gives it a Postgres database for development.

    export OPERATOR_NAME=olga OPERATOR_PASSWORD='choose a long password'
    stet run

It listens on 127.0.0.1:8080. The rest runs in another shell, and needs curl 7.82 or later. The ids are those that an empty database gives.

    call() { curl -s "127.0.0.1:8080$3" -X "$2" -H "Authorization: Bearer $1" ${4:+--json "$4"}; echo; }
    field() { sed "s/.*\"$1\":\"\([^\"]*\)\".*/\1/"; }
    log_in() { curl -s 127.0.0.1:8080/login --json "{\"name\":\"$1\",\"password\":\"$2\"}" | field token; }

The operator adds two tenants, an admin for each, and a host with its key:

    operator=$(log_in olga 'choose a long password')
    call $operator POST /tenants '{"name":"acme"}'
    call $operator POST /tenants '{"name":"globex"}'
    call $operator POST /tenants/1/admins '{"name":"ann","password":"one just for ann"}'
    call $operator POST /tenants/2/admins '{"name":"gus","password":"one just for gus"}'
    call $operator POST /hosts '{"name":"north"}'
    host=$(call $operator POST /hosts/1/key '{"password":"choose a long password"}' | field key)

The host registers a volume, acme's container web, and globex's container batch. Both map host IDs 165000 to 165535, so the operator can't attach both:

    call $host POST /volumes '{"name":"data"}'
    call $host POST /containers '{"name":"web","tenant_id":1,"mappings":[{"container_start":0,"host_start":100000,"count":65536}]}'
    call $host POST /containers '{"name":"batch","tenant_id":2,"mappings":[{"container_start":0,"host_start":165000,"count":65536}]}'
    call $operator POST /volumes/1/attachments '{"container_ids":[1,2]}'   # refused: needs_grant

Ann records a grant for acme, and Gus accepts it for globex. Now the attach succeeds, and the host sees what it may mount:

    ann=$(log_in ann 'one just for ann')
    gus=$(log_in gus 'one just for gus')
    call $ann POST /volumes/1/grants '{"other_tenant_id":2}'
    call $gus POST /volumes/1/grants/1/accept
    call $operator POST /volumes/1/attachments '{"container_ids":[1,2]}'   # attached
    call $host GET /attachments                                            # web and batch

When Ann revokes the grant, both are detached in the same change:

    call $ann DELETE /volumes/1/grants/1
    call $host GET /attachments                                            # empty again

### Getting a volume back after a revocation
Each of the two containers left a leftover. Web can't come back while globex's files are there under host IDs that it maps:

    call $operator POST /volumes/1/attachments '{"container_ids":[1]}'     # refused: files_remain, with leftover_ids [2]
    call $host GET '/leftovers?volume_id=1'                                # leftover 2 has globex's id and batch's mappings

The host unmounts batch, and deletes its files or gives them to another owner. Only then does it clear the leftover:

    call $host DELETE /volumes/1/leftovers/2
    call $operator POST /volumes/1/attachments '{"container_ids":[1]}'     # attached

Acme's own leftover is no obstacle to web. It goes on keeping batch out, even if web is detached again.

### Changing a container's mappings
Before it restarts web with other host IDs, the host sends the whole new list:

    call $host PUT /containers/1/mappings '{"mappings":[{"container_start":0,"host_start":400000,"count":65536}]}'

The reply is the container, which stays attached. On each of its volumes the new mappings are checked as for an attach, and if any volume refuses, nothing changes. The 409 then names that volume, and is `needs_grant`, `files_remain` or `too_many_leftovers`. Web's files are still under its old host IDs. So if it gives up any of those, its old mappings become a leftover on each of its volumes, which the host clears once it has dealt with the files. Only adding host IDs leaves none.

### Removing a volume
A volume's grants and leftovers go with it, so the host has to clear the leftovers first, or say that all of its files are gone:

    call $operator DELETE /volumes/1/attachments/1
    call $host DELETE /volumes/1                                           # refused: files_remain, with all of its leftover_ids
    call $host DELETE '/volumes/1?files_gone=true'                         # removed

`files_gone=false` is like leaving it out, and any other value gets 400. A volume that's attached gets 409 `attached` either way, and so does the removal of an attached container.

## Running it in production
`stet build` writes the program to tmp/main. It needs Postgres 14 or later, and adds its own tables. Any number of copies can share a database. To add another operator, start a copy with a new `OPERATOR_NAME` and `OPERATOR_PASSWORD`.

    DATABASE_URL=postgres://broker@localhost/broker tmp/main

### Serving other machines
The broker listens on 127.0.0.1:8080, unless `HOST` and `PORT` are set. A request that's sent to a name such as broker.example.com gets 421 until `HOSTS` lists that name. An IP address or a name with no dot, such as localhost, needn't be listed.

Once `HOSTS` lists such a name, the broker won't start until it's told whether its traffic is encrypted. Behind a proxy that handles TLS and passes the `Host` header on, start it like this:

    HOSTS=broker.example.com,127.0.0.1 STET_BEHIND_PROXY=https DATABASE_URL=postgres://broker@localhost/broker tmp/main

For plain HTTP, set `STET_BEHIND_PROXY` to `http` if there's a proxy, or to `none` if there isn't. Passwords and keys then cross the network unencrypted.

### After removing an operator
Their attachments stay. The hosts' keys that they made and the admins that they added go on working, and they may have kept those keys and passwords. `GET /hosts` gives `key_made_by`, the id of the operator who made each host's current key, and `GET /tenants/:id/admins` gives `added_by`. Both outlast that operator, and only operators see them. `key_made_by` is absent if the host has no key. `added_by` is absent for an admin who was added by a build that didn't record it.

Look for each key and admin whose maker is absent, or is no longer in `GET /operators`. Then:
1. Give each such host a new key, and have it check its containers, mappings, volumes and leftovers.
2. Note each such admin's id, remove them, and add them again with a new password.
3. Have the tenants' admins look in `GET /grants` for those ids, in `recorded_by` and `accepted_by`, and revoke what they didn't agree to.

## Routes
| Caller | Route | Body |
|-|-|-|
| Anyone | `POST /login`, `GET /healthz` | `name`, `password` |
| Operator or admin | `POST /password`, `POST /logout` | `password`, `new_password` |
| Operator | `POST /operators/:id/remove`, `GET /operators` | the caller's `password` |
| Operator | `POST`, `GET /tenants` and `/hosts` | `name` |
| Operator | `POST`, `GET /tenants/:id/admins`, `DELETE /tenants/:id/admins/:admin_id` | `name`, `password` |
| Operator | `POST`, `DELETE /hosts/:id/key` | the operator's `password` |
| Operator | `POST /volumes/:id/attachments`, `DELETE /volumes/:id/attachments/:container_id` | `container_ids` |
| Host | `GET /host` | |
| Host | `POST /containers`, `DELETE /containers/:id` | `name`, `tenant_id`, `mappings` |
| Host | `PUT /containers/:id/mappings` | `mappings` |
| Host | `POST /volumes`, `DELETE /volumes/:id?files_gone=` | `name` |
| Host | `DELETE /volumes/:id/leftovers/:leftover_id` | |
| Admin | `POST /volumes/:id/grants`, `DELETE /volumes/:id/grants/:grant_id` | `other_tenant_id` |
| Admin of the other tenant | `POST /volumes/:id/grants/:grant_id/accept` | |
| Operator or host | `GET /volumes` | |
| Operator, host or admin | `GET /containers`, `/attachments?volume_id=&container_id=`, `/grants?volume_id=` and `/leftovers?volume_id=` | |

The body is that of the row's first `POST` or `PUT`. Every route but `/login` and `/healthz` takes a bearer token, which is a host's key or the `token` from a login.

### Paging
A list has up to 100 `items`, or fewer with `?limit=`. If there are more, it also has a `next`, which you pass as `?after=`. An empty `after` means the first page. For `/attachments` the limit counts volumes, so that all of a volume's attachments come on one page, as they were at one moment.

### Query parameters
A parameter that the route doesn't take, or a filter that's empty, gets a 400 that names it, and the request changes nothing. Only `/healthz` ignores its query.

### Refusals
A refusal has an `error` in words, and usually a `code`. One whose code is `files_remain` also has `leftover_ids`, in ascending order.

### Repeats
To retry a change safely, send it with an `Idempotency-Key` header. A change to tenants, hosts, containers, volumes, attachments, grants or leftovers that's repeated within a day under the same one is done once. A host's change counts as a repeat whichever of its keys sends it, though a key that has ended gets 401.

A repeat may get the first reply, even if what that attached has since been detached, or the mappings that it shows have since changed. But if the container or volume that it made has been removed, the repeat gets 409 `already_done`, and doesn't make it again. A different request under the same `Idempotency-Key` gets 409 `key_reused`.

## Limits
### Sizes
- A container has at most 340 mappings, as in Linux. A host has at most 10,000 containers and 10,000 volumes.
- A volume has at most 256 attachments. It has at most 1,000 grants, accepted or not, of which one tenant may record 100.
- An attach or a change of mappings that would take a volume's attachments and leftovers together past 512 gets 409 `too_many_leftovers`. A container that's attached again counts beside its own leftover. A detach or a revocation is never refused for room.
- A change of mappings gets 409 `too_much_to_check` if it has over 500,000 mappings to check. That counts those of every attachment and leftover on the container's volumes, the new ones once for each volume, and ten for each grant there. It allows any two volumes, five that each have 256 containers of 340 mappings, or all 10,000 for a container of 25 mappings that's alone on them. Past it, the host has to clear leftovers, or an operator to detach the container from some volumes.

### What to watch for
- Only user IDs are compared. The broker knows nothing of group IDs.
- A grant names a volume and two tenants, and no containers or host IDs. So it covers whatever host IDs the pair later maps there, and a host can widen their overlap without asking either admin.
- A grant and its acceptance outlast the admins who gave them. So a removed admin's waiting grant can still be accepted, unless another of their tenant's admins revokes it.
- One container's changes of mappings can fill a volume, since each that gives up a host ID leaves a leftover. No other container can then be attached, even one that overlaps nothing. Only the host can make room, by clearing leftovers.
- A host is trusted when it clears a leftover or sends `files_gone=true`. The broker can't see whether the files are gone.
- An operator can't clear a volume's grants. Ten tenants on a host can use up a volume's 1,000 without being attached to it. Its real users can then record none, and only those grants' own tenants can revoke them.
- If another program leaves a volume unsafe, only a change that makes it safe is saved. If no single change does, as with three tenants who all overlap, even a detach gets 500, and it has to be mended in SQL. Hosts are still shown its attachments. A detach that does make it safe leaves its leftover as usual, though what stays attached overlaps that.
- Callers have no rate limit.

### Waits
Changes to one volume take turns. Each copy also runs one change at a time for each host, and one for each tenant, whichever of its admins sent it. The rest of theirs queue where they're in nobody else's way, and a revocation goes ahead of its tenant's recordings and acceptances. A change that isn't done in 30 seconds gets 503 and saves nothing, except that a revocation has ten minutes. These waits remain:
- **A revocation waits for one change per copy** from the volume's host, and from each tenant who's changing it, and for whatever those are waiting for. On a volume with 256 containers and 256 leftovers of 340 mappings each, one took 0.7 seconds alone, and about 2 while another tenant kept 16 changes going at each of three copies.
- **The longest such change is a change of mappings** near the limit of `too_much_to_check`, which has taken up to 17 seconds. A host's run one at a time, even across copies.
- **A host or a tenant waits for its own queue,** even on another volume. When 100 containers on the same 200 volumes were all given new host IDs at once, about 40 were saved, and the rest got 503. Quick changes go at a few hundred a second, so a burst of 5,000 registrations all succeeded. A revocation waits for its tenant's earlier revocations, each with waits of its own, and for one of its other changes.
- **Operators' changes aren't queued,** so a revocation waits for all that they've already sent for its volume.
- **All callers share a copy's cores and database connections.** A flood of large lists made that revocation take up to 3 seconds. A change holds a connection while it waits for its volume, so if 14 are waiting at one copy, from as many hosts and tenants or from operators, changes to other volumes wait too. `SQL_POOL`, which is 16 by default, raises that number.
- **Two unrelated volumes or hosts can share a lock by chance,** as about one pair in 16,000 does. Their changes then take turns.

## Upgrading from an older build
The broker brings its own tables up to date when it starts. What else to do depends on how old the build that it replaces is.

**From a build without leftovers,** stop all of its copies first. They'd ignore leftovers and leave none, and the oldest would take every grant for accepted. That build won't start again afterward. A container that's still attached leaves a leftover like any other, but those that were detached before the upgrade are unknown. Another tenant's container with their host IDs can be attached with no grant, and owns any files that they left.

**From a build whose grants didn't have to be accepted,** the stored grants count as accepted, though only one tenant agreed to them. They have no `accepted_by` or `accepted_at`.

**From a build that knew a host's repeats by its key,** let hosts finish their retries first, and don't run the two builds side by side. This one can't recognize what a host sent to that one, so such a change is done again if it's repeated after the upgrade, even with the same key.

**From a build that didn't list who added each admin,** the older admins have no `added_by`. The older keys do have their `key_made_by`.

## What's proved
`stet prove` checks the proofs. An overlap here is one host ID that two tenants both map on a volume, in an attached container or a leftover.

These are proved of each decision:
- A list of up to 340 mappings is accepted exactly if it isn't empty, no two share an ID on either side, and none runs past the last 32-bit ID. None of them is lost or altered in the process.
- A list of containers is attached exactly if those that are new to the volume are on its host, fit, and have an accepted grant for each overlap, including with each other. They fit if the volume ends with at most 256 attachments, and 512 attachments and leftovers together. They're then all attached, and nothing else changes. A list that's refused changes nothing.
- A detach succeeds exactly if the container is attached. It removes that one container and leaves its leftover, and changes nothing else.
- On each of its volumes, a container gets new mappings only if the volume's host asks, they have an accepted grant for each overlap with another tenant's container or leftover there, and the volume ends with at most 512 attachments and leftovers. A volume that's within its limits allows any such change, if it gives up no host ID or there's room for one more leftover. A volume that refuses is left as it was.
- That change keeps the container's tenant, and leaves the other attachments and the grants alone. The old mappings become a leftover, in place of any that's the same, exactly if they had a host ID that the new ones lack. No other leftover changes, and each host ID that a tenant had on the volume is still on record as theirs.
- A leftover is cleared exactly if it's on the volume and the volume's host asks. That removes the one leftover, and changes nothing else.
- A grant is recorded exactly if it names two tenants who have none on the volume, accepted or not, the volume has fewer than 1,000, and the tenant has recorded fewer than 100 of those. It's stored once, as it was given, and nothing else changes.
- A grant is accepted exactly if it exists and the tenant that didn't record it asks. The first acceptance stores who gave it and when, and changes nothing else. A later one changes nothing.
- A grant is revoked exactly if it exists and one of its two tenants asks. That removes the grant and exactly the attachments that relied on it, for an overlap with the other tenant's container or leftover. They leave their leftovers, and nothing else changes. If the pair had no accepted grant, nothing is detached, unless a container there already lacked a grant that it needed.

These are proved of every attach, detach, grant, acceptance, revocation, clearing and change of mappings:
- If no two tenants' containers shared a host ID on the volume without an accepted grant for that pair, none do afterward. If no container shared one that way with a leftover either, none does afterward.
- A container that's newly attached, or has new mappings, has an accepted grant for each overlap with another tenant's container or leftover that was there.
- The attachments and leftovers together don't grow past 512.
- The volume stays on its host, and gains only that host's containers.

These are proved of each of those but a change of mappings, by who makes it:
- An operator's change leaves the grants alone. A host's only takes leftovers away, from its own volume.
- In an operator's or an admin's, each container that's detached leaves a leftover with its tenant and mappings, and there's then just one like it. No other is added, none is edited, and one goes exactly if a new one replaces it. So they can't make the volume forget anyone's files.
- An admin's attaches nothing, records grants only unaccepted and in their own name and their tenant's, and takes away only grants that name their tenant. It detaches exactly the containers that relied on those.
- An admin's change edits a grant only to accept it, in their own name, and only if another tenant recorded it for theirs. So no admin can allow any sharing alone.

The last two lists are the claims in src/volume_rules.stet. They also hold of any change that a later route makes through src/volume_store.stet's three `update_as_` functions.

A request that these rules allow can still be refused. A change of mappings may have too much to check, or be refused by another of its volumes. An admin can't record a grant on a host that has none of their containers. And any change can run out of time, or meet a volume that another program has left unsafe.

The proofs are about one volume once it has been loaded, and stop before it's saved. So it's only tested that new mappings reach all of a container's volumes or none. The proofs take as given who the caller is, which tenant an admin speaks for, what a request asked for, and which volumes a container is on. They show that a new leftover has an id that none on the volume had, but it's the database that never uses one again. They don't cover a volume's removal, which takes its grants and leftovers with it, or SQL that writes attachments, grants or leftovers directly. No route has such SQL, but the proofs wouldn't notice one that did.

## What's checked at run time
- At each attach, detach, grant, acceptance, revocation, clearing and change of mappings, the broker checks that no two tenants' attached containers then share a host ID on the volume without an accepted grant. If another program has left it unsafe, only a change that makes it safe is saved. This check leaves out leftovers, or no detach could mend such a volume.
- Each time that a container's or a leftover's mappings are read from the database, the broker checks that they're still sound.
- On every write, the database checks that an attachment has its container's real host, tenant and mappings. Only their mappings are ever edited, and only together. A container or a volume that's attached isn't removed. A leftover has its volume's host, is never edited, and goes with its volume. A pair of tenants has one grant on a volume. A host has at most 10,000 containers and 10,000 volumes.

## What's only tested
`stet test --scripts` runs the tests. The scripts in slow/ are run by hand, and each says how.

### Callers
- Signing in works, each route takes only its own callers, and an admin records a grant only on a host that has one of their containers.
- A key that has been revoked or replaced reads and changes nothing, even if its request was already under way.
- A removed operator can do nothing, even by a request that was already under way or by a restart with their name, and a removal always leaves an operator.
- Each host's key and each admin is listed with the operator who made it.
- Each caller's lists and filters show the right rows, and a request changes only the rows that it names.
- No reply, even a refusal, tells an outsider a container's name or mappings, a volume's name, or which other tenants a grant is for. How many there are isn't hidden, since ids count up.
- Another host name gets 421 until `HOSTS` lists it.

### Requests
- The right rows are loaded, and a change is saved whole or not at all, even when the server crashes or two copies run. The whole server is also compared with a plain model.
- Only a container's own host changes its mappings. They change in the container and on all of its volumes or nowhere, and sending the same ones does nothing.
- A change of mappings keeps to the limit on what it checks, and can replace a leftover on a full volume.
- A volume with leftovers is removed only with `files_gone=true`, and no other removal takes a leftover away.
- An attach or a change of mappings gets the right refusal, with the right words and `leftover_ids`.
- Each of a host's changes is done once, whichever of its keys repeats it. An admin's repeat records no second grant, and doesn't revoke a later one.
- No route ignores a query parameter.
- A list of attachments shows each volume as it was at one moment, whatever changes between its pages.
- The grants that an older build stored count as accepted, its volumes start with no leftovers, and its containers' mappings can be changed.

### Races
Each of these is tried at 40 offsets in time, and most in a sample of orders too, which isn't every order.
- An attach races another attach, a detach, a revocation, or the removal of its container or volume.
- A change of mappings races another, an attach, a detach, a revocation or its container's removal.
- A grant races another grant, or the removal of its volume or admin.
- An acceptance races another, or a revocation and a new grant.
- A clearing races the detach that replaces its leftover.
- Any change to a volume races the removal of the volume or a container, and has to end as if one had come first.
- A host's change races its key's revocation.
- An operator's change races their removal, and two operators remove each other.

On two copies of the built program, test/races.py also races attaches, a revocation, changes of mappings and operators' removals.

### Sizes and waits
- Names and the number of mappings are held to their limits.
- Every change succeeds on a volume that's at all of its limits, with 256 containers and 256 leftovers of 340 mappings each and 1,000 grants. In slow/crowded_volume.py each has taken up to five seconds. Without the leftovers, one has taken up to about two.
- A change of mappings succeeds on 10,000 volumes, in slow/many_volumes.py.
- No host's or tenant's queue holds up a revocation or another host's volumes. The gate tests that on one copy with a slowed database, and slow/busy_volume.py times it on three copies and a full volume.
