# Reviews

## 2027-01-07, of 9f182ed
One small bug. Nothing that I tried shared a host ID between two tenants without their grant, or showed or changed what wasn't the caller's.

### Bug: a host's repeat is done again if its key was replaced in between
North has the container web, attached to a volume. Then:
1. North sends `PUT /containers/:id/mappings` for web, with 65536 IDs from 0 at host ID 400000, and `Idempotency-Key: k1`. It gets 200.
2. North changes web to host ID 500000, under `k2`. It gets 200.
3. An operator gives north a new key, by `POST /hosts/:id/key`.
4. With the new key, north repeats the request of step 1 exactly, under `k1`.

**The right answer** is that web stays at 500000. README.md says that a change to containers that's repeated within a day with the same `Idempotency-Key` is done once, and it's the same host. That's what happens without step 3.

**The program** made the change again, and replied 200 with the same body as a repeat gets. Web was back at 400000, and its mappings at 500000 had become a leftover. Once north had cleared its leftovers, another tenant's container at 500000 was attached beside web with no grant, though north's latest change had put web there.

The likelier case is milder. A repeat of `POST /volumes` across a new key got 409 `name_taken`, where with the same key it got the first 201 and the volume's id.

### For the owner to decide
README.md or NOTES.md allows each of these. I saw each happen, and it could hurt a user.
- **A host can widen what a grant covers, without either admin.** Acme and globex had a grant, and shared one host ID. North then gave acme's container all 65536 of globex's, so that its root was globex's root, and got 200. A grant names only a volume and a pair, as the spec says.
- **Changes of mappings hold up revocations, and can time each other out.** One change under the limit took 16.5 seconds (49 containers, each on 10,000 volumes), where README.md says up to 13. With four at once (40 containers on those volumes), three got 503, and a revocation waited 27 of its 30 seconds. When 100 containers that shared 200 volumes all changed at once, as after a host's restart, 64 got 503 and saved nothing.
- **A change's own leftovers can get the next one refused.** A container of 340 mappings, alone on 500 volumes, could be given new host IDs once, and the second time got 409. Leftovers are cleared one request at a time.
- **One container can fill a volume.** After 511 changes to new host IDs with no clearing, another tenant's container that overlapped nothing got 409 `too_many_leftovers`. Only the host can make room.
- **A removed operator can still act as a host whose key they made,** if they kept a copy. Such a key changed a container's mappings after the removal. No route says who made a host's key.
- **Ten tenants with no attachment used up a volume's 1,000 grants.** Another tenant's then got 409 `too_many_grants`, and no operator can clear them.
- **A volume that's made unsafe in SQL can't always be mended by the API.** With three tenants who all overlapped, a detach got 500, and so did new mappings for a container there that overlapped nobody. The host was still shown all of the attachments.

### What else I tried
All of it was on the built program, with two copies on one Postgres.
- About 5,700 random attaches, detaches, grants, revocations, clearings and changes of mappings, against a model written for this review. Every status, refusal code, attachment and leftover matched.
- Sixteen callers at once for 70 seconds, who also removed containers and volumes, with one copy killed and restarted. No reply was a 5xx, and none of 344 snapshots had an ungranted overlap, or an attachment whose mappings weren't its container's.
- Revoking and replacing a key while its host kept up to eight changes going. That took at most 0.2 seconds, and the key then got 401.
- Strangers and wrong roles, repeats, malformed bodies, IDs at the 32-bit edge, odd names, ids and paging, and a restart with the name of a removed operator that an admin had since taken.
- Changes of mappings near the limit in seven shapes, whose volumes, attachments and grants I copied in by SQL. Each succeeded alone, in 5.5 to 16.5 seconds.

I didn't try an upgrade from an older build, or an admin's delaying a revocation.

## 2027-01-07, a second review, of 8d241f2
No new bug. I looked where the review above didn't: upgrades, a failing database, a large fleet, and admins who hold up a revocation. Its one bug is still there, since no code has changed.

### For the owner to decide
README.md or NOTES.md allows each of these. I saw each happen, and it could hurt a user.
- **The other tenant's admin can make a revocation fail.** They only have to keep accepting a grant that's already accepted. The volume had 256 containers and 256 leftovers of 340 mappings each, and 990 grants. With 16 such requests going at each copy, a revocation took 13 seconds with one copy and 29.8 with two. With three it got 503, and its retry took 29. An attach on another host waited up to 8 seconds. README.md's only figure is about 9 seconds, without leftovers.
- **A removed operator can still make a grant, through admins whom they added.** Olga added an admin to each of acme and globex, and was then removed. With the passwords that she'd chosen, those two recorded and accepted a grant, and the overlapping containers were attached. A tenant's real admins can't list its admins, and a grant shows only their ids.
- **A removed admin's waiting grant can still be accepted.** Ann recorded one and was removed. Gus then accepted it, and the attach succeeded, though acme had no admin left who could revoke it.
- **Removing a volume forgets its leftovers, with no warning.** An attach got 409 `files_remain`. The host removed the volume and registered it again under the same name, and the attach got 200 with no grant. A host that rebuilds its registrations would do that with the files still there.
- **An upgrade lets in what the new rules would refuse.** A grant that only acme had recorded in the oldest build let both tenants attach, though globex never agreed. Globex was also attached over the host IDs of a container that acme had there before the upgrade, and that had been detached.
- **Nothing stops an old copy that's still running.** README.md says to stop them first. One that I left attached two tenants under a grant that was only waiting. The new build then gave 500 to an unrelated attach on that volume, until one of the two was detached.

### What else I tried
All of it was on the built program, on Postgres 15. I seeded the largest data by SQL.
- Upgrades from the builds at dfc4611, e544bde and 5374168, with three new copies starting at once. Grants, attachments, leftovers and repeats carried over, and old containers took new mappings. The two builds without leftovers then refused to start, as they should.
- The build at 5374168 and this one side by side, upgraded under load, for about 37,000 random requests from six callers. None got a 5xx, and none of 303 snapshots had an ungranted overlap, or an attachment whose mappings weren't its container's.
- About 1,950 database connections cut at random, while four hosts went from registering to removal 508 times, and retried each 5xx under its `Idempotency-Key`. Each step ended with the right status, the leftovers were exact, and no volume or container was left behind.
- A copy frozen during a change to a volume. A revocation through the other copy took 4 seconds, and the frozen request got 503.
- Ten hosts with 99,900 volumes and as many containers, a million attachments and half a million leftovers. No page or change took over 0.2 seconds, and paging through a host's lists lost and repeated nothing.
- Removing an admin, and revoking a host's key, while they kept up to 12 slow changes going. Each took at most about 4 seconds.
- Races on two copies for a host's last five volumes and containers, for its new key, and of 16 requests under one `Idempotency-Key`.
- People's repeats across a new login or password, odd admin names and passwords, one role's id on another's route, and one list's `next` on another. A filter that's misspelled or empty is ignored, so `/leftovers?volumeId=2` lists every volume's.

I didn't try a restore from a backup, a pooler or a failover, or serving through a proxy or TLS. A request under any other host name gets 421 until `HOSTS` lists it, which README.md doesn't mention.
