#!/usr/bin/env python3
"""Makes every kind of change to a volume that's at all of its limits at once.

This takes over a minute, so the gate leaves it out. To run it, copy it into test/, and use
`stet test --scripts --only crowded_volume -v`.
"""
from itertools import combinations

from broker import Site, Volume, running

SHARERS = 45  # That's the most tenants who can all have grants with each other.

with running(copies=1):
    site = Site(admin_count=SHARERS)
    gone = site.add_largest_containers(0, site.tenants[:2])
    crowd = site.add_largest_containers(1, site.tenants[2:SHARERS])
    volume = Volume(site)
    for other in range(SHARERS, SHARERS + 10):
        volume.record(0, other)
    for a, b in reversed(list(combinations(range(SHARERS), 2))):
        volume.agree(a, b)

    volume.attach(200, gone)
    volume.revoke(0, 1)
    volume.agree(0, 1)
    volume.attach(200, crowd)
    assert (len(volume.attached()), len(volume.leftovers()), len(volume.grants)) == (256, 256, 1000)

    # The first would add a leftover. The second only has the same host IDs stand for other users.
    host_ids = site.registered_ids[crowd[1]]
    assert site.remap(409, crowd[1], [0] + host_ids[1:])["code"] == "too_many_leftovers"
    site.remap(200, crowd[1], reversed(host_ids))

    volume.detach(crowd[0])
    assert volume.attach(409, crowd)["code"] == "too_many_leftovers"
    volume.clear(volume.leftovers()[-1])
    volume.attach(200, crowd)

    # Only leftovers overlap under the first of these grants. Six containers rely on the second.
    volume.revoke(0, 1)
    volume.agree(0, 1)
    assert volume.attached() == crowd
    volume.revoke(0, 2)
    assert (len(volume.attached()), len(volume.leftovers())) == (250, 262)
