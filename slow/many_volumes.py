#!/usr/bin/env python3
"""Changes the mappings of a container that's on all 10,000 of its host's volumes, up to the limit.

This takes over a minute, so the gate leaves it out. To run it, copy it into test/, and use
`stet test --scripts --only many_volumes -v`.
"""
from broker import Site, running

with running(copies=1):
    site = Site(admin_count=0)
    container = site.add_container("everywhere", site.tenants[0], range(25))
    volumes = site.add_volumes(10_000, [container])

    assert site.remap(409, container, range(100, 126))["code"] == "too_much_to_check"
    site.remap(200, container, range(100, 125))
    assert len(volumes[-1].leftovers()) == 1
