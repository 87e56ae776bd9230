#!/usr/bin/env python3
"""Changes mappings on as many of the largest volumes as the limit allows."""
from broker import MAX_MAPPINGS, Site, running

with running(copies=1):
    site = Site(admin_count=0)
    containers = site.add_largest_containers(0, site.tenants[:1])
    volumes = site.add_volumes(6, containers)
    assert site.remap(409, containers[0], range(MAX_MAPPINGS))["code"] == "too_much_to_check"

    volumes.pop().detach(containers[0])
    site.remap(200, containers[0], range(MAX_MAPPINGS))
    assert all(len(volume.leftovers()) == 1 for volume in volumes)
