#!/usr/bin/env python3
"""Changes mappings on as many of the largest volumes as the limit allows, and races two copies."""
from concurrent.futures import ThreadPoolExecutor

from broker import MAX_MAPPINGS, Site, running


def fill(site):
    containers = site.add_largest_containers(0, site.tenants[:1])
    volumes = site.add_volumes(6, containers)
    assert site.remap(409, containers[0], range(MAX_MAPPINGS))["code"] == "too_much_to_check"

    volumes.pop().detach(containers[0])
    site.remap(200, containers[0], range(MAX_MAPPINGS))
    assert all(len(volume.leftovers()) == 1 for volume in volumes)


def race(site):
    # Eight tenants' containers share their volumes, and all ask for one host ID at once.
    rivals = [site.add_container(f"rival {tenant}", tenant, [1000 + tenant]) for tenant in site.tenants[:8]]
    volumes = site.add_volumes(5, rivals)
    with ThreadPoolExecutor(8) as pool:
        for host_id in range(20):
            statuses = pool.map(lambda n: site.try_remap(rivals[n], [host_id], n % 2), range(8))
            assert sorted(statuses) == [200] + [409] * 7
    assert all(len(volume.leftovers()) == 20 and volume.attached() == rivals for volume in volumes)


with running(copies=2):
    site = Site(admin_count=0)
    fill(site)
    race(site)
