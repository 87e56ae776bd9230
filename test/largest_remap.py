#!/usr/bin/env python3
"""Changes mappings on as many of the largest volumes as the limit allows, and races two copies."""
from concurrent.futures import ThreadPoolExecutor

from broker import MAX_MAPPINGS, Site, expect, mappings_of, running, send


def add_volumes(site, count, containers):
    volumes = [site.add(site.host, "/volumes", name=f"{containers[0]}.{n}") for n in range(count)]
    for volume in volumes:
        assert site.attach(volume, containers) == 200
    return volumes


def leftover_count(site, volume):
    return len(expect(200, site.host, "GET", f"/leftovers?volume_id={volume}")["items"])


def fill(site):
    containers = site.add_largest_containers(0, site.tenants[:1])
    volumes = add_volumes(site, 6, containers)
    assert site.remap(409, containers[0], range(MAX_MAPPINGS))["code"] == "too_much_to_check"

    expect(204, site.operator, "DELETE", f"/volumes/{volumes.pop()}/attachments/{containers[0]}")
    site.remap(200, containers[0], range(MAX_MAPPINGS))
    assert all(leftover_count(site, volume) == 1 for volume in volumes)


def race(site):
    # Eight tenants' containers share their volumes, and all ask for one host ID at once.
    rivals = [site.add_container(f"rival {tenant}", tenant, [1000 + tenant]) for tenant in site.tenants[:8]]
    volumes = add_volumes(site, 5, rivals)
    with ThreadPoolExecutor(8) as pool:
        for host_id in range(20):
            body = {"mappings": mappings_of([host_id])}
            statuses = pool.map(lambda n: send(site.host, "PUT", f"/containers/{rivals[n]}/mappings", body, n % 2)[0], range(8))
            assert sorted(statuses) == [200] + [409] * 7
    assert all(leftover_count(site, volume) == 20 and site.attached(volume) == rivals for volume in volumes)


with running(copies=2):
    site = Site(admin_count=0)
    fill(site)
    race(site)
