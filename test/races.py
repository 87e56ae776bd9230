#!/usr/bin/env python3
"""Races two copies of the built broker on one database: attaches, changes of mappings and operators' removals."""
from concurrent.futures import ThreadPoolExecutor

from broker import OPERATORS, PASSWORD, Site, Volume, expect, log_in, running, send


def attach_at_once(site):
    # Eight tenants' containers have the same host ID. They race each other, and then a revocation.
    rivals = [site.add_container(f"rival {tenant}", tenant, [7]) for tenant in site.tenants[:8]]
    with ThreadPoolExecutor(8) as pool:
        for _ in range(20):
            volume = Volume(site)
            statuses = pool.map(lambda n: volume.try_attach([rivals[n]], n % 2), range(8))
            assert sorted(statuses) == [200] + [409] * 7
            assert len(volume.attached()) == 1

            volume = Volume(site)
            volume.agree(0, 1)
            attach = pool.submit(volume.try_attach, rivals[:2], 1)
            volume.revoke(1, 0)
            assert attach.result() in (200, 409) and volume.attached() == []


def remap_at_once(site):
    # Eight tenants' containers share their volumes, and all ask for one host ID at once.
    site.move_to_new_host("south")
    rivals = [site.add_container(f"rival {tenant}", tenant, [1000 + tenant]) for tenant in site.tenants[:8]]
    volumes = site.add_volumes(5, rivals)
    with ThreadPoolExecutor(8) as pool:
        for host_id in range(20):
            statuses = pool.map(lambda n: site.try_remap(rivals[n], [host_id], n % 2), range(8))
            assert sorted(statuses) == [200] + [409] * 7
    assert all(len(volume.leftovers()) == 20 and volume.attached() == rivals for volume in volumes)


def remove_each_other(site):
    tokens = [site.operator, log_in("otto")]
    ids = {item["name"]: item["id"] for item in expect(200, site.operator, "GET", "/operators")["items"]}
    paths = [f"/operators/{ids[name]}/remove" for name in reversed(OPERATORS[:2])]
    with ThreadPoolExecutor(2) as pool:
        statuses = list(pool.map(lambda n: send(tokens[n], "POST", paths[n], {"password": PASSWORD}, n)[0], range(2)))
    assert sorted(statuses) == [204, 401], statuses
    winner = statuses.index(204)
    assert [item["name"] for item in expect(200, tokens[winner], "GET", "/operators")["items"]] == [OPERATORS[winner]]


with running(copies=2):
    site = Site(admin_count=2)
    attach_at_once(site)
    remap_at_once(site)
    remove_each_other(site)
