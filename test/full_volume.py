#!/usr/bin/env python3
"""Runs two copies of the built broker on one database, races them, and fills a volume and a page to their limits."""
from concurrent.futures import ThreadPoolExecutor

from broker import MAX_ATTACHMENTS, OPERATORS, PASSWORD, Site, Volume, expect, interleaved_ids, log_in, running, send


def race(site):
    rivals = [site.add_container(f"rival {tenant}", tenant, [7]) for tenant in site.tenants[:8]]
    with ThreadPoolExecutor(8) as pool:
        for _ in range(20):
            volume = Volume(site)
            statuses = pool.map(lambda n: volume.try_attach([rivals[n]], n % 2), range(8))
            assert sorted(statuses) == [200] + [409] * 7
            assert len(volume.attached()) == 1

            volume = Volume(site)
            volume.agree(0, 1)
            attach = pool.submit(volume.try_attach, rivals[:2], 1)
            volume.revoke(1, 0)
            assert attach.result() in (200, 409) and volume.attached() == []


def fill(site):
    containers = [site.add_container(f"large {n}", tenant, interleaved_ids(n, overlapping=n < 2))
                  for n, tenant in enumerate(site.tenants)]
    assert len(expect(200, site.operator, "GET", "/containers")["items"]) == 100

    volume = Volume(site)
    for a in range(len(site.admins)):
        for b in range(a + 1, a + 101):
            volume.record(a, b)
    assert len(volume.grants) == 1000

    assert volume.attach(409, containers)["code"] == "needs_grant"
    volume.accept(0, 1)
    volume.attach(200, containers)
    volume.accept(0, 2)
    extra = site.add_container("extra", site.tenants[0], [0])
    assert volume.attach(409, [extra])["code"] == "too_many_attachments"
    volume.detach(containers[-1])
    volume.revoke(1, 0)
    assert volume.attached() == containers[2:-1]
    volume.record(0, 1)


def list_largest_page(site):
    site.move_to_new_host("south")
    containers = [site.add_container(f"small {n}", site.tenants[0], [n]) for n in range(MAX_ATTACHMENTS)]
    volumes = site.add_volumes(101, containers)

    first = expect(200, site.host, "GET", "/attachments")
    last = expect(200, site.host, "GET", f"/attachments?after={first['next']}")
    for page, listed in [(first, volumes[:100]), (last, volumes[100:])]:
        found = [(item["volume_id"], item["container_id"]) for item in page["items"]]
        assert found == [(volume.id, container) for volume in listed for container in containers]
    assert "next" not in last


def remove_each_other(site):
    tokens = [site.operator, log_in("otto")]
    ids = {item["name"]: item["id"] for item in expect(200, site.operator, "GET", "/operators")["items"]}
    paths = [f"/operators/{ids[name]}/remove" for name in reversed(OPERATORS[:2])]
    with ThreadPoolExecutor(2) as pool:
        statuses = list(pool.map(lambda n: send(tokens[n], "POST", paths[n], {"password": PASSWORD}, n)[0], range(2)))
    assert sorted(statuses) == [204, 401], statuses
    winner = statuses.index(204)
    assert [item["name"] for item in expect(200, tokens[winner], "GET", "/operators")["items"]] == [OPERATORS[winner]]


with running(copies=2):
    site = Site(admin_count=10)
    race(site)
    fill(site)
    list_largest_page(site)
    remove_each_other(site)
