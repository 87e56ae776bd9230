#!/usr/bin/env python3
"""Runs two copies of the built broker on one database, races them, and fills a volume and a page to their limits."""
from concurrent.futures import ThreadPoolExecutor

from broker import MAX_ATTACHMENTS, MAX_MAPPINGS, OPERATORS, PASSWORD, Site, expect, log_in, running, send


def race(site):
    rivals = [site.add_container(f"rival {tenant}", tenant, [7]) for tenant in site.tenants[:8]]
    with ThreadPoolExecutor(8) as pool:
        for round in range(20):
            volume = site.add(site.host, "/volumes", name=f"raced {round}")
            statuses = pool.map(lambda n: site.attach(volume, [rivals[n]], n % 2), range(8))
            assert sorted(statuses) == [200] + [409] * 7
            assert len(site.attached(volume)) == 1

            volume = site.add(site.host, "/volumes", name=f"revoked {round}")
            grant = site.add(site.admins[0], f"/volumes/{volume}/grants", other_tenant_id=site.tenants[1])
            expect(200, site.admins[1], "POST", f"/volumes/{volume}/grants/{grant}/accept")
            attach = pool.submit(site.attach, volume, rivals[:2], 1)
            expect(204, site.admins[1], "DELETE", f"/volumes/{volume}/grants/{grant}")
            assert attach.result() in (200, 409) and site.attached(volume) == []


def fill(site):
    # The containers' host IDs interleave, so comparing any two has to visit all of their mappings.
    # Only the first two overlap, at their last ID.
    containers = []
    for n, tenant in enumerate(site.tenants):
        host_ids = [2**31 + n + MAX_ATTACHMENTS * k for k in range(MAX_MAPPINGS)]
        if n < 2:
            host_ids[-1] = 2**32 - 1
        containers.append(site.add_container(f"large {n}", tenant, host_ids))
    assert len(expect(200, site.operator, "GET", "/containers")["items"]) == 100

    volume = site.add(site.host, "/volumes", name="full")
    grants = [site.add(admin, f"/volumes/{volume}/grants", other_tenant_id=other)
              for n, admin in enumerate(site.admins) for other in site.tenants[n + 1:n + 101]]
    assert len(grants) == 1000

    path = f"/volumes/{volume}/attachments"
    assert expect(409, site.operator, "POST", path, {"container_ids": containers})["code"] == "needs_grant"
    expect(200, site.admins[1], "POST", f"/volumes/{volume}/grants/{grants[0]}/accept")
    expect(200, site.operator, "POST", path, {"container_ids": containers})
    expect(200, site.admins[2], "POST", f"/volumes/{volume}/grants/{grants[1]}/accept")
    extra = site.add_container("extra", site.tenants[0], [0])
    assert expect(409, site.operator, "POST", path, {"container_ids": [extra]})["code"] == "too_many_attachments"
    expect(204, site.operator, "DELETE", f"{path}/{containers[-1]}")
    expect(204, site.admins[1], "DELETE", f"/volumes/{volume}/grants/{grants[0]}")
    assert site.attached(volume) == containers[2:-1]
    site.add(site.admins[0], f"/volumes/{volume}/grants", other_tenant_id=site.tenants[1])


def list_largest_page(site):
    site.move_to_new_host("south")
    containers = [site.add_container(f"small {n}", site.tenants[0], [n]) for n in range(MAX_ATTACHMENTS)]
    volumes = [site.add(site.host, "/volumes", name=f"listed {n}") for n in range(101)]
    for volume in volumes:
        assert site.attach(volume, containers) == 200

    first = expect(200, site.host, "GET", "/attachments")
    last = expect(200, site.host, "GET", f"/attachments?after={first['next']}")
    for page, listed in [(first, volumes[:100]), (last, volumes[100:])]:
        found = [(item["volume_id"], item["container_id"]) for item in page["items"]]
        assert found == [(volume, container) for volume in listed for container in containers]
    assert "next" not in last


def remove_each_other(site):
    tokens = [site.operator, log_in("otto")]
    ids = {item["name"]: item["id"] for item in expect(200, site.operator, "GET", "/operators")["items"]}
    paths = [f"/operators/{ids[name]}/remove" for name in reversed(OPERATORS[:2])]
    with ThreadPoolExecutor(2) as pool:
        statuses = list(pool.map(lambda n: send(tokens[n], "POST", paths[n], {"password": PASSWORD}, n)[0], range(2)))
    assert sorted(statuses) == [204, 401], statuses
    winner = statuses.index(204)
    assert [item["name"] for item in expect(200, tokens[winner], "GET", "/operators")["items"]] == [OPERATORS[winner]]


with running(copies=2):
    site = Site(admin_count=10)
    race(site)
    fill(site)
    list_largest_page(site)
    remove_each_other(site)
