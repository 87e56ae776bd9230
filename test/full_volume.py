#!/usr/bin/env python3
"""Fills a volume of the built broker with attachments and grants, and then a page with attachments."""
from broker import MAX_ATTACHMENTS, Site, Volume, expect, interleaved_ids, running


def fill(site):
    containers = [site.add_container(f"large {n}", tenant, interleaved_ids(n, overlapping=n < 2))
                  for n, tenant in enumerate(site.tenants)]
    assert len(expect(200, site.operator, "GET", "/containers")["items"]) == 100

    volume = Volume(site)
    for a in range(len(site.admins)):
        for b in range(a + 1, a + 101):
            volume.record(a, b)
    assert len(volume.grants) == 1000

    assert volume.attach(409, containers)["code"] == "needs_grant"
    volume.accept(0, 1)
    volume.attach(200, containers)
    volume.accept(0, 2)
    extra = site.add_container("extra", site.tenants[0], [0])
    assert volume.attach(409, [extra])["code"] == "too_many_attachments"
    volume.detach(containers[-1])
    volume.revoke(1, 0)
    assert volume.attached() == containers[2:-1]
    volume.record(0, 1)


def list_largest_page(site):
    site.move_to_new_host("south")
    containers = [site.add_container(f"small {n}", site.tenants[0], [n]) for n in range(MAX_ATTACHMENTS)]
    volumes = site.add_volumes(101, containers)

    first = expect(200, site.host, "GET", "/attachments")
    last = expect(200, site.host, "GET", f"/attachments?after={first['next']}")
    for page, listed in [(first, volumes[:100]), (last, volumes[100:])]:
        found = [(item["volume_id"], item["container_id"]) for item in page["items"]]
        assert found == [(volume.id, container) for volume in listed for container in containers]
    assert "next" not in last


with running(copies=1):
    site = Site(admin_count=10)
    fill(site)
    list_largest_page(site)
