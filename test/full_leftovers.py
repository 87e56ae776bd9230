#!/usr/bin/env python3
"""Has the largest revocations fill a volume of the built broker with the largest leftovers."""
from broker import LAST_ID, Site, Volume, expect, running

with running(copies=1):
    site = Site(admin_count=2)
    volume = Volume(site)
    for batch in range(2):
        containers = site.add_largest_containers(batch, site.tenants[:2])
        volume.agree(0, 1)
        volume.attach(200, containers)
        volume.revoke(0, 1)
        assert volume.attached() == []

    leftovers = volume.leftovers()
    assert len(leftovers) == 512
    stranger = site.add_container("stranger", site.tenants[2], [LAST_ID])
    refused = volume.attach(409, [stranger])
    assert refused["code"] == "files_remain" and refused["leftover_ids"] == leftovers

    volume.agree(0, 1)
    assert volume.attach(409, containers)["code"] == "too_many_leftovers"
    volume.clear(leftovers[0])
    volume.attach(200, containers[:1])
    volume.detach(containers[0])
    assert len(volume.leftovers()) == 511
    assert expect(409, site.host, "DELETE", volume.path)["leftover_ids"] == volume.leftovers()
    expect(204, site.host, "DELETE", f"{volume.path}?files_gone=true")
