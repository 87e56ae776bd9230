#!/usr/bin/env python3
"""Times a revocation while another tenant, or the volume's host, keeps the volume busy.

This takes over a minute, and needs the machine to itself, so the gate leaves it out. To run it, copy
it into test/, and use `stet test --scripts --only busy_volume -v`.
"""
import threading
import time
from concurrent.futures import ThreadPoolExecutor
from contextlib import contextmanager

from broker import Site, Volume, expect, mappings_of, running, send

COPIES = 3


def timed(action):
    started = time.monotonic()
    action()
    return time.monotonic() - started


@contextmanager
def kept_going(request):
    """Keeps 16 of a request going at each copy."""
    done = threading.Event()

    def repeat(copy):
        while not done.is_set():
            send(*request, copy)

    with ThreadPoolExecutor(16 * COPIES) as pool:
        senders = [pool.submit(repeat, n % COPIES) for n in range(16 * COPIES)]
        try:
            time.sleep(3)
            yield
        finally:
            done.set()
    for sender in senders:
        sender.result()


def add_full_volume(site):
    volume = Volume(site)
    gone, staying = [site.add_largest_containers(batch, site.tenants[:2], overlapping=False) for batch in range(2)]
    for container in gone:
        volume.attach(200, [container])
        volume.detach(container)
    volume.attach(200, staying)
    return volume


def behind_a_tenant(site):
    volume = add_full_volume(site)
    site.move_to_new_host("south")
    elsewhere = Volume(site)
    volume.agree(0, 1)
    alone = timed(lambda: volume.revoke(0, 1))

    for doing in ["accepting", "recording"]:
        volume.agree(0, 1)
        container = site.add_container(doing, site.tenants[0], [0])
        path, body = {
            "accepting": (f"{volume.path}/grants/{volume.grants[0, 1]}/accept", None),
            "recording": (f"{volume.path}/grants", {"other_tenant_id": site.tenants[0]}),
        }[doing]
        with kept_going((site.admins[1], "POST", path, body)):
            busy = timed(lambda: volume.revoke(0, 1))
            attach = timed(lambda: elsewhere.attach(200, [container]))
        print(f"{doing}: revoked in {busy:.1f} s, against {alone:.1f} s alone; attached elsewhere in {attach:.1f} s")
        assert max(busy, attach) <= 6 * alone


def behind_a_host(site):
    site.move_to_new_host("east")
    containers = [site.add_container(f"{n}", site.tenants[0], [n]) for n in range(100)]
    volume = site.add_volumes(200, containers)[-1]
    volume.agree(0, 1)
    alone = timed(lambda: site.remap(200, containers[0], [1000]))
    site.remap(200, containers[0], [0])

    with ThreadPoolExecutor(100) as pool:
        replies = pool.map(site.try_remap, containers, [[2000 + n] for n in range(100)])
        time.sleep(2)
        busy = timed(lambda: volume.revoke(0, 1))
        statuses = list(replies)
        print(f"revoked in {busy:.1f} s, behind changes of {alone:.1f} s each, of which {statuses.count(200)} were saved")
        assert busy <= 6 * alone and set(statuses) <= {200, 503}
        listed = [item["mappings"] for item in expect(200, site.host, "GET", "/containers")["items"]]
        assert listed == [mappings_of([n + 2000 * (status == 200)]) for n, status in enumerate(statuses)]

        quick = list(pool.map(lambda n: site.add_container(f"quick {n}", site.tenants[0], [n]), range(100)))
        assert list(pool.map(site.try_remap, quick, [[3000 + n] for n in range(100)])) == [200] * 100


with running(copies=COPIES):
    site = Site(admin_count=2)
    behind_a_tenant(site)
    behind_a_host(site)
