#!/usr/bin/env python3
"""Runs two copies of the built broker on one database, races them, and fills a volume and a page to their limits."""
import json
import os
import subprocess
import time
import urllib.error
import urllib.request
from concurrent.futures import ThreadPoolExecutor

PASSWORD = "a password for this script"
PORTS = [int(os.environ["PORT"]), int(os.environ["PORT"]) + 1]
OPERATORS = ["olga", "otto"]  # Each copy is started with one.
MAX_ATTACHMENTS, MAX_MAPPINGS = 256, 340


def send(token, method, path, body=None, copy=0):
    request = urllib.request.Request(
        f"http://127.0.0.1:{PORTS[copy]}{path}",
        method=method,
        data=None if body is None else json.dumps(body).encode(),
        headers={"content-type": "application/json"},
    )
    if token:
        request.add_header("authorization", f"Bearer {token}")
    try:
        with urllib.request.urlopen(request, timeout=60) as reply:
            return reply.status, json.loads(reply.read() or "null")
    except urllib.error.HTTPError as reply:
        return reply.code, json.loads(reply.read())


def expect(status, token, method, path, body=None):
    started = time.monotonic()
    got, reply = send(token, method, path, body)
    assert got == status, (method, path, got, reply)
    if time.monotonic() - started > 0.2:
        print(f"{method} {path} took {time.monotonic() - started:.1f} s")
    return reply


def wait_until_up(port):
    for _ in range(600):
        try:
            return urllib.request.urlopen(f"http://127.0.0.1:{port}/healthz", timeout=5).close()
        except OSError:
            time.sleep(0.1)
    raise SystemExit("the broker didn't start")


def log_in(name):
    return expect(200, None, "POST", "/login", {"name": name, "password": PASSWORD})["token"]


class Site:
    """One host, with a tenant for each attachment that a volume can have, and ten admins."""

    def __init__(self):
        self.operator = log_in("olga")
        self.move_to_new_host("north")
        self.tenants = [self.add(self.operator, "/tenants", name=f"t{n}") for n in range(MAX_ATTACHMENTS)]
        self.admins = []
        for tenant in self.tenants[:10]:
            self.add(self.operator, f"/tenants/{tenant}/admins", name=f"admin{tenant}", password=PASSWORD)
            self.admins.append(log_in(f"admin{tenant}"))

    def move_to_new_host(self, name):
        host_id = self.add(self.operator, "/hosts", name=name)
        path = f"/hosts/{host_id}/key"
        self.host = expect(201, self.operator, "POST", path, {"password": PASSWORD})["key"]

    def add(self, token, path, **fields):
        return expect(201, token, "POST", path, fields)["id"]

    def add_container(self, name, tenant, host_ids):
        mappings = [{"container_start": 2**32 - 1 - n, "host_start": start, "count": 1}
                    for n, start in enumerate(host_ids)]
        return self.add(self.host, "/containers", name=name, tenant_id=tenant, mappings=mappings)

    def attach(self, volume, containers, copy=0):
        body = {"container_ids": containers}
        return send(self.operator, "POST", f"/volumes/{volume}/attachments", body, copy)[0]

    def attached(self, volume):
        found, after = [], ""
        while after is not None:
            page = expect(200, self.host, "GET", f"/attachments?volume_id={volume}&after={after}")
            found += [item["container_id"] for item in page["items"]]
            after = page.get("next")
        return found


def race(site):
    rivals = [site.add_container(f"rival {tenant}", tenant, [7]) for tenant in site.tenants[:8]]
    with ThreadPoolExecutor(8) as pool:
        for round in range(20):
            volume = site.add(site.host, "/volumes", name=f"raced {round}")
            statuses = pool.map(lambda n: site.attach(volume, [rivals[n]], n % 2), range(8))
            assert sorted(statuses) == [200] + [409] * 7
            assert len(site.attached(volume)) == 1

            volume = site.add(site.host, "/volumes", name=f"revoked {round}")
            grant = site.add(site.admins[0], f"/volumes/{volume}/grants", other_tenant_id=site.tenants[1])
            expect(200, site.admins[1], "POST", f"/volumes/{volume}/grants/{grant}/accept")
            attach = pool.submit(site.attach, volume, rivals[:2], 1)
            expect(204, site.admins[1], "DELETE", f"/volumes/{volume}/grants/{grant}")
            assert attach.result() in (200, 409) and site.attached(volume) == []


def fill(site):
    # The containers' host IDs interleave, so comparing any two has to visit all of their mappings.
    # Only the first two overlap, at their last ID.
    containers = []
    for n, tenant in enumerate(site.tenants):
        host_ids = [2**31 + n + MAX_ATTACHMENTS * k for k in range(MAX_MAPPINGS)]
        if n < 2:
            host_ids[-1] = 2**32 - 1
        containers.append(site.add_container(f"large {n}", tenant, host_ids))
    assert len(expect(200, site.operator, "GET", "/containers")["items"]) == 100

    volume = site.add(site.host, "/volumes", name="full")
    grants = [site.add(admin, f"/volumes/{volume}/grants", other_tenant_id=other)
              for n, admin in enumerate(site.admins) for other in site.tenants[n + 1:n + 101]]
    assert len(grants) == 1000

    path = f"/volumes/{volume}/attachments"
    assert expect(409, site.operator, "POST", path, {"container_ids": containers})["code"] == "needs_grant"
    expect(200, site.admins[1], "POST", f"/volumes/{volume}/grants/{grants[0]}/accept")
    expect(200, site.operator, "POST", path, {"container_ids": containers})
    expect(200, site.admins[2], "POST", f"/volumes/{volume}/grants/{grants[1]}/accept")
    extra = site.add_container("extra", site.tenants[0], [0])
    assert expect(409, site.operator, "POST", path, {"container_ids": [extra]})["code"] == "too_many_attachments"
    expect(204, site.operator, "DELETE", f"{path}/{containers[-1]}")
    expect(204, site.admins[1], "DELETE", f"/volumes/{volume}/grants/{grants[0]}")
    assert site.attached(volume) == containers[2:-1]
    site.add(site.admins[0], f"/volumes/{volume}/grants", other_tenant_id=site.tenants[1])


def list_largest_page(site):
    site.move_to_new_host("south")
    containers = [site.add_container(f"small {n}", site.tenants[0], [n]) for n in range(MAX_ATTACHMENTS)]
    volumes = [site.add(site.host, "/volumes", name=f"listed {n}") for n in range(101)]
    for volume in volumes:
        assert site.attach(volume, containers) == 200

    first = expect(200, site.host, "GET", "/attachments")
    last = expect(200, site.host, "GET", f"/attachments?after={first['next']}")
    for page, listed in [(first, volumes[:100]), (last, volumes[100:])]:
        found = [(item["volume_id"], item["container_id"]) for item in page["items"]]
        assert found == [(volume, container) for volume in listed for container in containers]
    assert "next" not in last


def remove_each_other(site):
    tokens = [site.operator, log_in("otto")]
    ids = {item["name"]: item["id"] for item in expect(200, site.operator, "GET", "/operators")["items"]}
    paths = [f"/operators/{ids[name]}/remove" for name in reversed(OPERATORS)]
    with ThreadPoolExecutor(2) as pool:
        statuses = list(pool.map(lambda n: send(tokens[n], "POST", paths[n], {"password": PASSWORD}, n)[0], range(2)))
    assert sorted(statuses) == [204, 401], statuses
    winner = statuses.index(204)
    assert [item["name"] for item in expect(200, tokens[winner], "GET", "/operators")["items"]] == [OPERATORS[winner]]


brokers = []
try:
    for port, operator in zip(PORTS, OPERATORS):
        settings = {"PORT": str(port), "OPERATOR_NAME": operator, "OPERATOR_PASSWORD": PASSWORD}
        with open(f"{port}.log", "w") as log:
            brokers.append(subprocess.Popen([os.environ["PROGRAM"]], env=os.environ | settings, stderr=log))
        wait_until_up(port)
    site = Site()
    race(site)
    fill(site)
    list_largest_page(site)
    remove_each_other(site)
except BaseException:
    for port in PORTS[:len(brokers)]:
        with open(f"{port}.log") as log:
            print("".join(log.readlines()[-10:]))
    raise
finally:
    for broker in brokers:
        broker.terminate()
        broker.wait()
