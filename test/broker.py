"""Helpers for the scripts that run the built broker.

A helper asserts its reply's status, and takes that first if there's a choice. One whose name starts
with `try_` is for races, and returns the status instead.
"""
import itertools
import json
import os
import subprocess
import time
import urllib.error
import urllib.request
from contextlib import contextmanager

PASSWORD = "a password for this script"
PORTS = [int(os.environ["PORT"]) + n for n in range(3)]
OPERATORS = ["olga", "otto", "opal"]  # Each copy is started with one.
MAX_ATTACHMENTS, MAX_MAPPINGS, LAST_ID = 256, 340, 2**32 - 1


def send(token, method, path, body=None, copy=0):
    request = urllib.request.Request(
        f"http://127.0.0.1:{PORTS[copy]}{path}",
        method=method,
        data=None if body is None else json.dumps(body).encode(),
        headers={"content-type": "application/json"},
    )
    if token:
        request.add_header("authorization", f"Bearer {token}")
    try:
        with urllib.request.urlopen(request, timeout=60) as reply:
            return reply.status, json.loads(reply.read() or "null")
    except urllib.error.HTTPError as reply:
        return reply.code, json.loads(reply.read())


def expect(status, token, method, path, body=None):
    started = time.monotonic()
    got, reply = send(token, method, path, body)
    assert got == status, (method, path, got, reply)
    if time.monotonic() - started > 0.2:
        print(f"{method} {path} took {time.monotonic() - started:.1f} s")
    return reply


def every_item(token, path):
    """Reads all of a list's pages. The path has to have a query already."""
    items, after = [], ""
    while after is not None:
        page = expect(200, token, "GET", f"{path}&after={after}")
        items += page["items"]
        after = page.get("next")
    return items


def wait_until_up(port):
    for _ in range(600):
        try:
            return urllib.request.urlopen(f"http://127.0.0.1:{port}/healthz", timeout=5).close()
        except OSError:
            time.sleep(0.1)
    raise SystemExit("the broker didn't start")


def log_in(name):
    return expect(200, None, "POST", "/login", {"name": name, "password": PASSWORD})["token"]


def mappings_of(host_ids):
    return [{"container_start": LAST_ID - n, "host_start": start, "count": 1} for n, start in enumerate(host_ids)]


def interleaved_ids(n, overlapping):
    """The host IDs of the nth of up to 1024 of the largest containers.

    Comparing any two has to visit all of their mappings. Those that are overlapping share their last
    ID, so comparing two tenants' then has to find their grant too.
    """
    host_ids = [2**31 + n + 1024 * k for k in range(MAX_MAPPINGS)]
    return host_ids[:-1] + [LAST_ID] if overlapping else host_ids


class Site:
    """One host, with a tenant for each attachment that a volume can have, and admins for the first few."""

    def __init__(self, admin_count):
        self.operator = log_in("olga")
        self.registered_ids = {}  # The host IDs that each container started with.
        self.move_to_new_host("north")
        self.tenants = [self.add(self.operator, "/tenants", name=f"t{n}") for n in range(MAX_ATTACHMENTS)]
        self.admins = []
        for tenant in self.tenants[:admin_count]:
            self.add(self.operator, f"/tenants/{tenant}/admins", name=f"admin{tenant}", password=PASSWORD)
            self.admins.append(log_in(f"admin{tenant}"))

    def move_to_new_host(self, name):
        host_id = self.add(self.operator, "/hosts", name=name)
        path = f"/hosts/{host_id}/key"
        self.host = expect(201, self.operator, "POST", path, {"password": PASSWORD})["key"]

    def add(self, token, path, **fields):
        return expect(201, token, "POST", path, fields)["id"]

    def add_container(self, name, tenant, host_ids):
        container = self.add(self.host, "/containers", name=name, tenant_id=tenant, mappings=mappings_of(host_ids))
        self.registered_ids[container] = list(host_ids)
        return container

    def remap(self, status, container, host_ids):
        return expect(status, self.host, "PUT", f"/containers/{container}/mappings", {"mappings": mappings_of(host_ids)})

    def try_remap(self, container, host_ids, copy=0):
        return send(self.host, "PUT", f"/containers/{container}/mappings", {"mappings": mappings_of(host_ids)}, copy)[0]

    def add_largest_containers(self, batch, tenants, overlapping=True):
        """Adds as many as a volume can have, which go to the tenants in turn. There can be four batches."""
        first = batch * MAX_ATTACHMENTS
        return [self.add_container(f"{batch}.{n}", tenants[n % len(tenants)], interleaved_ids(first + n, overlapping))
                for n in range(MAX_ATTACHMENTS)]

    def add_volumes(self, count, containers):
        """Adds volumes that each have all of the containers attached."""
        volumes = [Volume(self) for _ in range(count)]
        for volume in volumes:
            volume.attach(200, containers)
        return volumes


class Volume:
    """A new volume on the site's host. Its methods name a tenant by its position in the site's list."""

    numbers = itertools.count()

    def __init__(self, site):
        self.site, self.host, self.grants = site, site.host, {}
        self.id = site.add(self.host, "/volumes", name=f"volume {next(Volume.numbers)}")
        self.path = f"/volumes/{self.id}"

    def record(self, a, b):
        self.grants[a, b] = self.site.add(self.site.admins[a], f"{self.path}/grants", other_tenant_id=self.site.tenants[b])

    def accept(self, a, b):
        expect(200, self.site.admins[b], "POST", f"{self.path}/grants/{self.grants[a, b]}/accept")

    def agree(self, a, b):
        self.record(a, b)
        self.accept(a, b)

    def revoke(self, a, b):
        """Has a's admin revoke the pair's grant, whichever of them recorded it."""
        grant = self.grants.pop((a, b) if (a, b) in self.grants else (b, a))
        expect(204, self.site.admins[a], "DELETE", f"{self.path}/grants/{grant}")

    def attach(self, status, containers):
        return expect(status, self.site.operator, "POST", f"{self.path}/attachments", {"container_ids": containers})

    def try_attach(self, containers, copy):
        return send(self.site.operator, "POST", f"{self.path}/attachments", {"container_ids": containers}, copy)[0]

    def detach(self, container):
        expect(204, self.site.operator, "DELETE", f"{self.path}/attachments/{container}")

    def clear(self, leftover):
        expect(204, self.host, "DELETE", f"{self.path}/leftovers/{leftover}")

    def attached(self):
        return [item["container_id"] for item in every_item(self.host, f"/attachments?volume_id={self.id}")]

    def leftovers(self):
        return [item["id"] for item in every_item(self.host, f"/leftovers?volume_id={self.id}")]


@contextmanager
def running(copies):
    brokers = []
    try:
        for port, operator in zip(PORTS[:copies], OPERATORS):
            settings = {"PORT": str(port), "OPERATOR_NAME": operator, "OPERATOR_PASSWORD": PASSWORD}
            with open(f"{port}.log", "w") as log:
                brokers.append(subprocess.Popen([os.environ["PROGRAM"]], env=os.environ | settings, stderr=log))
            wait_until_up(port)
        yield
    except BaseException:
        for port in PORTS[:len(brokers)]:
            with open(f"{port}.log") as log:
                print("".join(log.readlines()[-10:]))
        raise
    finally:
        for broker in brokers:
            broker.terminate()
            broker.wait()
