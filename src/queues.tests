// A host or a tenant sends many changes at once, and others need the same volume or another.
import tasks
import server/db { Db }
import server/scenarios { Call, Reply, TestClient, set_peer, wait }
import server/test_db
import ./host_changes { HostChange }
import ./scene { Stage, agree, revoke, set_up_stage, with_server }

with scenarios

// A statement takes no time in a test, so a slow database stands in for a full volume.
const round_trip = 100ms

fn time_of(status: Int, request: fn() -> Reply) -> Duration {
  started = Clock.monotonic()
  expect request().status() == status
  Clock.monotonic() - started
}

// Sends `count` requests at once, taking each of `calls` in turn, and runs `other` two seconds
// later. Returns their statuses and its result.
fn behind<T: Owned>(count: Int, calls: [Call], other: concurrent fn() -> T) -> (List<Int>, T) {
  tasks.all(
    () => tasks.map_index(
      count,
      i => Call { ..calls[i % calls.size], timeout: 5m }.send().status(),
    ),
    () => {
      wait(2s)
      other()
    },
  )
}

fn remapping(host: TestClient, container_id: Int, host_start: Int) -> Call {
  body = "\{\"mappings\":{scene.mappings_json([(0, host_start, 10)])}}"
  host.new_request("PUT", "/containers/{container_id}/mappings", body)
}

test "a revocation doesn't wait for a queue of acceptances" {
  set_time_limit(10m)
  with_server(() => {
    Stage { ann, gus, globex, data, logs, .. } = set_up_stage()
    (busy, idle) = (agree(ann, data, globex, gus), agree(ann, logs, globex, gus))
    set_peer("sql", :slow(round_trip))
    alone = time_of(204, () => revoke(ann, logs, idle))
    _ = behind(48, [gus.new_request("POST", "/volumes/{data}/grants/{busy}/accept", "")], () => {
      expect time_of(204, () => revoke(ann, data, busy)) <= alone * 2
    })
  })
}

test "a revocation doesn't wait for a queue of new mappings, and those that time out save nothing" {
  set_time_limit(10m)
  with_server(() => {
    Stage { olga, ann, gus, north, acme, globex, data, .. } = set_up_stage()
    containers = List.filled_by(40, i => scene.add_container(north, acme, i))
    expect scene.attach(olga, data, containers).status() == 200
    id = agree(ann, data, globex, gus)
    moved = scene.mappings_json([(0, 900, 10)])
    calls = containers.map(container => remapping(north, container, 900))

    set_peer("sql", :slow(round_trip))
    alone = time_of(200, () => calls[0].send())
    (statuses, _) = behind(calls.size, calls, () => {
      expect time_of(204, () => revoke(ann, data, id)) <= alone * 2
    })

    set_peer("sql", :ok)
    expect Set.of(statuses) == Set.of([200, 503])
    for i, container in containers {
      expect scene.mappings_of(north, container)
        == if statuses[i] == 200 { moved } else { scene.mappings_json([(0, i, 10)]) }
    }
  })
}

test "a burst of quick changes all succeed" {
  set_time_limit(10m)
  with_server(() => {
    Stage { north, acme, .. } = set_up_stage()
    set_peer("sql", :slow(5ms))
    containers = tasks.map_index(100, i => scene.add_container(north, acme, i))
    statuses = tasks.map(containers, id => scene.remap(north, id, [(0, 900, 10)]).status())
    expect statuses.all(status => status == 200)
  })
}

// ## Whatever they send

type Queue =
  | every_host_change
  | new_mappings
  | recordings
  | acceptances
  | revocations
  | own_tenants_recordings

fn recording(admin: TestClient, volume_id: Int, other_tenant_id: Int) -> Call {
  admin.new_request(
    "POST",
    "/volumes/{volume_id}/grants",
    "\{\"other_tenant_id\":{other_tenant_id}}",
  )
}

// `grant_id` is Ann's grant on data.
fn Queue.prepare(self, stage: Stage, grant_id: Int) -> List<Call> {
  Stage { olga, ann, gus, north, acme, globex, data, web, .. } = stage
  match self {
    :every_host_change =>
      host_changes.prepare_targets(stage).all_requests(north) + [remapping(north, web, 900)]
    :new_mappings => {
      expect scene.attach(olga, data, [web]).status() == 200
      List.filled_by(48, i => remapping(north, web, i))
    }
    :recordings => [recording(gus, data, acme), recording(gus, stage.logs, acme)]
    :acceptances => List.filled_by(16, i => {
      admin = scene.add_admin(olga, globex, "admin{i}")
      admin.new_request("POST", "/volumes/{data}/grants/{grant_id}/accept", "")
    })
    :revocations => List.filled_by(24, i => {
      id = scene.grant(gus, data, scene.add_tenant(olga, "{i}")).int_at("id")
      gus.new_request("DELETE", "/volumes/{data}/grants/{id}", "")
    })
    :own_tenants_recordings => [recording(ann, data, globex)]
  }
}

// If this fails, add the new route to `HostChange` or to `Queue`.
test "the tests know of every route by which a host or an admin changes something" {
  with_server(() => {
    stage = set_up_stage()
    (client, known_count) = each((stage.north, HostChange.all.size), (stage.gus, 3))
    count = scenarios.served_routes().count(((method, pattern)) => {
      method is not "GET" | "HEAD"
        and pattern is not "/login" | "/logout" | "/password"
        and client.call(method, scenarios.fill_in_path(pattern, ["99"])[0], "").status() is not 401
          | 403
    })

    expect count == known_count
  })
}

test "a queue delays a revocation by one change, and doesn't hold up another host's volume" {
  set_time_limit(10m)
  queue = each(Queue.all)
  with_server(() => {
    stage = set_up_stage()
    Stage { olga, ann, gus, south, acme, globex, data, logs, .. } = stage
    (busy, idle) = (agree(ann, data, globex, gus), agree(ann, logs, globex, gus))
    containers = [0, 1].map(i => scene.add_container(south, acme, i))
    volume = scene.add_volume(south, "data")
    calls = queue.prepare(stage, busy)

    open_connections(olga)
    set_peer("sql", :slow(round_trip))
    revoking = time_of(204, () => revoke(ann, logs, idle))
    attaching = time_of(200, () => scene.attach(olga, volume, containers[..1]))
    slowest_change = time_of(200, () => remapping(south, containers[0], 900).send())
    _ = behind(48, calls, () => {
      times = tasks.all(
        () => time_of(204, () => revoke(ann, data, busy)),
        () => time_of(200, () => scene.attach(olga, volume, containers[1..])),
      )

      // Even with no queue, an attach's time varies by over four round trips.
      expect times.0 <= revoking + slowest_change and times.1 <= attaching + round_trip * 5
    })
  })
}

// Otherwise a request's time could include opening a connection to the database.
fn open_connections(operator: TestClient) {
  _ = tasks.map_index(16, i => scene.add_tenant(operator, "spare {i}"))
}

test "new mappings on many volumes don't delay another host's" {
  set_time_limit(10m)
  with_server(() => {
    Stage { olga, north, south, acme, web, .. } = set_up_stage()
    far = scene.add_container(south, acme, 0)
    with db.Pool = db.new_pool(), Db = test_db.of_scene() {
      _ = db.execute(
        "insert into volume (host_id, name) select id, n::text from host, generate_series(1, 500) n order by 1, n"
      )
      _ = db.execute("""
        insert into attachment (volume_id, container_id, host_id, tenant_id, id_map)
        select volume.id, container.id, host_id, tenant_id, id_map
        from volume join container using (host_id) where container.id in ({web}, {far})
        """)
    }

    open_connections(olga)
    set_peer("sql", :slow(10ms))
    alone = time_of(200, () => remapping(north, web, 800).send())
    calls = [remapping(north, web, 900), remapping(south, far, 900)]
    for time in tasks.map(calls, call => time_of(200, () => call.send())) {
      expect time <= alone + 100ms
    }
  })
}

test "a revocation outlasts one slow change from each of many tenants" {
  set_time_limit(10m)
  with_server(() => {
    Stage { olga, ann, gus, globex, data, .. } = set_up_stage()
    id = agree(ann, data, globex, gus)
    calls = List.filled_by(12, i => {
      tenant = scene.add_tenant(olga, "{i}")
      offered = scene.grant(gus, data, tenant).int_at("id")
      admin = scene.add_admin(olga, tenant, "admin{i}")
      admin.new_request("POST", "/volumes/{data}/grants/{offered}/accept", "")
    })

    open_connections(olga)
    set_peer("sql", :slow(1s))
    _ = behind(calls.size, calls, () => {
      expect time_of(204, () => revoke(ann.with_timeout(5m), data, id)) > 30s
    })
  })
}

test "a change that's still waiting when its key is revoked, or its admin removed, saves nothing" {
  set_time_limit(10m)
  with_server(() => {
    Stage { olga, gus, north, globex, data, web, .. } = set_up_stage()
    expect scene.attach(olga, data, [web]).status() == 200
    (calls, removal) = if each(true, false) {
      (List.filled_by(20, i => remapping(north, web, i)), "/hosts/1/key")
    } else {
      (
        List.filled_by(20, i => recording(gus, data, scene.add_tenant(olga, "{i}"))),
        "/tenants/{globex}/admins/{scene.id_of("gus")}",
      )
    }

    set_peer("sql", :slow(round_trip))
    (statuses, at_removal) = behind(calls.size, calls, () => {
      expect olga.delete(removal).status() == 204
      scene.snapshot(olga)
    })

    expect statuses.has(401) and statuses.all(status => status is 200 | 201 | 401)
    expect scene.snapshot(olga) == at_removal
  })
}

test "a repeat that's still waiting when its key is revoked gets 401" {
  set_time_limit(10m)
  with_server(() => {
    Stage { olga, north, web, .. } = set_up_stage()
    repeated = remapping(north.with_header("idempotency-key", "k1"), web, 900)
    expect repeated.send().status() == 200

    set_peer("sql", :slow(round_trip))
    (statuses, _) = behind(20, [repeated], () => expect olga.delete("/hosts/1/key").status() == 204)
    expect Set.of(statuses) == Set.of([200, 401])
  })
}
