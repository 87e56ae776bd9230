// A host or a tenant sends many changes at once, and others need the same volume or another.
import tasks
import server/scenarios { Call, Reply, set_peer, wait }
import ./scene { Stage, agree, revoke, set_up_stage, with_server }

with scenarios

// A statement takes no time in a test, so a slow database stands in for a full volume.
const round_trip = 100ms

fn time_of(status: Int, request: fn() -> Reply) -> Duration {
  started = Clock.monotonic()
  expect request().status() == status
  Clock.monotonic() - started
}

// Sends `count` requests at once, taking each of `calls` in turn, and runs `other` two seconds
// later. Returns their statuses.
fn behind(count: Int, calls: [Call], other: concurrent fn()) -> List<Int> {
  (statuses, _) = tasks.all(
    () => tasks.map_index(count, i => calls[i % calls.size].send().status()),
    () => {
      wait(2s)
      other()
    },
  )

  statuses
}

test "a revocation doesn't wait for a queue of acceptances" {
  set_time_limit(10m)
  with_server(() => {
    Stage { ann, gus, globex, data, logs, .. } = set_up_stage()
    (busy, idle) = (agree(ann, data, globex, gus), agree(ann, logs, globex, gus))
    set_peer("sql", :slow(round_trip))
    alone = time_of(204, () => revoke(ann, logs, idle))
    _ = behind(
      48,
      [gus.with_timeout(1m).new_request("POST", "/volumes/{data}/grants/{busy}/accept", "")],
      () => {
        expect time_of(204, () => revoke(ann, data, busy)) <= alone * 2
      },
    )
  })
}

test "a revocation doesn't wait for a queue of new mappings, and those that time out save nothing" {
  set_time_limit(10m)
  with_server(() => {
    Stage { olga, ann, gus, north, acme, globex, data, .. } = set_up_stage()
    containers = List.filled_by(40, i => scene.add_container(north, acme, i))
    expect scene.attach(olga, data, containers).status() == 200
    id = agree(ann, data, globex, gus)
    moved = scene.mappings_json([(0, 900, 10)])
    calls = containers.map(
      each => north.with_timeout(1m)
        .new_request("PUT", "/containers/{each}/mappings", "\{\"mappings\":{moved}}")
    )

    set_peer("sql", :slow(round_trip))
    alone = time_of(200, () => calls[0].send())
    statuses = behind(calls.size, calls, () => {
      expect time_of(204, () => revoke(ann, data, id)) <= alone * 2
    })

    set_peer("sql", :ok)
    expect Set.of(statuses) == Set.of([200, 503])
    for i, container in containers {
      expect scene.mappings_of(north, container)
        == if statuses[i] == 200 { moved } else { scene.mappings_json([(0, i, 10)]) }
    }
  })
}

test "a burst of quick changes all succeed" {
  set_time_limit(10m)
  with_server(() => {
    Stage { north, acme, .. } = set_up_stage()
    set_peer("sql", :slow(5ms))
    containers = tasks.map_index(100, i => scene.add_container(north, acme, i))
    statuses = tasks.map(containers, id => scene.remap(north, id, [(0, 900, 10)]).status())
    expect statuses.all(status => status == 200)
  })
}
