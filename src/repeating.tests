// A host or an admin repeats a change under its idempotency key.
import server/scenarios { TestClient, kill, start, wait }
import ./host_changes { HostChange, Targets }
import ./scene { Site, Stage, answer, issue_key, named, remap, set_up_stage, with_server }

with scenarios

fn under(key: Str, client: TestClient) -> TestClient { client.with_header("idempotency-key", key) }

test "a change that's repeated with the host's new key doesn't undo a later one" {
  with_server(() => {
    Stage { olga, north, data, web, .. } = set_up_stage()
    expect scene.attach(olga, data, [web]).status() == 200
    first = remap(under("k1", north), web, [(0, 400_000, 65_536)])
    expect remap(under("k2", north), web, [(0, 500_000, 65_536)]).status() == 200
    before = scene.snapshot(olga)

    renewed = issue_key(olga, 1)
    repeat = remap(under("k1", renewed), web, [(0, 400_000, 65_536)])
    expect repeat.status() == 200 and repeat.body == first.body
    expect scene.mappings_of(olga, web) == scene.mappings_json([(0, 500_000, 65_536)])
    expect scene.listed(olga, "/leftovers", "mappings.0.host_start") == [100_000, 400_000]

    expect remap(under("k1", north), web, [(0, 400_000, 65_536)]).status() == 401
    expect answer(remap(under("k2", renewed), web, [(0, 600_000, 65_536)])) == "409 key_reused"
    expect scene.snapshot(olga) == before
  })
}

test "a host's repeats outlast its key's revocation, and aren't another host's" {
  with_server(() => {
    Stage { olga, north, south, logs, .. } = set_up_stage()
    spare = scene.add_volume(under("k3", north), "spare")
    expect under("k4", north).delete("/volumes/{logs}").status() == 204
    expect olga.delete("/hosts/1/key").status() == 204

    renewed = issue_key(olga, 1)
    repeat = under("k3", renewed).post("/volumes", named("spare"))
    expect repeat.status() == 201 and repeat.int_at("id") == spare
    expect under("k4", renewed).delete("/volumes/{logs}").status() == 204

    other = under("k3", south).post("/volumes", named("spare"))
    expect other.status() == 201 and other.int_at("id") != spare and other.int_at("host_id") == 2
  })
}

test "a repeat doesn't bring back a volume or a container that has since been removed" {
  with_server(() => {
    Site { north, acme, data, .. } = scene.set_up_site()
    spare = scene.add_volume(under("k1", north), "spare")
    expect north.delete("/volumes/{spare}").status() == 204
    expect answer(under("k1", north).post("/volumes", named("spare"))) == "409 already_done"
    expect scene.listed(north, "/volumes") == [data]

    db = scene.register(under("k2", north), "db", acme, [(0, 0, 1)]).int_at("id")
    expect north.delete("/containers/{db}").status() == 204
    expect answer(scene.register(under("k2", north), "db", acme, [(0, 0, 1)])) == "409 already_done"
    expect scene.listed(north, "/containers").is_empty()
  })
}

test "a refused removal doesn't use up its key, and one with another query isn't a repeat" {
  with_server(() => {
    Stage { olga, north, data, web, .. } = set_up_stage()
    scene.attach_and_detach(olga, data, web)
    answers = ["", "?files_gone=true", "?files_gone=true", ""].map(query => {
      answer(under("k1", north).delete("/volumes/{data}{query}"))
    })

    expect answers == ["409 files_remain", "204", "204", "409 key_reused"]
  })
}

test "an admin's repeat records no second grant, and doesn't revoke a later one" {
  with_server(() => {
    Stage { ann, globex, data, .. } = set_up_stage()
    first = scene.grant(under("k1", ann), data, globex)
    repeat = scene.grant(under("k1", ann), data, globex)
    id = first.int_at("id")
    expect (first.status(), repeat.status(), repeat.int_at("id")) == (201, 201, id)

    expect scene.revoke(under("k2", ann), data, id).status() == 204
    later = scene.grant(ann, data, globex).int_at("id")
    expect scene.revoke(under("k2", ann), data, id).status() == 204
    expect scene.revoke(ann, data, id).status() == 404
    expect scene.listed(ann, "/grants") == [later]
  })
}

// ## Every change, whatever comes between

type Event = new_key | revocation_and_new_key | restart | hours_pass
type Events = List<Event> where it.size <= 4

test "each of a host's changes is done once within a day" (events: Events) {
  set_time_limit(10m)
  with_server(() => {
    stage = set_up_stage()
    targets = host_changes.prepare_targets(stage)
    first = send_each(stage.north, targets)
    expect first.all(((status, _)) => status < 300)
    expect remap(stage.north, stage.web, [(0, 500_000, 10)]).status() == 200
    before = scene.snapshot(stage.olga)

    var north = copy stage.north
    for event in events {
      match event {
        :new_key => north = issue_key(stage.olga, 1)
        :revocation_and_new_key => {
          expect stage.olga.delete("/hosts/1/key").status() == 204
          expect send_each(north, targets).all(((status, _)) => status == 401)
          north = issue_key(stage.olga, 1)
        }
        :restart => {
          kill()
          start([])
        }
        :hours_pass => scenarios.move_clock(5h)
      }

      expect send_each(north, targets) == first and scene.snapshot(stage.olga) == before
    }
  })
}

// Sends each under a key of its own, and returns the replies' statuses and bodies.
fn send_each(host: TestClient, targets: Targets) -> List<(Int, Text)> {
  HostChange.all.map(change => {
    reply = change.request(under(change.name, host), targets).send()
    (reply.status(), reply.body)
  })
}

test "a request with another method, path or body isn't a repeat" {
  with_server(() => {
    stage = set_up_stage()
    targets = host_changes.prepare_targets(stage)
    north = under("once", stage.north)
    expect north.post("/volumes", named("spare")).status() == 201
    for request in targets.all_requests(north) { expect answer(request.send()) == "409 key_reused" }
  })
}
