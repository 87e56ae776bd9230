import tasks
import server/scenarios { anonymous, wait }
import ./host_changes { HostChange }
import ./scene { Site, Stage, answer, issue_key, log_in_operator, named, snapshot, with_server }

with scenarios

test "each host signs in with its own key" {
  with_server(() => {
    operator = log_in_operator()
    (north, south) = (scene.add_host(operator, "north"), scene.add_host(operator, "south"))
    expect north.get("/host").text_at("name") == "north"
    expect south.get("/host").text_at("name") == "south"
    expect operator.get("/hosts").int_at("items.size") == 2
    expect answer(operator.post("/hosts", named("north"))) == "409 name_taken"

    expect north.post("/hosts", named("west")).status() == 401
    expect operator.get("/host").status() == 401 and anonymous().get("/host").status() == 401
  })
}

test "a key takes the operator's password, and a host that exists" {
  with_server(() => {
    operator = log_in_operator()
    north = scene.add_host(operator, "north")
    expect answer(operator.post("/hosts/1/key", `{"password":"a guess"}`)) == "403 bad_password"
    expect operator.post("/hosts/2/key", json.object().put("password", scene.password).finish())
        .status()
      == 404
    expect north.get("/host").status() == 200
  })
}

test "a key stops working when it's replaced or revoked" {
  with_server(() => {
    operator = log_in_operator()
    (first, other) = (scene.add_host(operator, "north"), scene.add_host(operator, "south"))
    second = issue_key(operator, 1)
    expect first.get("/host").status() == 401 and second.get("/host").status() == 200
    expect operator.delete("/hosts/1/key").status() == 204
    expect second.get("/host").status() == 401 and other.get("/host").status() == 200
  })
}

test "a key that has been revoked or replaced reads and changes nothing" {
  with_server(() => {
    stage = scene.set_up_stage()
    Stage { olga, north, .. } = stage
    targets = host_changes.prepare_targets(stage)
    repeater = north.with_header("idempotency-key", "once")
    expect repeater.post("/volumes", named("spare")).status() == 201
    before = snapshot(olga)

    if each(true, false) {
      expect olga.delete("/hosts/1/key").status() == 204
    } else {
      _ = issue_key(olga, 1)
    }

    for path in scene.lists + ["/host"] { expect north.get(path).status() == 401 }
    expect repeater.post("/volumes", named("spare")).status() == 401
    for request in targets.all_requests(north) { expect request.send().status() == 401 }
    expect snapshot(olga) == before

    // It was only the key that was wrong with those.
    renewed = issue_key(olga, 1)
    for change in HostChange.all {
      expect change.request(renewed, targets).send().status() == change.done_status
    }
  })
}

test "a request that's still arriving when its key is revoked changes nothing" {
  with_server(() => {
    Site { olga, north, .. } = scene.set_up_site()

    // If a body took several seconds, the library says that nothing was done, and to try again.
    (duration, refused_status) = each((1s, 401), (4s, 503))
    slow = north.with_slow_body(duration)
    expect slow.post("/volumes", named("in time")).status() == 201
    before = snapshot(olga)

    statuses = tasks.all(
      () => slow.post("/volumes", named("late")).status(),
      () => {
        wait(duration / 2)
        olga.delete("/hosts/1/key").status()
      },
    )

    expect statuses == (refused_status, 204) and snapshot(olga) == before
  })
}

test "of keys that are issued at once, only one works" {
  with_server(() => {
    operator = log_in_operator()
    _ = operator.post("/hosts", named("north"))
    clients = tasks.map_index(3, _ => issue_key(operator, 1))
    expect clients.count(client => client.get("/host").status() == 200) == 1
  })
}
