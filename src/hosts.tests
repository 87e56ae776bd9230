import tasks
import server/scenarios { TestClient, anonymous, wait }
import ./scene { Site, answer, issue_key, log_in_operator, named, snapshot, with_server }

with scenarios

test "each host signs in with its own key" {
  with_server(() => {
    operator = log_in_operator()
    (north, south) = (scene.add_host(operator, "north"), scene.add_host(operator, "south"))
    expect north.get("/host").text_at("name") == "north"
    expect south.get("/host").text_at("name") == "south"
    expect operator.get("/hosts").int_at("items.size") == 2
    expect answer(operator.post("/hosts", named("north"))) == "409 name_taken"

    expect north.post("/hosts", named("west")).status() == 401
    expect operator.get("/host").status() == 401 and anonymous().get("/host").status() == 401
  })
}

test "a key takes the operator's password, and a host that exists" {
  with_server(() => {
    operator = log_in_operator()
    north = scene.add_host(operator, "north")
    expect answer(operator.post("/hosts/1/key", `{"password":"a guess"}`)) == "403 bad_password"
    expect operator.post("/hosts/2/key", json.object().put("password", scene.password).finish())
        .status()
      == 404
    expect north.get("/host").status() == 200
  })
}

test "a key stops working when it's replaced or revoked" {
  with_server(() => {
    operator = log_in_operator()
    (first, other) = (scene.add_host(operator, "north"), scene.add_host(operator, "south"))
    second = issue_key(operator, 1)
    expect first.get("/host").status() == 401 and second.get("/host").status() == 200
    expect operator.delete("/hosts/1/key").status() == 204
    expect second.get("/host").status() == 401 and other.get("/host").status() == 200
  })
}

test "a key that has been revoked or replaced reads and changes nothing" {
  with_server(() => {
    Site { olga, north, acme, data, .. } = scene.set_up_site()
    container = scene.add_container(north, acme, 100)
    repeater = north.with_header("idempotency-key", "once")
    expect repeater.post("/volumes", named("logs")).status() == 201
    before = snapshot(olga)

    if each(true, false) {
      expect olga.delete("/hosts/1/key").status() == 204
    } else {
      _ = issue_key(olga, 1)
    }

    for path in scene.lists + ["/host"] { expect north.get(path).status() == 401 }

    expect repeater.post("/volumes", named("logs")).status() == 401
    expect try_each_change(north, acme, container, data) == [401, 401, 401, 401]
    expect snapshot(olga) == before

    // It was only the key that was wrong with those.
    expect try_each_change(issue_key(olga, 1), acme, container, data) == [201, 201, 204, 204]
  })
}

fn try_each_change(host: TestClient, tenant_id: Int, container: Int, volume: Int) -> List<Int> {
  [
    scene.register(host, "new", tenant_id, [(0, 0, 1)]).status(),
    host.post("/volumes", named("new")).status(),
    host.delete("/containers/{container}").status(),
    host.delete("/volumes/{volume}").status(),
  ]
}

test "a request that's still arriving when its key is revoked changes nothing" {
  with_server(() => {
    Site { olga, north, .. } = scene.set_up_site()

    // If a body took several seconds, the library says that nothing was done, and to try again.
    (duration, refused_status) = each((1s, 401), (4s, 503))
    slow = north.with_slow_body(duration)
    expect slow.post("/volumes", named("in time")).status() == 201
    before = snapshot(olga)

    statuses = tasks.all(
      () => slow.post("/volumes", named("late")).status(),
      () => {
        wait(duration / 2)
        olga.delete("/hosts/1/key").status()
      },
    )

    expect statuses == (refused_status, 204) and snapshot(olga) == before
  })
}

test "of keys that are issued at once, only one works" {
  with_server(() => {
    operator = log_in_operator()
    _ = operator.post("/hosts", named("north"))
    clients = tasks.map_index(3, _ => issue_key(operator, 1))
    expect clients.count(client => client.get("/host").status() == 200) == 1
  })
}
