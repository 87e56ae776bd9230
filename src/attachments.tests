import server/scenarios
import ./scene { Site, add_container, answer, attached, listed, set_up_site, with_server }

with scenarios

test "two tenants share a volume only if their host ranges are apart" {
  with_server(() => {
    Site { olga, north, acme, globex, data } = set_up_site()
    first = add_container(north, acme, 100)
    (apart, overlapping) = (add_container(north, globex, 110), add_container(north, globex, 109))
    expect scene.attach(olga, data, [first, apart]).json_at("container_ids") == "[1,2]"

    refused = scene.attach(olga, data, [overlapping])
    expect answer(refused) == "409 needs_grant"
    expect refused.contains("containers 3 and 1 both map host ID 109")
    expect attached(north, data) == [first, apart]

    expect scene.detach(olga, data, first).status() == 204
    expect scene.detach(olga, data, first).status() == 404
    expect scene.clear_leftover(north, data, 1).status() == 204
    expect scene.attach(olga, data, [overlapping]).json_at("container_ids") == "[2,3]"
  })
}

test "a refused attach attaches nothing, and a repeated one changes nothing" {
  with_server(() => {
    Site { olga, north, acme, globex, data } = set_up_site()
    (first, second) = (add_container(north, acme, 100), add_container(north, globex, 105))
    expect answer(scene.attach(olga, data, [first, second])) == "409 needs_grant"
    expect answer(scene.attach(olga, data, [first, 99])) == "400 unknown_container"
    expect scene.attach(olga, data, []).status() == 400
    expect scene.attach(olga, data + 1, [first]).status() == 404
    expect scene.attach(north, data, [first]).status() == 401
    expect listed(olga, "/attachments", "container_id").is_empty()

    for _ in 0..2 {
      expect scene.attach(olga, data, [first, first]).status() == 200
    }

    expect attached(olga, data) == [first]
  })
}

test "a volume and its attachments stay on one host" {
  with_server(() => {
    Site { olga, north, acme, data, .. } = set_up_site()
    south = scene.add_host(olga, "south")
    (near, far) = (add_container(north, acme, 100), add_container(south, acme, 100))
    expect answer(scene.attach(olga, data, [far])) == "409 other_host"
    expect scene.attach(olga, data, [near]).status() == 200
    expect attached(south, data).is_empty()
    expect listed(north, "/attachments?container_id={near}", "volume_id") == [data]
    expect listed(olga, "/attachments?container_id={far}", "volume_id").is_empty()
    expect south.delete("/volumes/{data}").status() == 404
    expect south.delete("/containers/{near}").status() == 404
  })
}

test "a container or a volume can't be removed while it's attached" {
  with_server(() => {
    Site { olga, north, acme, data, .. } = set_up_site()
    container = add_container(north, acme, 100)
    paths = ["/containers/{container}", "/volumes/{data}?files_gone=true"]
    _ = scene.attach(olga, data, [container])
    for path in paths { expect answer(north.delete(path)) == "409 attached" }
    _ = scene.detach(olga, data, container)
    for path in paths { expect north.delete(path).status() == 204 }
  })
}

// Each of three hosts has three containers and three volumes, and only its middle ones are free. So
// whatever the middle host removes has its own rows and strangers' on both sides.
test "a host removes just the container or volume that it names, and only its own" {
  with_server(() => {
    operator = scene.log_in_operator()
    acme = scene.add_tenant(operator, "acme")
    hosts = List.filled_by(3, i => scene.add_host(operator, "host {i}"))
    for host in hosts {
      for i in 0..3 {
        (container, volume) = (add_container(host, acme, i), scene.add_volume(host, "{i}"))
        if i != 1 {
          expect scene.attach(operator, volume, [container]).status() == 200
        }
      }
    }

    for path in ["/containers", "/volumes"] {
      statuses = List.filled_by(11, id => hosts[1].delete("{path}/{id}").status())
      expect statuses == [404, 404, 404, 404, 409, 204, 409, 404, 404, 404, 404]
      expect listed(operator, path) == [1, 2, 3, 4, 6, 7, 8, 9]
    }
  })
}

test "an attach or a detach affects just the container and volume that it names" {
  with_server(() => {
    Site { olga, north, acme, data, .. } = set_up_site()
    volumes = [data, scene.add_volume(north, "logs"), scene.add_volume(north, "cache")]
    containers = List.filled_by(3, i => add_container(north, acme, i))
    expect scene.attach(olga, volumes[1], [containers[1]]).status() == 200
    expect volumes.map(id => attached(north, id)) == [[], [containers[1]], []]

    for id in volumes { expect scene.attach(olga, id, containers).status() == 200 }

    expect scene.detach(olga, volumes[1], containers[1]).status() == 204
    expect volumes.map(id => attached(north, id))
      == [containers, [containers[0], containers[2]], containers]
  })
}

test "a swap between two pages doesn't show a host two containers that may not share" {
  with_server(() => {
    Site { olga, north, acme, globex, data } = set_up_site()
    (leaving, coming) = (add_container(north, acme, 100), add_container(north, globex, 105))
    logs = scene.add_volume(north, "logs")
    for id in [data, logs] { expect scene.attach(olga, id, [leaving]).status() == 200 }

    first = north.get("/attachments?limit=1")
    expect first.int_at("items.0.container_id") == leaving
    expect scene.detach(olga, data, leaving).status() == 204
    expect scene.clear_leftover(north, data, 1).status() == 204
    expect scene.attach(olga, data, [coming]).status() == 200
    expect listed(north, "/attachments?after={first.text_at("next")}", "volume_id") == [logs]
  })
}
