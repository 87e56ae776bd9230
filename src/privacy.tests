// Each of these plays a scene in two worlds that differ in one private fact. An outsider then calls
// every route, and has to get the same replies in both, including refusals.
import server/scenarios
import server/two_worlds
import ./scene {
  Site, add_admin, add_container, add_host, add_tenant, grant, register, set_up_site, with_server,
}

with scenarios

test "another tenant or host can't tell a container's name or mappings" {
  set_time_limit(10m)
  two_worlds.run(with_server, worlds => {
    Site { olga, north, acme, globex, data } = set_up_site()
    (gus, south) = (add_admin(olga, globex, "gus"), add_host(olga, "south"))
    expect scene.attach(olga, data, [add_container(north, globex, 100)]).status() == 200

    // Only the first of these overlaps the container of Gus's tenant.
    secret = worlds.secretly_either(
      owner: north,
      outsiders: [gus, south],
      () => register(north, "payroll", acme, [(0, 105, 10)]),
      () => register(north, "ledger", acme, [(0, 500, 10), (10, 700, 10)]),
    )

    own = register(south, "payroll", acme, [(0, 105, 10)]).int_at("id")
    for id in [own, secret.int_at("id")] { _ = scene.remap(south, id, [(0, 105, 10)]) }
    _ = grant(gus, data, acme)
    (ann, logs) = (add_admin(olga, acme, "ann"), scene.add_volume(north, "logs"))
    _ = scene.accept(gus, logs, grant(ann, logs, globex).int_at("id"))

    // Its leftover has its mappings too.
    scene.attach_and_detach(olga, logs, secret.int_at("id"))
    _ = scene.clear_leftover(south, logs, scene.leftovers(north, logs)[0])
  })
}

test "an admin or another host can't tell a volume's name" {
  set_time_limit(10m)
  two_worlds.run(with_server, worlds => {
    Site { olga, north, acme, globex, .. } = set_up_site()
    (ann, south) = (add_admin(olga, acme, "ann"), add_host(olga, "south"))
    container = add_container(north, acme, 100)
    volume = worlds
      .secretly_either(
        owner: north,
        outsiders: [ann, south],
        () => north.post("/volumes", scene.named("payroll")),
        () => north.post("/volumes", scene.named("ledger")),
      )
      .int_at("id")

    expect scene.attach(olga, volume, [container]).status() == 200
    _ = south.post("/volumes", scene.named("payroll"))
    _ = (grant(ann, volume, globex), grant(ann, volume, globex))

    initech = add_tenant(olga, "initech")
    _ = add_container(north, initech, 200)
    id = grant(add_admin(olga, initech, "ivy"), volume, acme).int_at("id")
    _ = scene.accept(ann, volume, id)
  })
}

test "a third tenant on a volume can't tell whom the others share it with" {
  set_time_limit(10m)
  two_worlds.run(with_server, worlds => {
    Site { olga, north, acme, globex, data } = set_up_site()
    (initech, hooli) = (add_tenant(olga, "initech"), add_tenant(olga, "hooli"))
    (ann, ivy) = (add_admin(olga, acme, "ann"), add_admin(olga, initech, "ivy"))
    pair = [add_container(north, acme, 100), add_container(north, initech, 200)]
    expect scene.attach(olga, data, pair).status() == 200
    id = worlds
      .secretly_either(
        owner: ann,
        outsiders: [ivy, add_host(olga, "south")],
        () => grant(ann, data, globex),
        () => grant(ann, data, hooli),
      )
      .int_at("id")

    _ = (scene.accept(ivy, data, id), scene.revoke(ivy, data, id))
    for other in [acme, globex, hooli] { _ = grant(ivy, data, other) }
  })
}
