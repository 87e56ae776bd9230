// Each of these plays a scene in two worlds that differ in one private fact. An outsider then calls
// every route, and has to get the same replies in both, including refusals.
import server/scenarios
import server/two_worlds
import ./scene {
  Site, add_admin, add_container, add_host, add_tenant, grant, register, set_up_site, with_server,
}

with scenarios

test "another tenant or host can't tell a container's name or mappings" {
  set_time_limit(10m)
  two_worlds.run(with_server, worlds => {
    Site { operator, host, acme, globex, volume } = set_up_site()
    (gus, south) = (add_admin(operator, globex, "gus"), add_host(operator, "south"))
    expect scene.attach(operator, volume, [add_container(host, globex, 100)]).status() == 200

    // Only the first of these overlaps the container of Gus's tenant.
    secret = worlds.secretly_either(
      owner: host,
      outsiders: [gus, south],
      () => register(host, "payroll", acme, [(0, 105, 10)]),
      () => register(host, "ledger", acme, [(0, 500, 10), (10, 700, 10)]),
    )

    own = register(south, "payroll", acme, [(0, 105, 10)]).int_at("id")
    for id in [own, secret.int_at("id")] { _ = scene.remap(south, id, [(0, 105, 10)]) }
    _ = grant(gus, volume, acme)
    (ann, logs) = (add_admin(operator, acme, "ann"), scene.add_volume(host, "logs"))
    _ = scene.accept(gus, logs, grant(ann, logs, globex).int_at("id"))

    // Its leftover has its mappings too.
    scene.attach_and_detach(operator, logs, secret.int_at("id"))
    _ = scene.clear_leftover(south, logs, scene.leftovers(host, logs)[0])
  })
}

test "an admin or another host can't tell a volume's name" {
  set_time_limit(10m)
  two_worlds.run(with_server, worlds => {
    Site { operator, host, acme, globex, .. } = set_up_site()
    (ann, south) = (add_admin(operator, acme, "ann"), add_host(operator, "south"))
    container = add_container(host, acme, 100)
    volume = worlds
      .secretly_either(
        owner: host,
        outsiders: [ann, south],
        () => host.post("/volumes", scene.named("payroll")),
        () => host.post("/volumes", scene.named("ledger")),
      )
      .int_at("id")

    expect scene.attach(operator, volume, [container]).status() == 200
    _ = south.post("/volumes", scene.named("payroll"))
    _ = (grant(ann, volume, globex), grant(ann, volume, globex))

    initech = add_tenant(operator, "initech")
    _ = add_container(host, initech, 200)
    id = grant(add_admin(operator, initech, "ivy"), volume, acme).int_at("id")
    _ = scene.accept(ann, volume, id)
  })
}

test "a third tenant on a volume can't tell whom the others share it with" {
  set_time_limit(10m)
  two_worlds.run(with_server, worlds => {
    Site { operator, host, acme, globex, volume } = set_up_site()
    (initech, hooli) = (add_tenant(operator, "initech"), add_tenant(operator, "hooli"))
    (ann, ivy) = (add_admin(operator, acme, "ann"), add_admin(operator, initech, "ivy"))
    pair = [add_container(host, acme, 100), add_container(host, initech, 200)]
    expect scene.attach(operator, volume, pair).status() == 200
    id = worlds
      .secretly_either(
        owner: ann,
        outsiders: [ivy, add_host(operator, "south")],
        () => grant(ann, volume, globex),
        () => grant(ann, volume, hooli),
      )
      .int_at("id")

    _ = (scene.accept(ivy, volume, id), scene.revoke(ivy, volume, id))
    for other in [acme, globex, hooli] { _ = grant(ivy, volume, other) }
  })
}
