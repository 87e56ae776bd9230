import server/scenarios { wait }
import ./scene {
  Site, add_admin, add_container, agree, attach, attached, clear_leftover, detach, leftovers,
  listed, register, revoke, set_up_site, with_server,
}

with scenarios

test "a detached container leaves a leftover, which outlasts it but not its volume" {
  with_server(() => {
    Site { operator, host, acme, volume, .. } = set_up_site()
    web = register(host, "web", acme, [(0, 100_000, 65_536)])
    id = web.int_at("id")
    expect attach(operator, volume, [id]).status() == 200 and leftovers(host, volume).is_empty()

    wait(1h)
    expect detach(operator, volume, id).status() == 204
    left = host.get("/leftovers")
    expect left.int_at("items.size") == 1 and left.int_at("items.0.volume_id") == volume
    expect left.int_at("items.0.tenant_id") == acme
    expect left.json_at("items.0.mappings") == web.json_at("mappings")
    expect left.text_at("items.0.left_at").starts_with("2027-03-01T10:00")

    expect detach(operator, volume, id).status() == 404
    expect host.delete("/containers/{id}").status() == 204
    expect host.get("/leftovers").body == left.body
    expect host.delete("/volumes/{volume}").status() == 204
    expect listed(operator, "/leftovers").is_empty()
  })
}

test "a leftover replaces only one with its volume, tenant and mappings, and has a new id" {
  with_server(() => {
    Site { operator, host, acme, globex, volume } = set_up_site()
    (ann, gus) = (add_admin(operator, acme, "ann"), add_admin(operator, globex, "gus"))
    web = register(host, "web", acme, [(0, 100, 10), (10, 200, 10)]).int_at("id")
    twin = register(host, "twin", acme, [(10, 200, 10), (0, 100, 10)]).int_at("id")
    swapped = register(host, "swapped", acme, [(10, 100, 10), (0, 200, 10)]).int_at("id")
    batch = register(host, "batch", globex, [(0, 100, 10), (10, 200, 10)]).int_at("id")
    logs = scene.add_volume(host, "logs")
    _ = agree(ann, volume, globex, gus)

    scene.attach_and_detach(operator, logs, web)
    for id in [web, swapped, batch] { scene.attach_and_detach(operator, volume, id) }
    expect attach(operator, volume, [web]).status() == 200 and leftovers(host, volume) == [2, 3, 4]
    expect detach(operator, volume, web).status() == 204 and leftovers(host, volume) == [3, 4, 5]
    scene.attach_and_detach(operator, volume, twin)
    expect leftovers(host, volume) == [3, 4, 6] and leftovers(host, logs) == [1]
  })
}

test "a revocation leaves one leftover for each tenant and mappings that it detaches" {
  with_server(() => {
    Site { operator, host, acme, globex, volume } = set_up_site()
    (ann, gus) = (add_admin(operator, acme, "ann"), add_admin(operator, globex, "gus"))
    (web, batch) = (add_container(host, acme, 100), add_container(host, globex, 105))
    twin = register(host, "twin", acme, [(0, 100, 10)]).int_at("id")
    far = add_container(host, globex, 500)
    scene.attach_and_detach(operator, volume, web)
    id = agree(ann, volume, globex, gus)
    expect attach(operator, volume, [web, batch, twin, far]).status() == 200

    expect revoke(ann, volume, id).status() == 204 and attached(host, volume) == [far]
    expect leftovers(host, volume) == [2, 3]
    expect listed(host, "/leftovers", "tenant_id").sorted() == [acme, globex]
  })
}

test "a host clears just the leftover that it names, even while containers are attached" {
  with_server(() => {
    Site { operator, host, acme, globex, volume } = set_up_site()
    (ann, gus) = (add_admin(operator, acme, "ann"), add_admin(operator, globex, "gus"))
    containers = List.filled_by(3, i => add_container(host, acme, i))
    grant_id = agree(ann, volume, globex, gus)
    for id in containers { scene.attach_and_detach(operator, volume, id) }
    expect attach(operator, volume, containers).status() == 200

    expect clear_leftover(host, volume, 2).status() == 204
      and clear_leftover(host, volume, 2).status() == 404
    expect leftovers(host, volume) == [1, 3]
    expect attached(host, volume) == containers and listed(host, "/grants") == [grant_id]
  })
}
