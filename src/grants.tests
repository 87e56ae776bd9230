import server/scenarios { wait }
import ./scene {
  Site, Stage, add_admin, add_container, add_tenant, agree, answer, attach, attached, grant, listed,
  set_up_site, set_up_stage, with_server,
}

with scenarios

test "a grant covers exactly its volume and its pair of tenants" {
  with_server(() => {
    Stage { olga, ann, gus, north, acme, globex, data, logs, web, batch, .. } = set_up_stage()
    (pair, initech) = ([web, batch], add_tenant(olga, "initech"))
    _ = agree(ann, logs, globex, gus)
    _ = agree(ann, data, initech, add_admin(olga, initech, "ivy"))
    expect answer(attach(olga, data, pair)) == "409 needs_grant"

    recorded = grant(ann, data, globex)
    expect recorded.int_at("tenant_id") == acme and recorded.int_at("other_tenant_id") == globex
    expect scene.accept(gus, data, recorded.int_at("id")).status() == 200
    expect attach(olga, data, pair).status() == 200
    expect answer(attach(olga, data, [add_container(north, initech, 165_000)])) == "409 needs_grant"
  })
}

test "either tenant revokes a grant, which detaches what relied on it" {
  with_server(() => {
    Stage { olga, ann, gus, north, globex, data, logs, web, batch, .. } = set_up_stage()
    (pair, apart) = ([web, batch], add_container(north, globex, 500))
    _ = agree(ann, logs, globex, gus)
    _ = attach(olga, logs, pair)

    for admin in [ann, gus] {
      id = agree(ann, data, globex, gus)
      expect attach(olga, data, pair + [apart]).status() == 200
      expect scene.revoke(admin, logs, id).status() == 404
      expect scene.revoke(admin, data, id).status() == 204
      expect attached(north, data) == [apart] and attached(north, logs) == pair
      expect answer(attach(olga, data, pair)) == "409 needs_grant"
      expect scene.revoke(admin, data, id).status() == 404
    }
  })
}

test "only its tenants' admins record or revoke a grant" {
  with_server(() => {
    Site { olga, north, acme, globex, data } = set_up_site()
    (ann, gus) = (add_admin(olga, acme, "ann"), add_admin(olga, globex, "gus"))
    ivy = add_admin(olga, add_tenant(olga, "initech"), "ivy")
    _ = add_container(north, acme, 100)
    id = grant(ann, data, globex).int_at("id")

    // Ivy's tenant has no container on this host.
    for (client, status) in [(olga, 403), (north, 401), (ivy, 404)] {
      expect grant(client, data, acme).status() == status
      expect scene.revoke(client, data, id).status() == status
    }

    for client in [olga, north, ann, gus] { expect listed(client, "/grants") == [id] }
    for client in [ivy, scene.add_host(olga, "south")] { expect listed(client, "/grants") == [] }

    // Nor has Gus's, but that doesn't stop him from revoking.
    expect scene.revoke(gus, data, id).status() == 204
  })
}

test "an admin records a grant only on a host that has one of their tenant's containers" {
  with_server(() => {
    operator = scene.log_in_operator()
    tenants = List.filled_by(3, i => add_tenant(operator, "tenant {i}"))
    admins = List.filled_by(3, i => add_admin(operator, tenants[i], "admin{i}"))
    partner = add_tenant(operator, "partner")

    // Each host runs one tenant. A stranger's host comes before, between and after a tenant's own.
    runs = [0, 1, 2, 1, 0]
    hosts = List.filled_by(runs.size, at => scene.add_host(operator, "host {at}"))
    containers = List.filled_by(runs.size, at => add_container(hosts[at], tenants[runs[at]], 100))
    volumes = hosts.map(host => scene.add_volume(host, "data"))
    for at, volume in volumes {
      for i, admin in admins {
        expect grant(admin, volume, partner).status() == if i == runs[at] { 201 } else { 404 }
      }

      expect listed(hosts[at], "/grants", "tenant_id") == [tenants[runs[at]]]
    }

    // The right ends with the tenant's last container on that host.
    expect hosts[1].delete("/containers/{containers[1]}").status() == 204
    expect grant(admins[1], scene.add_volume(hosts[1], "logs"), partner).status() == 404
    expect grant(admins[1], scene.add_volume(hosts[3], "logs"), partner).status() == 201
  })
}

test "a grant needs another tenant, and is recorded once" {
  with_server(() => {
    Site { olga, north, acme, globex, data } = set_up_site()
    ann = add_admin(olga, acme, "ann")
    _ = add_container(north, acme, 100)
    expect answer(grant(ann, data, acme)) == "400 same_tenant"
    for id in [0, 99] { expect answer(grant(ann, data, id)) == "400 unknown_tenant" }

    expect grant(ann, data + 1, globex).status() == 404
    expect grant(ann, data, globex).status() == 201
    expect answer(grant(ann, data, globex)) == "409 already_granted"
  })
}

test "a grant outlasts its admin, but not its volume" {
  with_server(() => {
    Site { olga, north, acme, globex, data } = set_up_site()
    pair = [add_container(north, acme, 100), add_container(north, globex, 105)]
    admin_id = grant(add_admin(olga, acme, "ann"), data, globex).text_at("recorded_by")
    expect olga.delete("/tenants/{acme}/admins/{admin_id}").status() == 204
    expect listed(olga, "/grants?volume_id={data}").size == 1

    expect north.delete("/volumes/{data}").status() == 204
    expect listed(olga, "/grants").is_empty()
    expect answer(attach(olga, scene.add_volume(north, "data"), pair)) == "409 needs_grant"
  })
}

test "a removed admin's waiting grant can still be accepted" {
  with_server(() => {
    Stage { olga, ann, gus, acme, globex, data, web, batch, .. } = set_up_stage()
    id = grant(ann, data, globex).int_at("id")
    expect olga.delete("/tenants/{acme}/admins/{scene.id_of("ann")}").status() == 204
    expect scene.accept(gus, data, id).status() == 200
    expect attach(olga, data, [web, batch]).status() == 200
  })
}

test "only an admin of the other tenant accepts a grant" {
  with_server(() => {
    Stage { olga, ann, gus, north, acme, globex, data, logs, .. } = set_up_stage()
    amy = add_admin(olga, acme, "amy")
    ivy = add_admin(olga, add_tenant(olga, "initech"), "ivy")
    recorded = grant(ann, data, globex)
    id = recorded.int_at("id")
    expect recorded.json_at("accepted") == "false" and not recorded.contains("accepted_")

    for is_accepted in [false, true] {
      if is_accepted { expect scene.accept(gus, data, id).status() == 200 }
      for admin in [ann, amy] {
        expect answer(scene.accept(admin, data, id)) == "409 own_grant"
      }

      for (client, status) in [(ivy, 404), (olga, 403), (north, 401)] {
        expect scene.accept(client, data, id).status() == status
      }

      expect scene.accept(gus, logs, id).status() == 404
        and scene.accept(gus, data, id + 1).status() == 404
      expect answer(grant(gus, data, acme)) == "409 already_granted"
      expect ann.get("/grants").json_at("items.0.accepted") == "{is_accepted}"
    }
  })
}

test "a grant is accepted once, which attaches nothing and outlasts its admin" {
  with_server(() => {
    Stage { olga, ann, gus, north, globex, data, logs, web, batch, .. } = set_up_stage()
    gus_id = olga.get("/tenants/{globex}/admins").text_at("items.0.id")
    gil = add_admin(olga, globex, "gil")
    pair = [web, batch]
    id = grant(ann, data, globex).int_at("id")

    wait(1h)
    accepted = scene.accept(gus, data, id)
    expect accepted.status() == 200 and accepted.json_at("accepted") == "true"
    expect accepted.text_at("accepted_by") == gus_id
    expect accepted.text_at("accepted_at").starts_with("2027-03-01T10:00")
    expect attached(north, data).is_empty()

    wait(1h)
    for admin in [gus, gil] {
      again = scene.accept(admin, data, id)
      expect again.status() == 200 and again.body == accepted.body
    }

    expect olga.delete("/tenants/{globex}/admins/{gus_id}").status() == 204
    expect ann.get("/grants").json_at("items.0") == accepted.body
    expect attach(olga, data, pair).status() == 200
    expect answer(attach(olga, logs, pair)) == "409 needs_grant"
  })
}

test "an admin accepts a grant on a host that has none of their tenant's containers" {
  with_server(() => {
    Site { olga, north, acme, globex, data } = set_up_site()
    (ann, gus) = (add_admin(olga, acme, "ann"), add_admin(olga, globex, "gus"))
    _ = add_container(north, acme, 100)
    expect scene.accept(gus, data, grant(ann, data, globex).int_at("id")).status() == 200
  })
}

test "a grant allows nothing until it's accepted, and revoking it then detaches nothing" {
  with_server(() => {
    Stage { olga, ann, gus, north, acme, data, web, batch, .. } = set_up_stage()
    expect attach(olga, data, [web]).status() == 200

    for admin in [ann, gus] {
      id = grant(gus, data, acme).int_at("id")
      waiting = attach(olga, data, [batch])
      expect answer(waiting) == "409 needs_grant" and waiting.contains("waiting to be accepted")

      expect scene.revoke(admin, data, id).status() == 204 and attached(north, data) == [web]
      expect attach(olga, data, [batch]).contains("have no grant")
    }
  })
}

test "a grant that's recorded again has to be accepted again" {
  with_server(() => {
    Stage { olga, ann, gus, north, acme, data, web, batch, .. } = set_up_stage()
    pair = [web, batch]
    revoked = agree(gus, data, acme, ann)
    expect attach(olga, data, pair).status() == 200
    expect scene.revoke(ann, data, revoked).status() == 204 and attached(north, data).is_empty()

    again = grant(gus, data, acme)
    expect again.int_at("id") != revoked and again.json_at("accepted") == "false"
    expect scene.accept(ann, data, revoked).status() == 404
    expect answer(attach(olga, data, pair)) == "409 needs_grant"
  })
}
