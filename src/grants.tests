import server/scenarios { wait }
import ./scene {
  Site, add_admin, add_container, add_tenant, agree, attach, attached, grant, listed, refusal,
  set_up_site, with_server,
}

with scenarios

test "a grant covers exactly its volume and its pair of tenants" {
  with_server(() => {
    Site { operator, host, acme, globex, volume } = set_up_site()
    (ann, initech) = (add_admin(operator, acme, "ann"), add_tenant(operator, "initech"))
    pair = [add_container(host, acme, 100), add_container(host, globex, 105)]
    (gus, ivy) = (add_admin(operator, globex, "gus"), add_admin(operator, initech, "ivy"))
    _ = agree(ann, scene.add_volume(host, "logs"), globex, gus)
    _ = agree(ann, volume, initech, ivy)
    expect refusal(attach(operator, volume, pair)) == "409 needs_grant"

    recorded = grant(ann, volume, globex)
    expect recorded.int_at("tenant_id") == acme and recorded.int_at("other_tenant_id") == globex
    expect scene.accept(gus, volume, recorded.int_at("id")).status() == 200
    expect attach(operator, volume, pair).status() == 200
    expect refusal(attach(operator, volume, [add_container(host, initech, 105)]))
      == "409 needs_grant"
  })
}

test "either tenant revokes a grant, which detaches what relied on it" {
  with_server(() => {
    Site { operator, host, acme, globex, volume } = set_up_site()
    admins = [add_admin(operator, acme, "ann"), add_admin(operator, globex, "gus")]
    pair = [add_container(host, acme, 100), add_container(host, globex, 105)]
    (apart, logs) = (add_container(host, globex, 500), scene.add_volume(host, "logs"))
    _ = agree(admins[0], logs, globex, admins[1])
    _ = attach(operator, logs, pair)

    for admin in admins {
      id = agree(admins[0], volume, globex, admins[1])
      expect attach(operator, volume, pair + [apart]).status() == 200
      expect scene.revoke(admin, logs, id).status() == 404
      expect scene.revoke(admin, volume, id).status() == 204
      expect attached(host, volume) == [apart] and attached(host, logs) == pair
      expect refusal(attach(operator, volume, pair)) == "409 needs_grant"
      expect scene.revoke(admin, volume, id).status() == 404
    }
  })
}

test "only its tenants' admins record or revoke a grant" {
  with_server(() => {
    Site { operator, host, acme, globex, volume } = set_up_site()
    (ann, gus) = (add_admin(operator, acme, "ann"), add_admin(operator, globex, "gus"))
    ivy = add_admin(operator, add_tenant(operator, "initech"), "ivy")
    _ = add_container(host, acme, 100)
    id = grant(ann, volume, globex).int_at("id")

    // Ivy's tenant has no container on this host.
    for (client, status) in [(operator, 403), (host, 401), (ivy, 404)] {
      expect grant(client, volume, acme).status() == status
      expect scene.revoke(client, volume, id).status() == status
    }

    for client in [operator, host, ann, gus] { expect listed(client, "/grants") == [id] }
    for client in [ivy, scene.add_host(operator, "south")] {
      expect listed(client, "/grants") == []
    }

    // Nor has Gus's, but that doesn't stop him from revoking.
    expect scene.revoke(gus, volume, id).status() == 204
  })
}

test "an admin records a grant only on a host that has one of their tenant's containers" {
  with_server(() => {
    operator = scene.log_in_operator()
    tenants = List.filled_by(3, i => add_tenant(operator, "tenant {i}"))
    admins = List.filled_by(3, i => add_admin(operator, tenants[i], "admin{i}"))
    partner = add_tenant(operator, "partner")

    // Each host runs one tenant. A stranger's host comes before, between and after a tenant's own.
    runs = [0, 1, 2, 1, 0]
    hosts = List.filled_by(runs.size, at => scene.add_host(operator, "host {at}"))
    containers = List.filled_by(runs.size, at => add_container(hosts[at], tenants[runs[at]], 100))
    volumes = hosts.map(host => scene.add_volume(host, "data"))
    for at, volume in volumes {
      for i, admin in admins {
        expect grant(admin, volume, partner).status() == if i == runs[at] { 201 } else { 404 }
      }

      expect listed(hosts[at], "/grants", "tenant_id") == [tenants[runs[at]]]
    }

    // The right ends with the tenant's last container on that host.
    expect hosts[1].delete("/containers/{containers[1]}").status() == 204
    expect grant(admins[1], scene.add_volume(hosts[1], "logs"), partner).status() == 404
    expect grant(admins[1], scene.add_volume(hosts[3], "logs"), partner).status() == 201
  })
}

test "a grant needs another tenant, and is recorded once" {
  with_server(() => {
    Site { operator, host, acme, globex, volume } = set_up_site()
    ann = add_admin(operator, acme, "ann")
    _ = add_container(host, acme, 100)
    expect refusal(grant(ann, volume, acme)) == "400 same_tenant"
    for id in [0, 99] {
      expect refusal(grant(ann, volume, id)) == "400 unknown_tenant"
    }

    expect grant(ann, volume + 1, globex).status() == 404
    expect grant(ann, volume, globex).status() == 201
    expect refusal(grant(ann, volume, globex)) == "409 already_granted"
  })
}

test "a grant outlasts its admin, but not its volume" {
  with_server(() => {
    Site { operator, host, acme, globex, volume } = set_up_site()
    pair = [add_container(host, acme, 100), add_container(host, globex, 105)]
    admin_id = grant(add_admin(operator, acme, "ann"), volume, globex).text_at("recorded_by")
    expect operator.delete("/tenants/{acme}/admins/{admin_id}").status() == 204
    expect listed(operator, "/grants?volume_id={volume}").size == 1

    expect host.delete("/volumes/{volume}").status() == 204
    expect listed(operator, "/grants").is_empty()
    expect refusal(attach(operator, scene.add_volume(host, "data"), pair)) == "409 needs_grant"
  })
}

test "only an admin of the other tenant accepts a grant" {
  with_server(() => {
    Site { operator, host, acme, globex, volume } = set_up_site()
    (ann, amy) = (add_admin(operator, acme, "ann"), add_admin(operator, acme, "amy"))
    gus = add_admin(operator, globex, "gus")
    ivy = add_admin(operator, add_tenant(operator, "initech"), "ivy")
    _ = (add_container(host, acme, 100), add_container(host, globex, 105))
    logs = scene.add_volume(host, "logs")
    recorded = grant(ann, volume, globex)
    id = recorded.int_at("id")
    expect recorded.json_at("accepted") == "false" and not recorded.contains("accepted_")

    for is_accepted in [false, true] {
      if is_accepted { expect scene.accept(gus, volume, id).status() == 200 }
      for admin in [ann, amy] {
        expect refusal(scene.accept(admin, volume, id)) == "409 own_grant"
      }

      for (client, status) in [(ivy, 404), (operator, 403), (host, 401)] {
        expect scene.accept(client, volume, id).status() == status
      }

      expect scene.accept(gus, logs, id).status() == 404
        and scene.accept(gus, volume, id + 1).status() == 404
      expect refusal(grant(gus, volume, acme)) == "409 already_granted"
      expect ann.get("/grants").json_at("items.0.accepted") == "{is_accepted}"
    }
  })
}

test "a grant is accepted once, which attaches nothing and outlasts its admin" {
  with_server(() => {
    Site { operator, host, acme, globex, volume } = set_up_site()
    (ann, gus) = (add_admin(operator, acme, "ann"), add_admin(operator, globex, "gus"))
    gus_id = operator.get("/tenants/{globex}/admins").text_at("items.0.id")
    gil = add_admin(operator, globex, "gil")
    pair = [add_container(host, acme, 100), add_container(host, globex, 105)]
    id = grant(ann, volume, globex).int_at("id")

    wait(1h)
    accepted = scene.accept(gus, volume, id)
    expect accepted.status() == 200 and accepted.json_at("accepted") == "true"
    expect accepted.text_at("accepted_by") == gus_id
    expect accepted.text_at("accepted_at").starts_with("2027-03-01T10:00")
    expect attached(host, volume).is_empty()

    wait(1h)
    for admin in [gus, gil] {
      again = scene.accept(admin, volume, id)
      expect again.status() == 200 and again.body == accepted.body
    }

    expect operator.delete("/tenants/{globex}/admins/{gus_id}").status() == 204
    expect ann.get("/grants").json_at("items.0") == accepted.body
    expect attach(operator, volume, pair).status() == 200
    expect refusal(attach(operator, scene.add_volume(host, "logs"), pair)) == "409 needs_grant"
  })
}

test "an admin accepts a grant on a host that has none of their tenant's containers" {
  with_server(() => {
    Site { operator, host, acme, globex, volume } = set_up_site()
    (ann, gus) = (add_admin(operator, acme, "ann"), add_admin(operator, globex, "gus"))
    _ = add_container(host, acme, 100)
    expect scene.accept(gus, volume, grant(ann, volume, globex).int_at("id")).status() == 200
  })
}

test "a grant allows nothing until it's accepted, and revoking it then detaches nothing" {
  with_server(() => {
    Site { operator, host, acme, globex, volume } = set_up_site()
    (ann, gus) = (add_admin(operator, acme, "ann"), add_admin(operator, globex, "gus"))
    (web, batch) = (add_container(host, acme, 100), add_container(host, globex, 105))
    expect attach(operator, volume, [web]).status() == 200

    for admin in [ann, gus] {
      id = grant(gus, volume, acme).int_at("id")
      waiting = attach(operator, volume, [batch])
      expect refusal(waiting) == "409 needs_grant" and waiting.contains("waiting to be accepted")

      expect scene.revoke(admin, volume, id).status() == 204 and attached(host, volume) == [web]
      expect attach(operator, volume, [batch]).contains("have no grant")
    }
  })
}

test "a grant that's recorded again has to be accepted again" {
  with_server(() => {
    Site { operator, host, acme, globex, volume } = set_up_site()
    (ann, gus) = (add_admin(operator, acme, "ann"), add_admin(operator, globex, "gus"))
    pair = [add_container(host, acme, 100), add_container(host, globex, 105)]
    revoked = agree(gus, volume, acme, ann)
    expect attach(operator, volume, pair).status() == 200
    expect scene.revoke(ann, volume, revoked).status() == 204 and attached(host, volume).is_empty()

    again = grant(gus, volume, acme)
    expect again.int_at("id") != revoked and again.json_at("accepted") == "false"
    expect scene.accept(ann, volume, revoked).status() == 404
    expect refusal(attach(operator, volume, pair)) == "409 needs_grant"
  })
}
