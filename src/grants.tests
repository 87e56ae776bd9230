import server/scenarios
import ./scene {
  Site, add_admin, add_container, add_tenant, attach, attached, grant, listed, refusal, set_up_site,
  with_server,
}

with scenarios

test "a grant covers exactly its volume and its pair of tenants" {
  with_server(() => {
    Site { operator, host, acme, globex, volume } = set_up_site()
    (ann, initech) = (add_admin(operator, acme, "ann"), add_tenant(operator, "initech"))
    pair = [add_container(host, acme, 100), add_container(host, globex, 105)]
    expect grant(ann, scene.add_volume(host, "logs"), globex).status() == 201
    expect grant(ann, volume, initech).status() == 201
    expect refusal(attach(operator, volume, pair)) == "409 needs_grant"

    recorded = grant(ann, volume, globex)
    expect recorded.int_at("tenant_id") == acme and recorded.int_at("other_tenant_id") == globex
    expect attach(operator, volume, pair).status() == 200
    expect refusal(attach(operator, volume, [add_container(host, initech, 105)]))
      == "409 needs_grant"
  })
}

test "either tenant revokes a grant, which detaches what relied on it" {
  with_server(() => {
    Site { operator, host, acme, globex, volume } = set_up_site()
    admins = [add_admin(operator, acme, "ann"), add_admin(operator, globex, "gus")]
    pair = [add_container(host, acme, 100), add_container(host, globex, 105)]
    (apart, logs) = (add_container(host, globex, 500), scene.add_volume(host, "logs"))
    _ = grant(admins[0], logs, globex)
    _ = attach(operator, logs, pair)

    for admin in admins {
      id = grant(admins[0], volume, globex).int_at("id")
      expect attach(operator, volume, pair + [apart]).status() == 200
      expect scene.revoke(admin, logs, id).status() == 404
      expect scene.revoke(admin, volume, id).status() == 204
      expect attached(host, volume) == [apart] and attached(host, logs) == pair
      expect refusal(attach(operator, volume, pair)) == "409 needs_grant"
      expect scene.revoke(admin, volume, id).status() == 404
    }
  })
}

test "only its tenants' admins record or revoke a grant" {
  with_server(() => {
    Site { operator, host, acme, globex, volume } = set_up_site()
    (ann, gus) = (add_admin(operator, acme, "ann"), add_admin(operator, globex, "gus"))
    ivy = add_admin(operator, add_tenant(operator, "initech"), "ivy")
    _ = add_container(host, acme, 100)
    id = grant(ann, volume, globex).int_at("id")

    // Ivy's tenant has no container on this host.
    for (client, status) in [(operator, 403), (host, 401), (ivy, 404)] {
      expect grant(client, volume, acme).status() == status
      expect scene.revoke(client, volume, id).status() == status
    }

    for client in [operator, host, ann, gus] { expect listed(client, "/grants") == [id] }
    for client in [ivy, scene.add_host(operator, "south")] {
      expect listed(client, "/grants") == []
    }

    // Nor has Gus's, but that doesn't stop him from revoking.
    expect scene.revoke(gus, volume, id).status() == 204
  })
}

test "an admin records a grant only on a host that has one of their tenant's containers" {
  with_server(() => {
    operator = scene.log_in_operator()
    tenants = List.filled_by(3, i => add_tenant(operator, "tenant {i}"))
    admins = List.filled_by(3, i => add_admin(operator, tenants[i], "admin{i}"))
    partner = add_tenant(operator, "partner")

    // Each host runs one tenant. A stranger's host comes before, between and after a tenant's own.
    runs = [0, 1, 2, 1, 0]
    hosts = List.filled_by(runs.size, at => scene.add_host(operator, "host {at}"))
    containers = List.filled_by(runs.size, at => add_container(hosts[at], tenants[runs[at]], 100))
    volumes = hosts.map(host => scene.add_volume(host, "data"))
    for at, volume in volumes {
      for i, admin in admins {
        expect grant(admin, volume, partner).status() == if i == runs[at] { 201 } else { 404 }
      }

      expect listed(hosts[at], "/grants", "tenant_id") == [tenants[runs[at]]]
    }

    // The right ends with the tenant's last container on that host.
    expect hosts[1].delete("/containers/{containers[1]}").status() == 204
    expect grant(admins[1], scene.add_volume(hosts[1], "logs"), partner).status() == 404
    expect grant(admins[1], scene.add_volume(hosts[3], "logs"), partner).status() == 201
  })
}

test "a grant needs another tenant, and is recorded once" {
  with_server(() => {
    Site { operator, host, acme, globex, volume } = set_up_site()
    ann = add_admin(operator, acme, "ann")
    _ = add_container(host, acme, 100)
    expect refusal(grant(ann, volume, acme)) == "400 same_tenant"
    for id in [0, 99] {
      expect refusal(grant(ann, volume, id)) == "400 unknown_tenant"
    }

    expect grant(ann, volume + 1, globex).status() == 404
    expect grant(ann, volume, globex).status() == 201
    expect refusal(grant(ann, volume, globex)) == "409 already_granted"
  })
}

test "a grant outlasts its admin, but not its volume" {
  with_server(() => {
    Site { operator, host, acme, globex, volume } = set_up_site()
    pair = [add_container(host, acme, 100), add_container(host, globex, 105)]
    admin_id = grant(add_admin(operator, acme, "ann"), volume, globex).text_at("recorded_by")
    expect operator.delete("/tenants/{acme}/admins/{admin_id}").status() == 204
    expect listed(operator, "/grants?volume_id={volume}").size == 1

    expect host.delete("/volumes/{volume}").status() == 204
    expect listed(operator, "/grants").is_empty()
    expect refusal(attach(operator, scene.add_volume(host, "data"), pair)) == "409 needs_grant"
  })
}
