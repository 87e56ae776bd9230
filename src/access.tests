import server/access_test { Customer }
import server/request_search
import server/scenarios
import server/test_db
import ./scene { add_admin, add_container, add_tenant, add_volume, with_server }

with scenarios

// A customer is a tenant's admin, and a host that runs that tenant's containers and a partner's.
fn set_up_customer(name: Str) -> Customer {
  operator = scene.log_in_operator()
  host = scene.add_host(operator, "{name} host")
  (tenant, partner) = (add_tenant(operator, name), add_tenant(operator, "{name} partner"))
  admin = add_admin(operator, tenant, name)
  partner_admin = add_admin(operator, partner, "{name}3")
  pair = [add_container(host, tenant, 100), add_container(host, partner, 105)]
  for purpose in ["data", "logs"] {
    volume = add_volume(host, "{name} {purpose}")
    _ = scene.agree(partner_admin, volume, tenant, admin)
    for id in pair { scene.attach_and_detach(operator, volume, id) }
    expect scene.attach(operator, volume, pair).status() == 200
  }

  // One grant is left for the partner to accept, and one for the admin.
  expect scene.grant(admin, add_volume(host, "{name} offered"), partner).status() == 201
  expect scene.grant(partner_admin, add_volume(host, "{name} asked for"), tenant).status() == 201

  // The test copies these requests, which it couldn't make work by itself.
  for purpose in ["spare", "other spare"] {
    _ = add_volume(host, "{name} {purpose}")
    _ = scene.register(host, "{name} container, {purpose}", tenant, [(0, 0, 1)])
  }

  // These are all large, since the test takes a number that's also a row's id to be that id.
  expect scene.remap(host, pair[0], [(1000, 100, 500), (2000, 7000, 600)]).status() == 200
  expect host.delete("/containers/{add_container(host, tenant, 300)}").status() == 204
  expect host.delete("/volumes/{add_volume(host, "{name} scratch")}").status() == 204
  expect host.get("/volumes?after={host.get("/volumes?limit=1").text_at("next")}").status() == 200

  spare_admin = add_admin(operator, tenant, "{name}2")
  spare_id = scene.try_login("{name}2", scene.password).text_at("id")
  spare_host = scene.add_host(operator, "{name} spare host")
  spare_host_id = spare_host.get("/host").int_at("id")
  spare_volume = add_volume(spare_host, "{name} spare host's")
  expect scene.attach(operator, spare_volume, [add_container(spare_host, tenant, 100)]).status()
    == 200

  _ = scene.add_operator("{name}4")
  expect scene.remove_operator(operator, scene.id_of("{name}4")).status() == 204
  spare_operator = scene.add_operator("{name}5")
  removal_path = "/operators/{scene.id_of("{name}5")}/remove"

  Customer {
    people: [admin, host],
    staff: [operator],
    staff_only: ["/operators/*", "/tenants/*", "/hosts/*", "/volumes/:id/attachments/*"],
    refused: [
      (admin, "POST PUT DELETE /containers/*"),
      (admin, "/volumes/* except /volumes/:id/grants/*"),
      (host, "/volumes/:id/grants/*"),
    ],
    never_changes: [
      ([host], "select volume_id, container_id, host_id, tenant_id from attachment order by 1, 2"),
      ([admin], "select * from container order by id"),
      ([admin], "select * from volume order by id"),
      ([admin, host], "select * from tenant_admin order by member_id"),
    ],
    never_sees: [([admin], "select name from volume")],
    leavers: [
      (spare_admin, operator.new_request("DELETE", "/tenants/{tenant}/admins/{spare_id}", "")),
      (spare_host, operator.new_request("DELETE", "/hosts/{spare_host_id}/key", "")),
      (spare_operator, operator.new_request("POST", removal_path, scene.own_password())),
    ],
  }
}

// This finds each route by itself, including any that are added later.
test "each route keeps customers apart" {
  set_time_limit(10m)
  access_test.run(
    with_server,
    set_up_customer,
    [
      // Any host may run any tenant's containers, and a grant may name any other tenant.
      :shared_input("POST /containers", "tenant_id"),
      :shared_input("POST /volumes/:id/grants", "other_tenant_id"),
      :untested("POST /password"),  // It names no record, and accounts.tests covers it.
    ],
    read_rows: test_db.rows,
  )
}

// A seed takes half a minute, so this has two of its own, and not all 128 that a parameter would
// get.
test "no generated request breaks a rule, or gets a 500" {
  set_time_limit(10m)
  request_search.run(with_server, each(0, 1), set_up_customer, except: ["POST /password"])
}
