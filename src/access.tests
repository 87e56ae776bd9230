import server/access_test { Customer }
import server/scenarios
import ./scene { add_admin, add_container, add_tenant, add_volume, with_server }

with scenarios

// A customer is a tenant's admin, and a host that runs that tenant's containers and a partner's.
fn set_up_customer(name: Str) -> Customer {
  operator = scene.log_in_operator()
  host = scene.add_host(operator, "{name} host")
  (tenant, partner) = (add_tenant(operator, name), add_tenant(operator, "{name} partner"))
  admin = add_admin(operator, tenant, name)
  pair = [add_container(host, tenant, 100), add_container(host, partner, 105)]
  for purpose in ["data", "logs"] {
    volume = add_volume(host, "{name} {purpose}")
    expect scene.grant(admin, volume, partner).status() == 201
    expect scene.attach(operator, volume, pair).status() == 200
  }

  // The test copies these requests, which it couldn't make work by itself.
  for purpose in ["spare", "other spare"] {
    _ = add_volume(host, "{name} {purpose}")
    _ = scene.register(host, "{name} {purpose}", tenant, [(0, 0, 1)])
  }

  expect host.delete("/containers/{add_container(host, tenant, 300)}").status() == 204

  Customer {
    people: [admin, host],
    staff: [operator],
    staff_only: ["/tenants/*", "/hosts/*", "/volumes/:id/attachments/*"],
  }
}

// This finds each route by itself, including any that are added later.
test "each route keeps customers apart" {
  set_time_limit(10m)
  access_test.run(with_server, set_up_customer, [
    // Any host may run any tenant's containers, and a grant may name any other tenant.
    :shared_input("POST /containers", "tenant_id"),
    :shared_input("POST /volumes/:id/grants", "other_tenant_id"),
    :untested("POST /password"),  // It names no record, and accounts.tests covers it.
  ])
}
