import ./id_map { Mapping, UserId }

const acme = 1
const globex = 2
const initech = 3

// Maps ten IDs, from 0 in the container.
fn container(tenant_id: Int, host_start: UserId) -> Footprint {
  ids = IdMap([Mapping { container_start: 0, host_start, count: 10 }])
  Footprint { host_id: 0, tenant_id, id_map: json.AsText(ids) }
}

fn acme_containers(first_id: Int, end_id: Int) -> Map<Int, Footprint> {
  var containers = Map<Int, Footprint>()
  for id in first_id..end_id { containers[id] = container(acme, 100) }
  containers
}

fn grant(tenant_id: Int, other_tenant_id: Int) -> Grant {
  Grant { tenant_id, other_tenant_id, recorded_by: "ann" }
}

fn accepted_grant(tenant_id: Int, other_tenant_id: Int) -> Grant {
  Grant { ..grant(tenant_id, other_tenant_id), accepted: true }
}

test "only two tenants' overlap needs a grant" {
  var volume = Volume {}
  volume.attach(1, container(acme, 100))
  volume.attach(2, container(acme, 95))
  volume.attach(3, container(globex, 110))
  expect volume.attach(4, container(globex, 109)) fails :clash(Clash {
    container_id: 4,
    other_id: 1,
    shared_id: 109,
    is_grant_waiting: false,
  })

  volume.record_grant(accepted_grant(acme, initech))
  expect volume.attach(4, container(globex, 109)) fails :clash(_)
  volume.record_grant(grant(globex, acme))
  expect volume.attach(4, container(globex, 109)) fails :clash(Clash { is_grant_waiting: true, .. })
  volume.accept_grant(maps.last_key(volume.grants), acme, "amy", Moment.from_ms(0))
  volume.attach(4, container(globex, 109))

  // Grants don't chain: both of these have one with acme, but none with each other.
  expect volume.attach(5, container(initech, 109)) fails :clash(_)
}

test "the same mapping in two tenants' containers needs a grant too" {
  var volume = Volume {}
  volume.attach(1, container(acme, 100))
  expect volume.attach(2, container(globex, 100)) fails :clash(_)
}

test "a list is attached whole or not at all" {
  var volume = Volume {}
  clashing = Map.of_pairs([(1, container(acme, 100)), (2, container(globex, 109))])
  expect volume.attach_all(clashing) fails :clash(_)
  expect volume.attached.is_empty()

  volume.record_grant(accepted_grant(acme, globex))
  volume.attach_all(clashing)
  expect volume.attached == clashing
}

test "only a list's new containers need room on the volume" {
  var volume = Volume {}
  volume.attach_all(acme_containers(0, 255))
  expect volume.attach_all(acme_containers(250, 257)) fails :too_many_attachments
  expect volume.attached.size == 255

  for _ in 0..2 { volume.attach_all(acme_containers(250, 256)) }
  expect volume.attached.size == 256
}

test "revoking a grant detaches both sides of its overlaps, and nothing else" {
  var volume = Volume {
    grants: Map.of_pairs([(1, accepted_grant(acme, globex)), (2, accepted_grant(acme, initech))]),
  }

  volume.attach(1, container(acme, 100))
  volume.attach(2, container(globex, 105))
  volume.attach(3, container(globex, 500))
  volume.attach(4, container(acme, 200))
  volume.attach(5, container(initech, 205))

  expect volume.revoke_grant(1, initech) fails :no_such_grant
  volume.revoke_grant(1, globex)
  expect volume.attached.keys().sorted() == [3, 4, 5] and volume.grants.keys() == [2]
}

test "a pair of tenants has one grant, whichever of them records it" {
  var volume = Volume {}
  volume.record_grant(grant(acme, globex))
  expect volume.record_grant(grant(globex, acme)) fails :already_granted
  expect volume.record_grant(grant(acme, acme)) fails :same_tenant
}

test "a volume takes 256 attachments" {
  var volume = Volume {}
  for id in 0..256 { volume.attach(id, container(acme, 100)) }
  expect volume.attach(256, container(acme, 100)) fails :too_many_attachments
}

test "a volume takes 512 attachments and leftovers together, and that's its last refusal" {
  var volume = Volume {}
  for id in 0..300 {
    volume.attach_all(Map.of_pairs([(id, container(acme, id))]))
    volume.detach(id)
  }

  expect volume.attach_all(acme_containers(0, 257)) fails :too_many_attachments
  expect volume.attach_all(acme_containers(0, 213)) fails :too_many_leftovers
  volume.attach_all(acme_containers(0, 212))
  expect volume.attach_all(Map.of_pairs([(300, container(globex, 100))])) fails :clash(_)
  expect volume.attach_all(Map.of_pairs([(300, container(globex, 200))])) fails :files_remain(_, _)
  expect volume.attach_all(Map.of_pairs([(300, container(globex, 900))])) fails :too_many_leftovers
}

test "a volume takes 1,000 grants, and 100 from each tenant" {
  var volume = Volume {}
  for tenant in 0..10 {
    for other in 100..200 { volume.record_grant(grant(tenant, other)) }
    expect volume.record_grant(grant(tenant, 200)) fails :too_many_grants
  }

  expect volume.record_grant(grant(10, 200)) fails :too_many_grants
}
