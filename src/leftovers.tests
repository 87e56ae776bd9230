import server/scenarios { Reply, TestClient, wait }
import server/test_db
import ./scene {
  Site, Stage, add_admin, add_container, agree, attach, attached, clear_leftover, detach, leftovers,
  listed, register, revoke, set_up_site, set_up_stage, with_server,
}

with scenarios

test "a detached container leaves a leftover, which outlasts it but not its volume" {
  with_server(() => {
    Site { olga, north, acme, data, .. } = set_up_site()
    web = register(north, "web", acme, [(0, 100_000, 65_536)])
    id = web.int_at("id")
    expect attach(olga, data, [id]).status() == 200 and leftovers(north, data).is_empty()

    wait(1h)
    expect detach(olga, data, id).status() == 204
    left = north.get("/leftovers")
    expect left.int_at("items.size") == 1 and left.int_at("items.0.volume_id") == data
    expect left.int_at("items.0.tenant_id") == acme
    expect left.json_at("items.0.mappings") == web.json_at("mappings")
    expect left.text_at("items.0.left_at").starts_with("2027-03-01T10:00")

    expect detach(olga, data, id).status() == 404
    expect north.delete("/containers/{id}").status() == 204
    expect north.get("/leftovers").body == left.body
    expect north.delete("/volumes/{data}?files_gone=true").status() == 204
    expect listed(olga, "/leftovers").is_empty()
  })
}

test "a leftover replaces only one with its volume, tenant and mappings, and has a new id" {
  with_server(() => {
    Site { olga, north, acme, globex, data } = set_up_site()
    (ann, gus) = (add_admin(olga, acme, "ann"), add_admin(olga, globex, "gus"))
    web = register(north, "web", acme, [(0, 100, 10), (10, 200, 10)]).int_at("id")
    twin = register(north, "twin", acme, [(10, 200, 10), (0, 100, 10)]).int_at("id")
    swapped = register(north, "swapped", acme, [(10, 100, 10), (0, 200, 10)]).int_at("id")
    batch = register(north, "batch", globex, [(0, 100, 10), (10, 200, 10)]).int_at("id")
    logs = scene.add_volume(north, "logs")
    _ = agree(ann, data, globex, gus)

    scene.attach_and_detach(olga, logs, web)
    for id in [web, swapped, batch] { scene.attach_and_detach(olga, data, id) }
    expect attach(olga, data, [web]).status() == 200 and leftovers(north, data) == [2, 3, 4]
    expect detach(olga, data, web).status() == 204 and leftovers(north, data) == [3, 4, 5]
    scene.attach_and_detach(olga, data, twin)
    expect leftovers(north, data) == [3, 4, 6] and leftovers(north, logs) == [1]
  })
}

test "a revocation leaves one leftover for each tenant and mappings that it detaches" {
  with_server(() => {
    Site { olga, north, acme, globex, data } = set_up_site()
    (ann, gus) = (add_admin(olga, acme, "ann"), add_admin(olga, globex, "gus"))
    (web, batch) = (add_container(north, acme, 100), add_container(north, globex, 105))
    twin = register(north, "twin", acme, [(0, 100, 10)]).int_at("id")
    far = add_container(north, globex, 500)
    scene.attach_and_detach(olga, data, web)
    id = agree(ann, data, globex, gus)
    expect attach(olga, data, [web, batch, twin, far]).status() == 200

    expect revoke(ann, data, id).status() == 204 and attached(north, data) == [far]
    expect leftovers(north, data) == [2, 3]
    expect listed(north, "/leftovers", "tenant_id").sorted() == [acme, globex]
  })
}

test "a host clears just the leftover that it names, even while containers are attached" {
  with_server(() => {
    Site { olga, north, acme, globex, data } = set_up_site()
    (ann, gus) = (add_admin(olga, acme, "ann"), add_admin(olga, globex, "gus"))
    containers = List.filled_by(3, i => add_container(north, acme, i))
    grant_id = agree(ann, data, globex, gus)
    for id in containers { scene.attach_and_detach(olga, data, id) }
    expect attach(olga, data, containers).status() == 200

    expect clear_leftover(north, data, 2).status() == 204
      and clear_leftover(north, data, 2).status() == 404
    expect leftovers(north, data) == [1, 3]
    expect attached(north, data) == containers and listed(north, "/grants") == [grant_id]
  })
}

// The proofs cover changes within a volume. This is for routes that remove what a leftover refers
// to, including any that are added later.
test "no route but a clearing takes a leftover away, unless it's told that the files are gone" {
  with_server(() => {
    Stage { olga, ann, gus, north, south, globex, data, logs, web, batch, .. } = set_up_stage()
    _ = agree(ann, data, globex, gus)
    scene.attach_and_detach(olga, data, web)
    scene.attach_and_detach(olga, logs, batch)

    client = each(olga, ann, north, south)
    for (method, pattern) in scenarios.served_routes() {
      if pattern is "/volumes/:id/leftovers/:leftover_id" | "/logout" { continue }
      for path in scenarios.fill_in_path(pattern, ["1", "2"]) {
        _ = client.call(method, path, "")
        expect test_db.rows("select id from leftover").size == 2
      }
    }
  })
}

// ## What a leftover is in the way of

fn add_wide_container(host: TestClient, tenant_id: Int, host_start: Int) -> Int {
  register(host, "at {host_start}", tenant_id, [(0, host_start, 65_536)]).int_at("id")
}

fn in_the_way(reply: Reply) -> List<Int> {
  expect scene.answer(reply) == "409 files_remain"
  json.decode<List<Int>>(reply.json_at("leftover_ids"))
}

test "a leftover keeps another tenant's container off its volume until it's cleared" {
  with_server(() => {
    Stage { olga, north, globex, data, logs, web, batch, .. } = set_up_stage()
    far = add_wide_container(north, globex, 300_000)
    scene.attach_and_detach(olga, data, web)
    expect north.delete("/containers/{web}").status() == 204
    expect leftovers(north, data) == [1]

    expect in_the_way(attach(olga, data, [far, batch])) == [1]
    expect attached(north, data).is_empty()
    expect attach(olga, data, [far]).status() == 200
    expect attach(olga, logs, [batch]).status() == 200

    expect clear_leftover(north, data, 1).status() == 204
    expect clear_leftover(north, data, 1).status() == 404
    expect attach(olga, data, [batch]).status() == 200
  })
}

test "one shared host ID is in the way, and a tenant's own leftover never is" {
  with_server(() => {
    Stage { olga, north, acme, globex, data, web, .. } = set_up_stage()
    scene.attach_and_detach(olga, data, web)

    edge = add_wide_container(north, globex, 165_535)
    refused = attach(olga, data, [edge])
    expect in_the_way(refused) == [1]
    expect refused.text_at("error")
      == "container {edge} and leftover 1 both map host ID 165535, and their tenants have no grant for this volume"

    for id in [
      add_wide_container(north, globex, 165_536),
      add_wide_container(north, acme, 90_000),
    ] {
      expect attach(olga, data, [id]).status() == 200
    }

    expect leftovers(north, data) == [1]
  })
}

test "any container's other refusal comes before a leftover's" {
  with_server(() => {
    Stage { olga, north, south, acme, data, web, batch, .. } = set_up_stage()
    etl = add_wide_container(north, scene.add_tenant(olga, "initech"), 200_000)
    elsewhere = add_container(south, acme, 0)
    scene.attach_and_detach(olga, data, web)
    answers = [etl, elsewhere, 99].map(id => scene.answer(attach(olga, data, [batch, id])))
    expect answers == ["409 needs_grant", "409 other_host", "400 unknown_container"]
  })
}

test "only its own host clears a leftover, and only by its newest id" {
  with_server(() => {
    Stage { olga, ann, gus, north, south, data, logs, web, batch, .. } = set_up_stage()
    for id in 1..=2 {
      scene.attach_and_detach(olga, data, web)
      expect leftovers(north, data) == [id]
    }

    expect clear_leftover(north, data, 1).status() == 404
    expect clear_leftover(south, data, 2).status() == 404
    expect clear_leftover(north, logs, 2).status() == 404
    for client in [olga, ann] {
      refused = clear_leftover(client, data, 2)
      expect refused.status() == 401 and refused.body == client.delete("/volumes/{data}").body
    }

    expect in_the_way(attach(olga, data, [batch])) == [2]
    for client in [olga, north, ann] { expect listed(client, "/leftovers") == [2] }
    for client in [gus, south] { expect listed(client, "/leftovers").is_empty() }

    expect north.delete("/volumes/{data}?files_gone=true").status() == 204
    expect listed(olga, "/leftovers").is_empty()
  })
}

// ## Grants

test "an accepted grant lets a container join a leftover, and revoking it detaches that one" {
  with_server(() => {
    Stage { olga, ann, gus, north, acme, globex, data, web, batch, .. } = set_up_stage()
    far = add_wide_container(north, globex, 300_000)
    scene.attach_and_detach(olga, data, web)
    id = scene.grant(gus, data, acme).int_at("id")
    waiting = attach(olga, data, [batch])
    expect in_the_way(waiting) == [1] and waiting.contains("grant is waiting to be accepted")

    expect scene.accept(ann, data, id).status() == 200
    expect attach(olga, data, [batch, far]).status() == 200
    expect revoke(ann, data, id).status() == 204 and attached(north, data) == [far]
    expect leftovers(north, data) == [1, 2]
    expect listed(north, "/leftovers", "tenant_id") == [acme, globex]

    expect in_the_way(attach(olga, data, [web])) == [2]
    expect clear_leftover(north, data, 2).status() == 204
    expect attach(olga, data, [web]).status() == 200
    expect scene.answer(attach(olga, data, [batch])) == "409 needs_grant"
  })
}

test "a container stops relying on a grant once the leftover is cleared" {
  with_server(() => {
    Stage { olga, ann, gus, north, acme, data, web, batch, .. } = set_up_stage()
    scene.attach_and_detach(olga, data, web)
    id = agree(gus, data, acme, ann)
    expect attach(olga, data, [batch]).status() == 200
    expect clear_leftover(north, data, 1).status() == 204 and listed(north, "/grants") == [id]

    expect revoke(ann, data, id).status() == 204
    expect attached(north, data) == [batch] and leftovers(north, data).is_empty()
  })
}

test "what one revocation leaves makes others rely only on their own grants" {
  with_server(() => {
    Stage { olga, ann, gus, north, acme, data, web, batch, .. } = set_up_stage()
    initech = scene.add_tenant(olga, "initech")
    ivy = add_admin(olga, initech, "ivy")
    etl = add_wide_container(north, initech, 200_000)  // It overlaps batch, but not web.
    (anns, ivys) = (agree(gus, data, acme, ann), agree(gus, data, initech, ivy))
    expect attach(olga, data, [web, batch, etl]).status() == 200

    expect revoke(ann, data, anns).status() == 204 and attached(north, data) == [etl]
    expect revoke(ivy, data, ivys).status() == 204 and attached(north, data).is_empty()
    expect leftovers(north, data).size == 3

    expect in_the_way(attach(olga, data, [batch])) == leftovers(ann, data) + leftovers(ivy, data)
    expect in_the_way(attach(olga, data, [web, etl])) == leftovers(gus, data)
  })
}

// ## Room

test "an attach needs room among the leftovers, and a detach never does" {
  with_server(() => {
    Stage { olga, north, acme, globex, data, web, .. } = set_up_stage()
    far = add_wide_container(north, globex, 300_000)
    scene.add_leftovers(data, acme, 511)

    expect scene.answer(attach(olga, data, [web, far])) == "409 too_many_leftovers"
    expect attached(north, data).is_empty()
    for _ in 0..2 { expect attach(olga, data, [web]).status() == 200 }
    expect detach(olga, data, web).status() == 204
    expect test_db.rows("select id from leftover").size == 512

    for id in [web, far] {
      expect scene.answer(attach(olga, data, [id])) == "409 too_many_leftovers"
    }

    expect clear_leftover(north, data, 1).status() == 204
    expect attach(olga, data, [far]).status() == 200
  })
}
