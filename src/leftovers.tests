import server/db { Db }
import server/scenarios { Reply, TestClient, wait }
import server/test_db
import ./scene {
  Site, add_admin, add_container, agree, attach, attached, clear_leftover, detach, leftovers,
  listed, register, revoke, set_up_site, with_server,
}

with scenarios

test "a detached container leaves a leftover, which outlasts it but not its volume" {
  with_server(() => {
    Site { operator, host, acme, volume, .. } = set_up_site()
    web = register(host, "web", acme, [(0, 100_000, 65_536)])
    id = web.int_at("id")
    expect attach(operator, volume, [id]).status() == 200 and leftovers(host, volume).is_empty()

    wait(1h)
    expect detach(operator, volume, id).status() == 204
    left = host.get("/leftovers")
    expect left.int_at("items.size") == 1 and left.int_at("items.0.volume_id") == volume
    expect left.int_at("items.0.tenant_id") == acme
    expect left.json_at("items.0.mappings") == web.json_at("mappings")
    expect left.text_at("items.0.left_at").starts_with("2027-03-01T10:00")

    expect detach(operator, volume, id).status() == 404
    expect host.delete("/containers/{id}").status() == 204
    expect host.get("/leftovers").body == left.body
    expect host.delete("/volumes/{volume}?files_gone=true").status() == 204
    expect listed(operator, "/leftovers").is_empty()
  })
}

test "a leftover replaces only one with its volume, tenant and mappings, and has a new id" {
  with_server(() => {
    Site { operator, host, acme, globex, volume } = set_up_site()
    (ann, gus) = (add_admin(operator, acme, "ann"), add_admin(operator, globex, "gus"))
    web = register(host, "web", acme, [(0, 100, 10), (10, 200, 10)]).int_at("id")
    twin = register(host, "twin", acme, [(10, 200, 10), (0, 100, 10)]).int_at("id")
    swapped = register(host, "swapped", acme, [(10, 100, 10), (0, 200, 10)]).int_at("id")
    batch = register(host, "batch", globex, [(0, 100, 10), (10, 200, 10)]).int_at("id")
    logs = scene.add_volume(host, "logs")
    _ = agree(ann, volume, globex, gus)

    scene.attach_and_detach(operator, logs, web)
    for id in [web, swapped, batch] { scene.attach_and_detach(operator, volume, id) }
    expect attach(operator, volume, [web]).status() == 200 and leftovers(host, volume) == [2, 3, 4]
    expect detach(operator, volume, web).status() == 204 and leftovers(host, volume) == [3, 4, 5]
    scene.attach_and_detach(operator, volume, twin)
    expect leftovers(host, volume) == [3, 4, 6] and leftovers(host, logs) == [1]
  })
}

test "a revocation leaves one leftover for each tenant and mappings that it detaches" {
  with_server(() => {
    Site { operator, host, acme, globex, volume } = set_up_site()
    (ann, gus) = (add_admin(operator, acme, "ann"), add_admin(operator, globex, "gus"))
    (web, batch) = (add_container(host, acme, 100), add_container(host, globex, 105))
    twin = register(host, "twin", acme, [(0, 100, 10)]).int_at("id")
    far = add_container(host, globex, 500)
    scene.attach_and_detach(operator, volume, web)
    id = agree(ann, volume, globex, gus)
    expect attach(operator, volume, [web, batch, twin, far]).status() == 200

    expect revoke(ann, volume, id).status() == 204 and attached(host, volume) == [far]
    expect leftovers(host, volume) == [2, 3]
    expect listed(host, "/leftovers", "tenant_id").sorted() == [acme, globex]
  })
}

test "a host clears just the leftover that it names, even while containers are attached" {
  with_server(() => {
    Site { operator, host, acme, globex, volume } = set_up_site()
    (ann, gus) = (add_admin(operator, acme, "ann"), add_admin(operator, globex, "gus"))
    containers = List.filled_by(3, i => add_container(host, acme, i))
    grant_id = agree(ann, volume, globex, gus)
    for id in containers { scene.attach_and_detach(operator, volume, id) }
    expect attach(operator, volume, containers).status() == 200

    expect clear_leftover(host, volume, 2).status() == 204
      and clear_leftover(host, volume, 2).status() == 404
    expect leftovers(host, volume) == [1, 3]
    expect attached(host, volume) == containers and listed(host, "/grants") == [grant_id]
  })
}

// The proofs cover changes within a volume. This is for routes that remove what a leftover refers
// to, including any that are added later.
test "no route but a clearing takes a leftover away, unless it's told that the files are gone" {
  with_server(() => {
    scene.Stage { olga, ann, gus, north, south, globex, data, logs, web, batch, .. } =
      scene.set_up_stage()
    _ = agree(ann, data, globex, gus)
    scene.attach_and_detach(olga, data, web)
    scene.attach_and_detach(olga, logs, batch)

    client = each(olga, ann, north, south)
    for (method, pattern) in scenarios.served_routes() {
      if pattern is "/volumes/:id/leftovers/:leftover_id" | "/logout" { continue }
      for path in scenarios.fill_in_path(pattern, ["1", "2"]) {
        _ = client.call(method, path, "")
        expect test_db.rows("select id from leftover").size == 2
      }
    }
  })
}

// ## What a leftover is in the way of

// Three tenants on one host. Batch overlaps web and etl, and there's no other overlap.
data Trio {
  site: Site,
  initech: Int,
  ann: TestClient,
  gus: TestClient,
  ivy: TestClient,
  web: Int,
  batch: Int,
  etl: Int,
  far: Int,
}

fn set_up_trio() -> Trio {
  site = set_up_site()
  Site { operator, host, acme, globex, .. } = site
  initech = scene.add_tenant(operator, "initech")
  Trio {
    site,
    initech,
    ann: add_admin(operator, acme, "ann"),
    gus: add_admin(operator, globex, "gus"),
    ivy: add_admin(operator, initech, "ivy"),
    web: add_wide_container(host, acme, 100_000),
    batch: add_wide_container(host, globex, 165_000),
    etl: add_wide_container(host, initech, 200_000),
    far: add_wide_container(host, globex, 300_000),
  }
}

fn add_wide_container(host: TestClient, tenant_id: Int, host_start: Int) -> Int {
  register(host, "at {host_start}", tenant_id, [(0, host_start, 65_536)]).int_at("id")
}

fn in_the_way(reply: Reply) -> List<Int> {
  expect scene.refusal(reply) == "409 files_remain"
  json.decode<List<Int>>(reply.json_at("leftover_ids"))
}

test "a leftover keeps another tenant's container off its volume until it's cleared" {
  with_server(() => {
    Trio { site: Site { operator, host, volume, .. }, web, batch, far, .. } = set_up_trio()
    scene.attach_and_detach(operator, volume, web)
    expect host.delete("/containers/{web}").status() == 204
    expect leftovers(host, volume) == [1]

    expect in_the_way(attach(operator, volume, [far, batch])) == [1]
    expect attached(host, volume).is_empty()
    expect attach(operator, volume, [far]).status() == 200
    expect attach(operator, scene.add_volume(host, "logs"), [batch]).status() == 200

    expect clear_leftover(host, volume, 1).status() == 204
    expect clear_leftover(host, volume, 1).status() == 404
    expect attach(operator, volume, [batch]).status() == 200
  })
}

test "one shared host ID is in the way, and a tenant's own leftover never is" {
  with_server(() => {
    Trio { site: Site { operator, host, acme, globex, volume }, web, .. } = set_up_trio()
    scene.attach_and_detach(operator, volume, web)

    edge = add_wide_container(host, globex, 165_535)
    refused = attach(operator, volume, [edge])
    expect in_the_way(refused) == [1]
    expect refused.text_at("error")
      == "container {edge} and leftover 1 both map host ID 165535, and their tenants have no grant for this volume"

    for id in [add_wide_container(host, globex, 165_536), add_wide_container(host, acme, 90_000)] {
      expect attach(operator, volume, [id]).status() == 200
    }

    expect leftovers(host, volume) == [1]
  })
}

test "any container's other refusal comes before a leftover's" {
  with_server(() => {
    Trio { site: Site { operator, acme, volume, .. }, web, batch, etl, .. } = set_up_trio()
    elsewhere = add_container(scene.add_host(operator, "south"), acme, 0)
    scene.attach_and_detach(operator, volume, web)
    answers = [etl, elsewhere, 99].map(id => scene.refusal(attach(operator, volume, [batch, id])))
    expect answers == ["409 needs_grant", "409 other_host", "400 unknown_container"]
  })
}

test "only its own host clears a leftover, and only by its newest id" {
  with_server(() => {
    Trio { site: Site { operator, host, volume, .. }, ann, gus, web, batch, .. } = set_up_trio()
    (south, logs) = (scene.add_host(operator, "south"), scene.add_volume(host, "logs"))
    for id in 1..=2 {
      scene.attach_and_detach(operator, volume, web)
      expect leftovers(host, volume) == [id]
    }

    expect clear_leftover(host, volume, 1).status() == 404
    expect clear_leftover(south, volume, 2).status() == 404
    expect clear_leftover(host, logs, 2).status() == 404
    for client in [operator, ann] {
      refused = clear_leftover(client, volume, 2)
      expect refused.status() == 401 and refused.body == client.delete("/volumes/{volume}").body
    }

    expect in_the_way(attach(operator, volume, [batch])) == [2]
    for client in [operator, host, ann] { expect listed(client, "/leftovers") == [2] }
    for client in [gus, south] { expect listed(client, "/leftovers").is_empty() }

    expect host.delete("/volumes/{volume}?files_gone=true").status() == 204
    expect listed(operator, "/leftovers").is_empty()
  })
}

// ## Grants

test "an accepted grant lets a container join a leftover, and revoking it detaches that one" {
  with_server(() => {
    Trio { site, ann, gus, web, batch, far, .. } = set_up_trio()
    Site { operator, host, acme, globex, volume } = site
    scene.attach_and_detach(operator, volume, web)
    id = scene.grant(gus, volume, acme).int_at("id")
    waiting = attach(operator, volume, [batch])
    expect in_the_way(waiting) == [1] and waiting.contains("grant is waiting to be accepted")

    expect scene.accept(ann, volume, id).status() == 200
    expect attach(operator, volume, [batch, far]).status() == 200
    expect revoke(ann, volume, id).status() == 204 and attached(host, volume) == [far]
    expect leftovers(host, volume) == [1, 2]
    expect listed(host, "/leftovers", "tenant_id") == [acme, globex]

    expect in_the_way(attach(operator, volume, [web])) == [2]
    expect clear_leftover(host, volume, 2).status() == 204
    expect attach(operator, volume, [web]).status() == 200
    expect scene.refusal(attach(operator, volume, [batch])) == "409 needs_grant"
  })
}

test "a container stops relying on a grant once the leftover is cleared" {
  with_server(() => {
    Trio { site: Site { operator, host, acme, volume, .. }, ann, gus, web, batch, .. } =
      set_up_trio()
    scene.attach_and_detach(operator, volume, web)
    id = agree(gus, volume, acme, ann)
    expect attach(operator, volume, [batch]).status() == 200
    expect clear_leftover(host, volume, 1).status() == 204 and listed(host, "/grants") == [id]

    expect revoke(ann, volume, id).status() == 204
    expect attached(host, volume) == [batch] and leftovers(host, volume).is_empty()
  })
}

test "what one revocation leaves makes others rely only on their own grants" {
  with_server(() => {
    Trio { site, initech, ann, gus, ivy, web, batch, etl, .. } = set_up_trio()
    Site { operator, host, acme, volume, .. } = site
    (anns, ivys) = (agree(gus, volume, acme, ann), agree(gus, volume, initech, ivy))
    expect attach(operator, volume, [web, batch, etl]).status() == 200

    expect revoke(ann, volume, anns).status() == 204 and attached(host, volume) == [etl]
    expect revoke(ivy, volume, ivys).status() == 204 and attached(host, volume).is_empty()
    expect leftovers(host, volume).size == 3

    expect in_the_way(attach(operator, volume, [batch]))
      == leftovers(ann, volume) + leftovers(ivy, volume)
    expect in_the_way(attach(operator, volume, [web, etl])) == leftovers(gus, volume)
  })
}

// ## Room

test "an attach needs room among the leftovers, and a detach never does" {
  with_server(() => {
    Trio { site: Site { operator, host, acme, volume, .. }, web, far, .. } = set_up_trio()
    with db.Pool = db.new_pool(), Db = test_db.of_scene() {
      _ = db.execute("""
        insert into leftover (volume_id, host_id, tenant_id, id_map)
        select {volume}, 1, {acme}, jsonb_build_object('mappings', jsonb_build_array(
          jsonb_build_object('container_start', 0, 'host_start', n, 'count', 1)))
        from generate_series(1, 511) n
        """)
    }

    expect scene.refusal(attach(operator, volume, [web, far])) == "409 too_many_leftovers"
    expect attached(host, volume).is_empty()
    for _ in 0..2 { expect attach(operator, volume, [web]).status() == 200 }
    expect detach(operator, volume, web).status() == 204
    expect test_db.rows("select id from leftover").size == 512

    for id in [web, far] {
      expect scene.refusal(attach(operator, volume, [id])) == "409 too_many_leftovers"
    }

    expect clear_leftover(host, volume, 1).status() == 204
    expect attach(operator, volume, [far]).status() == 200
  })
}
