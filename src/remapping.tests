// A host changes a container's mappings.
import server/db { Db }
import server/scenarios { TestClient }
import server/test_db
import ./scene {
  Stage, add_admin, answer, attach, attached, leftovers, listed, mappings_json, mappings_of,
  register, remap, set_up_stage, snapshot, with_server,
}

with scenarios

const web_at_first: List<(Int, Int, Int)> = [(0, 100_000, 65_536)]
const web_moved: List<(Int, Int, Int)> = [(0, 400_000, 65_536)]

fn single_ids(count: Size) -> List<(Int, Int, Int)> {
  List.filled_by(count, i => (Int(i), Int(i), 1))
}

test "a host changes a container's mappings, and nothing else" {
  with_server(() => {
    Stage { olga, ann, gus, north, south, acme, web, batch, .. } = set_up_stage()
    batch_before = olga.get("/containers").json_at("items.1")
    reply = remap(north, web, web_moved)
    expect reply.status() == 200 and reply.json_at("mappings") == mappings_json(web_moved)
    expect (reply.int_at("id"), reply.int_at("tenant_id")) == (web, acme)
    expect reply.text_at("name") == "web"

    for client in [olga, north, ann] {
      expect client.get("/containers").json_at("items.0") == reply.body
    }

    expect listed(gus, "/containers") == [batch] and listed(south, "/containers").is_empty()
    expect olga.get("/containers").json_at("items.1") == batch_before
    expect listed(olga, "/leftovers").is_empty()
  })
}

test "an attach goes by the new mappings" {
  with_server(() => {
    Stage { olga, north, data, web, batch, .. } = set_up_stage()
    expect attach(olga, data, [batch]).status() == 200
    expect answer(attach(olga, data, [web])) == "409 needs_grant"
    expect remap(north, web, web_moved).status() == 200
    expect attach(olga, data, [web]).status() == 200
  })
}

test "the same mappings in another order change nothing" {
  with_server(() => {
    Stage { olga, north, data, web, .. } = set_up_stage()
    both = web_at_first + [(65_536, 500_000, 1)]
    first = remap(north, web, both)
    expect first.status() == 200 and attach(olga, data, [web]).status() == 200

    before = snapshot(olga)
    again = remap(north, web, both.reversed())
    expect again.status() == 200 and again.body == first.body and snapshot(olga) == before
  })
}

test "new mappings are refused just as they would be at registration" {
  with_server(() => {
    Stage { olga, north, acme, web, .. } = set_up_stage()
    before = snapshot(olga)
    flawed: List<(List<(Int, Int, Int)>, Text)> = [
      ([], "400 no_mappings"),
      ([(0, 400_000, 10), (9, 500_000, 10)], "400 container_overlap"),
      ([(0, 400_000, 10), (10, 400_009, 10)], "400 host_overlap"),
      ([(0, 4_294_967_295, 2)], "400 past_last_id"),
    ]
    for (mappings, expected) in flawed { expect answer(remap(north, web, mappings)) == expected }

    too_many = single_ids(341)
    for mappings in flawed.map(each => each.0) + [too_many, [(0, 0, 0)], [(-1, 0, 1)]] {
      reply = remap(north, web, mappings)
      expect reply.status() == 400 and reply.body == register(north, "db", acme, mappings).body
    }

    for other in [`"tenant_id":1`, `"name":"web"`] {
      body = "\{\"mappings\":{mappings_json(web_moved)},{other}}"
      expect north.put("/containers/{web}/mappings", body).status() == 400
    }

    expect north.put("/containers/{web}/mappings", `{}`).status() == 400
    expect snapshot(olga) == before
    expect remap(north, web, [(0, 4_294_967_295, 1)]).status() == 200
    expect remap(north, web, too_many[..340]).status() == 200
  })
}

test "only a container's own host changes its mappings" {
  with_server(() => {
    Stage { olga, ann, north, south, web, .. } = set_up_stage()
    before = snapshot(olga)
    for mappings in [web_moved, web_at_first] { expect remap(south, web, mappings).status() == 404 }
    expect remap(north, 999_999, web_moved).status() == 404
    for client in [olga, ann] {
      refused = remap(client, web, web_moved)
      expect refused.status() == 401 and refused.body == client.delete("/containers/{web}").body
    }

    expect olga.delete("/hosts/1/key").status() == 204
    expect remap(north, web, web_moved).status() == 401
    expect snapshot(olga) == before
  })
}

test "a change that's repeated under its idempotency key doesn't undo a later one" {
  with_server(() => {
    Stage { north, web, .. } = set_up_stage()
    keyed = north.with_header("idempotency-key", "move")
    first = remap(keyed, web, web_moved)
    expect first.status() == 200 and remap(north, web, web_at_first).status() == 200

    expect remap(keyed, web, web_moved).body == first.body
    expect answer(remap(keyed, web, [(0, 0, 1)])) == "409 key_reused"
    expect mappings_of(north, web) == mappings_json(web_at_first)
  })
}

// ## While it's attached

fn leftover_mappings(client: TestClient, volume_id: Int) -> List<Text> {
  page = client.get("/leftovers?volume_id={volume_id}")
  List.filled_by(page.int_at("items.size"), i => page.json_at("items.{i}.mappings"))
}

test "a container that gains a mapping stays attached, and takes both to its leftover" {
  with_server(() => {
    Stage { olga, north, data, logs, web, .. } = set_up_stage()
    for volume in [data, logs] { expect attach(olga, volume, [web]).status() == 200 }
    both = web_at_first + [(65_536, 500_000, 1)]
    expect remap(north, web, both).status() == 200
    expect attached(north, data) == [web] and attached(north, logs) == [web]
    expect listed(north, "/leftovers").is_empty()

    expect scene.detach(olga, data, web).status() == 204
    expect leftover_mappings(north, data) == [mappings_json(both)]
  })
}

test "host IDs that are given up keep another tenant off each volume until they're cleared" {
  with_server(() => {
    Stage { olga, north, globex, data, logs, web, batch, .. } = set_up_stage()
    for volume in [data, logs] { expect attach(olga, volume, [web]).status() == 200 }
    expect remap(north, web, web_moved).status() == 200

    newcomer = scene.add_container(north, globex, 400_000)
    for volume in [data, logs] {
      expect leftover_mappings(north, volume) == [mappings_json(web_at_first)]
      expect answer(attach(olga, volume, [newcomer])) == "409 needs_grant"
      expect answer(attach(olga, volume, [batch])) == "409 files_remain"
      expect scene.clear_leftover(north, volume, leftovers(north, volume)[0]).status() == 204
      expect attach(olga, volume, [batch]).status() == 200
      expect attached(north, volume) == [web, batch]
    }
  })
}

test "only giving up a host ID leaves a leftover, which replaces any that's the same" {
  with_server(() => {
    Stage { olga, north, data, web, .. } = set_up_stage()
    scene.attach_and_detach(olga, data, web)
    expect attach(olga, data, [web]).status() == 200
    split = [(50_000, 100_000, 1), (0, 100_001, 40_000), (60_000, 140_001, 25_535)]
    expect remap(north, web, split).status() == 200 and leftovers(north, data) == [1]
    expect remap(north, web, web_at_first).status() == 200 and leftovers(north, data) == [1]

    expect remap(north, web, [(0, 100_000, 65_535)]).status() == 200
    expect leftovers(north, data) == [2] and scene.clear_leftover(north, data, 1).status() == 404
  })
}

test "new mappings need a grant on each volume where they'd overlap another tenant's container" {
  with_server(() => {
    Stage { olga, ann, gus, north, globex, data, logs, web, batch, .. } = set_up_stage()
    expect remap(north, web, web_moved).status() == 200
    for volume in [data, logs] { expect attach(olga, volume, [web, batch]).status() == 200 }
    _ = scene.agree(ann, data, globex, gus)

    before = snapshot(olga)
    refused = remap(north, web, web_at_first)
    expect answer(refused) == "409 needs_grant" and snapshot(olga) == before
    expect refused.text_at("error")
      == "volume 2: containers 1 and 2 both map host ID 165000, and their tenants have no grant for this volume"

    id = scene.grant(ann, logs, globex).int_at("id")
    expect remap(north, web, web_at_first).contains("grant is waiting to be accepted")
    expect scene.accept(gus, logs, id).status() == 200
    expect remap(north, web, web_at_first).status() == 200

    expect scene.revoke(gus, logs, id).status() == 204
    expect attached(north, logs).is_empty() and attached(north, data) == [web, batch]
  })
}

test "another tenant's leftover is in the way of new mappings, only where they're attached" {
  with_server(() => {
    Stage { olga, north, data, logs, web, batch, .. } = set_up_stage()
    expect remap(north, web, web_moved).status() == 200
    for volume in [data, logs] { scene.attach_and_detach(olga, volume, batch) }
    expect attach(olga, logs, [web]).status() == 200

    before = snapshot(olga)
    refused = remap(north, web, web_at_first)
    expect answer(refused) == "409 files_remain" and refused.json_at("leftover_ids") == "[2]"
    expect refused.text_at("error").starts_with("volume 2: container 1 and leftover 2 both map")
    expect snapshot(olga) == before

    expect scene.clear_leftover(north, logs, 2).status() == 204
    expect remap(north, web, web_at_first).status() == 200
  })
}

test "two tenants' containers can't swap host IDs on a volume" {
  with_server(() => {
    Stage { olga, north, data, web, batch, .. } = set_up_stage()
    expect remap(north, web, web_moved).status() == 200
    expect attach(olga, data, [web, batch]).status() == 200
    expect remap(north, web, [(0, 0, 1)]).status() == 200
    expect answer(remap(north, batch, web_moved)) == "409 files_remain"
  })
}

test "a container that moves off an overlap stops relying on the grant, but the other doesn't" {
  with_server(() => {
    Stage { olga, ann, gus, north, globex, data, web, batch, .. } = set_up_stage()
    id = scene.agree(ann, data, globex, gus)
    expect attach(olga, data, [web, batch]).status() == 200
    expect remap(north, web, web_moved).status() == 200
    expect scene.revoke(ann, data, id).status() == 204 and attached(north, data) == [web]
  })
}

test "a grant covers the host IDs that its pair later maps" {
  with_server(() => {
    Stage { olga, ann, gus, north, acme, globex, data, web, batch, .. } = set_up_stage()
    id = scene.agree(ann, data, globex, gus)
    expect attach(olga, data, [web, batch]).status() == 200
    expect remap(north, web, [(0, 165_000, 65_536)]).status() == 200
    expect attached(north, data) == [web, batch]

    expect scene.revoke(gus, data, id).status() == 204 and attached(north, data).is_empty()
    tenants = listed(north, "/leftovers", "tenant_id")
    starts = listed(north, "/leftovers", "mappings.0.host_start")
    expect List.filled_by(tenants.size, i => (tenants[i], starts[i])).sorted()
      == [(acme, 100_000), (acme, 165_000), (globex, 165_000)]
  })
}

test "a refusal of new mappings says if the grant is waiting, for a container or a leftover" {
  with_server(() => {
    Stage { olga, ann, north, globex, data, web, batch, .. } = set_up_stage()
    expect remap(north, web, web_moved).status() == 200
    expect attach(olga, data, [web, batch]).status() == 200
    expect scene.grant(ann, data, globex).status() == 201

    by_container = remap(north, web, web_at_first)
    expect answer(by_container) == "409 needs_grant"
    expect by_container.text_at("error")
      == "volume 1: containers 1 and 2 both map host ID 165000, and their tenants' grant is waiting to be accepted"

    expect scene.detach(olga, data, batch).status() == 204
    by_leftover = remap(north, web, web_at_first)
    expect answer(by_leftover) == "409 files_remain"
    expect by_leftover.json_at("leftover_ids") == "[1]"
    expect by_leftover.text_at("error")
      == "volume 1: container 1 and leftover 1 both map host ID 165000, and their tenants' grant is waiting to be accepted"
  })
}

test "a change needs room only if it adds a leftover" {
  with_server(() => {
    Stage { olga, north, acme, data, logs, web, .. } = set_up_stage()
    for volume in [data, logs] { expect attach(olga, volume, [web]).status() == 200 }
    scene.add_leftovers(logs, acme, 510)

    // The first takes the last place, and the second leaves nothing.
    for mapping in [(0, 0, 1), (0, 0, 2)] { expect remap(north, web, [mapping]).status() == 200 }
    before = (snapshot(olga), test_db.rows("select id from leftover order by id"))
    expect answer(remap(north, web, web_moved)) == "409 too_many_leftovers"
    expect (snapshot(olga), test_db.rows("select id from leftover order by id")) == before

    // What this gives up is there already, so it's only replaced.
    expect scene.clear_leftover(north, logs, 1).status() == 204
    for mappings in [web_at_first, [(0, 0, 2)]] {
      expect remap(north, web, mappings).status() == 200
    }

    expect test_db.rows("select id from leftover where volume_id = 2").size == 511
  })
}

test "a change with over 500,000 mappings to check is refused, unless it changes nothing" {
  with_server(() => {
    Stage { olga, ann, north, acme, globex, data, logs, web, .. } = set_up_stage()
    large = register(north, "large", acme, single_ids(340)).int_at("id")
    expect attach(olga, logs, [large]).status() == 200
    expect attach(olga, data, [web]).status() == 200
    with db.Pool = db.new_pool(), Db = test_db.of_scene() {
      _ = db.execute("""
        insert into leftover (volume_id, host_id, tenant_id, id_map)
        select {logs}, host_id, tenant_id, id_map from container, generate_series(1, 1469)
        where id = {large}
        """)
    }

    // Another volume's rows don't count. No route could have left so many on one.
    expect remap(north, web, web_moved).status() == 200

    // With 1,470 lists of 340 and a grant, 190 new mappings are just at the limit.
    expect scene.grant(ann, logs, globex).status() == 201
    for (count, expected) in [(340, "200"), (191, "409 too_much_to_check"), (190, "200")] {
      expect answer(remap(north, large, single_ids(count))) == expected
    }
  })
}
