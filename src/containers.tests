import tasks
import server/db { Db }
import server/scenarios
import server/test_db
import ./scene { add_host, add_tenant, answer, listed, log_in_operator, with_server }

with scenarios

test "a host registers a container with its mappings" {
  with_server(() => {
    operator = log_in_operator()
    (host, acme) = (add_host(operator, "north"), add_tenant(operator, "acme"))
    reply = scene.register(host, "web", acme, [(0, 200_000, 1), (1, 100_000, 65_535)])
    expect reply.status() == 201
    expect reply.json_at("mappings.0") == `{"container_start":1,"host_start":100000,"count":65535}`
    expect reply.json_at("mappings.1") == `{"container_start":0,"host_start":200000,"count":1}`
    expect host.get("/containers").json_at("items.0") == reply.body

    expect answer(scene.register(host, "web", acme, [(0, 0, 1)])) == "409 name_taken"
    expect answer(scene.register(host, "db", acme + 1, [(0, 0, 1)])) == "400 unknown_tenant"
    expect scene.register(operator, "db", acme, [(0, 0, 1)]).status() == 401
  })
}

test "mappings that overlap, or leave the 32-bit IDs, are refused" {
  with_server(() => {
    operator = log_in_operator()
    (host, acme) = (add_host(operator, "north"), add_tenant(operator, "acme"))
    flawed: List<(List<(Int, Int, Int)>, Text)> = [
      ([], "400 no_mappings"),
      ([(0, 100, 10), (9, 200, 10)], "400 container_overlap"),
      ([(0, 100, 10), (10, 109, 10)], "400 host_overlap"),
      ([(0, 4_294_967_295, 2)], "400 past_last_id"),
      ([(4_294_967_295, 0, 2)], "400 past_last_id"),
    ]
    for (mappings, expected) in flawed {
      expect answer(scene.register(host, "web", acme, mappings)) == expected
    }

    for mapping in [(-1, 0, 1), (0, -1, 1), (0, 0, 0), (0, 1 << 32, 1), (0, 1, Int.max_value())] {
      expect scene.register(host, "web", acme, [mapping]).status() == 400
    }

    too_many = List.filled_by(341, i => (Int(i), Int(i), 1))
    expect scene.register(host, "web", acme, too_many).status() == 400
    expect listed(operator, "/containers").is_empty()
    expect scene.register(host, "web", acme, too_many[..340]).status() == 201
    expect scene.register(host, "whole", acme, [(0, 0, 1 << 32)]).status() == 201
  })
}

test "a host sees and removes only its own containers" {
  with_server(() => {
    operator = log_in_operator()
    (north, south) = (add_host(operator, "north"), add_host(operator, "south"))
    acme = add_tenant(operator, "acme")
    first = scene.register(north, "web", acme, [(0, 100, 10)]).int_at("id")
    second = scene.register(south, "web", acme, [(0, 100, 10)]).int_at("id")
    expect listed(north, "/containers") == [first] and listed(south, "/containers") == [second]
    expect listed(operator, "/containers") == [first, second]

    expect south.delete("/containers/{first}").status() == 404
    expect north.delete("/containers/{first}").status() == 204
    expect listed(operator, "/containers") == [second]
  })
}

test "a host has at most 10,000 containers, even if requests race for the last" {
  with_server(() => {
    operator = log_in_operator()
    (north, south) = (add_host(operator, "north"), add_host(operator, "south"))
    (acme, globex) = (add_tenant(operator, "acme"), add_tenant(operator, "globex"))
    first = scene.add_container(north, acme, 100)
    with db.Pool = db.new_pool(), Db = test_db.of_scene() {
      _ = db.execute("""
        insert into container (host_id, tenant_id, name, id_map)
        select host_id, tenant_id, n::text, id_map from container, generate_series(2, 9999) n
        """)
    }

    // The limit is the host's, so it's no help that these are another tenant's.
    replies = tasks.map_index(3, i => scene.register(north, "last {i}", globex, [(0, 0, 1)]))
    expect replies.map(reply => reply.status()).sorted() == [201, 409, 409]
    expect replies.count(reply => reply.contains("at most 10,000 containers")) == 2
    expect test_db.rows("select count(*) from container") == [[some("10000")]]
    expect scene.register(south, "web", acme, [(0, 0, 1)]).status() == 201

    expect north.delete("/containers/{first}").status() == 204
    expect scene.register(north, "web", acme, [(0, 0, 1)]).status() == 201
    expect scene.register(north, "db", acme, [(0, 0, 1)]).status() == 409
  })
}

test "a name has 1 to 253 characters, however many bytes they take" {
  with_server(() => {
    operator = log_in_operator()
    (host, acme) = (add_host(operator, "north"), add_tenant(operator, "acme"))
    for (size, status) in [(0, 400), (1, 201), (253, 201), (254, 400)] {
      name = "é".repeat(size)
      expect scene.register(host, name, acme, [(0, 0, 1)]).status() == status
      for (client, path) in [(host, "/volumes"), (operator, "/tenants"), (operator, "/hosts")] {
        expect client.post(path, scene.named(name)).status() == status
      }
    }
  })
}
