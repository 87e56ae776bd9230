import json
import tasks
import server/scenarios { TestClient }
import ./scene {
  Site, add_operator, answer, id_of, operator_names, password, set_up_site, with_server,
}

with scenarios

test "only operators list the operators, a page at a time" {
  with_server(() => {
    Site { olga, north, acme, .. } = set_up_site()
    ann = scene.add_admin(olga, acme, "ann")
    _ = add_operator("otto")
    expect operator_names(olga) == ["olga", "otto"]
    expect ann.get("/operators").status() == 403 and north.get("/operators").status() == 401

    first = olga.get("/operators?limit=1")
    last = olga.get("/operators?limit=1&after={first.text_at("next")}")
    expect [first, last].map(page => page.json_at("items")).sorted()
      == ["olga", "otto"].map(name => "[\{\"id\":\"{id_of(name)}\",\"name\":\"{name}\"}]").sorted()
    expect not last.contains("next")
  })
}

test "a removal takes an operator's own password, and another operator's id" {
  with_server(() => {
    Site { olga, north, acme, .. } = set_up_site()
    (ann, otto) = (scene.add_admin(olga, acme, "ann"), add_operator("otto"))
    expect answer(scene.remove_operator(otto, id_of("olga"), "a guess")) == "403 bad_password"
    expect answer(scene.remove_operator(otto, id_of("otto"))) == "409 is_self"
    for id in [id_of("ann"), "nobody"] { expect scene.remove_operator(otto, id).status() == 404 }
    expect scene.remove_operator(ann, id_of("olga")).status() == 403
    expect scene.remove_operator(north, id_of("olga")).status() == 401
    expect operator_names(olga) == ["olga", "otto"] and ann.get("/grants").status() == 200
  })
}

test "a removed operator is signed out for good, and what they made goes on working" {
  with_server(() => {
    Site { olga, north, acme, data, .. } = set_up_site()
    ann = scene.add_admin(olga, acme, "ann")
    container = scene.add_container(north, acme, 100)
    expect scene.attach(olga, data, [container]).status() == 200
    (otto, id, second_session) = (add_operator("otto"), id_of("olga"), scene.log_in("olga"))

    expect scene.remove_operator(otto, id).status() == 204
    for client in [olga, second_session] { expect client.get("/tenants").status() == 401 }
    expect scene.remove_operator(otto, id).status() == 404
    for name in ["otto", "olga", "Olga", " olga "] {
      scene.start_with_operator(name)
      expect scene.try_login("olga", password).status() == 401 and operator_names(otto) == ["otto"]
    }

    expect scene.attached(north, data) == [container]
    expect north.post("/volumes", scene.named("logs")).status() == 201
    for admin in [ann, scene.log_in("ann")] { expect scene.attached(admin, data) == [container] }
    expect otto.delete("/hosts/1/key").status() == 204 and north.get("/host").status() == 401
  })
}

test "of two who remove the same operator at once, one is told that they've gone" {
  with_server(() => {
    (others, id) = ([add_operator("otto"), add_operator("opal")], id_of("olga"))
    statuses = simulate(
      only: [],
      () => tasks.map_index(2, i => scene.remove_operator(others[i], id).status()),
    )
    expect statuses.sorted() == [204, 404]
  })
}

test "three operators who each remove the next at once leave just those who weren't removed" {
  with_server(() => {
    names = ["olga", "opal", "otto"]
    (clients, ids) = (names.map(name => add_operator(name)), names.map(name => id_of(name)))
    statuses = simulate(
      only: [],
      () => tasks.map_index(3, i => scene.remove_operator(clients[i], ids[(i + 1) % 3]).status()),
    )

    expect statuses.has(204) and statuses.has(401) and statuses.all(status => status is 204 | 401)
    for i, client in clients {
      was_removed = statuses[(i + 2) % 3] == 204
      expect client.get("/operators").status() == if was_removed { 401 } else { 200 }
    }
  })
}

// ## What a removed operator made

// One optional field of each item in a list.
fn texts_of(client: TestClient, path: Str, field: Str) -> List<Text?> {
  page = json.parse(client.get(path).body)
  page.at("items").items().map(item => item.at(field).opt_text())
}

test "an operator can tell who made each host's key, and who added each admin" {
  with_server(() => {
    scene.Stage { north, acme, .. } = scene.set_up_stage()
    otto = add_operator("otto")
    (olgas, ottos) = (id_of("olga"), id_of("otto"))
    _ = (scene.add_admin(otto, acme, "amy"), scene.issue_key(otto, 2))
    expect otto.post("/hosts", scene.named("east")).status() == 201
    expect scene.remove_operator(otto, olgas).status() == 204

    expect texts_of(otto, "/hosts", "key_made_by") == [some(olgas), some(ottos), none]
    admins = otto.get("/tenants/{acme}/admins")
    for (name, id) in [("ann", olgas), ("amy", ottos)] {
      expect admins.body.contains("\"name\":\"{name}\",\"added_by\":\"{id}\"")
    }

    expect not north.get("/host").contains("key_made_by")
    _ = scene.issue_key(otto, 1)
    expect otto.get("/hosts").text_at("items.0.key_made_by") == ottos
    expect otto.delete("/hosts/1/key").status() == 204
    expect otto.get("/hosts").json_at("items.0") == `{"id":1,"name":"north"}`
  })
}

type Either = Int where 0 <= it < 2
type Doing = issue_key(host: Either) | revoke_key(host: Either) | add_admin
type Doings = List<(Either, Doing)> where it.size <= 8

test "every key and admin that still works is listed with the operator who made it" (
  doings: Doings,
) {
  set_time_limit(10m)
  with_server(() => {
    names = ["olga", "otto"]
    (operators, ids) = (names.map(name => add_operator(name)), names.map(name => id_of(name)))
    acme = scene.add_tenant(operators[0], "acme")
    for name in ["north", "south"] { _ = operators[0].post("/hosts", scene.named(name)) }

    var keys = List<(TestClient, Text)>(), added_by = Map<Text?, Text?>()
    for i, (by, doing) in doings {
      match doing {
        :issue_key(host) => keys.push((scene.issue_key(operators[by], host + 1), ids[by]))
        :revoke_key(host) => expect operators[by].delete("/hosts/{host + 1}/key").status() == 204
        :add_admin => {
          _ = scene.add_admin(operators[by], acme, "admin{i}")
          added_by[some(id_of("admin{i}"))] = some(ids[by])
        }
      }
    }

    expect scene.remove_operator(operators[1], ids[0]).status() == 204
    var key_made_by: List<Text?> = [none, none]
    for (key, maker) in keys {
      reply = key.get("/host")
      if reply.status() == 200 { key_made_by[reply.int_at("id") - 1] = maker }
    }

    expect texts_of(operators[1], "/hosts", "key_made_by") == key_made_by
    path = "/tenants/{acme}/admins"
    admin_ids = texts_of(operators[1], path, "id")
    expect admin_ids.size == added_by.size
    expect texts_of(operators[1], path, "added_by") == admin_ids.map(id => added_by[id])
  })
}
