import tasks
import server/db { Db }
import server/scenarios
import server/test_db
import ./scene { Stage, add_host, add_volume, answer, listed, log_in_operator, named, with_server }

with scenarios

test "a host sees and removes only its own volumes" {
  with_server(() => {
    operator = log_in_operator()
    (north, south) = (add_host(operator, "north"), add_host(operator, "south"))
    (first, second) = (add_volume(north, "data"), add_volume(south, "data"))
    expect answer(north.post("/volumes", named("data"))) == "409 name_taken"
    expect listed(north, "/volumes") == [first] and listed(south, "/volumes") == [second]
    expect listed(operator, "/volumes") == [first, second]

    expect south.delete("/volumes/{first}").status() == 404
    expect north.delete("/volumes/{first}").status() == 204
    expect listed(operator, "/volumes") == [second]
  })
}

test "a volume with leftovers is removed only if its host says that the files are gone" {
  with_server(() => {
    Stage { olga, ann, north, south, globex, data, logs, web, batch, .. } = scene.set_up_stage()
    path = "/volumes/{data}"
    expect scene.attach(olga, data, [web]).status() == 200
    for query in ["", "?files_gone=true"] {
      expect answer(north.delete(path + query)) == "409 attached"
    }

    expect scene.detach(olga, data, web).status() == 204
    for query in ["", "?files_gone=false"] {
      refused = north.delete(path + query)
      expect answer(refused) == "409 files_remain" and refused.json_at("leftover_ids") == "[1]"
    }

    for value in ["maybe", "", "1", "on", "yes", "TRUE", "true&files_gone=false"] {
      refused = north.delete("{path}?files_gone={value}")
      expect refused.status() == 400 and refused.text_at("field") == "files_gone"
    }

    for query in ["", "?files_gone=true"] { expect south.delete(path + query).status() == 404 }
    expect answer(scene.attach(olga, data, [batch])) == "409 files_remain"
    expect north.delete("{path}?files_gone=true").status() == 204
    expect listed(olga, "/leftovers").is_empty()

    expect scene.grant(ann, logs, globex).status() == 201
    expect north.delete("/volumes/{logs}").status() == 204
  })
}

test "a refused removal lists just that volume's leftovers, unless something is attached" {
  with_server(() => {
    Stage { olga, north, acme, data, logs, web, .. } = scene.set_up_stage()
    other = scene.add_container(north, acme, 0)
    for (volume, container) in [(data, web), (logs, web), (data, other), (data, web)] {
      scene.attach_and_detach(olga, volume, container)
    }

    expect north.delete("/volumes/{data}").json_at("leftover_ids") == "[3,4]"
    expect scene.attach(olga, data, [web]).status() == 200
    expect answer(north.delete("/volumes/{data}")) == "409 attached"
  })
}

test "requests that race for a host's last volume don't exceed its quota" {
  with_server(() => {
    operator = log_in_operator()
    (north, south) = (add_host(operator, "north"), add_host(operator, "south"))
    with db.Pool = db.new_pool(), Db = test_db.of_scene() {
      _ = db.execute(
        "insert into volume (host_id, name) select 1, n::text from generate_series(1, 9999) n"
      )
    }

    statuses = tasks.map_index(3, i => north.post("/volumes", named("last {i}")).status())
    expect statuses.sorted() == [201, 409, 409]
    expect south.post("/volumes", named("data")).status() == 201
  })
}
