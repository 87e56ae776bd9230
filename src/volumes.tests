import tasks
import server/db { Db }
import server/scenarios
import server/test_db
import ./scene { add_host, add_volume, listed, log_in_operator, named, refusal, with_server }

with scenarios

test "a host sees and removes only its own volumes" {
  with_server(() => {
    operator = log_in_operator()
    (north, south) = (add_host(operator, "north"), add_host(operator, "south"))
    (first, second) = (add_volume(north, "data"), add_volume(south, "data"))
    expect refusal(north.post("/volumes", named("data"))) == "409 name_taken"
    expect listed(north, "/volumes") == [first] and listed(south, "/volumes") == [second]
    expect listed(operator, "/volumes") == [first, second]

    expect south.delete("/volumes/{first}").status() == 404
    expect north.delete("/volumes/{first}").status() == 204
    expect listed(operator, "/volumes") == [second]
  })
}

test "requests that race for a host's last volume don't exceed its quota" {
  with_server(() => {
    operator = log_in_operator()
    (north, south) = (add_host(operator, "north"), add_host(operator, "south"))
    with db.Pool = db.new_pool(), Db = test_db.of_scene() {
      _ = db.execute(
        "insert into volume (host_id, name) select 1, n::text from generate_series(1, 9999) n"
      )
    }

    statuses = tasks.map_index(3, i => north.post("/volumes", named("last {i}")).status())
    expect statuses.sorted() == [201, 409, 409]
    expect south.post("/volumes", named("data")).status() == 201
  })
}
