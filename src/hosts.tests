import tasks
import server/scenarios { anonymous }
import ./scene { issue_key, log_in_operator, named, refusal, with_server }

with scenarios

test "each host signs in with its own key" {
  with_server(() => {
    operator = log_in_operator()
    (north, south) = (scene.add_host(operator, "north"), scene.add_host(operator, "south"))
    expect north.get("/host").text_at("name") == "north"
    expect south.get("/host").text_at("name") == "south"
    expect operator.get("/hosts").int_at("items.size") == 2
    expect refusal(operator.post("/hosts", named("north"))) == "409 name_taken"

    expect north.post("/hosts", named("west")).status() == 401
    expect operator.get("/host").status() == 401 and anonymous().get("/host").status() == 401
  })
}

test "a key takes the operator's password, and a host that exists" {
  with_server(() => {
    operator = log_in_operator()
    north = scene.add_host(operator, "north")
    expect refusal(operator.post("/hosts/1/key", `{"password":"a guess"}`)) == "403 bad_password"
    expect operator.post("/hosts/2/key", json.object().put("password", scene.password).finish())
        .status()
      == 404
    expect north.get("/host").status() == 200
  })
}

test "a key stops working when it's replaced or revoked" {
  with_server(() => {
    operator = log_in_operator()
    (first, other) = (scene.add_host(operator, "north"), scene.add_host(operator, "south"))
    second = issue_key(operator, 1)
    expect first.get("/host").status() == 401 and second.get("/host").status() == 200
    expect operator.delete("/hosts/1/key").status() == 204
    expect second.get("/host").status() == 401 and other.get("/host").status() == 200
  })
}

test "of keys that are issued at once, only one works" {
  with_server(() => {
    operator = log_in_operator()
    _ = operator.post("/hosts", named("north"))
    clients = tasks.map_index(3, _ => issue_key(operator, 1))
    expect clients.count(client => client.get("/host").status() == 200) == 1
  })
}
