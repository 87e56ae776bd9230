import server/scenarios
import ./scene { answer, log_in_operator, named, with_server }

with scenarios

test "each tenant has a name of its own" {
  with_server(() => {
    operator = log_in_operator()
    expect operator.post("/tenants", named("acme")).status() == 201
    expect answer(operator.post("/tenants", named("acme"))) == "409 name_taken"
    expect operator.post("/tenants", named("")).status() == 400
    expect operator.get("/tenants").json_at("items") == `[{"id":1,"name":"acme"}]`
  })
}
