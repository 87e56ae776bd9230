// Helpers for the tests that run the real server beside an empty database.
import json
import server/db { Db, Schema }
import server/scenarios { Reply, TestClient, anonymous, as_user, start }
import server/test_db
import ./database
import ./main

pub const password: Str = "a password for tests"
pub const settings: [Str] = ["OPERATOR_NAME=olga", "OPERATOR_PASSWORD={password}"]

pub fn with_server(scene: fn()) {
  test_db.run(main.main, database.Migrations.steps, settings: settings, scene)
}

pub fn credentials(name: Str, with_password: Str) -> Text {
  json.object().put("name", name).put("password", with_password).finish()
}

// The body of a request that confirms the caller's password.
pub fn own_password() -> Text { json.object().put("password", password).finish() }

pub fn try_login(name: Str, with_password: Str) -> Reply {
  anonymous().post("/login", credentials(name, with_password))
}

pub fn log_in(name: Str) -> TestClient { as_user(name).with_login(try_login(name, password)) }

pub fn log_in_operator() -> TestClient { log_in("olga") }

pub fn start_with_operator(name: Str) {
  start(["OPERATOR_NAME={name}", "OPERATOR_PASSWORD={password}"])
}

pub fn add_operator(name: Str) -> TestClient {
  start_with_operator(name)
  log_in(name)
}

pub fn id_of(name: Str) -> Text { try_login(name, password).text_at("id") }

pub fn remove_operator(operator: TestClient, id: Str, with_password: Str = password) -> Reply {
  operator.post("/operators/{id}/remove", json.object().put("password", with_password).finish())
}

pub fn operator_names(operator: TestClient) -> List<Text> {
  page = operator.get("/operators")
  List.filled_by(page.int_at("items.size"), i => page.text_at("items.{i}.name")).sorted()
}

pub fn named(name: Str) -> Text { json.object().put("name", name).finish() }

pub fn issue_key(operator: TestClient, host_id: Int) -> TestClient {
  reply = operator.post("/hosts/{host_id}/key", own_password())
  as_user("host {host_id}").with_header("authorization", "Bearer {reply.text_at("key")}")
}

// Returns a client that signs in with the new host's key.
pub fn add_host(operator: TestClient, name: Str) -> TestClient {
  issue_key(operator, operator.post("/hosts", named(name)).int_at("id"))
}

pub fn add_tenant(operator: TestClient, name: Str) -> Int {
  operator.post("/tenants", named(name)).int_at("id")
}

pub fn add_admin(operator: TestClient, tenant_id: Int, name: Str) -> TestClient {
  expect operator.post("/tenants/{tenant_id}/admins", credentials(name, password)).status() == 201
  log_in(name)
}

// Each mapping is a container start, a host start and a count.
pub fn mappings_json(mappings: [(Int, Int, Int)]) -> Text {
  items = mappings.map(((container_start, host_start, count)) => {
    "\{\"container_start\":{container_start},\"host_start\":{host_start},\"count\":{count}}"
  })

  "[{items.join(",")}]"
}

pub fn register(host: TestClient, name: Str, tenant_id: Int, mappings: [(Int, Int, Int)]) -> Reply {
  host.post(
    "/containers",
    "\{\"name\":{json.quote(name)},\"tenant_id\":{tenant_id},\"mappings\":{mappings_json(mappings)}}",
  )
}

pub fn remap(host: TestClient, container_id: Int, mappings: [(Int, Int, Int)]) -> Reply {
  host.put("/containers/{container_id}/mappings", "\{\"mappings\":{mappings_json(mappings)}}")
}

// A container's mappings as they're listed, to compare with `mappings_json`.
pub fn mappings_of(client: TestClient, container_id: Int) -> Text {
  at = listed(client, "/containers").find(container_id) else panic("the container is listed")
  client.get("/containers").json_at("items.{at}.mappings")
}

pub fn add_volume(host: TestClient, name: Str) -> Int {
  host.post("/volumes", named(name)).int_at("id")
}

// Registers a container with one mapping of ten IDs, and returns its id.
pub fn add_container(host: TestClient, tenant_id: Int, host_start: Int) -> Int {
  register(host, "{tenant_id} at {host_start}", tenant_id, [(0, host_start, 10)]).int_at("id")
}

pub fn attach(client: TestClient, volume_id: Int, container_ids: [Int]) -> Reply {
  client.post(
    "/volumes/{volume_id}/attachments",
    json.object().put("container_ids", container_ids).finish(),
  )
}

pub fn attached(client: TestClient, volume_id: Int) -> List<Int> {
  listed(client, "/attachments?volume_id={volume_id}", "container_id")
}

pub fn detach(client: TestClient, volume_id: Int, container_id: Int) -> Reply {
  client.delete("/volumes/{volume_id}/attachments/{container_id}")
}

pub fn attach_and_detach(operator: TestClient, volume_id: Int, container_id: Int) {
  expect attach(operator, volume_id, [container_id]).status() == 200
  expect detach(operator, volume_id, container_id).status() == 204
}

pub fn leftovers(client: TestClient, volume_id: Int) -> List<Int> {
  listed(client, "/leftovers?volume_id={volume_id}")
}

// Writes `count` leftovers by SQL, which is quicker than detaching so many containers. They have
// one host ID each, from 1 up.
pub fn add_leftovers(volume_id: Int, tenant_id: Int, count: Int) {
  with db.Pool = db.new_pool(), Db = test_db.of_scene() {
    _ = db.execute("""
      insert into leftover (volume_id, host_id, tenant_id, id_map)
      select id, host_id, {tenant_id}, jsonb_build_object('mappings', jsonb_build_array(
        jsonb_build_object('container_start', 0, 'host_start', n, 'count', 1)))
      from volume, generate_series(1, {count}::bigint) n where id = {volume_id} order by n
      """)
  }
}

pub fn clear_leftover(client: TestClient, volume_id: Int, leftover_id: Int) -> Reply {
  client.delete("/volumes/{volume_id}/leftovers/{leftover_id}")
}

pub fn grant(admin: TestClient, volume_id: Int, other_tenant_id: Int) -> Reply {
  admin.post(
    "/volumes/{volume_id}/grants",
    json.object().put("other_tenant_id", other_tenant_id).finish(),
  )
}

pub fn accept(admin: TestClient, volume_id: Int, grant_id: Int) -> Reply {
  admin.post("/volumes/{volume_id}/grants/{grant_id}/accept", "")
}

// Has one admin record a grant and another accept it, and returns its id.
pub fn agree(admin: TestClient, volume_id: Int, other_tenant_id: Int, other: TestClient) -> Int {
  id = grant(admin, volume_id, other_tenant_id).int_at("id")
  expect accept(other, volume_id, id).status() == 200
  id
}

pub fn revoke(admin: TestClient, volume_id: Int, grant_id: Int) -> Reply {
  admin.delete("/volumes/{volume_id}/grants/{grant_id}")
}

// The least that a scene needs: the operator Olga, the tenants acme and globex, and the host north
// with its volume data. A test starts from this if it chooses its own containers, or if it's
// simulated, since a shorter scene is tried in more orders.
pub data Site { olga: TestClient, north: TestClient, acme: Int, globex: Int, data: Int }

pub fn set_up_site() -> Site {
  olga = log_in_operator()
  north = add_host(olga, "north")
  (acme, globex) = (add_tenant(olga, "acme"), add_tenant(olga, "globex"))
  Site { olga, north, acme, globex, data: add_volume(north, "data") }
}

// A site with the usual cast. Ann is acme's admin and Gus is globex's, and south is another host.
// North also has the volume logs, and runs acme's web and globex's batch, whose host IDs overlap.
// Nothing is attached.
pub data Stage {
  olga: TestClient,
  ann: TestClient,
  gus: TestClient,
  north: TestClient,
  south: TestClient,
  acme: Int,
  globex: Int,
  data: Int,
  logs: Int,
  web: Int,
  batch: Int,
}

pub fn set_up_stage() -> Stage {
  Site { olga, north, acme, globex, data } = set_up_site()
  Stage {
    olga,
    ann: add_admin(olga, acme, "ann"),
    gus: add_admin(olga, globex, "gus"),
    north,
    south: add_host(olga, "south"),
    acme,
    globex,
    data,
    logs: add_volume(north, "logs"),
    web: register(north, "web", acme, [(0, 100_000, 65_536)]).int_at("id"),
    batch: register(north, "batch", globex, [(0, 165_000, 65_536)]).int_at("id"),
  }
}

// The lists of all that hosts and admins can change.
pub const lists: List<Text> = ["/containers", "/volumes", "/leftovers", "/attachments", "/grants"]

// Compare two of these to see that nothing has changed.
pub fn snapshot(operator: TestClient) -> List<Text> { lists.map(path => operator.get(path).body) }

// One field of each item in a list's first page.
pub fn listed(client: TestClient, path: Str, field: Str = "id") -> List<Int> {
  page = client.get(path)
  List.filled_by(page.int_at("items.size"), i => page.int_at("items.{i}.{field}"))
}

// The status, and the error's code if it has one, as in "204" or "409 name_taken".
pub fn answer(reply: Reply) -> Text {
  has_code = reply.status() >= 400 and json.parse(reply.body).at("code").opt_text() is not none
  if has_code { "{reply.status()} {reply.text_at("code")}" } else { "{reply.status()}" }
}
