// A host repeats a change under its idempotency key.
import server/scenarios { TestClient }
import ./scene { Stage, issue_key, named, refusal, remap, set_up_stage, with_server }

with scenarios

fn under(key: Str, client: TestClient) -> TestClient { client.with_header("idempotency-key", key) }

test "a change that's repeated with the host's new key doesn't undo a later one" {
  with_server(() => {
    Stage { olga, north, data, web, .. } = set_up_stage()
    expect scene.attach(olga, data, [web]).status() == 200
    first = remap(under("k1", north), web, [(0, 400_000, 65_536)])
    expect remap(under("k2", north), web, [(0, 500_000, 65_536)]).status() == 200
    before = scene.all_lists(olga)

    renewed = issue_key(olga, 1)
    repeat = remap(under("k1", renewed), web, [(0, 400_000, 65_536)])
    expect repeat.status() == 200 and repeat.body == first.body
    expect scene.mappings_of(olga, web) == scene.mappings_json([(0, 500_000, 65_536)])
    expect scene.listed(olga, "/leftovers", "mappings.0.host_start") == [100_000, 400_000]

    expect remap(under("k1", north), web, [(0, 400_000, 65_536)]).status() == 401
    expect refusal(remap(under("k2", renewed), web, [(0, 600_000, 65_536)])) == "409 key_reused"
    expect scene.all_lists(olga) == before
  })
}

test "a host's repeats outlast its key's revocation, and aren't another host's" {
  with_server(() => {
    Stage { olga, north, south, logs, .. } = set_up_stage()
    spare = scene.add_volume(under("k3", north), "spare")
    expect under("k4", north).delete("/volumes/{logs}").status() == 204
    expect olga.delete("/hosts/1/key").status() == 204

    renewed = issue_key(olga, 1)
    repeat = under("k3", renewed).post("/volumes", named("spare"))
    expect repeat.status() == 201 and repeat.int_at("id") == spare
    expect under("k4", renewed).delete("/volumes/{logs}").status() == 204

    other = under("k3", south).post("/volumes", named("spare"))
    expect other.status() == 201 and other.int_at("id") != spare and other.int_at("host_id") == 2
  })
}
