import server/scenarios { anonymous }
import ./scene { Stage, set_up_stage, with_server }

with scenarios

test "a filter that's empty, misspelled or another list's is refused" {
  with_server(() => {
    Stage { north, data, .. } = set_up_stage()
    for (path, name) in [
      ("/attachments?container_id=", "container_id"),
      ("/leftovers?volumeId=1", "volumeId"),
      ("/grants?volume_id=", "volume_id"),
      ("/leftovers?container_id=1", "container_id"),
      ("/containers?volume_id=1", "volume_id"),
      ("/leftovers?volume_id=1&volume_id%5B%5D=2", "volume_id[]"),
    ] {
      refused = north.get(path)
      expect refused.status() == 400 and refused.text_at("error").starts_with("{name}: ")
    }

    expect north.get("/leftovers?volume_id={data}&after=").status() == 200
    expect anonymous().get("/healthz?probe=1").status() == 200
  })
}

test "an attach that asks for a dry run is refused" {
  with_server(() => {
    Stage { olga, data, web, .. } = set_up_stage()
    reply = olga.post("/volumes/{data}/attachments?dry_run=true", "\{\"container_ids\":[{web}]}")
    expect reply.status() == 400 and scene.attached(olga, data).is_empty()
  })
}

// No parameter takes these values, so a route that doesn't refuse one has ignored it.
test "no route but the health check ignores a query parameter" {
  set_time_limit(10m)
  with_server(() => {
    Stage { olga, ann, north, .. } = set_up_stage()
    before = scene.snapshot(olga)
    name = each("after", "limit", "volume_id", "container_id", "files_gone", "id", "dry_run")
    values: List<Text> = if name == "after" { ["=junk"] } else { ["=junk", "=", ""] }
    for (method, pattern) in scenarios.served_routes() {
      if pattern == "/healthz" { continue }
      for value in values {
        path = "{scenarios.fill_in_path(pattern, ["1"])[0]}?{name}{value}"
        replies = [olga, ann, north].map(client => client.call(method, path, ""))
        admitted = replies.filter(reply => reply.status() is not 401 | 403)
        expect not admitted.is_empty()
        for reply in admitted {
          expect reply.status() == 400 and reply.text_at("error").starts_with(name)
        }
      }
    }

    expect scene.snapshot(olga) == before
  })
}

test "every list takes a limit and an empty after" {
  with_server(() => {
    Stage { olga, .. } = set_up_stage()
    for (method, pattern) in scenarios.served_routes() {
      if method != "GET" or pattern == "/host" { continue }
      path = "{scenarios.fill_in_path(pattern, ["1"])[0]}?limit=1&after="
      expect olga.get(path).status() == 200 and olga.call("HEAD", path, "").status() == 200
    }
  })
}

test "a caller who isn't signed in gets 401, whatever the query" {
  with_server(() => expect anonymous().get("/leftovers?volumeId=1").status() == 401)
}

test "a bad query is refused after the caller's role, and before the route's own refusals" {
  with_server(() => {
    Stage { olga, ann, north, data, web, .. } = set_up_stage()
    expect [north, ann, olga].map(client => client.get("/hosts?x=1").status()) == [401, 403, 400]

    expect scene.attach(olga, data, [web]).status() == 200
    expect north.delete("/volumes/{data}?files_gone=maybe").status() == 400
  })
}

test "a filter that's sent twice, or is null, is refused" {
  with_server(() => {
    Stage { north, .. } = set_up_stage()
    for path in ["/attachments?volume_id=1&volume_id=1", "/grants?volume_id=null"] {
      refused = north.get(path)
      expect refused.status() == 400 and refused.text_at("error").starts_with("volume_id: ")
    }
  })
}
