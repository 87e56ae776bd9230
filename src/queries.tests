import server/scenarios { anonymous }
import ./scene { Stage, set_up_stage, with_server }

with scenarios

test "a filter that's empty, misspelled or another list's is refused" {
  with_server(() => {
    Stage { north, data, .. } = set_up_stage()
    for (path, name) in [
      ("/attachments?container_id=", "container_id"),
      ("/leftovers?volumeId=1", "volumeId"),
      ("/grants?volume_id=", "volume_id"),
      ("/leftovers?container_id=1", "container_id"),
      ("/containers?volume_id=1", "volume_id"),
      ("/leftovers?volume_id=1&volume_id%5B%5D=2", "volume_id[]"),
    ] {
      refused = north.get(path)
      expect refused.status() == 400 and refused.text_at("error").starts_with("{name}: ")
    }

    expect north.get("/leftovers?volume_id={data}&after=").status() == 200
    expect anonymous().get("/healthz?probe=1").status() == 200
  })
}

test "an attach that asks for a dry run is refused" {
  with_server(() => {
    Stage { olga, data, web, .. } = set_up_stage()
    reply = olga.post("/volumes/{data}/attachments?dry_run=true", "\{\"container_ids\":[{web}]}")
    expect reply.status() == 400 and scene.attached(olga, data).is_empty()
  })
}
