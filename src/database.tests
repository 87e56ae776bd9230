import server/db { Db }
import server/scenarios
import server/test_db
import ./scene { Site, add_container, set_up_site, with_server }

with scenarios

// The proofs take it for granted that an attachment's row tells the truth about its container.
test "the database refuses an attachment that differs from its container" {
  with_server(() => {
    Site { operator, host, acme, globex, volume } = set_up_site()
    (first, second) = (add_container(host, acme, 100), add_container(host, acme, 200))
    far = add_container(scene.add_host(operator, "south"), acme, 100)
    with db.Pool = db.new_pool(), Db = test_db.of_scene() {
      expect copy_into(volume, first, acme, mappings_of: second) fails _
      expect copy_into(volume, first, globex, mappings_of: first) fails _
      expect copy_into(volume, far, acme, mappings_of: far) fails _
      expect copy_into(volume, first, acme, mappings_of: first) == 1
      expect db.execute("update container set id_map = '\{}' where true") fails _
      expect db.execute("update attachment set id_map = '\{}' where true") fails _
    }
  })
}

fn copy_into(volume_id: Int, container_id: Int, tenant_id: Int, mappings_of: Int) -> Int {
  db.execute("""
    insert into attachment (volume_id, container_id, host_id, tenant_id, id_map)
    select {volume_id}, {container_id}, host_id, {tenant_id}, id_map
    from container where id = {mappings_of}
    """)
}
