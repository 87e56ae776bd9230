import server/db { Db }
import server/scenarios
import server/test_db
import ./scene { Site, add_container, set_up_site, with_server }

with scenarios

// The proofs take it for granted that an attachment's row tells the truth about its container.
test "the database refuses an attachment that differs from its container" {
  with_server(() => {
    Site { operator, host, acme, globex, volume } = set_up_site()
    (first, second) = (add_container(host, acme, 100), add_container(host, acme, 200))
    far = add_container(scene.add_host(operator, "south"), acme, 100)
    with db.Pool = db.new_pool(), Db = test_db.of_scene() {
      expect copy_into(volume, first, acme, mappings_of: second) fails _
      expect copy_into(volume, first, globex, mappings_of: first) fails _
      expect copy_into(volume, far, acme, mappings_of: far) fails _
      expect copy_into(volume, first, acme, mappings_of: first) == 1
      expect db.execute("update container set id_map = '\{}' where true") fails _
      expect db.execute("update attachment set id_map = '\{}' where true") fails _
    }
  })
}

// The routes lock and look before they remove anything, so no request reaches these keys.
test "the database keeps an attachment's container and volume" {
  with_server(() => {
    Site { operator, host, acme, volume, .. } = set_up_site()
    expect scene.attach(operator, volume, [add_container(host, acme, 100)]).status() == 200
    with db.Pool = db.new_pool(), Db = test_db.of_scene() {
      expect db.execute("delete from container where true") fails _
      expect db.execute("delete from volume where true") fails _
    }
  })
}

// A second grant for a pair would keep the sharing allowed after the first was revoked.
test "the database refuses a pair's second grant, and a tenant's grant to itself" {
  with_server(() => {
    Site { acme, globex, volume, .. } = set_up_site()
    with db.Pool = db.new_pool(), Db = test_db.of_scene() {
      expect insert_grant(volume, acme, globex) == 1
      for (by, other) in [(acme, globex), (globex, acme), (acme, acme)] {
        expect insert_grant(volume, by, other) fails _
      }
    }
  })
}

// The proofs start from a volume that's safe, and another program could leave one that isn't.
test "an unsafe volume takes only a change that makes it safe" {
  with_server(() => {
    Site { operator, host, acme, globex, volume } = set_up_site()
    (first, second) = (add_container(host, acme, 100), add_container(host, globex, 105))
    apart = add_container(host, acme, 500)
    expect scene.attach(operator, volume, [first]).status() == 200
    with db.Pool = db.new_pool(), Db = test_db.of_scene() {
      expect copy_into(volume, second, globex, mappings_of: second) == 1
    }

    expect scene.attach(operator, volume, [apart]).status() == 500
    expect operator.delete("/volumes/{volume}/attachments/{second}").status() == 204
    expect scene.attached(host, volume) == [first]
    expect scene.attach(operator, volume, [apart]).status() == 200
  })
}

fn insert_grant(volume_id: Int, tenant_id: Int, other_tenant_id: Int) -> Int {
  db.execute("""
    insert into sharing_grant (volume_id, tenant_id, other_tenant_id, recorded_by)
    values ({volume_id}, {tenant_id}, {other_tenant_id}, 'a test')
    """)
}

fn copy_into(volume_id: Int, container_id: Int, tenant_id: Int, mappings_of: Int) -> Int {
  db.execute("""
    insert into attachment (volume_id, container_id, host_id, tenant_id, id_map)
    select {volume_id}, {container_id}, host_id, {tenant_id}, id_map
    from container where id = {mappings_of}
    """)
}
