import sql
import server/db { Db, Schema }
import server/scenarios
import server/test_db
import ./main
import ./scene { Site, add_container, set_up_site, with_server }

with scenarios

// The proofs take it for granted that an attachment's row tells the truth about its container.
test "the database refuses an attachment that differs from its container" {
  with_server(() => {
    Site { olga, north, acme, globex, data } = set_up_site()
    (first, second) = (add_container(north, acme, 100), add_container(north, acme, 200))
    far = add_container(scene.add_host(olga, "south"), acme, 100)
    logs = scene.add_volume(north, "logs")
    with db.Pool = db.new_pool(), Db = test_db.of_scene() {
      expect copy_into(data, first, acme, mappings_of: second) fails _
      expect copy_into(data, first, globex, mappings_of: first) fails _
      expect copy_into(data, far, acme, mappings_of: far) fails _
      expect copy_into(data, first, acme, mappings_of: first) == 1
      expect db.execute("update container set id_map = '\{}' where true") fails _
      expect db.execute("update attachment set id_map = '\{}' where true") fails _
      expect db.execute("update attachment set volume_id = {logs} where true") fails _
    }
  })
}

test "the database lets nothing of a container change but its mappings" {
  with_server(() => {
    Site { olga, north, acme, globex, .. } = set_up_site()
    _ = (add_container(north, acme, 100), scene.add_host(olga, "south"))
    with db.Pool = db.new_pool(), Db = test_db.of_scene() {
      expect db.execute("update container set id = 9 where true") fails _
      expect db.execute("update container set host_id = 2 where true") fails _
      expect db.execute("update container set tenant_id = {globex} where true") fails _
      expect db.execute("update container set name = 'other' where true") fails _
      expect db.execute("update container set id_map = '\{}' where true") == 1
    }
  })
}

// The routes lock and look before they remove anything, so no request reaches these keys.
test "the database keeps an attachment's container and volume" {
  with_server(() => {
    Site { olga, north, acme, data, .. } = set_up_site()
    expect scene.attach(olga, data, [add_container(north, acme, 100)]).status() == 200
    with db.Pool = db.new_pool(), Db = test_db.of_scene() {
      expect db.execute("delete from container where true") fails _
      expect db.execute("delete from volume where true") fails _
    }
  })
}

test "the database refuses a leftover that's edited, or that isn't on its volume's host" {
  with_server(() => {
    Site { olga, north, acme, globex, data } = set_up_site()
    _ = scene.add_host(olga, "south")
    scene.attach_and_detach(olga, data, add_container(north, acme, 100))
    with db.Pool = db.new_pool(), Db = test_db.of_scene() {
      expect db.execute("update leftover set tenant_id = {globex} where true") fails _
      expect copy_leftover(host_id: 2) fails _
      expect copy_leftover(host_id: 1) == 1
    }
  })
}

// A second grant for a pair would keep the sharing allowed after the first was revoked.
test "the database refuses a pair's second grant, and a tenant's grant to itself" {
  with_server(() => {
    Site { acme, globex, data, .. } = set_up_site()
    with db.Pool = db.new_pool(), Db = test_db.of_scene() {
      expect insert_grant(data, acme, globex) == 1
      for (by, other) in [(acme, globex), (globex, acme), (acme, acme)] {
        expect insert_grant(data, by, other) fails _
      }
    }
  })
}

// The proofs start from a volume that's safe, and another program could leave one that isn't.
test "an unsafe volume takes only a change that makes it safe" {
  with_server(() => {
    Site { olga, north, acme, globex, data } = set_up_site()
    (first, second) = (add_container(north, acme, 100), add_container(north, globex, 105))
    apart = add_container(north, acme, 500)
    expect scene.attach(olga, data, [first]).status() == 200
    with db.Pool = db.new_pool(), Db = test_db.of_scene() {
      expect copy_into(data, second, globex, mappings_of: second) == 1
    }

    expect scene.attach(olga, data, [apart]).status() == 500
    expect scene.detach(olga, data, second).status() == 204
    expect scene.attached(north, data) == [first]
    expect scene.listed(north, "/leftovers", "tenant_id") == [globex]
    expect scene.attach(olga, data, [apart]).status() == 200
    expect scene.attach(olga, data, [first]).status() == 200
  })
}

fn insert_grant(volume_id: Int, tenant_id: Int, other_tenant_id: Int) -> Int {
  db.execute("""
    insert into sharing_grant (volume_id, tenant_id, other_tenant_id, recorded_by)
    values ({volume_id}, {tenant_id}, {other_tenant_id}, 'a test')
    """)
}

fn copy_into(volume_id: Int, container_id: Int, tenant_id: Int, mappings_of: Int) -> Int {
  db.execute("""
    insert into attachment (volume_id, container_id, host_id, tenant_id, id_map)
    select {volume_id}, {container_id}, host_id, {tenant_id}, id_map
    from container where id = {mappings_of}
    """)
}

fn copy_leftover(host_id: Int) -> Int {
  db.execute("""
    insert into leftover (volume_id, host_id, tenant_id, id_map)
    select volume_id, {host_id}, tenant_id, id_map from leftover
    """)
}

// ## Upgrades

// Each of these is an old build, by the number of migrations that it had run.
const before_acceptance = 18  // The upgrade starts at "add_grant_acceptance".
const before_leftovers = 19   // It starts at "create_leftover".
const before_remapping = 21   // It starts at "container_changes_only_mappings".

// Acme's web and globex's batch overlap, and web is attached to data. If batch was ever on logs, a
// build from before leftovers has no record of it.
const web_attached: Sql = `
  insert into tenant (name) values ('acme'), ('globex');
  insert into host (name) values ('north');
  insert into volume (host_id, name) values (1, 'data'), (1, 'logs');
  insert into container (host_id, tenant_id, name, id_map) values
    (1, 1, 'web', '{"mappings":[{"container_start":0,"host_start":100000,"count":65536}]}'),
    (1, 2, 'batch', '{"mappings":[{"container_start":0,"host_start":165000,"count":65536}]}');
  insert into attachment (volume_id, container_id, host_id, tenant_id, id_map)
    select 1, id, host_id, tenant_id, id_map from container where name = 'web'
  `

// Batch joins web on data, under a grant that Ann recorded.
const batch_attached: Sql = `
  insert into sharing_grant (volume_id, tenant_id, other_tenant_id, recorded_by)
    values (1, 1, 2, 'ann');
  insert into attachment (volume_id, container_id, host_id, tenant_id, id_map)
    select 1, id, host_id, tenant_id, id_map from container where name = 'batch'
  `

// Starts this build on an old one's database.
fn after_upgrade(old_build: Size, old_rows: [Sql], play: fn()) {
  steps = Migrations.steps.first_items(old_build)
  test_db.run(main.main, steps, settings: scene.settings, inserts: old_rows, play)
}

test "a grant that was stored before grants had to be accepted counts as accepted" {
  after_upgrade(before_acceptance, [web_attached, batch_attached], () => {
    olga = scene.log_in_operator()
    gus = scene.add_admin(olga, 2, "gus")
    listed = gus.get("/grants")
    expect listed.json_at("items.0.accepted") == "true" and not listed.contains("accepted_")
    expect scene.attached(olga, 1) == [1, 2]
    expect scene.accept(gus, 1, 1).body == listed.json_at("items.0")

    expect scene.detach(olga, 1, 2).status() == 204
    expect scene.attach(olga, 1, [2]).status() == 200
    expect scene.revoke(gus, 1, 1).status() == 204 and scene.attached(olga, 1).is_empty()
    expect scene.grant(gus, 1, 1).json_at("accepted") == "false"
  })
}

test "an upgraded volume has no leftovers until what was attached is detached" {
  after_upgrade(before_leftovers, [web_attached], () => {
    olga = scene.log_in_operator()
    expect scene.listed(olga, "/leftovers").is_empty() and scene.attached(olga, 1) == [1]
    expect scene.attach(olga, 2, [1]).status() == 200

    expect scene.detach(olga, 1, 1).status() == 204 and scene.leftovers(olga, 1) == [1]
    expect scene.answer(scene.attach(olga, 1, [2])) == "409 files_remain"
  })
}

test "a container that was registered and attached before the upgrade can be changed" {
  after_upgrade(before_remapping, [web_attached], () => {
    olga = scene.log_in_operator()
    north = scene.issue_key(olga, 1)
    for id in [1, 2] {
      expect scene.remap(north, id, [(0, 100_000, 10)]).status() == 200
    }

    expect scene.attached(north, 1) == [1] and scene.leftovers(north, 1) == [1]
    expect scene.answer(scene.attach(olga, 1, [2])) == "409 needs_grant"
  })
}
