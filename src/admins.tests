import server/db { Db }
import server/scenarios
import server/test_db
import ./scene { Site, add_container, credentials, listed, password, set_up_site, with_server }

with scenarios

test "an admin sees only their tenant's containers and attachments" {
  with_server(() => {
    Site { olga, north, acme, globex, data } = set_up_site()
    ann = scene.add_admin(olga, acme, "ann")
    (own, other) = (add_container(north, acme, 100), add_container(north, globex, 200))
    expect scene.attach(olga, data, [own, other]).status() == 200
    expect listed(ann, "/containers") == [own] and scene.attached(ann, data) == [own]
    for path in ["/volumes", "/hosts", "/tenants"] { expect ann.get(path).status() == 403 }
  })
}

test "an admin can't attach, detach, or make accounts or keys" {
  with_server(() => {
    Site { olga, north, acme, data, .. } = set_up_site()
    (ann, own) = (scene.add_admin(olga, acme, "ann"), add_container(north, acme, 100))
    expect scene.attach(ann, data, [own]).status() == 403
    expect scene.detach(ann, data, own).status() == 403
    expect ann.post("/tenants/{acme}/admins", credentials("eve", password)).status() == 403
    expect ann.post("/hosts/1/key", credentials("ann", password)).status() == 403
    expect ann.post("/volumes", scene.named("mine")).status() == 401
  })
}

test "an admin needs a tenant, a name of their own and a good password" {
  with_server(() => {
    Site { olga, acme, .. } = set_up_site()
    expect olga.post("/tenants/99/admins", credentials("ann", password)).status() == 404
    expect olga.post("/tenants/{acme}/admins", credentials("olga", password)).status() == 409
    expect olga.post("/tenants/{acme}/admins", credentials("ann", "short")).status() == 400
    expect olga.get("/tenants/{acme}/admins").int_at("items.size") == 0
  })
}

test "an admin who is removed is signed out for good" {
  with_server(() => {
    Site { olga, acme, globex, .. } = set_up_site()
    (ann, gus) = (scene.add_admin(olga, acme, "ann"), scene.add_admin(olga, globex, "gus"))
    admins = olga.get("/tenants/{acme}/admins")
    expect admins.int_at("items.size") == 1 and admins.text_at("items.0.name") == "ann"

    id = admins.text_at("items.0.id")
    expect olga.delete("/tenants/{globex}/admins/{id}").status() == 404
    expect ann.get("/containers").status() == 200
    expect olga.delete("/tenants/{acme}/admins/{id}").status() == 204
    expect ann.get("/containers").status() == 401 and gus.get("/containers").status() == 200
    expect scene.try_login("ann", password).status() == 401
  })
}

test "an admin whom an older build added is listed without added_by" {
  with_server(() => {
    Site { olga, acme, .. } = set_up_site()
    added = olga.post("/tenants/{acme}/admins", credentials("ann", password))
    with db.Pool = db.new_pool(), Db = test_db.of_scene() {
      expect db.execute("update tenant_admin set added_by = null where true") == 1
    }

    expect olga.get("/tenants/{acme}/admins").json_at("items")
      == "[\{\"id\":\"{added.text_at("id")}\",\"name\":\"ann\"}]"
  })
}
