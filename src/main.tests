// Tests of the whole server: against a plain model, and under failures.
import json
import server/scenarios { TestClient, kill, start }
import server/test_db
import ./scene {
  Site, accept, add_admin, add_container, agree, attach, attached, grant, leftovers, listed, revoke,
  set_up_site, with_server,
}

with scenarios

// ## A model
// It lists every host ID of each container, and shares no code with the server.

type Tenant = Int where 0 <= it < 3
type Slot = Int where 0 <= it < 6
type Form = Int where 0 <= it < 12
type Disk = Int where 0 <= it < 2

type Action =
  | attach(Disk, Slot, Slot)
  | detach(Disk, Slot)
  | grant(Disk, Tenant, Tenant, is_accepted_at_once: Bool)
  | accept(Tenant)
  | revoke(Tenant)
  | clear(Disk, Form)
  | remap(Slot)

type Actions = List<Action> where it.size <= 24

data ModelContainer { tenant: Int, host_ids: List<Int> }
data ModelGrant { id: Int, disk: Int, tenants: Set<Int>, recorder: Int, agreed: Set<Int> }

// Each slot's container starts in the form of that number, and changes to and from the one that's
// six further on.
const model_containers: List<ModelContainer> = [
  ModelContainer { tenant: 0, host_ids: [1, 2] },
  ModelContainer { tenant: 1, host_ids: [2, 3] },
  ModelContainer { tenant: 2, host_ids: [4, 3, 1] },
  ModelContainer { tenant: 0, host_ids: [5, 1] },
  ModelContainer { tenant: 1, host_ids: [6] },
  ModelContainer { tenant: 2, host_ids: [5] },
  ModelContainer { tenant: 0, host_ids: [1, 2, 6] },
  ModelContainer { tenant: 1, host_ids: [7] },
  ModelContainer { tenant: 2, host_ids: [4] },
  ModelContainer { tenant: 0, host_ids: [7, 8] },
  ModelContainer { tenant: 1, host_ids: [6, 5] },
  ModelContainer { tenant: 2, host_ids: [8] },
]

fn model_mappings(form: Int) -> List<(Int, Int, Int)> {
  model_containers[form].host_ids.map(id => (10 - id, id, 1))
}

// Returns the pair of tenants that needs a grant for these two to share a volume.
fn needed_pair(a: Int, b: Int) -> Set<Int>? {
  (first, second) = (model_containers[a], model_containers[b])
  if first.tenant == second.tenant or not first.host_ids.any(id => second.host_ids.has(id)) {
    return none
  }

  Set.of([first.tenant, second.tenant])
}

// Each slot's form, and for each disk, the forms that are attached and those that left files there.
data Model {
  forms: List<Int> = [0, 1, 2, 3, 4, 5],
  attached: List<Set<Int>> = [Set(), Set()],
  left: List<Set<Int>> = [Set(), Set()],
  grants: List<ModelGrant> = [],
}

fn Model.has_grant(self, disk: Int, pair: Set<Int>) -> Bool {
  @grants.any(each => each.disk == disk and each.tenants == pair)
}

fn Model.have_both_agreed(self, disk: Int, pair: Set<Int>) -> Bool {
  @grants.any(each => each.disk == disk and each.agreed == pair)
}

// Returns those of `others` that one of `forms` may not share the disk with.
fn Model.in_the_way(self, disk: Int, forms: [Int], others: Set<Int>) -> List<Int> {
  others.keys().filter(b => forms.any(a => {
    needed_pair(a, b) is some(pair) and not @have_both_agreed(disk, pair)
  }))
}

fn Model.files_in_the_way(self, disk: Int, added: [Int]) -> List<Int> {
  @in_the_way(disk, added.filter(form => not @attached[disk].has(form)), @left[disk])
}

// Returns the answer that the server should give.
fn Model.attach(edit self, disk: Int, added: [Int]) -> Text {
  forms = @attached[disk].union(Set.of(added))
  if not @in_the_way(disk, forms.keys(), forms).is_empty() { return "409 needs_grant" }
  if not @files_in_the_way(disk, added).is_empty() { return "409 files_remain" }
  @attached[disk] = forms
  "200"
}

fn Model.detach(edit self, disk: Int, form: Int) -> Bool {
  if not @attached[disk].has(form) { return false }
  @attached[disk].retain(other => other != form)
  @left[disk].add(form)
  true
}

// Returns the answer that the server should give.
fn Model.remap(edit self, slot: Int, form: Int) -> Text {
  last = @forms[slot]
  disks = [0, 1].filter(disk => @attached[disk].has(last))
  for disk in disks {
    if not @in_the_way(disk, [form], @attached[disk]).is_empty() { return "409 needs_grant" }
    if not @in_the_way(disk, [form], @left[disk]).is_empty() { return "409 files_remain" }
  }

  @forms[slot] = form
  for disk in disks {
    @attached[disk].retain(other => other != last)
    @attached[disk].add(form)
    if not model_containers[last].host_ids.all(id => model_containers[form].host_ids.has(id)) {
      @left[disk].add(last)
    }
  }

  "200"
}

// Returns the status that the server should give.
fn ModelGrant.accept(edit self, by: Int) -> Int {
  if not @tenants.has(by) { return 404 }
  if by == @recorder { return 409 }
  @agreed.add(by)
  200
}

fn Model.revoke_oldest(edit self) {
  revoked = @grants.remove(0)
  before = copy @attached[revoked.disk]
  others = before.union(@left[revoked.disk])
  for a in before {
    if others.any(b => needed_pair(a, b) == some(revoked.tenants)) { _ = @detach(revoked.disk, a) }
  }
}

// The id of each leftover on a disk, by the form whose tenant and host IDs it has.
fn leftover_ids(host: TestClient, disk: Int) -> Map<Int, Int> {
  var ids = Map<Int, Int>()
  page = json.parse(host.get("/leftovers?volume_id={disk + 1}").body)
  for item in page.at("items").items() {
    tenant = item.at("tenant_id").int() - 1
    host_ids = item.at("mappings").items().map(mapping => mapping.at("host_start").int())
    form = model_containers.find_where(each => {
      each.tenant == tenant and each.host_ids.sorted() == host_ids
    }) else panic("a leftover is some container's")

    expect not ids.has(form)
    ids[form] = item.at("id").int()
  }

  ids
}

// The server numbers tenants, containers and volumes from 1, and the model from 0.
test "the server agrees with a plain model" (actions: Actions) {
  set_time_limit(10m)
  with_server(() => {
    Site { olga, north, .. } = set_up_site()
    _ = (scene.add_tenant(olga, "initech"), scene.add_volume(north, "logs"))
    admins = List.filled_by(3, i => add_admin(olga, i + 1, "admin{i}"))
    for slot, container in model_containers[..6] {
      mappings = model_mappings(slot)
      expect scene.register(north, "{slot}", container.tenant + 1, mappings).int_at("id")
        == slot + 1
    }

    var model = Model {}, ids = [Map<Int, Int>(), Map<Int, Int>()]
    for action in actions {
      match action {
        :attach(disk, a, b) => {
          reply = attach(olga, disk + 1, [a + 1, b + 1])
          added = [model.forms[a], model.forms[b]]
          expect scene.answer(reply) == model.attach(disk, added)
          if scene.answer(reply) == "409 files_remain" {
            forms = model.files_in_the_way(disk, added)
            expect reply.json_at("leftover_ids")
              == json.encode(forms.map(form => ids[disk][form]).sorted())
          }
        }
        :detach(disk, slot) => {
          status = scene.detach(olga, disk + 1, slot + 1).status()
          expect status == if model.detach(disk, model.forms[slot]) { 204 } else { 404 }
        }
        :grant(disk, by, other, is_accepted_at_once) => {
          (reply, tenants) = (grant(admins[by], disk + 1, other + 1), Set<Int>.of([by, other]))
          expected = if by == other {
            400
          } else if model.has_grant(disk, tenants) {
            409
          } else {
            201
          }

          expect reply.status() == expected
          if expected == 201 {
            id = reply.int_at("id")
            var added = ModelGrant { id, disk, tenants, recorder: by, agreed: Set.of([by]) }
            if is_accepted_at_once {
              expect accept(admins[other], disk + 1, id).status() == added.accept(other)
            }

            model.grants.push(added)
          }
        }
        :accept(by) => if not model.grants.is_empty() {
          edit newest = model.grants[model.grants.size - 1]
          expect accept(admins[by], newest.disk + 1, newest.id).status() == newest.accept(by)
        }
        :revoke(by) => if model.grants.first() is some(oldest) {
          is_party = oldest.tenants.has(by)
          expect revoke(admins[by], oldest.disk + 1, oldest.id).status()
            == if is_party { 204 } else { 404 }
          if is_party { model.revoke_oldest() }
        }
        :clear(disk, form) => if ids[disk].get(form) is some(id) {
          expect scene.clear_leftover(north, disk + 1, id).status() == 204
          model.left[disk].retain(other => other != form)
        }
        :remap(slot) => {
          form = (model.forms[slot] + 6) % 12
          expect scene.answer(scene.remap(north, slot + 1, model_mappings(form)))
            == model.remap(slot, form)
          expect scene.mappings_of(north, slot + 1)
            == scene.mappings_json(model_mappings(model.forms[slot]).sorted_by(each => each.1))
        }
      }

      grants = json.parse(north.get("/grants").body)
      expect grants.at("items")
          .items()
          .map(item => (item.at("id").int(), item.at("accepted").bool()))
        == model.grants.map(each => (each.id, each.agreed == each.tenants))
      for disk, forms in model.attached {
        expect attached(north, disk + 1) == forms.keys().map(form => form % 6 + 1).sorted()
        ids[disk] = leftover_ids(north, disk)
        expect Set.of(ids[disk].keys()) == model.left[disk]

        // Nothing that's attached can own another tenant's files without their consent.
        expect model.in_the_way(disk, forms.keys(), forms.union(model.left[disk])).is_empty()
      }
    }
  })
}

// ## Serving other machines

test "another host name gets 421 until HOSTS lists it" {
  with_server(() => {
    olga = scene.log_in_operator().with_host("broker.example.com")
    expect olga.get("/hosts").status() == 421

    start(["HOSTS=broker.example.com,127.0.0.1", "STET_BEHIND_PROXY=https"])
    expect olga.get("/hosts").status() == 200
  })
}

// ## Failures

test "whatever fails, a grant and its attachments go together, and leave their leftovers" {
  set_time_limit(10m)
  with_server(() => {
    Site { olga, north, acme, globex, data } = set_up_site()
    ann = add_admin(olga, acme, "ann").with_header("idempotency-key", "revoke")
    pair = [add_container(north, acme, 100), add_container(north, globex, 105)]
    id = agree(scene.log_in("ann"), data, globex, add_admin(olga, globex, "gus"))
    expect attach(olga, data, pair).status() == 200

    reply = simulate(() => revoke(ann, data, id))
    state = (listed(north, "/grants"), attached(north, data), leftovers(north, data).size)
    expect state == ([], [], 2) or (state == ([id], pair, 0) and reply.end is not :status(204))

    expect revoke(ann, data, id).status() == 204
    kill()
    start([])
    expect listed(north, "/grants").is_empty() and attached(north, data).is_empty()
    expect leftovers(north, data).size == 2
  })
}

test "whatever fails, a list of containers is attached whole or not at all" {
  set_time_limit(10m)
  with_server(() => {
    Site { olga, north, acme, globex, data } = set_up_site()
    pair = [add_container(north, acme, 100), add_container(north, globex, 200)]

    reply = simulate(() => attach(olga, data, pair))
    found = attached(north, data)
    expect found == pair or (found.is_empty() and reply.end is not :status(200))

    expect attach(olga, data, pair).status() == 200 and attached(north, data) == pair
  })
}

test "whatever fails, mappings are changed on all of a container's volumes or on none" {
  set_time_limit(10m)
  with_server(() => {
    Site { olga, north, acme, data, .. } = set_up_site()
    (web, logs) = (add_container(north, acme, 100), scene.add_volume(north, "logs"))
    for id in [data, logs] { expect attach(olga, id, [web]).status() == 200 }
    (first, moved) = ([(0, 100, 10)], [(0, 200, 5), (5, 300, 5)])

    reply = simulate(() => scene.remap(north, web, moved))
    state = (scene.mappings_of(north, web), listed(north, "/leftovers", "volume_id"))
    expect state == (scene.mappings_json(moved), [data, logs])
      or (state == (scene.mappings_json(first), []) and reply.end is not :status(200))
    expect test_db.rows("select id_map from container union select id_map from attachment").size
      == 1

    expect scene.remap(north, web, moved).status() == 200
    expect listed(north, "/leftovers", "volume_id") == [data, logs]
  })
}
