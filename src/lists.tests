// Each list has exactly the rows that its caller may see and its filters ask for.
import json
import server/scenarios { TestClient }
import ./scene { Site, add_admin, add_container, add_host, add_tenant, add_volume, with_server }

with scenarios

// What the test knows of a row that it made. A list's items are told apart by `key`.
data Made {
  key: List<Int>,
  host_id: Int,
  tenant_ids: List<Int> = [],
  volume_id: Int = 0,
  container_id: Int = 0,
}

type Party = operator | host(Int) | tenant(Int)

fn Party.sees(self, row: Made) -> Bool {
  match self {
    :operator => true
    :host(id) => row.host_id == id
    :tenant(id) => row.tenant_ids.has(id)
  }
}

data Fleet {
  callers: List<(TestClient, Party)> = [],
  containers: List<Made> = [],
  volumes: List<Made> = [],
  attachments: List<Made> = [],
  grants: List<Made> = [],
  leftovers: List<Made> = [],
}

// Three hosts each run three tenants, so that the middle one has a stranger's rows on both sides of
// its own. Every container is attached to both of its host's volumes, and has a leftover on each.
fn set_up_fleet() -> Fleet {
  operator = scene.log_in_operator()
  tenants = List.filled_by(3, i => add_tenant(operator, "tenant {i}"))
  admins = List.filled_by(3, i => add_admin(operator, tenants[i], "admin{i}"))
  var fleet = Fleet { callers: [(operator, :operator)] }
  for i, admin in admins { fleet.callers.push((admin, :tenant(tenants[i]))) }

  for host_id in 1..=3 {
    host = add_host(operator, "host {host_id}")
    fleet.callers.push((host, :host(host_id)))
    containers = tenants.map(tenant => add_container(host, tenant, 100))
    for i, id in containers {
      fleet.containers.push(Made { key: [id], host_id, tenant_ids: [tenants[i]] })
    }

    for name in ["data", "logs"] {
      volume_id = add_volume(host, name)
      fleet.volumes.push(Made { key: [volume_id], host_id })
      for i, container_id in containers {
        (tenant, next) = (tenants[i], tenants[(i + 1) % 3])
        id = scene.agree(admins[i], volume_id, next, admins[(i + 1) % 3])
        fleet.grants.push(Made { key: [id], host_id, tenant_ids: [tenant, next], volume_id })
        key: List<Int> = [volume_id, container_id]
        fleet.attachments.push(Made { key, host_id, tenant_ids: [tenant], volume_id, container_id })
      }

      for i, container_id in containers {
        scene.attach_and_detach(operator, volume_id, container_id)
        key: List<Int> = [fleet.leftovers.size + 1]
        fleet.leftovers.push(Made { key, host_id, tenant_ids: [tenants[i]], volume_id })
      }

      expect scene.attach(operator, volume_id, containers).status() == 200
    }
  }

  fleet
}

// Reads every page of a list, with a limit of four, and returns these fields of each item.
fn read_keys(client: TestClient, path: Str, query: Str, fields: [Str]) -> List<List<Int>> {
  var keys = List<List<Int>>(), after = ""
  loop {
    page = client.get("{path}?limit=4&after={after}&{query}")
    for i in 0..page.int_at("items.size") {
      keys.push(fields.map(field => page.int_at("items.{i}.{field}")))
    }

    after = json.parse(page.body).at("next").opt_text() else return keys
  }
}

fn seen_keys(party: Party, rows: [Made]) -> List<List<Int>> {
  rows.filter(row => party.sees(row)).map(row => row.key)
}

test "each caller lists exactly its own containers and volumes" {
  with_server(() => {
    fleet = set_up_fleet()
    for (client, party) in fleet.callers {
      expect read_keys(client, "/containers", "", ["id"]) == seen_keys(party, fleet.containers)
      if party is :tenant(_) {
        expect client.get("/volumes").status() == 403
      } else {
        expect read_keys(client, "/volumes", "", ["id"]) == seen_keys(party, fleet.volumes)
      }
    }
  })
}

test "each caller lists exactly its own grants and leftovers, of all volumes or of one" {
  with_server(() => {
    fleet = set_up_fleet()
    (path, rows) = each(("/grants", fleet.grants), ("/leftovers", fleet.leftovers))
    for (client, party) in fleet.callers {
      expect read_keys(client, path, "", ["id"]) == seen_keys(party, rows)

      // The first and the last of these ids name no volume.
      for id in 0..=fleet.volumes.size + 1 {
        expect read_keys(client, path, "volume_id={id}", ["id"])
          == seen_keys(party, rows.filter(row => row.volume_id == id))
      }
    }
  })
}

test "each caller lists exactly its own attachments, by volume, by container or by both" {
  with_server(() => {
    fleet = set_up_fleet()
    for (client, party) in fleet.callers {
      for volume_id in [none, some(0), some(3)] {
        for container_id in [none, some(0), some(2), some(5)] {
          query = "{filter_by("volume_id", volume_id)}&{filter_by("container_id", container_id)}"
          wanted = fleet.attachments.filter(row => {
            (volume_id is none or volume_id == row.volume_id)
              and (container_id is none or container_id == row.container_id)
          })

          expect read_keys(client, "/attachments", query, ["volume_id", "container_id"])
            == seen_keys(party, wanted)
        }
      }
    }
  })
}

fn filter_by(name: Str, filter: Int?) -> Text { filter.map(id => "{name}={id}") else "" }

// ## Changes between pages

// For each of three volumes, whether each of three containers is attached. The server numbers both
// from 1.
type Layout = [[Bool; 3]; 3]

const nothing_attached: Layout = [[false; 3]; 3]

fn rearrange(operator: TestClient, before: Layout, after: Layout) {
  for disk in 0..3 {
    for slot in 0..3 {
      if after[disk][slot] == before[disk][slot] { continue }
      if after[disk][slot] {
        expect scene.attach(operator, disk + 1, [slot + 1]).status() == 200
      } else {
        expect scene.detach(operator, disk + 1, slot + 1).status() == 204
      }
    }
  }
}

type Limit = Int where 1 <= it <= 4

// Only what a volume had at one moment is known to be safe, and a mix of two moments may not be.
test "whatever changes between pages, each volume is listed as it was at one moment" (
  limit: Limit,
  layouts: [Layout; 3],
) {
  set_time_limit(10m)
  with_server(() => {
    Site { olga, north, acme, .. } = scene.set_up_site()
    _ = (add_volume(north, "logs"), add_volume(north, "cache"))
    for slot in 0..3 { _ = add_container(north, acme, slot) }

    var moments = List<Layout>(), shown = nothing_attached, after = ""
    loop {
      layout = layouts[moments.size % 3]
      rearrange(olga, moments.last() else nothing_attached, layout)
      moments.push(layout)

      page = json.parse(north.get("/attachments?limit={limit}&after={after}").body)
      for item in page.at("items").items() {
        shown[item.at("volume_id").int() - 1][item.at("container_id").int() - 1] = true
      }

      after = page.at("next").opt_text() else break
    }

    for disk in 0..3 { expect moments.any(moment => moment[disk] == shown[disk]) }
  })
}
