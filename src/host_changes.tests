// Every change that a host can make, for the tests that have to try them all.
import server/scenarios { Call, TestClient }
import ./scene { Stage, mappings_json }

// There's one for each route, as src/queues.tests checks.
pub table HostChange | done_status: Int {
  add_container      | 201
  add_volume         | 201
  remove_container   | 204
  remove_volume      | 204
  clear_leftover     | 204
  remap              | 200
}

// What those changes add, remove or edit.
pub data Targets {
  new_name: Text,
  tenant: Int,
  removed_container: Int,
  removed_volume: Int,
  volume_of_leftover: Int,
  leftover: Int,
  remapped_container: Int,
}

pub fn HostChange.request(self, host: TestClient, targets: Targets) -> Call {
  mappings = "\"mappings\":{mappings_json([(0, 400_000, 10)])}"
  match self {
    :add_container => host.new_request(
      "POST",
      "/containers",
      "\{\"name\":\"{targets.new_name}\",\"tenant_id\":{targets.tenant},{mappings}}",
    )
    :add_volume => host.new_request("POST", "/volumes", scene.named(targets.new_name))
    :remove_container => host.new_request("DELETE", "/containers/{targets.removed_container}", "")
    :remove_volume => {
      has_files = targets.removed_volume == targets.volume_of_leftover
      query: Str = if has_files { "?files_gone=true" } else { "" }
      host.new_request("DELETE", "/volumes/{targets.removed_volume}{query}", "")
    }
    :clear_leftover => host.new_request(
      "DELETE",
      "/volumes/{targets.volume_of_leftover}/leftovers/{targets.leftover}",
      "",
    )
    :remap =>
      host.new_request("PUT", "/containers/{targets.remapped_container}/mappings", "\{{mappings}}")
  }
}

// Attaches web to data, beside a leftover. North can then make all of the changes, in any order.
pub fn prepare_targets(stage: Stage) -> Targets {
  Stage { olga, north, acme, data, logs, web, batch, .. } = stage
  scene.attach_and_detach(olga, data, scene.add_container(north, acme, 0))
  expect scene.attach(olga, data, [web]).status() == 200
  Targets {
    new_name: "new",
    tenant: acme,
    removed_container: batch,
    removed_volume: logs,
    volume_of_leftover: data,
    leftover: scene.leftovers(north, data)[0],
    remapped_container: web,
  }
}

pub fn Targets.all_requests(self, host: TestClient) -> List<Call> {
  HostChange.all.map(change => change.request(host, self))
}
