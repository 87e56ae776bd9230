// Hosts register their containers, each with its tenant and its mappings, and change those
// mappings.
import error
import json { Json }
import sql { Row }
import server/db { Page, Tx }
import server/http { Created, SignedIn }
import server/row_ids { Id }
import server/verbs { Verbs }
import ./access { Containers, Host }
import ./api { Name }
import ./changes
import ./id_map { Flaw, IdMap, Mapping, Mappings }
import ./queries { Paging }
import ./volume_store

pub fn add_routes(edit router: http.Router<Text>) {
  changes.add(edit router, "POST /containers", register)
  changes.add(edit router, "DELETE /containers/:id", unregister)
  router.with(volume_store.limits, group => {
    changes.add(edit group, "PUT /containers/:id/mappings", remap)
  })

  router.with(access.for_viewers, group => group.read("GET /containers", list))
}

data NewContainer is Json { name: Name, tenant_id: Int, mappings: Mappings }
data NewMappings is Json { mappings: Mappings }

data Container is Row {
  id: Id<Containers>,
  host_id: Int,
  tenant_id: Int,
  name: Text,
  id_map: json.AsText<IdMap>,
}

data ContainerView is Json {
  id: Id<Containers>,
  host_id: Int,
  tenant_id: Int,
  name: Text,
  mappings: List<Mapping>,
}

fn Container.view(self) -> ContainerView {
  ContainerView {
    id: @id,
    host_id: @host_id,
    tenant_id: @tenant_id,
    name: @name,
    mappings: @id_map.value.mappings,
  }
}

fn explain(flaw: Flaw) -> error.Error {
  match flaw {
    :no_mappings => error.bad_request("a container needs a mapping", code: "no_mappings")
    :past_last_id(at) =>
      error.bad_request("mapping {at} runs past the last 32-bit ID", code: "past_last_id")
    :container_overlap(first, second) => error.bad_request(
      "mappings {first} and {second} overlap in the container",
      code: "container_overlap",
    )
    :host_overlap(first, second) =>
      error.bad_request("mappings {first} and {second} overlap on the host", code: "host_overlap")
  }
}

fn register(host: Host, edit tx: Tx, new: NewContainer) -> Created<ContainerView> {
  ids = IdMap(new.mappings) catch flaw { fail explain(flaw) }
  access.check_tenant_exists(edit tx, new.tenant_id)
  container = tx.execute_one<Container>("""
    insert into {access.own_containers(host)} (host_id, tenant_id, name, id_map)
    values ({host.id}, {new.tenant_id}, {new.name}, {json.AsText(ids)})
    on conflict (host_id, name) do nothing returning *
    """)
    else fail error.conflict("this host has a container of that name", code: "name_taken")
  Created(container.view())
}

fn remap(host: Host, edit tx: Tx, id: Int, new: NewMappings) -> ContainerView {
  ids = IdMap(new.mappings) catch flaw { fail explain(flaw) }
  container = access.lock_container_to_remap<Container>(edit tx, host, id)
  if container.id_map.value == ids { return container.view() }

  volume_store.remap_as_host(edit tx, host, id, ids)
  containers = access.own_containers(host)
  tx.must_change("update {containers} set id_map = {json.AsText(ids)} where id = {id}")
  Container { ..container, id_map: json.AsText(ids) }.view()
}

fn unregister(host: Host, edit tx: Tx, id: Int) {
  access.lock_container_to_remove(edit tx, host, id)

  attachments = access.own_attachments(host).where("container_id = {id}")
  if tx.one<Int>("select volume_id from {attachments} limit 1") is not none {
    fail error.conflict("an operator has to detach it first", code: "attached")
  }

  tx.must_change("delete from {access.own_containers(host)} where id = {id}")
}

fn list(caller: SignedIn<Text>, paging: Paging) -> Page<ContainerView> {
  rows = access.visible_containers(access.viewer(caller))
  page = db.page<Container>(rows, "id", paging.page())
  Page { items: page.items.map(container => container.view()), next: page.next }
}
