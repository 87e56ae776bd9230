// Operators add host machines, and give each its own key.
import error
import json { Json }
import sql { Row }
import tasks
import server/api_keys_sql
import server/auth
import server/db { Page, Tx }
import server/http { Created, Request, SignedIn }
import server/idempotency_sql
import server/members
import server/row
import server/row_ids { Id }
import server/verbs { Verbs }
import ./access { Hosts, Operator }
import ./accounts
import ./api { Name }
import ./database
import ./queries { Paging }

pub fn add_routes(edit router: http.Router<Text>) {
  router.change("POST /hosts", add_host)
  router.read("GET /hosts", list_hosts)
  router.with(members.slow, group => group.write("POST /hosts/:id/key", replace_key))
  router.change("DELETE /hosts/:id/key", revoke_key)
  router.with(access.for_hosts, group => group.read("GET /host", show_own_host))
}

data NewHost is Json { name: Name }
data HostView is Json, Row { id: Id<Hosts>, name: Text }

fn add_host(operator: Operator, edit tx: Tx, new: NewHost) -> Created<HostView> {
  host = tx.execute_one<HostView>("""
    insert into {access.hosts(operator)} (name) values ({new.name})
    on conflict (name) do nothing returning *
    """)
    else fail error.conflict("another host has that name", code: "name_taken")
  Created(host)
}

data ListedHost is Json { id: Id<Hosts>, name: Text, key_made_by: Text? }

// The library records who made each key, and keeps that after they're removed.
fn list_hosts(operator: Operator, paging: Paging) -> Page<ListedHost> {
  page = db.page<HostView>(access.hosts(operator), "id", paging.page())
  items = tasks.map(page.items, host => {
    keys = api_keys_sql.list_device_keys("{host.id}")
    ListedHost { id: host.id, name: host.name, key_made_by: keys.last()?.creator }
  })

  Page { items, next: page.next }
}

fn show_own_host(caller: SignedIn<Text>) -> HostView {
  row.required(db.one<HostView>("select * from {access.own_host(caller)}"))
}

// A key outlasts the session that made it, so this asks for the operator's password.
fn replace_key(operator: Operator, request: Request, id: Int) -> http.Response {
  caller = http.caller_of_staff(operator)
  accounts.confirm_password(request, caller)
  idempotency_sql.write(request, caller, tx => {
    revoke_key(operator, edit tx, id)
    token = auth.new_prefixed_token("host_")
    options = api_keys_sql.Options { sessions: database.accounts.sessions() }
    rights = api_keys_sql.device_key_rights("{id}")
    _ = api_keys_sql.add(edit tx, caller, "host {id}", token, options, rights)
    http.json_with_token(201, "key", token)
  })
}

// The lock makes two replacements take turns, so that a host never has two keys.
fn revoke_key(operator: Operator, edit tx: Tx, id: Int) {
  _ = error.found(tx.find_for_update<HostView>(access.hosts(operator), id))
  api_keys_sql.revoke_device_keys(edit tx, "{id}")
}
