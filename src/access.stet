// Who is calling, and which rows they may reach. A statement can't name a table, and has to take
// its rows from one of these functions. Those that lock rows are in src/locks.stet.
import error
import sql
import server/api_keys_sql
import server/auth
import server/db { Tx }
import server/http { SignedIn }
import server/members_sql
import server/row_ids
import server/tables
import server/verbs
import ./database

part locks

// ## Callers

// The role of an operator's account. A tenant admin's is 0.
pub const operator_role = 1

pub type Operator = http.Staff<Text>

pub fn sign_in(request: http.SignInRequest) -> auth.SignIn<Text> {
  match members_sql.identify_caller(request, database.accounts) {
    :unknown => api_keys_sql.by_api_key(request.bearer(), members_sql.account_of)
    person => person
  }
}

// A person who speaks for one tenant. An operator isn't one.
pub check Admin { pub readonly id: Text, pub readonly tenant_id: Int }

pub Admin is verbs.Caller<Text> {
  checks = ["tenant_admin"]

  fn admit(take by: SignedIn<Text>, _given: (), edit tx: Tx) -> Admin {
    tenant_id = tx.one<Int>("select tenant_id from {own_admin_row(by)}") else fail error.forbidden()
    Admin { id: by.id, tenant_id }
  }
}

pub fn calling_tenant_id(caller: SignedIn<Text>) -> Int {
  db.one<Int>("select tenant_id from {own_admin_row(caller)}") else fail error.forbidden()
}

// A host's key works only on the routes that are added under these options.
pub const for_hosts = http.Options { caller_kinds: ["device"] }

fn host_id_of(device: Str) -> Int { device.to_int() else panic("a key's device is a host's id") }

pub fn calling_host_id(caller: SignedIn<Text>) -> Int { host_id_of(api_keys_sql.device_of(caller)) }

// A host machine whose key is locked. It takes one of these to change a host's rows, so only
// `lock_host` may make one.
pub check Host { pub readonly id: Int }

// Revoking the host's key then waits until the transaction has ended.
pub fn lock_host(edit tx: Tx, caller: SignedIn<Text>) -> Host {
  Host { id: host_id_of(api_keys_sql.lock_device(edit tx, caller)) }
}

// Both people and hosts may use the routes that are added under these options.
pub const for_viewers = http.Options { caller_kinds: ["_", "device"] }

type Party = operator | host(Int) | tenant(Int)

// Whoever is reading a list, which shows each party its own rows.
pub check Viewer { party: Party }

pub fn Admin.as_viewer(self) -> Viewer { Viewer { party: :tenant(@tenant_id) } }

pub fn viewer(caller: SignedIn<Text>) -> Viewer {
  if api_keys_sql.caller_key_id(caller) is not none {
    return Viewer { party: :host(calling_host_id(caller)) }
  }

  if caller.role >= operator_role { return Viewer { party: :operator } }
  Viewer { party: :tenant(calling_tenant_id(caller)) }
}

// ## Tables

pub type Tenants {}
Tenants is tables.Shared { name = "tenant" }

pub Tenants is row_ids.Table {
  Key = Int
  fn column() -> row_ids.Column { Tenants.whole().ids_in("id") }
}

pub fn tenants(_: Operator) -> sql.Writable<Tenants, sql.Everyone> { Tenants.rows() }

pub fn has_tenant(edit tx: Tx, id: Int) -> Bool {
  tx.one<Int>("select id from {Tenants.rows()} where id = {id}") is not none
}

// For a tenant's id that came in a request's body.
pub fn check_tenant_exists(edit tx: Tx, id: Int) {
  error.check(has_tenant(edit tx, id), "there's no tenant {id}", code: "unknown_tenant")
}

pub type Admins {}
Admins is tables.Shared { name = "tenant_admin" }

pub fn admins_of(_: Operator, tenant_id: Int) -> sql.Writable<Admins, sql.Everyone> {
  Admins.rows().restrict_to("tenant_id = {tenant_id}")
}

fn own_admin_row(caller: SignedIn<Text>) -> sql.Rows<Admins> {
  Admins.rows().where("member_id = {caller.id}").read_only()
}

// Every account is an operator's or an admin's.
pub fn operators(_: Operator) -> sql.Rows<members_sql.MemberName> {
  members_sql.member_names().where("id not in (select tenant_admin.member_id from {Admins.rows()})")
}

pub type Hosts {}
Hosts is tables.Shared { name = "host" }

pub Hosts is row_ids.Table {
  Key = Int
  fn column() -> row_ids.Column { Hosts.whole().ids_in("id") }
}

pub fn hosts(_: Operator) -> sql.Writable<Hosts, sql.Everyone> { Hosts.rows() }

pub fn own_host(caller: SignedIn<Text>) -> sql.Rows<Hosts> {
  Hosts.rows().where("id = {calling_host_id(caller)}").read_only()
}

pub type Containers {}
Containers is tables.Shared { name = "container" }

pub Containers is row_ids.Table {
  Key = Int
  fn column() -> row_ids.Column { Containers.whole().ids_in("id") }
}

pub fn own_containers(host: Host) -> sql.Writable<Containers, sql.Everyone> {
  Containers.rows().restrict_to("host_id = {host.id}")
}

pub fn visible_containers(reader: Viewer) -> sql.Rows<Containers> {
  match reader.party {
    :operator => Containers.rows().read_only()
    :host(id) => Containers.rows().where("host_id = {id}").read_only()
    :tenant(id) => Containers.rows().where("tenant_id = {id}").read_only()
  }
}

pub type Volumes {}
Volumes is tables.Shared { name = "volume" }

pub Volumes is row_ids.Table {
  Key = Int
  fn column() -> row_ids.Column { Volumes.whole().ids_in("id") }
}

pub fn own_volumes(host: Host) -> sql.Writable<Volumes, sql.Everyone> {
  Volumes.rows().restrict_to("host_id = {host.id}")
}

// An admin may record a grant for the volumes of any host that has one of their containers.
pub fn may_grant(edit tx: Tx, admin: Admin, volume_id: Int) -> Bool {
  containers = visible_containers(admin.as_viewer())
  volumes = Volumes.rows().where("host_id in (select container.host_id from {containers})")
  tx.one<Int>("select id from {volumes} where id = {volume_id}") is not none
}

pub fn visible_volumes(reader: Viewer) -> sql.Rows<Volumes> {
  match reader.party {
    :operator => Volumes.rows().read_only()
    :host(id) => Volumes.rows().where("host_id = {id}").read_only()
    :tenant(_) => fail error.forbidden()  // A volume's name may be another tenant's business.
  }
}

// ## Tables that only src/volume_store.stet writes

pub type Attachments {}
Attachments is tables.Shared { name = "attachment" }

pub fn own_attachments(host: Host) -> sql.Rows<Attachments> {
  Attachments.rows().where("host_id = {host.id}").read_only()
}

pub fn visible_attachments(reader: Viewer) -> sql.Rows<Attachments> {
  match reader.party {
    :operator => Attachments.rows().read_only()
    :host(id) => Attachments.rows().where("host_id = {id}").read_only()
    :tenant(id) => Attachments.rows().where("tenant_id = {id}").read_only()
  }
}

pub type Grants {}
Grants is tables.Shared { name = "sharing_grant" }

pub Grants is row_ids.Table {
  Key = Int
  fn column() -> row_ids.Column { Grants.whole().ids_in("id") }
}

pub fn own_grants(host: Host) -> sql.Rows<Grants> {
  visible_grants(Viewer { party: :host(host.id) })
}

pub fn visible_grants(reader: Viewer) -> sql.Rows<Grants> {
  match reader.party {
    :operator => Grants.rows().read_only()
    :host(_) => Grants.rows()
      .where("volume_id in (select volume.id from {visible_volumes(reader)})")
      .read_only()
    :tenant(id) =>
      Grants.rows().where_any(["tenant_id = {id}", "other_tenant_id = {id}"]).read_only()
  }
}

pub type Leftovers {}
Leftovers is tables.Shared { name = "leftover" }

pub fn own_leftovers(host: Host) -> sql.Rows<Leftovers> {
  Leftovers.rows().where("host_id = {host.id}").read_only()
}

pub fn visible_leftovers(reader: Viewer) -> sql.Rows<Leftovers> {
  match reader.party {
    :operator => Leftovers.rows().read_only()
    :host(id) => Leftovers.rows().where("host_id = {id}").read_only()
    :tenant(id) => Leftovers.rows().where("tenant_id = {id}").read_only()
  }
}
