// Who is calling, and which rows they may reach. A statement can't name a table, and has to take
// its rows from one of these functions.
import sql
import server/api_keys_sql
import server/auth
import server/http { SignedIn }
import server/members_sql
import server/row_ids
import server/tables
import ./database

// ## Callers

// The role of an operator's account.
pub const operator_role = 1

pub type Operator = http.Staff<Text>

pub fn sign_in(request: http.SignInRequest) -> auth.SignIn<Text> {
  match members_sql.identify_caller(request, database.accounts) {
    :unknown => api_keys_sql.by_api_key(request.bearer(), members_sql.account_of)
    person => person
  }
}

// A host's key works only on the routes that are added under these options.
pub const for_hosts = http.Options { caller_kinds: ["device"] }

// A host machine that signed in with its own key.
pub check Host { pub readonly id: Int }

fn host_of_device(device: Str) -> Host {
  Host { id: device.to_int() else panic("a key's device is a host's id") }
}

pub fn calling_host(caller: SignedIn<Text>) -> Host {
  host_of_device(api_keys_sql.device_of(caller))
}

// ## Tables

pub type Tenants {}
Tenants is tables.Shared { name = "tenant" }

pub Tenants is row_ids.Table {
  Key = Int
  fn column() -> row_ids.Column { Tenants.whole().ids_in("id") }
}

pub fn tenants(_: Operator) -> sql.Writable<Tenants, sql.Everyone> { Tenants.rows() }

pub type Hosts {}
Hosts is tables.Shared { name = "host" }

pub Hosts is row_ids.Table {
  Key = Int
  fn column() -> row_ids.Column { Hosts.whole().ids_in("id") }
}

pub fn hosts(_: Operator) -> sql.Writable<Hosts, sql.Everyone> { Hosts.rows() }

pub fn own_host(host: Host) -> sql.Writable<Hosts, sql.Everyone> {
  Hosts.rows().where("id = {host.id}")
}
