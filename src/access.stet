// Who is calling, and which rows they may reach. A statement can't name a table, and has to take
// its rows from one of these functions.
import sql
import server/auth
import server/http
import server/members_sql
import server/row_ids
import server/tables
import ./database

// ## Callers

// The role of an operator's account.
pub const operator_role = 1

pub type Operator = http.Staff<Text>

pub fn sign_in(request: http.SignInRequest) -> auth.SignIn<Text> {
  members_sql.identify_caller(request, database.accounts)
}

// ## Tables

pub type Tenants {}
Tenants is tables.Shared { name = "tenant" }

pub Tenants is row_ids.Table {
  Key = Int
  fn column() -> row_ids.Column { Tenants.whole().ids_in("id") }
}

pub fn tenants(_: Operator) -> sql.Writable<Tenants, sql.Everyone> { Tenants.rows() }
