// Operators add and remove each tenant's admins.
import error
import json { Json }
import sql { Row }
import server/db { Page, Tx }
import server/http { Request }
import server/idempotency_sql
import server/members
import server/members_sql
import server/verbs { Verbs }
import ./access { Operator }
import ./database
import ./queries { Paging }

pub fn add_routes(edit router: http.Router<Text>) {
  router.with(members.slow, group => group.write("POST /tenants/:id/admins", add_admin))
  router.query("GET /tenants/:id/admins", list_admins)
  router.change("DELETE /tenants/:id/admins/:admin_id", remove_admin)
}

data NewAdmin is Json { name: Text, password: Text }
data AdminView is Json, Row { id: Text, name: Text }

// The password is hashed first, since that's too slow to do in a transaction.
fn add_admin(operator: Operator, request: Request, id: Int, new: NewAdmin) -> http.Response {
  hash = members.hash_password(new.password, database.accounts)
  idempotency_sql.write(request, http.caller_of_staff(operator), tx => {
    if not access.has_tenant(edit tx, id) { fail error.not_found() }
    member = members.add_account(edit tx, new.name, hash, database.accounts)
    tx.execute("""
      insert into {access.admins_of(operator, id)} (member_id, tenant_id, added_by)
      values ({member.id}, {id}, {operator.id})
      """)
    http.json(201, json.encode(AdminView { id: member.id, name: member.name }))
  })
}

data ListedAdmin is Json, Row { id: Text, name: Text, added_by: Text? }

fn list_admins(operator: Operator, edit tx: Tx, id: Int, paging: Paging) -> Page<ListedAdmin> {
  if not access.has_tenant(edit tx, id) { fail error.not_found() }
  admins = access.admins_of(operator, id)
  rows: sql.Rows<ListedAdmin> =
    "select id, name, added_by from {members_sql.member_names()} join {admins} on member_id = id"
  tx.page<ListedAdmin>(rows, "id", paging.page())
}

// Their sessions end with their account.
fn remove_admin(operator: Operator, edit tx: Tx, id: Int, admin_id: Str) {
  tx.must_change("delete from {access.admins_of(operator, id)} where member_id = {admin_id}")
  members.remove_account(edit tx, admin_id, members.as_staff(operator), database.accounts)
}
