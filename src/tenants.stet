// Operators add the tenants that hosts run containers for.
import error
import json { Json }
import sql { Row }
import server/db { Page, Tx }
import server/http { Created }
import server/row_ids { Id }
import server/verbs { Verbs }
import ./access { Operator, Tenants }
import ./api { Name }
import ./queries { Paging }

pub fn add_routes(edit router: http.Router<Text>) {
  router.change("POST /tenants", add_tenant)
  router.read("GET /tenants", list_tenants)
}

data NewTenant is Json { name: Name }
data Tenant is Json, Row { id: Id<Tenants>, name: Text }

fn add_tenant(operator: Operator, edit tx: Tx, new: NewTenant) -> Created<Tenant> {
  tenant = tx.execute_one<Tenant>("""
    insert into {access.tenants(operator)} (name) values ({new.name})
    on conflict (name) do nothing returning *
    """)
    else fail error.conflict("another tenant has that name", code: "name_taken")
  Created(tenant)
}

fn list_tenants(operator: Operator, paging: Paging) -> Page<Tenant> {
  db.page<Tenant>(access.tenants(operator), "id", paging.page())
}
