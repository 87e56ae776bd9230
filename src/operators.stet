// Operators list and remove each other. One is added by starting the broker with a new name.
import error
import json { Json }
import sql { Row }
import server/db { Page }
import server/http { Request }
import server/idempotency_sql
import server/members
import server/verbs { Verbs }
import ./access { Operator }
import ./accounts
import ./database
import ./queries { Paging }

pub fn add_routes(edit router: http.Router<Text>) {
  router.read("GET /operators", list_operators)
  router.with(members.slow, group => group.write("POST /operators/:id/remove", remove_operator))
}

data OperatorView is Json, Row { id: Text, name: Text }

fn list_operators(operator: Operator, paging: Paging) -> Page<OperatorView> {
  db.page<OperatorView>(access.operators(operator), "id", paging.page())
}

// This always leaves an operator, because the library holds the caller's account until the commit.
// Two who remove each other wait for each other's, so the database runs one again, and it gets 401.
fn remove_operator(operator: Operator, request: Request, id: Str) -> http.Response {
  caller = http.caller_of_staff(operator)
  accounts.confirm_password(request, caller)
  if id == caller.id {
    fail error.conflict("another operator has to remove you", code: "is_self")
  }

  idempotency_sql.write(request, caller, tx => {
    _ = error.found(tx.find<OperatorView>(access.operators(operator), id))

    // A staff member's own permission doesn't cover their peers.
    members.remove_account(edit tx, id, members.allowed_by_app(), database.accounts)
    http.empty(204)
  })
}
