import json
import server/scenarios { anonymous, as_user }
import ./scene { log_in_operator, password, try_login, with_server }

with scenarios

test "a session begins with the right password, and ends at logout" {
  with_server(() => {
    expect anonymous().get("/tenants").status() == 401
    expect try_login("olga", "not her password").status() == 401

    operator = log_in_operator()
    expect operator.get("/tenants").status() == 200
    expect operator.post("/logout", "").status() == 204
    expect operator.get("/tenants").status() == 401
  })
}

test "a new password ends the old one, and its sessions" {
  with_server(() => {
    operator = log_in_operator()
    body = json.object().put("password", password).put("new_password", "a better one").finish()
    renewed = as_user("olga").with_login(operator.post("/password", body))
    expect renewed.get("/tenants").status() == 200 and operator.get("/tenants").status() == 401
    expect try_login("olga", password).status() == 401
    expect try_login("olga", "a better one").status() == 200
  })
}
