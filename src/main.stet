// A broker that decides when a volume may be attached to several tenants' containers. Any number of
// copies can share the database. NOTES.md lists the rules that must always hold.

import cores
import settings
import system
import server/config
import server/db { Db }
import server/db_group
import server/http
import server/members
import server/session
import server/session_sql
import server/slots
import ./access
import ./accounts
import ./admins
import ./attachments
import ./containers
import ./database
import ./grants
import ./hosts
import ./leftovers
import ./operators
import ./queries
import ./refusals
import ./tenants
import ./volume_store
import ./volumes

// Each update of a volume is an operator's, an admin's or a host's, and so is held to that role's
// rules. This doesn't see plain SQL, so src/access.stet has to keep attachments, grants and
// leftovers read-only.
claim never uses db_group.update except [
  volume_store.update_as_operator,
  volume_store.update_as_admin,
  volume_store.update_as_host,
]

// Only a change of mappings updates several volumes at once.
claim never uses db_group.update_each except [volume_store.remap_as_host]

fn add_routes(edit router: http.Router<Text>) {
  router.with_errors(refusals.reply, group => {
    accounts.add_routes(edit group)
    operators.add_routes(edit group)
    tenants.add_routes(edit group)
    hosts.add_routes(edit group)
    containers.add_routes(edit group)
    volumes.add_routes(edit group)
    attachments.add_routes(edit group)
    admins.add_routes(edit group)
    grants.add_routes(edit group)
    leftovers.add_routes(edit group)
  })

  router.health("/healthz", () => true)
}

// HOSTS lists the names that the server answers to, and DATABASE_URL names the database.
pub fn main() {
  system.private_file_modes()
  host = settings.host("HOST") else "127.0.0.1"
  port = settings.port("PORT") else 8080
  http_config = http.Config { max_body: 65_536, staff_role: access.operator_role }

  // Check the settings first, since a migration can't be undone.
  http_config.validate(host)

  var opened = db.open_from_settings(db.all_read_committed())
  opened.migrate<database.Migrations>()

  with Db = opened, session.Sessions = session_sql.in_db(), slots.Slots = slots.SlotTable.new() {
    members.add_admin_from_env(
      "OPERATOR_NAME",
      "OPERATOR_PASSWORD",
      database.accounts,
      access.operator_role,
    )

    cores.each(config.core_count(port), _ => {
      http.serve(
        host,
        port,
        http_config,
        access.sign_in,
        http.json_errors,
        add_routes,
        order: queries.Strict {},
      )
    })
  }
}
