stet 55 sha384:26ddffcae810c9e652173bd82c143449b901fbec22662ef3d37be99e9c436ea6b13803723d2f2c6d0cbd96cded67af8a

// All that this program may access. If its code needs more, stet check says what to add.
limits src/main.stet
  may listen on ($HOST or 127.0.0.1):($PORT or 8080)
  may connect to $DATABASE_URL

  // One file says which rows a statement can reach. Plain SQL can reach any (stet doc POSTGRES).
  only src/access may use server/tables

  // Attachments, grants and leftovers are written in one file, which holds each change to the rules.
  only src/volume_store may use db.unchecked, server/db_group

  // Only an operator's removal may reach an account whose role is as high as the caller's.
  only src/operators may use members.allowed_by_app

  // A host changes things only by the kind of route that takes turns and knows its repeats.
  only src/changes may use src/access.lock_host
