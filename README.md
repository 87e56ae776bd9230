# Shared Volume Ownership Broker

An HTTP service, on Postgres, that decides when a volume may be attached to the containers of several tenants. Hosts register their containers, ID mappings and volumes. An operator's attach is refused if two tenants' containers would share a host user ID, unless an admin of one of them has recorded a grant for that volume and pair. Hosts read the attachments to learn what they may mount. NOTES.md has the open questions and the finer rules.

## Running it
`stet build` writes tmp/main. It needs Postgres 14 or later, and adds its own tables. Any number of copies can share a database.

    export OPERATOR_NAME=olga OPERATOR_PASSWORD='choose a long password'
    DATABASE_URL=postgres://broker@localhost/broker tmp/main

It listens on 127.0.0.1:8080, unless `HOST` and `PORT` are set. In another shell, with the same two `OPERATOR_` variables:

    call() { curl -s "127.0.0.1:8080$3" -X "$2" -H "Authorization: Bearer $1" ${4:+--json "$4"}; echo; }
    field() { sed "s/.*\"$1\":\"\([^\"]*\)\".*/\1/"; }
    log_in() { curl -s 127.0.0.1:8080/login --json "{\"name\":\"$1\",\"password\":\"$2\"}" | field token; }

    operator=$(log_in "$OPERATOR_NAME" "$OPERATOR_PASSWORD")
    call $operator POST /tenants '{"name":"acme"}'
    call $operator POST /tenants '{"name":"globex"}'
    call $operator POST /tenants/1/admins '{"name":"ann","password":"one just for ann"}'
    call $operator POST /hosts '{"name":"north"}'
    host=$(call $operator POST /hosts/1/key "{\"password\":\"$OPERATOR_PASSWORD\"}" | field key)

    call $host POST /volumes '{"name":"data"}'
    call $host POST /containers '{"name":"web","tenant_id":1,"mappings":[{"container_start":0,"host_start":100000,"count":65536}]}'
    call $host POST /containers '{"name":"batch","tenant_id":2,"mappings":[{"container_start":0,"host_start":165000,"count":65536}]}'

    call $operator POST /volumes/1/attachments '{"container_ids":[1,2]}'   # refused: needs_grant
    ann=$(log_in ann 'one just for ann')
    call $ann POST /volumes/1/grants '{"other_tenant_id":2}'
    call $operator POST /volumes/1/attachments '{"container_ids":[1,2]}'   # attached
    call $ann DELETE /volumes/1/grants/1
    call $host GET /attachments                                            # empty again

## Routes
| Caller | Route | Body |
|-|-|-|
| Anyone | `POST /login`, `GET /healthz` | `name`, `password` |
| Operator or admin | `POST /password`, `POST /logout` | `password`, `new_password` |
| Operator | `POST`, `GET /tenants` and `/hosts` | `name` |
| Operator | `POST`, `GET /tenants/:id/admins`, `DELETE /tenants/:id/admins/:admin_id` | `name`, `password` |
| Operator | `POST`, `DELETE /hosts/:id/key` | the operator's `password` |
| Operator | `POST /volumes/:id/attachments`, `DELETE /volumes/:id/attachments/:container_id` | `container_ids` |
| Host | `GET /host` | |
| Host | `POST /containers`, `DELETE /containers/:id` | `name`, `tenant_id`, `mappings` |
| Host | `POST /volumes`, `DELETE /volumes/:id` | `name` |
| Admin | `POST /volumes/:id/grants`, `DELETE /volumes/:id/grants/:grant_id` | `other_tenant_id` |
| Operator or host | `GET /volumes` | |
| Operator, host or admin | `GET /containers`, `/attachments?volume_id=&container_id=` and `/grants?volume_id=` | |

The body is that of the row's first `POST`. A list has up to 100 `items`, and a `next` to pass as `?after=` if there are more. A refusal has an `error` in words, and usually a `code`. A change to tenants, hosts, containers, volumes, attachments or grants that's repeated with the same `Idempotency-Key` header is done once.

## What's proved
- A list of up to 340 mappings is accepted exactly if it isn't empty, no two overlap on either side, and none runs past the last 32-bit ID. None of them is lost or altered in the process.
- No change that the broker makes to a volume brings two tenants' containers to share a host ID on it without a grant for that pair among the volume's grants. That's also checked each time a volume is saved.
- A container is added to a volume exactly if it's on the volume's host, the volume has room, and each of its overlaps with another tenant there has a grant.
- Recording a grant allows no other pair of tenants.
- Only one of a grant's two tenants can revoke it. That removes the grant and exactly the attachments that relied on it.

These proofs are about a volume once it has been loaded, and take the caller's tenant as given.

## What's only tested
- Signing in, who may call each route, and what each caller sees.
- Loading the right rows, and saving a change whole or not at all, even when requests race, the server crashes or two copies run. The whole server is also compared with a plain model.
- That an attachment has its container's real tenant and mappings, which the database checks on every write.
- The limits. On a volume that's at all of them, with 256 containers of 340 mappings each and 1,000 grants, a change takes one or two seconds.
