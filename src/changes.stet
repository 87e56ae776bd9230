// The kinds of route by which hosts and admins change things. They're like `router.change`, but a
// host's or a tenant's changes take turns, so that each copy of the broker has only one of theirs
// in the database. The rest wait here, where they hold no lock or connection that others need.
import error
import type_parts
import server/db { Recorded, Tx }
import server/http { Input, SignedIn }
import server/marks
import server/repeats
import server/row_ids { Searchable }
import server/slots
import server/verbs { Caller, Outcome }
import ./access { Admin, Host }

pub fn add_for_hosts<A: record of Input, O: Searchable + Outcome of Recorded>(
  edit router: http.Router<Text>,
  route: Route<SignedIn<Text>, A>,
  handler: pure fn(Host, edit Tx, ..A) -> O fails error.Error allowing marks.InTx,
) {
  from handler

  use = router.use_of_keys<O>(:optional)
  router.with(access.for_hosts, group => group.writes(route.planned, call => {
    host_id = access.calling_host_id(call.verified())
    key = idempotency_key_of(host_id, call, use)
    in_turn("host {host_id}", () => {
      verbs.change_once<http.Router<Text>, SignedIn<Text>, A, O, error.Error>(
        call,
        key,
        use,
        (caller, tx) => handler(access.lock_host(edit tx, caller), edit tx, ..call.inputs<A>()),
      )
    }) catch refusal {
      // If the host's API key ended while this waited, the library gives a repeat 409, and not 401.
      if refusal.status == 409 { _ = access.calling_host_id(call.verified()) }
      fail refusal
    }
  }))
}

// An urgent change goes ahead of its tenant's others that are waiting.
pub fn add_for_admins<A: record of Input, O: Searchable + Outcome of Recorded>(
  edit router: http.Router<Text>,
  route: Route<Admin, A>,
  handler: pure fn(Admin, edit Tx, ..A) -> O fails error.Error allowing marks.InTx,
  is_urgent: Bool = false,
) {
  from handler

  use = router.use_of_keys<O>(:optional)
  router.writes(route.planned, call => {
    key = repeats.key_sent(call, use)
    in_tenants_turn(access.calling_tenant_id(call.verified()), is_urgent, () => {
      verbs.change_once<http.Router<Text>, Admin, A, O, error.Error>(
        call,
        key,
        use,
        (admin, tx) => handler(admin, edit tx, ..call.inputs<A>()),
      )
    })
  })
}

// Those that aren't urgent wait in a queue of their own first, so only one is ahead of one that is.
fn in_tenants_turn(
  tenant_id: Int,
  is_urgent: Bool,
  change: fn() -> http.Response fails error.Error,
) -> http.Response {
  queue = "tenant {tenant_id}"
  if is_urgent { return in_turn(queue, change) }
  in_turn("{queue}, not urgent", () => in_turn(queue, change))
}

// The wait ends at the request's time limit.
fn in_turn(queue: Str, change: fn() -> http.Response fails error.Error) -> http.Response {
  slots.run_when_free(queue, () => 1, forever, change)
    else fail error.unavailable("it ran out of time behind its sender's other changes")
}

// This belongs to the host, whereas the one from `key_sent` belongs to its current API key. That
// call is still needed, to refuse a malformed header.
fn idempotency_key_of(
  host_id: Int,
  call: http.Call<SignedIn<Text>>,
  use: repeats.Use,
) -> repeats.Key? {
  _ = try repeats.key_sent(call, use)
  text = try call.request.header("idempotency-key")
  compared = (copy call.request.target(), copy call.sent().body())
  repeats.key(call.request, "host {host_id}", text, compared)
}

// A method and a path, which are checked against the caller W and the handler's inputs A.
pub type Route<W: Caller<Text>, A> { planned: read http.Planned<http.Writes, W.By> }

pub Route<W: Caller<Text>, A: record of Input> is FromLiteral<()> {
  fn plan(pieces: [Str], _known: [type_parts.Nothing?]) -> http.Planned<http.Writes, W.By>
      fails type_parts.Refused {
    http.plan<http.Writes, Text, W.By>(pieces[0], W.checks, http.taken_by<A>)
  }

  fn fill(planned: http.Planned<http.Writes, W.By>, .._holes: ()) -> Route<W, A> {
    Route { planned }
  }
}
