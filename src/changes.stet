// The kind of route by which hosts change things. It's like `router.change`, but a repeat is known
// by its host.
import error
import type_parts
import server/db { Recorded, Tx }
import server/http { Input, SignedIn }
import server/marks
import server/repeats
import server/row_ids { Searchable }
import server/verbs { Caller, Outcome }
import ./access { Host }

pub fn add_for_hosts<A: record of Input, O: Searchable + Outcome of Recorded>(
  edit router: http.Router<Text>,
  route: Route<SignedIn<Text>, A>,
  handler: pure fn(Host, edit Tx, ..A) -> O fails error.Error allowing marks.InTx,
) {
  from handler

  use = router.use_of_keys<O>(:optional)
  router.with(access.for_hosts, group => group.writes(route.planned, call => {
    host_id = access.calling_host_id(call.verified())
    verbs.change_once<http.Router<Text>, SignedIn<Text>, A, O, error.Error>(
      call,
      idempotency_key_of(host_id, call, use),
      use,
      (caller, tx) => handler(access.lock_host(edit tx, caller), edit tx, ..call.inputs<A>()),
    )
  }))
}

// The library's would belong to the host's current API key, so that's only made to check the header.
fn idempotency_key_of(host_id: Int, call: http.Call<SignedIn<Text>>, use: repeats.Use) -> repeats.Key? {
  _ = try repeats.key_sent(call, use)
  text = try call.request.header("idempotency-key")
  compared = (copy call.request.target(), copy call.sent().body())
  repeats.key(call.request, "host {host_id}", text, compared)
}

// A method and a path, which are checked against the caller W and the handler's inputs A.
pub type Route<W: Caller<Text>, A> { planned: read http.Planned<http.Writes, W.By> }

pub Route<W: Caller<Text>, A: record of Input> is FromLiteral<()> {
  fn plan(pieces: [Str], _known: [type_parts.Nothing?]) -> http.Planned<http.Writes, W.By>
      fails type_parts.Refused {
    http.plan<http.Writes, Text, W.By>(pieces[0], W.checks, http.taken_by<A>)
  }

  fn fill(planned: http.Planned<http.Writes, W.By>, .._holes: ()) -> Route<W, A> { Route { planned } }
}
