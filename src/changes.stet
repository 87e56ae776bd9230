// The kind of route by which hosts and admins change things. It's like `router.change`, but a
// host's or a tenant's changes take turns, so that each copy of the broker has only one of theirs
// in the database. The rest wait here, where they hold no lock or connection that others need.
import error
import type_parts
import server/db { Recorded, Tx }
import server/http { Input, SignedIn }
import server/marks
import server/repeats
import server/row_ids { Searchable }
import server/slots
import server/verbs { Caller, Outcome }
import ./access { Admin, Host }

// The handler's first parameter, a Host or an Admin, says who may call it. An admin's urgent change
// goes ahead of their tenant's others that are waiting.
pub fn add<S: Sender, A: record of Input, O: Owned + Searchable + Outcome of Recorded>(
  edit router: http.Router<Text>,
  route: Route<S.Admitted, A>,
  handler: pure fn(S, edit Tx, ..A) -> O fails error.Error allowing marks.InTx,
  is_urgent: Bool = false,
) {
  from handler

  use = router.use_of_keys<O>(:optional)
  router.with(S.options, group => group.writes(route.planned, call => {
    (turn, key) = S.identify(call, use, is_urgent)
    turn.run(() => {
      verbs.change_once<http.Router<Text>, S.Admitted, A, O, error.Error>(
        call,
        key,
        use,
        (caller, tx) => handler(S.begin(edit tx, caller), edit tx, ..call.inputs<A>()),
      )
    }) catch refusal {
      S.recheck(call, refusal)
      fail refusal
    }
  }))
}

// A method and a path, as in "DELETE /volumes/:id". `Router.writes` needs those planned at build
// time, which checks the path against the handler's inputs A. `verbs.Route` does that for
// `router.change`, but keeps its plan private, so this is the same with a plan that `add` can read.
pub type Route<W: Caller<Text>, A> { planned: read http.Planned<http.Writes, W.By> }

pub Route<W: Caller<Text>, A: record of Input> is FromLiteral<()> {
  fn plan(pieces: [Str], _known: [type_parts.Nothing?]) -> http.Planned<http.Writes, W.By>
      fails type_parts.Refused {
    http.plan<http.Writes, Text, W.By>(pieces[0], W.checks, http.taken_by<A>)
  }

  fn fill(planned: http.Planned<http.Writes, W.By>, .._holes: ()) -> Route<W, A> {
    Route { planned }
  }
}

// ## How a host's change differs from an admin's

type CallBy<W: Caller<Text>> = http.Call<W.By>

// The steps are in the order that `add` takes them.
trait Sender {
  type Admitted: Caller<Text>  // Whom the library lets in, once the transaction has begun.
  const options: http.Options

  // Says where a change waits, and what its repeats are known by.
  identify(call: CallBy<Self.Admitted>, use: repeats.Use, is_urgent: Bool) -> (Turn, repeats.Key?)
    fails error.Error

  // Makes the handler's first argument.
  begin(edit tx: Tx, caller: Self.Admitted) -> Self fails error.Error

  // Fails if the sender should get another refusal than this one.
  recheck(call: CallBy<Self.Admitted>, refusal: error.Error) fails error.Error
}

Host is Sender {
  Admitted = SignedIn<Text>
  options = access.for_hosts

  fn identify(
    call: http.Call<SignedIn<Text>>,
    use: repeats.Use,
    _is_urgent: Bool,
  ) -> (Turn, repeats.Key?) {
    host_id = access.calling_host_id(call.verified())
    (Turn { queue: "host {host_id}" }, idempotency_key_of(host_id, call, use))
  }

  fn begin(edit tx: Tx, caller: SignedIn<Text>) -> Host { access.lock_host(edit tx, caller) }

  // A key that has ended has to get 401. If it ended while a repeat was waiting for its turn, the
  // library answers 409 `already_done`, which would tell that key that the change was saved.
  fn recheck(call: http.Call<SignedIn<Text>>, refusal: error.Error) {
    if refusal.status == 409 { _ = access.calling_host_id(call.verified()) }
  }
}

// This belongs to the host, whereas the one from `key_sent` belongs to its current API key. That
// call is still needed, to refuse a malformed header.
fn idempotency_key_of(
  host_id: Int,
  call: http.Call<SignedIn<Text>>,
  use: repeats.Use,
) -> repeats.Key? {
  _ = try repeats.key_sent(call, use)
  text = try call.request.header("idempotency-key")
  compared = (copy call.request.target(), copy call.sent().body())
  repeats.key(call.request, "host {host_id}", text, compared)
}

Admin is Sender {
  Admitted = Admin
  options = http.Options {}

  // Those that aren't urgent have an earlier queue, so at most one is ahead of one that is.
  fn identify(
    call: http.Call<SignedIn<Text>>,
    use: repeats.Use,
    is_urgent: Bool,
  ) -> (Turn, repeats.Key?) {
    key = repeats.key_sent(call, use)
    queue = "tenant {access.calling_tenant_id(call.verified())}"
    earlier_queue: Text? = if is_urgent { none } else { "{queue}, not urgent" }
    (Turn { queue, earlier_queue }, key)
  }

  fn begin(edit _tx: Tx, caller: Admin) -> Admin { caller }

  fn recheck(_call: http.Call<SignedIn<Text>>, _refusal: error.Error) {}
}

// ## Taking turns

// Where a change waits. It has to reach the front of any `earlier_queue` before it joins `queue`.
type Turn { queue: Text, earlier_queue: Text? = none }

fn Turn.run(self, change: fn() -> http.Response fails error.Error) -> http.Response {
  earlier = @earlier_queue else return at_front_of(@queue, change)
  at_front_of(earlier, () => at_front_of(@queue, change))
}

// The wait ends at the request's time limit.
fn at_front_of(queue: Str, change: fn() -> http.Response fails error.Error) -> http.Response {
  slots.run_when_free(queue, () => 1, forever, change)
    else fail error.unavailable("it ran out of time behind its sender's other changes")
}
