// What a caller is told when a change to a volume is refused.
import error
import json
import server/http
import ./sharing { Clash, Refusal }

// `prefix` says which volume refused, if the request's path doesn't.
pub fn explain(refusal: Refusal, prefix: error.Sentence = "") -> error.Error {
  match refusal {
    :other_host(id) =>
      error.conflict("container {id} isn't on the volume's host", code: "other_host")
    :clash(clash) => error.conflict(
      "{prefix}containers {clash.container_id} and {clash.other_id} {describe_overlap(clash)}",
      code: "needs_grant",
    )
    :files_remain(clash, leftover_ids) => files_remain(
      "{prefix}container {clash.container_id} and leftover {clash.other_id} {describe_overlap(clash)}",
      leftover_ids,
    )
    :too_many_attachments => error.conflict(
      "a volume can have at most {sharing.max_attachments} attachments",
      code: "too_many_attachments",
    )
    :too_many_leftovers => error.conflict(
      "{prefix}a volume can have at most {sharing.max_attachments_and_leftovers} attachments and leftovers together",
      code: "too_many_leftovers",
    )
    :same_tenant => error.bad_request("a grant is for two different tenants", code: "same_tenant")
    :already_granted =>
      error.conflict("these tenants already have a grant for this volume", code: "already_granted")
    :too_many_grants => error.conflict(
      "a volume can have at most {sharing.max_grants} grants, and {sharing.max_grants_per_tenant} from one tenant",
      code: "too_many_grants",
    )
    :own_grant =>
      error.conflict("an admin of the other tenant has to accept this grant", code: "own_grant")
    :not_attached | :no_such_grant | :no_such_leftover => error.not_found()
  }
}

fn describe_overlap(clash: Clash) -> error.Sentence {
  about_grant: error.Sentence = if clash.is_grant_waiting {
    "their tenants' grant is waiting to be accepted"
  } else {
    "their tenants have no grant for this volume"
  }

  "both map host ID {clash.shared_id}, and {about_grant}"
}

// ## The refusal that lists leftovers

// An error has no field for the ids, so they go with it as an attachment, for `reply` to write.
pub fn files_remain(take reason: error.Sentence, leftover_ids: List<Int>) -> error.Error {
  refusal = error.conflict(reason, code: "files_remain")
  error.with_attachment(refusal, "leftover_ids", json.encode(leftover_ids).into_bytes())
}

// Writes the reply for `files_remain`, and passes any other refusal on to the library.
// src/main.stet adds every route under this.
pub fn reply(_: http.Request, refusal: error.Error) -> http.Response {
  [("leftover_ids", encoded)] = refusal.attachments() else fail refusal
  ids = json.decode<List<Int>>(encoded) catch _ { panic("the attachment is a list of ids") }
  body = json.object().put("error", "{refusal.public_message()}").put("code", refusal.code)
  http.json(refusal.status, body.put("leftover_ids", ids).finish())
}
