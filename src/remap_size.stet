// The limit on how much one change of mappings has to check.
import error
import server/db { Tx }
import server/row
import ./access { Host }
import ./id_map { IdMap }

// A change of mappings keeps all of the container's volumes locked while it loads and checks each,
// and most changes give up after waiting for 30 seconds. Checking this many mappings takes up to
// 17, and any two volumes have fewer.
const max_size = 500_000

// A grant counts as this many mappings, since it may be looked at for each pair of attachments.
const grant_size = 10

// This counts a few volumes at a time, since even counting them all could take too long.
pub fn require_within_limit(edit tx: Tx, host: Host, volume_ids: [Int], ids: IdMap) {
  var size = volume_ids.size * ids.mappings.size
  for chunk in volume_ids.chunks(20) {
    attachments = access.own_attachments(host).where("volume_id = any({chunk})")
    leftovers = access.own_leftovers(host).where("volume_id = any({chunk})")
    grants = access.own_grants(host).where("volume_id = any({chunk})")
    size += row.required(tx.one<Int>("""
      select (select coalesce(sum(jsonb_array_length(id_map->'mappings')), 0) from {attachments})
        + (select coalesce(sum(jsonb_array_length(id_map->'mappings')), 0) from {leftovers})
        + (select count(*) from {grants}) * {grant_size}
      """))
    if size > max_size {
      fail error.conflict(
        "this container's volumes have too much to check in one change, so have it detached from some, or clear their leftovers",
        code: "too_much_to_check",
      )
    }
  }
}
