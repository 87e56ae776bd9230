fn mapping(container_start: UserId, host_start: UserId, count: Count) -> Mapping {
  Mapping { container_start, host_start, count }
}

test "mappings may touch, but not overlap on either side" {
  expect IdMap([mapping(0, 100, 10), mapping(10, 90, 10)]).mappings
    == [mapping(10, 90, 10), mapping(0, 100, 10)]
  expect IdMap([mapping(0, 100, 10), mapping(9, 200, 10)]) fails :container_overlap(0, 1)
  expect IdMap([mapping(0, 100, 10), mapping(50, 0, 1), mapping(10, 109, 1)]) fails :host_overlap(
    0,
    2,
  )
  expect IdMap([mapping(0, 100, 10), mapping(0, 100, 10)]) fails :container_overlap(0, 1)
  expect IdMap([]) fails :no_mappings
}

test "a mapping may end at the last 32-bit ID, but not after it" {
  expect IdMap([mapping(0, 0, 4_294_967_296)]).mappings.size == 1
  expect IdMap([mapping(4_294_967_295, 4_294_967_295, 1)]).mappings.size == 1
  expect IdMap([mapping(4_294_967_295, 0, 2)]) fails :past_last_id(0)
  expect IdMap([mapping(0, 0, 1), mapping(1, 4_294_967_295, 2)]) fails :past_last_id(1)
}

test "two containers share a host ID only where their ranges overlap" {
  ids = IdMap([mapping(0, 300, 10), mapping(10, 100, 10)])
  expect shared_host_id(ids, IdMap([mapping(0, 110, 190), mapping(200, 0, 100)])) is none
  expect shared_host_id(ids, IdMap([mapping(0, 110, 191), mapping(200, 0, 100)])) == 300
  expect shared_host_id(ids, IdMap([mapping(7, 109, 1)])) == 109
  expect shared_host_id(ids, ids) == 100
}

test "a host ID is dropped only if no new mapping has it" {
  ids = IdMap([mapping(0, 100, 10), mapping(10, 300, 10)])
  expect dropped_host_id(ids, ids) is none
  expect dropped_host_id(ids, IdMap([mapping(7, 100, 210)])) is none
  expect dropped_host_id(ids, IdMap([mapping(0, 0, 105), mapping(200, 105, 205)])) is none
  expect dropped_host_id(ids, IdMap([mapping(0, 0, 105), mapping(200, 106, 204)])) == 105
  expect dropped_host_id(ids, IdMap([mapping(0, 101, 209)])) == 100
  expect dropped_host_id(ids, IdMap([mapping(0, 100, 209)])) == 309
}

test "stored mappings that overlap aren't read back" {
  stored = json.encode(IdMap([mapping(0, 100, 10), mapping(10, 200, 10)]))
  expect json.try_decode<IdMap>(stored) is not none
  expect json.try_decode<IdMap>(stored.replace("200", "109")) is none
}
