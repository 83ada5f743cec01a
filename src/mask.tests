test "a mask has just what was added, in whatever order" (indexes: List<u8>) {
  var forward = Mask.empty(256), backward = Mask.empty(256)
  for index in indexes { forward.add(index) }
  for index in reverse indexes { backward.add(index) }

  expect forward == backward
  for index in 0..256 { expect forward.has(index) == indexes.has(u8(index)) }
}

test "a full mask has no spare bits set" {
  expect Mask.full(0).words.is_empty()
  expect Mask.full(64).words == [u64.max_value()]
  expect Mask.full(65).words == [u64.max_value(), 1]
}
