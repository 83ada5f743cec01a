// A set of contributors, as one bit each. Unlike a BitSet it has a fixed width, so equal sets are
// equal values, and it can be the cache's key.

pub data Mask { words: List<u64> }

// Returns an empty set with room for `count` contributors.
pub fn Mask.empty(count: Size) -> Mask { Mask { words: List.filled(count.ceil_div(64), u64(0)) } }

// Returns the set of all `count` contributors.
pub fn Mask.full(count: Size) -> Mask {
  var mask = Mask.empty(count)
  for index in 0..count { mask.add(index) }
  mask
}

pub fn Mask.has(self, index: Size) -> Bool { (@words[index / 64] >> (index % 64)) & 1 == 1 }

pub fn Mask.add(edit self, index: Size) { @words[index / 64] |= u64(1) << (index % 64) }
