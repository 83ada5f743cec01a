// A set of contributors, as one bit each. Unlike a BitSet it has a fixed width, so equal sets are
// equal values, and it can be the cache's key.

pub data Mask { words: List<u64> }

// Like `has`, but for any number.
pub spec fn Mask.holds(self, index: Int) -> Bool {
  0 <= index < 64 * @words.size and has_bit(@words[index / 64], index % 64)
}

// Says whether this is the set `others`, with `added` in it too.
pub spec fn Mask.is_joined(self, others: Mask, added: Int) -> Bool {
  every index: Int { @holds(index) == (others.holds(index) or index == added) }
}

// This set with the indexes in it too, apart from any that it has no room for.
pub spec fn Mask.plus(self, indexes: [Int]) -> Mask {
  opaque

  claim result.words.size == @words.size
  claim every index: Int {
    result.holds(index) == (@holds(index) or (indexes.has(index) and 0 <= index < 64 * @words.size))
  }

  last = indexes.last() else return self
  var set = @plus(indexes[..indexes.size - 1])
  if 0 <= last < 64 * set.words.size { set.add(last) }
  set
}

// Returns an empty set with room for `count` contributors.
pub fn Mask.empty(count: Size) -> Mask {
  claim result.words.size == count.ceil_div(64)
  claim every index: Int { not result.holds(index) }

  Mask { words: List.filled(count.ceil_div(64), u64(0)) }
}

// Returns the set of all `count` contributors.
pub fn Mask.full(count: Size) -> Mask {
  claim result.words.size == count.ceil_div(64)
  claim every index: Int { result.holds(index) == (0 <= index < count) }

  var mask = Mask.empty(count)
  for index in 0..count { mask.add(index) }

  mask
}

pub fn Mask.has(self, index: Size) -> Bool {
  claim result == @holds(index)

  (@words[index / 64] >> (index % 64)) & 1 == 1
}

pub fn Mask.add(edit self, index: Size) {
  claim @words.size == old @words.size
  claim @is_joined(old self, index)

  @words[index / 64] |= u64(1) << (index % 64)
}

// A subset has only one key, so it can't be cached twice.
pub proof fn same_members_are_equal(a: Mask, b: Mask) {
  require a.words.size == b.words.size
  require every index: Int { a.holds(index) == b.holds(index) }
  claim a == b

  prove every at in 0..a.words.size { a.words[at] == b.words[at] } by {
    same_bits_are_equal(a.words[at], b.words[at])
  }
}

// It doesn't matter in what order or in how many steps the members are added.
pub proof fn adding_in_two_steps(set: Mask, first: [Int], second: [Int], all: [Int]) {
  require every index: Int { all.has(index) == (first.has(index) or second.has(index)) }
  claim set.plus(first).plus(second) == set.plus(all)

  same_members_are_equal(set.plus(first).plus(second), set.plus(all))
}

pub proof fn adding_in_any_order(set: Mask, indexes: [Int], reordered: [Int]) {
  require is_permutation(indexes, reordered)
  claim set.plus(indexes) == set.plus(reordered)

  same_members_are_equal(set.plus(indexes), set.plus(reordered))
}

proof fn same_bits_are_equal(a: u64, b: u64) {
  require every bit in 0..64 { has_bit(a, bit) == has_bit(b, bit) }
  claim a == b by bits
}
