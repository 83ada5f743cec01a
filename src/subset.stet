// What a score function is given.

import ./mask { Mask, same_members_are_equal }
import ./roster { Roster }

// Some of a roster's contributors. It doesn't show the order in which they joined, since a cached
// score stands for every such order.
pub type Subset { roster: read Roster, mask: read Mask }
  claim @roster.fits(@mask)

internal fn Subset.new(roster: read Roster, mask: read Mask) -> Subset {
  proved require roster.fits(mask)
  claim result.is_from(roster) and result.mask == mask

  Subset { roster, mask }
}

// Says whether this is a subset of that roster's contributors.
pub spec fn Subset.is_from(self, roster: Roster) -> Bool { identical(@roster, roster) }

// Like `has_index`, but for any number.
pub spec fn Subset.holds(self, index: Int) -> Bool { @mask.holds(index) }

// The cache goes by masks, so it would score a subset twice if that could have two of them.
pub proof fn has_one_mask(a: Subset, b: Subset) {
  require identical(a.roster, b.roster)
  require every index in 0..a.roster.names.size { a.mask.holds(index) == b.mask.holds(index) }
  claim a.mask == b.mask

  same_members_are_equal(a.mask, b.mask)
}

// Says whether the named contributor is in the subset. It panics if the roster has no such
// contributor, since answering false for a misspelled name would silently give wrong shares.
pub fn Subset.has(self, name: Str) -> Bool {
  require @roster.index_of(name) is not none
  claim every index, listed in @roster.names {
    if listed == name { result == @holds(index) }
  }

  @mask.has(@roster.index_of(name) else never)
}

// Says whether the contributor at this position in the roster's `names` is in the subset.
pub fn Subset.has_index(self, index: Int) -> Bool {
  require 0 <= index < @roster.names.size
  claim result == @holds(index)

  @mask.has(index)
}

// Returns the members' positions in the roster's `names`, in ascending order.
pub fn Subset.indexes(self) -> List<Size> {
  claim result == range_list(0, @roster.names.size).filter(index => @holds(index))

  var indexes = List<Size>()
  for index in 0..@roster.size() {
    if @mask.has(index) { indexes.push(index) }
  }

  indexes
}

// Returns the members' names, in the roster's order.
pub fn Subset.names(self) -> List<Text> { @indexes().map(index => @roster.names[index]) }

// The number of members.
pub fn Subset.size(self) -> Int { @mask.words.sum(word => Int(word.count_ones())) }
