// Remembers every score. This is the only module that calls the user's score function.

import ./mask { Mask }
import ./roster { Roster }
import ./subset { Subset }

pub type Cache { pub readonly scores: Map<Mask, Int> }

// Says whether every score in `earlier` is still here.
pub spec fn Cache.extends(self, earlier: Cache) -> Bool {
  every mask, value in earlier.scores { @scores.get(mask) == value }
}

// Says whether any scores that were added since `earlier` were within the budget.
pub spec fn Cache.kept_budget(self, earlier: Cache, max_scores: Size?) -> Bool {
  if max_scores is some(limit) { @scores.size <= max(limit, earlier.scores.size) }
}

// That no subset is scored twice takes two claims, which each function between `Sampler.run` and
// `Cache.score` makes for its callers. Before each `ask`, the cache `has_yet_to_score` that subset,
// which covers this call. At the end it `has_recorded_each_score`, which covers later ones. They
// can't be one claim, since a `before` has to have a line of its own.

// Says whether the subset is neither in this cache, nor has been scored during the current call.
pub spec fn Cache.has_yet_to_score(self, subset: Mask) -> Bool {
  not @scores.has(subset) and ask(mask: subset) never returned _
}

// Says whether this has each score that was given during the current call, which began with
// `earlier`. Unless the call failed, each `ask` has also spent just one of the budget.
pub spec fn Cache.has_recorded_each_score(self, earlier: Cache, has_succeeded: Bool) -> Bool {
  @has_every_answer() and if has_succeeded { @scores.size == earlier.scores.size + ask.calls.size }
}

// Says whether this has each score that the score function has given during the current call.
pub spec fn Cache.has_every_answer(self) -> Bool {
  every ask(_, asked, _) returned value { @scores.get(asked) == value }
}

// Says whether `score` returns `value` for this subset, without failing.
pub spec fn gives<E>(score: fn(Subset) -> Int fails E, subset: Subset, value: Int) -> Bool {
  score(subset) returns given and given == value
}

// Says whether each score here is the one that `score` gives.
pub spec fn Cache.agrees_with<E>(self, roster: Roster, score: fn(Subset) -> Int fails E) -> Bool {
  every mask, value in @scores {
    roster.fits(mask) and gives(score, Subset.new(roster, mask), value)
  }
}

// Says whether these are the scores of the empty subset and of the full one.
pub spec fn Cache.has_end_scores(self, roster: Roster, empty: Int, full: Int) -> Bool {
  @scores.get(roster.nobody) == empty and @scores.get(roster.everyone) == full
}

// Says whether `total` is `times` the full score minus the empty score.
pub spec fn Cache.explains(self, roster: Roster, times: Int, total: Int) -> Bool {
  @scores.get(roster.nobody) is some(empty)
    and @scores.get(roster.everyone) is some(full)
    and total == times * (full - empty)
}

// Says whether adding the contributor never changes the score, among the subsets scored so far.
pub spec fn Cache.shows_idle(self, contributor: Int) -> Bool {
  every others, score in @scores {
    every joined, joined_score in @scores {
      if joined.is_joined(others, contributor) { joined_score == score }
    }
  }
}

// More scores can only reveal that a contributor matters. They never hide it again.
pub proof fn was_idle_earlier(cache: Cache, earlier: Cache) {
  about cache.extends(earlier)
  claim if cache.extends(earlier) {
    every contributor: Int {
      if cache.shows_idle(contributor) { earlier.shows_idle(contributor) }
    }
  }
}

pub fn Cache.new() -> Cache { Cache { scores: Map() } }

// Returns a subset's score, and only calls `score` if it isn't known yet. Returns none if that
// would make more than `max_scores` in all.
pub fn Cache.score<E>(
  edit self,
  roster: Roster,
  mask: Mask,
  max_scores: Size?,
  score: fn(Subset) -> Int fails E,
) -> Int? fails E {
  proved require roster.fits(mask)
  claim if (old @scores).has(mask) { ask never called } except [score]
  claim every ask(_, asked, _) returned value {
    asked == mask and @scores.get(mask) == value
  } except [score]

  claim if succeeds { @scores.size == old @scores.size + ask.calls.size } except [score]
  claim if succeeds and result is some(value) { @scores.get(mask) == value }
  claim if succeeds and result is none { max_scores is some(limit) and @scores.size >= limit }
  claim if (old self).agrees_with(roster, score) { @agrees_with(roster, score) }
  claim @extends(old self) and @kept_budget(old self, max_scores)

  if @scores.get(mask) is some(known) { return known }
  if max_scores is some(limit) and @scores.size >= limit { return none }

  value = ask(roster, mask, score)
  @scores[mask] = value
  value
}

// Returns the empty score and the full score, which are known once any order is complete.
pub fn Cache.end_scores(self, roster: Roster) -> (Int, Int) {
  (@scores[roster.nobody], @scores[roster.everyone])
}

// This gives the call a name that claims can use.
fn ask<E>(roster: Roster, mask: Mask, score: fn(Subset) -> Int fails E) -> Int fails E {
  proved require roster.fits(mask)

  score(Subset.new(roster, mask))
}
