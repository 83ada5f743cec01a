// Compares continued runs with a plain sampler, which works on the members as they were listed and
// shares no code with the package.

import credit { BadRandomNumber, BudgetTooSmall, Member, Options, Roster, Sampler, Stop }
import random
import ../src/helpers { Offline, Shape, members_of }

type UpToTwelve = Int where 0 <= it <= 12

// One run, whose budgets may be below the last one's. A fault comes after that many good calls.
data FaultyRun { spare_scores: u8?, spare_pairs: UpToTwelve, fault: Fault }

type Fault =
  | nothing
  | tiny_budget
  | failed_score(UpToTwelve)
  | low_number(UpToTwelve)
  | high_number(UpToTwelve)

type Ending = stopped(Stop) | refused | failed_score | bad_number

// The caller's side of the runs.
data Caller {
  rng: random.Rng,
  fault: Fault = :nothing,
  calls_so_far: Int = 0,
  scored: List<List<Text>> = [],
}

fn hashed_score(names: [Text]) -> Int {
  var hash = 17
  for byte in names.join(",").bytes { hash = (hash ^ Int(byte)) *% 1_099_511_628_211 }
  hash
}

fn Caller.score(edit self, names: [Text]) -> Int {
  if @fault is :failed_score(good_calls) and @is_due(good_calls) { fail Offline {} }
  @scored.push(names)
  hashed_score(names)
}

fn Caller.below(edit self, limit: Int) -> Int {
  if @fault is :low_number(good_calls) and @is_due(good_calls) { return -1 }
  if @fault is :high_number(good_calls) and @is_due(good_calls) { return limit }
  @rng.below(limit)
}

fn Caller.is_due(edit self, good_calls: Int) -> Bool {
  @calls_so_far += 1
  @calls_so_far > good_calls
}

data Model { caller: Caller, unfinished: List<Text>? = none, counted: List<List<Text>> = [] }

fn Model.shuffled(edit self, members: [Member]) -> List<Text>? {
  var parts = copy members
  for last in 1..parts.size {
    number = @caller.below(last + 1)
    if number < 0 or number > last { return none }
    parts.swap(number, last)
  }

  var order = List<Text>()
  for part in parts {
    match part {
      :one(name) => order.push(name)
      :team(_, inner) => order.append(try @shuffled(inner))
    }
  }

  order
}

fn Model.run(edit self, members: [Member], options: Options) -> Ending {
  if @caller.fault is :tiny_budget { return :refused }

  while @counted.size < 2 * options.max_pairs {
    if @unfinished is none { @unfinished = @shuffled(members) }
    order = @unfinished else return :bad_number
    pair = [order, order.reversed()]
    for walked in pair {
      for size in 0..=walked.size {
        subset = walked[..size].sorted()
        if @caller.scored.has(subset) { continue }
        if options.max_scores is some(limit) and @caller.scored.size >= limit {
          return :stopped(:scores_spent)
        }

        _ = @caller.score(subset) catch _ { return :failed_score }
      }
    }

    @counted.extend(pair)
    @unfinished = none
  }

  :stopped(:pairs_spent)
}

// All that a contributor or a team added, from just before it joined to just after.
fn Model.total(self, name: Str) -> i128 {
  @counted.sum(order => {
    first = order.find_where(other => other.starts_with(name)) else return i128(0)
    size = order.count(other => other.starts_with(name))
    i128(hashed_score(order[..first + size].sorted())) - hashed_score(order[..first].sorted())
  })
}

// Makes the runs on both samplers, and returns how they ended.
fn compare(shapes: [Shape], seed: Int, runs: [FaultyRun]) -> List<Ending> {
  members = members_of(shapes, "/")
  roster = Roster.new(members)
  var sampler = Sampler.new(roster), caller = Caller { rng: random.new(seed) }
  var model = Model { caller }, endings = List<Ending>()
  for run in runs {
    needed = max(2 * roster.size(), 1)
    options = Options {
      max_scores: if run.fault is :tiny_budget {
        needed - 1
      } else {
        run.spare_scores.map(spare => Size(needed + spare))
      },
      max_pairs: 1 + run.spare_pairs,
      leaders: 0,
    }

    caller = Caller { ..caller, fault: run.fault, calls_so_far: 0 }
    model.caller = caller
    ending = model.run(members, options)
    endings.push(ending)

    // Two closures can't edit one caller, so the random numbers come from a copy.
    var dealer = copy caller
    found: Ending = {
      report =
        sampler.run(subset => caller.score(subset.names().sorted()), n => dealer.below(n), options)
      expect report.orders == model.counted.size and report.subsets_scored == caller.scored.size
      expect report.empty_score == hashed_score([])
        and report.full_score == hashed_score(roster.names.sorted())
      for share in report.shares + report.teams { expect share.total == model.total(share.name) }
      Ending.stopped(report.stop)
    } catch failure {
      match failure {
        BudgetTooSmall(_) => Ending.refused
        BadRandomNumber(_) => Ending.bad_number
        credit.TooLargeForExact(_) => panic("only an exact run is refused as too large")
        Offline(_) => Ending.failed_score
      }
    }

    caller.rng = dealer.rng
    expect found == ending
    expect caller.scored == model.caller.scored
  }

  endings
}

type FaultyRuns = List<FaultyRun> where it.size <= 8

test "continued runs agree with a plain sampler" (
  shapes: List<Shape>,
  seed: Int,
  runs: FaultyRuns,
) {
  _ = compare(shapes, seed, runs)
}

test "a large roster with teams goes on after every kind of ending" {
  // These 131 contributors take three words of a mask, and teams lie across both boundaries.
  squad = Shape.team(List.filled(21, Shape.one))
  division = Shape.team([squad, :one, squad, :team([])])
  endings = compare([:one, division, division, :one, division], 1, [
    FaultyRun { spare_scores: none, spare_pairs: 0, fault: :high_number(12) },
    FaultyRun { spare_scores: none, spare_pairs: 0, fault: :failed_score(12) },
    FaultyRun { spare_scores: 200, spare_pairs: 2, fault: :nothing },
    FaultyRun { spare_scores: none, spare_pairs: 2, fault: :tiny_budget },
    FaultyRun { spare_scores: 0, spare_pairs: 2, fault: :nothing },
    FaultyRun { spare_scores: none, spare_pairs: 2, fault: :low_number(5) },
    FaultyRun { spare_scores: none, spare_pairs: 2, fault: :nothing },
  ])

  expect endings == [
    :bad_number,
    :failed_score,
    :stopped(:scores_spent),
    :refused,
    :stopped(:scores_spent),
    :bad_number,
    :stopped(:pairs_spent),
  ]
}
