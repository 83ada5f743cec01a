// The rules that are about more than one call.

import ./credit { Options, Roster, Sampler }
import ./src/cache

data NoScore {}

// Continues one sampler for any number of runs, however each of them ends. The score function
// gives `answers` in turn, and fails at a none. The random numbers are `numbers`, in range or not.
pub fn keep_running(roster: Roster, runs: [Options], answers: [Int?], numbers: [Int]) {
  // No subset is scored twice, in all of the runs together.
  claim before cache.ask(_, asked, _) { cache.ask(mask: asked) never returned _ }

  var sampler = Sampler.new(roster), answered = 0, drawn = 0
  for options in runs {
    invariant sampler.has_every_answer()

    _ = sampler.run(
      _ => {
        answered += 1
        answers[answered - 1] else fail NoScore {}
      },
      _ => {
        drawn += 1
        numbers[drawn - 1]
      },
      options,
    ) catch _ {
      continue
    }
  }
}
