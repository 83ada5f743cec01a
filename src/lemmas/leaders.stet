// Why comparing the two ends of a ranking settles the matter for the shares in a report.

part of leaders

proof fn ranking_splits(contributors: [Series], ranked: [Series], cut: Int, width: F64) {
  require 0 < cut < ranked.size, is_permutation(ranked, contributors)
  require every high in 0..ranked.size {
    every low in 0..high { ranked[low].total <= ranked[high].total }
  }

  require every high in cut..ranked.size {
    every low in 0..cut { is_above(ranked[high], ranked[low], width) }
  }

  claim any last in contributors {
    are_split_at(contributors, ranked.size - cut, last.total, width)
  }

  least = ranked[cut].total

  // No tie lies across the cut, so just the leaders reach that total.
  prove ranked.count(series => series.total >= least) == ranked.size - cut
  prove are_split_at(contributors, ranked.size - cut, least, width)
}

pub proof fn shares_split_alike(contributors: [Series], shares: [Share], count: Int, width: F64) {
  require shares.size == contributors.size
  require every at in 0..shares.size { share.reports(shares[at], contributors[at], width) }
  require any last in contributors { are_split_at(contributors, count, last.total, width) }
  claim any last in shares { share.are_split_at(shares, count, last.total) }

  if contributors.find_where(last => are_split_at(contributors, count, last.total, width))
      is some(at) {
    least = contributors[at].total
    prove shares.count(one => one.total >= least)
      == contributors.count(series => series.total >= least)
    prove every high in 0..shares.size {
      every low in 0..shares.size {
        if is_above(contributors[high], contributors[low], width) {
          shares[high].is_above(shares[low])
        }
      }
    }

    prove share.are_split_at(shares, count, shares[at].total)
  }
}
