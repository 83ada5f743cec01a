import ./helpers { Shape, roster_of }

fn tree_from(shapes: [Shape]) -> Node { pruning.tree_of(roster_of(shapes)) }

test "without teams, the denominator is the least common multiple of the sizes" {
  (size, expected) = each((0, 1), (1, 1), (4, 12), (20, 232_792_560), (42, 219_060_189_739_591_200))
  expect denominator(tree_from(List.filled(size, Shape.one))) == expected
  expect denominator(tree_from(List.filled(43, Shape.one))) is none
}

test "a team's denominator has room for each of its parts'" {
  pair = Shape.team([:one, :one, :team([])])
  trio = Shape.team([:one, :one, :team([:one])])
  expect denominator(tree_from([pair, pair, trio])) == 6 * 6
}

const promised_price = 2_000_000

// A team of 21 parts is already over that price, so no larger prime divides a denominator.
const most_parts = 20
const primes = [2, 3, 5, 7, 11, 13, 17, 19]

// Searches every shape of roster for the lowest price at which a number divides the denominator.
// A number is given as its powers of different primes. Any price over the promised one is `dear`.
type Search { known: Map<(List<Int>, Int), Int> = Map() }

const dear = promised_price + 1

fn Search.lowest_price(edit self, powers: [Int]) -> Int {
  var lowest = dear, among = 1
  for parts in 2..=most_parts {
    among = among / among.gcd(parts) * parts
    left = powers.map(power => power / power.gcd(among)).filter(power => power > 1)

    // If this team supplies no factor, handing them all to one part would go round in circles.
    splits = if left == powers { @shared_out(left, parts) } else { @fewest_splits(left, parts) }
    lowest = min(lowest, (2 + splits) << (parts - 1))
  }

  lowest
}

// The fewest ways to split one of `parts` parts, if each power divides some part's denominator.
fn Search.fewest_splits(edit self, powers: [Int], parts: Int) -> Int {
  if powers.is_empty() { return 0 }

  key = (copy powers, min(parts, powers.size))
  if @known.get(key) is some(known) { return known }

  fewest = min(@lowest_price(powers) - 2, @shared_out(powers, parts))
  @known[key] = fewest
  fewest
}

// The same, if no part has all the powers.
fn Search.shared_out(edit self, powers: [Int], parts: Int) -> Int {
  var fewest = dear
  if parts == 1 { return fewest }

  for choice in 1..1 << (powers.size - 1) {
    var first = List<Int>(), rest = List<Int>()
    for at, power in powers {
      if (choice >> at) & 1 == 1 { first.push(power) } else { rest.push(power) }
    }

    in_first = @fewest_splits(first, 1)
    fewest = min(fewest, in_first + @fewest_splits(rest, parts - 1))
  }

  fewest
}

test "no roster at a price of 2,000,000 or less has too large a denominator" {
  set_time_limit(120s)
  var search = Search {}

  // These are all the products of prime powers that are each within the price.
  var products: List<(i128, List<Int>)> = [(1, [])]
  for prime in primes {
    without = copy products
    var power = prime
    while search.lowest_price([power]) < dear {
      for (product, powers) in without { products.push((product * power, powers + [power])) }
      power *= prime
    }
  }

  too_large = products.filter(((product, _)) => product > Int.max_value())
  expect too_large.size == 11
  for (_, powers) in too_large {
    lowest = search.lowest_price(powers)
    expect lowest == dear
  }

  // The search and the package agree on a roster that's near the limit.
  lowest = search.lowest_price([1 << 18, 2_187, 125, 49, 11, 13, 17, 19])
  tree = tree_from(helpers.finest_fractions())
  expect lowest == 1_900_484 and price(tree) == lowest
  expect denominator(tree) == (1 << 18) * 2_187 * 125 * 49 * 11 * 13 * 17 * 19
}
