import big { Integer }
import random

fn shares_of(sets: [BitSet], factors: [Likelihood?]) -> List<F64> {
  weighing = Weighing(sets, factors)
  weighing.explanations.map(explanation => weighing.share_of(explanation.weight))
}

// Returns a weight with no rounding, where each of the nodes' factors is in billionths.
fn exact_weight(causes: BitSet, billionths: [Int]) -> Integer {
  var weight = Integer.from_int(1)
  for at, factor in billionths {
    weight = weight.mul_int(if causes.has(at) { factor } else { 1_000_000_000 })
  }

  weight
}

fn is_share(share: F64, part: Integer, whole: Integer) -> Bool {
  exact = part.divide_to_float(whole) else panic("the whole isn't 0")
  (share - exact).abs() <= exact * 1e-12 or (share == 0.0 and exact < 1e-100)
}

test "shares agree with exact arithmetic, however small the weights" (seed: u32) {
  var rng = random.new(seed)
  nodes = 1 + rng.below(999)
  billionths = List.filled_by(nodes, _ => 1 + rng.below(10.pow(rng.below(10))))

  // Each set lacks a few of the causes, so that the weights are tiny and yet comparable.
  gaps = 1 + rng.below(60)
  sets = List.filled_by(5, _ => {
    BitSet.of(List.filled_by(1 + rng.below(gaps), _ => rng.below(nodes))).complement(nodes)
  })

  factors = billionths.map(factor => Likelihood.of(F64(factor) / 1e9))
  weights = sets.map(causes => exact_weight(causes, billionths))
  var total = Integer.from_int(0), with_first = Integer.from_int(0)
  for at, weight in weights {
    total = total.add(weight)
    if sets[at].has(0) { with_first = with_first.add(weight) }
  }

  shares = shares_of(sets, factors)
  for at, share in shares { expect is_share(share, weights[at], total) }
  expect (shares.sum() - 1.0).abs() <= 1e-12
  expect is_share(Weighing(sets, factors).tally(causes => causes.has(0)).share, with_first, total)
}

test "an unlikely explanation has its exact share or 0, and is still counted" {
  unlikely = each(1..60)
  var causes = BitSet()
  _ = causes.add_range(1, unlikely + 1)
  factors = List<Likelihood?>.filled_by(60, at => if at == 0 { 1.0 } else { 1e-9 })
  weighing = Weighing([BitSet.of([0]), causes], factors)
  found = weighing.tally(set => set.has(1))
  expect found.count == 1
  expect is_share(
    found.share,
    Integer.from_int(1),
    Integer.from_int(10).pow(9 * unlikely).add_int(1),
  )
  expect weighing.tally(_ => true) == Tally { count: 2, share: 1.0 }
  expect weighing.tally(_ => false) == Tally { count: 0, share: 0.0 }
}

test "figures that differ only by rounding tie" {
  expect 0.1 * 0.1 != 0.01 and descending_key(0.1 * 0.1) == descending_key(0.01)
  expect descending_key(0.1 + 0.2) == descending_key(0.3)
  expect descending_key(0.5.nextafter(0.0)) == descending_key(0.5)
}

test "figures that differ by one part in a billion don't" (digits: u32, zeros: u8) {
  figure = (1.0 + F64(digits)) / 10.0.powi(10 + Int(zeros))
  expect descending_key(figure * (1.0 + 5e-10)) < descending_key(figure) < descending_key(0.0)
}
