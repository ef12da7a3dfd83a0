// Weighs explanations by the likelihoods of their causes, and works out their shares of the whole.
import bitset { BitSet }
import ./estimate { Estimate, Likelihood }
import ./inquiry { Inquiry }

// A share that's below this is given as 0. README.md promises every share from 1e-100 up, and this
// is far below that, so that rounding can't turn one of those into 0. It's also far above 1e-308,
// where floats lose their precision, so a share can still be divided by the largest cost.
const least_share = 1e-200

// Weights only matter in proportion to each other, so they're scaled to make the largest about 1.
pub data Weighted { causes: BitSet, weight: F64 }

pub type Weighing { pub readonly explanations: List<Weighted>, total: F64 }
  claim identical(@total, @explanations.sum(explanation => explanation.weight))

// Whether it has just these sets, in order.
pub spec fn Weighing.covers(self, sets: [BitSet]) -> Bool {
  identical(@explanations.map(explanation => explanation.causes), sets)
}

pub spec fn Weighing.is_even(self) -> Bool {
  every first in @explanations {
    every second in @explanations { identical(first.weight, second.weight) }
  }
}

pub spec fn are_all_none(factors: [Likelihood?]) -> Bool {
  every factor in factors { factor is none }
}

// Estimates are passed in, and are no part of an Inquiry, so no verdict or status can rest on one.
pub fn weigh(inquiry: Inquiry, estimates: Map<Text, Estimate>) -> Weighing {
  claim result.covers(inquiry.survivors())
  claim if estimates.is_empty() { result.is_even() }

  factors = List<Likelihood?>.filled_by(inquiry.tree.nodes.size, at => {
    // A cause with no estimate counts as certain too, so that it isn't overlooked.
    if inquiry.verdicts[at] is :confirmed {
      none
    } else {
      estimates.get(inquiry.tree.nodes[at].name)?.likelihood
    }
  })

  Weighing(inquiry.surviving_explanations(), factors)
}

// `factors` has what each node multiplies a weight by, if anything.
pub fn Weighing.new(sets: [BitSet], factors: [Likelihood?]) -> Weighing {
  claim result.covers(sets)
  claim if are_all_none(factors) { result.is_even() }

  products = sets.map(causes => Product(causes, factors))
  largest = products.max_by(product => product.exponent)
    else return Weighing { explanations: [], total: 0.0 }
  explanations = List.filled_by(sets.size, at => Weighted {
    causes: sets[at],
    weight: products[at].fraction.ldexp(products[at].exponent - largest.exponent),
  })

  Weighing { total: explanations.sum(explanation => explanation.weight), explanations }
}

// It's fraction * 2^exponent, since a few dozen likelihoods can multiply to less than any float.
data Product { fraction: F64, exponent: Int }

fn Product.new(causes: BitSet, factors: [Likelihood?]) -> Product {
  claim if are_all_none(factors) {
    identical(result, Product { fraction: 1.0, exponent: 0 }.normalized())
  }

  var product = Product { fraction: 1.0, exponent: 0 }
  for at in causes.iter() {
    product.fraction *= factors[at] else continue
    if product.fraction < 1e-250 { product = product.normalized() }
  }

  product.normalized()
}

// Returns the same number, with a fraction from 0.5 up to 1.
fn Product.normalized(self) -> Product {
  (fraction, shift) = @fraction.frexp()
  Product { fraction, exponent: @exponent + shift }
}

pub fn Weighing.share_of(self, weight: F64) -> F64 {
  share = weight / @total
  if share < least_share { 0.0 } else { share }
}

pub spec fn Weighing.share_where(self, is_counted: fn(BitSet) -> Bool) -> F64 {
  @share_of(@explanations.filter(it => is_counted(it.causes)).sum(it => it.weight))
}

// How many of the explanations meet some test, and their share between them.
pub data Tally { count: Size, share: F64 }

pub fn Weighing.tally(self, is_counted: fn(BitSet) -> Bool) -> Tally {
  claim result.count == @explanations.count(it => is_counted(it.causes))
  claim identical(result.share, @share_where(is_counted))

  var count = 0, weight = 0.0
  for at, explanation in @explanations {
    invariant identical(
      weight,
      @explanations[..at].filter(it => is_counted(it.causes)).sum(it => it.weight),
    )

    if not is_counted(explanation.causes) { continue }
    count += 1
    weight += explanation.weight
  }

  Tally { count, share: @share_of(weight) }
}

// Returns a sort key that's smaller for a larger figure, which can't be negative. It's rounded to
// about two parts in ten billion, so that figures such as 0.1 * 0.1 and 0.01 tie, though their
// floats differ in the last place.
pub fn descending_key(figure: F64) -> Int { -Int((figure.bits() + (1 << 19)) >> 20) }
